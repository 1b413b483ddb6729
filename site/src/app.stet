import icons { Icon }
import ./views/trip_list { TripList }

view Page() {
  <div class="app">
    <header class="masthead">
      <h1><Icon name={icons.bus_front}/>"Bus Counts " <span>"That Don't Balance"</span></h1>
    </header>
    <main>
      <div class="review"><TripList/></div>
    </main>
  </div>
}
