import icons { Icon }
import widgets/tooltips
import ./desk
import ./views/trip_list { TripList }
import ./views/trip_panel { TripPanel }

view Page() {
  <div class="app">
    <header class="masthead">
      <h1><Icon name={icons.bus_front}/>"Bus Counts " <span>"That Don't Balance"</span></h1>
    </header>
    <main>
      <div class="review">
        <TripList/>
        if desk.trip is some(trip) { <TripPanel trip={trip}/> }
      </div>
    </main>
    <tooltips.Tooltips/>
  </div>
}
