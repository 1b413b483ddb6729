import icons { Icon }
import widgets/toasts
import widgets/tooltips
import ./views/review { Review }

view Page() {
  <div class="app">
    <header class="masthead">
      <h1><Icon name={icons.bus_front}/>"Bus Counts " <span>"That Don't Balance"</span></h1>
    </header>
    <main>
      <Review/>
    </main>
    <toasts.ToastList/>
    <tooltips.Tooltips/>
  </div>
}
