import icons { Icon }
import widgets/toasts
import widgets/tooltips
import ./desk
import ./views/review { Review }

view Page() {
  <div class="app">
    <header class="masthead">
      <h1><Icon name={icons.bus_front}/>"Bus Counts " <span>"That Don't Balance"</span></h1>
      <div class="row end">
        <button
          class="ghost icon"
          aria-label="Undo"
          data-tip="Undo"
          disabled={not desk.can_undo}
          on.click={desk.step_back()}
        >
          <Icon name={icons.undo_2}/>
        </button>
        <button
          class="ghost icon"
          aria-label="Redo"
          data-tip="Redo"
          disabled={not desk.can_redo}
          on.click={desk.step_forward()}
        >
          <Icon name={icons.redo_2}/>
        </button>
      </div>
    </header>
    if desk.is_unreadable {
      <p class="alert danger" role="alert">
        "The survey that was saved in this browser can't be read, so this is the sample."
      </p>
    }
    <main>
      <Review/>
    </main>
    <toasts.ToastList/>
    <tooltips.Tooltips/>
  </div>
}
