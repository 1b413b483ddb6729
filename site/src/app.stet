import icons { Icon }
import router
import widgets/dialog
import widgets/tabs
import widgets/toasts
import widgets/tooltips
import ./desk
import ./views/downloads { Downloads }
import ./views/keys { ShortcutHelp }
import ./views/paste_dialog { PasteDialog, catch_paste, start_pasting }
import ./views/plan_dialog { PlanButton, PlanDialog }
import ./views/plan_progress { PlanProgress }
import ./views/review { Review }
import ./views/routes { Routes }
import ./views/toolbar { Toolbar }

claim before desk.remove_trip(_) { dialog.confirm returned true }

table Screen | label: Str {
  queue      | "Queue"
  routes     | "Routes"
  downloads  | "Export"
}

var screen = Screen.queue

view Page() {
  <div
    class="app"
    on.keydown={keys.press(event, @screen == :queue)}
    on.paste={catch_paste(event, @screen == :routes)}
  >
    <header class="masthead">
      <h1><Icon name={icons.bus_front}/>"Bus Counts " <span>"That Don't Balance"</span></h1>
      <tabs.Tabs
        id="screens"
        aria-label="Screens"
        items={Screen.all}
        selected={@screen}
        on.select={@screen = value}
      >
        view label(tab) { {tab.label} }
      </tabs.Tabs>
      <Toolbar/>
    </header>
    <StorageWarning/>
    <main>
      <tabs.Panel id="screens">
        match @screen {
          :routes if desk.plan is some(plan) => <PlanProgress plan={plan}/>
          :downloads if desk.plan is not none => <Downloads/>
          _ if desk.survey.trips.is_empty() => <Welcome/>
          :queue => <Review/>
          :routes => <Routes/>
          :downloads => <Downloads/>
        }
      </tabs.Panel>
    </main>
    <PasteDialog on.add={@screen = :queue}/>
    <PlanDialog/>
    <ShortcutHelp/>
    <dialog.ConfirmDialog/>
    <toasts.ToastList/>
    <tooltips.Tooltips/>
  </div>
}

view StorageWarning() {
  task guard_unsaved_work {
    run while desk.is_unsaved

    await router.ask_before_leaving("Your latest changes aren't saved. Leave anyway?")
  }

  if desk.is_unsaved {
    <p class="alert danger" role="alert">
      "This browser couldn't save your latest changes. Export your trips before you close the page."
    </p>
  } else if desk.is_unreadable {
    <p class="alert danger" role="alert">
      "The survey that was saved in this browser can't be read, so this is the sample."
    </p>
  }
}

view Welcome() {
  <div class="panel blank">
    <Icon name={icons.bus_front}/>
    <h2>"No trips yet"</h2>
    <p>
      "Paste your surveyors' counts, and each trip that doesn't balance gets a proposed repair."
    </p>
    <div class="row">
      <button class="primary" on.click={start_pasting()}>"Paste your counts"</button>
      <button on.click={desk.load_sample()}>"Try the sample"</button>
      if @screen == :routes { <PlanButton/> }
    </div>
  </div>
}
