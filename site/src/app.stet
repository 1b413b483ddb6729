import icons { Icon }
import widgets/dialog
import widgets/tabs
import widgets/toasts
import widgets/tooltips
import ./desk
import ./rules/survey { Survey }
import ./views/downloads { Downloads }
import ./views/paste_dialog { PasteDialog, start_pasting }
import ./views/review { Review }
import ./views/routes { Routes }

table Screen | label: Str {
  queue      | "Queue"
  routes     | "Routes"
  downloads  | "Export"
}

var screen = Screen.queue

view Page() {
  <div class="app">
    <header class="masthead">
      <h1><Icon name={icons.bus_front}/>"Bus Counts " <span>"That Don't Balance"</span></h1>
      <tabs.Tabs
        id="screens"
        aria-label="Screens"
        items={Screen.all}
        selected={@screen}
        on.select={@screen = value}
      >
        view label(tab) { {tab.label} }
      </tabs.Tabs>
      <Tools/>
    </header>
    if desk.is_unreadable {
      <p class="alert danger" role="alert">
        "The survey that was saved in this browser can't be read, so this is the sample."
      </p>
    }
    <main>
      <tabs.Panel id="screens">
        match @screen {
          _ if desk.survey.trips.is_empty() => <Welcome/>
          :queue => <Review/>
          :routes => <Routes/>
          :downloads => <Downloads/>
        }
      </tabs.Panel>
    </main>
    <PasteDialog on.add={@screen = :queue}/>
    <dialog.ConfirmDialog/>
    <toasts.ToastList/>
    <tooltips.Tooltips/>
  </div>
}

view Tools() {
  <div class="row end tools">
    <button
      class="ghost icon"
      aria-label="Undo"
      data-tip="Undo"
      disabled={not desk.can_undo}
      on.click={desk.step_back()}
    >
      <Icon name={icons.undo_2}/>
    </button>
    <button
      class="ghost icon"
      aria-label="Redo"
      data-tip="Redo"
      disabled={not desk.can_redo}
      on.click={desk.step_forward()}
    >
      <Icon name={icons.redo_2}/>
    </button>
    <button
      class="ghost icon"
      aria-label="Remove all trips"
      data-tip="Remove all trips"
      disabled={desk.survey.trips.is_empty()}
      on.click={ask_to_clear()}
    >
      <Icon name={icons.trash}/>
    </button>
    <button class="paste-button" on.click={start_pasting()}>
      <Icon name={icons.clipboard_paste}/><span>"Paste counts"</span>
    </button>
  </div>
}

action ask_to_clear() {
  skip if running

  detail = "Their counts, pins and decisions go too, so export what you need first."
  if await dialog.confirm(
    "Remove all trips?",
    detail: detail,
    accept: "Remove",
    is_destructive: true,
  ) {
    desk.replace_survey(Survey())
  }
}

view Welcome() {
  <div class="panel blank">
    <Icon name={icons.bus_front}/>
    <h2>"No trips yet"</h2>
    <p>
      "Paste your surveyors' counts, and each trip that doesn't balance gets a proposed repair."
    </p>
    <div class="row">
      <button class="primary" on.click={start_pasting()}>"Paste your counts"</button>
      <button on.click={desk.load_sample()}>"Try the sample"</button>
    </div>
  </div>
}
