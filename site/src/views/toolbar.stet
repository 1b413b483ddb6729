// The buttons at the top of every screen.
import icons { Icon }
import widgets/dialog
import ../desk
import ../rules/survey { Survey }
import ./keys { show_shortcuts }
import ./paste_dialog { start_pasting }

pub view Toolbar() {
  <div class="row end tools">
    <Tool label="Undo" disabled={not desk.can_undo} on.click={desk.step_back()}>
      <Icon name={icons.undo_2}/>
    </Tool>
    <Tool label="Redo" disabled={not desk.can_redo} on.click={desk.step_forward()}>
      <Icon name={icons.redo_2}/>
    </Tool>
    <Tool label="Shortcuts" class="wide-only" on.click={show_shortcuts()}>
      <Icon name={icons.keyboard}/>
    </Tool>
    <Tool
      label="Remove all trips"
      disabled={desk.survey.trips.is_empty()}
      on.click={ask_to_clear()}
    >
      <Icon name={icons.trash}/>
    </Tool>
    <button class="paste-button" on.click={start_pasting()}>
      <Icon name={icons.clipboard_paste}/><span>"Paste counts"</span>
    </button>
  </div>
}

view Tool(label: Str, children: view(), ...button) {
  <button class="ghost icon" aria-label={label} data-tip={label} ...>children()</button>
}

action ask_to_clear() {
  skip if running

  is_sure = await dialog.confirm(
    "Remove all trips?",
    detail: "Their counts, pins and decisions go too, so export what you need first.",
    accept: "Remove",
    is_destructive: true,
  )
  if is_sure { _ = desk.replace_survey(Survey()) }
}
