// Where counts are pasted or opened from a file, with a preview of what adding them will do.
import ../desk
import ../rules/paste { read_counts }
import ../rules/plan_paste { is_plan }
import ./counts_preview { preview_counts }
import ./paste_form { PasteForm, Wording }
import ./plan_dialog

const example = """
  route,departs,bus,stop,on,off,certainty
  5,07:30,B9,Depot,14,0,sure
  5,07:30,B9,Park Gate,9,4,guess
  5,07:30,B9,Clinic,3,8,fair
  5,07:30,B9,Terminus,0,12,sure
  """

const wording = Wording {
  title: "Paste counts",
  field: "Counts",
  action: "Add to the survey",
  example,
}

var is_open = false

// This outlasts the dialog, so that a stray Escape doesn't lose a paste that's half corrected.
var text = ""

pub fn start_pasting() { @is_open = true }

// Pasting anywhere on the page opens the dialog, with that text in it. In Routes, a plan opens its
// own.
pub fn catch_paste(paste: TextEvent, shows_routes: Bool) {
  if paste.in_text_field or paste.text.is_blank() { return }
  paste.prevent_default()
  if shows_routes and is_plan(paste.text) { return plan_dialog.open_with(paste.text) }
  @text = paste.text
  @is_open = true
}

pub view PasteDialog(on.add) {
  if @is_open { <CountsForm on.add={on.add()}/> }
}

view CountsForm(on.add) {
  var drops_sample = true
  live before = desk.survey_for_paste(@drops_sample)
  live reading = read_counts(@text)
  live intake = @before.with_paste(@reading.listings)
  live sentences = preview_counts(@before, @reading, @intake, plan: desk.plan)

  fn add() {
    if not desk.replace_survey(@intake.survey) { return }
    on.add()
    @text = ""
    @is_open = false
  }

  <PasteForm
    wording={wording}
    text={edit @text}
    drops_sample={edit @drops_sample}
    problems={@reading.problems}
    sentences={if @reading.problems.is_empty() { @sentences } else { [] }}
    can_add={not @reading.listings.is_empty() and @intake.survey != desk.survey}
    on.add={add()}
    on.close={@is_open = false}
  >
    "Copy a row for each stop from your spreadsheet, under the headings "
    <b>"route, departs, stop, on"</b> " and " <b>"off"</b> ". You can add "
    <b>"certainty"</b> " (sure, fair or guess), " <b>"date, direction, starting"</b>
    " (riders already aboard) and " <b>"bus"</b> ", which links a trip to the next."
  </PasteForm>
}
