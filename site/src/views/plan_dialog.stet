// Where a plan is pasted or opened from a file, with a preview of what adding it will do.
import icons { Icon }
import ../desk
import ../rules/plan_paste { read_plan }
import ./paste_form { PasteForm, Wording }
import ./plan_preview { preview_plan }
import ./table_preview { tell_of_ignored }

const example = """
  route,direction,days,from,to,trips
  5,Outbound,Weekday,06:00,09:00,2
  5,Outbound,Weekday,09:00,,1
  5,Inbound,,,,1
  9,,Saturday,,,3
  """

const wording = Wording { title: "Paste a plan", field: "Plan", action: "Use this plan", example }

var is_open = false

// This outlasts the dialog, so that a stray Escape doesn't lose a plan that's half corrected.
var text = ""

pub fn open_with(pasted: Str) {
  @text = pasted
  @is_open = true
}

pub view PlanButton() {
  <button on.click={@is_open = true}>
    <Icon name={icons.calendar_check}/>
    if desk.plan is none { "Add a plan" } else { "Replace the plan" }
  </button>
}

pub view PlanDialog() {
  if @is_open { <PlanForm/> }
}

view PlanForm() {
  var drops_sample = true
  live survey = desk.survey_for_paste(@drops_sample)
  live reading = read_plan(@text)
  live sentences = @reading.plan.map(plan => preview_plan(plan, desk.plan, @survey)) else []

  fn add() {
    plan = @reading.plan else return
    if not desk.replace_plan(plan, @drops_sample) { return }
    @text = ""
    @is_open = false
  }

  <PasteForm
    wording={wording}
    text={edit @text}
    drops_sample={edit @drops_sample}
    problems={if @text.is_blank() { [] } else { @reading.problems }}
    sentences={@sentences + tell_of_ignored(@reading.ignored)}
    can_add={@reading.plan is not none}
    on.add={add()}
    on.close={@is_open = false}
  >
    "Copy a row for each quota, under the headings " <b>"route"</b> " and " <b>"trips"</b>
    " (good trips wanted). You can add " <b>"direction, days"</b>
    " (Weekday, Saturday or Sunday), " <b>"from"</b> " and " <b>"to"</b>
    ". A blank one fits every trip."
  </PasteForm>
}
