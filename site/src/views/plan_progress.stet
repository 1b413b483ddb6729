// The Routes screen when there's a plan: what each quota still needs, and the trips outside them.
import widgets/dialog
import ../desk
import ../rules/plan { Plan }
import ../rules/progress { Progress }
import ../rules/trip { heavy_percent }
import ./plan_dialog { PlanButton }
import ./plan_tables { OutsideTable, QuotaTable }

pub view PlanProgress(plan: Plan) {
  live progress = Progress.of(plan, desk.survey)
  live trips_outside = @progress.trips_outside()
  live owed_outside = @progress.outside.sum(row => row.need().to_survey())

  <div class="panel">
    <header class="panel-heading">
      <hgroup>
        <h2>
          match @progress.need() {
            :trips(trips) => "{trips.with_noun("trip", "trips")} still to survey"
            :queue => "Whether to survey more depends on the queue"
            :nothing => "Surveying is done"
          }
        </h2>
        <p>
          if @owed_outside > 0 {
            "That includes {@owed_outside.with_noun("recount", "recounts")} outside the plan. "
          }
          "A trip is good if it's accepted, with a repair of {heavy_percent}% or less."
          if desk.has_sample { " These figures count the sample trips." }
          // A long plan pushes their table out of view.
          if @trips_outside > 0 {
            " "
            <button class="link" on.click={Window.scroll_into_view("outside")}>
              "{@trips_outside.with_noun("trip is", "trips are")} outside the plan."
            </button>
          }
        </p>
      </hgroup>
      <div class="row">
        <PlanButton/>
        <button class="ghost" on.click={ask_to_remove()}>"Remove the plan"</button>
      </div>
    </header>
    <QuotaTable routes={@progress.routes()}/>
  </div>
  if not @progress.outside.is_empty() {
    <div class="panel" id="outside">
      <header class="panel-heading">
        <hgroup>
          <h2>"Outside the plan"</h2>
          <p>
            "These trips fit no quota. They're exported as usual, and their recounts are still owed."
          </p>
        </hgroup>
      </header>
      <OutsideTable outside={@progress.outside}/>
    </div>
  }
}

action ask_to_remove() {
  skip if running

  is_sure = await dialog.confirm(
    "Remove the plan?",
    detail: "Your trips stay as they are.",
    accept: "Remove",
    is_destructive: true,
  )
  if is_sure { desk.remove_plan() }
}
