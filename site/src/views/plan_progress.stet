// The Routes screen when there's a plan: what each quota still needs, and the trips outside them.
import widgets/dialog
import ../desk
import ../rules/plan { Plan }
import ../rules/progress { Progress }
import ../rules/trip { heavy_percent }
import ./plan_dialog { PlanButton }

pub view PlanProgress(plan: Plan) {
  live progress = Progress.of(plan, desk.survey)

  <div class="panel">
    <header class="panel-heading">
      <hgroup>
        <h2>
          match @progress.need() {
            :trips(trips) => "{trips.with_noun("trip", "trips")} still to survey"
            :queue => "Whether to survey more depends on the queue"
            :nothing => "Surveying is done"
          }
        </h2>
        <p>
          "A trip is good if it's accepted, with a repair of {heavy_percent}% or less."
          if desk.is_sample { " These figures count the sample trips." }
        </p>
      </hgroup>
      <div class="row">
        <PlanButton/>
        <button class="ghost" on.click={ask_to_remove()}>"Remove the plan"</button>
      </div>
    </header>
  </div>
}

action ask_to_remove() {
  skip if running

  is_sure = await dialog.confirm(
    "Remove the plan?",
    detail: "Your trips stay as they are.",
    accept: "Remove",
    is_destructive: true,
  )
  if is_sure { desk.remove_plan() }
}
