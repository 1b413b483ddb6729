// What to tell the supervisor before she uses a pasted plan.
import ../rules/plan { Plan }
import ../rules/progress { Progress }
import ../rules/survey { Survey }
import ./sentences { Sentence, plain, warning }

pub fn preview_plan(plan: Plan, earlier: Plan?, survey: Survey) -> List<Sentence> {
  progress = Progress.of(plan, survey)
  tell_of_size(plan, progress) + tell_of_earlier(plan, earlier) + tell_of_outside(progress)
}

fn tell_of_size(plan: Plan, progress: Progress) -> List<Sentence> {
  quotas = plan.quotas.size.with_noun("quota", "quotas")
  routes = progress.routes().size.with_noun("route", "routes")
  trips = plan.quotas.sum(quota => Int(quota.trips)).with_noun("good trip", "good trips")
  [plain("The plan has {quotas} on {routes}, and asks for {trips}.")]
}

fn tell_of_earlier(plan: Plan, earlier: Plan?) -> List<Sentence> {
  if earlier is none { return [] }
  if earlier == plan { return [plain("It's the same as the plan that you have.")] }
  [warning("It will replace the whole of the plan that you have.")]
}

fn tell_of_outside(progress: Progress) -> List<Sentence> {
  outside = progress.trips_outside()
  if outside == 0 {
    return [plain("None of your trips will fall outside the plan.")]
  }

  [warning("{outside.with_commas()} of your trips will fall outside the plan.")]
}
