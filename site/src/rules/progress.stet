// How far a survey has got with a plan, and which of its trips fall outside it.
import ./coverage { Coverage, Grade, Need, grade, total_need }
import ./plan { Plan, Quota }
import ./survey { Survey }

pub data QuotaProgress { quota: Quota, coverage: Coverage }

pub fn QuotaProgress.need(self) -> Need { @coverage.need(@quota.trips) }

// The trips on one route, in one direction, that fit no quota.
pub data Outside { direction: Text, coverage: Coverage }

// No trips are wanted here, but a recount is still owed.
pub fn Outside.need(self) -> Need {
  owed = @coverage.count(:recount)
  if owed > 0 { :trips(owed) } else { :nothing }
}

// `quotas` are in the plan's order.
pub data Progress { quotas: List<QuotaProgress>, outside: List<Outside> }

pub fn Progress.of(plan: Plan, survey: Survey) -> Progress {
  var inside = List.filled(plan.quotas.size, List<Grade>())
  var outside = Map<(Text, Text), List<Grade>>()
  for trip in survey.trips {
    found = grade(trip) else continue
    match plan.place(trip.id) {
      some(at) => inside[at].push(found)
      none => outside.get_or_insert((trip.id.route, trip.id.direction), []).push(found)
    }
  }

  var quotas = List<QuotaProgress>()
  for at, quota in plan.quotas {
    quotas.push(QuotaProgress { quota, coverage: Coverage.of(quota.route, inside[at]) })
  }

  rows =
    outside.map((way, grades) => Outside { direction: way.1, coverage: Coverage.of(way.0, grades) })
  Progress {
    quotas,
    outside: rows.sorted_by(row => (-row.need().to_survey(), row.coverage.route, row.direction)),
  }
}

pub fn Progress.trips_outside(self) -> Int { @outside.sum(row => row.coverage.grades.size) }

pub fn Progress.need(self) -> Need {
  total_need(@quotas.map(row => row.need()) + @outside.map(row => row.need()))
}

// One route's quotas, in the plan's order.
pub data RouteProgress { route: Text, quotas: List<QuotaProgress> }

pub fn RouteProgress.need(self) -> Need { total_need(@quotas.map(row => row.need())) }

// The routes that need most come first, and ties keep the plan's order.
pub fn Progress.routes(self) -> List<RouteProgress> {
  var by_route = Map<Text, List<QuotaProgress>>()
  for row in @quotas { by_route.get_or_insert(row.quota.route, []).push(row) }
  routes = by_route.map((route, quotas) => RouteProgress { route, quotas })
  routes.sorted_by(route => -route.need().to_survey())
}
