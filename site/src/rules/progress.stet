// How far a survey has got with a plan, and which of its trips fall outside it.
import ./coverage { Coverage, Grade, Need, deserves, grade, total_need }
import ./plan { Plan, Quota, fits }
import ./survey { Survey }
import ./trip { Trip }

pub data QuotaProgress { quota: Quota, coverage: Coverage }

pub fn QuotaProgress.need(self) -> Need { @coverage.need(@quota.trips) }

// The trips on one route, in one direction, that fit no quota.
pub data Outside { direction: Text, coverage: Coverage }

// No trips are wanted here, but a recount is still owed.
pub fn Outside.need(self) -> Need {
  owed = @coverage.count(:recount)
  if owed > 0 { :trips(owed) } else { :nothing }
}

// `quotas` are in the plan's order.
pub data Progress { quotas: List<QuotaProgress>, outside: List<Outside> }

spec fn trips_inside(trips: [Trip], quota: Quota, wanted: Grade) -> Int {
  trips.count(trip => fits(trip.id, quota) and deserves(trip, wanted))
}

spec fn is_outside(trip: Trip, plan: Plan) -> Bool {
  every quota in plan.quotas { not fits(trip.id, quota) }
}

spec fn trips_astray(trips: [Trip], plan: Plan, way: (Text, Text), wanted: Grade) -> Int {
  trips.count(trip => way_of(trip) == way and is_outside(trip, plan) and deserves(trip, wanted))
}

fn way_of(trip: Trip) -> (Text, Text) { (trip.id.route, trip.id.direction) }

fn Outside.way(self) -> (Text, Text) { (@coverage.route, @direction) }

// Every quota is there, with just the trips that fit it.
spec fn tallies_quotas(rows: [QuotaProgress], plan: Plan, trips: [Trip]) -> Bool {
  rows.size == plan.quotas.size and every at, row in rows {
    row.quota == plan.quotas[at] and every wanted: Grade {
      row.coverage.count(wanted) == trips_inside(trips, plan.quotas[at], wanted)
    }
  }
}

// Every other trip is under its route and direction.
spec fn tallies_outside(rows: [Outside], plan: Plan, trips: [Trip]) -> Bool {
  (every row in rows { is_outside_tally(row, plan, trips) }) and every trip in trips {
    if is_outside(trip, plan) and trip.status is not :recounted {
      any row in rows { row.way() == way_of(trip) }
    }
  }
}

spec fn is_outside_tally(row: Outside, plan: Plan, trips: [Trip]) -> Bool {
  every wanted: Grade {
    row.coverage.count(wanted) == trips_astray(trips, plan, row.way(), wanted)
  }
}

spec fn tally(grades: [Grade], wanted: Grade) -> Int { grades.count(found => found == wanted) }

pub fn Progress.of(plan: Plan, survey: Survey) -> Progress {
  claim tallies_quotas(result.quotas, plan, survey.trips)
  claim tallies_outside(result.outside, plan, survey.trips)

  // No trip is lost or counted twice.
  claim every wanted: Grade {
    result.quotas.sum(row => row.coverage.count(wanted))
        + result.outside.sum(row => row.coverage.count(wanted))
      == survey.trips.count(trip => deserves(trip, wanted))
  }

  Progress { quotas: count_inside(plan, survey.trips), outside: count_outside(plan, survey.trips) }
}

fn count_inside(plan: Plan, trips: [Trip]) -> List<QuotaProgress> {
  claim tallies_quotas(result, plan, trips)
  claim every wanted: Grade {
    result.sum(row => row.coverage.count(wanted))
      == trips.count(trip => not is_outside(trip, plan) and deserves(trip, wanted))
  }

  var by_quota = List.filled(plan.quotas.size, List<Grade>())
  for done, trip in trips {
    invariant by_quota.size == plan.quotas.size and every at, grades in by_quota {
      every wanted: Grade {
        tally(grades, wanted) == trips_inside(trips[..done], plan.quotas[at], wanted)
      }
    }

    invariant every wanted: Grade {
      by_quota.sum(grades => tally(grades, wanted)) == trips[..done].count(
        earlier => not is_outside(earlier, plan) and deserves(earlier, wanted)
      )
    }

    if grade(trip) is some(found) and plan.place(trip.id) is some(at) { by_quota[at].push(found) }
  }

  var rows = List<QuotaProgress>()
  for done, quota in plan.quotas {
    invariant rows.size == done and every at, row in rows {
      row.quota == plan.quotas[at]
        and every wanted: Grade { row.coverage.count(wanted) == tally(by_quota[at], wanted) }
    }

    invariant every wanted: Grade {
      rows.sum(row => row.coverage.count(wanted))
        == by_quota[..done].sum(grades => tally(grades, wanted))
    }

    rows.push(QuotaProgress { quota, coverage: Coverage.of(quota.route, by_quota[done]) })
  }

  rows
}

// Those that owe the most recounts come first.
fn count_outside(plan: Plan, trips: [Trip]) -> List<Outside> {
  claim tallies_outside(result, plan, trips)
  claim every wanted: Grade {
    result.sum(row => row.coverage.count(wanted))
      == trips.count(trip => is_outside(trip, plan) and deserves(trip, wanted))
  }

  var by_way = Map<(Text, Text), List<Grade>>()
  for done, trip in trips {
    invariant every earlier in trips[..done] {
      if is_outside(earlier, plan) and earlier.status is not :recounted {
        by_way.has(way_of(earlier))
      }
    }

    invariant every way, grades in by_way {
      every wanted: Grade {
        tally(grades, wanted) == trips_astray(trips[..done], plan, way, wanted)
      }
    }

    invariant every wanted: Grade {
      by_way.values().sum(grades => tally(grades, wanted))
        == trips[..done].count(earlier => is_outside(earlier, plan) and deserves(earlier, wanted))
    }

    if grade(trip) is some(found) and plan.place(trip.id) is none {
      by_way.get_or_insert(way_of(trip), []).push(found)
    }
  }

  rows =
    by_way.map((way, grades) => Outside { direction: way.1, coverage: Coverage.of(way.0, grades) })
  prove every row in rows { is_outside_tally(row, plan, trips) }
  prove every wanted: Grade {
    rows.sum(row => row.coverage.count(wanted))
      == by_way.values().sum(grades => tally(grades, wanted))
  }

  rows.sorted_by(row => (-row.need().to_survey(), row.way()))
}

pub fn Progress.trips_outside(self) -> Int { @outside.sum(row => row.coverage.grades.size) }

pub fn Progress.need(self) -> Need {
  claim result.to_survey()
    == @quotas.sum(row => row.coverage.to_survey(row.quota.trips))
      + @outside.sum(row => row.coverage.count(:recount))
  spec is_met = every row in @quotas {
    row.coverage.count(:good) >= row.quota.trips and row.coverage.count(:recount) == 0
  }

  claim (result is :nothing)
    == (is_met and every row in @outside { row.coverage.count(:recount) == 0 })

  total_need(@quotas.map(row => row.need()) + @outside.map(row => row.need()))
}

// Surveying is done just when no quota lacks good trips, and no recount is owed.
pub proof fn is_done_just_when_met(plan: Plan, survey: Survey) {
  spec is_met = every quota in plan.quotas {
    trips_inside(survey.trips, quota, :good) >= quota.trips
  }

  spec owes_recount = any trip in survey.trips { trip.status is :recount }
  claim if Progress.of(plan, survey) returns progress {
    if progress.need() returns need { (need is :nothing) == (is_met and not owes_recount) }
  }

  if Progress.of(plan, survey) returns progress {
    inside = progress.quotas.sum(row => row.coverage.count(:recount))
    outside = progress.outside.sum(row => row.coverage.count(:recount))

    // Every recount is in some row, so none is owed just when each row has none.
    prove inside + outside == survey.trips.count(trip => deserves(trip, :recount))
    prove owes_recount == (inside + outside > 0)
    prove inside >= 0
      and (inside == 0) == every row in progress.quotas { row.coverage.count(:recount) == 0 }
    prove outside >= 0
      and (outside == 0) == every row in progress.outside { row.coverage.count(:recount) == 0 }
  }
}

// One route's quotas, in the plan's order.
pub data RouteProgress { route: Text, quotas: List<QuotaProgress> }

pub fn RouteProgress.need(self) -> Need { total_need(@quotas.map(row => row.need())) }

// The routes that need most come first, and ties keep the plan's order.
pub fn Progress.routes(self) -> List<RouteProgress> {
  claim every row in @quotas {
    any route in result { route.route == row.quota.route }
  }

  claim every route in result {
    route.quotas == @quotas.filter(row => row.quota.route == route.route)
  }

  claim every at in 1..result.size {
    result[at - 1].need().to_survey() >= result[at].need().to_survey()
  }

  var by_route = Map<Text, List<QuotaProgress>>()
  for done, row in @quotas {
    invariant every earlier in @quotas[..done] { by_route.has(earlier.quota.route) }
    invariant every route, rows in by_route {
      rows == @quotas[..done].filter(earlier => earlier.quota.route == route)
    }

    by_route.get_or_insert(row.quota.route, []).push(row)
  }

  routes = by_route.map((route, quotas) => RouteProgress { route, quotas })
  routes.sorted_by(route => -route.need().to_survey())
}
