// How well each route has been surveyed, and how many more of its trips need counting.
import ./survey { Survey }
import ./trip { Correction, Trip, riders_changed, riders_counted }

// How many good trips each route should have.
pub type Target = Int where 1 <= it <= 99, "Enter a number from 1 to 99."

// What a trip is worth to its route.
pub table Grade | label: Str {
  good          | "Good"
  waiting       | "To review"
  heavy         | "Heavily repaired"
  recount       | "Recount ordered"
}

// A good trip is accepted, with a repair of at most a tenth of its boardings and exits.
pub spec fn deserves(trip: Trip, wanted: Grade) -> Bool {
  match (wanted, trip.status) {
    (:good, :accepted(flows)) =>
      10 * riders_changed(trip.sheet, flows) <= riders_counted(trip.sheet)
    (:heavy, :accepted(flows)) =>
      10 * riders_changed(trip.sheet, flows) > riders_counted(trip.sheet)
    (:waiting, :waiting) | (:recount, :recount) => true
    else => false
  }
}

// A trip that has been recounted has no grade, since the recount stands in for it.
pub fn grade(trip: Trip) -> Grade? {
  claim every wanted: Grade { (result == wanted) == deserves(trip, wanted) }

  match trip.status {
    :accepted(flows) => if Correction.of(trip.sheet, flows).is_heavy() { :heavy } else { :good }
    :waiting => :waiting
    :recount => :recount
    :recounted => none
  }
}

pub data Coverage { route: Text, grades: List<Grade> }

pub fn Coverage.count(self, wanted: Grade) -> Int { @grades.count(found => found == wanted) }

// How many trips the route lacks even if all those in the queue turn out to be good.
pub fn Coverage.to_survey(self, target: Target) -> Int {
  claim (result == 0) == (@count(:recount) == 0 and @count(:good) + @count(:waiting) >= target)
  claim result >= @count(:recount) and result + @count(:good) + @count(:waiting) >= target
  claim result == @count(:recount) or result + @count(:good) + @count(:waiting) == target

  max(target - @count(:good) - @count(:waiting), @count(:recount))
}

pub type Lacking = Int where it > 0

// What stands between her and being done: more trips, only the review of those in the queue, or
// nothing.
pub type Need = trips(Lacking) | queue | nothing

pub fn Coverage.need(self, target: Target) -> Need {
  claim (result is :nothing) == (@count(:recount) == 0 and @count(:good) >= target)
  claim result.to_survey() == @to_survey(target)

  lacking = @to_survey(target)
  if lacking > 0 { :trips(lacking) } else if @count(:good) < target { :queue } else { :nothing }
}

pub fn Need.to_survey(self) -> Int {
  if self is :trips(trips) { trips } else { 0 }
}

// What several routes or quotas need between them. One's spare trips don't help another.
pub fn total_need(needs: [Need]) -> Need {
  claim (result is :nothing) == every need in needs { need is :nothing }
  claim result.to_survey() == needs.sum(need => need.to_survey())

  lacking = needs.sum(need => need.to_survey())
  if lacking > 0 { return :trips(lacking) }
  if needs.all(need => need is :nothing) { :nothing } else { :queue }
}

spec fn trips_graded(trips: [Trip], route: Str, wanted: Grade) -> Int {
  trips.count(trip => trip.id.route == route and deserves(trip, wanted))
}

spec fn is_tally(coverage: Coverage, trips: [Trip]) -> Bool {
  every wanted: Grade {
    coverage.count(wanted) == trips_graded(trips, coverage.route, wanted)
  }
}

// Every route, with those that need the most surveying first.
pub fn route_coverage(survey: Survey, target: Target) -> List<Coverage> {
  claim every trip in survey.trips {
    trip.status is :recounted or any coverage in result { coverage.route == trip.id.route }
  }

  claim every coverage in result { is_tally(coverage, survey.trips) }

  var by_route = Map<Text, List<Grade>>()
  for done, trip in survey.trips {
    invariant every earlier in survey.trips[..done] {
      earlier.status is :recounted or by_route.has(earlier.id.route)
    }

    invariant every route, grades in by_route {
      every wanted: Grade {
        grades.count(found => found == wanted) == trips_graded(survey.trips[..done], route, wanted)
      }
    }

    if grade(trip) is some(found) { by_route.get_or_insert(trip.id.route, []).push(found) }
  }

  routes = by_route.map((route, grades) => Coverage.of(route, grades))
  prove every coverage in routes { is_tally(coverage, survey.trips) }
  routes.sorted_by(coverage => (-coverage.to_survey(target), coverage.count(:good)))
}

pub fn Coverage.of(route: Str, grades: [Grade]) -> Coverage {
  claim result.route == route
  claim every wanted: Grade {
    result.count(wanted) == grades.count(found => found == wanted)
  }

  Coverage { route, grades: grades.sorted_by(found => Int(found)) }
}
