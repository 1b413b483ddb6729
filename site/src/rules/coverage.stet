// How well each route has been surveyed, and how many more of its trips need counting.
import ./survey { Survey }
import ./trip { Correction, Trip }

// How many good trips each route should have.
pub type Target = Int where 1 <= it <= 99, "Enter a number from 1 to 99."

// What a trip is worth to its route.
pub table Grade | label: Str {
  good          | "Good"
  waiting       | "To review"
  heavy         | "Heavily repaired"
  recount       | "Recount ordered"
}

// A trip that has been recounted has no grade, since the recount stands in for it.
fn grade(trip: Trip) -> Grade? {
  match trip.status {
    :accepted(flows) => if Correction.of(trip.sheet, flows).is_heavy() { :heavy } else { :good }
    :waiting => :waiting
    :recount => :recount
    :recounted => none
  }
}

pub data Coverage { route: Text, grades: List<Grade> }

pub fn Coverage.count(self, wanted: Grade) -> Int { @grades.count(found => found == wanted) }

// How many trips the route lacks even if all those in the queue turn out to be good.
pub fn Coverage.to_survey(self, target: Target) -> Int {
  claim (result == 0) == (@count(:recount) == 0 and @count(:good) + @count(:waiting) >= target)

  max(target - @count(:good) - @count(:waiting), @count(:recount))
}

// Every route, with those that need the most surveying first.
pub fn route_coverage(survey: Survey, target: Target) -> List<Coverage> {
  var by_route = Map<Text, List<Grade>>()
  for trip in survey.trips {
    if grade(trip) is some(found) { by_route.get_or_insert(trip.id.route, []).push(found) }
  }

  by_route
    .map((route, grades) => Coverage { route, grades: grades.sorted_by(found => Int(found)) })
    .sorted_by(coverage => (-coverage.to_survey(target), coverage.count(:good)))
}
