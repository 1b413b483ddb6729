// Which of a paste's trips go in. ends.tests has the riders at their ends, and orders.tests the
// recounts that they answer.
import json
import ./examples { Few, ends_of, listing, morning, paste_of, sheet_of }

test "trips go in the bus's order, and those that balance skip the queue" {
  var survey = Survey()
  outcomes =
    survey.add_all([listing(500, 5, 4), listing(420, 10, 7), listing(460, 5, 8, starting: 3)])
  expect outcomes == [:added, :added, :added]
  expect ends_of(survey) == [(0, 3), (3, 0), (0, 0)]
  expect survey.trips.map(trip => trip.status is :waiting) == [false, false, true]
}

test "pasting the same counts again undoes no decision" {
  var survey = morning()
  survey.set_carried(0, 3)
  survey.decide(0, :order_recount)
  decided = copy survey
  expect survey.add_all([listing(420, 10, 7), listing(460, 5, 8, starting: 0)])
    == [:unchanged, :unchanged]
  expect survey == decided
}

test "the same numbers under other names change just the names, unless the trip is trusted" {
  (decisions, outcome): (List<Decision>, Outcome) = each(
    ([:set_certainty(0, :guess)], :renamed),
    ([:toggle_pin(0, :boardings), :order_recount], :renamed),
    ([:toggle_pin(0, :boardings)], :held),
    ([:accept], :held),
  )
  var survey = morning(), again = listing(420, 10, 7, starting: 2)
  survey.set_carried(0, 3)
  for decision in decisions { survey.decide(0, decision) }
  before = json.encode(survey)
  again.stops[1].name = "Quay"
  expect survey.add_all([again]) == [outcome]
  expect survey.trips[0].sheet.stops[1].name == if outcome is :held { "Stop 2" } else { "Quay" }
  expect json.encode(survey).replace("Quay", "Stop 2") == before
}

test "new counts don't overwrite accepted or pinned ones, until a recount is ordered" {
  var survey = morning()
  survey.decide(0, :accept)
  survey.decide(1, :toggle_pin(0, :boardings))
  decided = copy survey
  listings = [listing(420, 9, 8), listing(460, 9, 8)]
  expect survey.add_all(listings) == [:held, :held]
  expect survey == decided

  survey.decide(1, :order_recount)
  expect survey.add_all(listings) == [:held, :replaced]
  expect survey.trips[1] == Trip(listings[1].id, sheet_of([(9, 0), (0, 8)]))
}

test "a paste that reopens an accepted trip can't go on to overwrite it" {
  var survey = morning()
  survey.decide(0, :accept)
  outcomes = survey.add_all([listing(460, 5, 7, starting: 2), listing(420, 9, 8)])
  expect outcomes == [:replaced, :held]
  expect survey.trips[0].sheet == sheet_of([(10, 0), (0, 7)], carried: 2)
  expect survey.trips[0].status is :waiting
}

// One trip of a paste. With five times to choose from, two pastes often have the same trip.
type Hour = Int where 0 <= it <= 4
data Drawn { hour: Hour, starting: Few?, boardings: Few, exits: Few }

fn Drawn.listed(self) -> Listing {
  listing(50 * @hour, @boardings, @exits, starting: @starting.map(riders => riders))
}

test "the order of the trips in a paste makes no difference" (
  earlier: [Drawn; 3],
  accepts: [Bool; 3],
  later: [Drawn; 4],
) {
  var forward = Survey()
  _ = forward.add_all(paste_of(earlier.map(drawn => drawn.listed())))
  for at in 0..forward.trips.size {
    if accepts[at] { forward.decide(at, :accept) }
  }

  var backward = copy forward
  listings = paste_of(later.map(drawn => drawn.listed()))
  outcomes = forward.add_all(listings)
  expect backward.add_all(listings.reversed()) == outcomes.reversed()
  expect forward == backward
}
