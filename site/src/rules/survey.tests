import json
import ./examples { Few, listing, morning, paste_of, place_of, sheet_of, survey_of }
import ./sheet { Flow }

fn ends(survey: Survey) -> List<(Int, Int)> {
  survey.trips.map(trip => (Int(trip.sheet.starting), Int(trip.sheet.carried)))
}

test "riders who stay on start the same bus's next trip, and no other" {
  var survey = morning()
  survey.set_carried(0, 3)
  survey.set_carried(1, 2)
  expect ends(survey) == [(0, 3), (3, 2), (0, 0)]

  survey.set_starting(1, 4)
  survey.set_starting(2, 1)
  expect ends(survey) == [(0, 4), (4, 2), (1, 0)]
}

test "an accepted trip goes back to the queue only if its starting riders really change" {
  var survey = morning()
  survey.decide(1, :accept)
  survey.set_carried(0, 0)
  expect survey.trips[1].status is :accepted(_)

  survey.set_carried(0, 3)
  expect survey.trips[1].status is :waiting
}

test "a trip can't be accepted while its pins conflict" {
  var survey = morning()
  survey.decide(0, :toggle_pin(0, :boardings))
  survey.decide(0, :toggle_pin(1, :exits))
  survey.decide(0, :accept)
  expect survey.trips[0].status is :waiting

  survey.decide(0, :toggle_pin(1, :exits))
  survey.decide(0, :accept)
  expect survey.trips[0].status
    == :accepted([Flow { boardings: 10, exits: 0 }, Flow { boardings: 0, exits: 10 }])
}

test "a decided trip has to be reopened before it's pinned or decided again" {
  var survey = morning()
  survey.decide(0, :accept)
  survey.decide(2, :order_recount)
  decided = copy survey
  survey.decide(0, :toggle_pin(0, :boardings))
  survey.decide(0, :set_certainty(0, :guess))
  survey.decide(0, :order_recount)
  survey.decide(2, :accept)
  expect survey == decided

  survey.decide(0, :reopen)
  survey.decide(2, :reopen)
  expect survey == morning()
}

test "trips go in the bus's order, and those that balance skip the queue" {
  var survey = Survey()
  outcomes =
    survey.add_all([listing(500, 5, 4), listing(420, 10, 7), listing(460, 5, 8, starting: 3)])
  expect outcomes == [:added, :added, :added]
  expect ends(survey) == [(0, 3), (3, 0), (0, 0)]
  expect survey.trips.map(trip => trip.status is :waiting) == [false, false, true]
}

test "a trip that's pasted later takes over the riders who were marked as staying on" {
  var survey = morning()
  survey.set_carried(1, 2)
  _ = survey.add_all([listing(500, 5, 4)])
  expect ends(survey) == [(0, 0), (0, 2), (2, 0), (0, 0)]
}

test "a new trip has nobody aboard at an end that no other trip meets" {
  var survey = morning()
  survey.set_starting(0, 4)
  survey.set_carried(1, 2)
  survey.set_starting(2, 1)
  _ = survey.add_all([listing(380, 5, 4), listing(700, 5, 4)])
  expect ends(survey) == [(0, 4), (4, 0), (0, 2), (0, 0), (1, 0)]
}

test "two linked trips go back to their own numbers when a trip is pasted between them" {
  var survey = morning()
  survey.set_starting(1, 4)
  survey.set_carried(0, 1)
  survey.set_carried(0, 3)
  _ = survey.add_all([listing(440, 5, 4)])
  expect ends(survey) == [(0, 3), (3, 4), (4, 0), (0, 0)]
}

test "a new trip's starting riders win, and don't reopen a trip that already carries as many" {
  var survey = morning()
  survey.set_starting(1, 3)
  survey.decide(0, :accept)
  _ = survey.add_all([listing(440, 5, 5, starting: 3)])
  expect ends(survey) == [(0, 3), (3, 3), (3, 0), (0, 0)]
  expect survey.trips[0].status is :accepted(_)
}

test "trips between two linked ones get the same riders, pasted together or in either order" {
  var survey = morning()
  survey.set_carried(0, 3)
  survey.set_starting(1, 3)
  (first, second) = (listing(430, 5, 8), listing(450, 9, 6))
  pastes: List<List<Listing>> = each([[first, second]], [[first], [second]], [[second], [first]])
  for listings in pastes { _ = survey.add_all(listings) }
  expect ends(survey) == [(0, 3), (3, 0), (0, 3), (3, 0), (0, 0)]
}

test "a second trip at one time parts nothing, so both may have the same riders at an end" {
  var survey = morning()
  twin = listing(420, 5, 4, route: "9")
  survey.set_starting(1, 3)
  _ = survey.add_all([twin])
  expect ends(survey) == [(0, 3), (0, 3), (3, 0), (0, 0)]
}

test "two trips that a bus makes at one time go in their routes' order, and aren't linked" {
  var survey = morning()
  twin = listing(460, 5, 4, route: "9")
  _ = survey.add_all([twin, listing(500, 5, 4, starting: 2)])
  survey.set_carried(0, 3)
  expect survey.find(twin.id) == 2
  expect ends(survey) == [(0, 3), (3, 0), (0, 2), (2, 0), (0, 0)]
}

test "a start that's pasted or typed as 0 is the trip's own, and a blank one isn't" {
  var survey = morning()
  _ = survey.add_all([
    listing(460, 1, 4, starting: 0),
    listing(500, 5, 4, starting: 0),
    listing(540, 5, 4, starting: 2),
    listing(580, 5, 4),
  ])
  survey.set_starting(5, 0)
  for at in 0..5 { survey.set_carried(at, 3) }
  expect survey.trips.map(trip => trip.own_start()) == [none, 0, 0, 2, none, 0]
  expect json.try_decode<Survey>(json.encode(survey)) == survey
}

test "a trip whose counts are replaced keeps the riders at its ends" {
  var survey = morning()
  survey.set_starting(0, 4)
  survey.set_carried(1, 2)
  expect survey.add_all([listing(420, 1, 4), listing(460, 1, 4)]) == [:replaced, :replaced]
  expect ends(survey) == [(4, 0), (0, 2), (0, 0)]
}

test "pasting the same counts again undoes no decision" {
  var survey = morning()
  survey.set_carried(0, 3)
  survey.decide(0, :order_recount)
  decided = copy survey
  expect survey.add_all([listing(420, 10, 7), listing(460, 5, 8, starting: 0)])
    == [:unchanged, :unchanged]
  expect survey == decided
}

test "the same numbers under other names change just the names, unless the trip is trusted" {
  (decisions, outcome): (List<Decision>, Outcome) = each(
    ([:set_certainty(0, :guess)], :renamed),
    ([:toggle_pin(0, :boardings), :order_recount], :renamed),
    ([:toggle_pin(0, :boardings)], :held),
    ([:accept], :held),
  )
  var survey = morning(), again = listing(420, 10, 7, starting: 2)
  survey.set_carried(0, 3)
  for decision in decisions { survey.decide(0, decision) }
  before = json.encode(survey)
  again.stops[1].name = "Quay"
  expect survey.add_all([again]) == [outcome]
  expect survey.trips[0].sheet.stops[1].name == if outcome is :held { "Stop 2" } else { "Quay" }
  expect json.encode(survey).replace("Quay", "Stop 2") == before
}

test "new counts don't overwrite accepted or pinned ones, until a recount is ordered" {
  var survey = morning()
  survey.decide(0, :accept)
  survey.decide(1, :toggle_pin(0, :boardings))
  decided = copy survey
  listings = [listing(420, 9, 8), listing(460, 9, 8)]
  expect survey.add_all(listings) == [:held, :held]
  expect survey == decided

  survey.decide(1, :order_recount)
  expect survey.add_all(listings) == [:held, :replaced]
  expect survey.trips[1] == Trip(listings[1].id, sheet_of([(9, 0), (0, 8)]))
}

test "a paste that reopens an accepted trip can't go on to overwrite it" {
  var survey = morning()
  survey.decide(0, :accept)
  outcomes = survey.add_all([listing(460, 5, 7, starting: 2), listing(420, 9, 8)])
  expect outcomes == [:replaced, :held]
  expect survey.trips[0].sheet == sheet_of([(10, 0), (0, 7)], carried: 2)
  expect survey.trips[0].status is :waiting
}

test "starting riders come from the trip before, even if that's further down the paste" {
  var survey = Survey()
  _ = survey.add_all([listing(420, 5, 5), listing(500, 5, 8, starting: 3), listing(460, 5, 2)])
  expect ends(survey) == [(0, 0), (0, 3), (3, 0)]
  expect survey.trips.all(trip => trip.status is :accepted(_))
}

test "a later trip's starting riders come from the last new trip before it, and no other" {
  var survey = Survey()
  _ = survey.add_all([listing(540, 1, 4, starting: 3)])
  _ = survey.add_all([listing(450, 5, 5), listing(495, 5, 2)])
  expect ends(survey) == [(0, 0), (0, 3), (3, 0)]
  expect survey.trips.all(trip => trip.status is :accepted(_))
}

// One trip of a paste. With five times to choose from, two pastes often have the same trip.
type Hour = Int where 0 <= it <= 4
data Drawn { hour: Hour, starting: Few?, boardings: Few, exits: Few }

fn Drawn.listed(self) -> Listing {
  listing(50 * @hour, @boardings, @exits, starting: @starting.map(riders => riders))
}

test "the order of the trips in a paste makes no difference" (
  earlier: [Drawn; 3],
  accepts: [Bool; 3],
  later: [Drawn; 4],
) {
  var forward = Survey()
  _ = forward.add_all(paste_of(earlier.map(drawn => drawn.listed())))
  for at in 0..forward.trips.size {
    if accepts[at] { forward.decide(at, :accept) }
  }

  var backward = copy forward
  listings = paste_of(later.map(drawn => drawn.listed()))
  outcomes = forward.add_all(listings)
  expect backward.add_all(listings.reversed()) == outcomes.reversed()
  expect forward == backward
}

// What's known of a bus's trips, which leave 40 minutes apart.
type Slot = unsurveyed | known(starting: Few, carried: Few) | pasted

test "new trips have only the riders that known trips hand to them or take from them" (
  slots: [Slot; 6],
) {
  var before = Survey(), listings = List<Listing>()
  for number, slot in slots {
    trip = listing(40 * number, 1, 1)
    if slot is :pasted { listings.push(trip) }
    if slot is :known(starting, carried) {
      _ = before.add_all([Listing { ..trip, starting }])
      before.set_carried(before.trips.size - 1, carried)
    }
  }

  var after = copy before
  _ = after.add_all(listings)
  for trip in listings {
    at = place_of(after, trip.id)
    earlier = after.before(at).map(previous => slots[after.trips[previous].id.departs / 40])
    later = after.after(at).map(next => slots[after.trips[next].id.departs / 40])
    starting = if earlier is some(:known(_, riders)) { riders } else { 0 }
    carried = if later is some(:known(riders, _)) { riders } else { 0 }
    expect starting == after.trips[at].sheet.starting and carried == after.trips[at].sheet.carried
  }
}

test "a recount is answered by the same departure on another day, and by no other trip" {
  var survey = morning()
  survey.decide(0, :order_recount)
  survey.decide(1, :order_recount)
  _ = survey.add_all([listing(420, 9, 9, date: "Wed")])
  expect survey.trips[0].status is :recounted and survey.trips[1].status is :recount
}

test "a recount isn't answered by an earlier day's trip, if both dates are YYYY-MM-DD" {
  (ordered, pasted, answers) = each(
    ("2027-01-05", "2027-01-04", false),
    ("2027-01-05", "2026-12-06", false),
    ("2027-01-05", "2027-01-05", true),
    ("2027-01-31", "2027-02-01", true),
    ("2027-01-05", "9999-12-31", true),
    ("2027-01-05", "12/6/2026", true),
    ("2027-01-05", "2026-1-5", true),
    ("2027-01-05", "2026-31-12", true),
    ("2027-01-05", "", true),
    ("Tue", "2026-12-06", true),
    ("", "2026-12-06", true),
  )
  var survey = survey_of([listing(420, 9, 7, date: ordered)])
  survey.decide(0, :order_recount)
  _ = survey.add_all([listing(420, 9, 9, date: pasted, bus: "B2")])
  expect survey.trips.count(trip => trip.status is :recounted) == if answers { 1 } else { 0 }
  expect survey.trips.count(trip => trip.status is :recount) == if answers { 0 } else { 1 }
}

test "a saved survey isn't read if its trips are out of order, or if it has one twice" {
  saved = json.encode(morning())
  expect json.try_decode<Survey>(saved) == morning()
  expect json.try_decode<Survey>(saved.replace("460", "421")) is not none
  expect json.try_decode<Survey>(saved.replace("460", "420")) is none
  expect json.try_decode<Survey>(saved.replace("460", "419")) is none
}

test "a saved survey isn't read if it has riders that were given for neither end of a link" {
  var survey = morning()
  survey.set_carried(0, 3)
  saved = json.encode(survey)
  expect json.try_decode<Survey>(saved) == survey

  // The 3 was given only for the first trip.
  own = `"carried":3},"set_aside":{"starting":0,"carried":RIDERS}`
  expect json.try_decode<Survey>(saved.replace(`"carried":3}`, own.replace("RIDERS", "3")))
    is not none
  expect json.try_decode<Survey>(saved.replace(`"carried":3}`, own.replace("RIDERS", "2"))) is none
}
