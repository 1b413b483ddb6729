import json
import ./examples { Few, accept_all, listing, place_of, survey_of }

// Each trip's starting riders and those staying on, and whether it's in the queue.
fn ends_and_queued(survey: Survey) -> List<(Int, Int, Bool)> {
  survey.trips.map(trip => {
    (Int(trip.sheet.starting), Int(trip.sheet.carried), trip.status is :waiting)
  })
}

test "a removed trip's riders go with it, and a trip that has lost them is reopened" {
  var survey = survey_of([listing(400, 9, 9), listing(500, 9, 9, starting: 2), listing(600, 9, 9)])
  survey.set_carried(1, 3)
  accept_all(edit survey)
  survey.remove(1)
  expect ends_and_queued(survey) == [(0, 0, true), (0, 0, true)]
}

test "the trips beside a removed one keep the numbers that were given for them" {
  var survey = survey_of([listing(400, 9, 9), listing(500, 9, 9), listing(600, 9, 9, starting: 3)])
  survey.set_carried(0, 2)
  accept_all(edit survey)
  survey.remove(1)
  expect ends_and_queued(survey) == [(0, 2, false), (3, 0, false)]
}

test "two trips that a removal links take the later one's own start, or else the earlier's mark" {
  (starting, riders): (Riders?, Int) = each((none, 3), (0, 0), (2, 2), (3, 3))
  var survey =
    survey_of([listing(400, 9, 9), listing(450, 9, 9), listing(500, 9, 9, starting: starting)])
  survey.set_carried(0, 3)
  accept_all(edit survey)
  survey.remove(1)
  expect ends_and_queued(survey) == [(0, riders, riders != 3), (riders, 0, starting is none)]
}

test "a mark that a stray trip's 0 overrode comes back when that's removed" {
  var survey = survey_of([listing(400, 9, 9), listing(500, 9, 9)])
  survey.set_carried(0, 3)
  before = copy survey
  _ = survey.add_all([listing(450, 9, 9, starting: 0)])
  survey.remove(1)
  expect survey == before
}

test "removing a second listing at one time leaves the first and its neighbors as they were" {
  var survey = survey_of([
    listing(400, 9, 9),
    listing(450, 9, 9, starting: 1),
    listing(500, 9, 9, starting: 1),
  ])
  survey.set_carried(0, each(0, 2))
  survey.set_carried(1, each(0, 3))
  accept_all(edit survey)
  before = copy survey
  twin = listing(450, 9, 9, route: each("5", "9"))
  _ = survey.add_all([twin])
  survey.remove(place_of(survey, twin.id))
  expect survey == before
}

test "removing the first listing takes its riders from the second, and from the trip beyond" {
  var survey = survey_of([listing(400, 9, 9), listing(450, 9, 9, starting: 2), listing(500, 9, 9)])
  survey.set_carried(1, 3)
  _ = survey.add_all([listing(450, 9, 9, route: each("5", "9"))])
  survey.remove(place_of(survey, listing(450, 9, 9).id))
  expect ends_and_queued(survey).map(((starting, carried, _)) => starting + carried) == [0, 0, 0]
}

fn order_recount(edit survey: Survey, at: Size) {
  survey.decide(at, :reopen)
  survey.decide(at, :order_recount)
}

test "a recount is owed again once the last trip that could have been it is removed" {
  var survey =
    survey_of([listing(400, 9, 9, date: "2027-01-04"), listing(400, 9, 9, date: "2027-01-05")])
  order_recount(edit survey, 1)
  ordered = copy survey
  _ = survey.add_all([
    listing(400, 9, 9, date: "2027-01-06"),
    listing(400, 9, 9, date: "2027-06-01"),
  ])
  survey.remove(each(2, 3))
  expect survey.trips[1].status is :recounted
  survey.remove(2)
  expect survey == ordered
}

test "two trips that shared a recount are both owed one again" {
  var survey = survey_of([
    listing(400, 9, 9, date: "2027-01-05"),
    listing(400, 9, 9, date: "2027-01-05", bus: "B2"),
  ])
  for at in 0..2 { order_recount(edit survey, at) }
  ordered = copy survey
  _ = survey.add_all([listing(400, 9, 9, date: "2027-01-06")])
  survey.remove(2)
  expect survey == ordered
}

test "removing a trip that was recounted, or one that wasn't its recount, orders nothing" {
  var survey =
    survey_of([listing(400, 9, 9, date: "2027-01-04"), listing(400, 9, 9, date: "2027-01-05")])
  order_recount(edit survey, 1)
  _ = survey.add_all([listing(400, 9, 9, date: "2027-01-06")])
  var others = copy survey.trips
  at = each(0, 1)
  _ = others.remove(at)
  survey.remove(at)
  expect survey.trips == others
}

test "an order that was saved without its answers is owed once no trip that's left could be one" {
  var survey =
    survey_of([listing(400, 9, 9, date: "2027-01-05"), listing(400, 9, 9, date: "2027-01-06")])
  order_recount(edit survey, 0)
  _ = survey.add_all([listing(400, 9, 9, date: "2027-01-07")])

  // A field that the page doesn't know is skipped.
  older = json.encode(survey).replace(`"answers"`, `"unknown"`)
  survey = json.try_decode<Survey>(older) else panic("it still opens")

  _ = survey.add_all([listing(400, 9, 9, date: "2027-01-08")])
  for at in [3, 2] {
    survey.remove(at)
    expect survey.trips[0].status is :recounted
  }

  survey.remove(1)
  expect survey.trips[0].status is :recount
}

// One bus's trips, 40 minutes apart.
data Slot { is_sample: Bool, starting: Few?, carried: Few? }

test "removing the sample does what removing its trips one by one would" (slots: [Slot; 5]) {
  var made_up = List<Listing>(), own = List<Listing>()
  for number, slot in slots {
    listed = listing(40 * number, 9, 9, starting: slot.starting.map(riders => riders))
    if slot.is_sample { made_up.push(listed) } else { own.push(listed) }
  }

  var survey = survey_of(made_up)
  survey.mark_as_sample()
  _ = survey.add_all(own)
  for at, slot in slots {
    if slot.carried is some(riders) { survey.set_carried(at, riders) }
  }

  accept_all(edit survey)
  var by_hand = copy survey
  for listed in made_up { by_hand.remove(place_of(by_hand, listed.id)) }

  expect survey.without_sample() == by_hand
}

test "a sample trip stays one until a paste replaces its counts" {
  var survey = survey_of([listing(400, 9, 9)]), again = listing(400, 9, 9)
  survey.mark_as_sample()
  is_reopened = each(true, false)
  if is_reopened { survey.decide(0, :reopen) }
  (name, riders): (Text, Riders) = each(("Stop 1", 9), ("Depot", 9), ("Stop 1", 8))
  (again.stops[0].name, again.stops[0].boardings.riders) = (name, riders)
  _ = survey.add_all([again])
  expect survey.trips[0].is_sample == not (is_reopened and riders == 8)
}
