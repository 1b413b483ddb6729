// The riders at a trip's ends, as they're typed and pasted. removal.tests has what a removal does.
import json
import ./examples { Few, ends_of, listing, morning, paste_of, place_of }
import ./histories { Drawn, Given, Step, is_doubled, paste, take_step }
import ./sheet { Riders }
import ./survey { Listing, Survey }
import ./trip { TripId }

test "riders who stay on start the same bus's next trip, and no other" {
  var survey = morning()
  survey.set_carried(0, 3)
  survey.set_carried(1, 2)
  expect ends_of(survey) == [(0, 3), (3, 2), (0, 0)]

  survey.set_starting(1, 4)
  survey.set_starting(2, 1)
  expect ends_of(survey) == [(0, 4), (4, 2), (1, 0)]
}

test "an accepted trip goes back to the queue only if its starting riders really change" {
  var survey = morning()
  survey.decide(1, :accept)
  survey.set_carried(0, 0)
  expect survey.trips[1].status is :accepted(_)

  survey.set_carried(0, 3)
  expect survey.trips[1].status is :waiting
}

test "a start that's pasted or typed as 0 is the trip's own, and a blank one isn't" {
  var survey = morning()
  _ = survey.add_all([
    listing(460, 1, 4, starting: 0),
    listing(500, 5, 4, starting: 0),
    listing(540, 5, 4, starting: 2),
    listing(580, 5, 4),
  ])
  survey.set_starting(5, 0)
  for at in 0..5 { survey.set_carried(at, 3) }
  expect survey.trips.map(trip => trip.own_start()) == [none, 0, 0, 2, none, 0]
  expect json.try_decode<Survey>(json.encode(survey)) == survey
}

test "a trip that's pasted later takes over the riders who were marked as staying on" {
  var survey = morning()
  survey.set_carried(1, 2)
  _ = survey.add_all([listing(500, 5, 4)])
  expect ends_of(survey) == [(0, 0), (0, 2), (2, 0), (0, 0)]
}

test "a new trip has nobody aboard at an end that no other trip meets" {
  var survey = morning()
  survey.set_starting(0, 4)
  survey.set_carried(1, 2)
  survey.set_starting(2, 1)
  _ = survey.add_all([listing(380, 5, 4), listing(700, 5, 4)])
  expect ends_of(survey) == [(0, 4), (4, 0), (0, 2), (0, 0), (1, 0)]
}

test "two linked trips go back to their own numbers when a trip is pasted between them" {
  var survey = morning()
  survey.set_starting(1, 4)
  survey.set_carried(0, 1)
  survey.set_carried(0, 3)
  _ = survey.add_all([listing(440, 5, 4)])
  expect ends_of(survey) == [(0, 3), (3, 4), (4, 0), (0, 0)]
}

test "a new trip's starting riders win, and don't reopen a trip that already carries as many" {
  var survey = morning()
  survey.set_starting(1, 3)
  survey.decide(0, :accept)
  _ = survey.add_all([listing(440, 5, 5, starting: 3)])
  expect ends_of(survey) == [(0, 3), (3, 3), (3, 0), (0, 0)]
  expect survey.trips[0].status is :accepted(_)
}

test "trips between two linked ones get the same riders, pasted together or in either order" {
  var survey = morning()
  survey.set_carried(0, 3)
  survey.set_starting(1, 3)
  (first, second) = (listing(430, 5, 8), listing(450, 9, 6))
  pastes: List<List<Listing>> = each([[first, second]], [[first], [second]], [[second], [first]])
  for listings in pastes { _ = survey.add_all(listings) }
  expect ends_of(survey) == [(0, 3), (3, 0), (0, 3), (3, 0), (0, 0)]
}

test "a second trip at one time parts nothing, so both may have the same riders at an end" {
  var survey = morning()
  twin = listing(420, 5, 4, route: "9")
  survey.set_starting(1, 3)
  _ = survey.add_all([twin])
  expect ends_of(survey) == [(0, 3), (0, 3), (3, 0), (0, 0)]
}

test "two trips that a bus makes at one time go in their routes' order, and aren't linked" {
  var survey = morning()
  twin = listing(460, 5, 4, route: "9")
  _ = survey.add_all([twin, listing(500, 5, 4, starting: 2)])
  survey.set_carried(0, 3)
  expect survey.find(twin.id) == 2
  expect ends_of(survey) == [(0, 3), (3, 0), (0, 2), (2, 0), (0, 0)]
}

test "a trip whose counts are replaced keeps the riders at its ends" {
  var survey = morning()
  survey.set_starting(0, 4)
  survey.set_carried(1, 2)
  expect survey.add_all([listing(420, 1, 4), listing(460, 1, 4)]) == [:replaced, :replaced]
  expect ends_of(survey) == [(4, 0), (0, 2), (0, 0)]
}

test "starting riders come from the trip before, even if that's further down the paste" {
  var survey = Survey()
  _ = survey.add_all([listing(420, 5, 5), listing(500, 5, 8, starting: 3), listing(460, 5, 2)])
  expect ends_of(survey) == [(0, 0), (0, 3), (3, 0)]
  expect survey.trips.all(trip => trip.status is :accepted(_))
}

test "a later trip's starting riders come from the last new trip before it, and no other" {
  var survey = Survey()
  _ = survey.add_all([listing(540, 1, 4, starting: 3)])
  _ = survey.add_all([listing(450, 5, 5), listing(495, 5, 2)])
  expect ends_of(survey) == [(0, 0), (0, 3), (3, 0)]
  expect survey.trips.all(trip => trip.status is :accepted(_))
}

// What's known of a bus's trips, which leave 40 minutes apart.
type Slot = unsurveyed | known(starting: Few, carried: Few) | pasted

test "new trips have only the riders that known trips hand to them or take from them" (
  slots: [Slot; 6],
) {
  var before = Survey(), listings = List<Listing>()
  for number, slot in slots {
    trip = listing(40 * number, 1, 1)
    if slot is :pasted { listings.push(trip) }
    if slot is :known(starting, carried) {
      _ = before.add_all([Listing { ..trip, starting }])
      before.set_carried(before.trips.size - 1, carried)
    }
  }

  var after = copy before
  _ = after.add_all(listings)
  for trip in listings {
    at = place_of(after, trip.id)
    earlier = after.before(at).map(previous => slots[after.trips[previous].id.departs / 40])
    later = after.after(at).map(next => slots[after.trips[next].id.departs / 40])
    starting = if earlier is some(:known(_, riders)) { riders } else { 0 }
    carried = if later is some(:known(riders, _)) { riders } else { 0 }
    expect starting == after.trips[at].sheet.starting and carried == after.trips[at].sheet.carried
  }
}

test "riders are aboard only if that number was given for that end, or the one it's linked to" (
  rounds: [([Drawn; 2], [Step; 2]); 3],
) {
  var survey = Survey(), given = Given {}
  for (draws, steps) in rounds {
    for step in steps {
      if not survey.trips.is_empty() { take_step(edit survey, edit given, step) }
    }

    _ = paste(edit survey, edit given, paste_of(draws.map(drawn => drawn.listed())))
    for at, trip in survey.trips {
      (previous, next) = (survey.before(at) else at, survey.after(at) else at)
      expect trip.sheet.starting == 0
        or given.starting.get(trip.id) == trip.sheet.starting
        or (previous != at and given.carried.get(survey.trips[previous].id) == trip.sheet.starting)
        or is_doubled(survey, at)
        or is_doubled(survey, previous)
      expect trip.sheet.carried == 0
        or given.carried.get(trip.id) == trip.sheet.carried
        or (next != at and given.starting.get(survey.trips[next].id) == trip.sheet.carried)
        or is_doubled(survey, at)
        or is_doubled(survey, next)
    }
  }
}

// What the known trips have at their ends once new ones have parted them, but before any
// pasted starting riders.
fn parted_ends(before: Survey, given: Given, listings: [Listing]) -> Map<TripId, (Riders, Riders)> {
  var ends = Map.of(before.trips, trip => (trip.id, (trip.sheet.starting, trip.sheet.carried)))
  for at in 0..before.trips.size {
    (first, next) = (before.trips[at].id, before.trips[before.after(at) else continue].id)
    if listings.any(listed => first.departs < listed.id.departs < next.departs) {
      ends.get_or_insert(first, (0, 0)).1 = given.carried.get(first) else 0
      ends.get_or_insert(next, (0, 0)).0 = given.starting.get(next) else 0
    }
  }

  ends
}

test "a paste leaves the right riders at every end, and reopens just the trips that it changes" (
  rounds: [([Drawn; 3], [Step; 3]); 3],
) {
  var survey = Survey(), given = Given {}
  for (draws, steps) in rounds {
    before = copy survey
    listings = paste_of(draws.map(drawn => drawn.listed()))
    known = parted_ends(before, given, listings)
    entered = paste(edit survey, edit given, listings)
    for at, trip in survey.trips {
      handed = if survey.before(at) is some(previous) {
        known.get(survey.trips[previous].id).map(ends => ends.1)
      } else {
        none
      }

      pasted = entered.first_where(listed => listed.id == trip.id)
      kept = known.get(trip.id)
      expect trip.sheet.starting
        == (pasted?.starting else kept.map(ends => ends.0) else handed else 0)

      // At a linked end, the number is the next trip's starting riders.
      is_first_of_two = survey.trips.get(at + 1)?.id.departs == trip.id.departs
      if survey.after(at) is none and (kept is not none or not is_first_of_two) {
        expect trip.sheet.carried == (kept.map(ends => ends.1) else 0)
      }

      if pasted is none and before.find(trip.id) is some(place) {
        was = before.trips[place]
        expect trip.status == (if trip.sheet == was.sheet { was.status } else { :waiting })
      }
    }

    for step in steps { take_step(edit survey, edit given, step) }
  }
}
