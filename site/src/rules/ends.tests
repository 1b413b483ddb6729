// The riders at every end of a bus's trips, through drawn histories of pasting and typing.
import json
import ./examples { Few, listing, paste_of }
import ./sheet { Riders }
import ./survey { Listing, Survey }
import ./trip { TripId }

// Trips are linked if they're up to three turns apart. One in four is on a second route, so the bus
// sometimes has two at once.
type Turn = Int where 0 <= it <= 5
type Quarter = Int where 0 <= it <= 3
data Drawn { turn: Turn, quarter: Quarter, starting: Few?, exits: Few }
type Step = carry(Turn, Few) | start(Turn, Few) | accept(Turn) | reload

// The number that was last pasted or typed for each end, which the test keeps for itself.
data Given { starting: Map<TripId, Riders> = Map(), carried: Map<TripId, Riders> = Map() }

fn Drawn.listed(self) -> Listing {
  route = if @quarter == 3 { "9" } else { "7" }
  listing(40 * @turn, 2, @exits, route: route, starting: @starting.map(riders => riders))
}

fn take_step(edit survey: Survey, edit given: Given, step: Step) {
  size = survey.trips.size
  match step {
    :carry(turn, riders) => {
      survey.set_carried(turn % size, riders)
      given.carried[survey.trips[turn % size].id] = riders
    }
    :start(turn, riders) => {
      survey.set_starting(turn % size, riders)
      given.starting[survey.trips[turn % size].id] = riders
    }
    :accept(turn) => survey.decide(turn % size, :accept)
    :reload => survey = json.try_decode<Survey>(json.encode(survey)) else panic("it was just saved")
  }
}

// Returns the listings that went in.
fn paste(edit survey: Survey, edit given: Given, listings: [Listing]) -> List<Listing> {
  var entered = List<Listing>()
  for number, outcome in survey.add_all(listings) {
    if outcome is :unchanged | :held { continue }
    entered.push(listings[number])
    if listings[number].starting is some(riders) { given.starting[listings[number].id] = riders }
  }

  entered
}

fn is_doubled(survey: Survey, at: Size) -> Bool {
  survey.trips.count(trip => trip.id.departs == survey.trips[at].id.departs) > 1
}

test "riders are aboard only if that number was given for that end, or the one it's linked to" (
  rounds: [([Drawn; 2], [Step; 2]); 3],
) {
  var survey = Survey(), given = Given {}
  for (draws, steps) in rounds {
    for step in steps {
      if not survey.trips.is_empty() { take_step(edit survey, edit given, step) }
    }

    _ = paste(edit survey, edit given, paste_of(draws.map(drawn => drawn.listed())))
    for at, trip in survey.trips {
      (previous, next) = (survey.before(at) else at, survey.after(at) else at)
      expect trip.sheet.starting == 0
        or given.starting.get(trip.id) == trip.sheet.starting
        or (previous != at and given.carried.get(survey.trips[previous].id) == trip.sheet.starting)
        or is_doubled(survey, at)
        or is_doubled(survey, previous)
      expect trip.sheet.carried == 0
        or given.carried.get(trip.id) == trip.sheet.carried
        or (next != at and given.starting.get(survey.trips[next].id) == trip.sheet.carried)
        or is_doubled(survey, at)
        or is_doubled(survey, next)
    }
  }
}

// What the known trips have at their ends once new ones have parted them, but before any
// pasted starting riders.
fn parted_ends(before: Survey, given: Given, listings: [Listing]) -> Map<TripId, (Riders, Riders)> {
  var ends = Map.of(before.trips, trip => (trip.id, (trip.sheet.starting, trip.sheet.carried)))
  for at in 0..before.trips.size {
    (first, next) = (before.trips[at].id, before.trips[before.after(at) else continue].id)
    if listings.any(listed => first.departs < listed.id.departs < next.departs) {
      ends.get_or_insert(first, (0, 0)).1 = given.carried.get(first) else 0
      ends.get_or_insert(next, (0, 0)).0 = given.starting.get(next) else 0
    }
  }

  ends
}

test "a paste leaves the right riders at every end, and reopens just the trips that it changes" (
  rounds: [([Drawn; 3], [Step; 3]); 3],
) {
  var survey = Survey(), given = Given {}
  for (draws, steps) in rounds {
    before = copy survey
    listings = paste_of(draws.map(drawn => drawn.listed()))
    known = parted_ends(before, given, listings)
    entered = paste(edit survey, edit given, listings)
    for at, trip in survey.trips {
      handed = if survey.before(at) is some(previous) {
        known.get(survey.trips[previous].id).map(ends => ends.1)
      } else {
        none
      }

      pasted = entered.first_where(listed => listed.id == trip.id)
      kept = known.get(trip.id)
      expect trip.sheet.starting
        == (pasted?.starting else kept.map(ends => ends.0) else handed else 0)

      // At a linked end, the number is the next trip's starting riders.
      is_first_of_two = survey.trips.get(at + 1)?.id.departs == trip.id.departs
      if survey.after(at) is none and (kept is not none or not is_first_of_two) {
        expect trip.sheet.carried == (kept.map(ends => ends.1) else 0)
      }

      if pasted is none and before.find(trip.id) is some(place) {
        was = before.trips[place]
        expect trip.status == (if trip.sheet == was.sheet { was.status } else { :waiting })
      }
    }

    for step in steps { take_step(edit survey, edit given, step) }
  }
}

test "a removal leaves only riders that were given for the trips that are left" (
  rounds: [([Drawn; 4], [Step; 3], Turn); 3],
) {
  var survey = Survey(), given = Given {}
  for (draws, steps, turn) in rounds {
    _ = paste(edit survey, edit given, paste_of(draws.map(drawn => drawn.listed())))
    for step in steps { take_step(edit survey, edit given, step) }
    before = copy survey
    removed = before.trips[turn % before.trips.size].id
    survey.remove(turn % before.trips.size)
    _ = given.starting.swap_remove(removed)
    _ = given.carried.swap_remove(removed)

    expect json.try_decode<Survey>(json.encode(survey)) == survey
    others = before.trips.filter(trip => trip.id != removed)
    expect survey.trips.map(trip => trip.id) == others.map(trip => trip.id)
    for at, trip in survey.trips {
      was = others[at]
      expect trip.sheet.stops == was.sheet.stops
      expect trip.status == (if trip.sheet == was.sheet { was.status } else { :waiting })
      expect trip.own_start() == given.starting.get(trip.id)
      if given.starting.get(trip.id) == was.sheet.starting {
        expect trip.sheet.starting == was.sheet.starting
      }

      if is_doubled(survey, at) { continue }
      (starting, carried) = (given.starting.get(trip.id), given.carried.get(trip.id) else 0)
      if survey.after(at) is none { expect trip.sheet.carried == carried }
      if survey.before(at) is some(previous) {
        first = survey.trips[previous].id
        marked = given.carried.get(first) else 0
        if first.departs < removed.departs < trip.id.departs {
          expect trip.sheet.starting == (starting else marked)
        } else if not is_doubled(survey, previous) {
          expect trip.sheet.starting == marked or trip.sheet.starting == (starting else 0)
        }
      } else {
        expect trip.sheet.starting == (starting else 0)
      }
    }
  }
}
