// What a removal does to the riders at other trips' ends. orders.tests has the recounts that it
// brings back.
import json
import ./examples { accept_all, listing, paste_of, place_of, survey_of }
import ./histories { Drawn, Given, Step, Turn, is_doubled, paste, take_step }

// Each trip's starting riders and those staying on, and whether it's in the queue.
fn ends_and_queued(survey: Survey) -> List<(Int, Int, Bool)> {
  survey.trips.map(trip => {
    (Int(trip.sheet.starting), Int(trip.sheet.carried), trip.status is :waiting)
  })
}

test "a removed trip's riders go with it, and a trip that has lost them is reopened" {
  var survey = survey_of([listing(400, 9, 9), listing(500, 9, 9, starting: 2), listing(600, 9, 9)])
  survey.set_carried(1, 3)
  accept_all(edit survey)
  survey.remove(1)
  expect ends_and_queued(survey) == [(0, 0, true), (0, 0, true)]
}

test "the trips beside a removed one keep the numbers that were given for them" {
  var survey = survey_of([listing(400, 9, 9), listing(500, 9, 9), listing(600, 9, 9, starting: 3)])
  survey.set_carried(0, 2)
  accept_all(edit survey)
  survey.remove(1)
  expect ends_and_queued(survey) == [(0, 2, false), (3, 0, false)]
}

test "two trips that a removal links take the later one's own start, or else the earlier's mark" {
  (starting, riders): (Riders?, Int) = each((none, 3), (0, 0), (2, 2), (3, 3))
  var survey =
    survey_of([listing(400, 9, 9), listing(450, 9, 9), listing(500, 9, 9, starting: starting)])
  survey.set_carried(0, 3)
  accept_all(edit survey)
  survey.remove(1)
  expect ends_and_queued(survey) == [(0, riders, riders != 3), (riders, 0, starting is none)]
}

test "a mark that a stray trip's 0 overrode comes back when that's removed" {
  var survey = survey_of([listing(400, 9, 9), listing(500, 9, 9)])
  survey.set_carried(0, 3)
  before = copy survey
  _ = survey.add_all([listing(450, 9, 9, starting: 0)])
  survey.remove(1)
  expect survey == before
}

test "removing a second listing at one time leaves the first and its neighbors as they were" {
  var survey = survey_of([
    listing(400, 9, 9),
    listing(450, 9, 9, starting: 1),
    listing(500, 9, 9, starting: 1),
  ])
  survey.set_carried(0, each(0, 2))
  survey.set_carried(1, each(0, 3))
  accept_all(edit survey)
  before = copy survey
  twin = listing(450, 9, 9, route: each("5", "9"))
  _ = survey.add_all([twin])
  survey.remove(place_of(survey, twin.id))
  expect survey == before
}

test "removing the first listing takes its riders from the second, and from the trip beyond" {
  var survey = survey_of([listing(400, 9, 9), listing(450, 9, 9, starting: 2), listing(500, 9, 9)])
  survey.set_carried(1, 3)
  _ = survey.add_all([listing(450, 9, 9, route: each("5", "9"))])
  survey.remove(place_of(survey, listing(450, 9, 9).id))
  expect ends_and_queued(survey).map(((starting, carried, _)) => starting + carried) == [0, 0, 0]
}

test "a removal leaves only riders that were given for the trips that are left" (
  rounds: [([Drawn; 4], [Step; 3], Turn); 3],
) {
  var survey = Survey(), given = Given {}
  for (draws, steps, turn) in rounds {
    _ = paste(edit survey, edit given, paste_of(draws.map(drawn => drawn.listed())))
    for step in steps { take_step(edit survey, edit given, step) }
    before = copy survey
    removed = before.trips[turn % before.trips.size].id
    survey.remove(turn % before.trips.size)
    _ = given.starting.swap_remove(removed)
    _ = given.carried.swap_remove(removed)

    expect json.try_decode<Survey>(json.encode(survey)) == survey
    others = before.trips.filter(trip => trip.id != removed)
    expect survey.trips.map(trip => trip.id) == others.map(trip => trip.id)
    for at, trip in survey.trips {
      was = others[at]
      expect trip.sheet.stops == was.sheet.stops
      expect trip.status == (if trip.sheet == was.sheet { was.status } else { :waiting })
      expect trip.own_start() == given.starting.get(trip.id)
      if given.starting.get(trip.id) == was.sheet.starting {
        expect trip.sheet.starting == was.sheet.starting
      }

      if is_doubled(survey, at) { continue }
      (starting, carried) = (given.starting.get(trip.id), given.carried.get(trip.id) else 0)
      if survey.after(at) is none { expect trip.sheet.carried == carried }
      if survey.before(at) is some(previous) {
        first = survey.trips[previous].id
        marked = given.carried.get(first) else 0
        if first.departs < removed.departs < trip.id.departs {
          expect trip.sheet.starting == (starting else marked)
        } else if not is_doubled(survey, previous) {
          expect trip.sheet.starting == marked or trip.sheet.starting == (starting else 0)
        }
      } else {
        expect trip.sheet.starting == (starting else 0)
      }
    }
  }
}
