// What answers an order for a recount, and when it's owed again.
import json
import ./examples { listing, morning, order_recount, place_of, survey_of }

test "a recount is answered by the same departure on another day, and by no other trip" {
  var survey = morning()
  survey.decide(0, :order_recount)
  survey.decide(1, :order_recount)
  _ = survey.add_all([listing(420, 9, 9, date: "Wed")])
  expect survey.trips[0].status is :recounted and survey.trips[1].status is :recount
}

test "a recount isn't answered by an earlier day's trip, if both dates are YYYY-MM-DD" {
  (ordered, pasted, answers) = each(
    ("2027-01-05", "2027-01-04", false),
    ("2027-01-05", "2026-12-06", false),
    ("2027-01-05", "2027-01-05", true),
    ("2027-01-31", "2027-02-01", true),
    ("2027-01-05", "9999-12-31", true),
    ("2027-01-05", "12/6/2026", true),
    ("2027-01-05", "2026-1-5", true),
    ("2027-01-05", "2026-31-12", true),
    ("2027-01-05", "", true),
    ("Tue", "2026-12-06", true),
    ("", "2026-12-06", true),
  )
  var survey = survey_of([listing(420, 9, 7, date: ordered)])
  survey.decide(0, :order_recount)
  _ = survey.add_all([listing(420, 9, 9, date: pasted, bus: "B2")])
  expect survey.trips.count(trip => trip.status is :recounted) == if answers { 1 } else { 0 }
  expect survey.trips.count(trip => trip.status is :recount) == if answers { 0 } else { 1 }
}

test "a recount is owed again once the last trip that could have been it is removed" {
  var survey =
    survey_of([listing(400, 9, 9, date: "2027-01-04"), listing(400, 9, 9, date: "2027-01-05")])
  order_recount(edit survey, 1)
  ordered = copy survey
  _ = survey.add_all([
    listing(400, 9, 9, date: "2027-01-06"),
    listing(400, 9, 9, date: "2027-06-01"),
  ])
  survey.remove(each(2, 3))
  expect survey.trips[1].status is :recounted
  survey.remove(2)
  expect survey == ordered
}

test "two trips that shared a recount are both owed one again" {
  var survey = survey_of([
    listing(400, 9, 9, date: "2027-01-05"),
    listing(400, 9, 9, date: "2027-01-05", bus: "B2"),
  ])
  for at in 0..2 { order_recount(edit survey, at) }
  ordered = copy survey
  _ = survey.add_all([listing(400, 9, 9, date: "2027-01-06")])
  survey.remove(2)
  expect survey == ordered
}

test "removing a trip that was recounted, or one that wasn't its recount, orders nothing" {
  var survey =
    survey_of([listing(400, 9, 9, date: "2027-01-04"), listing(400, 9, 9, date: "2027-01-05")])
  order_recount(edit survey, 1)
  _ = survey.add_all([listing(400, 9, 9, date: "2027-01-06")])
  var others = copy survey.trips
  at = each(0, 1)
  _ = others.remove(at)
  survey.remove(at)
  expect survey.trips == others
}

// The rest is for drawn histories, which are compared with a model that notes when each thing
// happened. All their trips are one departure. The last date can't be compared with the others.
const dates: List<Text> = ["2027-01-05", "2027-01-06", "2027-01-07", "1/5/2027"]
type Day = Int where 0 <= it <= 3

type Step =
  | paste(Day, has_other_numbers: Bool, has_other_names: Bool)
  | order(Day)
  | reopen(Day)
  | remove(Day)

// Times are the numbers of steps.
data Known { added: Int, has_other_numbers: Bool, ordered: Int? = none }

fn id_on(day: Day) -> TripId { TripId { date: dates[day], departs: 420, route: "5" } }

fn take_step(edit survey: Survey, step: Step) {
  match step {
    :paste(day, has_other_numbers, has_other_names) => {
      var listed = listing(420, 10, if has_other_numbers { 4 } else { 3 })
      listed.id = id_on(day)
      if has_other_names { listed.stops[0].name = "Depot" }
      _ = survey.add_all([listed])
    }
    :order(day) => survey.decide(survey.find(id_on(day)) else return, :order_recount)
    :reopen(day) => survey.decide(survey.find(id_on(day)) else return, :reopen)
    :remove(day) => survey.remove(survey.find(id_on(day)) else return)
  }
}

fn note_step(edit model: Map<Day, Known>, step: Step, now: Int) {
  match step {
    :paste(day, has_other_numbers, _) => {
      edit known = model.get_or_insert(day, Known { added: now, has_other_numbers })
      if known.has_other_numbers != has_other_numbers { known.ordered = none }
      known.has_other_numbers = has_other_numbers
    }
    :order(day) => if edit model.get(day) is some(known) { known.ordered = known.ordered else now }
    :reopen(day) => if edit model.get(day) is some(known) { known.ordered = none }
    :remove(day) => _ = model.swap_remove(day)
  }
}

test "an order is answered just while a trip that came in after it could answer it" (
  rounds: [(Day, Step, Step); 8],
) {
  var survey = Survey(), model = Map<Day, Known>(), steps = List<Step>()
  for (day, first, second) in rounds {
    steps.extend([:paste(day, false, false), :order(day), first, second])
  }

  for now, step in steps {
    take_step(edit survey, step)
    note_step(edit model, step, now)
    survey = json.try_decode<Survey>(json.encode(survey)) else panic("it was just saved")

    expect survey.trips.size == model.size
    for day, known in model {
      status = survey.trips[place_of(survey, id_on(day))].status
      if known.ordered is some(ordered) {
        is_answered = model.any((other, it) => it.added > ordered and (other > day or day == 3))
        expect status == if is_answered { :recounted } else { :recount }
      } else {
        expect status == :waiting
      }
    }
  }
}
