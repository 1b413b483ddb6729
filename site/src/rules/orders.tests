// Orders for recounts through drawn histories, against a model that notes when each thing happened.
import json
import ./examples { listing, place_of }

// All are one departure. The last date can't be compared with the others.
const dates: List<Text> = ["2027-01-05", "2027-01-06", "2027-01-07", "1/5/2027"]
type Day = Int where 0 <= it <= 3

type Step =
  | paste(Day, has_other_numbers: Bool, has_other_names: Bool)
  | order(Day)
  | reopen(Day)
  | remove(Day)

// Times are the numbers of steps.
data Known { added: Int, has_other_numbers: Bool, ordered: Int? = none }

fn id_on(day: Day) -> TripId { TripId { date: dates[day], departs: 420, route: "5" } }

fn take_step(edit survey: Survey, step: Step) {
  match step {
    :paste(day, has_other_numbers, has_other_names) => {
      var listed = listing(420, 10, if has_other_numbers { 4 } else { 3 })
      listed.id = id_on(day)
      if has_other_names { listed.stops[0].name = "Depot" }
      _ = survey.add_all([listed])
    }
    :order(day) => survey.decide(survey.find(id_on(day)) else return, :order_recount)
    :reopen(day) => survey.decide(survey.find(id_on(day)) else return, :reopen)
    :remove(day) => survey.remove(survey.find(id_on(day)) else return)
  }
}

fn note_step(edit model: Map<Day, Known>, step: Step, now: Int) {
  match step {
    :paste(day, has_other_numbers, _) => {
      edit known = model.get_or_insert(day, Known { added: now, has_other_numbers })
      if known.has_other_numbers != has_other_numbers { known.ordered = none }
      known.has_other_numbers = has_other_numbers
    }
    :order(day) => if edit model.get(day) is some(known) { known.ordered = known.ordered else now }
    :reopen(day) => if edit model.get(day) is some(known) { known.ordered = none }
    :remove(day) => _ = model.swap_remove(day)
  }
}

test "an order is answered just while a trip that came in after it could answer it" (
  rounds: [(Day, Step, Step); 8],
) {
  var survey = Survey(), model = Map<Day, Known>(), steps = List<Step>()
  for (day, first, second) in rounds {
    steps.extend([:paste(day, false, false), :order(day), first, second])
  }

  for now, step in steps {
    take_step(edit survey, step)
    note_step(edit model, step, now)
    survey = json.try_decode<Survey>(json.encode(survey)) else panic("it was just saved")

    expect survey.trips.size == model.size
    for day, known in model {
      status = survey.trips[place_of(survey, id_on(day))].status
      if known.ordered is some(ordered) {
        is_answered = model.any((other, it) => it.added > ordered and (other > day or day == 3))
        expect status == if is_answered { :recounted } else { :recount }
      } else {
        expect status == :waiting
      }
    }
  }
}
