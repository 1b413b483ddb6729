import ../rules/examples { sheet_of }
import ../rules/sheet { Riders }
import ../rules/survey { Ride }

fn ride(departs: Int, date: Str = "Tue", route: Str = "7", starting: Riders? = none) -> Ride {
  id = TripId { date, bus: "B1", departs, route }
  Ride { id, starting, stops: sheet_of([(7, 0), (0, 4)]).stops }
}

fn survey_of(rides: List<Ride>) -> Survey { summarize(Survey(), Reading { rides }).survey }

fn preview(survey: Survey, rides: List<Ride>) -> List<Text> {
  summarize(survey, Reading { rides }).sentences
}

test "the preview says if a paste overrides the riders who were marked as staying on" {
  var survey = survey_of([ride(420)])
  survey.set_carried(0, 3)
  expect preview(survey, [ride(460, starting: 3)]) == ["1 trip will join the queue."]
  expect preview(survey, [ride(460, starting: 0)])[1..]
    == ["1 trip that you already have will get a different number starting or staying on."]
}

test "the preview says if a paste ends the orders for recounts" {
  var survey = survey_of([ride(420), ride(420, date: "Wed"), ride(460)])
  for at in 0..3 { survey.decide(at, :order_recount) }
  expect preview(survey, [ride(420, date: "Mon")])[1..]
    == ["2 trips will no longer be owed a recount, as the paste has the same departure."]
}

test "the preview says if a recount's new counts take away pins" {
  var survey = survey_of([ride(420)]), again = ride(420)
  survey.decide(0, :toggle_pin(0, :boardings))
  survey.decide(0, :order_recount)
  again.stops[0].boardings.riders = 5
  expect preview(survey, [again])[1..]
    == ["1 trip will replace earlier counts.", "1 trip will lose the pins from before the recount."]
}

test "the preview says if a new trip would have its bus making two at once" {
  warning = "will leave at the same time as another on that bus, so riders may be counted twice. Check the route and direction."
  survey = survey_of([ride(420)])
  expect preview(survey, [ride(420, route: each("07", "9"))])[1..] == ["1 trip {warning}"]
  expect preview(Survey(), [ride(420), ride(420, route: "9")])[1..] == ["2 trips {warning}"]

  var others: List<Ride> = [
    ride(420, date: "Wed"),
    ride(421),
    ride(420),
    ride(420),
    ride(420, route: "9"),
  ]
  (others[2].id.bus, others[3].id.bus, others[4].id.bus) = ("B2", "", "")
  expect preview(survey, others) == ["5 trips will join the queue."]
}
