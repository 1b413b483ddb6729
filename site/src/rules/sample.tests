// Which trips are the sample's, and removing those.
import ./examples { Few, accept_all, listing, place_of, survey_of }
import ./sheet { Riders }
import ./survey { Listing }

// One bus's trips, 40 minutes apart.
data Slot { is_sample: Bool, starting: Few?, carried: Few? }

test "removing the sample does what removing its trips one by one would" (slots: [Slot; 5]) {
  var made_up = List<Listing>(), own = List<Listing>()
  for number, slot in slots {
    listed = listing(40 * number, 9, 9, starting: slot.starting.map(riders => riders))
    if slot.is_sample { made_up.push(listed) } else { own.push(listed) }
  }

  var survey = survey_of(made_up)
  survey.mark_as_sample()
  _ = survey.add_all(own)
  for at, slot in slots {
    if slot.carried is some(riders) { survey.set_carried(at, riders) }
  }

  accept_all(edit survey)
  var by_hand = copy survey
  for listed in made_up { by_hand.remove(place_of(by_hand, listed.id)) }

  expect survey.without_sample() == by_hand
}

test "a sample trip stays one until a paste replaces its counts" {
  var survey = survey_of([listing(400, 9, 9)]), again = listing(400, 9, 9)
  survey.mark_as_sample()
  is_reopened = each(true, false)
  if is_reopened { survey.decide(0, :reopen) }
  (name, riders): (Text, Riders) = each(("Stop 1", 9), ("Depot", 9), ("Stop 1", 8))
  (again.stops[0].name, again.stops[0].boardings.riders) = (name, riders)
  _ = survey.add_all([again])
  expect survey.trips[0].is_sample == not (is_reopened and riders == 8)
}
