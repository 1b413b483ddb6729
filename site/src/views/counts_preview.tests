import ../rules/examples { Few, listing, paste_of, survey_of }
import ../rules/plan { Quota }

fn sentences_of(survey: Survey, listings: List<Listing>, plan: Plan? = none) -> List<Sentence> {
  preview_counts(survey, Reading { listings }, survey.with_paste(listings), plan: plan)
}

fn preview(survey: Survey, listings: List<Listing>) -> List<Text> {
  sentences_of(survey, listings).map(said => said.text)
}

test "the preview says if a paste overrides the riders who were marked as staying on" {
  var survey = survey_of([listing(420, 7, 4)])
  survey.set_carried(0, 3)
  expect preview(survey, [listing(460, 7, 4, starting: 3)]) == ["1 trip will join the queue."]
  expect preview(survey, [listing(460, 7, 4, starting: 0)])[1..]
    == ["1 trip that you already have will get a different number starting or staying on."]
}

test "the preview says if a paste ends the orders for recounts" {
  var survey = survey_of([listing(420, 7, 4), listing(420, 7, 4, date: "Wed"), listing(460, 7, 4)])
  for at in 0..3 { survey.decide(at, :order_recount) }
  expect preview(survey, [listing(420, 7, 4, date: "Mon")])[1..] == [
    "2 trips will no longer be owed a recount, as the paste has the same departure.",
    "Route 7's 07:00 may be there 3 times. The stops and counts are the same for Tue (bus B1) and Wed (bus B1) and Mon (bus B1).",
  ]
}

test "the preview says if a recount's new counts take away pins" {
  var survey = survey_of([listing(420, 7, 4)]), again = listing(420, 7, 4)
  survey.decide(0, :toggle_pin(0, :boardings))
  survey.decide(0, :order_recount)
  again.stops[0].boardings.riders = 5
  expect preview(survey, [again])[1..] == [
    "1 trip will replace earlier counts.",
    "1 trip will lose the pins from before the recount.",
    "1 trip will no longer be owed a recount, as the paste has new counts for it.",
  ]
}

test "a renamed trip's starting riders are skipped with a warning, as a repeat's are" {
  var listings: List<Listing> = [listing(420, 7, 4, starting: 2), listing(600, 7, 4)]
  for edit again in listings { again.stops[0].name = "Depot" }
  expect preview(survey_of([listing(420, 7, 4), listing(600, 7, 4)]), listings) == [
    "2 trips' stops will be renamed. The numbers are the same, so they aren't new counts.",
    "Route 7's 07:00 starts with 0 here and 2 in the paste (Tue · Bus B1). You can change it on the trip.",
  ]
}

test "the preview says if a new trip would have its bus making two at once" {
  warning = "will leave at the same time as another on that bus, so riders may be counted twice. Check the route and direction."
  survey = survey_of([listing(420, 7, 4)])
  expect preview(survey, [listing(420, 7, 4, route: each("07", "9"))])[1..] == ["1 trip {warning}"]
  expect preview(Survey(), [listing(420, 7, 4), listing(420, 7, 4, route: "9")])[1..]
    == ["2 trips {warning}"]

  others: List<Listing> = [
    listing(420, 7, 4, date: "Wed"),
    listing(421, 7, 4),
    listing(420, 7, 4, bus: "B2"),
    listing(420, 7, 4, bus: ""),
    listing(420, 7, 4, bus: "", route: "9"),
  ]
  expect preview(survey, others) == [
    "5 trips will join the queue.",
    "Route 7's 07:00 may be there 4 times. The stops and counts are the same for Tue (bus B1) and Wed (bus B1) and Tue (bus B2) and Tue (no bus).",
  ]
}

test "a trip is known as a copy whatever its pins, certainties and starting riders" {
  var survey = survey_of([listing(420, 7, 4, date: "")])
  survey.decide(0, :toggle_pin(0, :boardings))
  survey.decide(0, :set_certainty(1, :guess))
  expect preview(survey, [listing(420, 7, 4, starting: 2)])[1..] == [
    "Route 7's 07:00 may be there twice. The stops and counts are the same for no date (bus B1) and Tue (bus B1).",
  ]
}

type Step = accept | recount | pin | carry(Few) | start(Few)
type Relation = same_trip | trip_before | trip_after | another_day

test "a known trip changes just when the preview warns of it" (
  steps: [Step; 3],
  pasted: Map<Relation, (Few?, Few?, Bool)>,
) {
  var survey = survey_of([listing(420, 7, 4)]), listings = List<Listing>()
  for step in steps {
    match step {
      :accept => survey.decide(0, :accept)
      :recount => survey.decide(0, :order_recount)
      :pin => survey.decide(0, :toggle_pin(0, :boardings))
      :carry(riders) => survey.set_carried(0, riders)
      :start(riders) => survey.set_starting(0, riders)
    }
  }

  for relation, (starting, exits, is_respelled) in pasted {
    var other = match relation {
      :same_trip => listing(420, 7, 4)
      :trip_before => listing(380, 7, 4)
      :trip_after => listing(460, 7, 4)
      :another_day => listing(420, 7, 4, date: "Wed")
    }

    other.starting = starting.map(riders => riders)
    if exits is some(riders) { other.stops[1].exits.riders = riders }
    if is_respelled { other.stops[0].name = "Depot" }
    listings.push(other)
  }

  was = survey.trips[0]
  after = survey.with_paste(listings).survey
  now = after.trips.first_where(trip => trip.id == was.id) else panic("none is dropped")
  harmless = [
    "will join the queue",
    "will be accepted",
    "will be skipped",
    "may be there",
    "change it on the trip",
    "no rows",
  ]
  changes = sentences_of(survey, listings)
    .filter(said => not harmless.any(words => said.text.contains(words)))
  expect changes.all(said => said.tone is :warning)
  warnings = changes.map(said => said.text).join(" ")
  expect warnings.is_empty() == (now == was)
  expect warnings.contains("pins") == (was.sheet.has_pins() and not now.sheet.has_pins())
  expect warnings.contains("no longer be owed")
    == (was.status is :recount and now.status is not :recount)
  is_recounted = now.sheet.counted() != was.sheet.counted()
  expect warnings.contains("replace earlier counts") == is_recounted
  expect warnings.contains("renamed")
    == (not is_recounted and now.sheet.stops[0].name != was.sheet.stops[0].name)
  expect warnings.contains("staying on")
    == (now.sheet.starting != was.sheet.starting or now.sheet.carried != was.sheet.carried)
}

// Each of these tells one trip from another, so a trip that has any isn't a copy of one that
// hasn't.
type Difference = route | direction | time | stop | boardings | exits
type Day = Int where 0 <= it <= 2
data Drawn { day: Day, is_other_bus: Bool, difference: Difference? }

fn Drawn.listed(self) -> Listing {
  var listed = listing(
    420,
    7,
    4,
    date: ["Mon", "Tue", "Wed"][@day],
    bus: if @is_other_bus { "B2" } else { "B1" },
  )
  match @difference {
    some(:route) => listed.id.route = "9"
    some(:direction) => listed.id.direction = "north"
    some(:time) => listed.id.departs = 421
    some(:stop) => listed.stops[1].name = "Quay"
    some(:boardings) => listed.stops[0].boardings.riders = 8
    some(:exits) => listed.stops[1].exits.riders = 7
    none => {}
  }

  listed
}

fn is_copy(one: Listing, other: Listing) -> Bool {
  one.id != other.id
    and TripId { ..one.id, date: other.id.date, bus: other.id.bus } == other.id
    and one.stops == other.stops
}

test "the preview names each new trip that's a copy of another, and warns of no others" (
  earlier: [Drawn; 2],
  later: [Drawn; 3],
) {
  known = paste_of(earlier.map(drawn => drawn.listed()))
  pasted = paste_of(later.map(drawn => drawn.listed()))
  warnings = preview(survey_of(known), pasted).filter(said => said.contains("may be there"))
  var has_copy = false
  for new in pasted {
    if known.any(other => other.id == new.id) { continue }
    for other in known + pasted {
      if not is_copy(new, other) { continue }
      has_copy = true
      expect warnings.any(said => {
        said.starts_with("Route {new.id.route}'s {new.id.time()} {new.id.direction}")
          and said.contains("{new.id.date} (bus {new.id.bus})")
          and said.contains("{other.id.date} (bus {other.id.bus})")
      })
    }
  }

  expect warnings.is_empty() == not has_copy
}

test "a repeated trip has its pasted starting riders afterward, or the preview gives both numbers" (
  carried: Few,
  pasted: Few?,
  is_accepted: Bool,
) {
  var survey = survey_of([listing(420, 7, 4), listing(500, 7, 4)])
  survey.set_carried(0, carried)
  if is_accepted { survey.decide(1, :accept) }

  // A new trip before the repeated one takes away the riders that it had been handed.
  again = listing(500, 7, 4, starting: pasted.map(riders => riders))
  listings: List<Listing> = each([again], [again, listing(460, 7, 4)])
  after = survey.with_paste(listings).survey
  now = trip_in(after, again.id)
  expect now.sheet.starting == if listings.size == 1 { carried } else { 0 }

  notes = preview(survey, listings).filter(said => said.contains("change it on the trip"))
  if pasted is some(riders) and riders != now.sheet.starting {
    expect notes.size == 1 and notes[0].starts_with("Route 7's 08:20 ")
    expect notes[0].contains("with {now.sheet.starting} here and {riders} in the paste")
    expect notes[0].contains("will start") == (now.sheet.starting != carried)
    expect notes[0].contains("reopen") == (now.status is :accepted(_))
  } else {
    expect notes.is_empty()
  }
}

test "the preview counts the new trips that are outside the plan, and names each direction once" {
  plan = Plan.of([Quota { route: "7", from: 360, trips: 1 }])
  known: List<Listing> = [listing(60, 7, 4), listing(120, 7, 4)]
  var replacing = listing(120, 7, 4), northward = listing(300, 7, 4, route: "9")
  replacing.stops[0].boardings.riders = 5
  northward.id.direction = "North"
  inside: List<Listing> = [listing(60, 7, 4), replacing, listing(360, 7, 4)]
  expect mentions(survey_of(known), inside, plan).is_empty()
  expect mentions(
    survey_of(known),
    inside + [listing(180, 7, 4), northward, listing(359, 7, 4), listing(200, 7, 4, route: "9")],
    plan,
  )
    == [
      warning(
        "4 new trips will fall outside the plan, on route 7 (no direction), route 9 North and (no direction)."
      ),
    ]
}

fn mentions(survey: Survey, listings: List<Listing>, plan: Plan?) -> List<Sentence> {
  sentences_of(survey, listings, plan: plan).filter(said => said.text.contains("plan"))
}
