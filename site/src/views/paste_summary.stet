// The survey that a paste would make, and what to tell the supervisor before she adds it or a plan.
import ../rules/paste { Reading }
import ../rules/plan { Plan }
import ../rules/progress { Progress }
import ../rules/rows { Ignored, LongCell }
import ../rules/sheet { Riders, Stop, as_counted }
import ../rules/survey { Ride, Survey }
import ../rules/trip { Trip, TripId }
import ./labels { date_and_bus, full_name, removal_fates, title }

// A warning is of something that she may not have meant.
pub type Tone = plain | warning

pub data Sentence { text: Text, tone: Tone = :plain }
pub data Summary { survey: Survey, sentences: List<Sentence> }

// What a paste can do to a trip that's already here, besides replacing its counts.
table SideEffect | fate: Str {
  unpinned       | "will lose the pins from before the recount."
  reopened       | "that had been accepted will go back to the queue, as the riders staying on have changed."
  new_ends       | "that you already have will get a different number starting or staying on."
  counted_anew   | "will no longer be owed a recount, as the paste has new counts for it."
  recounted      | "will no longer be owed a recount, as the paste has the same departure."
}

pub fn summarize(before: Survey, reading: Reading, plan: Plan? = none) -> Summary {
  var survey = copy before
  outcomes = survey.add_all(reading.rides)

  var to_review = 0, balanced = 0, doubled = 0, outside = List<TripId>()
  for at, ride in reading.rides {
    if outcomes[at] is not (:added | :replaced) { continue }
    if trip_in(survey, ride.id).status is :accepted(_) { balanced += 1 } else { to_review += 1 }
    if outcomes[at] is :added and has_double(survey, ride.id) { doubled += 1 }
    if outcomes[at] is :added and plan is some(quotas) and quotas.place(ride.id) is none {
      outside.push(ride.id)
    }
  }

  effects = before.trips.flat_map(was => side_effects(was, trip_in(survey, was.id)))
  findings = [
    (to_review, Tone.plain, "will join the queue."),
    (balanced, :plain, "will be accepted as counted."),
    (outcomes.count(outcome => outcome is :replaced), :warning, "will replace earlier counts."),
    (
      outcomes.count(outcome => outcome is :unchanged),
      :plain,
      "that you already have will be skipped.",
    ),
    (
      outcomes.count(outcome => outcome is :held),
      :warning,
      "will be skipped, to keep counts that are accepted or pinned. Reopen and unpin those to replace them.",
    ),
    (reading.uncounted, :plain, "with no counts will be skipped."),
    (
      doubled,
      :warning,
      "will leave at the same time as another on that bus, so riders may be counted twice. Check the route and direction.",
    ),
  ] + SideEffect.all.map(kind => (effects.count(effect => effect == kind), Tone.warning, kind.fate))

  var sentences = List<Sentence>()
  renamed = outcomes.count(outcome => outcome is :renamed)
  if renamed > 0 { sentences.push(warning(warn_of_renaming(renamed))) }
  for (trips, tone, fate) in findings {
    if trips > 0 {
      sentences.push(Sentence { text: "{trips.with_noun("trip", "trips")} {fate}", tone })
    }
  }

  if not outside.is_empty() { sentences.push(warning(warn_of_outside(outside))) }
  for copies in find_copies(before, reading.rides) {
    sentences.push(warning(warn_of_copies(copies)))
  }

  for at, ride in reading.rides {
    if outcomes[at] is not (:unchanged | :renamed) { continue }
    pasted = ride.starting else continue
    now = trip_in(survey, ride.id)
    if pasted != now.sheet.starting {
      sentences.push(warning(warn_of_starting(trip_in(before, ride.id), now, pasted)))
    }
  }

  if sentences.is_empty() {
    sentences.push(Sentence { text: "There are no rows under the headings." })
  }

  Summary { survey, sentences }
}

pub fn summarize_plan(plan: Plan, earlier: Plan?, survey: Survey) -> List<Sentence> {
  progress = Progress.of(plan, survey)
  size = "The plan has {plan.quotas.size.with_noun("quota", "quotas")}"
    + " on {progress.routes().size.with_noun("route", "routes")},"
    + " and asks for {plan.quotas.sum(quota => Int(quota.trips)).with_noun("good trip", "good trips")}."
  var sentences: List<Sentence> = [Sentence { text: size }]
  if earlier == plan {
    sentences.push(Sentence { text: "It's the same as the plan that you have." })
  } else if earlier is not none {
    sentences.push(warning("It will replace the whole of the plan that you have."))
  }

  outside = progress.trips_outside()
  if outside > 0 {
    sentences.push(warning("{outside.with_commas()} of your trips will fall outside the plan."))
  } else {
    sentences.push(Sentence { text: "None of your trips will fall outside the plan." })
  }

  sentences
}

// A warning for each of her own trips that would change if the sample's were removed.
pub fn summarize_sample_removal(before: Survey) -> List<Sentence> {
  own = before.trips.filter(trip => not trip.is_sample)
  var sentences = List<Sentence>()
  for at, now in before.without_sample().trips {
    fates = removal_fates(own[at], now)
    if fates.is_empty() { continue }
    name = "{full_name(now.id)} ({date_and_bus(now.id)})"
    sentences.push(warning("Without the sample trips, your {name} will {fates.join(", and ")}."))
  }

  sentences
}

pub fn warn_of_ignored(column: Ignored) -> Sentence {
  if column.heading.is_empty() {
    warning("Column {column.number} has no heading, and is ignored.")
  } else {
    warning("The column “{column.heading}” is ignored.")
  }
}

// They share a sentence, or a sheet's real notes would push its other warnings out of view.
pub fn summarize_long_cells(cells: [LongCell]) -> List<Sentence> {
  if cells.is_empty() { return [] }
  (subject, them) = if cells.size == 1 { ("A cell runs", "it") } else { ("Cells run", "them") }
  spans = cells.map(cell => "from line {cell.first} to line {cell.last}").join(", and ")
  [
    warning(
      "{subject} {spans}. Any rows inside {them} aren't read, "
        + "so check for stray quotes or ditto marks (\")."
    ),
  ]
}

fn warning(text: Str) -> Sentence { Sentence { text, tone: :warning } }

fn trip_in(survey: Survey, id: TripId) -> read Trip {
  survey.trips[survey.find(id) else panic("a paste drops no trip, and leaves out no new one")]
}

fn side_effects(was: Trip, now: Trip) -> List<SideEffect> {
  var effects = List<SideEffect>()
  if was.sheet.has_pins() and not now.sheet.has_pins() { effects.push(:unpinned) }
  if was.status is :recount and now.status is not :recount {
    effects.push(if now.status is :recounted { :recounted } else { :counted_anew })
  }

  if (was.sheet.starting, was.sheet.carried) != (now.sheet.starting, now.sheet.carried) {
    effects.push(if was.status is :accepted(_) { :reopened } else { :new_ends })
  }

  effects
}

// A bus can't make two trips at once, so they're likely to be one trip that's spelled in two ways.
fn has_double(survey: Survey, id: TripId) -> Bool {
  not id.bus.is_empty() and survey.trips.any(trip => {
    trip.id.departs == id.departs
      and trip.id.bus == id.bus
      and trip.id.date == id.date
      and trip.id != id
  })
}

// All that two listings of one trip would share, however their dates and buses were spelled.
data Likeness { id: TripId, counts: List<(Text, Riders, Riders)> }

fn likeness(id: TripId, stops: [Stop]) -> Likeness {
  Likeness { id: TripId { ..id, date: "", bus: "" }, counts: stops.map(as_counted) }
}

// Each group of trips that are alike, in the survey or in the paste, if one of them is new.
fn find_copies(before: Survey, rides: [Ride]) -> List<List<TripId>> {
  var alike = Map<Likeness, List<TripId>>()
  for trip in before.trips {
    alike.get_or_insert(likeness(trip.id, trip.sheet.stops), []).push(trip.id)
  }

  for ride in rides {
    edit ids = alike.get_or_insert(likeness(ride.id, ride.stops), [])
    if not ids.has(ride.id) { ids.push(ride.id) }
  }

  alike.values().filter(ids => ids.size > 1 and ids.any(id => before.find(id) is none))
}

fn warn_of_renaming(trips: Int) -> Text {
  "{trips.with_noun("trip's", "trips'")} stops will be renamed. "
    + "The numbers are the same, so they aren't new counts."
}

fn warn_of_outside(trips: [TripId]) -> Text {
  var by_route = Map<Text, List<Text>>()
  for id in trips {
    direction = if id.direction.is_empty() { "(no direction)" } else { id.direction }
    edit directions = by_route.get_or_insert(id.route, [])
    if not directions.has(direction) { directions.push(direction) }
  }

  ways = by_route.map((route, directions) => "route {route} {directions.join(" and ")}")
  "{trips.size.with_noun("new trip", "new trips")} will fall outside the plan, on {ways.join(", ")}."
}

fn warn_of_copies(copies: [TripId]) -> Text {
  times = if copies.size == 2 { "twice" } else { "{copies.size} times" }
  listings = copies.map(id => {
    date = if id.date.is_empty() { "no date" } else { id.date }
    if id.bus.is_empty() { "{date} (no bus)" } else { "{date} (bus {id.bus})" }
  })

  "{full_title(copies[0])} may be there {times}. "
    + "The stops and counts are the same for {listings.join(" and ")}."
}

// The trip is skipped, but a new one before it in the same paste may change its starting riders.
fn warn_of_starting(was: Trip, now: Trip, pasted: Riders) -> Text {
  starts = if now.sheet.starting == was.sheet.starting { "starts" } else { "will start" }
  details = date_and_bus(now.id)
  "{full_title(now.id)} {starts} with {now.sheet.starting} here and {pasted} in the paste"
    + (if details.is_empty() { "" } else { " ({details})" })
    + ". You can change it on the trip"
    + (if now.status is :waiting { "." } else { ", once you reopen it." })
}

fn full_title(id: TripId) -> Text { "Route {id.route}'s {title(id)}" }
