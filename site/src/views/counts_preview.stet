// What to tell the supervisor before she adds pasted counts.
import ../rules/paste { Reading }
import ../rules/plan { Plan }
import ../rules/sheet { Riders, Stop, as_counted }
import ../rules/survey { Intake, Listing, Outcome, Survey }
import ../rules/trip { Trip, TripId }
import ../trip_names { date_and_bus, route_time_and_direction }
import ./sentences { Sentence, Tone, plain, warning }

// What a paste can do to a trip, in the order that the preview says it. `words` follow "2 trips".
table Fate     | tone: Tone | words: Str {
  renamed      | :warning   | "stops will be renamed. The numbers are the same, so they aren't new counts."
  queued       | :plain     | "will join the queue."
  accepted     | :plain     | "will be accepted as counted."
  replaced     | :warning   | "will replace earlier counts."
  unchanged    | :plain     | "that you already have will be skipped."
  held         | :warning   | "will be skipped, to keep counts that are accepted or pinned. Reopen and unpin those to replace them."
  uncounted    | :plain     | "with no counts will be skipped."
  doubled      | :warning   | "will leave at the same time as another on that bus, so riders may be counted twice. Check the route and direction."
  unpinned     | :warning   | "will lose the pins from before the recount."
  reopened     | :warning   | "that had been accepted will go back to the queue, as the riders staying on have changed."
  new_ends     | :warning   | "that you already have will get a different number starting or staying on."
  counted_anew | :warning   | "will no longer be owed a recount, as the paste has new counts for it."
  recounted    | :warning   | "will no longer be owed a recount, as the paste has the same departure."
}

// `intake` is what adding the reading's trips to `before` comes to.
pub fn preview_counts(
  before: Survey,
  reading: Reading,
  intake: Intake,
  plan: Plan? = none,
) -> List<Sentence> {
  sentences = tell_of_fates(before, reading, intake)
    + tell_of_outside(reading.listings, intake, plan)
    + tell_of_copies(before, reading.listings)
    + tell_of_skipped_starts(before, reading.listings, intake)
  if sentences.is_empty() { [plain("There are no rows under the headings.")] } else { sentences }
}

fn tell_of_fates(before: Survey, reading: Reading, intake: Intake) -> List<Sentence> {
  var fates = List.filled(reading.uncounted, Fate.uncounted)
  for at, listing in reading.listings {
    fates.append(fates_of_pasted(listing.id, intake.outcomes[at], intake.survey))
  }

  for was in before.trips {
    fates.append(fates_of_known(was, trip_in(intake.survey, was.id)))
  }

  Fate.all.filter(fate => fates.has(fate)).map(fate => {
    (one, many) = if fate is :renamed { ("trip's", "trips'") } else { ("trip", "trips") }
    trips = fates.count(other => other == fate).with_noun(one, many)
    Sentence { text: "{trips} {fate.words}", tone: fate.tone }
  })
}

fn fates_of_pasted(id: TripId, outcome: Outcome, after: Survey) -> List<Fate> {
  match outcome {
    :renamed => [:renamed]
    :unchanged => [:unchanged]
    :held => [:held]
    :added | :replaced => {
      at = place_in(after, id)
      var fates: List<Fate> = [
        if after.trips[at].status is :accepted(_) { :accepted } else { :queued },
      ]
      if outcome is :replaced { fates.push(:replaced) }

      // A bus can't make two trips at once, so they're likely to be one that's spelled in two ways.
      if outcome is :added and after.has_double(at) { fates.push(:doubled) }
      fates
    }
  }
}

// What happens to a trip that's already here, besides to its counts.
fn fates_of_known(was: Trip, now: Trip) -> List<Fate> {
  var fates = List<Fate>()
  if was.sheet.has_pins() and not now.sheet.has_pins() { fates.push(:unpinned) }
  if was.status is :recount and now.status is not :recount {
    fates.push(if now.status is :recounted { :recounted } else { :counted_anew })
  }

  if (was.sheet.starting, was.sheet.carried) != (now.sheet.starting, now.sheet.carried) {
    fates.push(if was.status is :accepted(_) { :reopened } else { :new_ends })
  }

  fates
}

fn tell_of_outside(listings: [Listing], intake: Intake, plan: Plan?) -> List<Sentence> {
  quotas = plan else return []
  var outside = 0, by_route = Map<Text, List<Text>>()
  for at, listing in listings {
    if intake.outcomes[at] is not :added or quotas.place(listing.id) is not none { continue }
    outside += 1
    direction = if listing.id.direction.is_empty() {
      "(no direction)"
    } else {
      listing.id.direction
    }

    edit directions = by_route.get_or_insert(listing.id.route, [])
    if not directions.has(direction) { directions.push(direction) }
  }

  if outside == 0 { return [] }
  trips = outside.with_noun("new trip", "new trips")
  ways = by_route.map((route, directions) => "route {route} {directions.join(" and ")}")
  [warning("{trips} will fall outside the plan, on {ways.join(", ")}.")]
}

fn tell_of_copies(before: Survey, listings: [Listing]) -> List<Sentence> {
  find_copies(before, listings).map(copies => {
    times = if copies.size == 2 { "twice" } else { "{copies.size} times" }
    days = copies.map(id => {
      date = if id.date.is_empty() { "no date" } else { id.date }
      if id.bus.is_empty() { "{date} (no bus)" } else { "{date} (bus {id.bus})" }
    })

    warning(
      "{route_time_and_direction(copies[0])} may be there {times}. "
        + "The stops and counts are the same for {days.join(" and ")}."
    )
  })
}

// All that two listings of one trip would share, however their dates and buses were spelled.
data Likeness { id: TripId, counts: List<(Text, Riders, Riders)> }

fn likeness(id: TripId, stops: [Stop]) -> Likeness {
  Likeness { id: TripId { ..id, date: "", bus: "" }, counts: stops.map(as_counted) }
}

// Each group of trips that are alike, in the survey or in the paste, if one of them is new.
fn find_copies(before: Survey, listings: [Listing]) -> List<List<TripId>> {
  var alike = Map<Likeness, List<TripId>>()
  for trip in before.trips {
    alike.get_or_insert(likeness(trip.id, trip.sheet.stops), []).push(trip.id)
  }

  for listing in listings {
    edit ids = alike.get_or_insert(likeness(listing.id, listing.stops), [])
    if not ids.has(listing.id) { ids.push(listing.id) }
  }

  alike.values().filter(ids => ids.size > 1 and ids.any(id => before.find(id) is none))
}

// A repeated trip's `starting` is skipped with it, but a new trip before it may change its riders.
fn tell_of_skipped_starts(before: Survey, listings: [Listing], intake: Intake) -> List<Sentence> {
  var sentences = List<Sentence>()
  for at, listing in listings {
    if intake.outcomes[at] is not (:unchanged | :renamed) { continue }
    starting = listing.starting else continue
    now = trip_in(intake.survey, listing.id)
    if starting == now.sheet.starting { continue }
    was = trip_in(before, listing.id)
    starts = if now.sheet.starting == was.sheet.starting { "starts" } else { "will start" }
    details = date_and_bus(now.id)
    text = "{route_time_and_direction(now.id)} {starts} with {now.sheet.starting} here"
      + " and {starting} in the paste"
      + (if details.is_empty() { "" } else { " ({details})" })
      + ". You can change it on the trip"
      + (if now.status is :waiting { "." } else { ", once you reopen it." })
    sentences.push(warning(text))
  }

  sentences
}

fn place_in(survey: Survey, id: TripId) -> Size {
  survey.find(id) else panic("a paste drops no trip, and leaves out no new one")
}

fn trip_in(survey: Survey, id: TripId) -> read Trip { survey.trips[place_in(survey, id)] }
