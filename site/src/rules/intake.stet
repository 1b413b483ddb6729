// Adds pasted trips to a survey, without overwriting the supervisor's work.
part of survey

// One trip's counts as they were pasted. `starting` is none if they didn't say.
pub data Ride { id: TripId, starting: Riders? = none, stops: List<Stop> }

// A ride is `held` back if it would overwrite counts that have been accepted or pinned. One that's
// `renamed` has the trip's own numbers, so only its stops' names are taken.
pub type Outcome = added | replaced | renamed | unchanged | held

// The supervisor has vouched for these counts, and hasn't asked for new ones.
spec fn is_trusted(trip: Trip) -> Bool {
  is_pinned = any stop in trip.sheet.stops { stop.boardings.is_pinned or stop.exits.is_pinned }
  trip.status is :accepted(_) or (trip.status is :waiting and is_pinned)
}

// The same counts, pins and certainties.
spec fn is_intact(was: Trip, now: Trip) -> Bool {
  now.sheet.stops == was.sheet.stops and has_only_side_effects(was, now)
}

// The same, but for the names of its stops, which are the ride's.
spec fn is_renamed(was: Trip, now: Trip, ride: Ride) -> Bool {
  has_only_side_effects(was, now)
    and now.sheet.stops.size == was.sheet.stops.size == ride.stops.size
    and every at, stop in was.sheet.stops {
      now.sheet.stops[at] == Stop { ..stop, name: ride.stops[at].name }
    }
}

// Apart from its stops, it has at most what other trips can do to it: new riders at its ends, which
// may reopen it, and an answer to its order. So it's not accepted now unless it was, with the same
// repair.
spec fn has_only_side_effects(was: Trip, now: Trip) -> Bool {
  changes_only(was, now, [:stops, :ends, :status, :answers])
    and (now.sheet.starting == was.sheet.starting or now.sheet.starting == was.given().starting)
    and match (was.status, now.status) {
      (:accepted(_), :waiting) | (:recount, :recounted) => true
      else => now.status == was.status
    }
}

spec fn Survey.keeps(self, was: Trip) -> Bool {
  any now in @trips { is_intact(was, now) }
}

spec fn lists(rides: [Ride], id: TripId) -> Bool {
  any ride in rides { ride.id == id }
}

// The ride says how many stayed aboard after this trip, or it's the recount that was ordered.
spec fn bears_on(ride: Ride, trip: Trip) -> Bool {
  (trip.id.runs_into(ride.id) and ride.starting is not none) or answers_recount(ride.id, trip)
}

spec fn answers_recount(id: TripId, trip: Trip) -> Bool {
  takes_answers(trip) and may_stand_in(id, trip.id)
}

// It has an order for a recount, and wasn't saved as recounted without its answers.
spec fn takes_answers(trip: Trip) -> Bool { trip.status is :recount or not trip.answers.is_empty() }

spec fn may_stand_in(id: TripId, original: TripId) -> Bool {
  TripId { ..id, date: original.date, bus: original.bus } == original
    and match (time.Date.parse(id.date), time.Date.parse(original.date)) {
      (some(surveyed), some(ordered)) => surveyed >= ordered
      else => true
    }
}

// An order's answers are those that it had, and the new trips that could be its recount.
spec fn Survey.notes_answers(self, before: Survey, was: Trip, rides: [Ride]) -> Bool {
  any now in @trips {
    now.id == was.id and takes_answers(now) == takes_answers(was) and every id: TripId {
      is_new = lists(rides, id) and not before.has(id)
      now.answers.has(id) == (was.answers.has(id) or (is_new and answers_recount(id, was)))
    }
  }
}

// Numbers that she rejected are neither back in the queue nor accepted.
spec fn Survey.keeps_rejected(self, was: Trip) -> Bool {
  if was.status is :recount | :recounted {
    any now in @trips {
      now.id == was.id
        and (now.status is :recount | :recounted
          or not have_same_numbers(was.sheet.stops, now.sheet.stops))
    }
  }
}

// The trip has another's number at an end that this new one may come to meet.
spec fn displaces(id: TripId, trip: Trip) -> Bool {
  (trip.id.runs_into(id) and trip.sheet.carried != trip.given().carried)
    or (id.runs_into(trip.id) and trip.sheet.starting != trip.given().starting)
}

spec fn Survey.leaves_alone(self, before: Survey, was: Trip, rides: [Ride]) -> Bool {
  @trips.has(was) or any ride in rides {
    bears_on(ride, was) or (not before.has(ride.id) and displaces(ride.id, was))
  }
}

// Nothing new counts as given for this trip, except for a pasted `starting`.
spec fn is_given_only(trip: Trip, earlier: Ends, rides: [Ride]) -> Bool {
  trip.given().carried == earlier.carried
    and (trip.given().starting == earlier.starting or has_pasted_start(trip, rides))
}

spec fn has_pasted_start(trip: Trip, rides: [Ride]) -> Bool {
  any ride in rides {
    ride.id == trip.id and ride.starting == trip.given().starting
  }
}

spec fn Survey.remembers(self, was: Trip, rides: [Ride]) -> Bool {
  any now in @trips { now.id == was.id and is_given_only(now, was.given(), rides) }
}

// A new trip carries the number that was given for the next one. It starts with the number that was
// given for the one before, unless its own is pasted.
spec fn meet_rightly(first: Trip, next: Trip, added: [Ride]) -> Bool {
  if lists(added, first.id) {
    next.sheet.starting == next.given().starting
  } else if lists(added, next.id) {
    next.sheet.starting == first.given().carried
      or (next.sheet.starting == next.given().starting and has_pasted_start(next, added))
  } else {
    true
  }
}

// Like Survey's own claim, this leaves out a bus that has two trips at either time.
spec fn is_right_link(trips: [Trip], at: Int, added: [Ride]) -> Bool {
  not (0 < at < trips.size)
    or not trips[at - 1].id.runs_into(trips[at].id)
    or is_doubled(trips, at - 2)
    or is_doubled(trips, at)
    or meet_rightly(trips[at - 1], trips[at], added)
}

// Survey's own claim settles the ends that aren't linked.
spec fn Survey.fits_in(self, added: [Ride]) -> Bool {
  every at, trip in @trips {
    is_right_link(@trips, at, added)
      and if lists(added, trip.id) { is_given_only(trip, Ends { starting: 0, carried: 0 }, added) }
  }
}

// No two rides give different counts for one trip.
pub spec fn are_distinct(rides: [Ride]) -> Bool {
  every one in rides {
    every other in rides { one.id != other.id or one == other }
  }
}

spec fn is_due(survey: Survey, ride: Ride, outcome: Outcome) -> Bool {
  (outcome is :added) == (not survey.has(ride.id)) and every trip in survey.trips {
    if trip.id == ride.id {
      is_repeat = have_same_counts(trip.sheet.stops, ride.stops)
      (outcome is :unchanged) == is_repeat
        and (outcome is :held) == (is_trusted(trip) and not is_repeat)
        and (outcome is :replaced)
          == (not is_trusted(trip) and not have_same_numbers(trip.sheet.stops, ride.stops))
    }
  }
}

spec fn is_entered(ride: Ride, trip: Trip) -> Bool {
  trip.id == ride.id
    and trip.sheet.stops == ride.stops
    and not trip.is_sample
    and if ride.starting is some(riders) {
      trip.sheet.starting == riders and trip.given().starting == riders
    }
}

// It's accepted as it was counted if that balances, and is in the queue if not.
spec fn is_sorted_out(trip: Trip) -> Bool {
  counted = trip.sheet.counted()
  if balances(trip.sheet, counted) {
    trip.status == :accepted(counted)
  } else {
    trip.status is :waiting
  }
}

// Adds the rides, and accepts those that balance as they were counted.
pub fn Survey.add_all(edit self, rides: [Ride]) -> List<Outcome> {
  // No trip is dropped, left out or made up.
  claim every id: TripId { @has(id) == ((old self).has(id) or lists(rides, id)) }

  // Numbers that she rejected don't come back.
  claim if are_distinct(rides) {
    every trip in old @trips { @keeps_rejected(trip) }
  }

  // Just the new trips that could be its recount answer an order, unless its counts are replaced.
  claim every trip in old @trips {
    is_replaced = any number, ride in rides { ride.id == trip.id and result[number] is :replaced }
    is_replaced or @notes_answers(old self, trip, rides)
  }

  // No number is made up or forgotten, and each new trip has the right riders at its ends.
  claim every trip in old @trips { @remembers(trip, rides) }
  claim @fits_in(rides.filter(ride => (old self).find(ride.id) is none))

  // What's reported of each ride is what happened to it.
  claim result.size == rides.size
  claim every number, ride in rides { is_due(old self, ride, result[number]) }
  claim every number, ride in rides {
    if are_distinct(rides) and result[number] is :added | :replaced {
      any trip in @trips { is_entered(ride, trip) and is_sorted_out(trip) }
    }
  }

  claim every number, ride in rides {
    if are_distinct(rides) and result[number] is :renamed {
      every was in old @trips {
        was.id != ride.id or any now in @trips { is_renamed(was, now, ride) }
      }
    }
  }

  // A trip that's skipped, as a trusted one always is, or that the paste doesn't list, is never
  // overwritten. Nor does anything else about it change, unless a ride has a bearing on it.
  claim every trip in old @trips {
    is_skipped = every number, ride in rides {
      ride.id != trip.id or result[number] is :unchanged | :held
    }

    if is_skipped { @keeps(trip) and @leaves_alone(old self, trip, rides) }
  }

  // Each ride is judged before any goes in, since one can send an accepted trip back to the queue.
  outcomes = rides.map(ride => @outcome(ride))

  // They go in by the clock, or starting riders could be taken from a trip that isn't the one
  // before.
  taken = rides.filter(ride => @outcome(ride) is :added | :replaced).sorted_by(ride => ride.id)

  // These are just the rides that are reported as going in.
  prove every number, ride in rides { taken.has(ride) == (outcomes[number] is :added | :replaced) }
  prove every ride in taken { rides.has(ride) }

  added = rides.filter(ride => @find(ride.id) is none)
  renamed = rides.filter(ride => @outcome(ride) is :renamed)
  prove every trip in old @trips {
    is_skipped = every number, ride in rides {
      ride.id != trip.id or outcomes[number] is :unchanged | :held
    }

    if is_skipped { not lists(taken, trip.id) and not lists(renamed, trip.id) }
  }

  @rename_all(renamed)
  spec named = self
  @enter_all(taken, added)
  prove every ride in renamed {
    every at, was in old @trips {
      if are_distinct(rides) and was.id == ride.id {
        @keeps(named.trips[at]) and any now in @trips { is_renamed(was, now, ride) }
      }
    }
  }

  outcomes
}

// `added` has those of the rides that are new, and the others replace a trip's counts.
fn Survey.enter_all(edit self, rides: [Ride], added: [Ride]) {
  proved require every ride in added { not @has(ride.id) }
  proved require every ride in rides { @has(ride.id) or added.has(ride) }
  proved require every ride in added { rides.has(ride) }
  claim every id: TripId { @has(id) == ((old self).has(id) or lists(rides, id)) }
  claim every trip in old @trips { lists(rides, trip.id) or @keeps(trip) }
  claim if (old self).has_its_answers() { @has_its_answers() }
  claim every trip in old @trips {
    lists(rides, trip.id) or @leaves_alone(old self, trip, rides)
  }

  claim every trip in old @trips {
    lists(rides, trip.id) or @notes_answers(old self, trip, rides)
  }

  claim every trip in old @trips { @remembers(trip, rides) }
  claim @fits_in(added)
  claim if are_distinct(rides) {
    every ride in rides {
      any trip in @trips { is_entered(ride, trip) and is_sorted_out(trip) }
    }
  }

  for done, ride in rides {
    invariant every id: TripId { @has(id) == ((old self).has(id) or lists(rides[..done], id)) }
    invariant every trip in old @trips { lists(rides, trip.id) or @keeps(trip) }
    invariant every trip in old @trips {
      lists(rides, trip.id) or @leaves_alone(old self, trip, rides)
    }

    invariant every trip in old @trips {
      lists(rides, trip.id) or @notes_answers(old self, trip, rides[..done])
    }

    invariant every trip in old @trips { @remembers(trip, rides) }
    invariant @fits_in(added)
    invariant if (old self).has_its_answers() { @has_its_answers() }

    invariant if are_distinct(rides) {
      every entered in rides[..done] {
        any trip in @trips { is_entered(entered, trip) and trip.status is :waiting }
      }
    }

    spec before = self
    @put(ride, added)
    prove every trip in old @trips {
      lists(rides, trip.id) or @notes_answers(old self, trip, rides[..done + 1])
    } by {
      if not lists(rides, trip.id) { notes_one_more(old self, before, self, trip, rides, done) }
    }
  }

  // This waits until they're all in, since one trip's starting riders are another's carried ones.
  for done, ride in rides {
    invariant every trip in old @trips { lists(rides, trip.id) or @keeps(trip) }
    invariant every trip in old @trips {
      lists(rides, trip.id) or @notes_answers(old self, trip, rides)
    }

    invariant every trip in old @trips { @remembers(trip, rides) }
    invariant @fits_in(added)
    invariant if (old self).has_its_answers() { @has_its_answers() }

    invariant if are_distinct(rides) {
      every number, entered in rides {
        any trip in @trips {
          is_entered(entered, trip)
            and (is_sorted_out(trip) or (number >= done and trip.status is :waiting))
        }
      }
    }

    @accept_if_balanced(ride.id)
  }
}

// The answers that one more ride gives add to those that the rides before it gave.
proof fn notes_one_more(
  first: Survey,
  before: Survey,
  after: Survey,
  was: Trip,
  rides: [Ride],
  done: Int,
) {
  require 0 <= done < rides.size and was.id != rides[done].id
  require every id: TripId {
    before.has(id) == (first.has(id) or lists(rides[..done], id))
  }

  require before.notes_answers(first, was, rides[..done])
  require every trip in before.trips {
    trip.id == rides[done].id or after.notes_answers(before, trip, [rides[done]])
  }

  claim after.notes_answers(first, was, rides[..done + 1])
}

fn Survey.outcome(self, ride: Ride) -> Outcome {
  claim is_due(self, ride, result)

  known = @trips[@find(ride.id) else return :added]
  if known.sheet.has_counts_of(ride.stops) { return :unchanged }
  match known.status {
    :accepted(_) => :held
    :waiting if known.sheet.has_pins() => :held
    _ if known.sheet.has_numbers_of(ride.stops) => :renamed
    else => :replaced
  }
}

fn Survey.rename_all(edit self, rides: [Ride]) {
  claim @trips.size == old @trips.size
  claim every at, was in old @trips {
    now = @trips[at]
    changes_only(was, now, [:stops])
      and if lists(rides, was.id) {
        any ride in rides { ride.id == was.id and is_renamed(was, now, ride) }
      } else {
        now == was
      }
  }

  for at in 0..@trips.size {
    edit trip = @trips[at]
    if rides.first_where(ride => ride.id == trip.id) is some(ride) { trip.rename_stops(ride.stops) }
  }
}

fn Survey.accept_if_balanced(edit self, id: TripId) {
  claim @trips.size == old @trips.size
  claim every place, was in old @trips {
    changes_only(was, @trips[place], [:status]) and (was.id == id or @trips[place] == was)
  }

  claim every place, was in old @trips {
    if was.id == id and (was.status is :waiting or is_sorted_out(was)) {
      is_sorted_out(@trips[place])
    }
  }

  at = @find(id) else panic("the ride has just been added")
  sheet = @trips[at].sheet
  if sheet.is_balanced_by(sheet.counted()) { @decide(at, :accept) }
}

// `added` has all of the paste's new trips.
fn Survey.put(edit self, ride: Ride, added: [Ride]) {
  proved require added.has(ride) or (@has(ride.id) and not lists(added, ride.id))
  claim every id: TripId { @has(id) == ((old self).has(id) or id == ride.id) }
  claim every trip in old @trips { trip.id == ride.id or @keeps(trip) }
  claim every trip in old @trips { @remembers(trip, [ride]) }
  claim every trip in old @trips {
    trip.id == ride.id
      or @trips.has(trip)
      or bears_on(ride, trip)
      or any other in added { displaces(other.id, trip) }
  }

  claim every trip in old @trips { trip.id == ride.id or @notes_answers(old self, trip, [ride]) }
  claim any trip in @trips { is_entered(ride, trip) and trip.status is :waiting }
  claim if (old self).fits_in(added) { @fits_in(added) }
  claim if (old self).has_its_answers() { @has_its_answers() }

  if @find(ride.id) is some(at) { return @replace(at, ride) }
  @note_new_survey(ride.id)
  spec noted = self
  prove if (old self).has_its_answers() {
    every trip in @trips {
      every id in trip.answers { (id == ride.id or @has(id)) and may_stand_in(id, trip.id) }
    }
  }

  place = @insert(ride, added)
  prove every at, trip in @trips {
    if at != place {
      was = noted.trips[if at < place { at } else { at - 1 }]
      trip.id == was.id and trip.answers == was.answers
    }
  }
}

fn Survey.replace(edit self, at: Size, ride: Ride) {
  @trips[at].replace_stops(ride.stops)
  if ride.starting is some(riders) { @set_starting(at, riders) }
}

fn Survey.note_new_survey(edit self, id: TripId) {
  claim @trips.size == old @trips.size
  claim every at, was in old @trips {
    now = @trips[at]
    is_intact(was, now)
      and now.sheet == was.sheet
      and if answers_recount(id, was) { now.answers == was.answers + [id] } else { now == was }
  }

  for at in 0..@trips.size { @trips[at].note_new_survey(id) }
}

// Each neighbor's end is set just once, since an accepted trip is reopened by any change.
fn Survey.insert(edit self, ride: Ride, added: [Ride]) -> Size {
  proved require not @has(ride.id) and added.has(ride)
  claim @trips.size == old @trips.size + 1 and result < @trips.size
  claim is_entered(ride, @trips[result]) and @trips[result].status is :waiting
  claim every at, was in old @trips {
    now = @trips[if at < result { at } else { at + 1 }]
    is_intact(was, now)
      and now.answers == was.answers
      and (if was.status is :recount { now.status is :recount })
      and (now == was or bears_on(ride, was) or any other in added { displaces(other.id, was) })
  }

  claim every trip in @trips { trip.id == ride.id or (old self).has(trip.id) }
  claim if (old self).fits_in(added) { @fits_in(added) }

  place = @trips.partition_point(trip => trip.id < ride.id)

  // A trip that leaves with one of its neighbors parts nothing, but a later one in the paste may.
  is_parting = 0 < place < @trips.size
    and added.any(other => is_between(@trips[place - 1].id, other.id, @trips[place].id))
  var trip = Trip(ride.id, Sheet { starting: ride.starting else 0, stops: ride.stops })
  if ride.starting is some(riders) { trip.note_own_start(riders) }
  if place > 0 {
    edit previous = @trips[place - 1]
    is_linked = previous.id.runs_into(ride.id)

    // A new trip before this one has taken the next one's starting riders, and doesn't hand them
    // on.
    goes_back = is_parting or (is_linked and added.any(other => other.id == previous.id))
    var riders = if goes_back { previous.given().carried } else { previous.sheet.carried }
    if is_linked {
      riders = ride.starting else riders
      trip.set_ends(riders, 0)
    }

    previous.set_ends(previous.sheet.starting, riders)
  }

  if place < @trips.size {
    edit next = @trips[place]
    if is_parting { next.set_ends(next.given().starting, next.sheet.carried) }
    if ride.id.runs_into(next.id) { trip.set_ends(trip.sheet.starting, next.sheet.starting) }
  }

  @trips.insert(place, trip)
  prove if (old self).fits_in(added) { is_right_link(@trips, place, added) }
  prove is_right_link(@trips, place + 1, added)
  prove every at in 0..place {
    if is_right_link(old @trips, at, added) { is_right_link(@trips, at, added) }
  }

  place
}

// The trip departs between two linked ones, and not at the same time as either.
fn is_between(first: TripId, id: TripId, next: TripId) -> Bool {
  first.runs_into(next) and first.runs_into(id) and id.runs_into(next)
}
