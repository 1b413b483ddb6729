// Adds pasted trips to a survey, without overwriting the supervisor's work.
part of survey

// One trip's counts as they were pasted. `starting` is none if they didn't say.
pub data Ride { id: TripId, starting: Riders? = none, stops: List<Stop> }

// A ride is `held` back if it would overwrite counts that have been accepted or pinned.
pub type Outcome = added | replaced | unchanged | held

// The supervisor has vouched for these counts, and hasn't asked for new ones.
spec fn is_trusted(trip: Trip) -> Bool {
  is_pinned = any stop in trip.sheet.stops { stop.boardings.is_pinned or stop.exits.is_pinned }
  trip.status is :accepted(_) or (trip.status is :waiting and is_pinned)
}

// The same counts, pins and certainties. It's not accepted now unless it was, with the same repair.
spec fn is_intact(was: Trip, now: Trip) -> Bool {
  now.id == was.id
    and now.sheet.stops == was.sheet.stops
    and now.sheet.starting == was.sheet.starting
    and match (was.status, now.status) {
      (:accepted(_), :waiting) | (:recount, :recounted) => true
      else => now.status == was.status
    }
}

spec fn Survey.keeps(self, was: Trip) -> Bool {
  any now in @trips { is_intact(was, now) }
}

spec fn lists(rides: [Ride], id: TripId) -> Bool {
  any ride in rides { ride.id == id }
}

// The ride says how many stayed aboard after this trip, or it's the recount that was ordered.
spec fn bears_on(ride: Ride, trip: Trip) -> Bool {
  (trip.id.runs_into(ride.id) and ride.starting is not none) or answers_recount(ride.id, trip)
}

spec fn answers_recount(id: TripId, trip: Trip) -> Bool {
  trip.status is :recount and TripId { ..id, date: trip.id.date, bus: trip.id.bus } == trip.id
}

spec fn Survey.leaves_alone(self, was: Trip, rides: [Ride]) -> Bool {
  @trips.has(was) or any ride in rides { bears_on(ride, was) }
}

// No two rides give different counts for one trip.
pub spec fn are_distinct(rides: [Ride]) -> Bool {
  every one in rides {
    every other in rides { one.id != other.id or one == other }
  }
}

spec fn is_due(survey: Survey, ride: Ride, outcome: Outcome) -> Bool {
  (outcome is :added) == (not survey.has(ride.id)) and every trip in survey.trips {
    if trip.id == ride.id {
      is_repeat = have_same_counts(trip.sheet.stops, ride.stops)
      (outcome is :unchanged) == is_repeat
        and (outcome is :held) == (is_trusted(trip) and not is_repeat)
    }
  }
}

spec fn is_entered(ride: Ride, trip: Trip) -> Bool {
  trip.id == ride.id
    and trip.sheet.stops == ride.stops
    and (ride.starting is none or ride.starting == trip.sheet.starting)
}

// It's accepted as it was counted if that balances, and is in the queue if not.
spec fn is_sorted_out(trip: Trip) -> Bool {
  counted = trip.sheet.counted()
  if balances(trip.sheet, counted) {
    trip.status == :accepted(counted)
  } else {
    trip.status is :waiting
  }
}

// Adds the rides, and accepts those that balance as they were counted.
pub fn Survey.add_all(edit self, rides: [Ride]) -> List<Outcome> {
  // No trip is dropped, left out or made up.
  claim every id: TripId { @has(id) == ((old self).has(id) or lists(rides, id)) }

  // A trip is never overwritten if it's trusted, or if the paste doesn't list it.
  claim every trip in old @trips {
    if is_trusted(trip) or not lists(rides, trip.id) { @keeps(trip) }
  }

  // Nor does anything else about it change, unless one of the rides has a bearing on it.
  claim every trip in old @trips {
    if is_trusted(trip) or not lists(rides, trip.id) { @leaves_alone(trip, rides) }
  }

  // What's reported of each ride is what happened to it.
  claim result.size == rides.size
  claim every number, ride in rides { is_due(old self, ride, result[number]) }
  claim every number, ride in rides {
    if are_distinct(rides) and result[number] is :added | :replaced {
      any trip in @trips { is_entered(ride, trip) and is_sorted_out(trip) }
    }
  }

  claim every trip in old @trips {
    is_skipped = every number, ride in rides {
      ride.id != trip.id or result[number] is :unchanged | :held
    }

    if is_skipped { @keeps(trip) and @leaves_alone(trip, rides) }
  }

  // Each ride is judged before any goes in, since one can send an accepted trip back to the queue.
  outcomes = rides.map(ride => @outcome(ride))

  // They go in by the clock, or starting riders could be taken from a trip that isn't the one
  // before.
  taken = rides.filter(ride => @outcome(ride) is :added | :replaced).sorted_by(ride => ride.id)

  // These are just the rides that are reported as going in.
  prove every number, ride in rides { taken.has(ride) == (outcomes[number] is :added | :replaced) }
  prove every ride in taken { rides.has(ride) }

  known = copy self
  for done, ride in taken {
    invariant every id: TripId { @has(id) == ((old self).has(id) or lists(taken[..done], id)) }
    invariant every trip in old @trips { lists(taken, trip.id) or @keeps(trip) }
    invariant every trip in old @trips { lists(taken, trip.id) or @leaves_alone(trip, rides) }

    invariant if are_distinct(rides) {
      every entered in taken[..done] {
        any trip in @trips { is_entered(entered, trip) and trip.status is :waiting }
      }
    }

    @put(ride, known)
  }

  // This waits until they're all in, since one trip's starting riders are another's carried ones.
  for done, ride in taken {
    invariant every trip in old @trips { lists(taken, trip.id) or @keeps(trip) }

    invariant if are_distinct(rides) {
      every number, entered in taken {
        any trip in @trips {
          is_entered(entered, trip)
            and (is_sorted_out(trip) or (number >= done and trip.status is :waiting))
        }
      }
    }

    @accept_if_balanced(ride.id)
  }

  outcomes
}

fn Survey.outcome(self, ride: Ride) -> Outcome {
  claim is_due(self, ride, result)

  known = @trips[@find(ride.id) else return :added]
  if known.sheet.has_counts_of(ride.stops) { return :unchanged }
  match known.status {
    :accepted(_) => :held
    :waiting if known.sheet.has_pins() => :held
    else => :replaced
  }
}

fn Survey.accept_if_balanced(edit self, id: TripId) {
  claim @trips.size == old @trips.size
  claim every place, was in old @trips {
    @trips[place].id == was.id
      and @trips[place].sheet == was.sheet
      and (was.id == id or @trips[place] == was)
  }

  claim every place, was in old @trips {
    if was.id == id and (was.status is :waiting or is_sorted_out(was)) {
      is_sorted_out(@trips[place])
    }
  }

  at = @find(id) else panic("the ride has just been added")
  sheet = @trips[at].sheet
  if sheet.is_balanced_by(sheet.counted()) { @decide(at, :accept) }
}

// `known` is the survey as it was before the paste.
fn Survey.put(edit self, ride: Ride, known: Survey) {
  claim every id: TripId { @has(id) == ((old self).has(id) or id == ride.id) }
  claim every trip in old @trips { trip.id == ride.id or @keeps(trip) }
  claim every trip in old @trips {
    if known.has(trip.id) {
      trip.id == ride.id or @trips.has(trip) or bears_on(ride, trip)
    }
  }

  claim any trip in @trips { is_entered(ride, trip) and trip.status is :waiting }

  at = @find(ride.id) else @insert(ride.id)
  @trips[at] = Trip(ride.id, Sheet { ..@trips[at].sheet, stops: ride.stops })
  if ride.starting is some(riders) { return @set_starting(at, riders) }

  // A new trip before this one was given the starting riders of a later trip, which it no longer
  // runs into.
  previous = @trips[@before(at) else return].id
  if known.find(previous) is none and known.find(ride.id) is none {
    @set_starting(at, known.riding_through(ride.id))
  }
}

// How many are handed over from the trip before this new one to the trip after it.
fn Survey.riding_through(self, id: TripId) -> Riders {
  at = @trips.find_last_where(trip => trip.id < id) else return 0
  if @after(at) is none { 0 } else { @trips[at].sheet.carried }
}

// Makes a place for a new trip, which has no stops yet.
fn Survey.insert(edit self, id: TripId) -> Size {
  proved require not @has(id)
  claim @trips.size == old @trips.size + 1 and result < @trips.size and @trips[result].id == id
  claim every at, was in old @trips {
    now = @trips[if at < result { at } else { at + 1 }]
    is_intact(was, now)
      and if answers_recount(id, was) { now.status is :recounted } else { now == was }
  }

  claim every trip in @trips { trip.id == id or (old self).has(trip.id) }

  for at in 0..@trips.size { @trips[at].note_new_survey(id) }

  place = @trips.partition_point(trip => trip.id < id)
  var sheet = Sheet { stops: [] }
  if place > 0 and @trips[place - 1].id.runs_into(id) {
    sheet.starting = @trips[place - 1].sheet.carried
  }

  if place < @trips.size and id.runs_into(@trips[place].id) {
    sheet.carried = @trips[place].sheet.starting
  }

  @trips.insert(place, Trip(id, sheet))
  place
}
