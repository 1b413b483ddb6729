// Adds pasted trips to a survey, without overwriting the supervisor's work.
//
// The rules of a paste are the claims on `add_all`, in the words of intake_terms.stet. Every other
// claim, invariant and step here only carries their proof, in the words of intake_proof.stet.
part of survey

// One trip's counts as they were pasted. `starting` is none if they didn't say.
pub data Ride { id: TripId, starting: Riders? = none, stops: List<Stop> }

// A ride is `held` back if it would overwrite counts that have been accepted or pinned. One that's
// `renamed` has the trip's own numbers, so only its stops' names are taken.
pub type Outcome = added | replaced | renamed | unchanged | held

// The survey that a paste makes, and the outcome of each of its rides.
pub data Intake { survey: Survey, outcomes: List<Outcome> }

pub fn Survey.with_paste(take self, rides: [Ride]) -> Intake {
  outcomes = @add_all(rides)
  Intake { survey: self, outcomes }
}

// Adds the rides, and accepts those that balance as they were counted.
pub fn Survey.add_all(edit self, rides: [Ride]) -> List<Outcome> {
  // No trip is dropped, left out or made up.
  claim every id: TripId { @has(id) == ((old self).has(id) or lists(rides, id)) }

  // Each ride gets the outcome that it's due, so a trusted trip is always skipped.
  claim result.size == rides.size
  claim every number, ride in rides { is_due(old self, ride, result[number]) }

  // A trip that's added or replaced has the pasted counts, and is accepted just if they balance.
  claim every number, ride in rides {
    if are_distinct(rides) and result[number] is :added | :replaced {
      any trip in @trips { is_entered(ride, trip) and is_sorted_out(trip) }
    }
  }

  // One that's renamed takes only the names.
  claim every number, ride in rides {
    if are_distinct(rides) and result[number] is :renamed {
      every was in old @trips {
        was.id != ride.id or any now in @trips { is_renamed(was, now, ride) }
      }
    }
  }

  // Any other is never overwritten, and changes only if a ride has a bearing on it.
  claim every trip in old @trips {
    if is_skipped(trip.id, rides, result) { @keeps(trip) and @leaves_alone(old self, trip, rides) }
  }

  // Just the new trips that could be its recount answer an order, unless its counts are replaced.
  claim every trip in old @trips {
    is_replaced(trip.id, rides, result) or @notes_answers(old self, trip, rides)
  }

  // Numbers that she rejected don't come back.
  claim if are_distinct(rides) {
    every trip in old @trips { @keeps_rejected(trip) }
  }

  // No number is made up or forgotten, and each new trip has the right riders at its ends.
  claim every trip in old @trips { @remembers(trip, rides) }
  claim @fits_in(rides.filter(ride => (old self).find(ride.id) is none))

  // Each ride is judged before any goes in, since one can send an accepted trip back to the queue.
  outcomes = rides.map(ride => @outcome(ride))
  added = rides.filter(ride => @find(ride.id) is none)
  renamed = rides.filter(ride => @outcome(ride) is :renamed)

  // They go in by the clock, or starting riders could be taken from a trip that isn't the one
  // before.
  taken = rides.filter(ride => @outcome(ride) is :added | :replaced).sorted_by(ride => ride.id)

  prove every number, ride in rides { taken.has(ride) == (outcomes[number] is :added | :replaced) }
  prove every ride in taken { rides.has(ride) }
  prove every trip in old @trips {
    lists(taken, trip.id) == is_replaced(trip.id, rides, outcomes)
  }

  prove every trip in old @trips {
    if is_skipped(trip.id, rides, outcomes) {
      not lists(taken, trip.id) and not lists(renamed, trip.id)
    }
  }

  @rename_all(renamed)
  spec named = self
  @enter_all(taken, added)
  prove every ride in renamed {
    every at, was in old @trips {
      if are_distinct(rides) and was.id == ride.id {
        @keeps(named.trips[at]) and any now in @trips { is_renamed(was, now, ride) }
      }
    }
  }

  outcomes
}

fn Survey.outcome(self, ride: Ride) -> Outcome {
  claim is_due(self, ride, result)

  known = @trips[@find(ride.id) else return :added]
  if known.sheet.has_same_numbers_and_names(ride.stops) { return :unchanged }
  match known.status {
    :accepted(_) => :held
    :waiting if known.sheet.has_pins() => :held
    _ if known.sheet.has_same_numbers_under_any_names(ride.stops) => :renamed
    else => :replaced
  }
}

fn Survey.rename_all(edit self, rides: [Ride]) {
  claim @has_renamed(old self, rides)

  for at in 0..@trips.size {
    edit trip = @trips[at]
    if rides.first_where(ride => ride.id == trip.id) is some(ride) { trip.rename_stops(ride.stops) }
  }
}

// `added` has those of the rides that are new, and the others replace a trip's counts.
fn Survey.enter_all(edit self, rides: [Ride], added: [Ride]) {
  proved require every ride in added { rides.has(ride) and not @has(ride.id) }
  proved require every ride in rides { @has(ride.id) or added.has(ride) }
  claim @has_taken(old self, rides, rides, added)
  claim if are_distinct(rides) { @has_entered(rides, rides.size) }

  for done, ride in rides {
    invariant @has_taken(old self, rides[..done], rides, added)
    invariant if are_distinct(rides) { @has_queued(rides[..done]) }

    spec before = self
    @put(ride, added)
    prove every trip in old @trips {
      lists(rides, trip.id) or @notes_answers(old self, trip, rides[..done + 1])
    } by {
      if not lists(rides, trip.id) { notes_one_more(old self, before, self, trip, rides, done) }
    }
  }

  // This waits until they're all in, since one trip's starting riders are another's carried ones.
  for done, ride in rides {
    invariant @has_taken(old self, rides, rides, added)
    invariant if are_distinct(rides) { @has_entered(rides, done) }

    @accept_if_balanced(ride.id)
  }
}

// `added` has all of the paste's new trips.
fn Survey.put(edit self, ride: Ride, added: [Ride]) {
  proved require added.has(ride) or (@has(ride.id) and not lists(added, ride.id))
  claim @has_put(old self, ride, added)
  claim every trip in old @trips { trip.id == ride.id or @notes_answers(old self, trip, [ride]) }
  claim if (old self).fits_in(added) { @fits_in(added) }
  claim if (old self).has_its_answers() { @has_its_answers() }

  if @find(ride.id) is some(at) { return @replace(at, ride) }
  @answer_orders(ride.id)
  spec noted = self
  prove if (old self).has_its_answers() {
    every trip in @trips {
      every id in trip.answers { (id == ride.id or @has(id)) and may_stand_in(id, trip.id) }
    }
  }

  place = @insert(ride, added)
  prove every at, trip in @trips {
    if at != place {
      was = noted.trips[if at < place { at } else { at - 1 }]
      trip.id == was.id and trip.answers == was.answers
    }
  }
}

fn Survey.replace(edit self, at: Size, ride: Ride) {
  @trips[at].replace_stops(ride.stops)
  if ride.starting is some(riders) { @set_starting(at, riders) }
}

// Each neighbor's end is set just once, since an accepted trip is reopened by any change.
fn Survey.insert(edit self, ride: Ride, added: [Ride]) -> Size {
  proved require not @has(ride.id) and added.has(ride)
  claim @has_inserted(old self, result, ride, added)
  claim if (old self).fits_in(added) { @fits_in(added) }

  place = @trips.partition_point(trip => trip.id < ride.id)

  // A trip that leaves with one of its neighbors parts nothing, but a later one in the paste may.
  is_parting = 0 < place < @trips.size
    and added.any(other => is_between(@trips[place - 1].id, other.id, @trips[place].id))
  var trip = Trip(ride.id, Sheet { starting: ride.starting else 0, stops: ride.stops })
  if ride.starting is some(riders) { trip.note_own_start(riders) }
  if place > 0 {
    edit previous = @trips[place - 1]
    is_linked = previous.id.runs_into(ride.id)

    // A new trip before this one has taken the next one's starting riders, and doesn't hand them
    // on.
    goes_back = is_parting or (is_linked and added.any(other => other.id == previous.id))
    var riders = if goes_back { previous.given().carried } else { previous.sheet.carried }
    if is_linked {
      riders = ride.starting else riders
      trip.set_ends(riders, 0)
    }

    previous.set_ends(previous.sheet.starting, riders)
  }

  if place < @trips.size {
    edit next = @trips[place]
    if is_parting { next.set_ends(next.given().starting, next.sheet.carried) }
    if ride.id.runs_into(next.id) { trip.set_ends(trip.sheet.starting, next.sheet.starting) }
  }

  @trips.insert(place, trip)
  prove if (old self).fits_in(added) { is_right_link(@trips, place, added) }
  prove is_right_link(@trips, place + 1, added)
  prove every at in 0..place {
    if is_right_link(old @trips, at, added) { is_right_link(@trips, at, added) }
  }

  place
}

// The trip departs between two linked ones, and not at the same time as either.
fn is_between(first: TripId, id: TripId, next: TripId) -> Bool {
  first.runs_into(next) and first.runs_into(id) and id.runs_into(next)
}

fn Survey.accept_if_balanced(edit self, id: TripId) {
  claim @has_sorted_out(old self, id)

  at = @find(id) else panic("the ride has just been added")
  sheet = @trips[at].sheet
  if sheet.is_balanced_by(sheet.counted()) { @decide(at, :accept) }
}
