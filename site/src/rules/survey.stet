// All the surveyed trips, and the riders that each hands over to the next.
import json { Json }
import ./repair { repair }
import ./sheet { Riders, Sheet, Stop, balances, have_same_counts }
import ./trip { Decision, Trip, TripId, carries_out, respects_counts }

pub type Survey { pub readonly trips: List<Trip> }
  // The trips are in order. Comparing only neighbors keeps a saved survey quick to read.
  claim every at in 1..@trips.size { @trips[at - 1].id < @trips[at].id }
  // No rider appears or vanishes between one trip and the next on the same bus.
  claim every at in 1..@trips.size {
    if @trips[at - 1].id.runs_into(@trips[at].id) {
      @trips[at - 1].sheet.carried == @trips[at].sheet.starting
    }
  }
  // No change drops a trip, even one that's written later.
  claim every pub method {
    every trip in old @trips { @has(trip.id) }
  }

pub Survey is Json

pub fn Survey.new() -> Survey { Survey { trips: [] } }

// The whole list is in order, and so has no trip twice.
pub proof fn lists_each_trip_once(survey: Survey) {
  claim every later in 0..survey.trips.size {
    every earlier in 0..later {
      survey.trips[earlier].id < survey.trips[later].id
        and survey.trips[earlier].id != survey.trips[later].id
    }
  }
}

// The handover again, in terms of buses and clocks and not of places in the list. Those who stay
// aboard start the bus's next trip, if that leaves within two hours. It leaves out a bus that has
// two trips at either time, since neither of those is the next.
pub proof fn hands_over_to_next_trip(survey: Survey, from: Size, to: Size) {
  require from < survey.trips.size and to < survey.trips.size
  require is_next_on_bus(survey, survey.trips[from].id, survey.trips[to].id)
  claim survey.trips[from].sheet.carried == survey.trips[to].sheet.starting
  claim survey.after(from) == to and survey.before(to) == from

  lists_each_trip_once(survey)
}

spec fn follows_on_bus(first: TripId, next: TripId) -> Bool {
  first.bus != ""
    and (first.date, first.bus) == (next.date, next.bus)
    and first.departs < next.departs <= first.departs + 2 * 60
}

spec fn is_next_on_bus(survey: Survey, first: TripId, next: TripId) -> Bool {
  follows_on_bus(first, next) and every trip in survey.trips {
    id = trip.id
    is_same_bus = (id.date, id.bus) == (first.date, first.bus)
    if is_same_bus and first.departs <= id.departs <= next.departs { id == first or id == next }
  }
}

// Nobody is handed over to another bus or another day, back in time, or more than two hours on.
pub proof fn hands_over_on_one_bus(survey: Survey, from: Size, to: Size) {
  require from < survey.trips.size and to < survey.trips.size
  require survey.after(from) == to or survey.before(to) == from
  claim follows_on_bus(survey.trips[from].id, survey.trips[to].id)
}

pub fn Survey.find(self, id: TripId) -> Size? {
  claim every at, trip in @trips { (trip.id == id) == (result == at) }

  proof lists_each_trip_once(self)
  @trips.find_where(trip => trip.id == id)
}

// The trip that hands its riders over to this one.
pub fn Survey.before(self, at: Size) -> Size? {
  if at > 0 and @trips[at - 1].id.runs_into(@trips[at].id) { at - 1 } else { none }
}

// The trip that this one hands its riders over to.
pub fn Survey.after(self, at: Size) -> Size? {
  if at + 1 < @trips.size and @trips[at].id.runs_into(@trips[at + 1].id) { at + 1 } else { none }
}

pub fn Survey.decide(edit self, at: Size, decision: Decision) {
  spec before = old @trips[at]
  claim respects_counts(before, decision, @trips[at])
  claim carries_out(before, decision, @trips[at])

  // What's accepted is the repair that was proposed.
  claim if before.status is :waiting and @trips[at].status is :accepted(flows) {
    if repair(before.sheet) returns proposed { proposed == flows }
  }

  claim @trips.size == old @trips.size
  claim every other, trip in old @trips { other == at or @trips[other] == trip }

  @trips[at].decide(decision)
}

// `riders` stay on after the trip at `from`, and start the one at `to`. Nothing else changes,
// except that an accepted trip goes back to the queue if its number does.
spec fn hands_over(before: Survey, after: Survey, from: Size?, to: Size?, riders: Riders) -> Bool {
  after.trips.size == before.trips.size and every at, was in before.trips {
    now = after.trips[at]
    is_reopened = was.status is :accepted(_) and now.sheet != was.sheet
    now.id == was.id
      and now.sheet.stops == was.sheet.stops
      and now.sheet.carried == (if from == at { riders } else { was.sheet.carried })
      and now.sheet.starting == (if to == at { riders } else { was.sheet.starting })
      and if is_reopened { now.status is :waiting } else { now.status == was.status }
  }
}

// Sets how many stay aboard after a trip, which is also how many the bus's next trip starts with.
pub fn Survey.set_carried(edit self, at: Size, riders: Riders) {
  claim hands_over(old self, self, at, old @after(at), riders)

  if @after(at) is some(next) { @trips[next].set_ends(riders, @trips[next].sheet.carried) }
  @trips[at].set_ends(@trips[at].sheet.starting, riders)
}

pub fn Survey.set_starting(edit self, at: Size, riders: Riders) {
  claim hands_over(old self, self, old @before(at), at, riders)

  if @before(at) is some(previous) { return @set_carried(previous, riders) }
  @trips[at].set_ends(riders, @trips[at].sheet.carried)
}

// One trip's counts as they were pasted. `starting` is none if they didn't say.
pub data Ride { id: TripId, starting: Riders? = none, stops: List<Stop> }

// A ride is `held` back if it would overwrite counts that have been accepted or pinned.
pub type Outcome = added | replaced | unchanged | held

// The supervisor has vouched for these counts, and hasn't asked for new ones.
spec fn is_trusted(trip: Trip) -> Bool {
  is_pinned = any stop in trip.sheet.stops { stop.boardings.is_pinned or stop.exits.is_pinned }
  trip.status is :accepted(_) or (trip.status is :waiting and is_pinned)
}

// The same counts, pins and certainties. It's not accepted now unless it was, with the same repair.
spec fn is_intact(was: Trip, now: Trip) -> Bool {
  now.id == was.id
    and now.sheet.stops == was.sheet.stops
    and now.sheet.starting == was.sheet.starting
    and match (was.status, now.status) {
      (:accepted(_), :waiting) | (:recount, :recounted) => true
      else => now.status == was.status
    }
}

spec fn Survey.has(self, id: TripId) -> Bool {
  any trip in @trips { trip.id == id }
}

spec fn Survey.keeps(self, was: Trip) -> Bool {
  any now in @trips { is_intact(was, now) }
}

spec fn lists(rides: [Ride], id: TripId) -> Bool {
  any ride in rides { ride.id == id }
}

// The ride says how many stayed aboard after this trip, or it's the recount that was ordered.
spec fn bears_on(ride: Ride, trip: Trip) -> Bool {
  (trip.id.runs_into(ride.id) and ride.starting is not none) or answers_recount(ride.id, trip)
}

spec fn answers_recount(id: TripId, trip: Trip) -> Bool {
  trip.status is :recount and TripId { ..id, date: trip.id.date, bus: trip.id.bus } == trip.id
}

// No two rides give different counts for one trip.
pub spec fn are_distinct(rides: [Ride]) -> Bool {
  every one in rides {
    every other in rides { one.id != other.id or one == other }
  }
}

spec fn is_due(survey: Survey, ride: Ride, outcome: Outcome) -> Bool {
  (outcome is :added) == (not survey.has(ride.id)) and every trip in survey.trips {
    if trip.id == ride.id {
      is_repeat = have_same_counts(trip.sheet.stops, ride.stops)
      (outcome is :unchanged) == is_repeat
        and (outcome is :held) == (is_trusted(trip) and not is_repeat)
    }
  }
}

spec fn is_entered(ride: Ride, trip: Trip) -> Bool {
  trip.id == ride.id
    and trip.sheet.stops == ride.stops
    and (ride.starting is none or ride.starting == trip.sheet.starting)
}

// It's accepted as it was counted if that balances, and is in the queue if not.
spec fn is_sorted_out(trip: Trip) -> Bool {
  counted = trip.sheet.counted()
  if balances(trip.sheet, counted) {
    trip.status == :accepted(counted)
  } else {
    trip.status is :waiting
  }
}

// Adds the rides, and accepts those that balance as they were counted.
pub fn Survey.add_all(edit self, rides: [Ride]) -> List<Outcome> {
  // No trip is dropped, left out or made up.
  claim every id: TripId { @has(id) == ((old self).has(id) or lists(rides, id)) }

  // A trip is never overwritten if it's trusted, or if the paste doesn't list it.
  claim every trip in old @trips {
    if is_trusted(trip) or not lists(rides, trip.id) { @keeps(trip) }
  }

  // Nor does anything else about it change, unless one of the rides has a bearing on it.
  claim every trip in old @trips {
    if is_trusted(trip) or not lists(rides, trip.id) {
      @trips.has(trip) or any ride in rides { bears_on(ride, trip) }
    }
  }

  // What's reported of each ride is what happened to it.
  claim result.size == rides.size
  claim every number, ride in rides { is_due((old self), ride, result[number]) }
  claim if are_distinct(rides) {
    every number, ride in rides {
      if result[number] is :added | :replaced {
        any trip in @trips { is_entered(ride, trip) and is_sorted_out(trip) }
      } else {
        every trip in old @trips {
          if trip.id == ride.id { @keeps(trip) }
        }
      }
    }
  }

  // Each ride is judged before any goes in, since one can send an accepted trip back to the queue.
  outcomes = rides.map(ride => @outcome(ride))

  // They go in by the clock, or starting riders could be taken from a trip that isn't the one
  // before.
  taken = rides.filter(ride => @outcome(ride) is :added | :replaced).sorted_by(ride => ride.id)
  for done, ride in taken {
    invariant every id: TripId { @has(id) == ((old self).has(id) or lists(taken[..done], id)) }
    invariant every trip in old @trips { lists(taken, trip.id) or @keeps(trip) }
    invariant every trip in old @trips {
      lists(taken, trip.id) or @trips.has(trip) or any other in rides { bears_on(other, trip) }
    }

    invariant if are_distinct(rides) {
      every entered in taken[..done] {
        any trip in @trips { is_entered(entered, trip) and trip.status is :waiting }
      }
    }

    @put(ride)
  }

  // This waits until they're all in, since one trip's starting riders are another's carried ones.
  for done, ride in taken {
    invariant every id: TripId { @has(id) == ((old self).has(id) or lists(taken, id)) }
    invariant every trip in old @trips { lists(taken, trip.id) or @keeps(trip) }
    invariant every trip in old @trips {
      lists(taken, trip.id) or @trips.has(trip) or any other in rides { bears_on(other, trip) }
    }

    invariant if are_distinct(rides) {
      every number, entered in taken {
        any trip in @trips {
          is_entered(entered, trip)
            and (is_sorted_out(trip) or (number >= done and trip.status is :waiting))
        }
      }
    }

    @accept_if_balanced(ride.id)
  }

  outcomes
}

fn Survey.outcome(self, ride: Ride) -> Outcome {
  claim is_due(self, ride, result)

  known = @trips[@find(ride.id) else return :added]
  if known.sheet.has_counts_of(ride.stops) { return :unchanged }
  match known.status {
    :accepted(_) => :held
    :waiting if known.sheet.has_pins() => :held
    else => :replaced
  }
}

fn Survey.accept_if_balanced(edit self, id: TripId) {
  claim @trips.size == old @trips.size
  claim every place, was in old @trips {
    @trips[place].id == was.id
      and @trips[place].sheet == was.sheet
      and (was.id == id or @trips[place] == was)
  }

  claim every place, was in old @trips {
    if was.id == id and (was.status is :waiting or is_sorted_out(was)) {
      is_sorted_out(@trips[place])
    }
  }

  at = @find(id) else panic("the ride has just been added")
  sheet = @trips[at].sheet
  if sheet.is_balanced_by(sheet.counted()) { @decide(at, :accept) }
}

fn Survey.put(edit self, ride: Ride) {
  claim every id: TripId { @has(id) == ((old self).has(id) or id == ride.id) }
  claim every trip in old @trips { trip.id == ride.id or @keeps(trip) }
  claim every trip in old @trips {
    trip.id == ride.id or @trips.has(trip) or bears_on(ride, trip)
  }

  claim any trip in @trips { is_entered(ride, trip) and trip.status is :waiting }

  at = @find(ride.id) else @insert(ride.id)
  @trips[at] = Trip(ride.id, Sheet { ..@trips[at].sheet, stops: ride.stops })
  if ride.starting is some(riders) { @set_starting(at, riders) }
}

// Makes a place for a new trip, which has no stops yet.
fn Survey.insert(edit self, id: TripId) -> Size {
  proved require not @has(id)
  claim @trips.size == old @trips.size + 1 and result < @trips.size and @trips[result].id == id
  claim every at, was in old @trips {
    now = @trips[if at < result { at } else { at + 1 }]
    is_intact(was, now)
      and if answers_recount(id, was) { now.status is :recounted } else { now == was }
  }

  claim every trip in @trips { trip.id == id or (old self).has(trip.id) }

  for at in 0..@trips.size { @trips[at].note_new_survey(id) }

  place = @trips.partition_point(trip => trip.id < id)
  var sheet = Sheet { stops: [] }
  if place > 0 and @trips[place - 1].id.runs_into(id) {
    sheet.starting = @trips[place - 1].sheet.carried
  }

  if place < @trips.size and id.runs_into(@trips[place].id) {
    sheet.carried = @trips[place].sheet.starting
  }

  @trips.insert(place, Trip(id, sheet))
  place
}
