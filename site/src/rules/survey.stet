// All the surveyed trips, and the riders that each hands over to the next.
import json { Json }
import time
import ./repair { repair }
import ./sheet {
  Riders, Sheet, Stop, balances, have_same_numbers_and_names, have_same_numbers_under_any_names,
}
import ./trip {
  Decision, Ends, Trip, TripId, carries_out, changes_only, is_reopened_if_changed, respects_counts,
}

part intake
part intake_terms
part intake_proof
part orders
part older_orders
part removal

pub type Survey { pub readonly trips: List<Trip> }
  // The trips are in order. Comparing only neighbors keeps a saved survey quick to read.
  claim every at in 1..@trips.size { @trips[at - 1].id < @trips[at].id }
  // No rider appears or vanishes between a trip and the one that it runs into.
  claim every at in 1..@trips.size {
    if @trips[at - 1].id.runs_into(@trips[at].id) {
      @trips[at - 1].sheet.carried == @trips[at].sheet.starting
    }
  }
  // Riders are aboard at an end only if that number was given for it, or for the end that it's
  // linked to.
  claim every at in 0..@trips.size { is_start_given(@trips, at) and is_carry_given(@trips, at) }
  // No other method drops a trip, and nor can one that's added later.
  claim every pub method except [remove, remove_sample] {
    every trip in old @trips { @has(trip.id) }
  }
  // No method leaves an order answered by a trip that has gone.
  claim every pub method {
    if (old self).has_its_answers() { @has_its_answers() }
  }

// A linked start is the carried riders of the trip before, so `is_carry_given` covers it. Both
// leave out a bus's two trips at one time, which may have the same riders at an end.
spec fn is_start_given(trips: [Trip], at: Int) -> Bool {
  require 0 <= at < trips.size

  trips[at].sheet.starting == trips[at].given().starting
    or is_at_once_with_previous(trips, at)
    or (at > 0 and trips[at - 1].id.runs_into(trips[at].id))
}

spec fn is_carry_given(trips: [Trip], at: Int) -> Bool {
  require 0 <= at < trips.size

  carried = trips[at].sheet.carried
  is_linked = at + 1 < trips.size and trips[at].id.runs_into(trips[at + 1].id)
  carried == trips[at].given().carried
    or is_at_once_with_previous(trips, at + 1)
    or (is_linked and carried == trips[at + 1].given().starting)
    or (is_linked
      and (is_at_once_with_previous(trips, at) or is_at_once_with_previous(trips, at + 2)))
}

// One bus makes both trips at one time.
spec fn is_at_once(one: TripId, other: TripId) -> Bool {
  one.bus != "" and one.bus == other.bus and one.date == other.date and one.departs == other.departs
}

spec fn is_at_once_with_previous(trips: [Trip], at: Int) -> Bool {
  0 < at < trips.size and is_at_once(trips[at - 1].id, trips[at].id)
}

pub Survey is Json

pub fn Survey.new() -> Survey { Survey { trips: [] } }

// The whole list is in order, and so has no trip twice.
pub proof fn lists_each_trip_once(survey: Survey) {
  claim every later in 0..survey.trips.size {
    every earlier in 0..later {
      survey.trips[earlier].id < survey.trips[later].id
        and survey.trips[earlier].id != survey.trips[later].id
    }
  }
}

// The handover again, in terms of buses and clocks and not of places in the list. Those who stay
// aboard start the bus's next trip, if that leaves within two hours. It leaves out a bus that has
// two trips at either time, since neither of those is the next.
pub proof fn hands_over_to_next_trip(survey: Survey, from: Size, to: Size) {
  require from < survey.trips.size and to < survey.trips.size
  require is_next_on_bus(survey, survey.trips[from].id, survey.trips[to].id)
  claim survey.trips[from].sheet.carried == survey.trips[to].sheet.starting
  claim survey.after(from) == to and survey.before(to) == from

  lists_each_trip_once(survey)
}

spec fn follows_on_bus(first: TripId, next: TripId) -> Bool {
  first.bus != ""
    and (first.date, first.bus) == (next.date, next.bus)
    and first.departs < next.departs <= first.departs + 2 * 60
}

spec fn is_next_on_bus(survey: Survey, first: TripId, next: TripId) -> Bool {
  follows_on_bus(first, next) and every trip in survey.trips {
    id = trip.id
    is_same_bus = (id.date, id.bus) == (first.date, first.bus)
    if is_same_bus and first.departs <= id.departs <= next.departs { id == first or id == next }
  }
}

// Nobody is handed over to another bus or another day, back in time, or more than two hours on.
pub proof fn hands_over_on_one_bus(survey: Survey, from: Size, to: Size) {
  require from < survey.trips.size and to < survey.trips.size
  require survey.after(from) == to or survey.before(to) == from
  claim follows_on_bus(survey.trips[from].id, survey.trips[to].id)
}

spec fn Survey.has(self, id: TripId) -> Bool {
  any trip in @trips { trip.id == id }
}

pub fn Survey.find(self, id: TripId) -> Size? {
  claim every at, trip in @trips { (trip.id == id) == (result == at) }

  proof lists_each_trip_once(self)  // So the first match is the only one.
  @trips.find_where(trip => trip.id == id)
}

pub fn Survey.sample_size(self) -> Int { @trips.count(trip => trip.is_sample) }

pub fn Survey.mark_as_sample(edit self) {
  for at in 0..@trips.size { @trips[at].mark_as_sample() }
}

// The trip that hands its riders over to this one.
pub fn Survey.before(self, at: Size) -> Size? {
  if at > 0 and @trips[at - 1].id.runs_into(@trips[at].id) { at - 1 } else { none }
}

// The trip that this one hands its riders over to.
pub fn Survey.after(self, at: Size) -> Size? {
  if at + 1 < @trips.size and @trips[at].id.runs_into(@trips[at + 1].id) { at + 1 } else { none }
}

// Whether the bus makes another trip at the same time as this one.
pub fn Survey.has_double(self, at: Size) -> Bool {
  require at < @trips.size
  claim result == any other, trip in @trips { other != at and is_at_once(trip.id, @trips[at].id) }

  proof lists_each_trip_once(self)  // So such trips are next to each other.
  leaves_with_previous(@trips, at) or leaves_with_previous(@trips, at + 1)
}

// The trip at `at` and the one before it are on one bus at one time.
fn leaves_with_previous(trips: [Trip], at: Size) -> Bool {
  if not (0 < at < trips.size) { return false }
  (first, next) = (trips[at - 1].id, trips[at].id)
  not first.bus.is_empty()
    and first.bus == next.bus
    and first.date == next.date
    and first.departs == next.departs
}

pub fn Survey.decide(edit self, at: Size, decision: Decision) {
  spec before = old @trips[at]
  claim respects_counts(before, decision, @trips[at])
  claim carries_out(before, decision, @trips[at])

  // What's accepted is the repair that was proposed.
  claim if before.status is :waiting and @trips[at].status is :accepted(flows) {
    if repair(before.sheet) returns proposed { proposed == flows }
  }

  claim @trips.size == old @trips.size
  claim every other, trip in old @trips { other == at or @trips[other] == trip }

  @trips[at].decide(decision)
}

// `riders` stay on after the trip at `from`, and start the one at `to`. Nothing else changes,
// except that an accepted trip goes back to the queue if its number does.
spec fn hands_over(before: Survey, after: Survey, from: Size?, to: Size?, riders: Riders) -> Bool {
  after.trips.size == before.trips.size and every at, was in before.trips {
    now = after.trips[at]
    changes_only(was, now, [:ends, :given, :status])
      and now.sheet.carried == (if from == at { riders } else { was.sheet.carried })
      and now.sheet.starting == (if to == at { riders } else { was.sheet.starting })
      and is_reopened_if_changed(was, now)
  }
}

// Sets how many stay aboard after a trip, which is also how many the bus's next trip starts with.
pub fn Survey.set_carried(edit self, at: Size, riders: Riders) {
  claim hands_over(old self, self, at, old @after(at), riders)
  claim every place, was in old @trips {
    given = was.given()
    @trips[place].given() == if place == at { Ends { ..given, carried: riders } } else { given }
  }

  if @after(at) is some(next) { @trips[next].set_ends(riders, @trips[next].sheet.carried) }
  @trips[at].set_ends(@trips[at].sheet.starting, riders)
  @trips[at].note_given(Ends { ..@trips[at].given(), carried: riders })
}

pub fn Survey.set_starting(edit self, at: Size, riders: Riders) {
  claim hands_over(old self, self, old @before(at), at, riders)
  claim every place, was in old @trips {
    given = was.given()
    @trips[place].given() == if place == at { Ends { ..given, starting: riders } } else { given }
  }

  if @before(at) is some(previous) {
    @trips[previous].set_ends(@trips[previous].sheet.starting, riders)
  }

  @trips[at].set_ends(riders, @trips[at].sheet.carried)
  @trips[at].note_own_start(riders)
}
