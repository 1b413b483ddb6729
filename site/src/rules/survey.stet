// All the surveyed trips, and the riders that each hands over to the next.
import ./sheet { Riders }
import ./trip { Decision, Trip, TripId }

pub type Survey { pub readonly trips: List<Trip> }
  // No rider appears or vanishes between one trip and the next on the same bus.
  claim every at in 1..@trips.size {
    if @trips[at - 1].id.runs_into(@trips[at].id) {
      @trips[at - 1].sheet.carried == @trips[at].sheet.starting
    }
  }

pub fn Survey.new() -> Survey { Survey { trips: [] } }

pub fn Survey.find(self, id: TripId) -> Size? { @trips.find_where(trip => trip.id == id) }

// The trip that hands its riders over to this one.
pub fn Survey.before(self, at: Size) -> Size? {
  if at > 0 and @trips[at - 1].id.runs_into(@trips[at].id) { at - 1 } else { none }
}

// The trip that this one hands its riders over to.
pub fn Survey.after(self, at: Size) -> Size? {
  if at + 1 < @trips.size and @trips[at].id.runs_into(@trips[at + 1].id) { at + 1 } else { none }
}

// Every trip is still there, with the same counts and pins.
spec fn keeps_counts(before: Survey, after: Survey) -> Bool {
  after.trips.size == before.trips.size and every at in 0..before.trips.size {
    after.trips[at].sheet.stops == before.trips[at].sheet.stops
  }
}

pub fn Survey.decide(edit self, at: Size, decision: Decision) {
  claim every other, trip in old @trips { other == at or @trips[other] == trip }

  @trips[at].decide(decision)
}

// Sets how many stay aboard after a trip, which is also how many the bus's next trip starts with.
pub fn Survey.set_carried(edit self, at: Size, riders: Riders) {
  claim @trips[at].sheet.carried == riders and keeps_counts(old self, self)

  if @after(at) is some(next) { @trips[next].set_ends(riders, @trips[next].sheet.carried) }
  @trips[at].set_ends(@trips[at].sheet.starting, riders)
}

pub fn Survey.set_starting(edit self, at: Size, riders: Riders) {
  claim @trips[at].sheet.starting == riders and keeps_counts(old self, self)

  if @before(at) is some(previous) { return @set_carried(previous, riders) }
  @trips[at].set_ends(riders, @trips[at].sheet.carried)
}
