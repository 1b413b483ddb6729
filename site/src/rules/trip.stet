// A surveyed trip, and what the supervisor has decided about it.
import json { Json }
import time
import ./repair { repair }
import ./sheet { Certainty, Flow, Riders, Sheet, Side, Stop, balances, is_beyond_repair }

// Minutes after midnight. A timetable's day runs past midnight, to times such as 25:10.
pub type Departure = Int where 0 <= it < 48 * 60

// After this many minutes, a bus is taken to have made other trips that nobody surveyed.
const longest_trip = 120

// What tells one trip from another. The order of the fields keeps each bus's trips together.
pub data TripId {
  date: Text = "",
  bus: Text = "",
  departs: Departure,
  route: Text,
  direction: Text = "",
}

pub TripId is Ordered

// Whether those who stay aboard at the end of this trip are the starting riders of `next`.
pub fn TripId.runs_into(self, next: TripId) -> Bool {
  not @bus.is_empty()
    and @bus == next.bus
    and @date == next.date
    and 0 < next.departs - @departs <= longest_trip
}

// Only dates written as YYYY-MM-DD are compared, since 1/5/2027 could be in January or in May.
fn TripId.is_dated_before(self, other: TripId) -> Bool {
  time.Date.parse(@date) is some(own)
    and time.Date.parse(other.date) is some(theirs)
    and own < theirs
}

pub fn clock_time(minutes: Departure) -> Text {
  "{(minutes / 60).zero_pad(2)}:{(minutes % 60).zero_pad(2)}"
}

pub fn TripId.time(self) -> Text { clock_time(@departs) }

// A trip is `recounted` once it has been surveyed again on another day or another bus.
pub type Status = waiting | accepted(List<Flow>) | recount | recounted

// How many are aboard before a trip's first stop, and after its last.
pub data Ends { starting: Riders, carried: Riders }

pub type Trip {
  pub readonly id: TripId,
  pub readonly sheet: Sheet,
  pub readonly status: Status,
  // The numbers that were given for this trip, kept while its sheet has another trip's instead.
  set_aside: Ends? = none,
  // Its starting riders were given as 0, and not just left blank.
  is_start_zero: Bool = false,
  // The trips that came in after its recount was ordered, and answer that.
  pub readonly answers: List<TripId> = [],
  // Its counts are made up.
  pub readonly is_sample: Bool = false,
}
  claim if @status is :accepted(flows) { balances(@sheet, flows) }
  claim @answers.is_empty() or @status is :recounted

pub Trip is Json

pub fn Trip.new(take id: TripId, take sheet: Sheet) -> Trip { Trip { id, sheet, status: :waiting } }

// The numbers that were last pasted or typed for this trip itself, with 0 where none was.
pub fn Trip.given(self) -> Ends {
  @set_aside else Ends { starting: @sheet.starting, carried: @sheet.carried }
}

pub fn Trip.note_given(edit self, given: Ends) {
  is_shown = given.starting == @sheet.starting and given.carried == @sheet.carried
  @set_aside = if is_shown { none } else { given }
}

// The starting riders that were last pasted or typed for this trip itself, if any were.
pub fn Trip.own_start(self) -> Riders? {
  riders = @given().starting
  if riders > 0 or @is_start_zero { riders } else { none }
}

pub fn Trip.note_own_start(edit self, riders: Riders) {
  @note_given(Ends { ..@given(), starting: riders })
  @is_start_zero = riders == 0
}

// What can change about a trip. `ends` are the riders that its sheet shows, and `given` are the
// numbers that were pasted or typed for those.
pub spec type Aspect = stops | ends | given | status | answers

// The rest of the trip is as it was. This is the one list of a trip's fields that claims go by, so
// a new field belongs here.
pub spec fn changes_only(was: Trip, now: Trip, aspects: [Aspect]) -> Bool {
  has_same_ends =
    now.sheet.starting == was.sheet.starting and now.sheet.carried == was.sheet.carried
  has_same_given = now.given() == was.given() and now.own_start() == was.own_start()
  now.id == was.id
    and now.is_sample == was.is_sample
    and (aspects.has(:stops) or now.sheet.stops == was.sheet.stops)
    and (aspects.has(:ends) or has_same_ends)
    and (aspects.has(:given) or has_same_given)
    and (aspects.has(:status) or now.status == was.status)
    and (aspects.has(:answers) or now.answers == was.answers)
}

// An accepted trip goes back to the queue if its sheet changes, and any other keeps its status.
pub spec fn is_reopened_if_changed(was: Trip, now: Trip) -> Bool {
  is_reopened = was.status is :accepted(_) and now.sheet != was.sheet
  if is_reopened { now.status is :waiting } else { now.status == was.status }
}

pub type Decision =
  | accept
  | order_recount
  | reopen
  | toggle_pin(stop: Size, side: Side)
  | set_certainty(stop: Size, certainty: Certainty)

// What the surveyor wrote down is never overwritten, and only toggling a pin can lift it.
pub spec fn respects_counts(before: Trip, decision: Decision, after: Trip) -> Bool {
  changes_only(before, after, [:stops, :status, :answers])
    and after.sheet.stops.size == before.sheet.stops.size
    and every at, was in before.sheet.stops {
      now = after.sheet.stops[at]
      now.name == was.name
        and now.boardings.riders == was.boardings.riders
        and now.exits.riders == was.exits.riders
        and (now.boardings == was.boardings or decision == :toggle_pin(at, :boardings))
        and (now.exits == was.exits or decision == :toggle_pin(at, :exits))
        and (now.certainty == was.certainty or decision == :set_certainty(at, now.certainty))
    }
}

// Each decision does what it says. A trip that has left the queue has to be reopened before
// anything else is decided about it, and one in the queue is only refused if nothing could balance
// it.
pub spec fn carries_out(before: Trip, decision: Decision, after: Trip) -> Bool {
  (was, now) = (before.sheet.stops, after.sheet.stops)
  match decision {
    :reopen => after.status is :waiting
    _ if before.status is not :waiting => after == before
    :accept => after.status is :accepted(_) or (after == before and is_beyond_repair(before.sheet))
    :order_recount => after.status is :recount
    :toggle_pin(at, side) => after.status is :waiting
      and at < was.size == now.size
      and now[at].count(side).is_pinned != was[at].count(side).is_pinned
    :set_certainty(at, certainty) =>
      after.status is :waiting and at < now.size and now[at].certainty == certainty
  }
}

pub fn Trip.decide(edit self, decision: Decision) {
  claim respects_counts(old self, decision, self)
  claim carries_out(old self, decision, self)

  if @status is not :waiting and decision is not :reopen { return }
  match decision {
    :accept => if repair(@sheet) is some(flows) { @status = :accepted(flows) }
    :order_recount => @status = :recount
    :reopen => @reopen()
    :toggle_pin(stop, side) => @sheet.stops[stop].toggle_pin(side)
    :set_certainty(stop, certainty) => @sheet.stops[stop].certainty = certainty
  }
}

fn Trip.reopen(edit self) {
  @status = :waiting
  @answers = []
}

// Surveying the same departure on another day, or on another bus, answers an order for a recount,
// unless that day is known to be earlier.
pub fn TripId.could_recount(self, ordered: TripId) -> Bool {
  is_same_departure =
    @route == ordered.route and @direction == ordered.direction and @departs == ordered.departs
  is_same_departure and not @is_dated_before(ordered)
}

// It was saved as recounted before the page kept track of answers. See older_orders.stet.
pub fn Trip.has_untracked_order(self) -> Bool { @status is :recounted and @answers.is_empty() }

// `added` has just come in, and is kept as an answer if it could be the recount that was ordered.
pub fn Trip.note_if_answer(edit self, added: TripId) {
  is_ordered = @status is :recount | :recounted
  if is_ordered and not @has_untracked_order() and added.could_recount(@id) {
    @status = :recounted
    @answers.push(added)
  }
}

// The recount is owed again if no other answer is left.
pub fn Trip.lose_answer(edit self, removed: TripId) {
  claim every id: TripId {
    @answers.has(id) == ((old @answers).has(id) and id != removed)
  }

  claim @answers.is_empty() == (old @answers).all(id => id == removed)
  claim self == Trip { ..old self, answers: @answers, status: @status }
  claim @status == if @answers.is_empty() { :recount } else { old @status }

  @answers.retain(id => id != removed)
  if @answers.is_empty() { @status = :recount }
}

pub fn Trip.owe_untracked_order(edit self) {
  require @has_untracked_order()

  @status = :recount
}

pub fn Trip.replace_stops(edit self, stops: [Stop]) {
  @reopen()
  @sheet.stops = stops
  @is_sample = false
}

pub fn Trip.mark_as_sample(edit self) { @is_sample = true }

// Takes just the names from `stops`.
pub fn Trip.rename_stops(edit self, stops: [Stop]) {
  require stops.size == @sheet.stops.size
  claim self == Trip { ..old self, sheet: Sheet { ..old @sheet, stops: @sheet.stops } }
  claim @sheet.stops.size == stops.size and every at, stop in old @sheet.stops {
    @sheet.stops[at] == Stop { ..stop, name: stops[at].name }
  }

  for at, stop in stops { @sheet.stops[at].name = stop.name }
}

// An accepted trip goes back to the queue if these change, since it no longer balances. They don't
// count as given, since they may be a neighbor's.
pub fn Trip.set_ends(edit self, starting: Riders, carried: Riders) {
  if starting == @sheet.starting and carried == @sheet.carried { return }
  if @status is :accepted(_) { @status = :waiting }
  given = @given()
  @sheet.starting = starting
  @sheet.carried = carried
  @note_given(given)
}

// A repair adds or removes `changed` of the `counted` boardings and exits.
pub data Correction { changed: Int, counted: Int }

// A trip that needs more repair than this wasn't counted well enough to plan a route by.
pub const heavy_percent = 10

pub spec fn riders_counted(sheet: Sheet) -> Int {
  sheet.stops.sum(stop => stop.boardings.riders + stop.exits.riders)
}

pub spec fn riders_changed(sheet: Sheet, flows: [Flow]) -> Int {
  range_list(0, sheet.stops.size).sum(at => change_at(sheet, flows, at))
}

spec fn change_at(sheet: Sheet, flows: [Flow], at: Int) -> Int {
  (some(stop), some(flow)) = (sheet.stops.get(at), flows.get(at)) else return 0
  (flow.boardings - stop.boardings.riders).abs() + (flow.exits - stop.exits.riders).abs()
}

pub fn Correction.of(sheet: Sheet, flows: [Flow]) -> Correction {
  claim result.changed == riders_changed(sheet, flows) and result.counted == riders_counted(sheet)

  var correction = Correction { changed: 0, counted: 0 }
  for at, stop in sheet.stops {
    for side in Side.all {
      correction.changed += (flows[at].riders(side) - stop.count(side).riders).abs()
      correction.counted += stop.count(side).riders
    }
  }

  correction
}

// It's rounded up, so that only an untouched trip shows 0%, and a heavy repair never shows 10%.
pub fn Correction.percent(self) -> Int { (100 * @changed).ceil_div(max(@counted, 1)) }

pub fn Correction.is_heavy(self) -> Bool { @percent() > heavy_percent }

// The brief's rules again, as a planner who adds up the columns would check them.
pub proof fn accepted_trips_add_up(trip: Trip, flows: List<Flow>) {
  require trip.status == :accepted(flows)
  claim trip.sheet.starting + flows.sum(flow => flow.boardings)
    == flows.sum(flow => flow.exits) + trip.sheet.carried
  claim every served in 0..=flows.size {
    flows[..served].sum(flow => flow.exits)
      <= trip.sheet.starting + flows[..served].sum(flow => flow.boardings)
  }
}
