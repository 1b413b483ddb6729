// What a surveyor counted on one trip, and what it means for those counts to balance.
import json { Json }

// No bus holds a thousand people, so a larger number is a slip of the keyboard.
pub const max_riders = 999

pub type Riders = Int where 0 <= it <= max_riders, "Enter a whole number from 0 to 999."

// `doubt` says how readily a repair changes a stop's counts, compared with another stop's.
pub table Certainty | label: Str | doubt: Int {
  sure              | "Sure"     | 1
  fair              | "Fair"     | 5
  guess             | "Guess"    | 30
}

pub type Side = boardings | exits

pub data Count { riders: Riders, is_pinned: Bool = false }
pub data Stop { name: Text, boardings: Count, exits: Count, certainty: Certainty = :fair }

// `starting` riders were aboard before the first stop, and `carried` ones stay on after the last.
pub data Sheet { starting: Riders = 0, stops: List<Stop>, carried: Riders = 0 }

// How many got on and off at one stop, either as counted or as repaired.
pub data Flow { boardings: Int, exits: Int }

pub Sheet is Json
pub Flow is Json

pub fn Count.allows(self, riders: Int) -> Bool {
  if @is_pinned { riders == @riders } else { riders >= 0 }
}

pub fn Stop.count(self, side: Side) -> Count {
  if side is :boardings { @boardings } else { @exits }
}

pub fn Stop.toggle_pin(edit self, side: Side) {
  edit count = if side is :boardings { @boardings } else { @exits }
  count.is_pinned = not count.is_pinned
}

pub fn Flow.riders(self, side: Side) -> Int {
  if side is :boardings { @boardings } else { @exits }
}

pub fn Sheet.counted(self) -> List<Flow> {
  claim result.size == @stops.size and every at, stop in @stops {
    result[at].boardings == stop.boardings.riders and result[at].exits == stop.exits.riders
  }

  @stops.map(stop => Flow { boardings: stop.boardings.riders, exits: stop.exits.riders })
}

pub fn Sheet.has_pins(self) -> Bool {
  @stops.any(stop => stop.boardings.is_pinned or stop.exits.is_pinned)
}

// This and the next leave out pins and certainties, since the supervisor may have changed those
// since.
pub spec fn have_same_numbers_under_any_names(stops: [Stop], others: [Stop]) -> Bool {
  stops.size == others.size and every at, stop in stops {
    stop.boardings.riders == others[at].boardings.riders
      and stop.exits.riders == others[at].exits.riders
  }
}

pub spec fn have_same_numbers_and_names(stops: [Stop], others: [Stop]) -> Bool {
  stops.size == others.size and every at, stop in stops {
    stop.name == others[at].name
      and stop.boardings.riders == others[at].boardings.riders
      and stop.exits.riders == others[at].exits.riders
  }
}

pub fn Sheet.has_same_numbers_and_names(self, stops: [Stop]) -> Bool {
  claim result == have_same_numbers_and_names(@stops, stops)

  @stops.map(as_counted) == stops.map(as_counted)
}

pub fn Sheet.has_same_numbers_under_any_names(self, stops: [Stop]) -> Bool {
  claim result == have_same_numbers_under_any_names(@stops, stops)

  @counted() == Sheet { stops }.counted()
}

pub fn as_counted(stop: Stop) -> (Text, Riders, Riders) {
  (stop.name, stop.boardings.riders, stop.exits.riders)
}

pub fn total(flows: [Flow], side: Side) -> Int { flows.sum(flow => flow.riders(side)) }

// How many riders were counted on and never off. It's negative if too many got off.
pub fn Sheet.gap(self) -> Int {
  @stops.sum(stop => stop.boardings.riders - stop.exits.riders) + @starting - @carried
}

// How many are aboard once the bus has served this many stops.
pub spec fn aboard(sheet: Sheet, flows: [Flow], served: Int) -> Int {
  require 0 <= served <= flows.size

  sheet.starting
    + flows[..served].sum(flow => flow.boardings)
    - flows[..served].sum(flow => flow.exits)
}

// The rules for an accepted trip. Riders get off before others get on, so the load is at its lowest
// between the two, and that's where it mustn't be below zero.
pub spec fn balances(sheet: Sheet, flows: [Flow]) -> Bool {
  flows.size == sheet.stops.size
    and (every i in 0..flows.size { is_allowed(sheet.stops[i], flows[i]) })
    and (every i in 0..flows.size { aboard(sheet, flows, i) - flows[i].exits >= 0 })
    and aboard(sheet, flows, flows.size) == sheet.carried
}

// No counts at all could keep the pins and balance.
pub spec fn is_beyond_repair(sheet: Sheet) -> Bool {
  every flows: List<Flow> { not balances(sheet, flows) }
}

// No count is negative, and a pinned one is as it was counted.
pub spec fn is_allowed(stop: Stop, flow: Flow) -> Bool {
  flow.boardings >= 0
    and flow.exits >= 0
    and (if stop.boardings.is_pinned { flow.boardings == stop.boardings.riders })
    and (if stop.exits.is_pinned { flow.exits == stop.exits.riders })
}

pub fn Sheet.is_balanced_by(self, flows: [Flow]) -> Bool {
  claim result == balances(self, flows)

  if flows.size != @stops.size { return false }
  var load: Int = @starting
  for at, flow in flows {
    stop = @stops[at]
    if not stop.boardings.allows(flow.boardings) or not stop.exits.allows(flow.exits) {
      return false
    }

    if flow.exits > load { return false }
    load += flow.boardings - flow.exits
  }

  load == @carried
}
