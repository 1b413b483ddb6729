// Whether the pins leave any way to balance a trip, and one such way if they do.
//
// Working back from the last stop, each stop has a range of loads that the bus can arrive with and
// still end with the right number aboard. A repair exists if the first range has the starting
// riders.
import ./sheet { Flow, Sheet, Stop, aboard, balances, is_allowed, is_beyond_repair }

// `most` is none if there's no upper limit. The range is empty if `most` is below `least`.
data Loads { least: Int, most: Int? } where least >= 0

fn Loads.has(self, load: Int) -> Bool { @least <= load <= (@most else load) }

spec fn is_among(load: Int, loads: Loads) -> Bool { loads.least <= load <= (loads.most else load) }

// How one stop's range follows from the next one's, in arithmetic that can't overflow.
spec fn leads_to(arriving: Loads, stop: Stop, leaving: Loads) -> Bool {
  boarding = if stop.boardings.is_pinned { stop.boardings.riders } else { 0 }
  least = if stop.boardings.is_pinned { max(leaving.least - boarding, 0) } else { 0 }
  if not is_among(max(boarding, leaving.least), leaving) { return arriving.most == -1 }
  if not stop.exits.is_pinned { return arriving.least == least and arriving.most is none }
  arriving.least == least + stop.exits.riders and match (arriving.most, leaving.most) {
    (some(before), some(after)) => before == after - boarding + stop.exits.riders
    (none, none) => true
    else => false
  }
}

// The loads that a bus can bring to this stop, if it has to leave with one of `leaving`.
fn arriving_loads(stop: Stop, leaving: Loads) -> Loads {
  claim leads_to(result, stop, leaving)

  // From `least` to `most` riders can sit through the stop, after some get off and before any get
  // on.
  boardings = stop.boardings
  least = if boardings.is_pinned { max(leaving.least - boardings.riders, 0) } else { 0 }
  most = leaving.most.map(load => if boardings.is_pinned { load - boardings.riders } else { load })
  if not leaving.has(leaving.least) or (most else 0) < 0 { return Loads { least: 0, most: -1 } }
  if not stop.exits.is_pinned { return Loads { least, most: none } }
  Loads { least: least + stop.exits.riders, most: most.map(load => load + stop.exits.riders) }
}

spec fn are_workable(sheet: Sheet, loads: [Loads]) -> Bool {
  loads.size == sheet.stops.size + 1
    and loads[sheet.stops.size] == Loads { least: sheet.carried, most: sheet.carried }
    and every i in 0..sheet.stops.size { leads_to(loads[i], sheet.stops[i], loads[i + 1]) }
}

// The range for each stop, and then the one for the end of the trip.
fn workable_loads(sheet: Sheet) -> List<Loads> {
  claim are_workable(sheet, result)

  var loads = List.filled(sheet.stops.size + 1, Loads { least: sheet.carried, most: sheet.carried })
  for at in reverse 0..sheet.stops.size {
    loads[at] = arriving_loads(sheet.stops[at], loads[at + 1])
  }

  loads
}

// Serves a stop as it was counted, or as near to that as leaves the bus with one of `leaving`.
fn serve(stop: Stop, load: Int, leaving: Loads) -> Flow {
  proved require any arriving: Loads {
    leads_to(arriving, stop, leaving) and is_among(load, arriving)
  }

  claim is_allowed(stop, result) and result.exits <= load
  claim is_among(load - result.exits + result.boardings, leaving)

  var exits = min(stop.exits.riders, load), boardings: Int = stop.boardings.riders
  if stop.boardings.is_pinned { exits = min(exits, load + boardings - leaving.least) }
  if leaving.most is some(most) {
    room = if stop.boardings.is_pinned { most - boardings } else { most }
    exits = max(exits, load - room)
    boardings = min(boardings, most - (load - exits))
  }

  Flow { boardings: max(boardings, leaving.least - (load - exits)), exits }
}

// The fewest riders that the bus can bring to this stop, to have enough for the pins from there on.
pub spec fn fewest_aboard(sheet: Sheet, at: Int) -> Int {
  require 0 <= at <= sheet.stops.size
  claim result >= 0
  decreases sheet.stops.size - at

  stop = sheet.stops.get(at) else return sheet.carried
  exits = if stop.exits.is_pinned { stop.exits.riders } else { 0 }
  if not stop.boardings.is_pinned { return exits }
  exits + max(fewest_aboard(sheet, at + 1) - stop.boardings.riders, 0)
}

// The most that it can bring. It's none if there's no limit, and -1 if even an empty bus won't do.
pub spec fn most_aboard(sheet: Sheet, at: Int) -> Int? {
  require 0 <= at <= sheet.stops.size
  decreases sheet.stops.size - at

  stop = sheet.stops.get(at) else return sheet.carried
  boardings = if stop.boardings.is_pinned { stop.boardings.riders } else { 0 }
  room = (try most_aboard(sheet, at + 1)) - boardings
  if room < 0 { return -1 }
  if stop.exits.is_pinned { room + stop.exits.riders } else { none }
}

pub spec fn starts_too_empty(sheet: Sheet) -> Bool { sheet.starting < fewest_aboard(sheet, 0) }

pub spec fn starts_too_full(sheet: Sheet) -> Bool {
  most_aboard(sheet, 0) is some(most) and sheet.starting > most
}

// A repair that puts off each change for as long as it can, so it's valid but seldom a likely one.
pub fn any_repair(sheet: Sheet) -> List<Flow>? {
  claim if result is some(flows) { balances(sheet, flows) }
  claim (result is none) == is_beyond_repair(sheet)
  claim (result is none) == (starts_too_empty(sheet) or starts_too_full(sheet))

  loads = workable_loads(sheet)
  proof has_both_limits(sheet, loads, 0)
  if not loads[0].has(sheet.starting) {
    prove every flows: List<Flow> { not balances(sheet, flows) } by {
      stays_in_range(sheet, loads, flows, 0)
    }

    return none
  }

  var repaired = List<Flow>(), load: Int = sheet.starting
  for at, stop in sheet.stops {
    invariant load == aboard(sheet, repaired, at) and is_among(load, loads[at])

    flow = serve(stop, load, loads[at + 1])
    load += flow.boardings - flow.exits
    repaired.push(flow)
  }

  repaired
}

// Every repair keeps the load within the ranges, so no repair is missed by looking only there.
proof fn stays_in_range(sheet: Sheet, loads: [Loads], flows: [Flow], at: Int) {
  require are_workable(sheet, loads) and 0 <= at <= sheet.stops.size
  claim if balances(sheet, flows) { is_among(aboard(sheet, flows, at), loads[at]) }
  decreases sheet.stops.size - at

  if at < sheet.stops.size { stays_in_range(sheet, loads, flows, at + 1) }
}

// The two ends of a range can be worked out apart, which is how a conflict is looked for.
proof fn has_both_limits(sheet: Sheet, loads: [Loads], at: Int) {
  require are_workable(sheet, loads) and 0 <= at <= sheet.stops.size
  claim loads[at].most == most_aboard(sheet, at)
  claim if loads[at].most != -1 {
    loads[at].least == fewest_aboard(sheet, at) and is_among(loads[at].least, loads[at])
  }

  decreases sheet.stops.size - at

  if at < sheet.stops.size { has_both_limits(sheet, loads, at + 1) }
}
