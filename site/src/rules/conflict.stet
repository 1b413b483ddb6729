// Why a trip's pins make a repair impossible, in terms that a supervisor can act on.
import ./reach { fewest_aboard, most_aboard, starts_too_empty, starts_too_full }
import ./repair { repair }
import ./sheet { Flow, Sheet, Side, aboard, balances, is_beyond_repair }

// Each of these is a stretch of the trip in which no count that could close the gap is free.
pub type Stretch =
  | too_few_by(stop: Size)
  | too_few_to_carry
  | too_many_from(stop: Size)
  | too_many_from_start

// Over the stretch, `pins` have `entering` riders come aboard and `leaving` riders leave it.
pub data Conflict { stretch: Stretch, entering: Int, leaving: Int, pins: List<(Size, Side)> }

// The same trip with these pins kept, whatever has become of its other counts and pins.
spec fn keeps_pins(sheet: Sheet, other: Sheet, pins: [(Size, Side)]) -> Bool {
  (other.starting, other.stops.size, other.carried)
      == (sheet.starting, sheet.stops.size, sheet.carried)
    and every (at, side) in pins {
      at < sheet.stops.size and other.stops[at].count(side) == sheet.stops[at].count(side)
    }
}

spec fn are_pinned(sheet: Sheet, pins: [(Size, Side)]) -> Bool {
  every (at, side) in pins {
    at < sheet.stops.size and sheet.stops[at].count(side).is_pinned
  }
}

// These counts are pinned, and there's no repair for as long as they are.
spec fn are_to_blame(sheet: Sheet, pins: [(Size, Side)]) -> Bool {
  are_pinned(sheet, pins) and every other: Sheet {
    if keeps_pins(sheet, other, pins) { is_beyond_repair(other) }
  }
}

// No repair that keeps these pins brings more than `most` riders to this stop.
spec fn limit_load(sheet: Sheet, pins: [(Size, Side)], at: Int, most: Int) -> Bool {
  require 0 <= at <= sheet.stops.size

  every other: Sheet {
    every flows: List<Flow> {
      if keeps_pins(sheet, other, pins) and balances(other, flows) {
        aboard(other, flows, at) <= most
      }
    }
  }
}

// The page asks for both, and always gets just one.
pub proof fn repair_or_conflict(sheet: Sheet) {
  claim if repair(sheet) returns repaired and find_conflict(sheet) returns conflict {
    (conflict is not none) == (repaired is none)
      and (conflict is not none) == is_beyond_repair(sheet)
  }
}

pub fn find_conflict(sheet: Sheet) -> Conflict? {
  claim if result is some(conflict) {
    is_beyond_repair(sheet) and are_to_blame(sheet, conflict.pins)
  }

  claim if result is none { not starts_too_empty(sheet) and not starts_too_full(sheet) }

  // The page says to unpin a count that's marked, so there has to be one.
  claim if result is some(conflict) and sheet.stops.size > 0 { conflict.pins.size > 0 }

  if find_shortfall(sheet) is some(shortfall) { shortfall } else { find_surplus(sheet) }
}

// Until the first boardings that aren't pinned, a repair has nowhere to add riders.
fn find_shortfall(sheet: Sheet) -> Conflict? {
  claim if result is some(conflict) {
    are_to_blame(sheet, conflict.pins)
  } else {
    not starts_too_empty(sheet)
  }

  var entering: Int = sheet.starting, leaving = 0, pins = List<(Size, Side)>()
  for at, stop in sheet.stops {
    invariant are_pinned(sheet, pins) and limit_load(sheet, pins, at, entering - leaving)
    invariant if starts_too_empty(sheet) { entering - leaving < fewest_aboard(sheet, at) }

    if stop.exits.is_pinned and stop.exits.riders > 0 {
      leaving += stop.exits.riders
      pins.push((at, :exits))
    }

    if leaving > entering {
      return Conflict { stretch: :too_few_by(at), entering, leaving, pins }
    }

    if not stop.boardings.is_pinned { return none }
    entering += stop.boardings.riders
    pins.push((at, :boardings))
  }

  leaving += sheet.carried
  if leaving <= entering { return none }
  Conflict { stretch: :too_few_to_carry, entering, leaving, pins }
}

// After the last exits that aren't pinned, a repair has nowhere to let riders off.
fn find_surplus(sheet: Sheet) -> Conflict? {
  claim if result is some(conflict) {
    are_to_blame(sheet, conflict.pins)
  } else {
    not starts_too_full(sheet)
  }

  var entering = 0, leaving: Int = sheet.carried, pins = List<(Size, Side)>()
  for at, stop in reverse sheet.stops {
    invariant are_pinned(sheet, pins) and limit_load(sheet, pins, at, leaving - entering)
    invariant most_aboard(sheet, at) == leaving - entering
    invariant pins.size > 0 or (at == sheet.stops.size and entering == 0)

    if stop.boardings.is_pinned and stop.boardings.riders > 0 {
      entering += stop.boardings.riders
      pins.push((at, :boardings))
    }

    if entering > leaving {
      return Conflict { stretch: :too_many_from(at), entering, leaving, pins }
    }

    if not stop.exits.is_pinned {
      proof has_no_limit(sheet, at)
      return none
    }

    leaving += stop.exits.riders
    pins.push((at, :exits))
  }

  entering += sheet.starting
  if entering <= leaving { return none }
  Conflict { stretch: :too_many_from_start, entering, leaving, pins }
}

// If any number of riders can get off at this stop, any number can start the trip.
proof fn has_no_limit(sheet: Sheet, at: Int) {
  require 0 <= at <= sheet.stops.size and most_aboard(sheet, at) is none
  claim most_aboard(sheet, 0) is none

  if at > 0 { has_no_limit(sheet, at - 1) }
}
