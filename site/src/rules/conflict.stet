// Why a trip's pins make a repair impossible, in terms that a supervisor can act on.
import ./sheet { Sheet, Side }

// Each of these is a stretch of the trip in which no count that could close the gap is free.
pub type Stretch =
  | too_few_by(stop: Size)
  | too_few_to_carry
  | too_many_from(stop: Size)
  | too_many_from_start

// Over the stretch, `pins` have `entering` riders come aboard and `leaving` riders leave it.
pub data Conflict { stretch: Stretch, entering: Int, leaving: Int, pins: List<(Size, Side)> }

pub fn find_conflict(sheet: Sheet) -> Conflict? {
  if find_shortfall(sheet) is some(shortfall) { shortfall } else { find_surplus(sheet) }
}

// Until the first boardings that aren't pinned, a repair has nowhere to add riders.
fn find_shortfall(sheet: Sheet) -> Conflict? {
  var entering: Int = sheet.starting, leaving = 0, pins = List<(Size, Side)>()
  for at, stop in sheet.stops {
    if stop.exits.is_pinned and stop.exits.riders > 0 {
      leaving += stop.exits.riders
      pins.push((at, :exits))
    }

    if leaving > entering {
      return Conflict { stretch: :too_few_by(at), entering, leaving, pins }
    }

    if not stop.boardings.is_pinned { return none }
    entering += stop.boardings.riders
    pins.push((at, :boardings))
  }

  leaving += sheet.carried
  if leaving <= entering { return none }
  Conflict { stretch: :too_few_to_carry, entering, leaving, pins }
}

// After the last exits that aren't pinned, a repair has nowhere to let riders off.
fn find_surplus(sheet: Sheet) -> Conflict? {
  var entering = 0, leaving: Int = sheet.carried, pins = List<(Size, Side)>()
  for at, stop in reverse sheet.stops {
    if stop.boardings.is_pinned and stop.boardings.riders > 0 {
      entering += stop.boardings.riders
      pins.push((at, :boardings))
    }

    if entering > leaving {
      return Conflict { stretch: :too_many_from(at), entering, leaving, pins }
    }

    if not stop.exits.is_pinned { return none }
    leaving += stop.exits.riders
    pins.push((at, :exits))
  }

  entering += sheet.starting
  if entering <= leaving { return none }
  Conflict { stretch: :too_many_from_start, entering, leaving, pins }
}
