// The three lists that trips are sorted into, and what's wrong with a trip as it was counted.
import ./sheet { Flow, Riders, Sheet, balances }
import ./survey { Survey }
import ./trip { Status }

pub table Tray | label: Str {
  waiting      | "To review"
  recount      | "Recount"
  accepted     | "Accepted"
}

pub table tray_for(status: Status) -> Tray {
  :waiting               => :waiting
  :recount or :recounted => :recount
  :accepted(_)           => :accepted
}

// The positions in the survey of this tray's trips.
pub fn Tray.places(self, survey: Survey) -> List<Size> {
  claim every at, trip in survey.trips { result.has(at) == (tray_for(trip.status) == self) }
  claim every at in result { at < survey.trips.size }
  claim every row in 1..result.size { result[row - 1] < result[row] }

  var places = List<Size>()
  for at, trip in survey.trips {
    if tray_for(trip.status) == self { places.push(at) }
  }

  places
}

// At one stop, `through` riders stay in their seats, and `leaving` are aboard as the bus pulls
// away.
pub data Load { through: Int, leaving: Int }

pub fn loads(starting: Int, flows: [Flow]) -> List<Load> {
  claim result.size == flows.size and every at, load in result {
    exits = flows[..at + 1].sum(flow => flow.exits)
    load.through == starting + flows[..at].sum(flow => flow.boardings) - exits
      and load.leaving == load.through + flows[at].boardings
  }

  var found = List<Load>(), aboard = starting
  for flow in flows {
    through = aboard - flow.exits
    aboard = through + flow.boardings
    found.push(Load { through, leaving: aboard })
  }

  found
}

pub type Fault = extra_on(Int) | extra_off(Int) | below_zero(stop: Text)

pub fn find_fault(sheet: Sheet) -> Fault? {
  claim (result is none) == balances(sheet, sheet.counted())

  gap = sheet.gap()
  if gap > 0 { return :extra_on(gap) }
  if gap < 0 { return :extra_off(-gap) }
  at = try loads(sheet.starting, sheet.counted()).find_where(load => load.through < 0)
  :below_zero(sheet.stops[at].name)
}

// If a trip ends with riders left over, and the bus's next trip is short of some, they probably
// stayed aboard. This is how many to carry over, counting any that already are.
pub fn likely_carried(survey: Survey, at: Size) -> Riders? {
  sheet = survey.trips[at].sheet
  next = survey.trips[try survey.after(at)].sheet
  unexplained = min(sheet.gap(), -next.gap())
  if unexplained > 0 { Riders.of(sheet.carried + unexplained) } else { none }
}
