import ./examples { flows_of, sheet_of, small_sheet, Few, SmallStop }
import ./sheet { Certainty, Riders }

test "counts that balance are left alone" {
  sheet = sheet_of([(5, 0), (2, 3), (0, 4)])
  expect repair(sheet) == sheet.counted()
}

test "a repair is spread over the least certain stops" {
  var sheet = sheet_of([(20, 0), (0, 6), (0, 6), (0, 6)])
  sheet.stops[1].certainty = :guess
  sheet.stops[3].certainty = :guess
  expect repair(sheet) == flows_of([(20, 0), (0, 7), (0, 6), (0, 7)])
}

test "a pin sends its share of the repair elsewhere" {
  var sheet = sheet_of([(10, 0), (0, 4), (0, 5)])
  sheet.stops[1].certainty = :guess
  expect repair(sheet) == flows_of([(10, 0), (0, 5), (0, 5)])

  sheet.stops[1].exits.is_pinned = true
  expect repair(sheet) == flows_of([(9, 0), (0, 4), (0, 5)])
}

test "a dip below zero is repaired even when the totals agree" {
  sheet = sheet_of([(1, 0), (0, 2), (4, 0), (0, 3)])
  expect repair(sheet) == flows_of([(1, 0), (0, 1), (3, 0), (0, 3)])
}

test "a long trip of the largest counts is repaired evenly" {
  var counts = List.filled(200, (Riders(999), Riders(0)))
  counts.push((0, 999))
  flows = repair(sheet_of(counts)) else panic("nothing is pinned")
  expect flows[..200].all(flow => (flow.boardings - flows[0].boardings).abs() <= 1)
}

// The weights are written out again, so that a slip in the search's own isn't in the model too.
fn cost(stop: Stop, flow: Flow) -> Int {
  doubt = match stop.certainty {
    :sure => 1
    :fair => 5
    :guess => 30
  }

  counts = [(stop.boardings.riders, flow.boardings), (stop.exits.riders, flow.exits)]
  counts.sum(
    ((counted, repaired)) => 1_000_000 / (doubt * (counted + 4)) * (repaired - counted).pow(2)
  )
}

fn total_cost(sheet: Sheet, flows: [Flow]) -> Int {
  List.filled_by(flows.size, at => cost(sheet.stops[at], flows[at])).sum()
}

test "a change costs 5 times less at a fair stop, 30 at a guess, and less for a large count" {
  var stop = copy sheet_of([(6, 96)]).stops[0]
  for (certainty, small, large) in [
    (Certainty.sure, 100_000, 10_000),
    (:fair, 20_000, 2000),
    (:guess, 3333, 333),
  ] {
    stop.certainty = certainty
    expect (weight(stop, :boardings), weight(stop, :exits)) == (small, large)
  }
}

// A slow model, which tries every pair of counts at each stop for every load that can get there.
fn least_cost(sheet: Sheet) -> Int? {
  limit = sheet.starting + sheet.carried + sheet.counted().sum(flow => flow.boardings + flow.exits)
  var costs = Map<Int, Int>()
  costs[sheet.starting] = 0
  for stop in sheet.stops {
    var next = Map<Int, Int>()
    for load, so_far in costs {
      for exits in 0..=load {
        for boardings in 0..=limit - (load - exits) {
          if stop.exits.is_pinned and exits != stop.exits.riders { continue }
          if stop.boardings.is_pinned and boardings != stop.boardings.riders { continue }
          total = so_far + cost(stop, Flow { boardings, exits })
          leaving = load - exits + boardings
          next[leaving] = min(total, next.get(leaving) else total)
        }
      }
    }

    costs = next
  }

  costs.get(sheet.carried)
}

test "no repair is cheaper than the one proposed" (
  stops: [SmallStop; 5],
  starting: Few,
  carried: Few,
) {
  sheet = small_sheet(stops, starting, carried)
  expect repair(sheet).map(flows => total_cost(sheet, flows)) == least_cost(sheet)
}

// Every way to change one count by one rider.
fn nudged(flows: [Flow]) -> List<List<Flow>> {
  var found = List<List<Flow>>()
  for at, flow in flows {
    for (on, off) in [(1, 0), (-1, 0), (0, 1), (0, -1)] {
      var other: List<Flow> = copy flows
      other[at] = Flow { boardings: flow.boardings + on, exits: flow.exits + off }
      found.push(other)
    }
  }

  found
}

// The model is too slow for counts that need the search's large moves. If one of those went wrong,
// the cruder repair would stand in without a word.
test "with large counts, no repair that's a rider away is cheaper" (
  stops: [SmallStop; 5],
  starting: Few,
  carried: Few,
) {
  scale = each(7, 40, 249)
  var sheet = small_sheet(stops, starting, carried)
  (sheet.starting, sheet.carried) = (starting * scale, carried * scale)
  for edit stop in sheet.stops {
    stop.boardings.riders *= scale
    stop.exits.riders *= scale
  }

  flows = repair(sheet) else return
  for other in nudged(flows).flat_map(once => nudged(once)) {
    if sheet.is_balanced_by(other) { expect total_cost(sheet, other) >= total_cost(sheet, flows) }
  }
}
