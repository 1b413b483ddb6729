import ./examples { flows_of, sheet_of, small_sheet, Few, SmallStop }
import ./sheet { Riders }

test "counts that balance are left alone" {
  sheet = sheet_of([(5, 0), (2, 3), (0, 4)])
  expect repair(sheet) == sheet.counted()
}

test "a repair is spread over the least certain stops" {
  var sheet = sheet_of([(20, 0), (0, 6), (0, 6), (0, 6)])
  sheet.stops[1].certainty = :guess
  sheet.stops[3].certainty = :guess
  expect repair(sheet) == flows_of([(20, 0), (0, 7), (0, 6), (0, 7)])
}

test "a pin sends its share of the repair elsewhere" {
  var sheet = sheet_of([(10, 0), (0, 4), (0, 5)])
  sheet.stops[1].certainty = :guess
  expect repair(sheet) == flows_of([(10, 0), (0, 5), (0, 5)])

  sheet.stops[1].exits.is_pinned = true
  expect repair(sheet) == flows_of([(9, 0), (0, 4), (0, 5)])
}

test "a dip below zero is repaired even when the totals agree" {
  sheet = sheet_of([(1, 0), (0, 2), (4, 0), (0, 3)])
  expect repair(sheet) == flows_of([(1, 0), (0, 1), (3, 0), (0, 3)])
}

test "a long trip of the largest counts is repaired evenly" {
  var counts = List.filled(200, (Riders(999), Riders(0)))
  counts.push((0, 999))
  flows = repair(sheet_of(counts)) else panic("nothing is pinned")
  expect flows[..200].all(flow => (flow.boardings - flows[0].boardings).abs() <= 1)
}

fn cost(stop: Stop, flow: Flow) -> Int {
  Side.all.sum(side => weight(stop, side) * (flow.riders(side) - stop.count(side).riders).pow(2))
}

// A slow model, which tries every pair of counts at each stop for every load that can get there.
fn least_cost(sheet: Sheet) -> Int? {
  limit = sheet.starting + sheet.carried + sheet.counted().sum(flow => flow.boardings + flow.exits)
  var costs = Map<Int, Int>()
  costs[sheet.starting] = 0
  for stop in sheet.stops {
    var next = Map<Int, Int>()
    for load, so_far in costs {
      for exits in 0..=load {
        for boardings in 0..=limit - (load - exits) {
          if stop.exits.is_pinned and exits != stop.exits.riders { continue }
          if stop.boardings.is_pinned and boardings != stop.boardings.riders { continue }
          total = so_far + cost(stop, Flow { boardings, exits })
          leaving = load - exits + boardings
          next[leaving] = min(total, next.get(leaving) else total)
        }
      }
    }

    costs = next
  }

  costs.get(sheet.carried)
}

test "no repair is cheaper than the one proposed" (
  stops: [SmallStop; 5],
  starting: Few,
  carried: Few,
) {
  sheet = small_sheet(stops, starting, carried)
  found =
    repair(sheet).map(flows => List.filled_by(5, at => cost(sheet.stops[at], flows[at])).sum())
  expect found == least_cost(sheet)
}
