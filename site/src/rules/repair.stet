// The repair that the page proposes, which is the one that strays least from what was counted.
//
// Changing a count costs the square of the change, times a weight that's low for a doubtful or busy
// stop. The square is what spreads a repair over several stops, in place of piling it on one.
import ./reach { any_repair }
import ./sheet { Count, Flow, Sheet, Side, Stop, balances, is_beyond_repair }

pub fn repair(sheet: Sheet) -> List<Flow>? {
  claim if result is some(flows) { balances(sheet, flows) }
  claim (result is none) == is_beyond_repair(sheet)

  // Counts that already balance are left alone.
  claim if balances(sheet, sheet.counted()) { result == sheet.counted() }

  counted = sheet.counted()
  if sheet.is_balanced_by(counted) { return counted }

  first = try any_repair(sheet)
  best = improve(sheet, first)

  // The search isn't proved, so its answer has to pass the check that is.
  if sheet.is_balanced_by(best) { best } else { first }
}

// The 4 is there because a surveyor can miss someone even at a stop that seemed empty.
fn weight(stop: Stop, side: Side) -> Int {
  1_000_000 / (stop.certainty.doubt * (stop.count(side).riders + 4))
}

// One count during the search. `sign` is what each of its riders does to the load.
data Entry { count: Count, weight: Int, sign: Int, riders: Int }

// The extra cost if this count adds `extra` more to the load, or none if it can't.
fn Entry.cost_of(self, extra: Int) -> Int? {
  riders = @riders + @sign * extra
  if not @count.allows(riders) { return none }
  (before, after) = (@riders - @count.riders, riders - @count.riders)
  @weight * (after * after - before * before)
}

// A change to the load from one entry to a later one, which keeps the trip balanced.
data Move { from: Size, to: Size, cost: Int }

// The cheapest stretch of the trip over which to carry `extra` more riders.
fn cheapest_move(entries: [Entry], starting: Int, extra: Int) -> Move? {
  var cheapest: Move? = none, opening: Move? = none, load = starting
  for at, entry in entries {
    if opening is some(begun) and entry.cost_of(-extra) is some(closing) {
      cheapest = cheaper(cheapest, Move { from: begun.from, to: at, cost: begun.cost + closing })
    }

    load += entry.sign * entry.riders
    if load + extra < 0 {
      opening = none
    } else if entry.cost_of(extra) is some(cost) {
      opening = cheaper(opening, Move { from: at, to: at, cost })
    }
  }

  cheapest
}

fn cheaper(known: Move?, found: Move) -> Move {
  if known is some(move) and move.cost <= found.cost { move } else { found }
}

// Makes moves until none lowers the cost. The cost is convex, so no other repair is cheaper by
// then. Large moves come first, or a count that's out by hundreds would take hundreds of passes.
fn improve(sheet: Sheet, flows: [Flow]) -> List<Flow> {
  var entries = entries_of(sheet, flows)
  for size in [256, 64, 16, 4, 1] {
    loop {
      moves = [size, -size].filter_map(extra => {
        cheapest_move(entries, sheet.starting, extra).map(move => (move, extra))
      })

      (move, extra) = moves.min_by(choice => choice.0.cost) else break
      if move.cost >= 0 { break }
      entries[move.from].riders += entries[move.from].sign * extra
      entries[move.to].riders -= entries[move.to].sign * extra
    }
  }

  List.filled_by(flows.size, at => Flow {
    exits: entries[2 * at].riders,
    boardings: entries[2 * at + 1].riders,
  })
}

// The counts in the order that they happen, so each stop's exits come before its boardings.
fn entries_of(sheet: Sheet, flows: [Flow]) -> List<Entry> {
  var entries = List<Entry>()
  for at, stop in sheet.stops {
    for (side, sign) in [(Side.exits, -1), (Side.boardings, 1)] {
      entries.push(Entry {
        count: stop.count(side),
        weight: weight(stop, side),
        sign,
        riders: flows[at].riders(side),
      })
    }
  }

  entries
}
