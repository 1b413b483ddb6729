// Short ways for tests to write counts. Each pair is one stop's boardings and then its exits.
import ./sheet { Count, Flow, Riders, Sheet, Stop }

pub fn sheet_of(counts: [(Riders, Riders)], starting: Riders = 0, carried: Riders = 0) -> Sheet {
  var stops = List<Stop>()
  for at, (boardings, exits) in counts {
    stops.push(Stop {
      name: "Stop {at + 1}",
      boardings: Count { riders: boardings },
      exits: Count { riders: exits },
    })
  }

  Sheet { starting, stops, carried }
}

pub fn flows_of(counts: [(Int, Int)]) -> List<Flow> {
  counts.map(((boardings, exits)) => Flow { boardings, exits })
}
