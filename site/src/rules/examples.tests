// Short ways for tests to write counts. Each pair is one stop's boardings and then its exits.
import ./sheet { Certainty, Count, Flow, Riders, Sheet, Stop }

pub fn sheet_of(counts: [(Riders, Riders)], starting: Riders = 0, carried: Riders = 0) -> Sheet {
  var stops = List<Stop>()
  for at, (boardings, exits) in counts {
    stops.push(Stop {
      name: "Stop {at + 1}",
      boardings: Count { riders: boardings },
      exits: Count { riders: exits },
    })
  }

  Sheet { starting, stops, carried }
}

pub fn flows_of(counts: [(Int, Int)]) -> List<Flow> {
  counts.map(((boardings, exits)) => Flow { boardings, exits })
}

// Generated counts are small, so that they often tie, run the bus empty or clash with a pin.
pub type Few = Int where 0 <= it <= 4
pub data SmallStop { boardings: (Few, Bool), exits: (Few, Bool), certainty: Certainty }

pub fn small_sheet(stops: [SmallStop], starting: Few, carried: Few) -> Sheet {
  var sheet = sheet_of([], starting: starting, carried: carried)
  for at, stop in stops {
    sheet.stops.push(Stop {
      name: "Stop {at + 1}",
      boardings: Count { riders: stop.boardings.0, is_pinned: stop.boardings.1 },
      exits: Count { riders: stop.exits.0, is_pinned: stop.exits.1 },
      certainty: stop.certainty,
    })
  }

  sheet
}

// A plan of four quotas, which need 7 trips between them.
pub const four_quotas = """
  route,direction,days,from,to,trips
  5,Out,Weekday,06:00,09:00,2
  5,Out,Weekday,09:00,,1
  5,In,,,,1
  9,,Saturday,,,3
  """

// The ways to write a word for a total.
pub type Sum = total | subtotal | grand_total
pub data Spelling { sum: Sum, is_plural: Bool, capitals: [Bool; 12], has_colon: Bool }

pub fn spell(spelling: Spelling) -> Text {
  words = spelling.sum.name.replace("_", " ") + if spelling.is_plural { "s" } else { "" }
  letters = words.chars.list()
  cased = List.filled_by(letters.size, at => {
    if spelling.capitals[at] { "{letters[at]}".upper_ascii() } else { "{letters[at]}" }
  })

  cased.join("") + if spelling.has_colon { ":" } else { "" }
}
