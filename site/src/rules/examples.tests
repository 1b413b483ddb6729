// Short ways for tests to write counts, pastes and surveys.
import ./sheet { Certainty, Count, Flow, Riders, Sheet, Stop }
import ./survey { Listing, Survey }
import ./trip { TripId }

// Each pair is one stop's boardings and then its exits.
pub fn sheet_of(counts: [(Riders, Riders)], starting: Riders = 0, carried: Riders = 0) -> Sheet {
  var stops = List<Stop>()
  for at, (boardings, exits) in counts {
    stops.push(Stop {
      name: "Stop {at + 1}",
      boardings: Count { riders: boardings },
      exits: Count { riders: exits },
    })
  }

  Sheet { starting, stops, carried }
}

pub fn flows_of(counts: [(Int, Int)]) -> List<Flow> {
  counts.map(((boardings, exits)) => Flow { boardings, exits })
}

// A trip of two stops, where `on` board at the first and `off` exit at the second.
pub fn listing(
  departs: Int,
  on: Riders,
  off: Riders,
  date: Str = "Tue",
  bus: Str = "B1",
  route: Str = "7",
  starting: Riders? = none,
) -> Listing {
  id = TripId { date, bus, departs, route }
  Listing { id, starting, stops: sheet_of([(on, 0), (0, off)]).stops }
}

// A paste that lists a trip twice is refused as it's read, so only the last listing is kept.
pub fn paste_of(listings: [Listing]) -> List<Listing> {
  var by_id = Map<TripId, Listing>()
  for listed in listings { by_id[listed.id] = listed }
  by_id.values()
}

pub fn survey_of(listings: [Listing]) -> Survey { Survey().with_paste(listings).survey }

// Bus B1 ends its first trip with three riders too many, and its second with three too few.
pub fn morning() -> Survey {
  survey_of([listing(420, 10, 7), listing(460, 5, 8), listing(480, 5, 4, bus: "B2")])
}

pub fn place_of(survey: Survey, id: TripId) -> Size { survey.find(id) else panic("it was added") }

// Each trip's starting riders, and those staying on.
pub fn ends_of(survey: Survey) -> List<(Int, Int)> {
  survey.trips.map(trip => (Int(trip.sheet.starting), Int(trip.sheet.carried)))
}

pub fn accept_all(edit survey: Survey) {
  for at in 0..survey.trips.size { survey.decide(at, :accept) }
}

// It's reopened first, in case it was accepted as counted.
pub fn order_recount(edit survey: Survey, at: Size) {
  survey.decide(at, :reopen)
  survey.decide(at, :order_recount)
}

// Generated counts are small, so that they often tie, run the bus empty or clash with a pin.
pub type Few = Int where 0 <= it <= 4
pub data SmallStop { boardings: (Few, Bool), exits: (Few, Bool), certainty: Certainty }

pub fn small_sheet(stops: [SmallStop], starting: Few, carried: Few) -> Sheet {
  var sheet = sheet_of([], starting: starting, carried: carried)
  for at, stop in stops {
    sheet.stops.push(Stop {
      name: "Stop {at + 1}",
      boardings: Count { riders: stop.boardings.0, is_pinned: stop.boardings.1 },
      exits: Count { riders: stop.exits.0, is_pinned: stop.exits.1 },
      certainty: stop.certainty,
    })
  }

  sheet
}

// A plan of four quotas, which need 7 trips between them.
pub const four_quotas = """
  route,direction,days,from,to,trips
  5,Out,Weekday,06:00,09:00,2
  5,Out,Weekday,09:00,,1
  5,In,,,,1
  9,,Saturday,,,3
  """

// The ways to write a word for a total.
pub type Sum = total | subtotal | grand_total
pub data Spelling { sum: Sum, is_plural: Bool, capitals: [Bool; 12], has_colon: Bool }

pub fn spell(spelling: Spelling) -> Text {
  words = spelling.sum.name.replace("_", " ") + if spelling.is_plural { "s" } else { "" }
  letters = words.chars.list()
  cased = List.filled_by(letters.size, at => {
    if spelling.capitals[at] { "{letters[at]}".upper_ascii() } else { "{letters[at]}" }
  })

  cased.join("") + if spelling.has_colon { ":" } else { "" }
}
