import ./examples { Few, Spelling, spell }
import ./sheet { Certainty }
import ./trip { Departure }

const headings = "route,departs,stop,on,off,certainty\n"

test "cells from a spreadsheet are read by their headings, in any order" {
  reading = read_counts(
    "Exits\tBoardings\tNotes\tStop\tDeparts\tRoute\tBus\tStarting\tCertainty\r\n"
      + "\t12\train\tMill, North\t7:40 AM\t7\tB1\t2\tGuess\r\n"
      + " 9 \t\t\tQuay\r\n"
      + "9\t12\t\tTotal\r\n"
      + "\t\t\t\r\n"
  )
  stops: List<Stop> = [
    Stop {
      name: "Mill, North",
      boardings: Count { riders: 12 },
      exits: Count { riders: 0 },
      certainty: :guess,
    },
    Stop { name: "Quay", boardings: Count { riders: 0 }, exits: Count { riders: 9 } },
  ]
  expect reading == Reading {
    listings: [Listing { id: TripId { bus: "B1", departs: 460, route: "7" }, starting: 2, stops }],
  }
}

test "a trip with no counts is left out, and one counted as empty is not" {
  reading = read_counts(headings + "7,7:00,A,,\n7,7:00,B,,\n7,8:00,A,0,\n7,8:00,B,,")
  expect reading.uncounted == 1 and reading.listings.map(listing => listing.id.time()) == ["08:00"]
}

test "a trip is counted even if one of its columns is blank" {
  reading = read_counts(headings + "7,7:00,A,,\n7,7:00,B,,3\n7,8:00,A,3,\n7,8:00,B,,")
  expect reading.uncounted == 0 and reading.listings.size == 2
}

test "blank starting riders aren't taken as 0, which would undo those marked as staying on" {
  reading = read_counts(
    "route,departs,stop,on,off,starting\n7,7:00,A,1,0,\n,,B,0,1\n7,8:00,A,1,0,0\n,,B,0,1"
  )
  expect reading.listings[0].starting is none and reading.listings[1].starting == 0
}

data Tally { on: Riders, off: Riders, certainty: Certainty }

test "any trips that are written in a table are read back as they were" (
  trips: [(Departure, Riders?, [Tally; 3]); 3],
) {
  var text = "date,bus,route,direction,departs,starting,stop,on,off,certainty"
  var listings = List<Listing>()
  for number, (departs, starting, tallies) in trips {
    id = TripId { date: "Mon", bus: "B1", departs, route: "7", direction: "Loop {number}" }
    var listing = Listing { id, starting, stops: [] }
    for at, tally in tallies {
      aboard = if at == 0 and starting is some(riders) { "{riders}" } else { "" }
      text.add("\nMon,B1,7,{id.direction},{id.time()},{aboard},")
      text.add("Stop {at},{tally.on},{tally.off},{tally.certainty.name}")
      listing.stops.push(Stop {
        name: "Stop {at}",
        boardings: Count { riders: tally.on },
        exits: Count { riders: tally.off },
        certainty: tally.certainty,
      })
    }

    listings.push(listing)
  }

  expect read_counts(text.replace(",", each(",", ";", "\t"))) == Reading { listings }
}

fn complaints(text: Str) -> List<Text> {
  read_counts(text).problems.map(problem => "{problem.line}: {problem.message}")
}

test "each faulty trip is reported with its line" {
  expect complaints(
    headings + "7,7:00,A,2.5,0\n,,B,0,2\n\n7,8:00,A,1,0\n,,B,0,1,maybe\n7,9:00,A,1,0"
  )
    == [
      "2: “2.5” isn't a whole number from 0 to 999.",
      "6: “maybe” should be sure, fair or guess.",
      "7: This trip has only one stop. Give all its rows the time that it departs.",
    ]
}

test "a table of the wrong shape is refused" {
  expect complaints("route,stop,on\n7,A,1")
    == ["1: The first row has to name the columns. It lacks departs, off."]
  expect complaints("route,departs,stop,on,off,ons")
    == ["1: Two headings both mean “on”. Rename one of them."]
  expect complaints("route,departs,stop,on,off\n7,7:00,Bay,2,5,0")
    == ["2: There are more cells than headings. A name with a comma needs quotes."]
  expect complaints(headings + "7,noon,A,1,0") == ["2: “noon” isn't a time such as 07:40."]
  expect complaints(headings + ",,A,1,0") == ["2: The route is missing."]
  expect complaints(headings + "7,7:00,A,1,0\n,,,0,1") == ["3: The stop has no name."]
  expect complaints(headings + "7,7:00,\"A,1,0")
    == ["2: This can't be split into cells, because a quote isn't closed."]
}

test "a row with only a route, or only a time, doesn't continue the trip above" {
  expect complaints(headings + "7,7:00,A,1,0\n,8:00,B,0,1") == ["3: The route is missing."]
  expect complaints(headings + "7,7:00,A,1,0\n9,,B,0,1") == ["3: “” isn't a time such as 07:40."]
}

test "a trip that's pasted twice isn't read as one long trip" {
  trip = "7,7:00,A,1,0\n7,7:00,B,0,1\n"
  expect complaints(headings + trip + headings + trip) == ["2: This trip's stops are listed twice."]
  expect complaints(headings + trip + "9,7:00,A,1,0\n" + trip)
    == ["5: This trip is also listed above. Keep its stops together."]
}

test "two counts of one trip aren't read as one long trip, in which their errors cancel" {
  text = headings + "7,7:00,A,7,0\n,,B,0,5\n7,7:00,A,5,0\n,,B,0,7"
  expect complaints(text) == ["2: This trip's stops are listed twice."]
}

test "a trip may come back to a stop" {
  stops = each("AA", "ABA", "ABCBA", "ABCAB", "ABCABCA").chars.list()
  rows = List.filled_by(stops.size, at => "7,7:00,{stops[at]},{at},0")
  expect read_counts(headings + rows.join("\n")).listings.map(listing => listing.stops.size)
    == [stops.size]
}

test "a row with another date, bus or direction doesn't continue the trip above" {
  column = each("date", "bus", "direction")
  text = "route,departs,stop,on,off,{column}\n7,7:00,A,7,0,1\n,,B,0,5,1\n,,C,3,0,2\n,,D,0,5"
  expect complaints(text)
    == ["4: This row's {column} isn't that of the trip above, so it needs a route and a time."]
}

test "a stop named Total isn't dropped from the middle of a trip without a word" {
  trip = each("7,7:00", ",")
  expect complaints(headings + "7,7:00,A,7,0\n{trip},Total,3,3\n{trip},B,0,7")
    == ["3: This trip goes on after its totals. Remove this row, or rename it if it's a stop."]
}

test "a trip starts with the riders that each of its rows gives, or a row that differs is named" (
  cells: [Few?; 4],
) {
  var text = "route,departs,stop,on,off,starting"
  for at, cell in cells {
    text.add("\n7,7:00,Stop {at},1,1,{if cell is some(riders) { "{riders}" } else { "" }}")
  }

  reading = read_counts(text)
  if cells.find_where(cell => cell is not none and cell != 0 and cell != cells[0]) is some(at) {
    expect reading.listings.is_empty() and reading.problems.map(problem => problem.line) == [at + 2]
  } else {
    expect reading.problems.is_empty()
      and reading.listings[0].starting == cells[0].map(riders => riders)
  }
}

test "a `starting` below the first row is compared as a number, and has to be one" {
  text = "route,departs,stop,on,off,starting\n7,7:00,A,1,0,3\n,,B,0,4,"
  expect complaints(text + each("03", "00")).is_empty()
  expect read_counts(text + each("three", "-3", "1000")).problems.map(problem => problem.line)
    == [3]
}

test "rows of totals change no trip that they follow, and are refused within one" (
  spellings: [Spelling; 3],
) {
  trip = each("7,7:00", ",")
  totals = spellings[..each(1..=3)].map(spelling => "{trip},{spell(spelling)},7,7\n").join("")
  (first, last, next) = (headings + "7,7:00,A,7,0\n", "{trip},B,0,7\n", "7,8:00,A,1,0\n,,B,0,1\n")
  plain = read_counts(first + last + next)
  expect plain.listings.size == 2 and read_counts(first + last + totals + next + totals) == plain

  refused = read_counts(first + totals + last + next)
  expect refused.listings.is_empty() and refused.problems.size == 1
}

test "a name that's only like a total's is a stop" {
  name = each("Total Fitness", "Grand", "Sub-total", "Grandtotal", "Total::", "Total :", "Totalss")
  reading = read_counts(headings + "7,7:00,{name},7,0\n,,B,0,5\n,,{name},0,2")
  expect reading.listings[0].stops.map(stop => stop.name) == [name, "B", name]
}

// One trip of a sheet. Its first row has its date and bus, but may lack its route and time.
data Drawn { is_later: Bool, is_other_bus: Bool, is_named: Bool, has_total: Bool, on: Riders }

test "a sheet is read as the trips that it lists, or else refused" (draws: [Drawn; 3]) {
  has_same_stops = each(true, false)
  var text = "date,bus,route,departs,stop,on,off", listed = List<(TripId, Int, Riders)>()
  var is_clear = true
  for number, drawn in draws {
    date = if drawn.is_later { "Tue" } else { "Mon" }
    bus = if drawn.is_other_bus { "B2" } else { "B1" }
    id = TripId { date, bus, departs: 420, route: "7" }
    is_clear = is_clear and drawn.is_named and listed.all(above => above.0 != id)

    // With other stops, no totals and the same date and bus, nothing would show where one began.
    is_set_apart = number > 0 and (draws[number - 1].has_total or listed[number - 1].0 != id)
    first = if number == 2 and is_set_apart and not has_same_stops { "C" } else { "A" }
    trip = if drawn.is_named { "7,7:00" } else { "," }
    text.add("\n{date},{bus},{trip},{first},{drawn.on},0\n,,,,B,0,1")
    if drawn.has_total { text.add("\n,,,,Total,{drawn.on},1") }
    listed.push((id, 2, drawn.on))
  }

  reading = read_counts(text)
  expect reading.problems.is_empty() == is_clear
  for listing in reading.listings {
    expect listed.has((listing.id, listing.stops.size, listing.stops[0].boardings.riders))
  }

  if is_clear { expect reading.listings.size == listed.size }
}

test "no text makes the reader panic" (text: Text) {
  _ = read_counts(text)
  _ = read_counts(headings + text)
}
