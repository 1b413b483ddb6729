// Reads pasted counts: a row of headings, and then a row for each stop of each trip.
import ./cells { names_total, read_certainty, read_departure, read_riders }
import ./columns { CountsColumn }
import ./rows { Problem, Row, read_table }
import ./sheet { Count, Riders, Stop, max_riders }
import ./survey { Listing, are_distinct }
import ./trip { TripId }

// `uncounted` trips have no count at all, as on a recount sheet that hasn't been filled in yet.
pub data Reading { listings: List<Listing> = [], uncounted: Int = 0, problems: List<Problem> = [] }

type StopRow = Row<CountsColumn>

// The rows of one trip.
data Group { id: TripId, rows: List<StopRow> }

pub fn read_counts(text: Str) -> Reading {
  claim are_distinct(result.listings)

  var reading = Reading {}
  groups = group_by_trip(read_table<CountsColumn>(text).rows) catch problem {
    return Reading { problems: [problem] }
  }

  for done, group in groups {
    invariant every listing in reading.listings {
      any above in groups[..done] { above.id == listing.id }
    }

    if group.rows.all(row => row.cell(:on).is_empty() and row.cell(:off).is_empty()) {
      reading.uncounted += 1
      continue
    }

    listing = read_listing(group) catch problem {
      reading.problems.push(problem)
      continue
    }

    reading.listings.push(listing)
  }

  reading
}

fn group_by_trip(rows: [StopRow]) -> List<Group> {
  claim if succeeds {
    every later in 0..result.size {
      every earlier in 0..later { result[earlier].id != result[later].id }
    }
  }

  var groups = List<Group>(), seen = Set<TripId>()
  for at, row in rows {
    invariant every group in groups { seen.has(group.id) }

    if is_total(row) { continue }
    if groups.last() is some(above) and continues(row, above.id) {
      if is_total(rows[at - 1]) {
        fail rows[at - 1].problem(
          "This trip goes on after its totals. Remove this row, or rename it if it's a stop."
        )
      }

      groups[groups.size - 1].rows.push(row)
      continue
    }

    id = read_trip_id(row)
    if seen.has(id) {
      fail row.problem("This trip is also listed above. Keep its stops together.")
    }

    seen.add(id)
    groups.push(Group { id, rows: [row] })
  }

  groups
}

fn read_listing(group: Group) -> Listing {
  claim if succeeds { result.id == group.id }

  first = group.rows[0]
  if group.rows.size < 2 {
    fail first.problem("This trip has only one stop. Give all its rows the time that it departs.")
  }

  starting = if first.cell(:starting).is_empty() {
    none
  } else {
    some(read_number(first, :starting))
  }

  var stops = List<Stop>()
  for row in group.rows {
    stops.push(read_stop(row))
    riders = read_number(row, :starting)
    if riders != 0 and riders != starting {
      fail row.problem(
        "Starting riders go on a trip's first row. Move “{riders}” there, or clear it."
      )
    }
  }

  if is_listed_again(stops) { fail first.problem("This trip's stops are listed twice.") }
  Listing { id: group.id, starting, stops }
}

// Whether these are the same stops two or more times over, whatever was counted at them.
fn is_listed_again(stops: [Stop]) -> Bool {
  // A loop may list nothing but its two ends.
  if stops.size == 2 { return stops[0] == stops[1] }

  names = stops.map(stop => stop.name)
  for length in 2..=names.size / 2 {
    if names.chunks(length).all(round => round == names[..length]) { return true }
  }

  false
}

// A row of totals isn't a stop, and would count every rider twice.
fn is_total(row: StopRow) -> Bool { names_total(row.cell(:stop)) }

// A row that leaves its route and its time blank has to belong to the trip above it.
fn continues(row: StopRow, above: TripId) -> Bool {
  if not row.cell(:route).is_empty() or not row.cell(:departs).is_empty() {
    return read_trip_id(row) == above
  }

  for (column, expected) in [
    (CountsColumn.date, above.date),
    (CountsColumn.bus, above.bus),
    (CountsColumn.direction, above.direction),
  ] {
    if not row.cell(column).is_empty() and row.cell(column) != expected {
      fail row.problem(
        "This row's {column.name} isn't that of the trip above, so it needs a route and a time."
      )
    }
  }

  true
}

fn read_trip_id(row: StopRow) -> TripId {
  if row.cell(:route).is_empty() { fail row.problem("The route is missing.") }
  departs = read_departure(row.cell(:departs))
    else fail row.problem("“{row.cell(:departs)}” isn't a time such as 07:40.")
  TripId {
    date: row.cell(:date),
    bus: row.cell(:bus),
    departs,
    route: row.cell(:route),
    direction: row.cell(:direction),
  }
}

fn read_number(row: StopRow, column: CountsColumn) -> Riders {
  read_riders(row.cell(column))
    else fail row.problem("“{row.cell(column)}” isn't a whole number from 0 to {max_riders}.")
}

fn read_stop(row: StopRow) -> Stop {
  if row.cell(:stop).is_empty() { fail row.problem("The stop has no name.") }
  Stop {
    name: row.cell(:stop),
    boardings: Count { riders: read_number(row, :on) },
    exits: Count { riders: read_number(row, :off) },
    certainty: read_certainty(row.cell(:certainty))
      else fail row.problem("“{row.cell(:certainty)}” should be sure, fair or guess."),
  }
}
