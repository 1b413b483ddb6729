// Reads pasted counts: a row of headings, and then a row for each stop of each trip.
import csv
import unicode
import ./cells { Column, read_certainty, read_departure, read_riders }
import ./sheet { Count, Riders, Stop, max_riders }
import ./survey { Ride, are_distinct }
import ./trip { TripId }

pub data Problem { line: Size, message: Text }

// `uncounted` trips have no count at all, as on a recount sheet that hasn't been filled in yet.
pub data Reading { rides: List<Ride> = [], uncounted: Int = 0, problems: List<Problem> = [] }

// One line's cells, by their columns.
data Row { line: Size, cells: Map<Column, Text> }

// The rows of one trip.
data Group { id: TripId, rows: List<Row> }

pub fn read_counts(text: Str) -> Reading {
  claim are_distinct(result.rides)

  var reading = Reading {}
  groups = group_by_trip(read_rows(text)) catch problem { return Reading { problems: [problem] } }
  for done, group in groups {
    invariant every ride in reading.rides {
      any above in groups[..done] { above.id == ride.id }
    }

    if group.rows.all(row => row.cell(:on).is_empty() and row.cell(:off).is_empty()) {
      reading.uncounted += 1
      continue
    }

    ride = read_ride(group) catch problem {
      reading.problems.push(problem)
      continue
    }

    reading.rides.push(ride)
  }

  reading
}

fn read_rows(text: Str) -> List<Row> {
  lines = read_lines(text) catch error {
    fail Problem {
      line: error.line,
      message: "This can't be split into cells, because {error.kind.message()}.",
    }
  }

  (first_line, headings) = lines.first() else return []
  columns = read_headings(first_line, headings)
  var rows = List<Row>()
  for (line, cells) in lines {
    if cells == headings { continue }
    var row = Row { line, cells: Map() }
    for at, cell in cells {
      if at >= columns.size and not cell.is_empty() {
        fail row.problem("There are more cells than headings. A name with a comma needs quotes.")
      }

      if at < columns.size and columns[at] is some(column) { row.cells[column] = cell }
    }

    rows.push(row)
  }

  rows
}

// Each line that isn't blank, with its number.
fn read_lines(text: Str) -> List<(Size, List<Text>)> {
  separator = csv.guess_separator(text)
  strict =
    csv.repair(text, separator, csv.Leniency { quotes: :allow_bare, trim_around_quotes: true })
  var reader = csv.reader(strict, separator), lines = List<(Size, List<Text>)>()
  while reader.next() {
    cells = reader.row.map(cell => csv.unescape_formula(unicode.trim(cell)))
    if cells.any(cell => not cell.is_empty()) { lines.push((reader.line, cells)) }
  }

  lines
}

fn read_headings(line: Size, headings: [Text]) -> List<Column?> {
  columns = headings.map(heading => Column.headed(heading))
  missing = Column.all.filter(column => column.is_required and not columns.has(column))
  if not missing.is_empty() {
    names = missing.map(column => column.name).join(", ")
    fail Problem { line, message: "The first row has to name the columns. It lacks {names}." }
  }

  if Column.all.first_where(column => columns.count(other => other == column) > 1) is some(twice) {
    fail Problem { line, message: "Two headings both mean “{twice.name}”. Rename one of them." }
  }

  columns
}

fn group_by_trip(rows: [Row]) -> List<Group> {
  claim if succeeds {
    every later in 0..result.size {
      every earlier in 0..later { result[earlier].id != result[later].id }
    }
  }

  var groups = List<Group>(), seen = Set<TripId>()
  for at, row in rows {
    invariant every group in groups { seen.has(group.id) }

    if row.is_total() { continue }
    if groups.last() is some(above) and row.continues(above.id) {
      if rows[at - 1].is_total() {
        fail rows[at - 1].problem(
          "This trip goes on after its totals. Remove this row, or rename it if it's a stop."
        )
      }

      groups[groups.size - 1].rows.push(row)
      continue
    }

    id = row.trip_id()
    if seen.has(id) {
      fail row.problem("This trip is also listed above. Keep its stops together.")
    }

    seen.add(id)
    groups.push(Group { id, rows: [row] })
  }

  groups
}

fn read_ride(group: Group) -> Ride {
  claim if succeeds { result.id == group.id }

  first = group.rows[0]
  if group.rows.size < 2 {
    fail first.problem("This trip has only one stop. Give all its rows the time that it departs.")
  }

  starting = if first.cell(:starting).is_empty() { none } else { some(first.riders(:starting)) }
  var stops = List<Stop>()
  for row in group.rows {
    stops.push(row.stop())
    riders = row.riders(:starting)
    if riders != 0 and riders != starting {
      fail row.problem(
        "Starting riders go on a trip's first row. Move “{riders}” there, or clear it."
      )
    }
  }

  if is_listed_again(stops) { fail first.problem("This trip's stops are listed twice.") }
  Ride { id: group.id, starting, stops }
}

// Whether these are the same stops two or more times over, whatever was counted at them.
fn is_listed_again(stops: [Stop]) -> Bool {
  // A loop may list nothing but its two ends.
  if stops.size == 2 { return stops[0] == stops[1] }

  names = stops.map(stop => stop.name)
  for length in 2..=names.size / 2 {
    if names.chunks(length).all(listing => listing == names[..length]) { return true }
  }

  false
}

fn Row.cell(self, column: Column) -> Str { @cells.get(column) else "" }

fn Row.problem(self, message: Str) -> Problem { Problem { line: @line, message } }

// A row of totals isn't a stop, and would count every rider twice.
fn Row.is_total(self) -> Bool {
  cell = @cell(:stop).lower_ascii()
  name = cell.strip_suffix(":") else cell
  (name.strip_suffix("s") else name) is "total" | "subtotal" | "grand total"
}

// A row that leaves its route and its time blank has to belong to the trip above it.
fn Row.continues(self, above: TripId) -> Bool {
  if not @cell(:route).is_empty() or not @cell(:departs).is_empty() { return @trip_id() == above }
  for (column, expected) in [
    (Column.date, above.date),
    (Column.bus, above.bus),
    (Column.direction, above.direction),
  ] {
    if not @cell(column).is_empty() and @cell(column) != expected {
      fail @problem(
        "This row's {column.name} isn't that of the trip above, so it needs a route and a time."
      )
    }
  }

  true
}

fn Row.trip_id(self) -> TripId {
  if @cell(:route).is_empty() { fail @problem("The route is missing.") }
  departs = read_departure(@cell(:departs))
    else fail @problem("“{@cell(:departs)}” isn't a time such as 07:40.")
  TripId {
    date: @cell(:date),
    bus: @cell(:bus),
    departs,
    route: @cell(:route),
    direction: @cell(:direction),
  }
}

fn Row.riders(self, column: Column) -> Riders {
  read_riders(@cell(column))
    else fail @problem("“{@cell(column)}” isn't a whole number from 0 to {max_riders}.")
}

fn Row.stop(self) -> Stop {
  if @cell(:stop).is_empty() { fail @problem("The stop has no name.") }
  Stop {
    name: @cell(:stop),
    boardings: Count { riders: @riders(:on) },
    exits: Count { riders: @riders(:off) },
    certainty: read_certainty(@cell(:certainty))
      else fail @problem("“{@cell(:certainty)}” should be sure, fair or guess."),
  }
}
