// Splits a pasted table into rows, and finds each cell's column by the headings in the first.
import csv
import unicode

const leniency = csv.Leniency { quotes: :allow_bare, trim_around_quotes: true }

pub data Problem { line: Size, message: Text }

// The columns of one kind of table.
pub trait Heading: Key + Plain {
  headed(heading: Str) -> Self?
  columns() -> List<Self>
  is_needed(self) -> Bool
  label(self) -> Text
}

// One line's cells, by their columns.
pub data Row<C: Heading> { line: Size, cells: Map<C, Text> }

pub fn Row.cell(self, column: C) -> Str { @cells.get(column) else "" }

pub fn Row.problem(self, message: Str) -> Problem { Problem { line: @line, message } }

// A column that isn't read. `number` counts from 1, and its heading may be blank.
pub data Ignored { number: Int, heading: Text }

pub data Table<C: Heading> { rows: List<Row<C>> = [], ignored: List<Ignored> = [] }

pub fn read_table<C: Heading>(text: Str) -> Table<C> {
  lines = read_lines(text) catch error {
    fail Problem {
      line: error.line,
      message: "This can't be split into cells, because {error.kind.message()}.",
    }
  }

  (first_line, headings) = lines.first() else return Table {}
  columns = read_headings<C>(first_line, headings)
  var rows = List<Row<C>>()
  for (line, cells) in lines {
    if cells == headings { continue }
    var row: Row<C> = Row { line, cells: Map() }
    for at, cell in cells {
      if at >= columns.size and not cell.is_empty() {
        fail row.problem("There are more cells than headings. A name with a comma needs quotes.")
      }

      if at < columns.size and columns[at] is some(column) { row.cells[column] = cell }
    }

    rows.push(row)
  }

  var ignored = List<Ignored>()
  for at, heading in headings {
    if columns[at] is none and lines.any(((_, cells)) => not (cells.get(at) else "").is_empty()) {
      ignored.push(Ignored { number: at + 1, heading })
    }
  }

  Table { rows, ignored }
}

// Whether the first line has the headings that this kind of table needs.
pub fn has_headings<C: Heading>(text: Str) -> Bool {
  (first_line, _) = text.trim().cut('\n')
  _ = read_table<C>(first_line) catch _ { return false }
  true
}

// The first and last lines of a cell that runs over several.
pub data LongCell { first: Int, last: Int }

// Two ditto marks in a column are read as quotes around one cell, which hides the rows between.
pub fn find_long_cells(text: Str) -> List<LongCell> {
  if not text.has('"') { return [] }
  separator = csv.guess_separator(text)

  // Inside a cell, the reader wouldn't count the lone CR that ends an old Mac's lines.
  uniform = text.replace("\r\r\n", "\n").replace("\r\n", "\n").replace("\r", "\n")
  strict = csv.repair(uniform, separator, leniency)
  var reader = csv.reader(strict, separator), found = List<LongCell>()

  // `read_table` refuses a text that can't be split, and says where.
  while (reader.next() catch _ { false }) {
    var first: Int = reader.line
    for cell in reader.row {
      last = first + cell.bytes.count(byte => byte == '\n')
      if last > first { found.push(LongCell { first, last }) }
      first = last
    }
  }

  found
}

// Each line that isn't blank, with its number.
fn read_lines(text: Str) -> List<(Size, List<Text>)> {
  separator = csv.guess_separator(text)
  strict = csv.repair(text, separator, leniency)
  var reader = csv.reader(strict, separator), lines = List<(Size, List<Text>)>()
  while reader.next() {
    cells = reader.row.map(cell => csv.unescape_formula(unicode.trim(cell)))
    if cells.any(cell => not cell.is_empty()) { lines.push((reader.line, cells)) }
  }

  lines
}

fn read_headings<C: Heading>(line: Size, headings: [Text]) -> List<C?> {
  columns = headings.map(heading => C.headed(heading))
  missing = C.columns().filter(column => column.is_needed() and not columns.has(column))
  if not missing.is_empty() {
    names = missing.map(column => column.label()).join(", ")
    fail Problem { line, message: "The first row has to name the columns. It lacks {names}." }
  }

  repeated = C.columns().first_where(column => columns.count(other => other == column) > 1)
  if repeated is some(twice) {
    fail Problem { line, message: "Two headings both mean “{twice.label()}”. Rename one of them." }
  }

  columns
}
