// Splits a pasted table into rows, and finds each cell's column by the headings in the first.
import csv
import unicode
import ./columns { Column, column_headed }

pub data Problem { line: Size, message: Text }

// One line's cells, by their columns.
pub data Row<C: Column> { line: Size, cells: Map<C, Text> }

pub fn Row.cell(self, column: C) -> Str { @cells.get(column) else "" }

pub fn Row.problem(self, message: Str) -> Problem { Problem { line: @line, message } }

// A column that isn't read. `number` counts from 1, and its heading may be blank.
pub data Ignored { number: Int, heading: Text }

pub data Table<C: Column> { rows: List<Row<C>> = [], ignored: List<Ignored> = [] }

pub fn read_table<C: Column>(text: Str) -> Table<C> {
  lines = read_lines(text) catch error {
    fail Problem {
      line: error.line,
      message: "This can't be split into cells, because {error.kind.message()}.",
    }
  }

  (first_line, headings) = lines.first() else return Table {}
  columns = read_headings<C>(first_line, headings)
  var rows = List<Row<C>>()
  for (line, cells) in lines {
    if cells == headings { continue }
    var row: Row<C> = Row { line, cells: Map() }
    for at, cell in cells {
      if at >= columns.size and not cell.is_empty() {
        fail row.problem("There are more cells than headings. A name with a comma needs quotes.")
      }

      if at < columns.size and columns[at] is some(column) { row.cells[column] = cell }
    }

    rows.push(row)
  }

  var ignored = List<Ignored>()
  for at, heading in headings {
    if columns[at] is none and lines.any(((_, cells)) => not (cells.get(at) else "").is_empty()) {
      ignored.push(Ignored { number: at + 1, heading })
    }
  }

  Table { rows, ignored }
}

// Whether the first line has the headings that this kind of table needs.
pub fn has_headings<C: Column>(text: Str) -> Bool {
  (first_line, _) = text.trim().cut('\n')
  _ = read_table<C>(first_line) catch _ { return false }
  true
}

// The first and last lines of a cell that runs over several.
pub data LongCell { first: Int, last: Int }

// Two ditto marks in a column are read as quotes around one cell, which hides the rows between.
pub fn find_long_cells(text: Str) -> List<LongCell> {
  if not text.has('"') { return [] }
  var found = List<LongCell>()

  // `read_table` refuses a text that can't be split, and says where.
  split_rows(text, counts_every_break: true, (line, cells) => {
    var first: Int = line
    for cell in cells {
      last = first + cell.bytes.count(byte => byte == '\n')
      if last > first { found.push(LongCell { first, last }) }
      first = last
    }
  }) catch _ {}

  found
}

// Each line that isn't blank, with its number.
fn read_lines(text: Str) -> List<(Size, List<Text>)> {
  var lines = List<(Size, List<Text>)>()
  split_rows(text, counts_every_break: false, (line, written) => {
    cells = written.map(cell => csv.unescape_formula(unicode.trim(cell)))
    if cells.any(cell => not cell.is_empty()) { lines.push((line, cells)) }
  })

  lines
}

// This alone decides what a cell is. It gives `visit` each row's first line and its cells, up to
// any row that can't be split. Inside a cell, the reader doesn't count the lone CR that ends an old
// Mac's lines, unless `counts_every_break` has first turned each line break into an LF.
fn split_rows(text: Str, counts_every_break: Bool, visit: fn(Size, [Text])) {
  separator = csv.guess_separator(text)
  leniency = csv.Leniency { quotes: :allow_bare, trim_around_quotes: true }
  source = if counts_every_break { with_lf_breaks(text) } else { text }
  strict = csv.repair(source, separator, leniency)
  var reader = csv.reader(strict, separator)
  while reader.next() { visit(reader.line, reader.row) }
}

fn with_lf_breaks(text: Str) -> Text {
  text.replace("\r\r\n", "\n").replace("\r\n", "\n").replace("\r", "\n")
}

fn read_headings<C: Column>(line: Size, headings: [Text]) -> List<C?> {
  columns = headings.map(heading => column_headed<C>(heading))
  missing = C.columns().filter(column => column.is_needed() and not columns.has(column))
  if not missing.is_empty() {
    names = missing.map(column => column.label()).join(", ")
    fail Problem { line, message: "The first row has to name the columns. It lacks {names}." }
  }

  repeated = C.columns().first_where(column => columns.count(other => other == column) > 1)
  if repeated is some(twice) {
    fail Problem { line, message: "Two headings both mean “{twice.label()}”. Rename one of them." }
  }

  columns
}
