// What a preview says of the parts of a pasted table that aren't read.
import ../rules/rows { Ignored, LongCell }
import ./sentences { Sentence, warning }

pub fn tell_of_ignored(columns: [Ignored]) -> List<Sentence> {
  columns.map(column => {
    if column.heading.is_empty() {
      warning("Column {column.number} has no heading, and is ignored.")
    } else {
      warning("The column “{column.heading}” is ignored.")
    }
  })
}

// They share a sentence, or a sheet's real notes would push its other warnings out of view.
pub fn tell_of_long_cells(cells: [LongCell]) -> List<Sentence> {
  if cells.is_empty() { return [] }
  (subject, them) = if cells.size == 1 { ("A cell runs", "it") } else { ("Cells run", "them") }
  spans = cells.map(cell => "from line {cell.first} to line {cell.last}").join(", and ")
  [
    warning(
      "{subject} {spans}. Any rows inside {them} aren't read, "
        + "so check for stray quotes or ditto marks (\")."
    ),
  ]
}
