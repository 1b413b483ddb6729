import ./columns { CountsColumn }

table Note | cell: Str {
  blank    | ""
  ditto    | `"`
  inches   | `5" step`
}

test "each line is read as a row, or is inside a cell that's reported" (notes: [Note; 6]) {
  (separator, ending) = (each(",", ";", "\t"), each("\n", "\r\n", "\r"))
  var lines: List<Text> = ["route,departs,stop,on,off,notes"]
  for at, note in notes { lines.push("5,7:00,{at + 2},1,1,{note.cell}") }
  text = lines.join(ending).replace(",", separator)

  // A mark that's left open, or is closed in the middle of a note, has the paste refused.
  rows = read_table<CountsColumn>(text).rows catch _ {
    expect notes.has(:ditto)
    return
  }

  long_cells = find_long_cells(text)
  expect long_cells.size == notes.count(note => note is :ditto) / 2
  for line in 2..=lines.size {
    is_read = rows.any(row => row.cell(:stop) == "{line}")
    expect is_read != long_cells.any(cell => cell.first < line <= cell.last)
  }
}

test "a real note's lines are given, counting blank lines and the row's earlier cells" {
  expect find_long_cells("a,b,c\n\n1,\"x\n\ny\",\"z\n\"\n2,\"p, q\",\n,\"\n\",") == [
    LongCell { first: 3, last: 5 },
    LongCell { first: 5, last: 6 },
    LongCell { first: 8, last: 9 },
  ]
}
