test "several long cells are given in one warning" {
  cells = [LongCell { first: 3, last: 4 }, LongCell { first: 7, last: 9 }]
  expect tell_of_long_cells(cells) == [
    warning(
      "Cells run from line 3 to line 4, and from line 7 to line 9. Any rows inside them aren't read, so check for stray quotes or ditto marks (\")."
    ),
  ]
}
