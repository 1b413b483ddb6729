import ../rules/conflict { find_conflict }
import ../rules/examples { sheet_of }

fn explanation_with_all_pinned(take sheet: Sheet) -> Text? {
  for edit stop in sheet.stops {
    stop.toggle_pin(:boardings)
    stop.toggle_pin(:exits)
  }

  explain(sheet, try find_conflict(sheet))
}

test "each kind of conflict is explained with its own numbers" {
  expect explanation_with_all_pinned(sheet_of([(3, 0), (0, 5)]))
    == "By Stop 2, 5 must get off, but only 3 can have been aboard."
  expect explanation_with_all_pinned(sheet_of([(3, 0), (0, 3)], carried: 2))
    == "In all, 5 must get off or stay on, but only 3 can have been aboard."
  expect explanation_with_all_pinned(sheet_of([(5, 0), (0, 3)]))
    == "From Stop 1, 5 must get on, but only 3 can then get off or stay on."
  expect explanation_with_all_pinned(sheet_of([(3, 0), (0, 3)], starting: 2))
    == "In all, 5 must have been aboard, but only 3 can get off or stay on."
}
