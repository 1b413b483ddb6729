import ./examples { flows_of, sheet_of }

fn is_sound(sheet: Sheet) -> Bool { sheet.is_balanced_by(sheet.counted()) }

test "starting riders and boardings have to equal exits and riders carried over" {
  expect is_sound(sheet_of([(5, 1), (0, 4)], starting: 2, carried: 2))
  expect not is_sound(sheet_of([(5, 1), (0, 4)], starting: 2, carried: 1))
  expect sheet_of([(5, 1), (0, 4)], starting: 3, carried: 1).gap() == 2
}

test "matching totals aren't enough if the load goes below zero on the way" {
  expect not is_sound(sheet_of([(1, 0), (0, 3), (4, 0), (0, 2)]))
}

test "nobody gets off at the stop where they got on" {
  expect not is_sound(sheet_of([(1, 0), (5, 2), (0, 4)]))
}

test "a repair can't change a pinned count, go negative or leave out a stop" {
  var sheet = sheet_of([(5, 0), (0, 4)])
  expect sheet.is_balanced_by(flows_of([(4, 0), (0, 4)]))
  sheet.stops[0].boardings.is_pinned = true
  expect not sheet.is_balanced_by(flows_of([(4, 0), (0, 4)]))
  expect not sheet.is_balanced_by(flows_of([(5, 0), (-1, 4)]))
  expect not sheet.is_balanced_by([])
}
