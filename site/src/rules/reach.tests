import ./examples { flows_of, sheet_of }

test "counts that already balance are left alone" {
  sheet = sheet_of([(5, 0), (2, 3), (0, 4)])
  expect any_repair(sheet) == sheet.counted()
}

test "the one count that isn't pinned takes the whole change" {
  var sheet = sheet_of([(5, 0), (0, 9)])
  sheet.stops[0].exits.is_pinned = true
  sheet.stops[1].boardings.is_pinned = true
  sheet.stops[1].exits.is_pinned = true
  expect any_repair(sheet) == flows_of([(9, 0), (0, 9)])

  sheet.stops[0].boardings.is_pinned = true
  expect any_repair(sheet) is none
}

test "riders pinned as boarding at the last stop have to be carried over" {
  var sheet = sheet_of([(5, 0), (2, 5)])
  sheet.stops[1].boardings.is_pinned = true
  expect any_repair(sheet) is none

  sheet.carried = 2
  expect any_repair(sheet) == sheet.counted()
}

test "riders are kept aboard for a pinned exit further on" {
  var sheet = sheet_of([(0, 1), (0, 1)], starting: 1)
  sheet.stops[0].boardings.is_pinned = true
  sheet.stops[1].exits.is_pinned = true
  expect any_repair(sheet) == flows_of([(0, 0), (0, 1)])
}
