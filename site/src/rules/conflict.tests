import ./examples { Few, SmallStop, sheet_of, small_sheet }
import ./repair { repair }

test "more are pinned as getting off than can have got on" {
  var sheet = sheet_of([(3, 0), (9, 5), (0, 7)], starting: 1)
  sheet.stops[0].boardings.is_pinned = true
  sheet.stops[1].exits.is_pinned = true
  sheet.stops[2].exits.is_pinned = true
  expect find_conflict(sheet) == Conflict {
    stretch: :too_few_by(1),
    entering: 4,
    leaving: 5,
    pins: [(0, :boardings), (1, :exits)],
  }
}

test "more are pinned as getting on than can get off" {
  var sheet = sheet_of([(3, 0), (9, 5), (0, 6)], carried: 1)
  sheet.stops[1].boardings.is_pinned = true
  sheet.stops[2].exits.is_pinned = true
  expect find_conflict(sheet) == Conflict {
    stretch: :too_many_from(1),
    entering: 9,
    leaving: 7,
    pins: [(2, :exits), (1, :boardings)],
  }
}

test "there's a conflict just when there's no repair, and its pins alone rule one out" (
  stops: [SmallStop; 3],
  starting: Few,
  carried: Few,
) {
  var sheet = small_sheet(stops, starting, carried)
  found = find_conflict(sheet)
  expect (found is none) == (repair(sheet) is not none)

  conflict = found else return
  for at in 0..sheet.stops.size {
    if not conflict.pins.has((at, :boardings)) { sheet.stops[at].boardings.is_pinned = false }
    if not conflict.pins.has((at, :exits)) { sheet.stops[at].exits.is_pinned = false }
  }

  expect repair(sheet) is none
}
