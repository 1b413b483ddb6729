import ./examples { Few, SmallStop, sheet_of, small_sheet }

expect find_fault(sheet_of([(5, 0), (0, 3)])) == :extra_on(2)
expect find_fault(sheet_of([(5, 0), (0, 3)], carried: 3)) == :extra_off(1)
expect find_fault(sheet_of([(1, 0), (4, 2), (0, 3)])) == :below_zero("Stop 2")

test "a trip has a fault just when it doesn't balance" (
  stops: [SmallStop; 2],
  starting: Few,
  carried: Few,
) {
  sheet = small_sheet(stops, starting, carried)
  expect (find_fault(sheet) is none) == sheet.is_balanced_by(sheet.counted())
}
