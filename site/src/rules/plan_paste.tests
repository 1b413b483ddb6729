import ./examples { Spelling, four_quotas, spell }

fn refusals(text: Str) -> List<Text> {
  read_plan(text).problems.map(problem => "{problem.line}: {problem.message}")
}

test "each row is a quota, and a blank cell is left open" {
  expect read_plan(four_quotas).plan?.quotas == [
    Quota { route: "5", direction: "Out", days: :weekday, from: 360, to: 540, trips: 2 },
    Quota { route: "5", direction: "Out", days: :weekday, from: 540, trips: 1 },
    Quota { route: "5", direction: "In", trips: 1 },
    Quota { route: "9", days: :saturday, trips: 3 },
  ]
}

test "cells from a spreadsheet are read by their headings, and other columns are ignored" {
  text = "Trips\tLine\tDAYS\tRoute\tdate\tTo\r\n\r\n 99 \tRed\tsUNDAY\t5 X\tx\t1:30:00 PM\r\n"
  expect read_plan(text).plan?.quotas == [Quota { route: "5 X", days: :sunday, to: 810, trips: 99 }]
  expect read_plan("route,trips\n5,1").plan?.quotas == [Quota { route: "5", trips: 1 }]
}

test "a column is reported as ignored, unless it's the progress file's own or wholly blank" {
  reading = read_plan("route,Good,,trips,,Notes,needed,\n5,0,,1,AM,,1,")
  expect reading.ignored
    == [Ignored { number: 5, heading: "" }, Ignored { number: 6, heading: "Notes" }]
}

test "a row with a mistake, or that shares a trip with another, refuses the whole plan" {
  after_midnight = "After midnight, write a time such as 26:00."
  (row, message) = each(
    ("5,Out,,08:00,08:30,1", "A trip could fit both this quota and the one on line 2."),
    ("9,North,Saturday,,,1", "A trip could fit both this quota and the one on line 5."),
    ("5,,,08:59,,1", "A trip could fit both this quota and any of those on lines 2, 3, 4."),
    ("9,,Sunday,22:00,02:00,1", "“02:00” has to be later than 22:00. {after_midnight}"),
    ("9,,Sunday,22:00,10:00 PM,1", "“10:00 PM” has to be later than 22:00. {after_midnight}"),
    ("9,,Sunday,,00:00,1", "“00:00” has to be later than 00:00. {after_midnight}"),
    ("9,,Sunday,7,,1", "“7” isn't a time such as 07:40."),
    ("9,,Sunday,,48:00,1", "“48:00” isn't a time such as 07:40."),
    ("9,,Monday,,,1", "“Monday” should be Weekday, Saturday or Sunday."),
    ("9,,Sunday,,,0", "“0” isn't a number of trips from 1 to 99."),
    ("9,,Sunday,,,100", "“100” isn't a number of trips from 1 to 99."),
    ("9,,Sunday,,,1.5", "“1.5” isn't a number of trips from 1 to 99."),
    ("9,,Sunday", "“” isn't a number of trips from 1 to 99."),
    (",,Sunday,,,1", "The route is missing."),
    ("9,,Sunday,,,1,x", "There are more cells than headings. A name with a comma needs quotes."),
  )
  expect refusals("{four_quotas}\n{row}") == ["6: {message}"]
  expect read_plan("{four_quotas}\n{row}").plan is none
}

test "a quota may run past midnight, or end where another begins" {
  row = each("9,,sunday,10:00 PM,26:00,1", "5,Out,Weekday,,06:00,1", "5,out,,,,1")
  expect read_plan("{four_quotas}\n{row}").plan?.quotas.size == 5
}

test "a row of totals changes no plan, wherever it is" (spelling: Spelling, trips: u8?) {
  var lines = four_quotas.lines().map(line => "{line}")
  lines.insert(each(1..=5), "{spell(spelling)},,,,,{trips.map(n => "{n}") else ""}")
  expect read_plan(lines.join("\n")) == read_plan(four_quotas)
}

test "every mistaken line is named, counting the blank ones" {
  expect refusals("route,trips\n\n5,x\n7,1\n\n7,2") == [
    "3: “x” isn't a number of trips from 1 to 99.",
    "6: A trip could fit both this quota and the one on line 4.",
  ]
}

expect refusals("route,trips\n,\n") == ["1: There are no quotas under the headings."]
expect refusals("route,trips\nTotal,7") == ["1: There are no quotas under the headings."]
expect refusals("route,trips,day,days") == ["1: Two headings both mean “days”. Rename one of them."]
expect refusals("route,days\n5,") == ["1: The first row has to name the columns. It lacks trips."]
expect refusals("route,trips,to,To\n5,1") == ["1: Two headings both mean “to”. Rename one of them."]

expect is_plan("\n{four_quotas}") and is_plan("Trips\tRoute\r\nx\t5")
expect not is_plan("route,departs,stop,on,off,trips\n5,7:00,A,1,0,1") and not is_plan("route\n5")
