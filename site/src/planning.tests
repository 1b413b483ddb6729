// Adding, replacing and removing a plan.
import test_tabs { css, open_tab }
import ./rules/columns { CountsColumn }
import ./rules/examples { four_quotas }
import ./steps {
  add_counts, add_plan, headed, outside_rows, routes_heading, table_rows, tray_sizes, trip,
  try_plan, warnings,
}

with test_tabs

test "a plan's preview says what it replaces, and how many trips would fall outside it" {
  tab = open_tab("/")
  add_counts(tab, headed([trip("05:00", 10, 7), trip("05:30", 10, 10), trip("07:00", 10, 10)]))
  tab.click("Order a recount")
  add_counts(tab, headed([trip("05:00", 10, 10, date: "2027-01-06")]))

  // The trip that was recounted counts nowhere.
  expect try_plan(tab, four_quotas) == [
    "The plan has 4 quotas on 2 routes, and asks for 7 good trips.",
    "2 of your trips will fall outside the plan.",
  ]
  tab.click("Use this plan")
  expect try_plan(tab, "route,trips\n5,4").size == 3
  expect warnings(tab) == ["It will replace the whole of the plan that you have."]
  tab.click("Use this plan")
  expect routes_heading(tab) == "1 trip still to survey"
  tab.click("Queue")
  expect tray_sizes(tab) == "0 1 3"
}

test "a plan that's refused names its lines, and leaves the old one in place" {
  tab = open_tab("/")
  add_plan(tab, four_quotas)
  for (row, said) in [
    ("5,Out,,08:00,08:30,1", "Line 6: A trip could fit both this quota and the one on line 2."),
    ("9,North,Saturday,,,1", "Line 6: A trip could fit both this quota and the one on line 5."),
    ("9,,Sunday,22:00,02:00,1", "Line 6: “02:00” has to be later than 22:00."),
    ("9,,Monday,,,1", "Line 6: “Monday” should be"),
    ("9,,Sunday,,,0", "Line 6: “0” isn't a number of trips"),
  ] {
    findings = try_plan(tab, "{four_quotas}\n{row}")
    expect findings.size == 1 and findings[0].starts_with(said) and tab.is_disabled("Use this plan")
    tab.click("Cancel")
    expect routes_heading(tab) == "7 trips still to survey"
  }

  for row in ["9,,sunday,10:00 PM,26:00,1", "5,Out,Weekday,,06:00,1"] {
    add_plan(tab, "{four_quotas}\n{row}")
    expect routes_heading(tab) == "8 trips still to survey"
  }
}

test "the plan and the trips are removed apart, and each comes back with Undo" {
  tab = open_tab("/")
  add_counts(tab, headed([trip("07:00", 10, 10)]))
  add_plan(tab, four_quotas)
  expect routes_heading(tab) == "6 trips still to survey"
  for control in ["Remove all trips", "Remove"] { tab.click(control) }
  expect routes_heading(tab) == "7 trips still to survey"
  tab.click("Undo")
  expect routes_heading(tab) == "6 trips still to survey"

  for control in ["Remove the plan", "Cancel"] { tab.click(control) }
  expect routes_heading(tab) == "6 trips still to survey"
  for control in ["Remove the plan", "Remove"] { tab.click(control) }
  expect table_rows(tab, 7) == ["Route 5 | 3 more trips |  | 1 | 0 | 0 | 0"]
  tab.press("ctrl+z")
  expect routes_heading(tab) == "6 trips still to survey"
}

test "a plan's file can be opened before there are any trips" {
  tab = open_tab("/")
  tab.add_file("plan.csv", "text/csv", "\u{feff}{four_quotas}".replace(",", ";").bytes)
  for control in ["Remove all trips", "Remove", "Routes", "Add a plan"] { tab.click(control) }
  tab.drop_files(css(".drop-zone"), ["plan.csv"])
  tab.click("Use this plan")
  expect routes_heading(tab) == "7 trips still to survey"
}

test "a plan may be headed dir and day, as counts may" {
  tab = open_tab("/")
  add_plan(tab, "route,dir,day,trips\n5,In,Saturday,1")
  add_counts(tab, headed([trip("07:00", 10, 10)]))
  expect routes_heading(tab) == "1 trip still to survey" and outside_rows(tab).size == 1

  for control in ["Export", "Download plan progress"] { tab.click(control) }
  _ = try_plan(tab, tab.downloads()[0].text())
  expect warnings(tab) == ["1 of your trips will fall outside the plan."]
}

test "a plan's preview names a column that it ignores, and the plan can still be used" {
  tab = open_tab("/")
  _ = try_plan(tab, "route,period,trips\n5,AM,1")
  expect warnings(tab) == ["The column “period” is ignored."]
  tab.click("Use this plan")
  expect routes_heading(tab) == "1 trip still to survey"
}

test "a refused plan's preview names its ignored columns too, since they may be why" {
  tab = open_tab("/")
  expect try_plan(tab, "route,period,,trips\n5,AM,Out,1\n5,PM,In,1") == [
    "Line 3: A trip could fit both this quota and the one on line 2.",
    "The column “period” is ignored.",
    "Column 3 has no heading, and is ignored.",
  ]
}

test "each column either narrows a plan's quota or is named in the preview, and not both" {
  set_time_limit(2m)
  tab = open_tab("/")
  add_plan(tab, "route,trips\n5,1")
  of_counts = CountsColumn.all.flat_map(column => column.names.split(',').list().map(it => "{it}"))
  for heading in of_counts + ["Days", "DIR", "Day", "Day of week", "trips wanted", "Période"] {
    if heading == "route" { continue }
    said = try_plan(tab, "route,trips,{heading}\n5,1,Saturday")
    is_read = not said.has("It's the same as the plan that you have.")
    expect is_read == (heading.lower_ascii() is "direction" | "dir" | "days" | "day")
    expect warnings(tab).any(warning => warning.contains("“{heading}”")) != is_read
    tab.click("Cancel")
  }
}

test "a plan's row of totals isn't a route" {
  tab = open_tab("/")
  expect try_plan(tab, "route,trips\n5,3\n9,4\n{each("Total,7", "Grand total:,120")}")[0]
    == "The plan has 2 quotas on 2 routes, and asks for 7 good trips."
  tab.click("Use this plan")
  expect routes_heading(tab) == "7 trips still to survey"
}

test "a plan that's pasted anywhere in Routes opens its own dialog, and counts open theirs" {
  tab = open_tab("/")
  tab.click("Routes")
  tab.paste("Routes", headed([trip("07:00", 10, 10)]))
  expect tab.texts(css("dialog h2")) == ["Paste counts"]
  tab.click("Cancel")

  tab.paste("Routes", four_quotas)
  expect tab.texts(css("dialog h2")) == ["Paste a plan"] and tab.value("Plan") == four_quotas

  // One dialog never opens over the other.
  tab.paste("Cancel", headed([trip("07:00", 10, 10)]))
  expect tab.texts(css("dialog h2")) == ["Paste a plan"] and tab.value("Plan") == four_quotas
}
