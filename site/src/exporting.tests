// The balanced trips and the plan's progress, as Export lists and writes them.
import test_tabs { css, open_tab }
import ./rules/examples { four_quotas }
import ./steps { add_counts, add_plan, headed, monday_counts, table_rows, trip, try_plan, warnings }

with test_tabs

test "the export has the accepted trips, as they were repaired, and no others" {
  tab = open_tab("/")
  add_counts(tab, monday_counts)
  tab.click("Export")
  expect tab.is_disabled("Download balanced trips") and tab.is_disabled("Download recount sheet")

  tab.click("Queue")
  tab.type("Staying on", "2")
  tab.click("Pin 10 boardings at Depot")
  tab.click("Accept")
  tab.click("Export")
  expect tab.texts(css("h2")) == ["1 balanced trip", "0 trips to recount"]
  expect tab.has_text(css("main"), "It leaves out the 1 trip still to review.")
  expect table_rows(tab, 8) == ["Route 5 | 07:00 | Mon · Bus B1 | 0 | 10 | 8 | 2 | 6%"]

  tab.click("Download balanced trips")
  expect tab.downloads()[0].body.starts_with("\u{feff}")
  expect tab.downloads()[0].text().lines() == [
    "date,bus,route,direction,departs,stop,starting,on,off,carried,load,counted_on,counted_off,pinned",
    "Mon,B1,5,,07:00,Depot,0,10,0,,10,10,0,on",
    "Mon,B1,5,,07:00,Quay,,0,8,2,2,0,7,",
  ]
}

test "the plan's progress is exported in the plan's order, and added back it changes nothing" {
  tab = open_tab("/")
  add_counts(tab, headed([
    trip("06:00", 10, 10), trip("07:00", 10, 10), trip("08:00", 10, 10), trip("08:59", 10, 10),
  ]))
  tab.click("Export")
  expect not tab.is_visible("Download plan progress")
  add_plan(tab, four_quotas)
  for control in ["Export", "Download plan progress"] { tab.click(control) }
  file = tab.downloads()[0].text()
  expect file.lines()[1..] == [
    "5,Out,Weekday,06:00,09:00,2,4,0,0,0,0",
    "5,Out,Weekday,09:00,,1,0,0,0,0,1",
    "5,In,,,,1,0,0,0,0,1",
    "9,,Saturday,,,3,0,0,0,0,3",
  ]

  saved = tab.stored(:local, "survey")
  expect try_plan(tab, file)[1] == "It's the same as the plan that you have."
  expect warnings(tab).is_empty()
  tab.click("Use this plan")
  expect tab.stored(:local, "survey") == saved
}

test "a plan can be exported before it has any trips" {
  tab = open_tab("/")
  add_plan(tab, "route,trips\n5,2")
  for control in ["Export", "Download plan progress"] { tab.click(control) }
  expect tab.downloads()[0].text().lines()[1..] == ["5,,,,,2,0,0,0,0,2"]
}
