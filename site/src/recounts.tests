// Orders for recounts: their sheet, what ends one, and what brings one back.
import test_tabs { BrowserTab, css, open_tab }
import ./steps {
  add_counts, add_plan, ends_and_badges, headed, monday_counts, open_trip, outside_rows, quota_rows,
  remove_trip, routes_heading, table_rows, tray_sizes, trip, try_pasting, try_removing, warnings,
}

with test_tabs

const one_trip = "route,trips\n5,1"

test "a recount sheet can be filled in and pasted back" {
  tab = open_tab("/")
  add_counts(tab, monday_counts)
  tab.click("Order a recount")
  tab.click("Export")
  tab.click("Download recount sheet")
  sheet = tab.downloads()[0].text()
  expect sheet.lines()[1..] == ["Mon,B1,5,,07:00,Depot,,,", "Mon,B1,5,,07:00,Quay,,,"]

  add_counts(tab, sheet.replace("Depot,,", "Depot,8,").replace("Quay,,", "Quay,,8"))
  tab.click("Export")
  expect tab.texts(css("h2")) == ["1 balanced trip", "0 trips to recount"]
  expect table_rows(tab, 8) == ["Route 5 | 07:00 | Mon · Bus B1 | 0 | 8 | 8 | 0 | None"]
}

test "a recount that's made on another day is no longer owed" {
  tab = open_tab("/")
  add_counts(tab, monday_counts)
  tab.click("Order a recount")
  tab.click("Order a recount")
  add_counts(tab, "date,route,departs,stop,on,off\nTue,5,7:00,Depot,8,0\n,,,Quay,0,8")
  tab.click("2 Recount")
  expect tab.texts(css(".trip-row .badge")) == ["Recounted", "Ordered"]

  tab.click("Routes")
  expect table_rows(tab, 7) == ["Route 5 | 3 more trips |  | 1 | 0 | 0 | 1"]
  tab.click("Export")
  tab.click("Download recount sheet")
  expect tab.downloads()[0].text().lines()[1..]
    == ["Mon,B1,5,,07:45,Quay,,,", "Mon,B1,5,,07:45,Depot,,,"]
}

test "last month's survey doesn't answer the order for a recount, and a later one does" {
  tab = open_tab("/")
  add_counts(tab, headed([trip("07:00", 10, 7, bus: "B1")]))
  tab.click("Order a recount")
  add_counts(tab, headed([trip("07:00", 8, 8, date: "2026-12-06", bus: "B1")]))
  expect ends_and_badges(tab, "Accepted") == ["07:00 Out 0 0 As counted"]
  tab.click("Routes")
  expect table_rows(tab, 7) == ["Route 5 | 3 more trips |  | 1 | 0 | 0 | 1"]
  tab.click("Export")
  tab.click("Download recount sheet")
  expect tab.downloads()[0].text().lines()[1..]
    == ["2027-01-05,B1,5,Out,07:00,A,,,", "2027-01-05,B1,5,Out,07:00,B,,,"]

  add_counts(tab, headed([trip("07:00", 9, 9, date: each("2027-01-06", "Wed"), bus: "B1")]))
  expect ends_and_badges(tab, "Recount") == ["07:00 Out 0 0 Recounted"]
  tab.click("Routes")
  expect table_rows(tab, 7) == ["Route 5 | 2 more trips |  | 2 | 0 | 0 | 0"]
}

test "a recount outside the plan is still owed" {
  tab = open_tab("/")
  add_plan(tab, "route,direction,days,from,to,trips\n5,Out,,06:00,09:00,1")
  add_counts(tab, headed([trip("07:00", 10, 10), trip("10:00", 10, 7)]))
  tab.click("Order a recount")
  expect quota_rows(tab)[1] == "5 Out · Any day · 06:00–09:00 | None | 1 | 1 | 0 | 0 | 0"
  expect outside_rows(tab) == ["Route 5 Out | 1 more trip | 0 | 0 | 0 | 1"]
  expect routes_heading(tab) == "1 trip still to survey"
  expect tab.has_text(css("main"), "That includes 1 recount outside the plan.")
  tab.click("Export")
  tab.click("Download recount sheet")
  expect tab.downloads()[0].text().lines()[1..]
    == ["2027-01-05,,5,Out,10:00,A,,,", "2027-01-05,,5,Out,10:00,B,,,"]
}

test "a recount that's dated 1/5/2027 answers its order, but fits no quota that has days" {
  tab = open_tab("/")
  add_plan(tab, "route,days,trips\n5,Weekday,1")
  add_counts(tab, headed([trip("07:00", 10, 7)]))
  tab.click("Order a recount")
  add_counts(tab, headed([trip("07:00", 9, 9, date: "1/5/2027")]))
  expect ends_and_badges(tab, "Recount") == ["07:00 Out 0 0 Recounted"]
  expect outside_rows(tab) == ["Route 5 Out | None | 1 | 0 | 0 | 0"]
  expect routes_heading(tab) == "1 trip still to survey"
}

test "correcting a stop's spelling keeps its trip's recount, and new numbers end it" {
  tab = open_tab("/")
  add_plan(tab, one_trip)
  misspelled = headed([trip("07:00", 10, 3, first_stop: "Mian St"), trip("08:00", 10, 10)])
  add_counts(tab, misspelled)
  tab.click("Order a recount")

  said = try_pasting(tab, misspelled.replace("Mian", "Main"))
  tab.click("Add to the survey")
  expect routes_heading(tab) == "1 trip still to survey"
  expect said == [
    "1 trip's stops will be renamed. The numbers are the same, so they aren't new counts.",
    "1 trip that you already have will be skipped.",
  ]
  for control in ["Export", "Download recount sheet"] { tab.click(control) }
  expect tab.downloads()[0].text().lines()[1..]
    == ["2027-01-05,,5,Out,07:00,Main St,,,", "2027-01-05,,5,Out,07:00,B,,,"]

  _ = try_pasting(tab, headed([trip("07:00", 9, 9)]))
  expect warnings(tab) == [
    "1 trip will replace earlier counts.",
    "1 trip will no longer be owed a recount, as the paste has new counts for it.",
  ]
  tab.click("Add to the survey")
  expect routes_heading(tab) == "Surveying is done"
}

test "a trip that has been recounted stays so when its stops are renamed" {
  tab = open_tab("/")
  first = headed([trip("07:00", 10, 3)])
  add_counts(tab, first)
  tab.click("Order a recount")
  add_counts(tab, headed([trip("07:00", 9, 9, date: "2027-01-06")]))
  add_counts(tab, first.replace(",A,", ",a,"))
  expect tray_sizes(tab) == "0 1 1"
  tab.click("1 Recount")
  expect tab.texts(css(".trip-row .badge")) == ["Recounted"]
}

test "an old sheet can overwrite a recount that's in the queue, and no order comes back" {
  tab = open_tab("/")
  add_counts(tab, headed([trip("07:00", 20, 3)]))
  tab.click("Order a recount")
  add_counts(tab, headed([trip("07:00", 20, 19)]))
  expect try_pasting(tab, headed([trip("07:00", 20, 3)]))
    == ["1 trip will join the queue.", "1 trip will replace earlier counts."]
  tab.click("Add to the survey")
  expect tray_sizes(tab) == "1 0 0" and tab.texts(css(".trip-row .badge")) == ["17 extra on"]
}

test "a trip's recount and its place in the plan go with it, and the plan stays" {
  tab = open_tab("/")
  add_plan(tab, "route,direction,days,from,to,trips\n5,Out,,06:00,09:00,1")
  add_counts(tab, headed([trip("07:00", 10, 10), trip("10:00", 10, 7)]))
  tab.click("Order a recount")
  expect routes_heading(tab) == "1 trip still to survey" and outside_rows(tab).size == 1

  for control in ["Queue", "1 Recount"] { tab.click(control) }
  remove_trip(tab)
  expect tab.is_visible("No recounts are ordered")
  expect routes_heading(tab) == "Surveying is done" and outside_rows(tab).is_empty()
  tab.click("Export")
  expect tab.is_visible("0 trips to recount") and tab.is_disabled("Download recount sheet")

  for control in ["Queue", "1 Accepted"] { tab.click(control) }
  remove_trip(tab)
  expect routes_heading(tab) == "1 trip still to survey" and tab.is_visible("Replace the plan")
}

test "the question says when a recount will be owed again" {
  tab = open_tab("/")
  add_counts(tab, headed([trip("07:00", 10, 7)]))
  tab.click("Order a recount")
  add_counts(tab, headed([trip("07:00", 10, 9, date: "2027-01-06")]))
  expect try_removing(tab)[1]
    == "It's dated 2027-01-06, and has no bus. Its counts, pins and decisions go too. "
      + "The 07:00 Out on route 5 (2027-01-05) will be owed a recount again."
  for control in ["Remove", "Export"] { tab.click(control) }
  expect tab.is_visible("1 trip to recount")
}

// The dates of the trips that are owed a recount.
fn owed(tab: BrowserTab) -> List<Text> {
  tab.click(css(".trays button", showing: "Recount"))
  tab.texts(css(".trip-row:has(.badge.warning) small"))
}

test "removing a mistaken trip brings back its order, though a later day's was already in" {
  tab = open_tab("/")
  add_plan(tab, one_trip)
  add_counts(tab, headed([trip("07:00", 10, 3), trip("07:00", 12, 12, date: "2027-01-06")]))
  tab.click("Order a recount")
  (on, off, date, tray) = each((10, 3, "1/5/2027", "To review"), (9, 9, "2027-01-07", "Accepted"))
  add_counts(tab, headed([trip("07:00", on, off, date: date)]))
  expect owed(tab).is_empty()

  tab.reload()
  tab.click(css(".trays button", showing: tray))
  open_trip(tab, date)
  expect try_removing(tab)[1]
    == "It's dated {date}, and has no bus. Its counts, pins and decisions go too. "
      + "The 07:00 Out on route 5 (2027-01-05) will be owed a recount again."
  tab.click("Remove")
  expect routes_heading(tab) == "1 trip still to survey"
}

test "a trip that has been recounted itself still answers the order that it came in after" {
  tab = open_tab("/")
  for (off, date) in [(3, "2027-01-05"), (4, "2027-01-06")] {
    add_counts(tab, headed([trip("07:00", 10, off, date: date)]))
    tab.click("Order a recount")
  }

  add_counts(tab, headed([trip("07:00", 9, 9, date: "2027-01-07")]))
  tab.click("1 Accepted")
  remove_trip(tab)
  expect owed(tab) == ["2027-01-06"]

  open_trip(tab, "2027-01-06")
  remove_trip(tab)
  expect owed(tab) == ["2027-01-05"]
}
