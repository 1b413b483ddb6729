import test_tabs { css, open_tab }
import ./steps { add_counts, headed, open_trip, standings, table_rows, trip }

with test_tabs

test "the routes that lack the most trips come first" {
  tab = open_tab("/")
  tab.click("Routes")
  expect tab.texts(css("h2")) == ["2 routes need more surveying"]
  expect table_rows(tab, 7) == [
    "Route 31 | 2 more trips |  | 1 | 1 | 0 | 0",
    "Route 24 | 1 more trip |  | 1 | 2 | 0 | 0",
    "Route 12 | Depends on the queue |  | 1 | 3 | 0 | 0",
    "Route 7 | None |  | 4 | 2 | 0 | 0",
  ]
  expect tab.count(css("td .good")) == 7 and tab.count(css("td .waiting")) == 8
  expect tab.count(css("td .missing")) == 3

  tab.type("Good trips wanted on each route", "1")
  tab.press("enter")
  tab.reload()
  tab.click("Routes")
  expect tab.texts(css("h2")) == ["No route needs more surveying"]
}

test "a heavy repair doesn't count as good, and a recount is owed even on a full route" {
  tab = open_tab("/")
  tab.click("Order a recount")
  for time in ["09:20", "16:40"] {
    open_trip(tab, time)
    tab.click("Accept")
  }

  tab.click("Routes")
  expect table_rows(tab, 7) == [
    "Route 31 | 3 more trips |  | 1 | 0 | 1 | 0",
    "Route 24 | 1 more trip |  | 2 | 1 | 0 | 0",
    "Route 7 | 1 more trip |  | 4 | 1 | 0 | 1",
    "Route 12 | Depends on the queue |  | 1 | 3 | 0 | 0",
  ]
  expect tab.count(css("td .missing")) == 4 and tab.count(css("td .recount")) == 1
}

test "the heading says so when only the queue stands between her and being done" {
  tab = open_tab("/")
  sound = ["06:00", "09:00", "12:00"].map(time => trip(time, 10, 10, bus: "B1"))
  (exits, accepted) = each((9, "No route needs"), (7, "1 route needs"))
  add_counts(tab, headed(sound + [trip("15:00", 10, exits, bus: "B1")]))
  tab.click("Routes")
  expect tab.texts(css("h2")) == ["Whether to survey more depends on the queue"]

  for control in ["Queue", "Accept", "Routes"] { tab.click(control) }
  expect tab.texts(css("h2")) == ["{accepted} more surveying"]
}

const counts = """
  date,bus,route,departs,stop,on,off
  Mon,B1,5,7:00,Depot,10,0
  Mon,B1,5,7:00,Quay,0,7
  Mon,B1,5,7:45,Quay,4,0
  Mon,B1,5,7:45,Depot,0,9
  """

test "the export has the accepted trips, as they were repaired, and no others" {
  tab = open_tab("/")
  add_counts(tab, counts)
  tab.click("Export")
  expect tab.is_disabled("Download balanced trips") and tab.is_disabled("Download recount sheet")

  tab.click("Queue")
  tab.type("Staying on", "2")
  tab.click("Pin 10 boardings at Depot")
  tab.click("Accept")
  tab.click("Export")
  expect tab.texts(css("h2")) == ["1 balanced trip", "0 trips to recount"]
  expect tab.has_text(css("main"), "It leaves out the 1 trip still to review.")
  expect table_rows(tab, 8) == ["Route 5 | 07:00 | Mon · Bus B1 | 0 | 10 | 8 | 2 | 6%"]

  tab.click("Download balanced trips")
  expect tab.downloads()[0].body.starts_with("\u{feff}")
  expect tab.downloads()[0].text().lines() == [
    "date,bus,route,direction,departs,stop,starting,on,off,carried,load,counted_on,counted_off,pinned",
    "Mon,B1,5,,07:00,Depot,0,10,0,,10,10,0,on",
    "Mon,B1,5,,07:00,Quay,,0,8,2,2,0,7,",
  ]
}

test "a recount sheet can be filled in and pasted back" {
  tab = open_tab("/")
  add_counts(tab, counts)
  tab.click("Order a recount")
  tab.click("Export")
  tab.click("Download recount sheet")
  sheet = tab.downloads()[0].text()
  expect sheet.lines()[1..] == ["Mon,B1,5,,07:00,Depot,,,", "Mon,B1,5,,07:00,Quay,,,"]

  add_counts(tab, sheet.replace("Depot,,", "Depot,8,").replace("Quay,,", "Quay,,8"))
  tab.click("Export")
  expect tab.texts(css("h2")) == ["1 balanced trip", "0 trips to recount"]
  expect table_rows(tab, 8) == ["Route 5 | 07:00 | Mon · Bus B1 | 0 | 8 | 8 | 0 | None"]
}

test "a recount that's made on another day is no longer owed" {
  tab = open_tab("/")
  add_counts(tab, counts)
  tab.click("Order a recount")
  tab.click("Order a recount")
  add_counts(tab, "date,route,departs,stop,on,off\nTue,5,7:00,Depot,8,0\n,,,Quay,0,8")
  tab.click("2 Recount")
  expect tab.texts(css(".trip-row .badge")) == ["Recounted", "Ordered"]

  tab.click("Routes")
  expect table_rows(tab, 7) == ["Route 5 | 3 more trips |  | 1 | 0 | 0 | 1"]
  tab.click("Export")
  tab.click("Download recount sheet")
  expect tab.downloads()[0].text().lines()[1..]
    == ["Mon,B1,5,,07:45,Quay,,,", "Mon,B1,5,,07:45,Depot,,,"]
}

test "last month's survey doesn't answer the order for a recount, and a later one does" {
  tab = open_tab("/")
  add_counts(tab, headed([trip("07:00", 10, 7, bus: "B1")]))
  tab.click("Order a recount")
  add_counts(tab, headed([trip("07:00", 8, 8, date: "2026-12-06", bus: "B1")]))
  expect standings(tab, "Accepted") == ["07:00 Out 0 0 As counted"]
  tab.click("Routes")
  expect table_rows(tab, 7) == ["Route 5 | 3 more trips |  | 1 | 0 | 0 | 1"]
  tab.click("Export")
  tab.click("Download recount sheet")
  expect tab.downloads()[0].text().lines()[1..]
    == ["2027-01-05,B1,5,Out,07:00,A,,,", "2027-01-05,B1,5,Out,07:00,B,,,"]

  add_counts(tab, headed([trip("07:00", 9, 9, date: each("2027-01-06", "Wed"), bus: "B1")]))
  expect standings(tab, "Recount") == ["07:00 Out 0 0 Recounted"]
  tab.click("Routes")
  expect table_rows(tab, 7) == ["Route 5 | 2 more trips |  | 2 | 0 | 0 | 0"]
}

test "a long route's name can be read in full on every screen, even on a phone" {
  tab = open_tab("/")
  add_counts(tab, counts.replace(",5,", ",Airport Express Northern Circular,"))
  tab.click("Accept")
  for width in [1280, 360] {
    tab.resize(width, 800)
    for screen in ["Routes", "Export", "Queue"] {
      tab.click(screen)
      expect not tab.overflows_horizontally(css(".panel .route-sign"))
      expect not tab.overflows_horizontally(css("html"))
    }
  }
}
