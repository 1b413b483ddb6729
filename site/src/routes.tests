// What Routes shows when there's no plan.
import test_tabs { css, open_tab }
import ./steps { add_counts, headed, open_trip, table_rows, trip }

with test_tabs

test "the routes that lack the most trips come first" {
  tab = open_tab("/")
  tab.click("Routes")
  expect tab.texts(css("h2")) == ["2 routes need more surveying"]
  expect table_rows(tab, 7) == [
    "Route 31 | 2 more trips |  | 1 | 1 | 0 | 0",
    "Route 24 | 1 more trip |  | 1 | 2 | 0 | 0",
    "Route 12 | Depends on the queue |  | 1 | 3 | 0 | 0",
    "Route 7 | None |  | 4 | 2 | 0 | 0",
  ]
  expect tab.count(css("td .good")) == 7 and tab.count(css("td .waiting")) == 8
  expect tab.count(css("td .missing")) == 3

  tab.type("Good trips wanted on each route", "1")
  tab.press("enter")
  tab.reload()
  tab.click("Routes")
  expect tab.texts(css("h2")) == ["No route needs more surveying"]
}

test "a heavy repair doesn't count as good, and a recount is owed even on a full route" {
  tab = open_tab("/")
  tab.click("Order a recount")
  for time in ["09:20", "16:40"] {
    open_trip(tab, time)
    tab.click("Accept")
  }

  tab.click("Routes")
  expect table_rows(tab, 7) == [
    "Route 31 | 3 more trips |  | 1 | 0 | 1 | 0",
    "Route 24 | 1 more trip |  | 2 | 1 | 0 | 0",
    "Route 7 | 1 more trip |  | 4 | 1 | 0 | 1",
    "Route 12 | Depends on the queue |  | 1 | 3 | 0 | 0",
  ]
  expect tab.count(css("td .missing")) == 4 and tab.count(css("td .recount")) == 1
}

test "the heading says so when only the queue stands between her and being done" {
  tab = open_tab("/")
  sound = ["06:00", "09:00", "12:00"].map(time => trip(time, 10, 10, bus: "B1"))
  (exits, accepted) = each((9, "No route needs"), (7, "1 route needs"))
  add_counts(tab, headed(sound + [trip("15:00", 10, exits, bus: "B1")]))
  tab.click("Routes")
  expect tab.texts(css("h2")) == ["Whether to survey more depends on the queue"]

  for control in ["Queue", "Accept", "Routes"] { tab.click(control) }
  expect tab.texts(css("h2")) == ["{accepted} more surveying"]
}
