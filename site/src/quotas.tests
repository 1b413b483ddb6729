// What Routes shows when there's a plan.
import test_tabs { becomes_true, css, open_tab }
import ./rules/examples { four_quotas }
import ./steps {
  add_counts, add_plan, headed, outside_rows, quota_rows, routes_heading, trip, try_pasting,
  warnings,
}

with test_tabs

test "every quota is shown before it has any trips, and again after a reload" {
  tab = open_tab("/")
  add_plan(tab, four_quotas)
  if each(false, true) { tab.reload() }
  expect quota_rows(tab) == [
    "Route 5 3 quotas | 4 more trips | 4 | 0 | 0 | 0 | 0",
    "5 Out · Weekday · 06:00–09:00 | 2 more trips | 2 | 0 | 0 | 0 | 0",
    "5 Out · Weekday · From 09:00 | 1 more trip | 1 | 0 | 0 | 0 | 0",
    "5 In · Any day · Any time | 1 more trip | 1 | 0 | 0 | 0 | 0",
    "Route 9 1 quota | 3 more trips | 3 | 0 | 0 | 0 | 0",
    "9 Any direction · Saturday · Any time | 3 more trips | 3 | 0 | 0 | 0 | 0",
  ]
  expect tab.texts(css("h2")) == ["7 trips still to survey"]
}

test "one quota's spare trips don't help another, and the route that needs most comes first" {
  tab = open_tab("/")
  add_counts(tab, headed([
    trip("06:00", 10, 10), trip("07:00", 10, 10), trip("08:00", 10, 10), trip("08:59", 10, 10),
  ]))
  expect routes_heading(tab) == "No route needs more surveying"
  add_plan(tab, four_quotas)
  expect quota_rows(tab) == [
    "Route 9 1 quota | 3 more trips | 3 | 0 | 0 | 0 | 0",
    "9 Any direction · Saturday · Any time | 3 more trips | 3 | 0 | 0 | 0 | 0",
    "Route 5 3 quotas | 2 more trips | 4 | 4 | 0 | 0 | 0",
    "5 Out · Weekday · 06:00–09:00 | None | 2 | 4 | 0 | 0 | 0",
    "5 Out · Weekday · From 09:00 | 1 more trip | 1 | 0 | 0 | 0 | 0",
    "5 In · Any day · Any time | 1 more trip | 1 | 0 | 0 | 0 | 0",
  ]
  expect routes_heading(tab) == "5 trips still to survey"
}

test "routes that need the same keep the plan's order, and gather their quotas" {
  tab = open_tab("/")
  add_plan(tab, "route,from,to,trips\n9,12:00,,1\n12,,,2\n9,,12:00,1\n10,,,2")
  expect tab.texts(css(".quota")) == [
    "9 Any direction · Any day · From 12:00",
    "9 Any direction · Any day · Before 12:00",
    "12 Any direction · Any day · Any time",
    "10 Any direction · Any day · Any time",
  ]
}

test "a trip that's too early is outside the plan, and one after midnight keeps its day" {
  tab = open_tab("/")
  add_plan(tab, four_quotas)
  _ = try_pasting(tab, headed([
    trip("05:59", 10, 10),
    trip("09:00", 10, 10),
    trip("24:10", 10, 10, date: "2027-01-08"),
  ]))
  expect warnings(tab) == ["1 new trip will fall outside the plan, on route 5 Out."]
  tab.click("Add to the survey")
  expect quota_rows(tab)[1..3] == [
    "5 Out · Weekday · 06:00–09:00 | 2 more trips | 2 | 0 | 0 | 0 | 0",
    "5 Out · Weekday · From 09:00 | None | 1 | 2 | 0 | 0 | 0",
  ]
  expect outside_rows(tab) == ["Route 5 Out | None | 1 | 0 | 0 | 0"]
  expect tab.texts(css("h2")) == ["6 trips still to survey", "Outside the plan"]
  tab.click("Export")
  tab.click("Download balanced trips")
  expect tab.downloads()[0].text().lines().size == 1 + 3 * 2
}

test "another day, an unreadable date or another spelling puts a trip outside the plan" {
  tab = open_tab("/")
  add_plan(tab, four_quotas)
  add_counts(tab, headed([
    trip("07:00", 10, 10, date: "2027-01-09"),
    trip("07:10", 10, 10, date: "1/5/2027"),
    trip("07:20", 10, 10, direction: "Outbound"),
    trip("07:30", 10, 10, date: "1/5/2027", direction: "In"),
  ]))
  expect quota_rows(tab)[3] == "5 In · Any day · Any time | None | 1 | 1 | 0 | 0 | 0"
  expect outside_rows(tab)
    == ["Route 5 Out | None | 2 | 0 | 0 | 0", "Route 5 Outbound | None | 1 | 0 | 0 | 0"]
  expect routes_heading(tab) == "6 trips still to survey"
}

test "a quota follows a trip through the queue, a heavy repair and a recount" {
  tab = open_tab("/")
  quota = "5 Out · Weekday · 06:00–09:00"
  add_plan(tab, four_quotas.lines()[..2].join("\n"))
  add_counts(tab, headed([trip("07:00", 10, 10), trip("08:00", 10, 7)]))
  expect quota_rows(tab) == [
    "Route 5 1 quota | Depends on the queue | 2 | 1 | 1 | 0 | 0",
    "{quota} | Depends on the queue | 2 | 1 | 1 | 0 | 0",
  ]
  expect routes_heading(tab) == "Whether to survey more depends on the queue"

  for control in ["Queue", "Accept"] { tab.click(control) }
  expect quota_rows(tab)[1] == "{quota} | 1 more trip | 2 | 1 | 0 | 1 | 0"
  for control in ["Queue", "2 Accepted"] { tab.click(control) }
  tab.click(css(".trip-row", showing: "08:00"))
  tab.click("Reopen")
  tab.press("r")
  expect quota_rows(tab)[1] == "{quota} | 1 more trip | 2 | 1 | 0 | 0 | 1"

  if each(true, false) {
    add_counts(tab, headed([trip("08:00", 9, 9, date: "2027-01-06")]))
    expect quota_rows(tab)[1] == "{quota} | None | 2 | 2 | 0 | 0 | 0"
    expect tab.texts(css("h2")) == ["Surveying is done"]
  } else {
    add_counts(tab, headed([trip("08:00", 9, 9, date: "2027-01-09")]))
    expect quota_rows(tab)[1] == "{quota} | 1 more trip | 2 | 1 | 0 | 0 | 0"
    expect outside_rows(tab) == ["Route 5 Out | None | 1 | 0 | 0 | 0"]
    expect routes_heading(tab) == "1 trip still to survey"
  }
}

test "long names and every figure fit on a phone" {
  tab = open_tab("/")
  name = "Airport Express Northern Circular"
  add_plan(tab, "route,direction,trips\n{name},Towards_the_northern_terminal_building,99")
  add_counts(tab, headed([trip("07:00", 10, 10)]))
  tab.click("Routes")
  for width in [1280, 780, 360] {
    tab.resize(width, 800)
    for part in [css("html"), css(".quotas"), css(".outside"), css(".quotas .route-sign")] {
      expect not tab.overflows_horizontally(part)
    }

    expect tab.texts(css(".quotas tr:has(.quota) .figure")) == ["99", "0", "0", "0", "0"]
  }
}

test "with 600 quotas and 900 trips, a route can be found, and so can the trips outside the plan" {
  set_time_limit(2m)
  tab = open_tab("/")
  quotas = List.filled_by(600, at => "R{100 + at / 20},{at % 20}:00,{at % 20 + 1}:00,2")
  add_plan(tab, "route,from,to,trips\n" + quotas.join("\n"))

  // Each route has a trip an hour, of which the last ten are too late for the plan.
  trips = List.filled_by(900, at => trip("{at % 30}:30", 10, 10, route: "R{100 + at / 30}"))
  add_counts(tab, headed(trips))
  expect routes_heading(tab) == "600 trips still to survey" and quota_rows(tab).size < 100

  tab.type("Find a route", "R129")
  expect becomes_true(2s, () => quota_rows(tab).size == 21)
  expect quota_rows(tab)[..2] == [
    "Route R129 20 quotas | 20 more trips | 40 | 20 | 0 | 0 | 0",
    "R129 Any direction · Any day · 00:00–01:00 | 1 more trip | 2 | 1 | 0 | 0 | 0",
  ]

  tab.resize(390, 800)
  tab.click("300 trips are outside the plan.")
  expect becomes_true(2s, () => tab.bounding_box(css("#outside")).y < 400.0)
  expect outside_rows(tab)[0] == "Route R100 Out | None | 10 | 0 | 0 | 0"
}
