// What ends an order for a recount, and what brings one back.
import test_tabs { BrowserTab, css, open_tab }
import ./steps {
  add_counts, add_plan, headed, open_trip, remove_trip, routes_heading, tray_sizes, trip,
  try_pasting, try_removing, warnings,
}

with test_tabs

const one_trip = "route,trips\n5,1"

test "correcting a stop's spelling keeps its trip's recount, and new numbers end it" {
  tab = open_tab("/")
  add_plan(tab, one_trip)
  misspelled = headed([trip("07:00", 10, 3, first_stop: "Mian St"), trip("08:00", 10, 10)])
  add_counts(tab, misspelled)
  tab.click("Order a recount")

  said = try_pasting(tab, misspelled.replace("Mian", "Main"))
  tab.click("Add to the survey")
  expect routes_heading(tab) == "1 trip still to survey"
  expect said == [
    "1 trip's stops will be renamed. The numbers are the same, so they aren't new counts.",
    "1 trip that you already have will be skipped.",
  ]
  for control in ["Export", "Download recount sheet"] { tab.click(control) }
  expect tab.downloads()[0].text().lines()[1..]
    == ["2027-01-05,,5,Out,07:00,Main St,,,", "2027-01-05,,5,Out,07:00,B,,,"]

  _ = try_pasting(tab, headed([trip("07:00", 9, 9)]))
  expect warnings(tab) == [
    "1 trip will replace earlier counts.",
    "1 trip will no longer be owed a recount, as the paste has new counts for it.",
  ]
  tab.click("Add to the survey")
  expect routes_heading(tab) == "Surveying is done"
}

test "a trip that has been recounted stays so when its stops are renamed" {
  tab = open_tab("/")
  first = headed([trip("07:00", 10, 3)])
  add_counts(tab, first)
  tab.click("Order a recount")
  add_counts(tab, headed([trip("07:00", 9, 9, date: "2027-01-06")]))
  add_counts(tab, first.replace(",A,", ",a,"))
  expect tray_sizes(tab) == "0 1 1"
  tab.click("1 Recount")
  expect tab.texts(css(".trip-row .badge")) == ["Recounted"]
}

// The dates of the trips that are owed a recount.
fn owed(tab: BrowserTab) -> List<Text> {
  tab.click(css(".trays button", showing: "Recount"))
  tab.texts(css(".trip-row:has(.badge.warning) small"))
}

test "removing a mistaken trip brings back its order, though a later day's was already in" {
  tab = open_tab("/")
  add_plan(tab, one_trip)
  add_counts(tab, headed([trip("07:00", 10, 3), trip("07:00", 12, 12, date: "2027-01-06")]))
  tab.click("Order a recount")
  (on, off, date, tray) = each((10, 3, "1/5/2027", "To review"), (9, 9, "2027-01-07", "Accepted"))
  add_counts(tab, headed([trip("07:00", on, off, date: date)]))
  expect owed(tab).is_empty()

  tab.reload()
  tab.click(css(".trays button", showing: tray))
  open_trip(tab, date)
  expect try_removing(tab)[1]
    == "It's dated {date}, and has no bus. Its counts, pins and decisions go too. "
      + "The 07:00 Out on route 5 (2027-01-05) will be owed a recount again."
  tab.click("Remove")
  expect routes_heading(tab) == "1 trip still to survey"
}

test "a trip that has been recounted itself still answers the order that it came in after" {
  tab = open_tab("/")
  for (off, date) in [(3, "2027-01-05"), (4, "2027-01-06")] {
    add_counts(tab, headed([trip("07:00", 10, off, date: date)]))
    tab.click("Order a recount")
  }

  add_counts(tab, headed([trip("07:00", 9, 9, date: "2027-01-07")]))
  tab.click("1 Accepted")
  remove_trip(tab)
  expect owed(tab) == ["2027-01-06"]

  open_trip(tab, "2027-01-06")
  remove_trip(tab)
  expect owed(tab) == ["2027-01-05"]
}
