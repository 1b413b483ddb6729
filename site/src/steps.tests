// Steps and readings that the page's tests share.
import test_tabs { BrowserTab, css, role }

pub fn open_trip(tab: BrowserTab, time: Str) { tab.click(css(".trip-row", showing: time)) }

pub fn open_title(tab: BrowserTab) -> Text { tab.texts(css("#trip-title")).join("") }

// How many trips are to review, to recount and accepted.
pub fn tray_sizes(tab: BrowserTab) -> Text { tab.texts(css(".trays b")).join(" ") }

pub fn verdict(tab: BrowserTab) -> List<Text> { tab.texts(css(".verdict p > *")) }

// A count that the repair changes reads as the old number and then the new one.
pub fn boardings(tab: BrowserTab) -> Text { tab.texts(css(".count.boardings")).join(", ") }
pub fn exits(tab: BrowserTab) -> Text { tab.texts(css(".count.exits")).join(", ") }

// Leaves the dialog open, and returns what it says about the text.
pub fn try_pasting(tab: BrowserTab, text: Str) -> List<Text> {
  tab.click(role(:button, "Paste counts"))
  tab.type("Counts", "")
  tab.paste("Counts", text)
  tab.texts(css(".findings p"))
}

// Those of the preview's sentences that stand out.
pub fn warnings(tab: BrowserTab) -> List<Text> { tab.texts(css(".findings .caution:has(svg)")) }

pub fn add_counts(tab: BrowserTab, text: Str) {
  _ = try_pasting(tab, text)
  tab.click("Add to the survey")
}

// Leaves the question open, and returns its words.
pub fn try_removing(tab: BrowserTab) -> List<Text> {
  tab.click("Remove this trip")
  tab.texts(css("dialog h2, dialog p"))
}

pub fn remove_trip(tab: BrowserTab) {
  for control in ["Remove this trip", "Remove"] { tab.click(control) }
}

pub fn table_rows(tab: BrowserTab, columns: Size) -> List<Text> {
  tab.texts(css("tbody tr:has(.route-sign) > *")).chunks(columns).map(cells => cells.join(" | "))
}

// The rows of a trip of two stops, where `on` board at the first and `off` exit at stop B.
pub fn trip(
  departs: Str,
  on: Int,
  off: Int,
  date: Str = "2027-01-05",
  bus: Str = "",
  route: Str = "5",
  direction: Str = "Out",
  first_stop: Str = "A",
  starting: Str = "",
) -> Text {
  "{date},{bus},{route},{direction},{departs},{first_stop},{on},0,{starting}\n,,,,,B,0,{off},\n"
}

pub fn headed(trips: List<Text>) -> Text {
  "date,bus,route,direction,departs,stop,on,off,starting\n{trips.join("")}"
}

// Each of a list's trips, with its starting riders, those staying on, and its badge.
pub fn ends_and_badges(tab: BrowserTab, tray: Str) -> List<Text> {
  tab.click(css(".trays button", showing: tray))
  var found = List<Text>()
  for time in tab.texts(css(".trip-row strong")) {
    open_trip(tab, time)
    badge = tab.texts(css(".trip-row[aria-current=true] .badge")).join("")
    found.push("{time} {tab.value("Starting riders")} {tab.value("Staying on")} {badge}")
  }

  found
}

// Leaves the dialog open, and returns what it says about the plan.
pub fn try_plan(tab: BrowserTab, text: Str) -> List<Text> {
  tab.click("Routes")
  tab.click(if tab.is_visible("Add a plan") { "Add a plan" } else { "Replace the plan" })
  tab.type("Plan", "")
  tab.paste("Plan", text)
  tab.texts(css(".findings p"))
}

pub fn add_plan(tab: BrowserTab, text: Str) {
  _ = try_plan(tab, text)
  tab.click("Use this plan")
}

pub fn routes_heading(tab: BrowserTab) -> Text {
  tab.click("Routes")
  tab.texts(css("h2"))[0]
}

// Each route's total and then its quotas: what's still to survey, the trips wanted, and the
// figures.
pub fn quota_rows(tab: BrowserTab) -> List<Text> {
  tab.click("Routes")
  tab.texts(css(".quotas td.wrap, .quotas td.numeric")).chunks(7).map(cells => cells.join(" | "))
}

pub fn outside_rows(tab: BrowserTab) -> List<Text> {
  tab.click("Routes")
  tab.texts(css(".outside td")).chunks(6).map(cells => cells.join(" | "))
}

// Two linked trips, under a date that can't be compared. Neither balances.
pub const monday_counts = """
  date,bus,route,departs,stop,on,off
  Mon,B1,5,7:00,Depot,10,0
  Mon,B1,5,7:00,Quay,0,7
  Mon,B1,5,7:45,Quay,4,0
  Mon,B1,5,7:45,Depot,0,9
  """
