// Removing one trip.
import test_tabs { BrowserTab, css, open_tab, wait }
import ./steps {
  add_counts, add_plan, headed, open_title, open_trip, outside_rows, remove_trip, routes_heading,
  standings, table_rows, tray_sizes, trip, try_pasting, try_removing,
}

with test_tabs

fn listed(tab: BrowserTab) -> List<Text> { tab.texts(css(".trip-row strong")) }

fn pins(tab: BrowserTab) -> List<Text> { tab.texts(css(".count[aria-pressed=true]")) }

fn faulty(times: [Str]) -> Text { headed(times.map(time => trip(time, 10, 7))) }

test "a copy under the wrong date leaves Routes and the export" {
  tab = open_tab("/")
  for date in ["2027-01-05", "1/5/2027"] {
    add_counts(tab, headed([trip("07:00", 10, 10, date: date)]))
  }

  tab.click("Routes")
  expect table_rows(tab, 7) == ["Route 5 | 2 more trips |  | 2 | 0 | 0 | 0"]

  for control in ["Queue", "2 Accepted"] { tab.click(control) }
  open_trip(tab, "1/5/2027")
  expect try_removing(tab) == [
    "Remove the 07:00 Out on route 5?",
    "It's dated 1/5/2027, and has no bus. Its counts, pins and decisions go too.",
  ]
  tab.click("Remove")
  expect tab.is_visible("Removed the 07:00 on route 5.")

  if each(false, true) { tab.reload() }
  tab.click("Routes")
  expect table_rows(tab, 7) == ["Route 5 | 3 more trips |  | 1 | 0 | 0 | 0"]
  for control in ["Export", "Download balanced trips"] { tab.click(control) }
  expect tab.downloads()[0].text().lines()[1..]
    == ["2027-01-05,,5,Out,07:00,A,0,10,0,,10,10,0,", "2027-01-05,,5,Out,07:00,B,,0,10,0,0,0,10,"]
}

test "the question gives a trip's bus, and says if it has no date" {
  tab = open_tab("/")
  add_counts(tab, "route,departs,bus,stop,on,off\n5,7:00,B9,A,10,0\n,,,B,0,7")
  expect try_removing(tab) == [
    "Remove the 07:00 on route 5?",
    "It has no date, and is on bus B9. Its counts, pins and decisions go too.",
  ]
}

test "Cancel changes nothing, and a removal opens the next trip and is one step for Undo" {
  tab = open_tab("/")
  add_counts(tab, faulty(["07:00", "08:00", "09:00"]))
  open_trip(tab, "08:00")
  tab.click("Pin 10 boardings at A")
  before = tab.stored(:local, "survey")
  for control in ["Remove this trip", "Cancel"] { tab.click(control) }
  expect tray_sizes(tab) == "3 0 0" and tab.stored(:local, "survey") == before

  remove_trip(tab)
  expect listed(tab) == ["07:00 Out", "09:00 Out"] and open_title(tab) == "09:00 Out"
  tab.click("Undo")
  expect open_title(tab) == "08:00 Out" and pins(tab) == ["10"]
  expect tab.stored(:local, "survey") == before
  tab.click("Redo")
  expect listed(tab) == ["07:00 Out", "09:00 Out"] and open_title(tab) == "09:00 Out"

  // After the last in the list comes the first, as it does after Accept.
  tab.click("Undo")
  open_trip(tab, "09:00")
  remove_trip(tab)
  expect open_title(tab) == "07:00 Out"
  tab.press("j")
  expect open_title(tab) == "08:00 Out" and pins(tab) == ["10"]
}

test "a removed trip is forgotten, and is new if it's pasted again" {
  tab = open_tab("/")
  add_counts(tab, faulty(["07:00"]))
  for control in ["Pin 10 boardings at A", "Accept", "1 Accepted"] { tab.click(control) }
  remove_trip(tab)
  if each(false, true) { tab.reload() }
  expect tab.is_visible("No trips yet") and tab.is_disabled("Remove all trips")

  expect try_pasting(tab, faulty(["07:00"])) == ["1 trip will join the queue."]
  tab.click("Add to the survey")
  expect open_title(tab) == "07:00 Out" and pins(tab).is_empty()
}

test "a trip's recount and its place in the plan go with it, and the plan stays" {
  tab = open_tab("/")
  add_plan(tab, "route,direction,days,from,to,trips\n5,Out,,06:00,09:00,1")
  add_counts(tab, headed([trip("07:00", 10, 10), trip("10:00", 10, 7)]))
  tab.click("Order a recount")
  expect routes_heading(tab) == "1 trip still to survey" and outside_rows(tab).size == 1

  for control in ["Queue", "1 Recount"] { tab.click(control) }
  remove_trip(tab)
  expect tab.is_visible("No recounts are ordered")
  expect routes_heading(tab) == "Surveying is done" and outside_rows(tab).is_empty()
  tab.click("Export")
  expect tab.is_visible("0 trips to recount") and tab.is_disabled("Download recount sheet")

  for control in ["Queue", "1 Accepted"] { tab.click(control) }
  remove_trip(tab)
  expect routes_heading(tab) == "1 trip still to survey" and tab.is_visible("Replace the plan")
}

test "a yes removes no other trip, if another tab has removed the one that was named" {
  first = open_tab("/")
  add_counts(first, faulty(["07:00", "08:00"]))
  second = open_tab("/")
  first.click("Remove this trip")
  remove_trip(second)
  if first.is_visible("Remove") { first.click("Remove") }
  expect listed(first) == ["08:00 Out"] and listed(second) == ["08:00 Out"]
}

test "a yes removes the trip that was named, if another tab has moved it in the list" {
  first = open_tab("/")
  add_counts(first, faulty(["07:00", "08:00", "09:00"]))
  second = open_tab("/")
  open_trip(first, "08:00")
  first.click("Remove this trip")
  remove_trip(second)
  first.click("Remove")
  expect listed(first) == ["09:00 Out"] and listed(second) == ["09:00 Out"]
}

test "what's left of the sample is still the sample" {
  tab = open_tab("/")
  remove_trip(tab)
  expect tray_sizes(tab) == "7 0 7"
  _ = try_pasting(tab, headed([trip("07:00", 10, 10)]))
  expect tab.is_checked("Remove the sample trips")
  tab.click("Add to the survey")
  expect tray_sizes(tab) == "0 0 1"
}

test "removing the sample a trip at a time ends as Remove all trips does" {
  set_time_limit(2m)
  (tab, cleared) = (open_tab("/"), open_tab("/", browser: "other"))
  for control in ["Remove all trips", "Remove"] { cleared.click(control) }
  for _ in 0..15 {
    if open_title(tab).is_empty() { tab.click(css(".trays button", showing: "Accepted")) }
    remove_trip(tab)
  }

  expect tab.is_visible("No trips yet")
  expect tab.stored(:local, "survey") == cleared.stored(:local, "survey")
}

const preamble = "It's dated 2027-01-05, and is on bus B1. Its counts, pins and decisions go too. "

test "the question names the trips that lose a removed one's riders, and Undo gives them back" {
  tab = open_tab("/")
  add_counts(tab, headed([
    trip("07:00", 10, 8, bus: "B1"),
    trip("08:30", 10, 9, bus: "B1", starting: "2"),
    trip("10:00", 4, 7, bus: "B1"),
  ]))
  tab.click("Mark 3 as staying on")
  for _ in 0..2 { tab.click("Accept") }
  tab.click("3 Accepted")
  open_trip(tab, "08:30")
  before = tab.stored(:local, "survey")
  expect try_removing(tab)[1]
    == preamble
      + "The 07:00 Out on route 5 will have 0 staying on instead of 2, and go back to the queue. "
      + "The 10:00 Out on route 5 will start with 0 aboard instead of 3, and go back to the queue."
  for control in ["Remove", "Undo"] { tab.click(control) }
  expect tab.stored(:local, "survey") == before

  tab.click("Redo")
  tab.reload()
  expect standings(tab, "To review") == ["07:00 Out 0 0 2 extra on", "10:00 Out 0 0 3 extra off"]
}

test "the question says when a recount will be owed again" {
  tab = open_tab("/")
  add_counts(tab, faulty(["07:00"]))
  tab.click("Order a recount")
  add_counts(tab, headed([trip("07:00", 10, 9, date: "2027-01-06")]))
  expect try_removing(tab)[1]
    == "It's dated 2027-01-06, and has no bus. Its counts, pins and decisions go too. "
      + "The 07:00 Out on route 5 (2027-01-05) will be owed a recount again."
  for control in ["Remove", "Export"] { tab.click(control) }
  expect tab.is_visible("1 trip to recount")
}

test "she's asked again if another tab gives the removal a new effect" {
  first = open_tab("/")
  add_counts(first, headed([trip("07:00", 10, 7, bus: "B1"), trip("08:00", 4, 7, bus: "B1")]))
  second = open_tab("/")
  expect try_removing(first)[1] == preamble.trim()
  second.click("Mark 3 as staying on")
  first.click("Remove")
  expect tray_sizes(second) == "2 0 0"
    and first.texts(css("dialog p"))
      == [preamble + "The 08:00 Out on route 5 will start with 0 aboard instead of 3."]
  wait(1s)
  first.click("Remove")
  expect standings(second, "To review") == ["08:00 Out 0 0 3 extra off"]
}

test "a trip can be removed on a phone, however long its names are" {
  tab = open_tab("/")
  tab.resize(320, 640)
  name = "Interchange".repeat(5)
  add_counts(tab, "route,departs,bus,stop,on,off\n{name},7:00,{name},A,10,0\n,,,B,0,7")
  button = tab.bounding_box("Remove this trip")
  expect 0.0 <= button.x and button.x + button.width <= 320.0
  expect tab.bounding_box("Order a recount").y == tab.bounding_box("Accept").y < button.y
  tab.click("Remove this trip")
  expect not tab.overflows_horizontally(css("dialog"))
  tab.click("Remove")
  expect tab.is_visible("No trips yet")
}
