// Removing one trip, or all of them.
import test_tabs { BrowserTab, css, open_tab, wait }
import ./steps {
  add_counts, ends_and_badges, headed, open_title, open_trip, remove_trip, table_rows, tray_sizes,
  trip, try_pasting, try_removing,
}

with test_tabs

fn listed(tab: BrowserTab) -> List<Text> { tab.texts(css(".trip-row strong")) }

fn pins(tab: BrowserTab) -> List<Text> { tab.texts(css(".count[aria-pressed=true]")) }

fn faulty(times: [Str]) -> Text { headed(times.map(time => trip(time, 10, 7))) }

test "a copy under the wrong date leaves Routes and the export" {
  tab = open_tab("/")
  for date in ["2027-01-05", "1/5/2027"] {
    add_counts(tab, headed([trip("07:00", 10, 10, date: date)]))
  }

  tab.click("Routes")
  expect table_rows(tab, 7) == ["Route 5 | 2 more trips |  | 2 | 0 | 0 | 0"]

  for control in ["Queue", "2 Accepted"] { tab.click(control) }
  open_trip(tab, "1/5/2027")
  expect try_removing(tab) == [
    "Remove the 07:00 Out on route 5?",
    "It's dated 1/5/2027, and has no bus. Its counts, pins and decisions go too.",
  ]
  tab.click("Remove")
  expect tab.is_visible("Removed the 07:00 on route 5.")

  if each(false, true) { tab.reload() }
  tab.click("Routes")
  expect table_rows(tab, 7) == ["Route 5 | 3 more trips |  | 1 | 0 | 0 | 0"]
  for control in ["Export", "Download balanced trips"] { tab.click(control) }
  expect tab.downloads()[0].text().lines()[1..]
    == ["2027-01-05,,5,Out,07:00,A,0,10,0,,10,10,0,", "2027-01-05,,5,Out,07:00,B,,0,10,0,0,0,10,"]
}

test "the question gives a trip's bus, and says if it has no date" {
  tab = open_tab("/")
  add_counts(tab, "route,departs,bus,stop,on,off\n5,7:00,B9,A,10,0\n,,,B,0,7")
  expect try_removing(tab) == [
    "Remove the 07:00 on route 5?",
    "It has no date, and is on bus B9. Its counts, pins and decisions go too.",
  ]
}

test "Cancel changes nothing, and a removal opens the next trip and is one step for Undo" {
  tab = open_tab("/")
  add_counts(tab, faulty(["07:00", "08:00", "09:00"]))
  open_trip(tab, "08:00")
  tab.click("Pin 10 boardings at A")
  before = tab.stored(:local, "survey")
  for control in ["Remove this trip", "Cancel"] { tab.click(control) }
  expect tray_sizes(tab) == "3 0 0" and tab.stored(:local, "survey") == before

  remove_trip(tab)
  expect listed(tab) == ["07:00 Out", "09:00 Out"] and open_title(tab) == "09:00 Out"
  tab.click("Undo")
  expect open_title(tab) == "08:00 Out" and pins(tab) == ["10"]
  expect tab.stored(:local, "survey") == before
  tab.click("Redo")
  expect listed(tab) == ["07:00 Out", "09:00 Out"] and open_title(tab) == "09:00 Out"

  // After the last in the list comes the first, as it does after Accept.
  tab.click("Undo")
  open_trip(tab, "09:00")
  remove_trip(tab)
  expect open_title(tab) == "07:00 Out"
  tab.press("j")
  expect open_title(tab) == "08:00 Out" and pins(tab) == ["10"]
}

test "a removed trip is forgotten, and is new if it's pasted again" {
  tab = open_tab("/")
  add_counts(tab, faulty(["07:00"]))
  for control in ["Pin 10 boardings at A", "Accept", "1 Accepted"] { tab.click(control) }
  remove_trip(tab)
  if each(false, true) { tab.reload() }
  expect tab.is_visible("No trips yet") and tab.is_disabled("Remove all trips")

  expect try_pasting(tab, faulty(["07:00"])) == ["1 trip will join the queue."]
  tab.click("Add to the survey")
  expect open_title(tab) == "07:00 Out" and pins(tab).is_empty()
}

test "a yes removes no other trip, if another tab has removed the one that was named" {
  first = open_tab("/")
  add_counts(first, faulty(["07:00", "08:00"]))
  second = open_tab("/")
  first.click("Remove this trip")
  remove_trip(second)
  if first.is_visible("Remove") { first.click("Remove") }
  expect listed(first) == ["08:00 Out"] and listed(second) == ["08:00 Out"]
}

test "a yes removes the trip that was named, if another tab has moved it in the list" {
  first = open_tab("/")
  add_counts(first, faulty(["07:00", "08:00", "09:00"]))
  second = open_tab("/")
  open_trip(first, "08:00")
  first.click("Remove this trip")
  remove_trip(second)
  first.click("Remove")
  expect listed(first) == ["09:00 Out"] and listed(second) == ["09:00 Out"]
}

const preamble = "It's dated 2027-01-05, and is on bus B1. Its counts, pins and decisions go too. "

test "the question names the trips that lose a removed one's riders, and Undo gives them back" {
  tab = open_tab("/")
  add_counts(tab, headed([
    trip("07:00", 10, 8, bus: "B1"),
    trip("08:30", 10, 9, bus: "B1", starting: "2"),
    trip("10:00", 4, 7, bus: "B1"),
  ]))
  tab.click("Mark 3 as staying on")
  for _ in 0..2 { tab.click("Accept") }
  tab.click("3 Accepted")
  open_trip(tab, "08:30")
  before = tab.stored(:local, "survey")
  expect try_removing(tab)[1]
    == preamble
      + "The 07:00 Out on route 5 will have 0 staying on instead of 2, and go back to the queue. "
      + "The 10:00 Out on route 5 will start with 0 aboard instead of 3, and go back to the queue."
  for control in ["Remove", "Undo"] { tab.click(control) }
  expect tab.stored(:local, "survey") == before

  tab.click("Redo")
  tab.reload()
  expect ends_and_badges(tab, "To review")
    == ["07:00 Out 0 0 2 extra on", "10:00 Out 0 0 3 extra off"]
}

test "she's asked again if another tab gives the removal a new effect" {
  first = open_tab("/")
  add_counts(first, headed([trip("07:00", 10, 7, bus: "B1"), trip("08:00", 4, 7, bus: "B1")]))
  second = open_tab("/")
  expect try_removing(first)[1] == preamble.trim()
  second.click("Mark 3 as staying on")
  first.click("Remove")
  expect tray_sizes(second) == "2 0 0"
    and first.texts(css("dialog p"))
      == [preamble + "The 08:00 Out on route 5 will start with 0 aboard instead of 3."]
  wait(1s)
  first.click("Remove")
  expect ends_and_badges(second, "To review") == ["08:00 Out 0 0 3 extra off"]
}

test "a trip can be removed on a phone, however long its names are" {
  tab = open_tab("/")
  tab.resize(320, 640)
  name = "Interchange".repeat(5)
  add_counts(tab, "route,departs,bus,stop,on,off\n{name},7:00,{name},A,10,0\n,,,B,0,7")
  button = tab.bounding_box("Remove this trip")
  expect 0.0 <= button.x and button.x + button.width <= 320.0
  expect tab.bounding_box("Order a recount").y == tab.bounding_box("Accept").y < button.y
  tab.click("Remove this trip")
  expect not tab.overflows_horizontally(css("dialog"))
  tab.click("Remove")
  expect tab.is_visible("No trips yet")
}

test "removing all the trips asks first, and stays done after a reload" {
  tab = open_tab("/")
  tab.click("Remove all trips")
  tab.click("Cancel")
  expect tray_sizes(tab) == "8 0 7"

  tab.click("Remove all trips")
  tab.click("Remove")
  tab.reload()
  tab.click("Try the sample")
  expect tray_sizes(tab) == "8 0 7"
}
