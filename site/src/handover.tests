// Riders who stay on from one trip to the next, on each screen that shows them.
import test_tabs { css, open_tab }
import ./steps {
  add_counts, ends_and_badges, headed, open_title, open_trip, table_rows, tray_sizes, trip,
  try_pasting, verdict,
}

with test_tabs

// The first trip has five riders left over, and the second is three short.
const counts = """
  bus,route,departs,stop,on,off,certainty
  B1,5,7:00,Depot,12,0,guess
  B1,5,7:00,Quay,0,7,sure
  B1,5,7:45,Quay,4,0
  B1,5,7:45,Depot,0,7
  """

test "the page suggests carrying only as many riders as both trips can explain" {
  tab = open_tab("/")
  add_counts(tab, counts)
  tab.click("Mark 3 as staying on")
  expect tab.texts(css(".total b")) == ["10", "7"] and tab.texts(css(".equals")) == ["="]
  expect tab.attribute(css(".overview .changed"), "data-tip") == "Depot"
}

test "starting riders are in the chart and in the list of trips to export" {
  tab = open_tab("/")
  add_counts(tab, counts)
  tab.click("Mark 3 as staying on")
  tab.click("Accept")
  points = "0,-3 3,-3 5,-3 7,-7 13,-7 15,0 17,0 20,0"
  expect tab.attribute(css(".plot polyline.counted"), "points") == points
  expect tab.attribute(css(".plot polyline.repaired"), "points") == points
  expect tab.texts(css(".equals")) == ["="]

  tab.click("Accept")
  tab.click("Export")
  expect table_rows(tab, 8) == [
    "Route 5 | 07:00 | Bus B1 | 0 | 10 | 7 | 3 | 11%",
    "Route 5 | 07:45 | Bus B1 | 3 | 4 | 7 | 0 | None",
  ]
}

test "changing the starting riders reopens the accepted trip before, and says so" {
  tab = open_tab("/")
  add_counts(tab, counts)
  tab.click("Accept")
  tab.click("Starting riders: one more")
  expect tab.is_visible("That also changes the 07:00 on route 5, so it's back in the queue.")
  expect tray_sizes(tab) == "2 0 0" and tab.value("Starting riders") == "1"
}

test "a trip that's pasted before one with starting riders is the one that they stayed on from" {
  tab = open_tab("/")
  add_counts(tab, headed([
    trip("07:00", 10, 10, bus: "B1"),
    trip("08:30", 4, 7, bus: "B1", starting: "3"),
  ]))
  add_counts(tab, headed([trip("07:45", 9, 6, bus: "B1")]))
  expect ends_and_badges(tab, "To review") == ["07:00 Out 0 0 Balances"]
  expect ends_and_badges(tab, "Accepted")
    == ["07:45 Out 0 3 As counted", "08:30 Out 3 0 As counted"]
}

test "riders who were marked as staying on start just the next trip, even after a reload" {
  tab = open_tab("/")
  add_counts(tab, headed([trip("07:00", 10, 7, bus: "B1"), trip("08:30", 4, 4, bus: "B1")]))
  tab.type("Staying on", "3")
  tab.press("enter")
  tab.click("Accept")
  tab.reload()

  expect try_pasting(tab, headed([trip("07:45", 6, 9, bus: "B1")])) == [
    "1 trip will be accepted as counted.",
    "1 trip that you already have will get a different number starting or staying on.",
  ]
  tab.click("Add to the survey")
  expect ends_and_badges(tab, "To review") == ["08:30 Out 0 0 Balances"]
  expect ends_and_badges(tab, "Accepted")
    == ["07:00 Out 0 3 As counted", "07:45 Out 3 0 As counted"]
}

test "two trips that are pasted between linked ones hand nobody to each other" {
  tab = open_tab("/")
  add_counts(tab, headed([trip("07:00", 10, 7, bus: "B1")]))
  tab.type("Staying on", "3")
  tab.press("enter")
  tab.click("Accept")
  add_counts(tab, headed([trip("08:30", 4, 7, bus: "B1", starting: "3")]))
  add_counts(tab, headed([trip("07:30", 5, 8, bus: "B1"), trip("08:00", 9, 6, bus: "B1")]))
  expect ends_and_badges(tab, "Accepted") == [
    "07:00 Out 0 3 As counted",
    "07:30 Out 3 0 As counted",
    "08:00 Out 0 3 As counted",
    "08:30 Out 3 0 As counted",
  ]
}

test "riders marked as staying on shrink the repair, and start the bus's next trip" {
  tab = open_tab("/")
  open_trip(tab, "08:05")
  tab.click("Mark 7 as staying on")
  expect verdict(tab) == ["The counts balance.", "No count needs changing."]
  expect tab.texts(css(".total b")) == ["79", "72"] and tab.count(css(".carry-hint")) == 0

  tab.click("Staying on: one fewer")
  expect verdict(tab)[0] == "1 rider never got off."
  expect tab.texts(css(".total b")) == ["78", "72"]
  expect tab.texts(css(".total small")) == ["79 counted", "as counted"]

  tab.click("for the 08:50 on route 12")
  expect open_title(tab) == "08:50 Westbound" and tab.value("Starting riders") == "6"
  expect tab.texts(css(".load"))[0] == "14"

  tab.type("Starting riders", "2")
  tab.click("from the 08:05 on route 12")
  expect tab.value("Staying on") == "2" and tab.is_visible("Mark 7 as staying on")
}

test "carrying riders into an accepted trip sends it back to the queue, and says so" {
  tab = open_tab("/")
  tab.click("Staying on: one more")
  expect tab.is_visible("That also changes the 07:55 on route 7, so it's back in the queue.")
  expect tray_sizes(tab) == "9 0 6" and open_title(tab) == "07:10 Outbound"
}

test "a number of riders that isn't whole changes nothing, and doesn't follow to the next trip" {
  tab = open_tab("/")
  for typed in ["-2", "1.5", "1000", "", "few"] {
    tab.type("Staying on", typed)
    expect verdict(tab)[0] == "9 riders got off who never got on."
  }

  open_trip(tab, "08:05")
  expect tab.value("Staying on") == "0" and tray_sizes(tab) == "8 0 7"
}

test "a number that's still being typed is shown, so Accept takes the repair on the screen" {
  tab = open_tab("/")
  open_trip(tab, "08:05")
  tab.type("Staying on", "5")
  expect verdict(tab)[0] == "2 riders never got off."
  tab.click("Accept")
  expect open_title(tab) == "08:50 Westbound" and tab.value("Starting riders") == "5"

  tab.type("Starting riders", "1.5")
  tab.press("enter")
  expect tab.is_visible("Enter a whole number of riders, from 0 to 999.")
  expect tab.value("Starting riders") == "5" and tray_sizes(tab) == "7 0 8"
}

test "a trip before midnight is linked to a 24:10, and not to the next day's 00:10" {
  tab = open_tab("/")
  add_counts(tab, headed([
    trip("23:40", 10, 7, bus: "B1"),
    trip("24:10", 4, 7, bus: "B1"),
    trip("00:10", 4, 7, date: "2027-01-06", bus: "B1"),
  ]))
  tab.click("Mark 3 as staying on")
  expect ends_and_badges(tab, "To review")
    == ["23:40 Out 0 3 Balances", "24:10 Out 3 0 Balances", "00:10 Out 0 0 3 extra off"]
}
