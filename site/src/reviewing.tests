// The open trip: its chart, its repair, and deciding it.
import test_tabs { css, open_tab }
import ./steps { add_counts, boardings, exits, open_title, open_trip, tray_sizes, verdict }

with test_tabs

test "the chart follows the riders aboard, through each stop's exits and then its boardings" {
  tab = open_tab("/")
  open_trip(tab, "21:40")
  expect tab.attribute(css(".plot polyline.counted"), "points")
    == "0,0 3,0 5,0 7,-9 13,-9 15,-7 17,-8 23,-8 25,-4 27,-6 33,-6 35,2 37,2 43,2 45,2 47,-1 "
      + "53,-1 55,0 57,-14 63,-14 65,-10 67,-15 73,-15 75,-8 77,-8 83,-8 85,0 87,0 90,0"

  // Two riders are missing by Westgate. The guesses at Airport and Westgate give one each.
  expect tab.texts(css(".load")) == ["10", "9", "7", "0", "3", "16", "17", "8", "0"]
  expect tab.attribute(css(".plot polyline.repaired"), "points")
    == "0,0 3,0 5,0 7,-10 13,-10 15,-8 17,-9 23,-9 25,-5 27,-7 33,-7 35,0 37,0 43,0 45,0 47,-3 "
      + "53,-3 55,-2 57,-16 63,-16 65,-12 67,-17 73,-17 75,-8 77,-8 83,-8 85,0 87,0 90,0"
  expect tab.texts(css(".axis span")) == ["0", "5", "10", "15"]
}

test "neither line runs through a load's figure, however near the other it is" {
  tab = open_tab("/")
  (riders, extra) = each((3, 1), (10, 1), (10, -1), (10, 6), (40, 1), (40, 3))
  rows = "5,7:00,A,{riders + extra},0\n,,B,0,0\n,,C,0,{riders}"
  add_counts(tab, "route,departs,stop,on,off\n{rows}")
  for count in ["0 exits at A", "0 boardings at B", "0 exits at B", "{riders} exits at C"] {
    tab.click("Pin {count}")
  }

  expect tab.texts(css(".load")) == ["{riders}", "{riders}", "0"]
  for (width, height) in [(1280, 1000), (390, 700)] {
    tab.resize(width, height)
    plot = tab.bounding_box(css(".plot"))
    view_box = (tab.attribute(css(".plot svg"), "viewBox") else "").words().list()
    [_, some(top), _, some(span)] = view_box.map(word => word.to_float()) else panic("it has four")
    for at, balanced in [riders, riders, 0] {
      figure = tab.bounding_box(css(".load:nth-of-type({at + 1})"))
      (solid, dashed) = (F64(balanced), F64(balanced + extra))
      lines = [solid, dashed].map(load => plot.y + plot.height * (-load - top) / span)
      expect not lines.any(y => figure.y < y < figure.y + figure.height)

      // It stays near the line that it measures.
      expect 0.0 < lines[0] - (figure.y + figure.height) < 30.0
    }
  }
}

test "a pin keeps its count, and sends the repair to another stop" {
  tab = open_tab("/")
  open_trip(tab, "21:40")
  expect boardings(tab) == "9 10, 1, 2, 0, 3, 14, 5, 0, 0"
  expect exits(tab) == "0, 2, 4, 8 7, 0, 1, 4, 7 9, 8"
  expect verdict(tab) == [
    "The totals agree, but the load falls below zero at Westgate.",
    "The repair changes the counts by 4 in all, which is 6% of the 68 boardings and exits counted.",
  ]

  tab.click("Pin 9 boardings at Airport")
  expect boardings(tab) == "9, 1, 2, 0, 3, 14, 5, 0, 0"
  expect exits(tab) == "0, 2, 4, 8 6, 0, 1, 4, 7 9, 8"
  expect tab.texts(css(".count[aria-pressed=true]")) == ["9"]
}

test "a stop that's marked as sure gives up its share of the repair" {
  tab = open_tab("/")
  open_trip(tab, "21:40")
  tab.type("Certainty at Westgate", "Sure")
  expect boardings(tab) == "9 11, 1, 2, 0, 3, 14, 5, 0, 0"
  expect exits(tab) == "0, 2, 4, 8, 0, 1, 4, 7 9, 8"
}

test "the page says when pins make a repair impossible, and which pins those are" {
  tab = open_tab("/")
  open_trip(tab, "09:20")
  for count in [
    "12 boardings at Hospital",
    "2 boardings at Beech Grove",
    "5 boardings at Cemetery",
    "0 boardings at The Green",
    "3 boardings at Windmill",
    "2 exits at Cemetery",
    "13 exits at The Green",
    "9 exits at Long Meadow",
    "4 exits at Upper Ash",
  ] {
    tab.click("Pin {count}")
  }

  expect verdict(tab) == [
    "The pinned counts make a repair impossible.",
    "By Long Meadow, 24 must get off, but only 22 can have been aboard. "
      + "Unpin a count that's marked in red, or order a recount.",
  ]
  expect tab.texts(css(".clashing")) == ["12", "2", "5", "2", "0", "13", "3", "9"]
  expect tab.count(css(".plot polyline.repaired")) == 0 and tab.is_disabled("Accept")
  expect tab.texts(css(".equals")) == ["≠"]

  tab.click("Pin 13 exits at The Green")
  expect verdict(tab)[0] == "14 riders got off who never got on."
  expect verdict(tab)[1].ends_with("That's a heavy repair, so a recount would be safer.")
}

test "a decided trip leaves the queue, and the one after it comes up" {
  tab = open_tab("/")
  open_trip(tab, "09:20")
  tab.click("Order a recount")
  expect open_title(tab) == "16:40 Eastbound"
  tab.click("Accept")
  expect tab.is_visible("Accepted the 16:40 on route 24.")
  expect open_title(tab) == "17:10 Outbound" and tray_sizes(tab) == "6 1 8"

  for _ in 0..6 { tab.click("Accept") }
  expect tab.is_visible("The queue is clear") and tray_sizes(tab) == "0 1 14"
}

test "what's accepted is the repair that was shown, and it's locked until it's reopened" {
  tab = open_tab("/")
  tab.click("Pin 22 exits at Hospital")
  shown = (boardings(tab), exits(tab))
  tab.click("Accept")
  tab.click("8 Accepted")
  expect (boardings(tab), exits(tab)) == shown and tab.is_visible("Repaired by 9")
  expect tab.is_disabled("Pin 22 exits at Hospital") and tab.is_disabled("Certainty at Hospital")

  tab.click("Reopen")
  expect open_title(tab) == "07:10 Outbound" and tray_sizes(tab) == "8 0 7"
  expect tab.texts(css(".count[aria-pressed=true]:enabled")) == ["22"]
}

test "a double click decides only one trip" {
  tab = open_tab("/")
  tab.double_click("Accept")
  expect tray_sizes(tab) == "7 0 8"
}

test "a trip that doesn't fit gets an overview, which marks the repaired stops and goes to them" {
  tab = open_tab("/")
  tab.resize(1440, 900)
  expect tab.bounding_box(css(".overview")).height == 0.0

  tab.resize(390, 800)
  marked = ["Market Hall", "High School", "Hospital"]
  expect tab.count(css(".overview .changed")) == marked.size
  for name in marked { tab.click(css(".overview .changed[data-tip='{name}']")) }
  expect 0.0 < tab.bounding_box("Pin 22 exits at Hospital").x < 320.0
}
