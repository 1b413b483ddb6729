// Riders who stay on from one trip to the next, on each screen that shows them.
import test_tabs { css, open_tab }
import ./steps { add_counts, headed, standings, table_rows, tray_sizes, trip, try_pasting }

with test_tabs

// The first trip has five riders left over, and the second is three short.
const counts = """
  bus,route,departs,stop,on,off,certainty
  B1,5,7:00,Depot,12,0,guess
  B1,5,7:00,Quay,0,7,sure
  B1,5,7:45,Quay,4,0
  B1,5,7:45,Depot,0,7
  """

test "the page suggests carrying only as many riders as both trips can explain" {
  tab = open_tab("/")
  add_counts(tab, counts)
  tab.click("Mark 3 as staying on")
  expect tab.texts(css(".total b")) == ["10", "7"] and tab.texts(css(".equals")) == ["="]
  expect tab.attribute(css(".overview .changed"), "data-tip") == "Depot"
}

test "starting riders are in the chart and in the list of trips to export" {
  tab = open_tab("/")
  add_counts(tab, counts)
  tab.click("Mark 3 as staying on")
  tab.click("Accept")
  points = "0,-3 3,-3 5,-3 7,-7 13,-7 15,0 17,0 20,0"
  expect tab.attribute(css(".plot polyline.counted"), "points") == points
  expect tab.attribute(css(".plot polyline.repaired"), "points") == points
  expect tab.texts(css(".equals")) == ["="]

  tab.click("Accept")
  tab.click("Export")
  expect table_rows(tab, 8) == [
    "Route 5 | 07:00 | Bus B1 | 0 | 10 | 7 | 3 | 11%",
    "Route 5 | 07:45 | Bus B1 | 3 | 4 | 7 | 0 | None",
  ]
}

test "changing the starting riders reopens the accepted trip before, and says so" {
  tab = open_tab("/")
  add_counts(tab, counts)
  tab.click("Accept")
  tab.click("Starting riders: one more")
  expect tab.is_visible("That also changes the 07:00 on route 5, so it's back in the queue.")
  expect tray_sizes(tab) == "2 0 0" and tab.value("Starting riders") == "1"
}

test "a trip that's pasted before one with starting riders is the one that they stayed on from" {
  tab = open_tab("/")
  add_counts(tab, headed([
    trip("07:00", 10, 10, bus: "B1"),
    trip("08:30", 4, 7, bus: "B1", starting: "3"),
  ]))
  add_counts(tab, headed([trip("07:45", 9, 6, bus: "B1")]))
  expect standings(tab, "To review") == ["07:00 Out 0 0 Balances"]
  expect standings(tab, "Accepted") == ["07:45 Out 0 3 As counted", "08:30 Out 3 0 As counted"]
}

test "riders who were marked as staying on start just the next trip, even after a reload" {
  tab = open_tab("/")
  add_counts(tab, headed([trip("07:00", 10, 7, bus: "B1"), trip("08:30", 4, 4, bus: "B1")]))
  tab.type("Staying on", "3")
  tab.press("enter")
  tab.click("Accept")
  tab.reload()

  expect try_pasting(tab, headed([trip("07:45", 6, 9, bus: "B1")])) == [
    "1 trip will be accepted as counted.",
    "1 trip that you already have will get a different number starting or staying on.",
  ]
  tab.click("Add to the survey")
  expect standings(tab, "To review") == ["08:30 Out 0 0 Balances"]
  expect standings(tab, "Accepted") == ["07:00 Out 0 3 As counted", "07:45 Out 3 0 As counted"]
}

test "two trips that are pasted between linked ones hand nobody to each other" {
  tab = open_tab("/")
  add_counts(tab, headed([trip("07:00", 10, 7, bus: "B1")]))
  tab.type("Staying on", "3")
  tab.press("enter")
  tab.click("Accept")
  add_counts(tab, headed([trip("08:30", 4, 7, bus: "B1", starting: "3")]))
  add_counts(tab, headed([trip("07:30", 5, 8, bus: "B1"), trip("08:00", 9, 6, bus: "B1")]))
  expect standings(tab, "Accepted") == [
    "07:00 Out 0 3 As counted",
    "07:30 Out 3 0 As counted",
    "08:00 Out 0 3 As counted",
    "08:30 Out 3 0 As counted",
  ]
}
