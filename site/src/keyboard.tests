// Working the page by its keys.
import test_tabs { css, open_tab }
import ./steps { add_counts, open_title, tray_sizes }

with test_tabs

test "the queue can be worked by its keys, which do nothing on another screen" {
  tab = open_tab("/")
  for key in ["k", "j", "j", "j", "k"] { tab.press(key) }
  expect open_title(tab) == "08:50 Westbound"
  tab.press("a")
  tab.press("r")
  expect tray_sizes(tab) == "6 1 8"
  tab.press("ctrl+z")
  expect tray_sizes(tab) == "7 0 8" and open_title(tab) == "09:20 Outbound"

  tab.click("Routes")
  tab.press("a")
  tab.click("Queue")
  tab.press("?")
  tab.press("a")
  tab.click("Close")
  expect tray_sizes(tab) == "7 0 8"
}

test "a long queue scrolls to keep the open trip in view" {
  tab = open_tab("/")
  trips = List.filled_by(40, hour => "5,{hour}:00,Depot,2,0\n,,Quay,0,1")
  add_counts(tab, "route,departs,stop,on,off\n" + trips.join("\n"))
  for _ in 0..30 { tab.press("j") }
  (list, row) = (tab.bounding_box(css("#trips")), tab.bounding_box(css("[aria-current=true]")))
  expect open_title(tab) == "30:00" and list.y <= row.y < list.y + list.height
}

test "pasting on the page opens the dialog, whose buttons the keys can reach" {
  tab = open_tab("/")
  text = "route,departs,stop,on,off\n5,7:00,Depot,2,0\n,,Quay,0,1"
  tab.paste("Accept", text)
  expect tab.value("Counts") == text and tab.is_focused("Counts")

  tab.press("escape")
  tab.press("tab")
  expect tab.is_focused("Add to the survey")
  tab.press("escape")
  expect tab.count(css("dialog")) == 0
}
