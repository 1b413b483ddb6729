// Pasting counts, and the preview of what that will do.
import test_tabs { css, open_tab, role }
import ./steps {
  add_counts, add_plan, boardings, ends_and_badges, exits, headed, tray_sizes, trip, try_pasting,
  warnings,
}

with test_tabs

const headings = "bus,route,departs,stop,on,off,starting\n"
const sound = "B1,5,7:00,Depot,6,0\n,,,Quay,0,6\n"
const faulty = "B2,5,8:00,Depot,9,0\n,,,Quay,0,8\n"

test "a paste with a mistake adds nothing, and is still there after Cancel" {
  tab = open_tab("/")
  text = headings + sound + faulty.replace("9", "-9")
  expect try_pasting(tab, text) == ["Line 4: “-9” isn't a whole number from 0 to 999."]
  expect tab.is_disabled("Add to the survey")

  tab.click("Cancel")
  expect tray_sizes(tab) == "8 0 7"
  tab.click("Paste counts")
  expect tab.value("Counts") == text
}

test "the preview gives the first four mistakes, and counts the rest" {
  tab = open_tab("/")
  counts = headed(List.filled_by(6, at => trip("{7 + at}:00", 10, 3))).replace("A,10", "A,x")
  expect try_pasting(tab, counts)
    == [2, 4, 6, 8].map(line => "Line {line}: “x” isn't a whole number from 0 to 999.")
      + ["And 2 more."]
}

test "the preview says what will happen to trips that are already here" {
  tab = open_tab("/")
  add_counts(tab, headings + sound + faulty)
  expect try_pasting(tab, headings + sound + faulty)
    == ["2 trips that you already have will be skipped."]
  expect tab.is_disabled("Add to the survey")
  tab.click("Cancel")

  follower = "B1,5,7:45,Quay,1,0,2\n,,,Depot,0,3\n"
  expect try_pasting(tab, headings + sound.replace("6", "4") + faulty.replace("9", "7") + follower)
    == [
      "1 trip will join the queue.",
      "1 trip will be accepted as counted.",
      "1 trip will replace earlier counts.",
      "1 trip will be skipped, to keep counts that are accepted or pinned. Reopen and unpin those to replace them.",
      "1 trip that had been accepted will go back to the queue, as the riders staying on have changed.",
    ]
  tab.click("Add to the survey")
  expect tab.texts(css(".trip-row .badge")) == ["2 extra off", "1 extra off"]
}

test "the preview's warnings stand out from its other sentences" {
  tab = open_tab("/")
  known: List<Text> = [
    trip("06:00", 10, 10, bus: "B1"),
    trip("09:00", 10, 7, bus: "B1"),
    trip("12:00", 10, 10, bus: "B1"),
  ]
  add_counts(tab, headed(known))
  routine: List<Text> = [
    trip("15:00", 9, 9, bus: "B1"),
    trip("18:00", 9, 8, bus: "B1"),
    "2027-01-05,B1,5,Out,21:00,A,,,",
  ]
  expect try_pasting(tab, headed(known + routine)).size == 4 and warnings(tab).is_empty()
  tab.click("Cancel")

  held = trip("06:00", 8, 8, bus: "B1")
  replacing = trip("09:00", 10, 8, bus: "B1")
  restarted = trip("12:00", 10, 10, bus: "B1", starting: "2")
  copied = trip("12:00", 10, 10, date: "1/5/2027", bus: "B1")
  doubled = trip("06:00", 3, 3, bus: "B1", route: "05")
  said = try_pasting(tab, headed([held, replacing, restarted, copied, doubled]))
  expect said.size == 8
    and said.filter(sentence => not warnings(tab).has(sentence)) == [
      "1 trip will join the queue.",
      "2 trips will be accepted as counted.",
      "1 trip that you already have will be skipped.",
    ]
}

test "the preview's sentences come in a fixed order" {
  tab = open_tab("/")
  add_plan(tab, "route,to,trips\n5,12:00,1")
  add_counts(tab, headed([
    trip("07:00", 10, 3),
    trip("08:00", 10, 3),
    trip("09:00", 10, 10),
    trip("10:00", 10, 10),
    trip("11:00", 10, 3),
  ]))
  for _ in 0..2 { tab.click("Order a recount") }

  said = try_pasting(tab, headed([
    trip("07:00", 9, 9),
    trip("08:00", 10, 4, date: "2027-01-06"),
    trip("09:00", 8, 8),
    trip("10:00", 10, 10),
    trip("10:00", 10, 10, date: "2027-01-06"),
    trip("11:00", 10, 3, first_stop: "Z"),
    trip("13:00", 6, 6),
    "2027-01-05,,5,Out,14:00,A,,,\n,,,,,B,,,\n",
  ]))
  expect said == [
    "1 trip's stops will be renamed. The numbers are the same, so they aren't new counts.",
    "1 trip will join the queue.",
    "3 trips will be accepted as counted.",
    "1 trip will replace earlier counts.",
    "1 trip that you already have will be skipped.",
    "1 trip will be skipped, to keep counts that are accepted or pinned. Reopen and unpin those to replace them.",
    "1 trip with no counts will be skipped.",
    "1 trip will no longer be owed a recount, as the paste has new counts for it.",
    "1 trip will no longer be owed a recount, as the paste has the same departure.",
    "1 new trip will fall outside the plan, on route 5 Out.",
    "Route 5's 10:00 Out may be there twice. The stops and counts are the same for 2027-01-05 (no bus) and 2027-01-06 (no bus).",
  ]
  expect warnings(tab) == [0, 3, 5, 7, 8, 9, 10].map(at => said[at])
}

test "an accepted trip keeps its counts, even if a trip above it in the paste reopens it" {
  tab = open_tab("/")
  add_counts(tab, headings + sound)
  add_counts(tab, headings + "B1,5,7:45,Quay,1,0,2\n,,,Depot,0,3\n" + sound.replace("6", "4"))
  expect tray_sizes(tab) == "1 0 1"
  expect tab.is_visible("Pin 6 boardings at Depot") and tab.is_visible("Pin 6 exits at Quay")
}

test "the preview warns of a trip that's here under another date, and it can still be added" {
  tab = open_tab("/")
  add_counts(tab, headed([trip("07:00", 10, 10, bus: "B1")]))
  expect try_pasting(tab, headed([trip("07:00", 11, 11, date: "1/5/2027", bus: "B1")]))
    == ["1 trip will be accepted as counted."]
  tab.click("Cancel")

  expect try_pasting(tab, headed([trip("07:00", 10, 10, date: "1/5/2027", bus: "B1")])) == [
    "1 trip will be accepted as counted.",
    "Route 5's 07:00 Out may be there twice. The stops and counts are the same for 2027-01-05 (bus B1) and 1/5/2027 (bus B1).",
  ]
  tab.click("Add to the survey")
  expect tray_sizes(tab) == "0 0 2"
}

test "the buttons stay in view when a whole sheet is warned of" {
  tab = open_tab("/")
  tab.resize(1280, 800)
  counts = headed(List.filled_by(20, hour => trip("{hour}:00", 10, 10, bus: "B1")))
  add_counts(tab, counts)
  expect try_pasting(tab, counts.replace("2027-01-05", "1/5/2027")).size == 21
  button = tab.bounding_box("Add to the survey")
  expect button.y + button.height < 800.0
}

test "rows of totals may follow a trip, but can't be in the middle of one" {
  tab = open_tab("/")
  counts = headed([trip("07:00", 10, 10, bus: "B1")])
  add_counts(tab, counts + ",,,,,Total:,10,10\n,,,,,GRAND TOTAL,10,10")
  expect ends_and_badges(tab, "Accepted") == ["07:00 Out 0 0 As counted"]
    and boardings(tab) == "10, 0"

  expect try_pasting(tab, counts.replace(",,,,,B", ",,,,,Subtotal,10,0\n,,,,,B"))
    == ["Line 3: This trip goes on after its totals. Remove this row, or rename it if it's a stop."]
  expect tab.is_disabled("Add to the survey")
  tab.click("Cancel")

  add_counts(tab, headed([trip("12:00", 10, 8, bus: "B1"), ",,,,,Total Fitness,0,2"]))
  expect ends_and_badges(tab, "Accepted")[1] == "12:00 Out 0 0 As counted"
    and exits(tab) == "0, 8, 2"
}

test "starting riders below a trip's first row are refused, unless they add nothing to it" {
  tab = open_tab("/")
  expect try_pasting(tab, headed([trip("07:00", 4, 7, bus: "B1").replace("B,0,7,", "B,0,7,3")]))
    == ["Line 3: Starting riders go on a trip's first row. Move “3” there, or clear it."]
  expect tab.is_disabled("Add to the survey")
  tab.click("Cancel")

  below = each(3, 0)
  add_counts(tab, headed([
    trip("07:00", 4, 7, bus: "B1", starting: "3").replace("B,0,7,", "B,0,7,{below}"),
  ]))
  expect ends_and_badges(tab, "Accepted") == ["07:00 Out 3 0 As counted"]
}

test "a trip that's pasted again with other starting riders is skipped, and the preview says so" {
  tab = open_tab("/")
  add_counts(tab, headed([trip("07:00", 4, 7, bus: "B1", starting: "0")]))
  skipped = "1 trip that you already have will be skipped."
  expect try_pasting(tab, headed([trip("07:00", 4, 7, bus: "B1", starting: "3")])) == [
    skipped,
    "Route 5's 07:00 Out starts with 0 here and 3 in the paste (2027-01-05 · Bus B1). You can change it on the trip.",
  ]
  expect tab.is_disabled("Add to the survey")

  for starting in ["0", ""] {
    tab.click("Cancel")
    expect try_pasting(tab, headed([trip("07:00", 4, 7, bus: "B1", starting: starting)]))
      == [skipped]
  }
}

test "a dropped file is read, unless it isn't text" {
  tab = open_tab("/")
  tab.add_file("counts.xlsx", "application/zip", [0x50, 0x4b, 0xff, 0xfe])
  tab.add_file("counts.csv", "text/csv", ("\u{feff}" + headings + faulty).replace(",", ";").bytes)
  tab.click("Paste counts")
  tab.drop_files(css(".drop-zone"), ["counts.xlsx"])
  expect tab.is_visible("That file isn't text. Save it as CSV (UTF-8), or paste its cells.")

  tab.drop_files(css(".drop-zone"), ["counts.csv"])
  tab.click("Add to the survey")
  expect tab.texts(css(".trip-row .badge")) == ["1 extra on"]
}
