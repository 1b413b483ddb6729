// Cells that run over several lines, as two ditto marks make one.
import test_tabs { open_tab }
import ./steps { boardings, try_pasting, try_plan, warnings }

with test_tabs

fn sheet_with(note: Str) -> Text {
  rows = "date,route,direction,departs,stop,on,off,notes\n"
    + "2027-01-05,5,Out,07:00,A,10,0,\n"
    + "2027-01-05,5,Out,07:00,B,3,2,{note}\n"
    + "2027-01-05,5,Out,07:00,C,4,4,{note}\n"
    + "2027-01-05,5,Out,07:00,D,0,11,\n"
  rows.replace(",", "\t")
}

test "the preview warns of the lines between two ditto marks, and they can still be added" {
  tab = open_tab("/")
  expect try_pasting(tab, sheet_with(`"`)) == [
    "1 trip will be accepted as counted.",
    "A cell runs from line 3 to line 4. Any rows inside it aren't read, so check for stray quotes or ditto marks (\").",
  ]
  expect warnings(tab).size == 1
  tab.click("Add to the survey")
  tab.click("1 Accepted")
  expect boardings(tab) == "10, 3, 0"
}

test "without the marks there's no warning, and every stop is read" {
  tab = open_tab("/")
  expect try_pasting(tab, sheet_with("")) == ["1 trip will be accepted as counted."]
  tab.click("Add to the survey")
  tab.click("1 Accepted")
  expect boardings(tab) == "10, 3, 4, 0"
}

test "both previews give the lines of any two ditto marks, even if the paste is refused" {
  set_time_limit(2m)
  tab = open_tab("/")
  is_plan = each(false, true)
  lines: List<Text> = if is_plan {
    ["route,trips,", "5,1,", "7,1,", "9,1,"]
  } else {
    ["route,departs,stop,on,off,", "5,7:00,A,3,0,", ",,B,0,1,", ",,C,0,2,"]
  }

  for last in 1..lines.size {
    for first in 0..last {
      var marked = copy lines
      for at in [first, last] { marked[at].add(`"`) }
      text = marked.join("\n")
      _ = if is_plan { try_plan(tab, text) } else { try_pasting(tab, text) }
      expect warnings(tab).any(said => said.contains("from line {first + 1} to line {last + 1}."))
      tab.click("Cancel")
    }
  }
}
