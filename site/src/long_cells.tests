// Cells that run over several lines, as two ditto marks make one.
import test_tabs { open_tab }
import ./steps { boardings, try_pasting, warnings }

with test_tabs

fn sheet_with(note: Str) -> Text {
  rows = "date,route,direction,departs,stop,on,off,notes\n"
    + "2027-01-05,5,Out,07:00,A,10,0,\n"
    + "2027-01-05,5,Out,07:00,B,3,2,{note}\n"
    + "2027-01-05,5,Out,07:00,C,4,4,{note}\n"
    + "2027-01-05,5,Out,07:00,D,0,11,\n"
  rows.replace(",", "\t")
}

test "the preview warns of the lines between two ditto marks, and they can still be added" {
  tab = open_tab("/")
  expect try_pasting(tab, sheet_with(`"`)) == [
    "1 trip will be accepted as counted.",
    "A cell runs from line 3 to line 4. Any rows inside it aren't read, so check for stray quotes or ditto marks (\").",
  ]
  expect warnings(tab).size == 1
  tab.click("Add to the survey")
  tab.click("1 Accepted")
  expect boardings(tab) == "10, 3, 0"
}

test "without the marks there's no warning, and every stop is read" {
  tab = open_tab("/")
  expect try_pasting(tab, sheet_with("")) == ["1 trip will be accepted as counted."]
  tab.click("Add to the survey")
  tab.click("1 Accepted")
  expect boardings(tab) == "10, 3, 4, 0"
}
