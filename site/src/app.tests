import test_tabs { css, open_tab }

with test_tabs

test "a first visit shows the sample's faulty trips, with the sound ones already accepted" {
  tab = open_tab("/")
  expect tab.texts(css(".trays b")) == ["8", "0", "7"]
  expect tab.texts(css(".trip-row .badge")) == [
    "9 extra off", "7 extra on", "7 extra off", "14 extra off", "5 extra on", "4 extra on",
    "3 extra off", "Below zero",
  ]

  tab.click("7 Accepted")
  expect tab.texts(css(".trip-row .badge")) == List.filled(7, "As counted")
}
