import test_tabs { css, open_tab }

with test_tabs

test "a first visit shows the sample's faulty trips, with the sound ones already accepted" {
  tab = open_tab("/")
  expect tab.texts(css(".trays b")) == ["8", "0", "7"]
  expect tab.texts(css(".trip-row .badge")) == [
    "9 extra off", "7 extra on", "7 extra off", "14 extra off", "5 extra on", "4 extra on",
    "3 extra off", "Below zero",
  ]

  tab.click("7 Accepted")
  expect tab.texts(css(".trip-row .badge")) == List.filled(7, "As counted")
}

test "the chart follows the riders aboard, through each stop's exits and then its boardings" {
  tab = open_tab("/")
  tab.click(css(".trip-row", showing: "21:40"))
  expect tab.attribute(css("polyline.counted"), "points")
    == "0,0 3,0 5,0 7,-9 13,-9 15,-7 17,-8 23,-8 25,-4 27,-6 33,-6 35,2 37,2 43,2 45,2 47,-1 "
      + "53,-1 55,0 57,-14 63,-14 65,-10 67,-15 73,-15 75,-8 77,-8 83,-8 85,0 87,0 90,0"

  // Two riders are missing by Westgate. The guesses at Airport and Westgate give one each.
  expect tab.texts(css(".load")) == ["10", "9", "7", "0", "3", "16", "17", "8", "0"]
  expect tab.attribute(css("polyline.repaired"), "points")
    == "0,0 3,0 5,0 7,-10 13,-10 15,-8 17,-9 23,-9 25,-5 27,-7 33,-7 35,0 37,0 43,0 45,0 47,-3 "
      + "53,-3 55,-2 57,-16 63,-16 65,-12 67,-17 73,-17 75,-8 77,-8 83,-8 85,0 87,0 90,0"
  expect tab.texts(css(".axis span")) == ["0", "5", "10", "15"]
}
