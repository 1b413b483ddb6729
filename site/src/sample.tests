// The sample: when it's shown, what the page says of it, and what removes it.
import test_tabs { BrowserTab, css, open_tab }
import ./rules/examples { four_quotas }
import ./steps {
  add_counts, add_plan, boardings, ends_and_badges, exits, headed, open_title, open_trip,
  remove_trip, routes_heading, tray_sizes, trip, try_pasting, try_plan, warnings,
}

with test_tabs

const offer = "Remove the sample trips"

fn add_beside_sample(tab: BrowserTab, counts: Str) {
  _ = try_pasting(tab, counts)
  for control in [offer, "Add to the survey"] { tab.click(control) }
}

fn plan_beside_sample(tab: BrowserTab, plan: Str) {
  _ = try_plan(tab, plan)
  for control in [offer, "Use this plan"] { tab.click(control) }
}

// The screens that say that they have sample trips.
fn screens_of_sample(tab: BrowserTab) -> List<Text> {
  var found = List<Text>()
  for screen in ["Queue", "Routes", "Export"] {
    tab.click(screen)
    if tab.has_text(css("main"), "sample trip") { found.push(screen) }
  }

  found
}

const every_screen: List<Text> = ["Queue", "Routes", "Export"]

test "a first visit shows the sample's faulty trips, with the sound ones already accepted" {
  tab = open_tab("/")
  expect tray_sizes(tab) == "8 0 7"
  expect tab.texts(css(".trip-row .badge")) == [
    "9 extra off", "7 extra on", "7 extra off", "14 extra off", "5 extra on", "4 extra on",
    "3 extra off", "Below zero",
  ]

  tab.click("7 Accepted")
  expect tab.texts(css(".trip-row .badge")) == List.filled(7, "As counted")
}

test "the example of counts replaces the sample, and Undo brings that back" {
  tab = open_tab("/")
  tab.click("Paste counts")
  expect tab.is_disabled("Add to the survey")
  tab.click("Show an example")
  tab.click("Add to the survey")
  expect tray_sizes(tab) == "1 0 0" and tab.count(css(".sample")) == 0
  expect boardings(tab) == "14, 9 8, 3, 0" and exits(tab) == "0, 4 5, 8, 12"

  tab.click("Undo")
  expect tray_sizes(tab) == "8 0 7" and tab.count(css(".sample")) == 1
}

test "the sample can be kept" {
  tab = open_tab("/")
  counts = headed([trip("07:00", 6, 6, bus: "B1"), trip("08:00", 9, 8, bus: "B2")])
  expect try_pasting(tab, counts)
    == ["1 trip will join the queue.", "1 trip will be accepted as counted."]
  tab.click("Remove the sample trips")
  tab.click("Add to the survey")
  expect tray_sizes(tab) == "9 0 8"
}

test "the example of a plan replaces the sample, and Undo brings that back" {
  tab = open_tab("/")
  for control in ["Routes", "Add a plan"] { tab.click(control) }
  expect tab.is_disabled("Use this plan") and tab.texts(css(".findings p")).is_empty()
  for control in ["Show an example", "Use this plan"] { tab.click(control) }
  expect routes_heading(tab) == "7 trips still to survey"
  tab.click("Queue")
  expect tab.is_visible("No trips yet")

  tab.click("Undo")
  expect tray_sizes(tab) == "8 0 7" and routes_heading(tab) == "2 routes need more surveying"
}

test "the sample can be kept or loaded beside a plan, and counts still replace it" {
  tab = open_tab("/")
  expect try_plan(tab, four_quotas)[1] == "None of your trips will fall outside the plan."
  if each(true, false) {
    tab.click("Remove the sample trips")
    expect warnings(tab) == ["15 of your trips will fall outside the plan."]
    tab.click("Use this plan")
  } else {
    for control in ["Use this plan", "Queue", "Try the sample"] { tab.click(control) }
  }

  expect routes_heading(tab) == "7 trips still to survey"
  expect tab.has_text(css("main"), "These figures count the sample trips.")
  add_counts(tab, headed([trip("07:00", 10, 10)]))
  expect tray_sizes(tab) == "0 0 1" and routes_heading(tab) == "6 trips still to survey"
}

test "sample trips that are kept beside hers are still the sample, and only they are removed" {
  tab = open_tab("/")
  plan_beside_sample(tab, "route,trips\n7,4")
  add_beside_sample(tab, headed([trip("07:00", 10, 10)]))
  tab.reload()
  expect screens_of_sample(tab) == every_screen

  _ = try_pasting(tab, headed([trip("08:00", 10, 10)]))
  expect tab.is_checked(offer)
  for control in ["Add to the survey", "2 Accepted"] { tab.click(control) }
  expect tray_sizes(tab) == "0 0 2"
  expect tab.texts(css(".trip-row strong")) == ["07:00 Out", "08:00 Out"]
  expect routes_heading(tab) == "4 trips still to survey" and screens_of_sample(tab).is_empty()

  for control in ["Undo", "Queue"] { tab.click(control) }
  expect tray_sizes(tab) == "8 0 8" and screens_of_sample(tab) == every_screen
}

// The id of the sample's first trip, which is in the queue, with other counts.
const over_sample = """
  date,bus,route,direction,departs,stop,on,off
  2027-01-05,B14,7,Outbound,07:10,A,9,0
  ,,,,,B,0,9
  """

type Step = paste_new | paste_over_sample | plan

fn total_trips(tab: BrowserTab) -> Int {
  tab.click("Queue")
  tab.texts(css(".trays b")).sum(size => size.to_int() else panic("it's a number"))
}

test "whatever is added beside it, the sample is told of until it goes, and goes alone" {
  set_time_limit(3m)
  tab = open_tab("/")
  var hers = 0, made_up = 15
  first = each(0..3)
  for turn in 0..3 {
    expect screens_of_sample(tab) == every_screen and total_trips(tab) == hers + made_up
    step = Step.all[(first + turn) % 3]
    match step {
      :paste_new => add_beside_sample(tab, headed([trip("07:00", 10, 10)]))
      :paste_over_sample => add_beside_sample(tab, over_sample)
      :plan => plan_beside_sample(tab, "route,trips\n7,4")
    }

    if step is not :plan { hers += 1 }
    if step is :paste_over_sample { made_up -= 1 }
    tab.reload()
  }

  // Even a paste that has nothing new removes the sample.
  if each(true, false) { add_counts(tab, over_sample) } else { add_plan(tab, "route,trips\n7,4") }

  expect screens_of_sample(tab).is_empty() and total_trips(tab) == hers
}

// Her accepted 08:40 follows the sample's 07:55 on its bus, and takes over three of its riders.
fn follow_sample_trip(tab: BrowserTab) {
  add_beside_sample(tab, headed([trip("08:40", 4, 7, bus: "B14")]))
  tab.click("7 Accepted")
  open_trip(tab, "07:55")
  tab.click("Reopen")
  tab.type("Staying on", "3")
  tab.press("tab")
  open_trip(tab, "08:40")
  tab.click("Accept")
}

const loses_sample_riders = "Without the sample trips, your 08:40 Out on route 5 (2027-01-05 · Bus B14) will start with 0 aboard instead of 3, and go back to the queue."

test "each preview warns of what removing the sample does to her trips, as one by one would" {
  tab = open_tab("/")
  follow_sample_trip(tab)
  is_plan = each(true, false)
  _ = if is_plan {
    try_plan(tab, "route,trips\n5,1")
  } else {
    try_pasting(tab, headed([trip("12:00", 10, 10)]))
  }

  tab.click(offer)
  expect warnings(tab).all(warning => not warning.contains("08:40"))
  tab.click(offer)
  expect warnings(tab) == [loses_sample_riders]
  tab.click(if is_plan { "Use this plan" } else { "Add to the survey" })
  tab.click("Queue")
  expect ends_and_badges(tab, "To review") == ["08:40 Out 0 0 3 extra off"]
}

test "the sample goes before the paste goes in, so that can replace a trip that this reopens" {
  set_time_limit(2m)
  tab = open_tab("/")
  follow_sample_trip(tab)
  expect try_pasting(tab, headed([trip("08:40", 6, 6, bus: "B14")])) == [
    loses_sample_riders,
    "1 trip will be accepted as counted.",
    "1 trip will replace earlier counts.",
  ]

  tab.click(offer)
  expect tab.texts(css(".findings p")) == [
    "1 trip will be skipped, to keep counts that are accepted or pinned. Reopen and unpin those to replace them.",
  ]
  expect tab.is_disabled("Add to the survey")

  for control in [offer, "Add to the survey"] { tab.click(control) }
  expect tray_sizes(tab) == "0 0 1"
    and ends_and_badges(tab, "Accepted") == ["08:40 Out 0 0 As counted"]
  expect boardings(tab) == "6, 0"
}

test "the sample isn't removed by a paste that has no trips" {
  tab = open_tab("/")
  expect try_pasting(tab, headed([])) == ["There are no rows under the headings."]
  expect tab.is_disabled("Add to the survey")
}

test "what's left of the sample is still the sample" {
  tab = open_tab("/")
  remove_trip(tab)
  expect tray_sizes(tab) == "7 0 7"
  _ = try_pasting(tab, headed([trip("07:00", 10, 10)]))
  expect tab.is_checked("Remove the sample trips")
  tab.click("Add to the survey")
  expect tray_sizes(tab) == "0 0 1"
}

test "removing the sample a trip at a time ends as Remove all trips does" {
  set_time_limit(2m)
  (tab, cleared) = (open_tab("/"), open_tab("/", browser: "other"))
  for control in ["Remove all trips", "Remove"] { cleared.click(control) }
  for _ in 0..15 {
    if open_title(tab).is_empty() { tab.click(css(".trays button", showing: "Accepted")) }
    remove_trip(tab)
  }

  expect tab.is_visible("No trips yet")
  expect tab.stored(:local, "survey") == cleared.stored(:local, "survey")
}
