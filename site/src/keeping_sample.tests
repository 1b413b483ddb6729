// Sample trips that are kept beside her own.
import test_tabs { BrowserTab, css, open_tab }
import ./steps { routes_heading, run, runs, tray_sizes, try_pasting, try_plan }

with test_tabs

const offer = "Remove the sample trips"

fn add_beside_sample(tab: BrowserTab, counts: Str) {
  _ = try_pasting(tab, counts)
  for control in [offer, "Add to the survey"] { tab.click(control) }
}

fn plan_beside_sample(tab: BrowserTab, plan: Str) {
  _ = try_plan(tab, plan)
  for control in [offer, "Use this plan"] { tab.click(control) }
}

// The screens that say that they have sample trips.
fn screens_of_sample(tab: BrowserTab) -> List<Text> {
  var found = List<Text>()
  for screen in ["Queue", "Routes", "Export"] {
    tab.click(screen)
    if tab.has_text(css("main"), "sample trip") { found.push(screen) }
  }

  found
}

const every_screen: List<Text> = ["Queue", "Routes", "Export"]

test "sample trips that are kept beside hers are still the sample, and only they are removed" {
  tab = open_tab("/")
  plan_beside_sample(tab, "route,trips\n7,4")
  add_beside_sample(tab, runs([run("07:00")]))
  tab.reload()
  expect screens_of_sample(tab) == every_screen

  _ = try_pasting(tab, runs([run("08:00")]))
  expect tab.is_checked(offer)
  for control in ["Add to the survey", "2 Accepted"] { tab.click(control) }
  expect tray_sizes(tab) == "0 0 2"
  expect tab.texts(css(".trip-row strong")) == ["07:00 Out", "08:00 Out"]
  expect routes_heading(tab) == "4 trips still to survey" and screens_of_sample(tab).is_empty()

  for control in ["Undo", "Queue"] { tab.click(control) }
  expect tray_sizes(tab) == "8 0 8" and screens_of_sample(tab) == every_screen
}
