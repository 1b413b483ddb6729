// The ways that work could be lost, with two tabs or a full storage.
import test_tabs { css, open_tab }
import ./rules/examples { four_quotas }
import ./steps {
  add_counts, add_plan, headed, routes_heading, standings, tray_sizes, trip, try_plan,
}

with test_tabs

const counts = "route,departs,stop,on,off\n5,7:00,Depot,9,0\n,,Quay,0,8"

test "a tab that couldn't save doesn't go on to erase what another has saved since" {
  (first, second) = (open_tab("/"), open_tab("/"))
  first.set_storage_full(true)
  first.click("Accept")
  first.set_storage_full(false)
  add_counts(second, counts)

  first.click("Accept")
  second.reload()
  expect tray_sizes(second) == "1 0 0"
  expect tray_sizes(first) == "6 0 9" and first.has_text(css(".alert"), "couldn't save")
}

test "no control erases a save that this tab missed" {
  set_time_limit(3m)
  tab = open_tab("/")
  add_counts(tab, counts)
  missed = tab.stored(:local, "survey")
  for control in ["Undo", "Accept", "Accept", "Undo"] { tab.click(control) }

  tab.store(:local, "survey", missed, is_heard: false)
  for control in each(
    "Accept",
    "Order a recount",
    "Pin 22 boardings at University",
    "Starting riders: one more",
    "Mark 7 as staying on",
    "Undo",
    "Redo",
    "Remove this trip/Remove",
    "Remove all trips/Remove",
    "Paste counts/Show an example/Add to the survey",
  ).split('/') {
    tab.click(control)
  }

  expect tab.stored(:local, "survey") == missed and tray_sizes(tab) == "1 0 0"
  expect tab.is_visible("Another tab has changed the survey. Check it, and try again.")
  expect tab.count(css("[aria-label=Undo]:disabled, [aria-label=Redo]:disabled")) == 2
}

test "a paste that meets another tab's save is kept, and can be added to that" {
  tab = open_tab("/")
  add_counts(tab, counts)
  missed = tab.stored(:local, "survey")
  tab.click("Undo")
  tab.store(:local, "survey", missed, is_heard: false)

  add_counts(tab, counts.replace("7:00", "8:00"))
  tab.click("Add to the survey")
  expect tray_sizes(tab) == "2 0 0"
}

test "two tabs share a plan, and one's plan doesn't erase the counts that the other adds" {
  (first, second) = (open_tab("/"), open_tab("/"))
  _ = try_plan(first, "route,trips\n5,3")
  add_counts(second, counts)
  first.click("Use this plan")
  expect routes_heading(second) == "2 trips still to survey" and second.is_disabled("Undo")

  for control in ["Remove the plan", "Remove"] { second.click(control) }
  expect routes_heading(first) == "1 route needs more surveying"
}

test "changing the plan doesn't erase a save that this tab missed" {
  tab = open_tab("/")
  add_counts(tab, counts)
  add_plan(tab, "route,trips\n5,3")
  missed = tab.stored(:local, "survey")
  add_plan(tab, four_quotas)
  tab.store(:local, "survey", missed, is_heard: false)
  for control in each("Remove the plan/Remove", "Replace the plan/Show an example/Use this plan")
      .split('/') {
    tab.click(control)
  }

  expect tab.stored(:local, "survey") == missed
  expect tab.is_visible("Another tab has changed the survey. Check it, and try again.")
}

test "a saved survey that can't be read is set aside, and work can go on" {
  tab = open_tab("/")
  tab.store(:local, "survey", "damaged")
  add_counts(tab, counts)
  tab.reload()
  expect tray_sizes(tab) == "1 0 0" and tab.stored(:local, "survey.unread") == "damaged"
}

test "the browser asks before the page is left, just while there's work that isn't saved" {
  tab = open_tab("/")
  failures = each([false, false], [false, true], [true, false], [true, true])
  for is_full in failures {
    tab.set_storage_full(is_full)
    tab.click("Accept")
  }

  tab.reload()
  expect tab.browser_messages().has("Leave site?") == failures[1]
}

// As the page saved it before it kept track of which trip a number was given for.
const older_survey = `{"survey":{"trips":[`
  + `{"id":{"date":"2027-01-05","bus":"B1","departs":420,"route":"5","direction":""},`
  + `"sheet":{"starting":0,"stops":[`
  + `{"name":"A","boardings":{"riders":10,"is_pinned":false},`
  + `"exits":{"riders":0,"is_pinned":false},"certainty":"fair"},`
  + `{"name":"B","boardings":{"riders":0,"is_pinned":false},`
  + `"exits":{"riders":7,"is_pinned":false},"certainty":"fair"}],"carried":3},`
  + `"status":{"accepted":[{"boardings":10,"exits":0},{"boardings":0,"exits":7}]}},`
  + `{"id":{"date":"2027-01-05","bus":"B1","departs":510,"route":"5","direction":""},`
  + `"sheet":{"starting":3,"stops":[`
  + `{"name":"A","boardings":{"riders":4,"is_pinned":false},`
  + `"exits":{"riders":0,"is_pinned":false},"certainty":"fair"},`
  + `{"name":"B","boardings":{"riders":0,"is_pinned":false},`
  + `"exits":{"riders":7,"is_pinned":false},"certainty":"fair"}],"carried":0},`
  + `"status":{"accepted":[{"boardings":4,"exits":0},{"boardings":0,"exits":7}]}}`
  + `]},"is_sample":false}`

test "an older survey opens as it was, and its numbers count as given for both linked trips" {
  tab = open_tab("/")
  tab.store(:local, "survey", older_survey)
  tab.reload()
  expect standings(tab, "Accepted") == ["07:00 0 3 As counted", "08:30 3 0 As counted"]
  expect routes_heading(tab) == "1 route needs more surveying" and tab.is_visible("Add a plan")

  add_counts(tab, headed([trip("07:45", 5, 5, bus: "B1", direction: "")]))
  expect standings(tab, "Accepted")
    == ["07:00 0 3 As counted", "07:45 3 3 As counted", "08:30 3 0 As counted"]
}

test "an older survey's trips are all the sample's or all hers, as it was saved" {
  tab = open_tab("/")
  is_sample = each(true, false)
  tab.store(:local, "survey", older_survey.replace(`sample":false`, "sample\":{is_sample}"))
  tab.reload()
  expect tray_sizes(tab) == "0 0 2" and (tab.count(css(".sample")) == 1) == is_sample

  add_counts(tab, counts)
  tab.reload()
  expect tray_sizes(tab) == if is_sample { "1 0 0" } else { "1 0 2" }
  expect tab.count(css(".sample")) == 0
}

test "a saved plan is refused if a trip could fit two of its quotas" {
  tab = open_tab("/")
  add_plan(tab, "route,trips\nRed,1\nBlue,2")
  saved = tab.stored(:local, "survey") else panic("the plan was saved")
  tab.store(:local, "survey", saved.replace("Blue", "Red"))
  tab.reload()
  expect tab.has_text(css(".alert"), "can't be read") and tray_sizes(tab) == "8 0 7"
}
