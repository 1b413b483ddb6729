// Saving and Undo, and the ways that work could be lost, with two tabs or a full storage.
import test_tabs { css, open_tab }
import ./rules/examples { four_quotas }
import ./steps {
  add_counts, add_plan, headed, open_title, open_trip, routes_heading, tray_sizes, trip, try_plan,
}

with test_tabs

const counts = "route,departs,stop,on,off\n5,7:00,Depot,9,0\n,,Quay,0,8"

test "undo takes back each step and shows its trip, and redo makes it again" {
  tab = open_tab("/")
  expect tab.is_disabled("Undo") and tab.is_disabled("Redo")
  tab.click("Staying on: one more")
  tab.click("Accept")
  open_trip(tab, "21:40")

  tab.click("Undo")
  expect open_title(tab) == "07:10 Outbound" and tray_sizes(tab) == "9 0 6"
  tab.click("Undo")
  expect tab.value("Staying on") == "0" and tray_sizes(tab) == "8 0 7" and tab.is_disabled("Undo")
  tab.click("Redo")
  expect tab.value("Staying on") == "1" and tray_sizes(tab) == "9 0 6"
}

test "undo takes back just the last 50 steps" {
  set_time_limit(2m)
  tab = open_tab("/")
  add_counts(tab, headed([trip("07:00", 10, 3)]))
  for _ in 0..52 { tab.click("Staying on: one more") }
  for _ in 0..50 { tab.click("Undo") }
  expect tab.is_disabled("Undo") and tab.value("Staying on") == "2"
}

test "decisions and pins outlast a reload" {
  tab = open_tab("/")
  tab.click("Accept")
  tab.click("Pin 22 boardings at University")
  tab.reload()
  expect tray_sizes(tab) == "7 0 8" and tab.texts(css(".count[aria-pressed=true]")) == ["22"]
}

test "two tabs share the survey, and neither can undo the other's work" {
  (first, second) = (open_tab("/"), open_tab("/"))
  first.click("Accept")
  second.click("Order a recount")
  expect tray_sizes(first) == "6 1 8" and tray_sizes(second) == "6 1 8"
  expect first.is_disabled("Undo") and not second.is_disabled("Undo")
}

test "work goes on when the browser's storage is full, and the page says it isn't saved" {
  tab = open_tab("/")
  tab.set_storage_full(true)
  tab.click("Accept")
  expect tray_sizes(tab) == "7 0 8" and tab.has_text(css(".alert"), "Export your trips")

  tab.set_storage_full(false)
  tab.click("Accept")
  expect tray_sizes(tab) == "6 0 9" and tab.count(css(".alert")) == 0
}

test "a tab that couldn't save doesn't go on to erase what another has saved since" {
  (first, second) = (open_tab("/"), open_tab("/"))
  first.set_storage_full(true)
  first.click("Accept")
  first.set_storage_full(false)
  add_counts(second, counts)

  first.click("Accept")
  second.reload()
  expect tray_sizes(second) == "1 0 0"
  expect tray_sizes(first) == "6 0 9" and first.has_text(css(".alert"), "couldn't save")
}

test "no control erases a save that this tab missed" {
  set_time_limit(3m)
  tab = open_tab("/")
  add_counts(tab, counts)
  missed = tab.stored(:local, "survey")
  for control in ["Undo", "Accept", "Accept", "Undo"] { tab.click(control) }

  tab.store(:local, "survey", missed, is_heard: false)
  for control in each(
    "Accept",
    "Order a recount",
    "Pin 22 boardings at University",
    "Starting riders: one more",
    "Mark 7 as staying on",
    "Undo",
    "Redo",
    "Remove this trip/Remove",
    "Remove all trips/Remove",
    "Paste counts/Show an example/Add to the survey",
  ).split('/') {
    tab.click(control)
  }

  expect tab.stored(:local, "survey") == missed and tray_sizes(tab) == "1 0 0"
  expect tab.is_visible("Another tab has changed the survey. Check it, and try again.")
  expect tab.count(css("[aria-label=Undo]:disabled, [aria-label=Redo]:disabled")) == 2
}

test "a paste that meets another tab's save is kept, and can be added to that" {
  tab = open_tab("/")
  add_counts(tab, counts)
  missed = tab.stored(:local, "survey")
  tab.click("Undo")
  tab.store(:local, "survey", missed, is_heard: false)

  add_counts(tab, counts.replace("7:00", "8:00"))
  tab.click("Add to the survey")
  expect tray_sizes(tab) == "2 0 0"
}

test "two tabs share a plan, and one's plan doesn't erase the counts that the other adds" {
  (first, second) = (open_tab("/"), open_tab("/"))
  _ = try_plan(first, "route,trips\n5,3")
  add_counts(second, counts)
  first.click("Use this plan")
  expect routes_heading(second) == "2 trips still to survey" and second.is_disabled("Undo")

  for control in ["Remove the plan", "Remove"] { second.click(control) }
  expect routes_heading(first) == "1 route needs more surveying"
}

test "changing the plan doesn't erase a save that this tab missed" {
  tab = open_tab("/")
  add_counts(tab, counts)
  add_plan(tab, "route,trips\n5,3")
  missed = tab.stored(:local, "survey")
  add_plan(tab, four_quotas)
  tab.store(:local, "survey", missed, is_heard: false)
  for control in each("Remove the plan/Remove", "Replace the plan/Show an example/Use this plan")
      .split('/') {
    tab.click(control)
  }

  expect tab.stored(:local, "survey") == missed
  expect tab.is_visible("Another tab has changed the survey. Check it, and try again.")
}

test "a saved survey that can't be read is set aside, and work can go on" {
  tab = open_tab("/")
  tab.store(:local, "survey", "damaged")
  add_counts(tab, counts)
  tab.reload()
  expect tray_sizes(tab) == "1 0 0" and tab.stored(:local, "survey.unread") == "damaged"
}

test "the browser asks before the page is left, just while there's work that isn't saved" {
  tab = open_tab("/")
  failures = each([false, false], [false, true], [true, false], [true, true])
  for is_full in failures {
    tab.set_storage_full(is_full)
    tab.click("Accept")
  }

  tab.reload()
  expect tab.browser_messages().has("Leave site?") == failures[1]
}

test "a saved plan is refused if a trip could fit two of its quotas" {
  tab = open_tab("/")
  add_plan(tab, "route,trips\nRed,1\nBlue,2")
  saved = tab.stored(:local, "survey") else panic("the plan was saved")
  tab.store(:local, "survey", saved.replace("Blue", "Red"))
  tab.reload()
  expect tab.has_text(css(".alert"), "can't be read") and tray_sizes(tab) == "8 0 7"
}

test "a saved trip that has been edited so that it doesn't balance is never shown as accepted" {
  tab = open_tab("/")
  tab.click("Accept")
  saved = tab.stored(:local, "survey") else panic("accepting saves the survey")
  tab.store(:local, "survey", saved.replace(`"boardings":30,`, `"boardings":31,`))
  tab.reload()
  expect tray_sizes(tab) == "8 0 7"
  expect tab.has_text(css(".alert"), "can't be read")
}
