// Surveys that earlier versions of the page saved.
import test_tabs { css, open_tab }
import ./steps {
  add_counts, ends_and_badges, headed, open_trip, routes_heading, tray_sizes, trip, try_removing,
}

with test_tabs

// As the page saved it before it kept track of which trip a number was given for.
const older_survey = `{"survey":{"trips":[`
  + `{"id":{"date":"2027-01-05","bus":"B1","departs":420,"route":"5","direction":""},`
  + `"sheet":{"starting":0,"stops":[`
  + `{"name":"A","boardings":{"riders":10,"is_pinned":false},`
  + `"exits":{"riders":0,"is_pinned":false},"certainty":"fair"},`
  + `{"name":"B","boardings":{"riders":0,"is_pinned":false},`
  + `"exits":{"riders":7,"is_pinned":false},"certainty":"fair"}],"carried":3},`
  + `"status":{"accepted":[{"boardings":10,"exits":0},{"boardings":0,"exits":7}]}},`
  + `{"id":{"date":"2027-01-05","bus":"B1","departs":510,"route":"5","direction":""},`
  + `"sheet":{"starting":3,"stops":[`
  + `{"name":"A","boardings":{"riders":4,"is_pinned":false},`
  + `"exits":{"riders":0,"is_pinned":false},"certainty":"fair"},`
  + `{"name":"B","boardings":{"riders":0,"is_pinned":false},`
  + `"exits":{"riders":7,"is_pinned":false},"certainty":"fair"}],"carried":0},`
  + `"status":{"accepted":[{"boardings":4,"exits":0},{"boardings":0,"exits":7}]}}`
  + `]},"is_sample":false}`

test "an older survey opens as it was, and its numbers count as given for both linked trips" {
  tab = open_tab("/")
  tab.store(:local, "survey", older_survey)
  tab.reload()
  expect ends_and_badges(tab, "Accepted") == ["07:00 0 3 As counted", "08:30 3 0 As counted"]
  expect routes_heading(tab) == "1 route needs more surveying" and tab.is_visible("Add a plan")

  add_counts(tab, headed([trip("07:45", 5, 5, bus: "B1", direction: "")]))
  expect ends_and_badges(tab, "Accepted")
    == ["07:00 0 3 As counted", "07:45 3 3 As counted", "08:30 3 0 As counted"]
}

test "an older survey's trips are all the sample's or all hers, as it was saved" {
  tab = open_tab("/")
  is_sample = each(true, false)
  tab.store(:local, "survey", older_survey.replace(`sample":false`, "sample\":{is_sample}"))
  tab.reload()
  expect tray_sizes(tab) == "0 0 2" and (tab.count(css(".sample")) == 1) == is_sample

  add_counts(tab, headed([trip("07:00", 9, 8)]))
  tab.reload()
  expect tray_sizes(tab) == if is_sample { "1 0 0" } else { "1 0 2" }
  expect tab.count(css(".sample")) == 0
}

// As the page saved it once it kept track of given numbers, answers and the sample. Beside the
// sample, bus B1's 07:00 hands 3 riders to its 07:30, and its 08:00 has a `starting` of 0. The
// order for its 12:00 of 2027-01-05 is answered by that of the 7th. That of the 6th was already
// there.
const tracked_survey: Str = embed "older_save.json"

test "a survey opens with the numbers that were given, its orders' answers and its sample" {
  set_time_limit(2m)
  tab = open_tab("/")
  tab.store(:local, "survey", tracked_survey)
  tab.reload()
  expect tray_sizes(tab) == "10 1 10"
  expect tab.is_visible(
    "Beside your own are the sample trips (15 left). Any paste can remove them."
  )

  for (tray, row, ending) in [
    ("To review", "07:00", "The 07:30 Out on route 5 will start with 0 aboard instead of 3."),
    ("To review", "07:30", "The 07:00 Out on route 5 will have 0 staying on instead of 3."),
    (
      "Accepted",
      "2027-01-07",
      "The 12:00 Out on route 5 (2027-01-05 · Bus B1) will be owed a recount again.",
    ),
  ] {
    tab.click(css(".trays button", showing: tray))
    open_trip(tab, row)
    expect try_removing(tab)[1].ends_with("Its counts, pins and decisions go too. {ending}")
    tab.click("Cancel")
  }
}
