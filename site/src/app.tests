// The page as a whole. Each subject's tests have a file of their own, beside this one.
import test_tabs { css, open_tab }
import ./steps { add_counts, boardings, exits, monday_counts, table_rows, try_pasting, verdict }

with test_tabs

test "the README's example goes from a paste to the export, as it says" {
  tab = open_tab("/")
  counts = """
    route,departs,bus,stop,on,off,certainty
    5,07:30,B9,Depot,14,0,sure
    5,07:30,B9,Park Gate,9,4,guess
    5,07:30,B9,Terminus,0,17,fair
    """
  expect try_pasting(tab, counts) == ["1 trip will join the queue."]
  tab.click("Add to the survey")
  expect verdict(tab) == [
    "2 riders never got off.",
    "The repair changes the counts by 2 in all, which is 5% of the 44 boardings and exits counted.",
  ]
  expect boardings(tab) == "14, 9 8, 0" and exits(tab) == "0, 4 5, 17"

  for control in ["Accept", "Export"] { tab.click(control) }
  expect tab.is_visible("1 balanced trip")
  expect table_rows(tab, 8) == ["Route 5 | 07:30 | Bus B9 | 0 | 22 | 22 | 0 | 5%"]
  tab.click("Routes")
  expect table_rows(tab, 7) == ["Route 5 | 3 more trips |  | 1 | 0 | 0 | 0"]
}

test "every screen fits a phone" {
  tab = open_tab("/")
  tab.resize(360, 740)
  for screen in ["Routes", "Export", "Queue", "Paste counts"] {
    tab.click(screen)
    expect not tab.overflows_horizontally(css("html"))
  }
}

test "a long route's name can be read in full on every screen, even on a phone" {
  tab = open_tab("/")
  add_counts(tab, monday_counts.replace(",5,", ",Airport Express Northern Circular,"))
  tab.click("Accept")
  for width in [1280, 360] {
    tab.resize(width, 800)
    for screen in ["Routes", "Export", "Queue"] {
      tab.click(screen)
      expect not tab.overflows_horizontally(css(".panel .route-sign"))
      expect not tab.overflows_horizontally(css("html"))
    }
  }
}

test "clicking and typing at random never breaks the page" {
  set_time_limit(2m)
  open_tab("/").run_random_steps(120)
}
