// What holds on every screen. Each subject's tests have a file of their own, beside this one.
import test_tabs { css, open_tab }
import ./steps { add_counts, monday_counts }

with test_tabs

test "every screen fits a phone" {
  tab = open_tab("/")
  tab.resize(360, 740)
  for screen in ["Routes", "Export", "Queue", "Paste counts"] {
    tab.click(screen)
    expect not tab.overflows_horizontally(css("html"))
  }
}

test "a long route's name can be read in full on every screen, even on a phone" {
  tab = open_tab("/")
  add_counts(tab, monday_counts.replace(",5,", ",Airport Express Northern Circular,"))
  tab.click("Accept")
  for width in [1280, 360] {
    tab.resize(width, 800)
    for screen in ["Routes", "Export", "Queue"] {
      tab.click(screen)
      expect not tab.overflows_horizontally(css(".panel .route-sign"))
      expect not tab.overflows_horizontally(css("html"))
    }
  }
}

test "clicking and typing at random never breaks the page" {
  set_time_limit(2m)
  open_tab("/").run_random_steps(120)
}
