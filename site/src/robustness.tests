// Clumsy and random use, and a small screen.
import test_tabs { css, open_tab }
import ./app
import ./driver { clock, stop }

with test_tabs

test "a double click makes one move, though its second click lands on another button" {
  tab = open_tab("/")
  tab.resize(1366, 860)

  tab.click(stop("Fontaine"))
  button = tab.bounding_box("Load 5 items")
  tab.double_click("Load 5 items")
  expect clock(tab) == "8:39 am"

  // The second click did land among the stops that were open.
  stops = tab.bounding_box(css(".jobs"))
  expect stops.y < button.y + button.height / 2.0 < stops.y + stops.height
}

test "every screen fits a phone" {
  tab = open_tab("/")
  tab.resize(360, 740)
  for target in [
    stop("Nakamura"), "Load 5 items", stop("Dump"), css(".summary button"), stop("Yard"),
  ] {
    expect not tab.overflows_horizontally(css("html"))
    tab.click(target)
  }

  expect not tab.overflows_horizontally(css("html"))
}

test "clicking at random never breaks the page" {
  set_time_limit(120s)
  open_tab("/").run_random_steps(120)
}
