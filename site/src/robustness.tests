import test_tabs { css, open_tab }
import ./app
import ./driver { clock, open_saved, stop, work_at }

with test_tabs

test "a double click makes one move, though its second click lands on another button" {
  tab = open_tab("/")
  tab.resize(1366, 860)

  tab.click(stop("Fontaine"))
  button = tab.bounding_box("Load 5 items")
  tab.double_click("Load 5 items")
  expect clock(tab) == "8:39 am"

  // The second click did land among the stops that were open.
  stops = tab.bounding_box(css(".jobs"))
  expect stops.y < button.y + button.height / 2.0 < stops.y + stops.height
}

test "a key that's held a little too long makes one move, or takes back one" {
  tab = open_tab("/")
  work_at(tab, ["Nakamura"])
  (key, time) = each(("g", "8:43 am"), ("u", "8:07 am"))
  tab.key_down(key)
  for _ in 0..3 { tab.key_repeat(key) }

  tab.key_up(key)
  expect clock(tab) == time
}

test "a save that can't be read starts day 1" {
  tab = open_saved("game", each("nonsense", `{"day_number":0}`, `{"moves":[{"drive":{"job":7}}]}`))
  expect tab.is_visible("Day 1") and clock(tab) == "8:00 am"
}

test "a day can be chosen, however absurd a saved best result is" {
  tab = open_saved("bests", `{"days":[{"day_number":4,"profit":-9223372036854775808}]}`)
  tab.click("Day 1")
  expect tab.texts(css(".bests li div")) == ["Day 4: −$9,223,372,036,854,775,808"]
}

test "the day goes on when nothing can be saved" {
  tab = open_tab("/")
  tab.set_storage_full(true)
  work_at(tab, ["Nakamura"])
  expect clock(tab) == "8:24 am"
}

test "every screen fits a phone" {
  tab = open_tab("/")
  tab.resize(360, 740)
  for target in [
    stop("Nakamura"), "Load 5 items", stop("Dump"), css(".summary button"), stop("Yard"),
  ] {
    expect not tab.overflows_horizontally(css("html"))
    tab.click(target)
  }

  expect not tab.overflows_horizontally(css("html"))
}

test "clicking at random never breaks the page" {
  set_time_limit(120s)
  open_tab("/").run_random_steps(120)
}
