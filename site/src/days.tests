import test_tabs { css, open_tab }
import ./app
import ./driver { figures, stop, work_at }

with test_tabs

test "another day has another town, and is there after a reload" {
  tab = open_tab("/")
  first_names = tab.texts(css(".jobs .who b"))
  tab.click("Day 1")
  tab.type("Day number", "42")
  tab.click("Start")
  tab.reload()
  expect tab.is_visible("Day 42")
  expect tab.texts(css(".jobs .who b")) != first_names
}

test "a day that doesn't exist can't be started" {
  tab = open_tab("/")
  tab.click("Day 1")
  tab.type("Day number", each("", "0", "10000", "soon"))
  expect tab.is_disabled("Start")
}

test "leaving a day unfinished comes with a warning, and Cancel keeps it" {
  tab = open_tab("/")
  work_at(tab, ["Nakamura"])
  tab.click("Day 1")
  expect tab.is_visible("Day 1 isn't finished, and its stops will be lost.")
  tab.click("Cancel")
  expect figures(tab)[0] == "8:24 am"
}

test "the best result on a day is kept, and the day can be played again" {
  tab = open_tab("/")
  work_at(tab, ["Nakamura"])
  tab.click(stop("Yard"))  // That's $265, less 31 minutes, and $229 for the load.
  tab.click("Try this day again")
  tab.click(stop("Yard"))
  tab.click("On to day 2")
  tab.click("Day 2")
  expect tab.texts(css(".bests li div")) == ["Day 1: $5"]
  tab.click("Play day 1")
  expect tab.is_visible("Day 1") and tab.is_disabled("Undo")
}

test "the day after the last is the first" {
  tab = open_tab("/")
  tab.click("Day 1")
  tab.type("Day number", "9999")
  tab.click("Start")
  tab.click(stop("Yard"))
  expect tab.is_enabled("On to day 1")
}

test "two tabs play the same day, and a draft in one doesn't outlast a move in the other" {
  (first, second) = (open_tab("/"), open_tab("/"))
  first.click(stop("Nakamura"))
  first.click("None")
  second.click("Load 5 items")
  second.click(stop("Abbott"))
  expect first.is_enabled("Load 6 items")
  first.click("Load 6 items")
  expect figures(second)[..3] == ["8:50 am", "$480", "$530"]
}
