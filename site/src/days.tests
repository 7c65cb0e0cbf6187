// Choosing a numbered day, and its best.
import test_tabs { css, open_tab }
import ./app
import ./driver { clock, open_day, score, stop, work_at }
import ./rules/review { review_of }
import ./rules/scenario { DayNumber, make_scenario }
import ./words { dollars }

with test_tabs

test "another day has another town, and is there after a reload" {
  tab = open_tab("/")
  first_names = tab.texts(css(".jobs .who b"))
  tab.click("Day 1")
  tab.type("Day number", "42")
  tab.click("Start")
  tab.reload()
  expect tab.is_visible("Day 42")
  expect tab.texts(css(".jobs .who b")) != first_names
}

test "a day that doesn't exist can't be started" {
  tab = open_tab("/")
  tab.click("Day 1")
  tab.type("Day number", each("", "0", "10000", "soon"))
  expect tab.is_disabled("Start")
}

test "leaving a day unfinished comes with a warning, and Cancel keeps it" {
  tab = open_tab("/")
  work_at(tab, ["Nakamura"])
  tab.click("Day 1")
  expect tab.is_visible("Day 1 isn't finished, and its stops will be lost.")
  tab.click("Cancel")
  expect clock(tab) == "8:24 am"
}

test "the best result on a day is kept, and the day can be played again" {
  tab = open_tab("/")
  work_at(tab, ["Nakamura"])
  tab.click(stop("Yard"))  // That's $265, less 31 minutes, and $229 for the load.
  tab.click("Try this day again")
  tab.click(stop("Yard"))
  tab.click("On to day 2")
  tab.click("Day 2")
  expect tab.texts(css(".bests li div")) == ["Day 1: $5"]
  tab.click("Play day 1")
  expect tab.is_visible("Day 1") and tab.is_disabled("Undo")
}

test "the day after the last is the first" {
  tab = open_tab("/")
  tab.click("Day 1")
  tab.type("Day number", "9999")
  tab.click("Start")
  tab.click(stop("Yard"))
  expect tab.is_enabled("On to day 1")
}

// The tests in rules/ run as native code, and the page runs as JavaScript.
test "the page makes the same days as the rules' tests do, and plays them the same way" {
  set_time_limit(120s)
  number: DayNumber = each(2, 365, 4096, 9998)
  scenario = make_scenario(number)
  tab = open_day(number)
  expect tab.texts(css(".jobs .who b")) == scenario.town.bookings.map(booking => booking.name)

  tab.click(stop("Yard"))
  review = review_of(scenario, [])
  expect score(tab, "The console") == dollars(review.advised.books.profit())
  expect score(tab, "Trusting the quotes") == dollars(review.naive.books.profit())
}
