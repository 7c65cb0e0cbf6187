import test_tabs { css, open_blank_tab, open_tab }
import ./app
import ./driver {
  clock, figure, figures, open_day, open_saved, score, stop, time_and_profit, work_at,
}
import ./rules/review { review_of }
import ./rules/scenario { DayNumber, make_scenario }
import ./words { dollars }

with test_tabs

test "another day has another town, and is there after a reload" {
  tab = open_tab("/")
  first_names = tab.texts(css(".jobs .who b"))
  tab.click("Day 1")
  tab.type("Day number", "42")
  tab.click("Start")
  tab.reload()
  expect tab.is_visible("Day 42")
  expect tab.texts(css(".jobs .who b")) != first_names
}

test "a day that doesn't exist can't be started" {
  tab = open_tab("/")
  tab.click("Day 1")
  tab.type("Day number", each("", "0", "10000", "soon"))
  expect tab.is_disabled("Start")
}

test "leaving a day unfinished comes with a warning, and Cancel keeps it" {
  tab = open_tab("/")
  work_at(tab, ["Nakamura"])
  tab.click("Day 1")
  expect tab.is_visible("Day 1 isn't finished, and its stops will be lost.")
  tab.click("Cancel")
  expect clock(tab) == "8:24 am"
}

test "the best result on a day is kept, and the day can be played again" {
  tab = open_tab("/")
  work_at(tab, ["Nakamura"])
  tab.click(stop("Yard"))  // That's $265, less 31 minutes, and $229 for the load.
  tab.click("Try this day again")
  tab.click(stop("Yard"))
  tab.click("On to day 2")
  tab.click("Day 2")
  expect tab.texts(css(".bests li div")) == ["Day 1: $5"]
  tab.click("Play day 1")
  expect tab.is_visible("Day 1") and tab.is_disabled("Undo")
}

test "the day after the last is the first" {
  tab = open_tab("/")
  tab.click("Day 1")
  tab.type("Day number", "9999")
  tab.click("Start")
  tab.click(stop("Yard"))
  expect tab.is_enabled("On to day 1")
}

test "two tabs share the day and its draft, which doesn't outlast a move in either" {
  (first, second) = (open_tab("/"), open_tab("/"))
  first.click(stop("Nakamura"))
  first.click("None")
  expect second.is_enabled("Leave it all")
  second.click("All")
  second.click("Load 5 items")
  second.click(stop("Abbott"))
  expect first.is_enabled("Load 6 items")
  first.click("Load 6 items")
  expect time_and_profit(second) == ["8:50 am", "$480"] and figure(second, "Hauling") == "$530"
}

// This is what today's page saves, so every later version has to read it the same way.
test "a saved game and its best result read back as they were played" {
  tab = open_blank_tab()
  tab.store(
    :local,
    "bests",
    `{"days":[{"day_number":42,"profit":-7},{"day_number":9999,"profit":90}]}`,
  )
  game = `{"day_number":9999,"moves":[`
    + `{"drive":{"job":6}},{"load":[605,604,601,602,603,600]},`  // 9 + 20 min, and $220 + $75
    + `{"drive":{"site":"scrapyard"}},{"unload":[601,602]},`  // 13 + 12 + 14 min, and $26 + $12
    + `{"drive":{"site":"dump"}},{"unload":[605,604]},`  // 13 + 16 + 14 min, and $32 in fees
    + `{"drive":{"site":"charity"}},{"unload":[600]}]}`  // 25 + 8 min, and $40
  tab.store(:local, "game", game)
  tab.visit("/")
  tab.click(stop("Yard"))  // 27 min, and $58 for the sofa
  expect figures(tab) == [
    "Time: 10:51 am", "Profit: $112", "Hauling: $295", "Resale: $78", "Fees: $32", "Overnight: $58",
    "Wages, fuel: $171", "Shifting: 28 min",
  ]
  tab.click("Day 9999")
  expect tab.texts(css(".bests li div")) == ["Day 42: −$7", "Day 9999: $112"]
}

test "a saved draft reads back as it was left" {
  draft = `{"order":[501,500,502,503,504],"ticked":[501,503]}`
  tab = open_saved("game", `{"day_number":1,"moves":[{"drive":{"job":5}}],"draft":` + draft + "}")
  expect tab.texts(css(".item b"))
    == ["Good sofa", "Old TVs", "Mattress", "Dead fridge", "Torn couch"]
  expect tab.texts(css(".item:not(.unticked) b")) == ["Good sofa", "Dead fridge"]
}

// The tests in rules/ run as native code, and the page runs as JavaScript.
test "the page makes the same days as the rules' tests do, and plays them the same way" {
  set_time_limit(120s)
  number: DayNumber = each(2, 365, 4096, 9998)
  scenario = make_scenario(number)
  tab = open_day(number)
  expect tab.texts(css(".jobs .who b")) == scenario.town.bookings.map(booking => booking.name)

  tab.click(stop("Yard"))
  review = review_of(scenario, [])
  expect score(tab, "The console") == dollars(review.advised.books.profit())
  expect score(tab, "Trusting the quotes") == dollars(review.naive.books.profit())
}
