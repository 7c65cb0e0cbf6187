// Nothing that the partners have chosen is lost, whatever they did to get there, and whichever
// version of the page saved it.
import random { Rng }
import test_tabs { BrowserTab, css, open_blank_tab, open_tab }
import ./app
import ./driver {
  at_the_dump, cargo, clock, confirm, figure, figures, log_column, open_day, open_saved, standing,
  stop, summary, time_and_profit, work_at,
}
import ./rows { every_row, hold_nth_row, move_row, nth_row, put_down }

with test_tabs

// One of the things that can be done to a list, at random.
fn change_the_draft(tab: BrowserTab, edit rng: Rng) {
  at = rng.below(tab.count(every_row))
  match rng.below(8) {
    0 => tab.click("All")
    1 => tab.click("None")
    2 => tab.click("Console's pick")
    3..=5 => {
      hold_nth_row(tab, :keyboard, at, if rng.below(2) == 0 { at - 1 } else { at + 1 })
      put_down(tab, :keyboard)
    }
    else => if tab.is_enabled(nth_row(at, "input")) { tab.click(nth_row(at, "input")) }
  }
}

// Takes the suggested stops, changes the draft at each, and calls `check` on what's then shown.
fn at_each_stop(number: Int, check: fn(BrowserTab)) {
  tab = open_day(number)
  var rng = random.new(number)
  for _ in 0..5 {
    tab.press("g")
    for _ in 0..3 { change_the_draft(tab, edit rng) }

    check(tab)
    if tab.is_disabled(css(".summary button")) { tab.click("Console's pick") }
    tab.press("g")
  }
}

// What confirming would move, in order, and what the page says that it would do.
fn ticked_work(tab: BrowserTab) -> List<Text> {
  tab.texts(css(".item:not(.unticked) b")) + summary(tab)
}

test "a reload changes nothing at a stop" {
  set_time_limit(120s)
  at_each_stop(each(1, 2, 3), tab => {
    before = (tab.texts(css(".item b")), ticked_work(tab))
    tab.reload()
    expect (tab.texts(css(".item b")), ticked_work(tab)) == before
  })
}

test "Undo brings back any work as it was confirmed, even after a reload" {
  set_time_limit(120s)
  at_each_stop(each(1, 2, 3), tab => {
    if tab.is_disabled(css(".summary button")) { return }
    before = ticked_work(tab)
    confirm(tab)
    tab.reload()
    tab.press("u")
    expect ticked_work(tab) == before
  })
}

test "the day outlasts a reload" {
  tab = open_tab("/")
  tab.click(stop("Nakamura"))
  tab.reload()
  expect clock(tab) == "8:07 am"
}

test "two tabs share the day and its draft, which doesn't outlast a move in either" {
  (first, second) = (open_tab("/"), open_tab("/"))
  first.click(stop("Nakamura"))
  first.click("None")
  expect second.is_enabled("Leave it all")
  second.click("All")
  second.click("Load 5 items")
  second.click(stop("Abbott"))
  expect first.is_enabled("Load 6 items")
  first.click("Load 6 items")
  expect time_and_profit(second) == ["8:50 am", "$480"] and figure(second, "Hauling") == "$530"
}

// The form of a save

// This is what today's page saves, so every later version has to read it the same way.
test "a saved game and its best result read back as they were played" {
  tab = open_blank_tab()
  tab.store(
    :local,
    "bests",
    `{"days":[{"day_number":42,"profit":-7},{"day_number":9999,"profit":90}]}`,
  )
  game = `{"day_number":9999,"moves":[`
    + `{"drive":{"job":6}},{"load":[605,604,601,602,603,600]},`  // 9 + 20 min, and $220 + $75
    + `{"drive":{"site":"scrapyard"}},{"unload":[601,602]},`  // 13 + 12 + 14 min, and $26 + $12
    + `{"drive":{"site":"dump"}},{"unload":[605,604]},`  // 13 + 16 + 14 min, and $32 in fees
    + `{"drive":{"site":"charity"}},{"unload":[600]}]}`  // 25 + 8 min, and $40
  tab.store(:local, "game", game)
  tab.visit("/")
  tab.click(stop("Yard"))  // 27 min, and $58 for the sofa
  expect figures(tab) == [
    "Time: 10:51 am", "Profit: $112", "Hauling: $295", "Resale: $78", "Fees: $32", "Overnight: $58",
    "Wages, fuel: $171", "Shifting: 28 min",
  ]
  tab.click("Day 9999")
  expect tab.texts(css(".bests li div")) == ["Day 42: −$7", "Day 9999: $112"]
}

test "a saved draft reads back as it was left" {
  draft = `{"order":[501,500,502,503,504],"ticked":[501,503]}`
  tab = open_saved("game", `{"day_number":1,"moves":[{"drive":{"job":5}}],"draft":` + draft + "}")
  expect tab.texts(css(".item b"))
    == ["Good sofa", "Old TVs", "Mattress", "Dead fridge", "Torn couch"]
  expect tab.texts(css(".item:not(.unticked) b")) == ["Good sofa", "Dead fridge"]
}

// The TVs are 500, the sofa 501, the mattress 502, the fridge 503 and the couch 504.
fn saved_at_the_dump(rest: Str) -> BrowserTab {
  moves = `{"drive":{"job":5}},{"load":[502,504,503,500,501]},{"drive":{"site":"dump"}}`
  open_saved("game", `{"day_number":1,"moves":[` + moves + rest)
}

test "an unload or a draft that was saved before there was restacking leaves the order alone" {
  (rest, is_undone) = each(
    (`],"draft":{"order":[501,500,503,504,502],"ticked":[502,504]}}`, false),
    (`],"draft":{"order":[504,502],"ticked":[504,502]}}`, false),
    (`,{"unload":[502,504]}]}`, true),
  )

  tab = saved_at_the_dump(rest)
  if is_undone { tab.click("Undo") }
  expect summary(tab)[0] == "Costs $32 in 38 min"
  tab.click("None")
  tab.click("Keep it all")
  expect (cargo(tab), log_column(tab, "Work")[1]) == ("mattress couch fridge tvs sofa", "")
  expect (tab.stored(:local, "game") else "").contains(`{"unload":[]}]`)
}

// This is what today's page saves, so every later version has to read it the same way.
test "a saved restack reads back as it was played" {
  tab = saved_at_the_dump(`,{"restack":[[504,502],[502,504,500,501,503]]}]}`)
  expect (standing(tab), cargo(tab)) == (["9:13 am", "$160", "22 min"], "tvs sofa fridge")
}

test "a draft at a site is saved from the tailgate, and a restack's order from the cab" {
  tab = at_the_dump(["mattress", "couch"])
  move_row(tab, :mouse, "fridge", "sofa")
  moves = `{"day_number":1,"moves":[`
    + `{"drive":{"job":5}},{"load":[502,504,503,500,501]},{"drive":{"site":"dump"}}`
  expect tab.stored(:local, "game")
    == moves + `],"draft":{"order":[503,501,500,504,502],"ticked":[504,502]}}`
  confirm(tab)
  expect tab.stored(:local, "game") == moves + `,{"restack":[[504,502],[502,504,500,501,503]]}]}`
}

// Saves that go wrong

test "a saved game is played only as far as the rules allow" {
  tab = open_saved(
    "game",
    `{"day_number":1,"moves":[{"drive":{"job":5}},{"load":[7]},{"drive":"yard"}]}`,
  )
  expect clock(tab) == "8:07 am"
  tab.click("Undo")
  expect clock(tab) == "8:00 am"
}

test "a save that can't be read starts day 1" {
  tab = open_saved("game", each("nonsense", `{"day_number":0}`, `{"moves":[{"drive":{"job":7}}]}`))
  expect tab.is_visible("Day 1") and clock(tab) == "8:00 am"
}

test "a day can be chosen, however absurd a saved best result is" {
  tab = open_saved("bests", `{"days":[{"day_number":4,"profit":-9223372036854775808}]}`)
  tab.click("Day 1")
  expect tab.texts(css(".bests li div")) == ["Day 4: −$9,223,372,036,854,775,808"]
}

test "the day goes on when nothing can be saved" {
  tab = open_tab("/")
  tab.set_storage_full(true)
  work_at(tab, ["Nakamura"])
  expect clock(tab) == "8:24 am"
}
