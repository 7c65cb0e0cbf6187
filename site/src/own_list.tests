// Playing and deleting own days, from a save. editor.tests makes them.
import test_tabs { BrowserTab, css, open_tab }
import ./app
import ./driver {
  begin_own_day, clock, listed_days, open_day, playing_first_of, saved_own_days, stop, work_at,
}
import ./rules/plan { Plan }
import ./rules/scenario { make_scenario }

with test_tabs

// Tuesday is a copy of day 1, and Friday of day 2.
fn two_days() -> List<(Text, Plan)> {
  [("Tuesday", Plan.copy_of(make_scenario(1))), ("Friday", Plan.copy_of(make_scenario(2)))]
}

fn playing_tuesday() -> BrowserTab { playing_first_of(two_days()) }

test "an own day's game and draft outlast a reload, and its best is its own" {
  tab = playing_tuesday()
  tab.click(stop("Nakamura"))
  tab.click("None")
  tab.reload()
  tab.click("Leave it all")
  tab.click(stop("Yard"))
  expect tab.texts(css(".verdict h2")) == ["Tuesday is done You made −$14"]
  tab.click("Choose another day")
  expect listed_days(tab) == ["Tuesday", "Best: −$14", "Friday", "No best yet"]
  expect tab.count(css(".bests")) == 0
}

test "leaving an unfinished game for an own day has to be confirmed" {
  tab = playing_tuesday()
  work_at(tab, ["Nakamura"])
  tab.click("Tuesday")
  tab.click("Play Friday")
  expect tab.texts(css(".losses p")) == ["Tuesday isn't finished, and its stops will be lost."]
  tab.click("Go back")
  expect clock(tab) == "8:24 am"
  tab.click("Play Friday")
  tab.click("Start it")
  expect tab.is_visible("Friday") and clock(tab) == "8:00 am"
}

test "deleting the day that's being played starts day 1 in every tab, after a warning" {
  tab = playing_tuesday()
  other = open_tab("/")
  work_at(tab, ["Nakamura"])
  tab.click("Tuesday")
  tab.click("Delete Tuesday")
  other.click(stop("Yard"))
  expect tab.texts(css(".losses p")) == [
    "Its figures and its piles will be lost.",
    "So will its best, $5.",
    "You're playing it, so that game ends and day 1 starts.",
  ]
  tab.click("Delete it")
  expect listed_days(tab) == ["Friday", "No best yet"]
  expect other.is_visible("Day 1") and clock(other) == "8:00 am"
}

test "deleting another day leaves the game as it is" {
  tab = playing_tuesday()
  work_at(tab, ["Nakamura"])
  tab.click("Tuesday")
  tab.click("Delete Friday")
  tab.click("Delete it")
  expect listed_days(tab) == ["Tuesday", "No best yet"] and clock(tab) == "8:24 am"
}

test "a game isn't played on figures that changed without it, or on day 1 once its day has gone" {
  tab = playing_tuesday()
  work_at(tab, ["Nakamura"])
  (saved, title) = each(
    (saved_own_days(two_days()).replace(`"space":400`, `"space":500`), "Tuesday"),
    (saved_own_days([]), "Day 1"),
  )
  tab.store(:local, "own_days", saved)
  expect tab.is_visible(title) and clock(tab) == "8:00 am"
  tab.reload()
  expect tab.is_visible(title) and clock(tab) == "8:00 am"
}

test "own days that can't be read start day 1" {
  tab = playing_tuesday()
  work_at(tab, ["Nakamura"])
  tab.store(
    :local,
    "own_days",
    each("nonsense", saved_own_days(two_days()).replace(`"space":400`, `"space":1`)),
  )
  tab.reload()
  expect tab.is_visible("Day 1") and clock(tab) == "8:00 am"
}

test "the warning about an unfinished game is repeated above the numbered days' bests" {
  tab = playing_tuesday()
  tab.store(:local, "bests", `{"days":[{"day_number":42,"profit":-7}]}`)
  work_at(tab, ["Nakamura"])
  tab.click("Tuesday")
  expect tab.texts(css(".alert:has(+ .bests)"))
    == ["Tuesday isn't finished, and its stops will be lost."]
  tab.click("Play day 42")
  expect tab.is_visible("Day 42") and clock(tab) == "8:00 am"
}

test "an own day forgets the numbered day that it was copied from" {
  tab = open_day(42)
  begin_own_day(tab, "Tuesday")
  tab.click("Save")
  tab.click("Tuesday")
  expect tab.value("Day number") == "2"
  tab.click("Delete Tuesday")
  tab.click("Delete it")
  expect tab.is_visible("Day 1") and clock(tab) == "8:00 am"
}
