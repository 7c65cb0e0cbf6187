// Nothing that the partners have chosen is lost, whatever they did to get there.
import random { Rng }
import test_tabs { BrowserTab, css }
import ./app
import ./driver { confirm, open_day, summary }
import ./rows { every_row, hold_nth_row, nth_row, put_down }

with test_tabs

// One of the things that can be done to a list, at random.
fn change_the_draft(tab: BrowserTab, edit rng: Rng) {
  at = rng.below(tab.count(every_row))
  match rng.below(8) {
    0 => tab.click("All")
    1 => tab.click("None")
    2 => tab.click("Console's pick")
    3..=5 => {
      hold_nth_row(tab, :keyboard, at, if rng.below(2) == 0 { at - 1 } else { at + 1 })
      put_down(tab, :keyboard)
    }
    else => if tab.is_enabled(nth_row(at, "input")) { tab.click(nth_row(at, "input")) }
  }
}

// Takes the suggested stops, changes the draft at each, and calls `check` on what's then shown.
fn at_each_stop(number: Int, check: fn(BrowserTab)) {
  tab = open_day(number)
  var rng = random.new(number)
  for _ in 0..5 {
    tab.press("g")
    for _ in 0..3 { change_the_draft(tab, edit rng) }

    check(tab)
    if tab.is_disabled(css(".summary button")) { tab.click("Console's pick") }
    tab.press("g")
  }
}

// What confirming would move, in order, and what the page says that it would do.
fn ticked_work(tab: BrowserTab) -> List<Text> {
  tab.texts(css(".item:not(.unticked) b")) + summary(tab)
}

test "a reload changes nothing at a stop" {
  set_time_limit(120s)
  at_each_stop(each(1, 2, 3), tab => {
    before = (tab.texts(css(".item b")), ticked_work(tab))
    tab.reload()
    expect (tab.texts(css(".item b")), ticked_work(tab)) == before
  })
}

test "Undo brings back any work as it was confirmed, even after a reload" {
  set_time_limit(120s)
  at_each_stop(each(1, 2, 3), tab => {
    if tab.is_disabled(css(".summary button")) { return }
    before = ticked_work(tab)
    confirm(tab)
    tab.reload()
    tab.press("u")
    expect ticked_work(tab) == before
  })
}
