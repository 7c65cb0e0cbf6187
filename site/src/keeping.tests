// Nothing that the partners have chosen is lost, whatever they did to get there.
import random { Rng }
import test_tabs { BrowserTab, css }
import ./app
import ./driver { confirm, open_day, summary }

with test_tabs

// One of the things that can be done to a list, at random.
fn change_the_draft(tab: BrowserTab, edit rng: Rng) {
  row = ".work-list > li:nth-child({1 + rng.below(tab.count(css(".work-list > li")))})"
  match rng.below(8) {
    0 => tab.click("All")
    1 => tab.click("None")
    2 => tab.click("Console's pick")
    3..=5 => {
      tab.focus(css("{row} button"))
      for key in ["space", if rng.below(2) == 0 { "up" } else { "down" }, "space"] {
        tab.press(key)
      }
    }
    else => if tab.is_enabled(css("{row} input")) { tab.click(css("{row} input")) }
  }
}

// Takes the suggested stops, changes the draft at each, and calls `check` on what's then shown.
fn at_each_stop(number: Int, check: fn(BrowserTab)) {
  tab = open_day(number)
  var rng = random.new(number)
  for _ in 0..5 {
    tab.press("g")
    for _ in 0..3 { change_the_draft(tab, edit rng) }

    check(tab)
    if tab.is_disabled(css(".summary button")) { tab.click("Console's pick") }
    tab.press("g")
  }
}

// What confirming would move, in order, and what the page says that it would do.
fn ticked_work(tab: BrowserTab) -> List<Text> {
  tab.texts(css(".item:not(.unticked) b")) + summary(tab)
}

test "a reload changes nothing at a stop" {
  set_time_limit(120s)
  at_each_stop(each(1, 2, 3), tab => {
    before = (tab.texts(css(".item b")), ticked_work(tab))
    tab.reload()
    expect (tab.texts(css(".item b")), ticked_work(tab)) == before
  })
}

test "Undo brings back any work as it was confirmed, even after a reload" {
  set_time_limit(120s)
  at_each_stop(each(1, 2, 3), tab => {
    if tab.is_disabled(css(".summary button")) { return }
    before = ticked_work(tab)
    confirm(tab)
    tab.reload()
    tab.press("u")
    expect ticked_work(tab) == before
  })
}
