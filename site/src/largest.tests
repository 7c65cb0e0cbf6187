// The largest day, with the smallest truck and the biggest, among nineteen others.
import test_tabs { BrowserTab, css, wait }
import ./app
import ./driver { cargo, confirm, playing_first_of, stop, summary }
import ./rows { hold_nth_row, put_down }
import ./rules/helpers { largest_town, plan_for }
import ./rules/truck { Limits }

with test_tabs

const long_name = "W".repeat(38)

fn playing_largest(limits: Limits) -> BrowserTab {
  plan = plan_for(largest_town(limits))
  playing_first_of(List.filled_by(20, at => ("{long_name}{10 + at}", plan)))
}

const trucks: List<Limits> = [
  Limits { space: 100, weight: 500 },
  Limits { space: 1000, weight: 10_000 },
]

test "every screen of the largest day fits a phone" {
  set_time_limit(120s)
  tab = playing_largest(each(trucks))
  tab.resize(360, 740)
  for target in [
    "Go as suggested", css(".summary button"), stop("Dump"), css(".summary button"), stop("Yard"),
  ] {
    expect not tab.overflows_horizontally(css("html"))
    tab.click(target)
  }

  wait(1s)
  expect tab.count(css(".comparison")) == 1 and not tab.overflows_horizontally(css("html"))
  tab.click("Choose another day")
  expect not tab.overflows_horizontally(css("dialog"))
  tab.click("Edit {long_name}10")
  expect not tab.overflows_horizontally(css(".editor"))
  tab.click("New piles")
  tab.click("Save")
  expect not tab.overflows_horizontally(css(".losses"))
}

test "the biggest load can be restacked from end to end, on a phone" {
  set_time_limit(120s)
  tab = playing_largest(trucks[1])
  tab.resize(360, 740)
  for job in 1..=3 {
    tab.click(css(".jobs li:nth-child({job}) .stop"))
    confirm(tab)
  }

  tab.click(stop("Dump"))
  tab.click("None")
  before = cargo(tab).split(' ').list().map(name => "{name}")
  expect before.size > 30
  hold_nth_row(tab, :keyboard, 0, before.size - 1)
  put_down(tab, :keyboard)
  expect summary(tab)[1].contains("shifting {before.size} items")
  expect not tab.overflows_horizontally(css("html"))
  confirm(tab)
  expect cargo(tab) == (before[before.size - 1..] + before[..before.size - 1]).join(" ")
}

test "on a crowded map, each name is inside the map and clear of the next" {
  set_time_limit(120s)
  tab = playing_largest(trucks[1])
  tab.resize(each(360, 1366), 900)
  map = tab.bounding_box(css(".map-panel"))
  names = tab.texts(css(".marker .name"))
  expect names[8].starts_with("Émi") and names[8].ends_with("…")
  expect names[11].starts_with("Scr") and names[11].ends_with("…")
  expect (names[10], names[12], names[13]) == ("Dump", "Charity shop", "Yard")
  boxes = ["Dump", "Scrapyard", "Charity shop", "Yard"].map(
    name => tab.bounding_box(css(".marker[data-place='{name}'] .name"))
  )
  expect map.x <= boxes[0].x
  for at in 1..4 { expect boxes[at - 1].x + boxes[at - 1].width <= boxes[at].x }

  expect boxes[3].x + boxes[3].width <= map.x + map.width
  expect boxes[3].y + boxes[3].height <= map.y + map.height
}

test "clicking and typing at random in the editor never breaks the page" {
  set_time_limit(120s)
  tab = playing_largest(trucks[0])
  tab.press("d")
  tab.click("Edit {long_name}10")
  tab.run_random_steps(60)
}
