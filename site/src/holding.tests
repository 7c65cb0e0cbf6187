// Confirming gives the order that the list shows, at any stop and however a row is being moved.
import random { Rng }
import test_tabs { BrowserTab, css, wait }
import ./app
import ./driver { cargo, clock, open_day }

with test_tabs

type Way = keyboard | mouse | finger

const list = css(".work-list")

// While a row is held, the list also has an empty one for the gap.
const every_row = css(".work-list > li:has(.item)")

fn nth_row(at: Int, part: Str) -> Text {
  css(".work-list > li:nth-child({at + 1} of :has(.item)) {part}")
}

// Lifts one row, and takes it to another's place.
fn hold(tab: BrowserTab, way: Way, from: Int, to: Int) {
  rows = tab.bounding_boxes(every_row)
  start = rows[from].y - rows[0].y + rows[from].height / 2.0
  end = rows[to].y - rows[0].y + rows[to].height * if to < from { 0.1 } else { 0.9 }
  match way {
    :keyboard => {
      tab.press_in(nth_row(from, "button"), "space")
      for _ in 0..(to - from).abs() {
        tab.press(if to < from { "up" } else { "down" })
      }
    }
    :mouse => {
      tab.point_at(list, 150.0, start)
      tab.pointer_down()
      tab.point_at(list, 150.0, end)
    }
    :finger => {
      tab.finger_down(list, 150.0, start)
      wait(1s)
      tab.finger_move(list, 150.0, end)
    }
  }

  wait(500ms)
}

fn put_down(tab: BrowserTab, way: Way) {
  match way {
    :keyboard => tab.press("space")
    :mouse => tab.pointer_up()
    :finger => tab.finger_up()
  }

  wait(500ms)
}

// The load that the list promises, from the cab. A held row is drawn out of the document's order,
// so this goes by where each row is on the screen.
fn listed_load(tab: BrowserTab) -> Text {
  rows = tab.bounding_boxes(every_row)
  is_at_site = tab.has_text(css(".work-header"), "Unloading at")
  things = List
    .filled_by(rows.size, at => at)
    .sorted_by(at => rows[at].y.to_int_clamped(0, 10_000))
    .filter(at => tab.is_checked(nth_row(at, "input")) != is_at_site)
    .map(at => tab.attribute(nth_row(at, ".item"), "data-thing") else "")
  if is_at_site { return things.reversed().join(" ") }
  "{cargo(tab, fate: "stays")} {things.join(" ")}".trim()
}

fn move_a_row_and_confirm(tab: BrowserTab, way: Way, edit rng: Rng) {
  places = rng.sample(List.filled_by(tab.count(every_row), at => at), 2)
  hold(tab, way, places[0], places[1])
  (listed, arrived) = (listed_load(tab), clock(tab))
  tab.press("g")
  if clock(tab) == arrived {
    put_down(tab, way)
    tab.press("g")
  }

  expect clock(tab) != arrived
  expect cargo(tab) == listed
}

test "confirming gives the order on the screen, or else waits until the row is put down" {
  set_time_limit(120s)
  (number, way) = each((1, Way.keyboard), (2, Way.mouse), (3, Way.finger))
  tab = open_day(number)
  tab.resize(1280, 1400)
  var rng = random.new(number), headings = ""
  for _ in 0..4 {
    tab.press("g")
    headings.add(tab.texts(css(".work-header h2"))[0])
    move_a_row_and_confirm(tab, way, edit rng)
  }

  expect headings.contains("Loading at") and headings.contains("Unloading at")
}
