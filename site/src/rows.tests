// How the page's tests move a row of the list at a stop.
import test_tabs { BrowserTab, css, wait }

pub type Way = keyboard | mouse | finger

const list = css(".work-list")

// While a row is held, the list also has an empty one for the gap.
pub const every_row = css(".work-list > li:has(.item)")

pub fn nth_row(at: Int, part: Str) -> Text {
  css(".work-list > li:nth-child({at + 1} of :has(.item)) {part}")
}

pub fn thing_in_row(tab: BrowserTab, at: Int) -> Text {
  tab.attribute(nth_row(at, ".item"), "data-thing") else panic("every row names its thing")
}

// Lifts the row at one position, and takes it to another, but doesn't put it down.
pub fn hold_nth_row(tab: BrowserTab, way: Way, from: Int, to: Int) {
  if way == :keyboard {
    tab.press_in(nth_row(from, "button"), "space")
    if to == tab.count(every_row) - 1 and to > from + 1 { return tab.press("end") }
    for _ in 0..(to - from).abs() {
      tab.press(if to < from { "up" } else { "down" })
    }

    return
  }

  // The rows may still be sliding from the last move. The press is on a row's name, which is inside
  // its checkbox's label.
  wait(500ms)
  (rows, top) = (tab.bounding_boxes(every_row), tab.bounding_box(list).y)
  start = rows[from].y - top + rows[from].height / 2.0
  end = rows[to].y - top + rows[to].height * if to < from { 0.1 } else { 0.9 }
  if way == :mouse {
    tab.point_at(list, 150.0, start)
    tab.pointer_down()
    tab.point_at(list, 150.0, end)
  } else {
    tab.finger_down(list, 150.0, start)
    wait(1s)
    tab.finger_move(list, 150.0, end)
  }

  wait(500ms)
}

// Lifts one thing's row, and takes it to where another's is.
pub fn hold_row(tab: BrowserTab, way: Way, thing: Str, to: Str) {
  things = List.filled_by(tab.count(every_row), at => thing_in_row(tab, at))
  (some(from), some(place)) = (things.find(thing), things.find(to)) else panic("both are listed")
  hold_nth_row(tab, way, from, place)
}

pub fn put_down(tab: BrowserTab, way: Way) {
  match way {
    :keyboard => tab.press("space")
    :mouse => tab.pointer_up()
    :finger => tab.finger_up()
  }
}

pub fn move_row(tab: BrowserTab, way: Way, thing: Str, to: Str) {
  hold_row(tab, way, thing, to)
  put_down(tab, way)
}
