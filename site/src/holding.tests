// A row in the air. Confirming gives the order that the list shows, at any stop and however a row
// is being moved.
import random { Rng }
import test_tabs { BrowserTab, css, open_tab, wait }
import ./app
import ./driver {
  at_nakamura, at_the_dump, cargo, clock, confirm, figure, open_day, stop, tick_only,
  time_and_profit,
}
import ./rows { Way, every_row, hold_nth_row, hold_row, move_row, nth_row, put_down, thing_in_row }

with test_tabs

// The load that the list promises, from the cab. A held row is drawn out of the document's order,
// so this goes by where each row is on the screen.
fn listed_load(tab: BrowserTab) -> Text {
  rows = tab.bounding_boxes(every_row)
  is_at_site = tab.has_text(css(".work-header"), "Unloading at")
  things = List
    .filled_by(rows.size, at => at)
    .sorted_by(at => rows[at].y.to_int_clamped(0, 10_000))
    .filter(at => tab.is_checked(nth_row(at, "input")) != is_at_site)
    .map(at => thing_in_row(tab, at))
  if is_at_site { return things.reversed().join(" ") }
  "{cargo(tab, fate: "stays")} {things.join(" ")}".trim()
}

fn move_a_row_and_confirm(tab: BrowserTab, way: Way, edit rng: Rng) {
  places = rng.sample(List.filled_by(tab.count(every_row), at => at), 2)
  hold_nth_row(tab, way, places[0], places[1])
  wait(500ms)
  (listed, arrived) = (listed_load(tab), clock(tab))
  tab.press("g")
  if clock(tab) == arrived {
    put_down(tab, way)
    tab.press("g")
  }

  expect clock(tab) != arrived
  expect cargo(tab) == listed
}

test "confirming gives the order on the screen, or else waits until the row is put down" {
  set_time_limit(120s)
  (number, way) = each((1, Way.keyboard), (2, Way.mouse), (3, Way.finger))
  tab = open_day(number)
  tab.resize(1280, 1400)
  var rng = random.new(number), headings = ""
  for _ in 0..4 {
    tab.press("g")
    headings.add(tab.texts(css(".work-header h2"))[0])
    move_a_row_and_confirm(tab, way, edit rng)
  }

  expect headings.contains("Loading at") and headings.contains("Unloading at")
}

// A stop with a row in the air, and the load that's left if that move is made, or is canceled.
table Held  | arrived: Str | done: Str | if_moved: Str                    | if_canceled: Str {
  at_a_job  | "8:07 am"    | "8:24 am" | "sofa mattress couch fridge tvs" | "mattress couch fridge tvs sofa"
  at_a_site | "8:35 am"    | "9:13 am" | "tvs sofa fridge"                | "fridge tvs sofa"
}

fn holding(held: Held, way: Way) -> BrowserTab {
  (tab, thing, to) = match held {
    :at_a_job => (at_nakamura(), "sofa", "mattress")
    :at_a_site => (at_the_dump(["mattress", "couch"]), "fridge", "sofa")
  }

  hold_row(tab, way, thing, to)
  tab
}

test "nothing is confirmed while a row is in the air, until it's put down or the move is canceled" {
  set_time_limit(120s)
  (held, way, is_canceled) = (each(Held.all), each(Way.keyboard, Way.mouse), each(false, true))
  tab = holding(held, way)
  tab.press("g")
  expect clock(tab) == held.arrived and tab.is_disabled(css(".summary button"))
  if is_canceled { tab.press("escape") } else { put_down(tab, way) }
  tab.press("g")
  expect clock(tab) == held.done
  expect cargo(tab) == if is_canceled { held.if_canceled } else { held.if_moved }
}

// A real press, which lands whether or not the button is disabled.
fn press_the_button(tab: BrowserTab) {
  button = tab.bounding_box(css(".summary button"))
  footer = tab.bounding_box(css(".summary"))
  tab.point_at(css(".summary"), button.x - footer.x + 20.0, button.y - footer.y + 10.0)
  tab.pointer_down()
  tab.pointer_up()
}

test "a press on the button loads nothing, and leaves the keyboard its hold on the row" {
  tab = at_nakamura()
  hold_row(tab, :keyboard, "mattress", "sofa")
  tab.press("g")
  expect clock(tab) == "8:07 am"
  press_the_button(tab)
  expect clock(tab) == "8:07 am"
  put_down(tab, :keyboard)
  tab.click("Load 5 items")
  expect cargo(tab) == "couch fridge tvs sofa mattress"

  tab.click(stop("Dump"))
  tick_only(tab, ["mattress"])
  confirm(tab)
  expect (time_and_profit(tab), figure(tab, "Shifting")) == (["8:47 am", "$194"], "0 min")
}

test "a row left in the air by Undo or by another tab's moves doesn't hold up the next job" {
  tab = at_nakamura()
  hold_row(tab, :keyboard, "mattress", "mattress")
  if each(true, false) {
    tab.press("u")
    tab.click(stop("Underhill"))
  } else {
    tab.store(:local, "game", `{"day_number":1,"moves":[{"drive":{"job":6}}]}`)
  }

  tab.press("g")
  expect clock(tab) == "8:33 am"
}

test "an Undo with a row in the air leaves the next work free to be confirmed" {
  tab = holding(:at_a_site, :mouse)
  tab.press("u")
  put_down(tab, :mouse)
  tab.press("u")
  tab.press("g")
  expect clock(tab) == "8:24 am"
}

test "a row that's in the air while another tab restacks is dropped into that tab's order" {
  first = at_the_dump([])
  second = open_tab("/")
  hold_row(first, :mouse, "fridge", "sofa")
  move_row(second, :keyboard, "mattress", "couch")
  put_down(first, :mouse)
  expect cargo(first) == "couch mattress tvs sofa fridge" and cargo(second) == cargo(first)
}
