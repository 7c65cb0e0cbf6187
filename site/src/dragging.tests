import test_tabs { BrowserTab, css, open_tab, wait }
import ./app
import ./driver { cargo, carry, checkbox, clock, confirm, figure, row, stop, time_and_profit }

with test_tabs

// The pile is listed as mattress, couch, fridge, TVs and sofa, and all of it is ticked.
fn at_nakamura() -> BrowserTab {
  tab = open_tab("/")
  tab.resize(1280, 1000)
  tab.click(stop("Nakamura"))
  tab
}

test "a row that's dragged to the top goes on first, and is dug out from there" {
  tab = at_nakamura()
  carry(tab, "sofa", "mattress", 0.1)
  tab.pointer_up()
  expect tab.texts(css(".item b"))
    == ["Good sofa", "Mattress", "Torn couch", "Dead fridge", "Old TVs"]
  expect cargo(tab, fate: "goes_on") == "sofa mattress couch fridge tvs"

  tab.click("Load 5 items")
  tab.reload()
  expect cargo(tab) == "sofa mattress couch fridge tvs"

  // The mattress, the couch and the fridge are now in the way, at 2, 4 and 4 minutes each way.
  tab.click(stop("Charity shop"))
  tab.click("All")
  confirm(tab)
  expect figure(tab, "Shifting") == "20 min"
}

test "dragging a row down doesn't tick or untick anything" {
  tab = at_nakamura()
  tab.click(checkbox("couch"))
  carry(tab, "mattress", "tvs", 0.9)
  tab.pointer_up()
  wait(500ms)
  carry(tab, "couch", "sofa", 0.9)
  tab.pointer_up()
  expect tab.texts(css(".item b"))
    == ["Dead fridge", "Old TVs", "Mattress", "Good sofa", "Torn couch"]
  tab.click("Load 4 items")
  expect cargo(tab) == "fridge tvs mattress sofa"
}

test "Escape cancels a drag, and Console's pick takes one back" {
  tab = at_nakamura()
  carry(tab, "sofa", "mattress", 0.1)
  tab.press("escape")
  tab.pointer_up()
  expect cargo(tab, fate: "goes_on") == "mattress couch fridge tvs sofa"

  wait(500ms)
  carry(tab, "sofa", "couch", 0.1)
  tab.pointer_up()
  expect cargo(tab, fate: "goes_on") == "mattress sofa couch fridge tvs"
  tab.click("Console's pick")
  expect cargo(tab, fate: "goes_on") == "mattress couch fridge tvs sofa"
}

test "a finger that rests on a row can drag it" {
  tab = at_nakamura()
  height = tab.bounding_box(row("mattress")).height
  tab.finger_down(css(".work-list"), 150.0, 2.5 * height)
  wait(1s)
  tab.finger_move(css(".work-list"), 150.0, 0.1 * height)
  wait(500ms)
  tab.finger_up()
  tab.click("Load 5 items")
  expect cargo(tab) == "fridge mattress couch tvs sofa"
}

// A real press, which lands whether or not the button is disabled.
fn press_the_button(tab: BrowserTab) {
  button = tab.bounding_box(css(".summary button"))
  footer = tab.bounding_box(css(".summary"))
  tab.point_at(css(".summary"), button.x - footer.x + 20.0, button.y - footer.y + 10.0)
  tab.pointer_down()
  tab.pointer_up()
}

test "nothing is loaded while the keyboard has a row in the air" {
  tab = at_nakamura()
  tab.focus("Move Mattress")
  for key in ["space", "end", "g"] { tab.press(key) }

  expect clock(tab) == "8:07 am"
  press_the_button(tab)
  expect clock(tab) == "8:07 am"
  tab.press("space")
  tab.click("Load 5 items")
  expect cargo(tab) == "couch fridge tvs sofa mattress"

  tab.click(stop("Dump"))
  tab.click("None")
  tab.click(checkbox("mattress"))
  confirm(tab)
  expect (time_and_profit(tab), figure(tab, "Shifting")) == (["8:47 am", "$194"], "0 min")
}

test "nothing is loaded while the mouse holds a row, until it's dropped or the drag is canceled" {
  tab = at_nakamura()
  carry(tab, "sofa", "mattress", 0.1)
  tab.press("g")
  expect clock(tab) == "8:07 am"
  is_dropped = each(true, false)
  if is_dropped { tab.pointer_up() } else { tab.press("escape") }
  tab.press("g")
  expect clock(tab) == "8:24 am"
  expect cargo(tab)
    == if is_dropped { "sofa mattress couch fridge tvs" } else { "mattress couch fridge tvs sofa" }
}

test "a row left in the air by Undo or by another tab's moves doesn't hold up the next job" {
  tab = at_nakamura()
  tab.press_in("Move Mattress", "space")
  if each(true, false) {
    tab.press("u")
    tab.click(stop("Underhill"))
  } else {
    tab.store(:local, "game", `{"day_number":1,"moves":[{"drive":{"job":6}}]}`)
  }

  tab.press("g")
  expect clock(tab) == "8:33 am"
}
