// The work at a job.
import test_tabs { BrowserTab, css, open_tab }
import ./app
import ./driver {
  at_nakamura, cargo, checkbox, confirm, figure, figures, gauges, stop, summary, work_at,
}
import ./rows { hold_row, move_row, put_down }

with test_tabs

test "a pile is shown against its quote, and goes on in the order that's listed" {
  tab = open_tab("/")
  tab.click(stop("Nakamura"))
  expect tab.texts(css(".work-header p"))
    == ["They said 120 cu ft. It's 190, which is 58% more. It weighs 780 lb."]
  expect tab.texts(css(".item b"))
    == ["Mattress", "Torn couch", "Dead fridge", "Old TVs", "Good sofa"]
  expect summary(tab) == ["Earns $265 in 17 min", "That includes $75 for clearing the pile."]
  expect tab.texts(css(".item .note")) == [
    "−$4 at the dump",
    "−$8 at the dump",
    "+$26 at the scrapyard",
    "+$25 at the charity shop",
    "+$60 at the charity shop",
  ]
  expect gauges(tab) == ["0 → 190 of 400 cu ft", "0 → 780 of 2,600 lb"]

  tab.click("Load 5 items")
  expect figures(tab) == [
    "Time: 8:24 am", "Profit: $241", "Hauling: $265", "Resale: $0", "Fees: $0", "Wages, fuel: $24",
    "Shifting: 0 min",
  ]
  expect gauges(tab) == ["190 of 400 cu ft", "780 of 2,600 lb"]
  expect cargo(tab) == "mattress couch fridge tvs sofa"
  expect tab.attribute(css(".cargo[data-thing=tvs]"), "style") == "translate: 230px;"
  expect tab.attribute(css(".gauge:last-child .kept"), "style") == "width: 30%;"
  expect tab.attribute(stop("Abbott", "i.room"), "style") == "left: 52.5%;"
  expect tab.texts(stop("Abbott", ".fit")) == ["Might not fit"]  // It could be 214 cu ft.
  expect tab.attribute(css(".now"), "style") == "left: 4%;"
  expect tab.texts(css(".free")) == ["210 cu ft free"]
}

test "the guesses at the other jobs follow what was found" {
  tab = open_tab("/")
  work_at(tab, ["Underhill"])

  // That was 115 for a quote of 90, so the rest should be (60 + 115) / 130 of theirs.
  expect tab.texts(css(".learned"))
    == ["1 pile seen, 28% over the quotes. The console now expects the rest 34% over."]
  expect tab.texts(stop("Baptiste", ".size")) == ["Said 80, likely 88–125"]
  expect tab.texts(stop("Underhill", ".obstacle")) == ["Cleared"]

  // There's 1,240 lb to spare, and Lindqvist's debris should weigh at least 1,400.
  expect tab.texts(stop("Lindqvist", ".fit")) == ["Too heavy"]
  expect tab.texts(stop("Abbott", ".fit")) == ["Should fit"]
}

test "the order can be changed" {
  tab = at_nakamura()
  move_row(tab, :keyboard, "sofa", "mattress")
  confirm(tab)
  expect cargo(tab) == "sofa mattress couch fridge tvs"
}

test "a row that's dragged to the top goes on first, and is dug out from there" {
  tab = at_nakamura()
  move_row(tab, :mouse, "sofa", "mattress")
  expect tab.texts(css(".item b"))
    == ["Good sofa", "Mattress", "Torn couch", "Dead fridge", "Old TVs"]
  expect cargo(tab, fate: "goes_on") == "sofa mattress couch fridge tvs"

  tab.click("Load 5 items")
  tab.reload()
  expect cargo(tab) == "sofa mattress couch fridge tvs"

  // The mattress, the couch and the fridge are now in the way, at 2, 4 and 4 minutes each way.
  tab.click(stop("Charity shop"))
  tab.click("All")
  confirm(tab)
  expect figure(tab, "Shifting") == "20 min"
}

test "dragging a row down doesn't tick or untick anything" {
  tab = at_nakamura()
  tab.click(checkbox("couch"))
  move_row(tab, :mouse, "mattress", "tvs")
  move_row(tab, :mouse, "couch", "sofa")
  expect tab.texts(css(".item b"))
    == ["Dead fridge", "Old TVs", "Mattress", "Good sofa", "Torn couch"]
  tab.click("Load 4 items")
  expect cargo(tab) == "fridge tvs mattress sofa"
}

test "Escape cancels a drag, and Console's pick takes one back" {
  tab = at_nakamura()
  hold_row(tab, :mouse, "sofa", "mattress")
  tab.press("escape")
  put_down(tab, :mouse)
  expect cargo(tab, fate: "goes_on") == "mattress couch fridge tvs sofa"

  move_row(tab, :mouse, "sofa", "couch")
  expect cargo(tab, fate: "goes_on") == "mattress sofa couch fridge tvs"
  tab.click("Console's pick")
  expect cargo(tab, fate: "goes_on") == "mattress couch fridge tvs sofa"
}

test "a finger that rests on a row can drag it" {
  tab = at_nakamura()
  move_row(tab, :finger, "fridge", "mattress")
  tab.click("Load 5 items")
  expect cargo(tab) == "fridge mattress couch tvs sofa"
}

test "too much can't be loaded, until something is left behind" {
  tab = open_tab("/")
  work_at(tab, ["Gupta"])
  tab.click(stop("Abbott"))
  confirm(tab)
  tab.click(stop("Nakamura"))
  expect tab.is_enabled("Leave it all")
  tab.click(checkbox("tvs"))
  expect summary(tab)[0] == "25 cu ft too much"
  expect tab.is_disabled("Load 1 item")
  expect cargo(tab, fate: "sticks_out") == "tvs"
  tab.click("Console's pick")
  tab.click("Leave it all")
  expect gauges(tab)[0] == "400 of 400 cu ft"
  expect tab.texts(stop("Fontaine", ".fit")) == ["Too big"]
}

test "too much weight is refused, though there's space" {
  tab = open_tab("/")
  work_at(tab, ["Underhill"])
  tab.click(stop("Lindqvist"))
  tab.click("All")
  expect gauges(tab) == ["115 → 290 of 400 cu ft", "1,360 → 3,260 of 2,600 lb"]
  expect summary(tab)[0] == "660 lb too heavy"
  expect tab.is_disabled("Load 8 items")
  for thing in ["rubble", "bags", "carpet"] { tab.click(checkbox(thing)) }

  expect tab.attribute(css(".gauge:last-child .change"), "style") == "width: 100%;"
  tab.click("Load 5 items")
  expect gauges(tab)[1] == "2,600 of 2,600 lb"
}

test "a load that's over both limits gives both figures" {
  tab = open_tab("/")
  work_at(tab, ["Nakamura", "Underhill"])  // That's 305 cu ft and 2,140 lb.
  tab.click(stop("Lindqvist"))
  tab.click("All")
  expect summary(tab)[0] == "80 cu ft and 1,440 lb too much"
  expect tab.is_disabled("Load 8 items")
}

test "what's left behind forfeits the bonus, and can be fetched later" {
  tab = open_tab("/")
  tab.click(stop("Nakamura"))
  tab.click(checkbox("couch"))
  expect summary(tab)
    == ["Earns $140 in 13 min", "Leaves 1 item, and the $75 for clearing the pile."]
  confirm(tab)
  work_at(tab, ["Abbott"])
  expect tab.texts(stop("Nakamura", ".size")) == ["50 cu ft left"]
  tab.click(stop("Nakamura"))
  expect tab.texts(css(".work-header p")) == ["You left 50 cu ft here. It weighs 160 lb."]
  expect summary(tab)[0] == "Earns $125 in 4 min"
}

test "a half-made choice doesn't follow the truck to another job" {
  tab = open_tab("/")
  tab.click(stop("Nakamura"))
  tab.click("None")
  tab.click("Undo")
  tab.click(stop("Abbott"))
  expect tab.is_enabled("Load 6 items")
}

// The sofa is moved from the tailgate to the cab, and the couch is unticked.
fn with_own_load() -> BrowserTab {
  tab = at_nakamura()
  move_row(tab, :keyboard, "sofa", "mattress")
  tab.click(checkbox("couch"))
  tab
}

test "the ticks and the order outlast a reload" {
  tab = with_own_load()
  tab.reload()
  expect tab.texts(css(".item b"))
    == ["Good sofa", "Mattress", "Torn couch", "Dead fridge", "Old TVs"]
  expect cargo(tab, fate: "goes_on") == "sofa mattress fridge tvs"
}

test "undoing a load brings back the partners' ticks and order, and not the console's" {
  tab = with_own_load()
  confirm(tab)
  tab.click("Undo")
  expect cargo(tab, fate: "goes_on") == "sofa mattress fridge tvs"
  tab.click("Console's pick")
  expect cargo(tab, fate: "goes_on") == "mattress couch fridge tvs sofa"
}
