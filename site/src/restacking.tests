// Leaving the load in a new order at a site. driver.tests describes the load at the dump.
import test_tabs { BrowserTab, css, open_blank_tab, open_tab }
import ./app
import ./driver {
  at_the_dump, begin_own_day, cargo, clock, confirm, figure, figures, fill, go_to_the_dump,
  log_column, score, standing, stop, summary, tick_only,
}
import ./rows { move_row }

with test_tabs

// The mattress and the couch are ticked, and nothing is confirmed yet.
fn with_fridge_at_the_tailgate() -> BrowserTab {
  tab = at_the_dump(["mattress", "couch"])
  move_row(tab, :mouse, "fridge", "sofa")
  tab
}

fn sell_the_fridge(tab: BrowserTab) {
  tab.click(stop("Scrapyard"))
  tick_only(tab, ["fridge"])
  confirm(tab)
}

fn shown_order(tab: BrowserTab) -> List<Text> { tab.texts(css(".restacked")) }

test "what's in the way goes back in a new order, for no more time" {
  tab = with_fridge_at_the_tailgate()
  expect summary(tab)
    == ["Costs $32 in 38 min", "22 min of that is shifting 3 items off and back on."]
  expect shown_order(tab) == ["You'll leave it, from the cab: Old TVs, Good sofa, Dead fridge."]
  expect cargo(tab) == "mattress couch tvs sofa fridge"

  tab.click("Unload 2 items")
  expect standing(tab) == ["9:13 am", "$160", "22 min"]
  expect cargo(tab) == "tvs sofa fridge"
  expect log_column(tab, "Work") == ["Loaded 190 cu ft", "Unloaded 75 cu ft, restacked"]
}

test "the next unload starts from the new order" {
  tab = with_fridge_at_the_tailgate()
  confirm(tab)
  tab.click(stop("Scrapyard"))
  tick_only(tab, ["fridge"])
  expect summary(tab)[1] == "Nothing is in the way."
  confirm(tab)
  expect standing(tab) == ["9:35 am", "$164", "22 min"]
  expect log_column(tab, "Work")[2] == "Unloaded 40 cu ft"
}

test "a thing that's dragged back again isn't restacked" {
  tab = with_fridge_at_the_tailgate()
  move_row(tab, :mouse, "fridge", "tvs")
  expect shown_order(tab) == []
  confirm(tab)
  expect cargo(tab) == "fridge tvs sofa"
  expect log_column(tab, "Work")[1] == "Unloaded 75 cu ft"
  sell_the_fridge(tab)
  expect standing(tab) == ["9:49 am", "$150", "36 min"]
}

test "new things go on behind the new order" {
  tab = with_fridge_at_the_tailgate()
  confirm(tab)
  tab.click(stop("Lindqvist"))
  tick_only(tab, ["carpet"])
  confirm(tab)
  expect cargo(tab) == "tvs sofa fridge carpet"
  sell_the_fridge(tab)
  expect standing(tab) == ["9:44 am", "$175", "26 min"]
}

test "the partners' restacking makes no difference to the console's own play of the day" {
  tab = with_fridge_at_the_tailgate()
  confirm(tab)
  tab.click(stop("Yard"))
  expect (score(tab, "The console"), score(tab, "Trusting the quotes")) == ("$1,270", "$1,218")
}

test "a finger can restack on a phone, on an own day" {
  tab = open_blank_tab()
  tab.add_touch_screen()
  tab.resize(390, 844)
  tab.visit("/")
  begin_own_day(tab, "Tuesday")
  tab.click("Dump takes Appliances")
  fill(tab, [("Dump: Line, min", "20"), ("Dump: Fee, $", "45")])
  tab.click("Save")
  go_to_the_dump(tab, ["fridge"])

  move_row(tab, :finger, "tvs", "sofa")
  expect not tab.overflows_horizontally(css("html"))
  confirm(tab)
  expect (figure(tab, "Fees"), standing(tab)) == ("$58", ["9:13 am", "$134", "14 min"])
  expect cargo(tab) == "mattress couch sofa tvs"
}

test "restacking deeper than the unload digs costs the time to shift what's behind" {
  tab = at_the_dump(["sofa"])
  expect summary(tab) == ["Costs $28 in 14 min", "Nothing is in the way."]
  move_row(tab, :keyboard, "couch", "fridge")
  expect summary(tab)
    == ["Costs $28 in 36 min", "22 min of that is shifting 3 items off and back on."]
  expect tab.texts(css(".in-the-way .shifting"))
    == ["To restack, 6 min", "To restack, 8 min", "To restack, 8 min"]
  expect cargo(tab, fate: "is_shifted") == "fridge couch tvs"
  confirm(tab)
  expect standing(tab) == ["9:11 am", "$166", "22 min"]
  expect cargo(tab) == "mattress fridge couch tvs"
}

test "restacking with nothing handed over has no line or fee" {
  tab = at_the_dump([])
  move_row(tab, :keyboard, "tvs", "sofa")
  expect summary(tab) == [
    "Restacks in 14 min, with no line or fee",
    "14 min of that is shifting 2 items off and back on.",
  ]

  tab.click("Restack")
  expect figures(tab) == [
    "Time: 8:49 am", "Profit: $216", "Hauling: $265", "Resale: $0", "Fees: $0", "Wages, fuel: $49",
    "Shifting: 14 min",
  ]
  expect cargo(tab) == "mattress couch fridge sofa tvs"
  expect log_column(tab, "Work")[1] == "Kept it all, restacked"
}

test "dragging a ticked row doesn't unbury it, or count as restacking" {
  tab = at_the_dump(["mattress", "couch"])
  move_row(tab, :mouse, "mattress", "sofa")
  expect (summary(tab)[0], shown_order(tab)) == ("Costs $32 in 38 min", [])
  expect cargo(tab) == "mattress couch fridge tvs sofa"
  confirm(tab)
  expect standing(tab) == ["9:13 am", "$160", "22 min"]
  expect (cargo(tab), log_column(tab, "Work")[1]) == ("fridge tvs sofa", "Unloaded 75 cu ft")
}

// Each row from the tailgate, and then those that are ticked.
fn listed(tab: BrowserTab) -> (List<Text>, List<Text>) {
  (tab.texts(css(".item b")), tab.texts(css(".item:not(.unticked) b")))
}

test "the order is kept with the ticks, through a reload, in another tab and by Undo" {
  set_time_limit(120s)
  tab = open_tab("/")
  if each(false, true) {
    begin_own_day(tab, "Tuesday")
    tab.click("Save")
  }

  go_to_the_dump(tab, ["mattress", "couch"])
  move_row(tab, :keyboard, "fridge", "sofa")
  arranged = listed(tab)
  expect arranged.0 == ["Dead fridge", "Good sofa", "Old TVs", "Torn couch", "Mattress"]
  expect arranged.1 == ["Torn couch", "Mattress"]
  tab.reload()
  other = open_tab("/")
  expect listed(tab) == arranged and listed(other) == arranged

  confirm(tab)
  tab.reload()
  expect cargo(tab) == "tvs sofa fridge" and cargo(other) == "tvs sofa fridge"
  tab.click("Undo")
  expect clock(tab) == "8:35 am"
  expect listed(tab) == arranged and listed(other) == arranged

  tab.click("Console's pick")
  confirm(tab)
  expect cargo(tab) == "fridge tvs sofa"
}

test "two tabs can take turns at one order, and All and None leave it alone" {
  first = at_the_dump([])
  second = open_tab("/")
  move_row(first, :keyboard, "fridge", "sofa")
  second.click("All")
  move_row(second, :keyboard, "tvs", "sofa")
  first.click("None")
  confirm(second)
  expect cargo(first) == "mattress couch sofa tvs fridge"
}
