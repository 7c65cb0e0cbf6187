// The work at a site. restacking.tests has the order in which the rest is left.
import test_tabs { BrowserTab, css, open_tab, wait }
import ./app
import ./driver {
  cargo, checkbox, confirm, editing_tuesday, figure, figures, fill, gauges, stop, summary,
  tick_only, time_and_profit, work_at,
}

with test_tabs

// At 8:53, the load from the cab is mattress, couch, fridge, TVs, sofa, drywall, lumber, bags,
// rubble, carpet and pipes.
fn with_two_jobs_aboard() -> BrowserTab {
  tab = open_tab("/")
  work_at(tab, ["Nakamura", "Underhill"])
  tab
}

test "each site's row says how much of the load it would take" {
  tab = with_two_jobs_aboard()
  expect tab.texts(css(".sites .size")) == [
    "Takes 240 cu ft of your load",
    "Takes 80 cu ft of your load",
    "Takes 75 cu ft of your load",
    "$412 to keep the load",
  ]
}

test "digging out buried things costs the time to shift what's behind them" {
  tab = with_two_jobs_aboard()
  tab.click(stop("Charity shop"))
  tab.click("All")
  expect cargo(tab, fate: "comes_off") == "tvs sofa"
  expect cargo(tab, fate: "is_shifted") == "drywall lumber bags rubble carpet pipes"
  expect tab.texts(css(".delay")) == ["+6", "+6", "+4", "+8", "+4", "+4"]
  expect tab.texts(css(".in-the-way .shifting"))[..3]
    == ["In the way, 4 min", "In the way, 4 min", "In the way, 8 min"]
  expect summary(tab)
    == ["Earns $85 in 44 min", "32 min of that is shifting 6 items off and back on."]
  expect gauges(tab) == ["305 → 230 of 400 cu ft", "2,140 → 1,860 of 2,600 lb"]

  confirm(tab)
  expect figures(tab) == [
    "Time: 9:46 am", "Profit: $434", "Hauling: $455", "Resale: $85", "Fees: $0",
    "Wages, fuel: $106", "Shifting: 32 min",
  ]
  expect cargo(tab) == "mattress couch fridge drywall lumber bags rubble carpet pipes"
}

test "the dump charges by weight, and won't take a fridge or a TV" {
  tab = with_two_jobs_aboard()
  tab.click(stop("Dump"))
  expect tab.texts(css(".work-header p"))
    == ["It takes trash, metal and furniture. There's a 10 min wait and a $20 gate fee."]
  expect tab.texts(css(".offer")) == [
    "−$8", "−$7", "−$22", "−$4", "−$11", "−$16", "−$8", "Refused here", "Refused here", "−$8",
    "−$4",
  ]
  expect tab.is_disabled(checkbox("fridge")) and tab.is_enabled(checkbox("sofa"))
  tab.click("All")
  tab.click(css(".cargo[data-thing=fridge]"))
  expect summary(tab)[0] == "Costs $108 in 50 min"
  confirm(tab)
  expect cargo(tab) == "fridge tvs"
  expect figure(tab, "Fees") == "$108"
}

test "a thing can be ticked by clicking it in the truck" {
  tab = with_two_jobs_aboard()
  tab.click(stop("Scrapyard"))
  tab.click("None")
  tab.click(css(".cargo[data-thing=pipes]"))
  expect tab.is_checked(checkbox("pipes"))
  expect summary(tab) == ["Earns $32 in 7 min", "Nothing is in the way."]
}

test "the partners can change their minds at the gate" {
  tab = with_two_jobs_aboard()
  tab.click(stop("Dump"))
  tab.click("None")
  tab.click("Keep it all")
  expect figures(tab) == [
    "Time: 9:10 am", "Profit: $385", "Hauling: $455", "Resale: $0", "Fees: $0", "Wages, fuel: $70",
    "Shifting: 0 min",
  ]
  expect tab.texts(stop("Dump", ".obstacle")) == ["You're here"]
}

// The console's pick once no customer is left

// The day is a copy of day 1 that has only Nakamura, until 8:10 am.
fn after_the_only_job(things: [Str], fee: Str = "20") -> BrowserTab {
  tab = editing_tuesday()
  for booking in [7, 5, 4, 3, 2, 1] { tab.click("Remove Booking {booking}") }

  fill(tab, [("Booking 1: Until", "08:10"), ("Dump: Fee, $", fee)])
  tab.click("Save")
  tab.click(stop("Nakamura"))
  tick_only(tab, things)
  confirm(tab)
  tab
}

fn at_the_last_stop(things: [Str], fee: Str = "20") -> BrowserTab {
  tab = after_the_only_job(things, fee: fee)
  tab.click(stop("Dump"))
  tab
}

fn ticked(tab: BrowserTab) -> List<Text> { tab.texts(css(".item:not(.unticked) b")) }

// Confirms, drives to the yard, and gives the time and the profit.
fn end_the_day(tab: BrowserTab) -> List<Text> {
  confirm(tab)
  tab.click(stop("Yard"))
  time_and_profit(tab)
}

test "a mattress that costs $36 to hand over, and $29 to keep, isn't ticked" {
  tab = at_the_last_stop(["mattress"])
  expect ticked(tab) == []
  expect end_the_day(tab) == ["8:27 am", "−$31"]
}

test "a mattress and a couch are worth the fee together" {
  tab = at_the_last_stop(["mattress", "couch"])
  expect ticked(tab) == ["Torn couch", "Mattress"]
  expect end_the_day(tab) == ["8:47 am", "−$4"]
}

test "a mattress is worth handing over where there's no fee" {
  tab = at_the_last_stop(["mattress"], fee: "0")
  expect ticked(tab) == ["Mattress"]
  expect end_the_day(tab) == ["8:39 am", "−$18"]
}

test "a site where nothing would be ticked is marked Skip, and the review says why" {
  tab = after_the_only_job(["mattress"])
  expect tab.texts(css(".suggestion h2")) == ["The console suggests Yard"]
  expect tab.texts(css(".suggestion p")) == ["No stop that's left looks worth the time."]
  expect tab.texts(stop("Dump", ".outlook b")) == ["Skip"]
  tab.click(stop("Dump"))
  tab.click("Keep it all")
  tab.click(stop("Yard"))
  wait(1s)
  expect tab.texts(css(".departures li:last-child p > *"))
    == ["8:09 am: Dump, not Yard", "The console saw nothing to do there."]
}
