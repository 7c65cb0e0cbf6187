// The console's pick once no customer is left. Each test is on a copy of day 1 that has only
// Nakamura, until 8:10 am.
import test_tabs { BrowserTab, css, wait }
import ./app
import ./driver { confirm, editing_tuesday, fill, stop, tick_only, time_and_profit }

with test_tabs

fn after_loading(things: [Str], fee: Str = "20") -> BrowserTab {
  tab = editing_tuesday()
  for booking in [7, 5, 4, 3, 2, 1] { tab.click("Remove Booking {booking}") }

  fill(tab, [("Booking 1: Until", "08:10"), ("Dump: Fee, $", fee)])
  tab.click("Save")
  tab.click(stop("Nakamura"))
  tick_only(tab, things)
  confirm(tab)
  tab
}

fn at_the_dump_with(things: [Str], fee: Str = "20") -> BrowserTab {
  tab = after_loading(things, fee: fee)
  tab.click(stop("Dump"))
  tab
}

fn ticked(tab: BrowserTab) -> List<Text> { tab.texts(css(".item:not(.unticked) b")) }

// Confirms, drives to the yard, and gives the time and the profit.
fn end_the_day(tab: BrowserTab) -> List<Text> {
  confirm(tab)
  tab.click(stop("Yard"))
  time_and_profit(tab)
}

test "a mattress that costs $36 to hand over, and $29 to keep, isn't ticked" {
  tab = at_the_dump_with(["mattress"])
  expect ticked(tab) == []
  expect end_the_day(tab) == ["8:27 am", "−$31"]
}

test "a mattress and a couch are worth the fee together" {
  tab = at_the_dump_with(["mattress", "couch"])
  expect ticked(tab) == ["Torn couch", "Mattress"]
  expect end_the_day(tab) == ["8:47 am", "−$4"]
}

test "a mattress is worth handing over where there's no fee" {
  tab = at_the_dump_with(["mattress"], fee: "0")
  expect ticked(tab) == ["Mattress"]
  expect end_the_day(tab) == ["8:39 am", "−$18"]
}

test "a site where nothing would be ticked is marked Skip, and the review says why" {
  tab = after_loading(["mattress"])
  expect tab.texts(css(".suggestion h2")) == ["The console suggests Yard"]
  expect tab.texts(css(".suggestion p")) == ["No stop that's left looks worth the time."]
  expect tab.texts(stop("Dump", ".outlook b")) == ["Skip"]
  tab.click(stop("Dump"))
  tab.click("Keep it all")
  tab.click(stop("Yard"))
  wait(1s)
  expect tab.texts(css(".departures li:last-child p > *"))
    == ["8:09 am: Dump, not Yard", "The console saw nothing to do there."]
}
