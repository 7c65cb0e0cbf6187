// Steps that the page's tests share. Most of them play day 1, which is:
//
//   Place      Corner  Until     Quote  Pile
//   Abbott     7, 2    4:00 pm   120    chairs, boxes, wardrobe, bookcase, dresser, TVs
//   Baptiste   1, 1    11:00 am  80     chairs, pipes, ladder, lumber, cabinet, bags
//   Fontaine   4, 0    1:00 pm   110    mattress, couch, sofa, fridge, bags
//   Gupta      4, 4    4:00 pm   130    bookcase, heater, speakers, couch, carpet, boxes, washer
//   Lindqvist  11, 1   3:00 pm   120    bags, lumber, rubble, drywall, carpet, bathtub, lumber, pipes
//   Nakamura   8, 4    2:00 pm   120    TVs, sofa, mattress, fridge, couch
//   Underhill  5, 2    12:00 pm  90     drywall, lumber, bags, rubble, pipes, carpet
//   Dump       11, 3   5:00 pm
//   Scrapyard  8, 1    3:00 pm
//   Charity    2, 2    2:00 pm
//   Yard       10, 4
import test_tabs { BrowserTab, css, open_blank_tab, wait }

// Opens a day with no moves made, in a browser of its own.
pub fn open_day(number: Int) -> BrowserTab {
  tab = open_blank_tab(browser: "day {number}")
  tab.store(:local, "game", `{"day_number":` + "{number}}")
  tab.visit("/")
  tab
}

pub fn stop(name: Str, part: Str = "") -> Text { css(".stop[data-place='{name}'] {part}") }

// The time, the profit, hauling, resale, fees, wages and fuel, and shifting.
pub fn figures(tab: BrowserTab) -> List<Text> { tab.texts(css(".figures dd")) }

// Drives to each place, and does the work there as the console has ticked it.
pub fn work_at(tab: BrowserTab, names: [Str]) {
  for name in names {
    tab.click(stop(name))
    confirm(tab)
  }
}

pub fn confirm(tab: BrowserTab) { tab.click(css(".summary button")) }

pub fn summary(tab: BrowserTab) -> List<Text> { tab.texts(css(".summary p > *")) }

pub fn gauges(tab: BrowserTab) -> List<Text> { tab.texts(css(".gauge p")) }

pub fn checkbox(thing: Str) -> Text { css(".item[data-thing='{thing}'] input") }

pub fn row(thing: Str) -> Text { css(".work-list > li:has([data-thing='{thing}'])") }

// Presses on a row's name, which is inside its checkbox's label, and carries it to another row.
// `down` is how far down that row, from 0 to 1.
pub fn carry(tab: BrowserTab, thing: Str, to: Str, down: F64) {
  (from, onto) = (tab.bounding_box(row(thing)), tab.bounding_box(row(to)))
  list = tab.bounding_box(css(".work-list"))
  tab.point_at(css(".work-list"), 150.0, from.y + from.height / 2.0 - list.y)
  tab.pointer_down()
  tab.point_at(css(".work-list"), 150.0, onto.y + onto.height * down - list.y)
  wait(500ms)
}

// The names of the things that are drawn in the truck, from the cab. `fate` is a class to filter
// by.
pub fn cargo(tab: BrowserTab, fate: Str = "cargo") -> Text {
  var names = List<Text>()
  for position in 1..=tab.count(css(".load > .cargo")) {
    target = css(".load > .{fate}:nth-child({position})")
    if tab.count(target) == 1 { names.push(tab.attribute(target, "data-thing") else "") }
  }

  names.join(" ")
}

// Each own day's name and best, in the dialog for choosing a day.
pub fn listed_days(tab: BrowserTab) -> List<Text> { tab.texts(css(".own-days .named > *")) }

// Opens the editor on a copy of the day that's showing, and gives it this name.
pub fn begin_own_day(tab: BrowserTab, name: Str) {
  tab.click(css(".controls .title"))
  tab.click("Make our own day")
  tab.type("Name", name)
}

// Types each text in the field that has its label.
pub fn fill(tab: BrowserTab, entries: [(Str, Str)]) {
  for (label, text) in entries { tab.type(label, text) }
}
