// Steps that the page's tests share. Most of them play day 1, which is:
//
//   Place      Corner  Until     Quote  Pile
//   Abbott     7, 2    4:00 pm   120    chairs, boxes, wardrobe, bookcase, dresser, TVs
//   Baptiste   1, 1    11:00 am  80     chairs, pipes, ladder, lumber, cabinet, bags
//   Fontaine   4, 0    1:00 pm   110    mattress, couch, sofa, fridge, bags
//   Gupta      4, 4    4:00 pm   130    bookcase, heater, speakers, couch, carpet, boxes, washer
//   Lindqvist  11, 1   3:00 pm   120    bags, lumber, rubble, drywall, carpet, bathtub, lumber, pipes
//   Nakamura   8, 4    2:00 pm   120    TVs, sofa, mattress, fridge, couch
//   Underhill  5, 2    12:00 pm  90     drywall, lumber, bags, rubble, pipes, carpet
//   Dump       11, 3   5:00 pm
//   Scrapyard  8, 1    3:00 pm
//   Charity    2, 2    2:00 pm
//   Yard       10, 4
import json
import test_tabs { BrowserTab, css, open_blank_tab, open_tab }
import ./rules/helpers { own_days_of }
import ./rules/plan { Plan }

// Opens a day with no moves made, in a browser of its own.
pub fn open_day(number: Int) -> BrowserTab {
  tab = open_blank_tab(browser: "day {number}")
  tab.store(:local, "game", `{"day_number":` + "{number}}")
  tab.visit("/")
  tab
}

// Opens the page with this text already saved under a key.
pub fn open_saved(key: Str, text: Str) -> BrowserTab {
  tab = open_blank_tab()
  tab.store(:local, key, text)
  tab.visit("/")
  tab
}

pub fn stop(name: Str, part: Str = "") -> Text { css(".stop[data-place='{name}'] {part}") }

// Each term of a description list, with its value.
fn terms_in(tab: BrowserTab, list: Str) -> Map<Text, Text> {
  (labels, values) = (tab.texts(css("{list} dt")), tab.texts(css("{list} dd")))
  Map.of(List.filled_by(labels.size, at => at), at => (labels[at], values[at]))
}

fn written_out(terms: Map<Text, Text>) -> List<Text> {
  terms.keys().map(label => "{label}: {terms[label]}")
}

// The figures at the top of the page, as in "Profit: $241".
pub fn figures(tab: BrowserTab) -> List<Text> { written_out(terms_in(tab, ".figures")) }

pub fn figure(tab: BrowserTab, label: Str) -> Text { terms_in(tab, ".figures")[label] }

pub fn clock(tab: BrowserTab) -> Text { figure(tab, "Time") }

pub fn time_and_profit(tab: BrowserTab) -> List<Text> { [clock(tab), figure(tab, "Profit")] }

// The time, the profit and the day's shifting.
pub fn standing(tab: BrowserTab) -> List<Text> { time_and_profit(tab) + [figure(tab, "Shifting")] }

// The review's three profits, as in "The console: $1,270".
pub fn scores(tab: BrowserTab) -> List<Text> { written_out(terms_in(tab, ".verdict")) }

pub fn score(tab: BrowserTab, player: Str) -> Text { terms_in(tab, ".verdict")[player] }

fn rows_of(tab: BrowserTab, table: Str) -> List<List<Text>> {
  cells = tab.texts(css("{table} tbody tr[aria-rowindex] :is(td, th)"))
  cells.chunks(tab.count(css("{table} thead th"))).map(row => row.list())
}

fn column_of(tab: BrowserTab, table: Str, heading: Str) -> List<Text> {
  at = tab.texts(css("{table} thead th")).find(heading) else panic("there's no such heading")
  rows_of(tab, table).map(row => row[at])
}

pub fn log_rows(tab: BrowserTab) -> List<Text> { rows_of(tab, ".log").map(row => row.join("|")) }

pub fn log_column(tab: BrowserTab, heading: Str) -> List<Text> { column_of(tab, ".log", heading) }

// The review's books for "You" or "The console", as in "Jobs cleared: 1 of 7".
pub fn books_of(tab: BrowserTab, player: Str) -> List<Text> {
  labels = column_of(tab, ".comparison", "The books")
  values = column_of(tab, ".comparison", player)
  List.filled_by(labels.size, at => "{labels[at]}: {values[at]}")
}

// Drives to each place, and does the work there as the console has ticked it.
pub fn work_at(tab: BrowserTab, names: [Str]) {
  for name in names {
    tab.click(stop(name))
    confirm(tab)
  }
}

pub fn confirm(tab: BrowserTab) { tab.click(css(".summary button")) }

pub fn summary(tab: BrowserTab) -> List<Text> { tab.texts(css(".summary p > *")) }

pub fn gauges(tab: BrowserTab) -> List<Text> { tab.texts(css(".gauge p")) }

pub fn checkbox(thing: Str) -> Text { css(".item[data-thing='{thing}'] input") }

pub fn tick_only(tab: BrowserTab, things: [Str]) {
  tab.click("None")
  for thing in things { tab.click(checkbox(thing)) }
}

// The pile is listed as mattress, couch, fridge, TVs and sofa, and all of it is ticked. It's 8:07.
pub fn at_nakamura() -> BrowserTab {
  tab = open_tab("/")
  tab.resize(1280, 1000)
  tab.click(stop("Nakamura"))
  tab
}

// From the cab, the load is mattress, couch, fridge, TVs and sofa, at 2, 4, 4, 3 and 4 minutes a
// carry. The list has the sofa at its top. It's 8:35, and the profit is $230.
pub fn go_to_the_dump(tab: BrowserTab, ticked: [Str]) {
  work_at(tab, ["Nakamura"])
  tab.click(stop("Dump"))
  tick_only(tab, ticked)
}

pub fn at_the_dump(ticked: [Str]) -> BrowserTab {
  tab = open_tab("/")
  tab.resize(1280, 1000)
  go_to_the_dump(tab, ticked)
  tab
}

// The names of the things that are drawn in the truck, from the cab. `fate` is a class to filter
// by.
pub fn cargo(tab: BrowserTab, fate: Str = "cargo") -> Text {
  var names = List<Text>()
  for position in 1..=tab.count(css(".load > .cargo")) {
    target = css(".load > .{fate}:nth-child({position})")
    if tab.count(target) == 1 { names.push(tab.attribute(target, "data-thing") else "") }
  }

  names.join(" ")
}

// What the page would have saved under "own_days", for these names and plans.
pub fn saved_own_days(days: [(Text, Plan)]) -> Text { json.encode(own_days_of(days)) }

// Opens the page with these own days, and starts the first.
pub fn playing_first_of(days: [(Text, Plan)]) -> BrowserTab {
  tab = open_saved("own_days", saved_own_days(days))
  tab.click("Day 1")
  tab.click("Play {days[0].0}")
  tab
}

// Each own day's name and best, in the dialog for choosing a day.
pub fn listed_days(tab: BrowserTab) -> List<Text> { tab.texts(css(".own-days .named > *")) }

// Opens the editor on a copy of the day that's showing, and gives it this name.
pub fn begin_own_day(tab: BrowserTab, name: Str) {
  tab.click(css(".controls .title"))
  tab.click("Make our own day")
  tab.type("Name", name)
}

// Types each text in the field that has its label.
pub fn fill(tab: BrowserTab, entries: [(Str, Str)]) {
  for (label, text) in entries { tab.type(label, text) }
}

// Tuesday is a new copy of day 1. Its bookings are numbered from 1, in the order above.
pub fn editing_tuesday() -> BrowserTab {
  tab = open_tab("/")
  begin_own_day(tab, "Tuesday")
  tab
}

// Makes these entries and presses Save, which starts the day unless one is bad.
pub fn tuesday_with(entries: [(Str, Str)]) -> BrowserTab {
  tab = editing_tuesday()
  fill(tab, entries)
  tab.click("Save")
  tab
}
