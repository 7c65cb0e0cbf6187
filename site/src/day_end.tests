// The result and the review.
import test_tabs { BrowserTab, css, open_tab, wait }
import ./app
import ./driver {
  books_of, checkbox, confirm, figure, figures, log_column, open_day, score, scores, stop,
  time_and_profit, tuesday_with, work_at,
}

with test_tabs

test "taking every suggestion makes just what the console does" {
  set_time_limit(120s)
  tab = open_tab("/")
  while tab.count(css(".verdict")) == 0 {
    tab.click("Go as suggested")
    if tab.count(css(".summary")) == 1 { confirm(tab) }
  }

  expect tab.is_visible("That's just what the console makes of this day.")
  expect tab.is_visible("You took every suggested stop.")
  profit = figure(tab, "Profit")
  expect score(tab, "You") == profit and score(tab, "The console") == profit
  expect books_of(tab, "You") == books_of(tab, "The console")
  expect tab.attribute(css(".rival"), "points") == tab.attribute(css(".level"), "points")
}

// Presses G until the day ends, and gives what the review then says.
fn verdict_on_following(tab: BrowserTab) -> List<Text> {
  while tab.count(css(".verdict")) == 0 { tab.press("g") }

  wait(1s)
  tab.texts(css(".verdict > p"))
}

test "pressing only G makes what the console does, where the order of a load decides the day" {
  set_time_limit(120s)
  expect verdict_on_following(open_day(each(6880, 1192, 9944)))
    == ["That's just what the console makes of this day."]
}

test "pressing only G makes what the console does on an own day with a small truck" {
  set_time_limit(120s)
  tab = tuesday_with([("Truck, cu ft", "200"), ("Truck, lb", "1,500")])
  expect verdict_on_following(tab) == ["That's just what the console makes of this day."]
}

test "a short day is added up, and can be replayed from where it left the console's advice" {
  tab = open_tab("/")
  first_gap = tab.texts(stop("Nakamura", ".outlook b"))[0].replace("−", "")
  work_at(tab, ["Nakamura"])
  tab.click(stop("Dump"))
  tab.click("All")
  confirm(tab)
  tab.click(stop("Yard"))

  // The fridge and the TVs are still aboard.
  expect books_of(tab, "You") == [
    "Jobs cleared: 1 of 7",
    "Hauling: $265",
    "Resale: $0",
    "Dump fees: −$40",
    "Left aboard overnight: −$84",
    "Wages and fuel: −$76",
    "Time spent shifting: 14 min",
  ]
  expect figures(tab) == [
    "Time: 9:16 am", "Profit: $65", "Hauling: $265", "Resale: $0", "Fees: $40", "Overnight: $84",
    "Wages, fuel: $76", "Shifting: 14 min",
  ]
  expect tab.texts(css(".verdict h2")) == ["Day 1 is done You made $65"]
  expect scores(tab) == ["You: $65", "The console: $1,270", "Trusting the quotes: $1,218"]
  expect tab.attribute(css(".verdict .yours i"), "style") == "width: 3%;"
  expect books_of(tab, "The console") == [
    "Jobs cleared: 6 of 7",
    "Hauling: $1,445",
    "Resale: $588",
    "Dump fees: −$229",
    "Left aboard overnight: $0",
    "Wages and fuel: −$534",
    "Time spent shifting: 74 min",
  ]
  expect tab.attribute(css(".rival"), "points") != tab.attribute(css(".level"), "points")
  expect tab.is_visible("The console makes $1,205 more of the same day.")
  expect tab.texts(css(".departures li:first-child p > *"))
    == ["8:00 am: Nakamura, not Underhill", "The console expected that to cost {first_gap}."]

  tab.click("Replay from 8:24 am")
  expect time_and_profit(tab) == ["8:24 am", "$241"]
  expect tab.is_enabled("Go as suggested")
}

test "the console can be beaten" {
  set_time_limit(120s)
  tab = open_tab("/")
  work_at(tab, [
    "Nakamura", "Abbott", "Charity shop", "Baptiste", "Charity shop", "Scrapyard", "Lindqvist",
  ])
  work_at(tab, ["Dump", "Fontaine", "Gupta", "Charity shop", "Scrapyard", "Gupta", "Dump"])
  tab.click(stop("Yard"))
  expect (score(tab, "You"), score(tab, "The console")) == ("$1,482", "$1,270")
  expect tab.is_visible("You beat the console by $212.")
}

test "a day that's ended at once can be tried again" {
  tab = open_tab("/")
  tab.click(stop("Yard"))
  expect score(tab, "You") == "$0"
  tab.click("Try this day again")
  expect tab.is_disabled("Undo") and tab.is_enabled("Go as suggested")
}

test "the end of a numbered day names the customers who were let down, at no cost" {
  tab = open_tab("/")
  work_at(tab, ["Abbott"])
  tab.click(stop("Nakamura"))
  tab.click(checkbox("fridge"))
  confirm(tab)
  tab.click(stop("Yard"))
  expect tab.is_visible("Customers you let down, at $0 each")
  expect tab.texts(css(".let-downs li")) == [
    "Baptiste, never visited", "Fontaine, never visited", "Gupta, never visited",
    "Lindqvist, never visited", "Nakamura, 40 cu ft left", "Underhill, never visited",
  ]
}

test "pressing only G plays the console's day with a big truck, a dear dump, a window and let-downs" {
  set_time_limit(120s)
  tab = tuesday_with([
    ("Truck, cu ft", "480"), ("Truck, lb", "4,000"), ("Each let-down, $", "200"),
    ("Dump: Fee, $", "65"), ("Dump: Line, min", "20"), ("Booking 1: From", "13:00"),
  ])
  expect verdict_on_following(tab) == ["That's just what the console makes of this day."]
  expect time_and_profit(tab) == ["4:26 pm", "$783"] and figure(tab, "Shifting") == "62 min"
  expect books_of(tab, "You").has("Jobs cleared: 6 of 7")
  expect scores(tab) == ["You: $783", "The console: $783", "Trusting the quotes: $93"]
}

test "the short day in README.md comes out as it's shown there" {
  set_time_limit(120s)
  tab = open_tab("/")
  for (target, shown, time, profit) in [
    (stop("Nakamura"), "They said 120 cu ft. It's 190,", "8:07 am", "−$7"),
    ("Load 5 items", "Loaded 190 cu ft", "8:24 am", "$241"),
    (stop("Dump"), "22 min of that is shifting 3 items", "8:35 am", "$230"),
    ("Unload 2 items", "Unloaded 75 cu ft", "9:13 am", "$160"),
    (stop("Scrapyard"), "Earns $38 in 20 min", "9:26 am", "$147"),
    ("Unload 2 items", "Unloaded 65 cu ft", "9:46 am", "$165"),
    (stop("Yard"), "Kept 50 cu ft for $58", "9:59 am", "$94"),
  ] {
    tab.click(target)
    expect tab.has_text(css("main"), shown) and time_and_profit(tab) == [time, profit]
  }

  expect log_column(tab, "Fees") == ["", "$32", "", ""]
  expect score(tab, "The console") == "$1,270"
}
