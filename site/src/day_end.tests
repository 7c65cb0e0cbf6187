import test_tabs { BrowserTab, css, open_tab, wait }
import ./app
import ./driver { begin_own_day, checkbox, confirm, figures, fill, open_day, stop, work_at }

with test_tabs

test "taking every suggestion makes just what the console does" {
  set_time_limit(120s)
  tab = open_tab("/")
  while tab.count(css(".verdict")) == 0 {
    tab.click("Go as suggested")
    if tab.count(css(".summary")) == 1 { confirm(tab) }
  }

  expect tab.is_visible("That's just what the console makes of this day.")
  expect tab.is_visible("You took every suggested stop.")
  expect tab.texts(css(".verdict dd"))[..2] == [figures(tab)[1], figures(tab)[1]]
  expect tab.texts(css(".comparison td:nth-child(2)"))
    == tab.texts(css(".comparison td:nth-child(3)"))
  expect tab.attribute(css(".rival"), "points") == tab.attribute(css(".level"), "points")
}

// Presses G until the day ends, and gives what the review then says.
fn verdict_on_following(tab: BrowserTab) -> List<Text> {
  while tab.count(css(".verdict")) == 0 { tab.press("g") }

  wait(1s)
  tab.texts(css(".verdict > p"))
}

test "pressing only G makes what the console does, where the order of a load decides the day" {
  set_time_limit(120s)
  expect verdict_on_following(open_day(each(6880, 1192, 9944)))
    == ["That's just what the console makes of this day."]
}

test "pressing only G makes what the console does on an own day with a small truck" {
  set_time_limit(120s)
  tab = open_tab("/")
  begin_own_day(tab, "Tuesday")
  fill(tab, [("Truck, cu ft", "200"), ("Truck, lb", "1,500")])
  tab.click("Save")
  expect verdict_on_following(tab) == ["That's just what the console makes of this day."]
}

test "a short day is added up, and can be replayed from where it left the console's advice" {
  tab = open_tab("/")
  first_gap = tab.texts(stop("Nakamura", ".outlook b"))[0].replace("−", "")
  work_at(tab, ["Nakamura"])
  tab.click(stop("Dump"))
  tab.click("All")
  confirm(tab)
  tab.click(stop("Yard"))

  // The fridge and the TVs are still aboard.
  expect tab.texts(css(".comparison td:nth-child(2)"))
    == ["1 of 7", "$265", "$0", "−$40", "−$84", "−$76", "14 min"]
  expect figures(tab) == ["9:16 am", "$65", "$265", "$0", "$40", "$84", "$76", "14 min"]
  expect tab.texts(css(".verdict h2")) == ["Day 1 is done You made $65"]
  expect tab.texts(css(".verdict dd")) == ["$65", "$1,270", "$1,218"]
  expect tab.attribute(css(".verdict .yours i"), "style") == "width: 3%;"
  expect tab.texts(css(".comparison td:nth-child(3)"))[1..6]
    == ["$1,445", "$588", "−$229", "$0", "−$534"]
  expect tab.attribute(css(".rival"), "points") != tab.attribute(css(".level"), "points")
  expect tab.is_visible("The console makes $1,205 more of the same day.")
  expect tab.texts(css(".departures li:first-child p > *"))
    == ["8:00 am: Nakamura, not Underhill", "The console expected that to cost {first_gap}."]

  tab.click("Replay from 8:24 am")
  expect figures(tab)[..2] == ["8:24 am", "$241"]
  expect tab.is_enabled("Go as suggested")
}

test "the console can be beaten" {
  set_time_limit(120s)
  tab = open_tab("/")
  work_at(tab, [
    "Nakamura", "Abbott", "Charity shop", "Baptiste", "Charity shop", "Scrapyard", "Lindqvist",
  ])
  work_at(tab, ["Dump", "Fontaine", "Gupta", "Charity shop", "Scrapyard", "Gupta", "Dump"])
  tab.click(stop("Yard"))
  expect tab.texts(css(".verdict dd"))[..2] == ["$1,482", "$1,270"]
  expect tab.is_visible("You beat the console by $212.")
}

test "a day that's ended at once can be tried again" {
  tab = open_tab("/")
  tab.click(stop("Yard"))
  expect tab.texts(css(".verdict dd"))[0] == "$0"
  tab.click("Try this day again")
  expect tab.is_disabled("Undo") and tab.is_enabled("Go as suggested")
}

test "the end of a numbered day names the customers who were let down, at no cost" {
  tab = open_tab("/")
  work_at(tab, ["Abbott"])
  tab.click(stop("Nakamura"))
  tab.click(checkbox("fridge"))
  confirm(tab)
  tab.click(stop("Yard"))
  expect tab.is_visible("Customers you let down, at $0 each")
  expect tab.texts(css(".let-downs li")) == [
    "Baptiste, never visited", "Fontaine, never visited", "Gupta, never visited",
    "Lindqvist, never visited", "Nakamura, 40 cu ft left", "Underhill, never visited",
  ]
}

test "pressing only G plays the console's day with a big truck, a dear dump, a window and let-downs" {
  set_time_limit(120s)
  tab = open_tab("/")
  begin_own_day(tab, "Tuesday")
  fill(tab, [
    ("Truck, cu ft", "480"), ("Truck, lb", "4,000"), ("Each let-down, $", "200"),
    ("Dump: Fee, $", "65"), ("Dump: Line, min", "20"), ("Booking 1: From", "13:00"),
  ])
  tab.click("Save")
  expect verdict_on_following(tab) == ["That's just what the console makes of this day."]
  expect figures(tab)[..2] == ["4:26 pm", "$783"] and figures(tab).last() == "62 min"
  expect tab.texts(css(".comparison td:nth-child(2)"))[0] == "6 of 7"
  expect tab.texts(css(".verdict dd")) == ["$783", "$783", "$93"]
}
