// The page follows a day's own figures. Each test changes day 1, which driver.tests describes.
import test_tabs { css, open_tab }
import ./app
import ./driver { books_of, confirm, figures, gauges, stop, summary, work_at }
import ./game { Days }
import ./rules/scenario { DayNumber, Scenario, make_scenario }
import ./rules/sites { Terms }
import ./rules/town { Town }
import ./rules/truck { Limits }

type OnlyDay { day: Scenario }

OnlyDay is Days {
  fn scenario(self, number: DayNumber) -> Scenario { @day }
}

fn day_1_with(change: fn(edit Town)) -> OnlyDay {
  var day = make_scenario(1)
  change(edit day.town)
  OnlyDay { day }
}

test "a small truck has a short box, and its own scale in the bars and the timeline"
    with test_tabs, Days = day_1_with(town => town.limits = Limits { space: 200, weight: 1500 }) {
  tab = open_tab("/")
  expect tab.attribute(css(".hold"), "width") == "408"
  expect tab.texts(css(".free")) == ["200 cu ft free"]
  expect tab.attribute(stop("Baptiste", "i.quoted"), "style") == "width: 40%;"
  work_at(tab, ["Nakamura"])
  expect gauges(tab) == ["190 of 200 cu ft", "780 of 1,500 lb"]
  expect tab.attribute(css(".level"), "points") == "480,400 487,400 504,20"
  tab.press("?")
  expect tab.has_text(css(".help"), "The truck holds 200 cu ft and 1,500 lb.")
}

test "a big truck is all in its picture, and isn't said to be too small for the day"
    with test_tabs,
      Days = day_1_with(town => town.limits = Limits { space: 1000, weight: 10_000 }) {
  tab = open_tab("/")
  expect tab.attribute(css(".truck"), "viewBox") == "-190 -14 2280 262"
  expect tab.texts(css(".intro"))[0].starts_with("When do you go and unload? Every customer has")
  work_at(tab, ["Nakamura", "Underhill", "Abbott"])
  expect gauges(tab) == ["495 of 1,000 cu ft", "2,860 of 10,000 lb"]
}

fn other_terms(edit town: Town) {
  town.dump.terms.takes = []
  town.scrapyard.terms = Terms { queue: 0, fee: 30, takes: [:furniture] }
  town.charity.terms.takes = [:trash]
}

test "prices, colors and the help follow what each site takes"
    with test_tabs, Days = day_1_with(other_terms) {
  tab = open_tab("/")
  tab.click(stop("Nakamura"))
  expect tab.texts(css(".item b"))
    == ["Old TVs", "Dead fridge", "Good sofa", "Mattress", "Torn couch"]
  expect tab.texts(css(".item .note")) == [
    "No site takes it",
    "No site takes it",
    "+$16 at the scrapyard",
    "$0 at the charity shop",
    "$0 at the charity shop",
  ]
  tones = ["tvs", "sofa", "couch"].map(
    thing => tab.attribute(css(".item[data-thing={thing}] .sketch"), "class") else ""
  )
  expect tones == ["sketch tone-refused", "sketch tone-scrapyard", "sketch tone-charity"]

  tab.press("?")
  expect tab.texts(css(".rates tbody :is(td, th)"))[..8].join("|")
    == "Trash|Refused|Refused|Pays by the item|Metal|Refused|Refused|Refused"
  expect tab.texts(css(".gates li")) == [
    "Dump, until 5:00 pm. It takes nothing.",
    "Scrapyard, until 3:00 pm. It takes furniture. There's no wait and a $30 gate fee.",
    "Charity shop, until 2:00 pm. It takes trash. There's a 5 min wait.",
  ]
}

test "a site that pays and charges shows both" with test_tabs, Days = day_1_with(other_terms) {
  tab = open_tab("/")
  work_at(tab, ["Nakamura"])
  tab.click(stop("Scrapyard"))
  tab.click("All")
  expect summary(tab)[0] == "Earns $16 less a $30 fee in 16 min"
  confirm(tab)
  expect figures(tab) == [
    "Time: 8:49 am", "Profit: $202", "Hauling: $265", "Resale: $16", "Fees: $30",
    "Wages, fuel: $49", "Shifting: 12 min",
  ]
  tab.click(stop("Yard"))
  expect tab.has_text(css(".comparison"), "Fees at the sites")
}

test "a day may have one booking"
    with test_tabs, Days = day_1_with(town => town.bookings = town.bookings[..1]) {
  tab = open_tab("/")
  expect tab.texts(css(".marker .name")) == ["Abbott", "Dump", "Scrapyard", "Charity shop", "Yard"]
  work_at(tab, ["Abbott"])
  expect tab.texts(css(".learned")) == ["1 pile seen, 58% over the quotes."]
  tab.click(stop("Yard"))
  expect books_of(tab, "You").has("Jobs cleared: 1 of 1")
}

fn long_hours(edit town: Town) {
  town.start = 6 * 60 + 30
  town.bookings[5].opens = 8 * 60
  town.dump.closes = 20 * 60
  town.charity.closes = town.scrapyard.closes
}

test "the timeline runs from the start to the last closing, and draws a wait after its drive"
    with test_tabs, Days = day_1_with(long_hours) {
  tab = open_tab("/")
  expect tab.texts(css(".hour")) == ["7 am", "9 am", "11 am", "1 pm", "3 pm", "5 pm", "7 pm"]
  expect tab.attribute(css(".chart > svg"), "viewBox") == "390 0 870 500"
  expect tab.count(css(".crowded")) == 1
  expect tab.texts(css(".marker[data-place=Nakamura] .until")) == ["from 8:00 am"]
  expect tab.texts(stop("Nakamura", ".who small")) == ["Move-out, 8:00 am until 2:00 pm"]
  expect tab.texts(css(".wait")) == ["and a 1 h 23 min wait"]
  tab.click(stop("Nakamura"))
  expect tab.attribute(css("rect.driving[x='390']"), "width") == "7"
  expect tab.attribute(css("rect.waiting[x='397']"), "width") == "83"
  expect tab.texts(css(".marker[data-place=Nakamura] .until")) == ["until 2:00 pm"]
}

test "let-downs are in the help, the log and the books"
    with test_tabs, Days = day_1_with(town => town.let_down = 50) {
  tab = open_tab("/")
  tab.press("?")
  expect tab.has_text(css(".help"), "each one whose pile isn't cleared costs $50.")
  tab.click("Close")
  tab.click(stop("Nakamura"))
  tab.click("None")
  expect summary(tab)[1].ends_with("Unless you come back, it's a $50 let-down.")
  tab.click("All")
  confirm(tab)
  tab.click(stop("Yard"))
  expect tab.is_visible("Kept 190 cu ft for $229, and $300 for let-downs")
  expect books_of(tab, "You") == [
    "Jobs cleared: 1 of 7",
    "Hauling: $265",
    "Resale: $0",
    "Dump fees: $0",
    "Left aboard overnight: −$229",
    "Let-downs: −$300",
    "Wages and fuel: −$31",
    "Time spent shifting: 0 min",
  ]
}
