// The page shows nothing of a pile until the truck gets there.
import test_tabs { BrowserTab, css }
import ./app
import ./driver { confirm, open_day, stop }
import ./game { Days }
import ./rules/helpers { items_of }
import ./rules/junk { Thing }
import ./rules/scenario { DayNumber, Scenario, make_scenario }

// Days 2 and 3 are copies of day 1, in which each customer who isn't in `kept` has a tiny pile or a
// huge one.
type OtherPiles { kept: List<Text> }

OtherPiles is Days {
  fn scenario(self, number: DayNumber) -> Scenario {
    var scenario = make_scenario(1)
    things = if number == 2 { [Thing.lamp].list() } else { List.filled(12, Thing.bathtub) }
    for job, booking in copy scenario.town.bookings {
      if number == 1 or @kept.has(booking.name) { continue }
      scenario.piles[job] = items_of(things, first_id: 100 * job)
    }

    scenario
  }
}

// The page's words and controls, and the drawings that a pile's size could show in.
fn picture_of(tab: BrowserTab, number: DayNumber) -> List<Text> {
  var parts: List<Text> = [
    tab.screen().replace("[Day {number}]", ""),
    "{tab.count(css("main *"))} elements",
  ]
  parts.push(tab.attribute(css(".level"), "points") else "")
  if tab.count(css(".ahead")) == 1 { parts.push(tab.attribute(css(".ahead"), "d") else "") }
  for row in 1..=7 {
    for bar in ["quoted", "likely", "room"] {
      target = css(".jobs > li:nth-child({row}) i.{bar}")
      if tab.count(target) == 1 { parts.push(tab.attribute(target, "style") else "") }
    }
  }

  parts
}

// What's shown at the start, and before and after the work at each stop.
fn pictures_along(tab: BrowserTab, number: DayNumber, route: [Text]) -> List<List<Text>> {
  var pictures = [picture_of(tab, number)].list()
  for name in route {
    tab.click(stop(name))
    pictures.push(picture_of(tab, number))
    confirm(tab)
    pictures.push(picture_of(tab, number))
  }

  pictures
}

// The three days look the same along the route, and differ at Gupta's, which isn't on it.
fn expect_no_leak(route: [Text]) {
  var along = List<List<List<Text>>>(), at_the_pile = List<List<Text>>()
  for number in 1..=3 {
    tab = open_day(number)
    along.push(pictures_along(tab, number, route))
    tab.click(stop("Gupta"))
    at_the_pile.push(picture_of(tab, number))
    tab.close()
  }

  expect along[1] == along[0] and along[2] == along[0]
  expect at_the_pile[1] != at_the_pile[0] and at_the_pile[2] != at_the_pile[0]
}

const five_stops: List<Text> = ["Nakamura", "Underhill", "Dump", "Abbott", "Charity shop"]

test "the first screen is the same whatever the piles hold"
    with test_tabs, Days = OtherPiles { kept: [] } {
  expect_no_leak([])
}

test "later screens are the same whatever the unseen piles hold"
    with test_tabs, Days = OtherPiles { kept: five_stops } {
  set_time_limit(120s)
  expect_no_leak(five_stops)
}
