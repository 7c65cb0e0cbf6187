import ./junk { volume_of }
import ./town { all_places }

test "every customer has more than they quoted" (number: DayNumber) {
  scenario = make_scenario(number)
  for job, booking in scenario.town.bookings {
    expect volume_of(scenario.piles[job]) > booking.quote
  }
}

test "no two places share a corner, and no two items share an id" (number: DayNumber) {
  scenario = make_scenario(number)
  corners = all_places.map(place => scenario.town.corner_of(place))
  expect corners.all(corner => corners.count(other => other == corner) == 1)
  ids = scenario.piles.flat_map(pile => pile.map(item => item.id))
  expect Set.of(ids).size == ids.size
}

test "the three sites close at different times" (number: DayNumber) {
  town = make_scenario(number).town
  expect town.charity.closes < town.scrapyard.closes < town.dump.closes
}
