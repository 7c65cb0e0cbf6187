import ./helpers { fingerprint }
import ./junk { Thing, volume_of }

test "every customer has more than they quoted" (number: DayNumber) {
  scenario = make_scenario(number)
  for job, booking in scenario.town.bookings {
    expect volume_of(scenario.piles[job]) > booking.quote
  }
}

test "on every day, no two places share a corner, and no two items share an id" {
  set_time_limit(120s)
  for number in 1..=9999 {
    scenario = make_scenario(number)
    corners = scenario.town.places().map(place => scenario.town.corner_of(place))
    expect corners.all(corner => corners.count(other => other == corner) == 1)
    ids = scenario.piles.flat_map(pile => pile.map(item => item.id))
    expect Set.of(ids).size == ids.size
  }
}

test "on every day, the three sites close at different times" {
  set_time_limit(120s)
  for number in 1..=9999 {
    town = make_scenario(number).town
    expect town.charity.closes < town.scrapyard.closes < town.dump.closes
  }
}

// A line for each place, with all that a day's number decides about it.
fn described(scenario: Scenario) -> List<Text> {
  town = scenario.town
  town.places().map(place => {
    corner = town.corner_of(place)
    var line = "{town.name_of(place)} at {corner.x},{corner.y}"
    if town.deadline(place) is some(time) { line.add(" until {time}") }
    if place is :job(job) {
      items = scenario.piles[job].map(item => "{item.id} {item.thing.name}").join(", ")
      line.add(", {town.bookings[job].job_type.name} of {town.bookings[job].quote}: {items}")
    }

    line
  })
}

// People's saved games and best results depend on what the next three tests record. If one fails,
// the change has altered days that have already been played, so don't just copy in the new values.
test "the last day is as it has always been" {
  expect described(make_scenario(9999)) == [
    "Abbott at 8,2 until 660, basement of 140: 0 bookcase, 1 boxes, 2 boxes, 3 couch, 4 washer, 5 heater, 6 carpet",
    "Baptiste at 7,5 until 780, basement of 60: 100 pipes, 101 washer, 102 couch",
    "Haddad at 1,0 until 960, garage of 120: 200 ladder, 201 speakers, 202 cabinet, 203 bags, 204 lumber, 205 pipes, 206 boxes, 207 fridge",
    "Lindqvist at 4,5 until 960, estate of 110: 300 dresser, 301 bookcase, 302 wardrobe, 303 lamp, 304 sofa",
    "Rossi at 11,1 until 900, garage of 110: 400 speakers, 401 bags, 402 cabinet, 403 pipes, 404 ladder, 405 lumber, 406 boxes, 407 fridge",
    "Walsh at 2,2 until 840, renovation of 130: 500 drywall, 501 rubble, 502 lumber, 503 drywall, 504 lumber, 505 carpet, 506 pipes, 507 bathtub, 508 bags, 509 pipes",
    "Yilmaz at 7,0 until 720, move_out of 110: 600 dresser, 601 fridge, 602 tvs, 603 sofa, 604 bags, 605 couch",
    "Dump at 1,4 until 1020",
    "Scrapyard at 4,2 until 930",
    "Charity shop at 11,5 until 840",
    "Yard at 4,0",
  ]
}

test "every day is as it has always been" {
  set_time_limit(120s)
  days = List.filled_by(9999, index => "{fingerprint(described(make_scenario(index + 1)))}")
  expect fingerprint(days) == 3624313925
}

test "each thing's size, weight, time and price are as they have always been" {
  rows = Thing.all.map(
    thing => "{thing.name} {thing.kind.name} {thing.volume} {thing.weight} {thing.minutes} {thing.resale}"
  )
  expect fingerprint(rows) == 789862241
}
