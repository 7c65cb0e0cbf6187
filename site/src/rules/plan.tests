import ./helpers { any_plan }
import ./scenario { DayNumber, make_scenario }

fn day_1() -> Plan { Plan.copy_of(make_scenario(1)) }

fn unchanged(plan: Plan) -> Revision {
  Revision { town: plan.town, origins: List.filled_by(plan.town.bookings.size, job => job) }
}

test "a copy of a numbered day is that day, to the last id" (number: DayNumber, seed: Int) {
  plan = Plan.copy_of(make_scenario(number))
  expect plan.revised(unchanged(plan), seed).scenario() == make_scenario(number)
}

test "a booking keeps its pile when others go, and when its name, corner and window change" {
  var town = copy day_1().town
  town.bookings = town.bookings[5..]
  town.bookings[1] = Booking { ..town.bookings[1], name: "Overhill", opens: 600, leaves: 700 }
  town.bookings[1].corner.x = 0
  expect day_1().revised(Revision { town, origins: [5, 6] }, 7).piles == day_1().piles[5..]
}

test "a new type or quote draws that pile again, and no other" {
  var revision = unchanged(day_1())
  revision.town.bookings[0].job_type = :renovation
  revision.town.bookings[1].quote = 300
  (before, after) = (day_1().piles, day_1().revised(revision, 7).piles)
  expect after[0].has(:drywall) and volume_of(after[1]) > 300
  expect after[2..] == before[2..]
}

test "new piles are all drawn afresh, and differ from one draw to the next" {
  revision = Revision { ..unchanged(day_1()), has_new_piles: true }
  (first, second) = (day_1().revised(revision, 7), day_1().revised(revision, 8))
  expect first.town == day_1().town
  for job, pile in first.piles {
    expect pile != day_1().piles[job] and pile != second.piles[job]
  }
}

test "any plan has piles over its quotes, has no id twice, and reads back" (seed: Int) {
  plan = any_plan(seed)
  scenario = plan.scenario()
  for job, booking in plan.town.bookings {
    expect scenario.piles[job].sum(item => item.thing.volume) > booking.quote
  }

  ids = scenario.piles.flat_map(pile => pile.map(item => item.id))
  expect Set.of(ids).size == ids.size
  expect json.try_decode<Plan>(json.encode(plan)) == plan
}

test "a saved plan that the editor would have refused isn't read" {
  (good, bad) = each(
    (`"space":400`, `"space":99`),
    (`"start":480`, `"start":660`),
    (`"closes":1020`, `"closes":1201`),
    (`"yard":{"x":10,"y":4}`, `"yard":{"x":11,"y":3}`),
    (`"quote":80`, `"quote":400`),
    (`"leaves":660`, `"opens":660,"leaves":660`),
    (`"piles":[`, `"piles":[["sofa"],`),
  )
  text = json.encode(day_1())
  expect text.contains(good)
  expect json.try_decode<Plan>(text.replace(good, bad)) is none
}
