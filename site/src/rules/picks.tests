import ./helpers { at_job, carrying, items_of, one_street_town, same_piles }
import ./junk { Thing }
import ./sites { Terms }
import ./town { Town }
import ./truck { Limits }

test "trash goes in first, and what the charity shop takes goes in last" {
  var day = at_job([:sofa, :bags, :pipes, :lamp, :couch])
  work_carefully(edit day)
  expect ids_of(day.truck.items) == [1, 4, 2, 0, 3]
}

test "when a pile is too heavy, the rubble stays and the metal goes" {
  ids = careful_load(at_job([
    :rubble, :bathtub, :bathtub, :bathtub, :bathtub, :bathtub, :bathtub, :bathtub,
  ]))
  expect ids == [1, 2, 3, 4, 5, 6, 7]
}

test "a good sofa is kept from the dump only while the charity shop can still be reached" {
  expect careful_drop(carrying([:sofa, :bags]), :dump) == [1]
  closing_early = one_street_town(charity_closes: 8 * 60 + 20)
  expect careful_drop(carrying([:sofa, :bags], town: closing_early), :dump) == [1, 0]
}

test "a good sofa isn't kept for a shop that will have closed once the rest is off" {
  // The truck is at the dump at 8:54. The couches take until 9:28, and the shop is 7 minutes away.
  (closes, is_kept) = each((9 * 60 + 35, false), (9 * 60 + 36, true))
  town = one_street_town(charity_closes: closes)
  var day = carrying([Thing.sofa].list() + List.filled(6, Thing.couch), town: town)
  day.drive(:site(:dump), no_piles)
  work_carefully(edit day)
  expect day.truck.items.size == if is_kept { 1 } else { 0 }
}

test "a lamp is worth handing over at the tailgate, but not from behind three washers" {
  expect careful_drop(carrying([:washer, :washer, :washer, :lamp]), :charity) == [3]
  expect careful_drop(carrying([:lamp, :washer, :washer, :washer]), :charity) == []
}

test "the console's loads and drops are never refused" (
  first: List<Thing>,
  second: List<Thing>,
  site: Site,
) {
  var day = at_job(first)
  work_carefully(edit day)

  // No two items of a real day share an id, however long these lists are.
  var piles = same_piles([])
  piles[1] = items_of(second, first_id: first.size)
  day.drive(:job(1), piles)
  work_carefully(edit day)
  if day.obstacle_to(:site(site)) is none {
    day.drive(:site(site), no_piles)
    work_carefully(edit day)
  }

  expect day.phase == :choosing
}

test "the console takes a whole pile at a loss, if that saves a let-down" {
  // Each rubble loses $15, which is $90 against the $75 for clearing the pile.
  (let_down, taken) = each((14, 0), (15, 6))
  town = Town { ..one_street_town(), let_down, limits: Limits { space: 400, weight: 3000 } }
  expect careful_load(at_job(List.filled(6, Thing.rubble), town: town)).size == taken
}

test "the console starts on a pile that takes two trips at a loss, only if it could finish it" {
  (let_down, leaves, taken) = each((200, 16 * 60, 1), (0, 16 * 60, 0), (200, 8 * 60 + 30, 0))
  var town = Town { ..one_street_town(), let_down, limits: Limits { space: 100, weight: 500 } }
  town.bookings[0].leaves = leaves
  expect careful_load(at_job([:rubble, :rubble], town: town)).size == taken
}

test "pipes aren't kept from the dump for a scrapyard whose fee or line would eat their price" {
  // They'd fetch $32 there, and cost $8 here.
  (fee, queue, is_kept) = each((39, 5, true), (40, 5, false), (0, 45, false))
  var town = one_street_town()
  town.scrapyard.terms = Terms { ..town.scrapyard.terms, fee, queue }
  day = carrying([:pipes, :bags], town: town)
  expect careful_drop(day, :dump) == if is_kept { [1].list() } else { [1, 0].list() }
}

test "a high fee is paid for a full load, but not for one bag" {
  var town = one_street_town()
  town.dump.terms.fee = 200
  (things, dropped) = each(([Thing.bags].list(), 0), (List.filled(8, Thing.couch), 8))
  day = carrying(things, town: town)
  expect careful_drop(day, :dump).size == dropped
}

test "a surcharge has to be covered after the room's rounding, which costs two odd volumes $1" {
  // With nobody to use their room, the mattresses save $25 each. The usual fee is $20.
  (fee, dropped) = each((68, 2), (69, 0))
  var town = one_street_town()
  town.bookings = town.bookings[..1]
  town.dump.terms.fee = fee
  day = carrying([:mattress, :mattress], town: town)
  expect rough_drop(day, :dump).ids.size == dropped
}

// The truck has come to the site with the whole pile of the town's only customer.
fn after_the_last_job(town: Town, things: [Thing], site: Site) -> Day? {
  alone = Town { ..town, bookings: town.bookings[..1] }
  var day = carrying(things, town: alone) catch _ { return none }
  day.drive(:site(site), no_piles) catch _ { return none }
  day
}

test "with no customer left, a pick that's a loss is cut back to what does pay" {
  // The couch saves $6. The mattress would save $23 more, but it's behind $30 of shifting.
  var town = one_street_town()
  town.dump.terms.fee = 30
  day = after_the_last_job(town, [:mattress, :washer, :washer, :washer, :couch], :dump)
    else panic("it all fits")
  expect careful_drop(day, :dump) == [4]
}

test "one bag is ticked in spite of the usual fee, for just as long as a customer can be reached" {
  // The truck is at the dump at 8:28, and the other customer is 19 minutes away.
  (leaves, picked) = each((8 * 60 + 48, 1), (8 * 60 + 47, 0))
  var town = one_street_town()
  town.bookings = town.bookings[..2]
  town.bookings[1].leaves = leaves
  var day = carrying([:bags], town: town)
  day.drive(:site(:dump), no_piles)
  expect careful_drop(day, :dump).size == picked
}

fn profit_at_the_yard(take day: Day) -> Int {
  day.drive(:yard, no_piles)
  day.books.profit()
}

type Load = List<Thing> where 1 <= it.size <= 12

test "with no customer left, going home after the pick never makes less than keeping it all" (
  things: Load,
  site: Site,
  changed: Terms?,
) {
  var town = Town { ..one_street_town(), limits: Limits { space: 1000, weight: 10_000 } }
  if changed is some(terms) {
    town.dump.terms = terms
    town.scrapyard.terms = terms
    town.charity.terms = terms
  }

  arrived = after_the_last_job(town, things, site) else return
  var picking = arrived, keeping = arrived
  work_carefully(edit picking)
  keeping.unload([])
  expect profit_at_the_yard(picking) >= profit_at_the_yard(keeping)
}
