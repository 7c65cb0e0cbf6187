import ./helpers { one_street_town, same_piles }
import ./scenario { DayNumber, make_scenario }
import ./junk { ids_of, weight_of }
import ./truck { Refusal }

fn after(moves: [Move], town: Town = one_street_town()) -> Day {
  var day = Day(town)
  for move in moves { day.play(move, piles()) }

  day
}

fn piles() -> Piles { same_piles([:sofa, :bathtub, :bags, :fridge]) }

test "a whole day adds up" {
  day = after([
    :drive(:job(1)),              // 7 minutes
    :load([100, 101, 102, 103]),  // 15 minutes, and $145 + $75
    :drive(:site(:charity)),      // 15 minutes
    :unload([100]),               // 5 + 4 minutes, 22 of shifting, and $60
    :drive(:site(:dump)),         // 7 minutes
    :unload([101, 102]),          // 10 + 7 minutes, 8 of shifting, and $20 + $16 + $4 in fees
    :drive(:yard),                // 23 minutes, and $40 + $13 for the fridge
  ])

  expect day.books == Books {
    hauling: 220,
    resale: 60,
    fees: 40,
    overnight: 53,
    driving: 52,
    handling: 41,
    shifting: 30,
  }

  expect (day.clock, day.books.profit(), day.phase) == (10 * 60 + 3, 64, :over)
}

test "the bonus is paid once, on the visit that clears the pile" {
  var day = after([:drive(:job(0)), :load([2, 0])])
  expect ids_of(day.truck.items) == [2, 0]
  expect day.books.hauling == 70
  for move in [Move.drive(:job(1)), :load([]), :drive(:job(0))] { day.play(move, piles()) }

  expect ids_of(day.pile_here()) == [1, 3]
  day.load([1, 3])
  expect day.books.hauling == 220
  expect day.obstacle_to(:job(0)) == :cleared
}

test "a site can be reached a minute before it closes, but not as it closes" {
  moves: List<Move> = [:drive(:job(0)), :load([0])]  // The charity shop would be reached at 8:26.
  expect after(moves, town: one_street_town(charity_closes: 8 * 60 + 27))
      .obstacle_to(:site(:charity))
    is none
  expect after(moves, town: one_street_town(charity_closes: 8 * 60 + 26))
      .obstacle_to(:site(:charity))
    == :too_late
}

test "a customer can be reached a minute before they leave, but not as they leave" {
  var town = one_street_town()
  town.bookings[2].leaves = 8 * 60 + 10  // Job 2 is 9 minutes from the yard.
  expect Day(town).obstacle_to(:job(2)) is none
  town.bookings[2].leaves = 8 * 60 + 9
  expect after([:drive(:job(2))], town: town) fails BadMove.blocked(:too_late)
}

test "a truck that's through the gate may finish after closing time" {
  moves: List<Move> = [:drive(:job(0)), :load([0]), :drive(:site(:charity)), :unload([0])]
  day = after(moves, town: one_street_town(charity_closes: 8 * 60 + 27))
  expect (day.clock, day.books.resale) == (8 * 60 + 35, 60)
}

test "leaving a site without unloading costs no fee and no wait" {
  day = after([:drive(:job(0)), :load([2]), :drive(:site(:dump)), :unload([])])
  expect (day.books.fees, day.books.handling) == (0, 2)
}

test "moves that make no sense are refused" {
  expect after([:load([])]) fails BadMove.out_of_turn
  expect after([:drive(:site(:dump))]) fails BadMove.blocked(:nothing_to_unload)
  expect after([:drive(:job(0)), :drive(:job(1))]) fails BadMove.out_of_turn
  expect after([:drive(:job(0)), :unload([])]) fails BadMove.out_of_turn
  expect after([:drive(:job(0)), :load([0, 0])]) fails BadMove.not_in_pile
  expect after([:drive(:job(0)), :load([100])]) fails BadMove.not_in_pile
  expect after([:drive(:job(0)), :load([]), :drive(:job(0))]) fails BadMove.blocked(:already_here)
  expect after([:drive(:yard), :drive(:job(0))]) fails BadMove.out_of_turn
  expect after([
    :drive(:job(0)),
    :load([2]),
    :drive(:site(:dump)),
    :load([]),
  ]) fails BadMove.out_of_turn
  expect after([
    :drive(:job(0)),
    :load([2]),
    :drive(:site(:dump)),
    :unload([]),
    :unload([2]),
  ]) fails BadMove.out_of_turn
}

// Each step tries a stop, and then the items that its bits pick out there, allowed or not.
test "whatever is tried, each item is in exactly one place" (
  number: DayNumber,
  steps: List<(Place, u16)>,
) {
  scenario = make_scenario(number)
  var day = Day(scenario.town)
  for (place, bits) in steps {
    day.drive(place, scenario.piles) catch _ { continue }
    on_offer = if place is :site(_) { day.truck.items } else { day.pile_here() }
    var ids = List<Int>()
    for at, item in on_offer {
      if (bits >> (at % 16)) & 1 == 0 { ids.push(item.id) }
    }

    (work, pass): (Move, Move) = if place is :site(_) {
      (:unload(ids), :unload([]))
    } else {
      (:load(ids), :load([]))
    }

    day.play(work, scenario.piles) catch _ {
      day.play(pass, scenario.piles) catch _ { break }
    }

    expect volume_of(day.truck.items) <= 400 and weight_of(day.truck.items) <= 2600
  }

  var found = ids_of(day.truck.items)
  for job, pile in day.seen { found += ids_of(pile?.left else scenario.piles[job]) }

  for event in day.events {
    if event.deed is :unload(_, dig) { found += ids_of(dig.wanted) }
  }

  expect found.sorted() == scenario.piles.flat_map(pile => ids_of(pile))
}

test "a truck waits only if it's early" {
  (opens, wait) = each((6 * 60, 0), (8 * 60 + 9, 0), (8 * 60 + 10, 1), (15 * 60 + 59, 470))
  var town = one_street_town()
  town.bookings[2].opens = opens  // Job 2 is 9 minutes from the yard.
  day = after([:drive(:job(2))], town: town)
  expect day.books == Books { driving: 9, waiting: wait }
  expect (day.clock, day.books.profit()) == (8 * 60 + 9 + wait, -9 - wait)
}

test "each customer who isn't cleared costs one let-down, however often they were visited" {
  town = Town { ..one_street_town(), let_down: 100 }
  var day = after(
    [
      :drive(:job(0)),
      :load([0]),
      :drive(:job(1)),
      :load([100, 101, 102, 103]),
      :drive(:job(0)),
      :load([1]),
    ],
    town: town,
  )
  expect (day.books.let_downs, day.let_down_cost()) == (0, 600)
  day.drive(:yard, piles())
  expect day.books.let_downs == 600
}

// From the cab, the load is the sofa, the bathtub, the bags and the fridge, at 4, 5, 2 and 4
// minutes.
fn at_the_dump() -> Day {
  after([:drive(:job(0)), :load([0, 1, 2, 3]), :drive(:site(:dump))])
}

test "a restack shifts just what's behind the deepest thing that goes or changes place" {
  (ids, order, left, shifting): (List<Int>, List<Int>, List<Int>, Int) = each(
    ([1], [0, 1, 3, 2], [0, 3, 2], 12),    // Those two were in the bathtub's way already.
    ([2], [0, 3, 2, 1], [0, 3, 1], 18),    // The bathtub is deeper than the bags.
    ([2], [3, 0, 1, 2], [3, 0, 1], 26),    // Everything comes off to put the fridge by the cab.
    ([0], [1, 2, 3, 0], [1, 2, 3], 22),    // Listing the sofa last doesn't unbury it.
    ([], [0, 2, 1, 3], [0, 2, 1, 3], 22),  // The fridge keeps its place, but is in the way.
    ([], [0, 1, 2, 3], [0, 1, 2, 3], 0),
  )

  var day = at_the_dump()
  day.restack(ids, order)
  expect (ids_of(day.truck.items), day.books.shifting) == (left, shifting)
}

test "restacking with nothing handed over costs its shifting, and no fee or wait" {
  before = at_the_dump()
  var day = copy before
  day.restack([], [0, 1, 3, 2])
  expect day.books == before.books.plus(Books { shifting: 12 })
  expect day.clock == before.clock + 12
}

test "a restack can't lose, repeat or make up a thing, or hand over one that's refused" {
  var day = at_the_dump()
  expect day.restack([], [0, 1, 2]) fails BadMove.not_whole_load
  expect day.restack([], [0, 1, 2, 2]) fails BadMove.not_aboard
  expect day.restack([], [0, 1, 2, 3, 100]) fails BadMove.not_aboard
  expect day.restack([100], [3, 2, 1, 0]) fails BadMove.not_aboard
  expect day.restack([3], [3, 2, 1, 0]) fails Refusal.not_accepted
  expect day == at_the_dump()
}

test "a restack is the visit's one unload, and only at a site" {
  var day = at_the_dump()
  day.restack([], [3, 2, 1, 0])
  expect day.unload([0]) fails BadMove.out_of_turn
  expect day.restack([], [0, 1, 2, 3]) fails BadMove.out_of_turn
  day.drive(:job(1), piles())
  expect day.restack([], [0, 1, 2, 3]) fails BadMove.out_of_turn
}
