// What has to add up over a whole game, whichever moves were made. These follow from the rulebook,
// so they'd catch a mistake in it as well as in the code. None of this is built into the page.
import ./day { Day, Move, Piles }
import ./junk { Item }
import ./rulebook { delivered_by, is_move, total_volume }
import ./town { JobIndex, Town, most_jobs }

spec fn waiting_at(day: Day, piles: Piles, job: JobIndex) -> [Item] {
  if day.seen[job] is some(pile) { pile.left } else { piles[job] }
}

spec fn copies_of(item: Item, day: Day, piles: Piles) -> Int {
  range_list(0, most_jobs).sum(job => waiting_at(day, piles, job).count_of(item))
    + day.truck.items.count_of(item)
    + delivered_by(day).count_of(item)
}

// Each item that the day began with is at a job, aboard or delivered, and there are no others.
pub spec fn is_all_there(day: Day, piles: Piles) -> Bool {
  every item: Item {
    copies_of(item, day, piles) == range_list(0, most_jobs).sum(job => piles[job].count_of(item))
  }
}

// A customer's bill is for what has gone from their pile, with one bonus if all of it has.
spec fn bill_at(day: Day, piles: Piles, job: JobIndex) -> Int {
  left = waiting_at(day, piles, job)
  total_volume(piles[job]) - total_volume(left) + if left.size == 0 { 75 } else { 0 }
}

// The second half is why there's no second bonus: the truck never works at a pile that has gone.
pub spec fn is_billed_once(day: Day, piles: Piles) -> Bool {
  day.books.hauling == range_list(0, day.town.bookings.size).sum(job => bill_at(day, piles, job))
    and if day.phase == :working and day.place is :job(job) { waiting_at(day, piles, job).size > 0 }
}

pub spec fn has_no_empty_pile(town: Town, piles: Piles) -> Bool {
  every job in 0..town.bookings.size { piles[job].size > 0 }
}

pub proof fn a_move_loses_nothing(before: Day, move: Move, piles: Piles, after: Day) {
  require is_move(before, move, piles, after) and is_all_there(before, piles)
  claim is_all_there(after, piles)

  prove every item: Item {
    copies_of(item, after, piles) == copies_of(item, before, piles)
  } by {
    a_move_keeps(item, before, move, piles, after)
  }
}

proof fn a_move_keeps(item: Item, before: Day, move: Move, piles: Piles, after: Day) {
  require is_move(before, move, piles, after)
  claim copies_of(item, after, piles) == copies_of(item, before, piles)

  // At most one pile changes, which is the one where the truck is.
  sum_differs_at(
    range_list(0, most_jobs),
    job_at(before),
    job => waiting_at(before, piles, job).count_of(item),
    job => waiting_at(after, piles, job).count_of(item),
  )
}

// Away from the jobs no pile changes, so any job will do.
spec fn job_at(day: Day) -> JobIndex {
  if day.place is :job(job) { job } else { 0 }
}

pub proof fn a_move_bills_once(before: Day, move: Move, piles: Piles, after: Day) {
  require is_move(before, move, piles, after)
  require has_no_empty_pile(before.town, piles) and is_billed_once(before, piles)
  claim is_billed_once(after, piles)

  // At most one bill changes, which is the one where the truck is.
  sum_differs_at(
    range_list(0, before.town.bookings.size),
    job_at(before),
    job => bill_at(before, piles, job),
    job => bill_at(after, piles, job),
  )

  if move is :load(_) {
    taken = after.truck.items[before.truck.items.size..]
    job = job_at(before)
    permutation_sum(
      taken + waiting_at(after, piles, job),
      waiting_at(before, piles, job),
      item => item.thing.volume,
    )
  }
}
