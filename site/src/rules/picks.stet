// The console's picks of what to load at a job, and what to drop at a site. It has two ways to make
// them, whose answers can differ:
//
// - A careful pick allows for the time that its own work takes, and is never a loss once no
//   customer is left. It's what the page ticks, what a suggestion describes, and how "The console"
//   plays in the review. It also decides which stops are marked "Skip".
// - A rough pick allows a fixed time. The habits use it, since they play out hundreds of days for
//   each suggestion. So it's behind every forecast, and "Trusting the quotes".
import ./books { Deed, overnight_cost }
import ./day { Day, Piles, no_piles }
import ./draft { Draft, order_offered }
import ./junk { ids_of, minutes_to_carry }
import ./packing { Drop, drop_allowing, in_loading_order, load_allowing }
import ./rulebook {
  carrying_time, cost_to_hand_over, cost_to_keep, is_open, is_taken, may_unload, time_in_line,
}
import ./sites { Site }
import ./town { JobIndex, Place }

// Rough picks

const rough_work_minutes = 25

pub fn rough_drop(day: Day, site: Site) -> Drop { drop_allowing(day, site, rough_work_minutes) }

pub fn work_roughly(edit day: Day) {
  if day.place is :site(site) {
    day.unload(rough_drop(day, site).ids) catch _ { panic("the console's drop was refused") }
  } else {
    items = in_loading_order(day, load_allowing(day, rough_work_minutes))
    day.load(ids_of(items)) catch _ { panic("the console's load was refused") }
  }
}

// Careful picks

pub fn suggested_draft(day: Day) -> Draft {
  // Once no customer is left to visit, what's ticked never costs more to hand over than to keep.
  claim if day.place is :site(site)
      and may_unload(day, result.ticked)
      and every job: JobIndex { not is_open(day, :job(job)) } {
    cost_to_hand_over(day, site, result.ticked)
      <= cost_to_keep(day.truck.items.filter(item => result.ticked.has(item.id)))
  }

  if day.phase != :working { return Draft {} }
  ticked = if day.place is :site(site) { careful_drop(day, site) } else { careful_load(day) }
  Draft { order: order_offered(day), ticked }
}

// The draft that the console would suggest once it got to an open stop.
pub fn draft_on_arrival(day: Day, place: Place, piles: Piles) -> Draft {
  var later = day
  later.drive(place, piles) catch _ { panic("only open stops are looked ahead to") }
  suggested_draft(later)
}

// The console confirms the draft that it suggests, just as the partners would.
pub fn work_carefully(edit day: Day) {
  move = suggested_draft(day).move_in(day)
  day.play(move, no_piles) catch _ { panic("the console's work was refused") }
}

// Starts with the rough pick. While a pick's work would take longer than was allowed for it, this
// picks again, allowing that long.
fn with_time_enough<T>(pick_allowing: fn(Int) -> T, minutes_for: fn(T) -> Int) -> T {
  var allowed = rough_work_minutes
  loop {
    pick = pick_allowing(allowed)
    needed = minutes_for(pick)
    if needed <= allowed { return pick }
    allowed = needed
  }
}

// The ids to tick. They go on in the order of the draft's list.
fn careful_load(day: Day) -> List<Int> {
  ids_of(with_time_enough(minutes => load_allowing(day, minutes), items => minutes_to_carry(items)))
}

// The ids to tick, from the tailgate. A drop's gain counts on its room being filled again. Once no
// customer is left to do that, a drop that's a loss is cut back to the depth that saves the most.
fn careful_drop(day: Day, site: Site) -> List<Int> {
  claim if day.place == :site(site) and may_unload(day, result) and not has_customer_left(day) {
    cost_to_hand_over(day, site, result)
      <= cost_to_keep(day.truck.items.filter(item => result.has(item.id)))
  }

  ids = with_time_enough(
    minutes => drop_allowing(day, site, minutes).ids,
    picked => day.town.gate(site).terms.queue + day.truck.dig_to_unload(picked).minutes(),
  )
  if has_customer_left(day) or saving_from(day, site, ids) >= 0 { return ids }

  var best = List<Int>(), most = 0
  for count in 1..ids.size {
    invariant most >= 0 and most == saving_from(day, site, best)

    saving = saving_from(day, site, ids[..count])
    if saving > most { (best, most) = (ids[..count], saving) }
  }

  best
}

fn has_customer_left(day: Day) -> Bool {
  claim result == any job: JobIndex { is_open(day, :job(job)) }

  any job in 0..day.town.bookings.size { day.obstacle_to(:job(job)) is none }
}

// How much better it is to hand these items over than to keep them overnight.
fn saving_from(day: Day, site: Site, ids: [Int]) -> Int {
  claim if day.place == :site(site) and may_unload(day, ids) {
    result
      == cost_to_keep(day.truck.items.filter(item => ids.has(item.id)))
        - cost_to_hand_over(day, site, ids)
  }

  dig = day.truck.dig_to_unload(ids)
  books = Deed.unload(site, dig).books(day.town)

  // Each part agrees with the rulebook. The fees and the resale do if the site takes every item.
  prove dig.wanted.sum(overnight_cost) == cost_to_keep(dig.wanted)
  prove books.handling == time_in_line(day.town, site, dig.wanted) + carrying_time(dig.wanted)
  prove if day.place == :site(site) and may_unload(day, ids) {
    every item in dig.wanted { is_taken(day.town, site, item.thing.kind) }
  }

  books.profit() + dig.wanted.sum(overnight_cost)
}
