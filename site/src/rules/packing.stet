// What the console would load at a job, and hand over at a site.
import ./books { Deed, clearing_bonus, dollars_a_cubic_foot, dollars_a_minute, overnight_cost }
import ./day { Day }
import ./junk { Item, ids_of, minutes_to_carry, volume_of, weight_of }
import ./outlets { outlets, outlook, surcharge_at, worth_of_room }
import ./rulebook {
  cost_to_hand_over, cost_to_keep, is_open, may_unload, wait_at, carrying_time, is_taken,
}
import ./sites { Site }
import ./town { JobIndex }

// The console only counts on a site that it could reach once the work here is done. It allows this
// long for the work at first, and if its plan would take longer, it plans again with that time.
const least_work_minutes = 25

// A rough time to fill the truck, empty it and come back.
const minutes_a_round_trip = 60

fn gain_from_hauling(day: Day, sites: [Site], item: Item) -> Int {
  item.thing.volume * dollars_a_cubic_foot
    + outlook(day, sites, item)
    - 2 * item.thing.minutes * dollars_a_minute
}

// The ids to tick. They go on in the order of the draft's list.
pub fn plan_load(day: Day) -> List<Int> {
  var allowed = least_work_minutes
  loop {
    items = worth_taking(day, day.pile_here(), allowed)
    needed = minutes_to_carry(items)
    if needed <= allowed { return ids_of(items) }
    allowed = needed
  }
}

// Whatever is bound for the site that closes first goes on last, so that it's at the tailgate, and
// what no site takes goes on first.
pub fn in_loading_order(day: Day, items: [Item]) -> List<Item> {
  items.sorted_by(item => {
    site = day.town.best_site(item.thing) else return -24 * 60
    -day.town.gate(site).closes
  })
}

fn worth_taking(day: Day, pile: [Item], work_minutes: Int) -> List<Item> {
  sites = outlets(day, work_minutes)
  losses = pile.sum(item => max(-gain_from_hauling(day, sites, item), 0))
  if day.truck.has_room_for(pile) and losses <= clearing_bonus + day.town.let_down { return pile }

  // It's worth hauling things at a loss to work toward a pile's end, if that saves a let-down.
  is_finishing = losses < day.town.let_down and has_time_to_finish(day, pile)
  var taken = List<Item>(), space = day.truck.free_space(), weight = day.truck.free_weight()
  for item in pile.sorted_by(
    item => -100 * gain_from_hauling(day, sites, item) / item.thing.volume
  ) {
    if item.thing.volume > space or item.thing.weight > weight { continue }
    is_needed = is_finishing and sites.any(site => day.town.accepts(site, item.thing.kind))
    if not is_needed and gain_from_hauling(day, sites, item) <= 0 { continue }
    taken.push(item)
    space -= item.thing.volume
    weight -= item.thing.weight
  }

  taken
}

fn has_time_to_finish(day: Day, pile: [Item]) -> Bool {
  leaves = day.town.deadline(day.place) else panic("a pile is at a job")
  returns = max(
    (volume_of(pile) - day.truck.free_space()).ceil_div(day.truck.limits.space),
    (weight_of(pile) - day.truck.free_weight()).ceil_div(day.truck.limits.weight),
  )

  day.clock + returns * minutes_a_round_trip < leaves
}

// `gain` is how much better it is to hand these items over than to keep them, after the time to dig
// them out.
pub data Drop { ids: List<Int>, gain: Int }

// The ids to tick, from the tailgate. A drop's gain counts on its room being filled again. Once no
// customer is left to do that, a drop that's a loss is cut back to the depth that saves the most.
pub fn plan_drop(day: Day, site: Site) -> List<Int> {
  claim if day.place == :site(site) and may_unload(day, result) and not has_customer_left(day) {
    cost_to_hand_over(day, site, result)
      <= cost_to_keep(day.truck.items.filter(item => result.has(item.id)))
  }

  ids = timed_drop(day, site).ids
  if has_customer_left(day) or saving_from(day, site, ids) >= 0 { return ids }

  var best = List<Int>(), most = 0
  for count in 1..ids.size {
    invariant most >= 0 and most == saving_from(day, site, best)

    saving = saving_from(day, site, ids[..count])
    if saving > most { (best, most) = (ids[..count], saving) }
  }

  best
}

fn has_customer_left(day: Day) -> Bool {
  claim result == any job: JobIndex { is_open(day, :job(job)) }

  any job in 0..day.town.bookings.size { day.obstacle_to(:job(job)) is none }
}

// How much better it is to hand these items over than to keep them overnight.
fn saving_from(day: Day, site: Site, ids: [Int]) -> Int {
  claim if day.place == :site(site) and may_unload(day, ids) {
    result
      == cost_to_keep(day.truck.items.filter(item => ids.has(item.id)))
        - cost_to_hand_over(day, site, ids)
  }

  dig = day.truck.dig_for(ids)
  books = Deed.unload(site, dig).books(day.town)

  // Each part agrees with the rulebook. The fees and the resale do if the site takes every item.
  prove dig.wanted.sum(overnight_cost) == cost_to_keep(dig.wanted)
  prove books.handling == wait_at(day.town, site, dig.wanted) + carrying_time(dig.wanted)
  prove if day.place == :site(site) and may_unload(day, ids) {
    every item in dig.wanted { is_taken(day.town, site, item.thing.kind) }
  }

  books.profit() + dig.wanted.sum(overnight_cost)
}

fn timed_drop(day: Day, site: Site) -> Drop {
  var allowed = least_work_minutes
  loop {
    drop = best_drop(day, site, allowed)
    needed = day.town.gate(site).terms.queue + day.truck.dig_for(drop.ids).minutes()
    if needed <= allowed { return drop }
    allowed = needed
  }
}

// Works in from the tailgate, and stops at the depth where the gain is greatest.
fn best_drop(day: Day, site: Site, work_minutes: Int) -> Drop {
  elsewhere = outlets(day, work_minutes, here: site)
  var best = Drop { ids: [], gain: 0 }, so_far = Drop { ids: [], gain: 0 }
  for item in reverse day.truck.items {
    shifting = 2 * item.thing.minutes * dollars_a_minute
    if gain_from_dropping(day, site, item, elsewhere) is some(gain) and gain > -shifting {
      so_far.ids.push(item.id)
      so_far.gain += gain
      if so_far.gain > best.gain { best = so_far }
    } else {
      so_far.gain -= shifting
    }
  }

  if pays_surcharge(day, site, best) { best } else { Drop { ids: [], gain: 0 } }
}

// A drop's gain allows for its room at a flat rate, which isn't close enough to justify a high fee.
fn pays_surcharge(day: Day, site: Site, drop: Drop) -> Bool {
  surcharge = surcharge_at(day, site)
  if surcharge == 0 { return true }
  volume = volume_of(day.truck.items.filter(item => drop.ids.has(item.id)))
  drop.gain - volume * dollars_a_cubic_foot / 2 + worth_of_room(day, volume) > surcharge
}

// An item that's kept for another site is in the way until then, which the console puts at half of
// what its space could earn.
fn gain_from_dropping(day: Day, site: Site, item: Item, elsewhere: [Site]) -> Int? {
  claim (result is none) == not day.town.accepts(site, item.thing.kind)

  dollars = try day.town.price(site, item.thing)
  dollars - outlook(day, elsewhere, item) + item.thing.volume * dollars_a_cubic_foot / 2
}

// The habits play out hundreds of days for each suggestion, so they make do with the first plan.
pub fn rough_drop(day: Day, site: Site) -> Drop { best_drop(day, site, least_work_minutes) }

pub fn work_roughly(edit day: Day) {
  if day.place is :site(site) {
    day.unload(rough_drop(day, site).ids) catch _ { panic("the console's drop was refused") }
  } else {
    items = in_loading_order(day, worth_taking(day, day.pile_here(), least_work_minutes))
    day.load(ids_of(items)) catch _ { panic("the console's load was refused") }
  }
}
