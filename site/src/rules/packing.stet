// What's worth loading at a job, or handing over at a site, if the work there takes a given time.
// That time matters because the console only counts on a site that it could reach afterward.
// picks.stet decides how long to allow.
import ./books { clearing_bonus, dollars_a_cubic_foot, dollars_a_minute }
import ./day { Day }
import ./junk { Item, volume_of, weight_of }
import ./outlets { outlets, outlook, surcharge_at, worth_of_room }
import ./sites { Site }

// A rough time to fill the truck, empty it and come back.
const minutes_a_round_trip = 60

fn gain_from_hauling(day: Day, sites: [Site], item: Item) -> Int {
  item.thing.volume * dollars_a_cubic_foot
    + outlook(day, sites, item)
    - 2 * item.thing.minutes * dollars_a_minute
}

// Whatever is bound for the site that closes first goes on last, so that it's at the tailgate, and
// what no site takes goes on first.
pub fn in_loading_order(day: Day, items: [Item]) -> List<Item> {
  items.sorted_by(item => {
    site = day.town.best_site(item.thing) else return -24 * 60
    -day.town.gate(site).closes
  })
}

pub fn load_allowing(day: Day, work_minutes: Int) -> List<Item> {
  (pile, sites) = (day.pile_here(), outlets(day, work_minutes))
  losses = pile.sum(item => max(-gain_from_hauling(day, sites, item), 0))
  if day.truck.has_room_for(pile) and losses <= clearing_bonus + day.town.let_down { return pile }

  // It's worth hauling things at a loss to work toward a pile's end, if that saves a let-down.
  is_finishing = losses < day.town.let_down and has_time_to_finish(day, pile)
  var taken = List<Item>(), space = day.truck.free_space(), weight = day.truck.free_weight()
  for item in pile.sorted_by(
    item => -100 * gain_from_hauling(day, sites, item) / item.thing.volume
  ) {
    if item.thing.volume > space or item.thing.weight > weight { continue }
    is_needed = is_finishing and sites.any(site => day.town.accepts(site, item.thing.kind))
    if not is_needed and gain_from_hauling(day, sites, item) <= 0 { continue }
    taken.push(item)
    space -= item.thing.volume
    weight -= item.thing.weight
  }

  taken
}

fn has_time_to_finish(day: Day, pile: [Item]) -> Bool {
  leaves = day.town.deadline(day.place) else panic("a pile is at a job")
  returns = max(
    (volume_of(pile) - day.truck.free_space()).ceil_div(day.truck.limits.space),
    (weight_of(pile) - day.truck.free_weight()).ceil_div(day.truck.limits.weight),
  )

  day.clock + returns * minutes_a_round_trip < leaves
}

// `gain` is how much better it is to hand these items over than to keep them, after the time to dig
// them out.
pub data Drop { ids: List<Int>, gain: Int }

// Works in from the tailgate, and stops at the depth where the gain is greatest.
pub fn drop_allowing(day: Day, site: Site, work_minutes: Int) -> Drop {
  elsewhere = outlets(day, work_minutes, here: site)
  var best = Drop { ids: [], gain: 0 }, so_far = Drop { ids: [], gain: 0 }
  for item in reverse day.truck.items {
    shifting = 2 * item.thing.minutes * dollars_a_minute
    if gain_from_dropping(day, site, item, elsewhere) is some(gain) and gain > -shifting {
      so_far.ids.push(item.id)
      so_far.gain += gain
      if so_far.gain > best.gain { best = so_far }
    } else {
      so_far.gain -= shifting
    }
  }

  if pays_surcharge(day, site, best) { best } else { Drop { ids: [], gain: 0 } }
}

// A drop's gain allows for its room at a flat rate, which isn't close enough to justify a high fee.
fn pays_surcharge(day: Day, site: Site, drop: Drop) -> Bool {
  surcharge = surcharge_at(day, site)
  if surcharge == 0 { return true }
  volume = volume_of(day.truck.items.filter(item => drop.ids.has(item.id)))
  drop.gain - volume * dollars_a_cubic_foot / 2 + worth_of_room(day, volume) > surcharge
}

// An item that's kept for another site is in the way until then, which the console puts at half of
// what its space could earn.
fn gain_from_dropping(day: Day, site: Site, item: Item, elsewhere: [Site]) -> Int? {
  claim (result is none) == not day.town.accepts(site, item.thing.kind)

  dollars = try day.town.price(site, item.thing)
  dollars - outlook(day, elsewhere, item) + item.thing.volume * dollars_a_cubic_foot / 2
}
