// What's worth loading at a job, or handing over at a site, if the work there takes a given time.
// That time matters because the console only counts on a site that it could reach afterward.
// picks.stet decides how long to allow.
import ./books { clearing_bonus, dollars_a_cubic_foot, dollars_a_minute }
import ./day { Day }
import ./junk { Item, volume_of, weight_of }
import ./outlets { flat_worth_of_room, outlets, outlook, surcharge_at, worth_of_room }
import ./sites { Site }

// A rough time to fill the truck, empty it and come back.
const minutes_a_round_trip = 60

fn gain_from_hauling(day: Day, sites: [Site], item: Item) -> Int {
  item.thing.volume * dollars_a_cubic_foot
    + outlook(day, sites, item)
    - 2 * item.thing.minutes * dollars_a_minute
}

// Whatever is bound for the site that closes first goes on last, so that it's at the tailgate, and
// what no site takes goes on first.
pub fn in_loading_order(day: Day, items: [Item]) -> List<Item> {
  items.sorted_by(item => {
    site = day.town.best_site(item.thing) else return -24 * 60
    -day.town.gate(site).closes
  })
}

pub fn load_allowing(day: Day, work_minutes: Int) -> List<Item> {
  (pile, sites) = (day.pile_here(), outlets(day, work_minutes))
  losses = pile.sum(item => max(-gain_from_hauling(day, sites, item), 0))
  if day.truck.has_room_for(pile) and losses <= clearing_bonus + day.town.let_down { return pile }

  // It's worth hauling things at a loss to work toward a pile's end, if that saves a let-down.
  is_finishing = losses < day.town.let_down and has_time_to_finish(day, pile)
  var taken = List<Item>(), space = day.truck.free_space(), weight = day.truck.free_weight()
  for item in pile.sorted_by(
    item => -100 * gain_from_hauling(day, sites, item) / item.thing.volume
  ) {
    if item.thing.volume > space or item.thing.weight > weight { continue }
    is_needed = is_finishing and sites.any(site => day.town.accepts(site, item.thing.kind))
    if not is_needed and gain_from_hauling(day, sites, item) <= 0 { continue }
    taken.push(item)
    space -= item.thing.volume
    weight -= item.thing.weight
  }

  taken
}

fn has_time_to_finish(day: Day, pile: [Item]) -> Bool {
  leaves = day.town.deadline(day.place) else panic("a pile is at a job")
  returns = max(
    (volume_of(pile) - day.truck.free_space()).ceil_div(day.truck.limits.space),
    (weight_of(pile) - day.truck.free_weight()).ceil_div(day.truck.limits.weight),
  )

  day.clock + returns * minutes_a_round_trip < leaves
}

// `saving` is how much better it is in money to hand these items over than to keep them, after the
// time to shift what's in their way. `room` is what their space could earn, at the flat rate.
pub data Drop { ids: List<Int> = [], saving: Int = 0, room: Int = 0 }

pub fn Drop.gain(self) -> Int { @saving + @room }

// Works in from the tailgate, and stops at the depth where the gain is greatest.
pub fn drop_allowing(day: Day, site: Site, work_minutes: Int) -> Drop {
  elsewhere = outlets(day, work_minutes, here: site)
  var best = Drop {}, best_count = 0, saving = 0, room = 0
  for item in reverse day.truck.items {
    shifting = 2 * item.thing.minutes * dollars_a_minute
    if saving_on(day, site, item, elsewhere) is some(dollars)
        and dollars + flat_worth_of_room(item.thing.volume) > -shifting {
      best.ids.push(item.id)
      saving += dollars
      room += flat_worth_of_room(item.thing.volume)
      if saving + room > best.gain() {
        (best.saving, best.room, best_count) = (saving, room, best.ids.size)
      }
    } else {
      saving -= shifting
    }
  }

  best.ids.truncate(best_count)
  if pays_surcharge(day, site, best) { best } else { Drop {} }
}

// How much better an item's price is here than its outlook elsewhere.
fn saving_on(day: Day, site: Site, item: Item, elsewhere: [Site]) -> Int? {
  claim (result is none) == not day.town.accepts(site, item.thing.kind)

  dollars = try day.town.price(site, item.thing)
  dollars - outlook(day, elsewhere, item)
}

// The flat rate isn't close enough to justify a high fee, so this goes by who's waiting for the
// room. A drop's room was rounded down item by item, and what that lost counts against it here too.
fn pays_surcharge(day: Day, site: Site, drop: Drop) -> Bool {
  surcharge = surcharge_at(day, site)
  if surcharge == 0 { return true }
  volume = volume_of(day.truck.items.filter(item => drop.ids.has(item.id)))
  lost_in_rounding = flat_worth_of_room(volume) - drop.room
  drop.saving + worth_of_room(day, volume) - lost_in_rounding > surcharge
}
