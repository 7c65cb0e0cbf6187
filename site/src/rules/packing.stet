// What the console would load at a job, and hand over at a site.
import ./books { clearing_bonus, dollars_a_cubic_foot, dollars_a_minute, overnight_cost }
import ./day { Day }
import ./junk { Item, ids_of }
import ./sites { Site, accepts, best_site, price }

// The console only counts on a site that it could reach with this many minutes to spare.
const spare_minutes = 25

// The most that an item can still be expected to fetch, at any site but `except`.
fn outlook(day: Day, item: Item, except: Site? = none) -> Int {
  offer = day.best_offer(item.thing, spare_minutes: spare_minutes, except: except)
  offer?.dollars else -overnight_cost(item)
}

fn gain_from_hauling(day: Day, item: Item) -> Int {
  item.thing.volume * dollars_a_cubic_foot
    + outlook(day, item)
    - 2 * item.thing.minutes * dollars_a_minute
}

// The ids to load, from the first on to the last. Whatever is bound for the site that closes first
// goes on last, so that it's at the tailgate.
pub fn plan_load(day: Day) -> List<Int> {
  ids_of(in_loading_order(day, worth_taking(day, day.pile_here())))
}

pub fn in_loading_order(day: Day, items: [Item]) -> List<Item> {
  items.sorted_by(item => -day.town.gate(best_site(item.thing.kind)).closes)
}

fn worth_taking(day: Day, pile: [Item]) -> List<Item> {
  losses = pile.sum(item => max(-gain_from_hauling(day, item), 0))
  if day.truck.has_room_for(pile) and losses <= clearing_bonus { return pile }

  var taken = List<Item>()
  for item in pile.sorted_by(item => -100 * gain_from_hauling(day, item) / item.thing.volume) {
    if gain_from_hauling(day, item) <= 0 { continue }
    taken.push(item)
    if not day.truck.has_room_for(taken) { _ = taken.pop() }
  }

  taken
}

// `gain` is how much better it is to hand these items over than to keep them, after the time to dig
// them out.
pub data Drop { ids: List<Int>, gain: Int }

// Works in from the tailgate, and stops at the depth where the gain is greatest.
pub fn plan_drop(day: Day, site: Site) -> Drop {
  var best = Drop { ids: [], gain: 0 }, so_far = Drop { ids: [], gain: 0 }
  for item in reverse day.truck.items {
    shifting = 2 * item.thing.minutes * dollars_a_minute
    if gain_from_dropping(day, site, item) is some(gain) and gain > -shifting {
      so_far.ids.push(item.id)
      so_far.gain += gain
      if so_far.gain > best.gain { best = so_far }
    } else {
      so_far.gain -= shifting
    }
  }

  best
}

// An item that's kept for another site is in the way until then, which the console puts at half of
// what its space could earn.
fn gain_from_dropping(day: Day, site: Site, item: Item) -> Int? {
  claim (result is none) == not accepts(site, item.thing.kind)

  dollars = try price(site, item.thing)
  dollars - outlook(day, item, except: site) + item.thing.volume * dollars_a_cubic_foot / 2
}

// Does the work at the stop as the console would.
pub fn work_as_planned(edit day: Day) {
  match day.place {
    :job(_) => day.load(plan_load(day)) catch _ { panic("the console's load was refused") }
    :site(site) => day.unload(plan_drop(day, site).ids) catch _ {
      panic("the console's drop was refused")
    }
    :yard => {}
  }
}
