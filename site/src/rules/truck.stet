// The truck's box. Things go on at the tailgate and come off at the tailgate.
import ./junk { Item, minutes_to_carry, volume_of, weight_of }
import ./rulebook { blocking, is_within_limits, restacking_time, shifting_time, untouched }
import ./sites { Terms }

pub type Space = Int where 100 <= it <= 1000
pub type Payload = Int where 500 <= it <= 10_000

// The most that a truck can hold.
pub data Limits { space: Space, weight: Payload }

pub const usual_limits = Limits { space: 400, weight: 2600 }

pub type Refusal = too_big | too_heavy | not_accepted

// The items are in order from the cab to the tailgate. No other file can change them.
pub type Truck { pub readonly limits: Limits, pub readonly items: List<Item> }
  claim volume_of(@items) <= @limits.space
  claim weight_of(@items) <= @limits.weight

// The same holds by the rulebook's own measures.
pub proof fn is_never_overloaded(truck: Truck) { claim is_within_limits(truck.items, truck.limits) }

pub fn Truck.new(limits: Limits) -> Truck { Truck { limits, items: [] } }

pub fn Truck.free_space(self) -> Int { @limits.space - volume_of(@items) }

pub fn Truck.free_weight(self) -> Int { @limits.weight - weight_of(@items) }

pub fn Truck.has_room_for(self, items: [Item]) -> Bool {
  volume_of(items) <= @free_space() and weight_of(items) <= @free_weight()
}

pub fn Truck.has_something_for(self, terms: Terms) -> Bool {
  @items.any(item => terms.accepts(item.thing.kind))
}

// The first of the items goes in deepest.
pub fn Truck.load(edit self, items: [Item]) {
  spec volume = volume_of(old @items) + volume_of(items)
  spec weight = weight_of(old @items) + weight_of(items)
  claim succeeds == (volume <= @limits.space and weight <= @limits.weight)
  claim if fails { identical(self, old self) } else { @items == old @items + items }
  claim @limits == old @limits

  if volume_of(items) > @free_space() { fail Refusal.too_big }
  if weight_of(items) > @free_weight() { fail Refusal.too_heavy }
  @items.extend(items)
}

// What it takes to get some items off. Those `wanted` stay off. Those `shifted` go back on, having
// come off for a restack or for being in the way. `is_restacked` is whether their order changes.
pub data Dig { wanted: List<Item>, shifted: List<Item>, is_restacked: Bool = false }

// Whatever is shifted is carried twice, since it has to go back on.
pub fn Dig.shifting_minutes(self) -> Int { 2 * minutes_to_carry(@shifted) }

pub fn Dig.minutes(self) -> Int { minutes_to_carry(@wanted) + @shifting_minutes() }

fn Dig.is_accepted_on(self, terms: Terms) -> Bool {
  @wanted.all(item => terms.accepts(item.thing.kind))
}

// The time to clear a run of items. Each comes off, and those that aren't wanted go back on.
pub spec fn minutes_to_clear(items: [Item], ids: [Int]) -> Int {
  items.sum(item => if ids.has(item.id) { item.thing.minutes } else { 2 * item.thing.minutes })
}

// Whether `minutes` is the time to clear everything from the deepest wanted item to the tailgate.
pub spec fn is_time_to_dig(minutes: Int, items: [Item], ids: [Int]) -> Bool {
  deepest = items.find_where(item => ids.has(item.id)) else items.size
  minutes == minutes_to_clear(items[deepest..], ids)
}

// What it takes to get some items off, and leave the others in their order. So just what's in the
// way is shifted. That's a case of dig_to_restack, done in one pass for the sake of the forecasts.
pub fn Truck.dig_to_unload(self, ids: [Int]) -> Dig {
  claim result.wanted == @items.filter(item => ids.has(item.id))
  claim result.shifted == blocking(@items, ids) and not result.is_restacked
  claim result.shifting_minutes() == shifting_time(@items, ids)
  claim is_time_to_dig(result.minutes(), @items, ids)

  // No wanted item is ever reached for less than the time to move all that's behind it.
  claim every position, item in @items {
    if ids.has(item.id) {
      result.minutes() >= minutes_to_clear(@items[position..], ids)
    }
  }

  var dig = Dig { wanted: [], shifted: [] }
  for at, item in @items {
    invariant dig.wanted == @items[..at].filter(other => ids.has(other.id))
    invariant dig.shifted == blocking(@items[..at], ids)
    invariant is_time_to_dig(dig.minutes(), @items[..at], ids)
    invariant every position in 0..at {
      if ids.has(@items[position].id) {
        dig.minutes() >= minutes_to_clear(@items[position..at], ids)
      }
    }

    if ids.has(item.id) {
      dig.wanted.push(item)
    } else if not dig.wanted.is_empty() {
      dig.shifted.push(item)
    }
  }

  dig
}

// Hands over the items that have these ids. The rest keep their order.
pub fn Truck.unload(edit self, terms: Terms, ids: [Int]) -> Dig {
  claim succeeds == every item in old @items {
    if ids.has(item.id) { terms.accepts(item.thing.kind) }
  }

  claim if fails {
    identical(self, old self)
  } else {
    result == (old self).dig_to_unload(ids)
      and @items == (old @items).filter(item => not ids.has(item.id))
  }

  claim @limits == old @limits

  dig = @dig_to_unload(ids)
  if not dig.is_accepted_on(terms) { fail Refusal.not_accepted }
  @items.retain(item => not ids.has(item.id))
  dig
}

// What it takes to get some items off, and leave the others in the order of `left`. Only those at
// the cab's end that keep their places are spared a trip off and back on.
pub fn Truck.dig_to_restack(self, ids: [Int], left: [Item]) -> Dig {
  claim result.wanted == @items.filter(item => ids.has(item.id))
  claim result.shifted == left[untouched(@items, left)..]
  claim result.shifting_minutes() == restacking_time(@items, left)
  claim result.is_restacked == (left != @items.filter(item => not ids.has(item.id)))

  var spared = 0
  while spared < left.size and @items.get(spared) == left[spared] {
    invariant 0 <= spared <= untouched(@items, left)

    spared += 1
  }

  Dig {
    wanted: @items.filter(item => ids.has(item.id)),
    shifted: left[spared..],
    is_restacked: left != @items.filter(item => not ids.has(item.id)),
  }
}

// Leaving the rest in their order takes just what a plain unload does.
pub proof fn leaving_the_order_alone_adds_nothing(truck: Truck, ids: [Int], left: [Item]) {
  require left == truck.items.filter(item => not ids.has(item.id))
  claim truck.dig_to_restack(ids, left) == truck.dig_to_unload(ids)

  items = truck.items
  deepest = items.find_where(item => ids.has(item.id)) else items.size

  // Nothing deeper than the deepest wanted item changes place.
  prove items[..deepest].filter(item => not ids.has(item.id)) == items[..deepest]
}

// Hands over the items that have these ids, and leaves the rest in the order that they have in
// `arranged`, which is the whole load.
pub fn Truck.restack(edit self, terms: Terms, ids: [Int], arranged: [Item]) -> Dig {
  proved require is_permutation(arranged, @items)
  claim succeeds == every item in old @items {
    if ids.has(item.id) { terms.accepts(item.thing.kind) }
  }

  claim if fails {
    identical(self, old self)
  } else {
    result == (old self).dig_to_restack(ids, @items)
      and @items == arranged.filter(item => not ids.has(item.id))
      and is_permutation(@items, (old @items).filter(item => not ids.has(item.id)))
  }

  claim @limits == old @limits

  // No item goes or changes place for less than the time to move it and all that's behind it.
  claim every position, item in old @items {
    if succeeds and @items.get(position) != item {
      result.minutes() >= minutes_to_clear((old @items)[position..], ids)
    }
  }

  left = arranged.filter(item => not ids.has(item.id))
  dig = @dig_to_restack(ids, left)
  if not dig.is_accepted_on(terms) { fail Refusal.not_accepted }
  proof restacking_clears_all_behind(@items, ids, left)
  proof what_is_left_still_fits(@items, ids, left)
  @items = left
  dig
}

proof fn what_is_left_still_fits(items: [Item], ids: [Int], left: [Item]) {
  require is_permutation(left, items.filter(item => not ids.has(item.id)))
  claim volume_of(left) <= volume_of(items) and weight_of(left) <= weight_of(items)
}

proof fn restacking_clears_all_behind(items: [Item], ids: [Int], left: [Item]) {
  require is_permutation(left, items.filter(item => not ids.has(item.id)))
  claim every position, item in items {
    if left.get(position) != item {
      minutes_to_carry(items.filter(other => ids.has(other.id))) + restacking_time(items, left)
        >= minutes_to_clear(items[position..], ids)
    }
  }

  // Take what's untouched from the time to clear the whole load, and the rest is the restack's.
  depth = untouched(items, left)
  prove items[..depth] == left[..depth]
  permutation_all(left, items.filter(item => not ids.has(item.id)), item => not ids.has(item.id))
  permutation_sum(left, items.filter(item => not ids.has(item.id)), item => item.thing.minutes)
  prove minutes_to_clear(items, ids)
    == minutes_to_carry(items.filter(other => ids.has(other.id))) + 2 * minutes_to_carry(left)
  prove minutes_to_clear(items[..depth], ids) == 2 * minutes_to_carry(left[..depth])
  prove minutes_to_clear(items[depth..], ids)
    == minutes_to_carry(items.filter(other => ids.has(other.id))) + restacking_time(items, left)
}
