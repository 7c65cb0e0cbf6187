// The rules of a day, in README.md's terms, for claims to refer to. None of this is built into the
// page. It's kept apart from the code that it judges, and has its own figures, so that one slip
// can't change both.
import ./day { Day, Piles }
import ./junk { Item }
import ./sites { Site, accepts }
import ./town { Corner, Gate, Place, Town, job_count }

// Where the truck may go

pub spec fn gate_of(town: Town, site: Site) -> Gate {
  match site {
    :dump => town.dump
    :scrapyard => town.scrapyard
    :charity => town.charity
  }
}

spec fn corner_at(town: Town, place: Place) -> Corner {
  match place {
    :yard => town.yard
    :site(site) => gate_of(town, site).corner
    :job(job) => town.bookings[job].corner
  }
}

// A drive takes 2 minutes a block, and 3 to park.
pub spec fn drive_time(town: Town, from: Place, to: Place) -> Int {
  (a, b) = (corner_at(town, from), corner_at(town, to))
  if from == to { 0 } else { 3 + 2 * ((a.x - b.x).abs() + (a.y - b.y).abs()) }
}

// The yard is always open. Any other stop has to be elsewhere, be reached in time, and have work.
pub spec fn is_open(day: Day, place: Place) -> Bool {
  arrival = day.clock + drive_time(day.town, day.place, place)
  match place {
    :yard => true
    :job(job) => place != day.place
      and arrival < day.town.bookings[job].leaves
      and (if day.seen[job] is some(pile) { pile.left.size > 0 } else { true })
    :site(site) => place != day.place
      and arrival < gate_of(day.town, site).closes
      and any item in day.truck.items { accepts(site, item.thing.kind) }
  }
}

// Measuring and digging

pub spec fn total_volume(items: [Item]) -> Int { items.sum(item => item.thing.volume) }

pub spec fn total_weight(items: [Item]) -> Int { items.sum(item => item.thing.weight) }

pub spec fn carrying_time(items: [Item]) -> Int { items.sum(item => item.thing.minutes) }

pub spec fn is_within_limits(items: [Item]) -> Bool {
  total_volume(items) <= 400 and total_weight(items) <= 2600
}

// The items that stay aboard, but are between the deepest wanted one and the tailgate.
pub spec fn blocking(items: [Item], ids: [Int]) -> [Item] {
  deepest = items.find_where(item => ids.has(item.id)) else items.size
  items[deepest..].filter(item => not ids.has(item.id))
}

// Each of them is carried off, and then back on.
pub spec fn shifting_time(items: [Item], ids: [Int]) -> Int {
  2 * carrying_time(blocking(items, ids))
}

// The moves that have to be accepted

pub spec fn may_drive(day: Day, to: Place) -> Bool { day.phase == :choosing and is_open(day, to) }

pub spec fn are_all_in(pile: [Item], ids: [Int]) -> Bool {
  every at, id in ids {
    not ids[..at].has(id) and any item in pile { item.id == id }
  }
}

pub spec fn items_named(pile: [Item], ids: [Int]) -> [Item] {
  ids.filter_map(id => pile.first_where(item => item.id == id))
}

// Any of the pile's items may go on, in any order, if they fit.
pub spec fn may_load(day: Day, ids: [Int]) -> Bool {
  day.phase == :working
    and day.place is :job(job)
    and day.seen[job] is some(pile)
    and are_all_in(pile.left, ids)
    and is_within_limits(day.truck.items + items_named(pile.left, ids))
}

// Any items may come off, however deep they are, if the site takes them all.
pub spec fn may_unload(day: Day, ids: [Int]) -> Bool {
  day.phase == :working and day.place is :site(site) and every item in day.truck.items {
    if ids.has(item.id) { accepts(site, item.thing.kind) }
  }
}

// What each move does

// A drive moves nothing on or off. It reveals the pile at a job, the first time that it gets there.
pub spec fn is_drive(before: Day, to: Place, piles: Piles, after: Day) -> Bool {
  may_drive(before, to)
    and after.town == before.town
    and after.place == to
    and after.phase == (if to == :yard { :over } else { :working })
    and after.clock == before.clock + drive_time(before.town, before.place, to)
    and after.truck.items == before.truck.items
    and every job in 0..job_count {
      if to == :job(job) and before.seen[job] is none {
        after.seen[job] is some(pile)
          and pile.left == piles[job]
          and pile.volume == total_volume(piles[job])
      } else {
        after.seen[job] == before.seen[job]
      }
    }
}

// The named items leave the pile, and go on behind the old load in the order given.
pub spec fn is_load(before: Day, ids: [Int], after: Day) -> Bool {
  :job(job) = before.place else return false
  (some(pile), some(rest)) = (before.seen[job], after.seen[job]) else return false
  if after.truck.items.size != before.truck.items.size + ids.size { return false }
  taken = after.truck.items[before.truck.items.size..]
  is_work(before, after)
    and after.truck.items == before.truck.items + taken
    and (every at, id in ids { taken[at].id == id })
    and is_permutation(taken + rest.left, pile.left)
    and rest.volume == pile.volume
    and (every other in 0..job_count { other == job or after.seen[other] == before.seen[other] })
    and after.clock == before.clock + carrying_time(taken)
}

// The named items come off, and the rest keep their order. It takes the wait in line, a carry for
// each of those items, and the time to shift what's in their way.
pub spec fn is_unload(before: Day, ids: [Int], after: Day) -> Bool {
  :site(site) = before.place else return false
  delivered = before.truck.items.filter(item => ids.has(item.id))
  wait = if delivered.size == 0 { 0 } else if site == :dump { 10 } else { 5 }
  is_work(before, after)
    and may_unload(before, ids)
    and after.truck.items == before.truck.items.filter(item => not ids.has(item.id))
    and after.seen == before.seen
    and after.clock
      == before.clock + wait + carrying_time(delivered) + shifting_time(before.truck.items, ids)
}

// There's one load or unload at each visit.
spec fn is_work(before: Day, after: Day) -> Bool {
  before.phase == :working
    and after.phase == :choosing
    and after.town == before.town
    and after.place == before.place
}
