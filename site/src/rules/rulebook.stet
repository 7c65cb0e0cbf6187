// The rules of a day, in README.md's terms, for claims to refer to. None of this is built into the
// page. It's kept apart from the code that it judges, and has its own figures, so that one slip
// can't change both.
import ./day { Day }
import ./junk { Item }
import ./sites { Site, accepts }
import ./town { Corner, Gate, Place, Town }

// Where the truck may go

pub spec fn gate_of(town: Town, site: Site) -> Gate {
  match site {
    :dump => town.dump
    :scrapyard => town.scrapyard
    :charity => town.charity
  }
}

spec fn corner_at(town: Town, place: Place) -> Corner {
  match place {
    :yard => town.yard
    :site(site) => gate_of(town, site).corner
    :job(job) => town.bookings[job].corner
  }
}

// A drive takes 2 minutes a block, and 3 to park.
pub spec fn drive_time(town: Town, from: Place, to: Place) -> Int {
  (a, b) = (corner_at(town, from), corner_at(town, to))
  if from == to { 0 } else { 3 + 2 * ((a.x - b.x).abs() + (a.y - b.y).abs()) }
}

// The yard is always open. Any other stop has to be elsewhere, be reached in time, and have work.
pub spec fn is_open(day: Day, place: Place) -> Bool {
  arrival = day.clock + drive_time(day.town, day.place, place)
  match place {
    :yard => true
    :job(job) => place != day.place
      and arrival < day.town.bookings[job].leaves
      and (if day.seen[job] is some(pile) { pile.left.size > 0 } else { true })
    :site(site) => place != day.place
      and arrival < gate_of(day.town, site).closes
      and any item in day.truck.items { accepts(site, item.thing.kind) }
  }
}

// Digging

// The items that stay aboard, but are between the deepest wanted one and the tailgate.
pub spec fn blocking(items: [Item], ids: [Int]) -> [Item] {
  deepest = items.find_where(item => ids.has(item.id)) else items.size
  items[deepest..].filter(item => not ids.has(item.id))
}

pub spec fn carrying_time(items: [Item]) -> Int { items.sum(item => item.thing.minutes) }

// Each of them is carried off, and then back on.
pub spec fn shifting_time(items: [Item], ids: [Int]) -> Int {
  2 * carrying_time(blocking(items, ids))
}
