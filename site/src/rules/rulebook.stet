// The rules of a day, in README.md's terms, for claims to refer to. None of this is built into the
// page. It's kept apart from the code that it judges, and has its own figures, so that one slip
// can't change both.
import ./books { Books }
import ./day { Day, Move, Piles }
import ./junk { Item, Kind, Thing }
import ./scenario { Scenario }
import ./sites { Site }
import ./town { Corner, Gate, Place, Town, most_jobs }
import ./truck { Limits }

// Where the truck may go

pub spec fn gate_of(town: Town, site: Site) -> Gate {
  match site {
    :dump => town.dump
    :scrapyard => town.scrapyard
    :charity => town.charity
  }
}

pub spec fn is_taken(town: Town, site: Site, kind: Kind) -> Bool {
  gate_of(town, site).terms.takes.has(kind)
}

spec fn corner_at(town: Town, place: Place) -> Corner {
  match place {
    :yard => town.yard
    :site(site) => gate_of(town, site).corner
    :job(job) => town.bookings[job].corner
  }
}

// A drive takes 2 minutes a block, and 3 to park.
pub spec fn drive_time(town: Town, from: Place, to: Place) -> Int {
  if from == to { return 0 }
  (a, b) = (corner_at(town, from), corner_at(town, to))
  3 + 2 * ((a.x - b.x).abs() + (a.y - b.y).abs())
}

// A truck that's early for a customer waits until their window opens.
pub spec fn waiting_time(day: Day, place: Place) -> Int {
  :job(job) = place else return 0
  opens = day.town.bookings[job].opens else return 0
  arrival = day.clock + drive_time(day.town, day.place, place)
  if arrival < opens { opens - arrival } else { 0 }
}

// The yard is always open. Any other stop has to exist, be elsewhere, be reached in time, and have
// work.
pub spec fn is_open(day: Day, place: Place) -> Bool {
  if place is :job(job) and job >= day.town.bookings.size { return false }
  arrival = day.clock + drive_time(day.town, day.place, place)
  match place {
    :yard => true
    :job(job) => place != day.place
      and arrival < day.town.bookings[job].leaves
      and (if day.seen[job] is some(pile) { pile.left.size > 0 } else { true })
    :site(site) => place != day.place
      and arrival < gate_of(day.town, site).closes
      and any item in day.truck.items { is_taken(day.town, site, item.thing.kind) }
  }
}

// Measuring and digging

pub spec fn total_volume(items: [Item]) -> Int { items.sum(item => item.thing.volume) }

pub spec fn total_weight(items: [Item]) -> Int { items.sum(item => item.thing.weight) }

pub spec fn carrying_time(items: [Item]) -> Int { items.sum(item => item.thing.minutes) }

pub spec fn is_within_limits(items: [Item], limits: Limits) -> Bool {
  total_volume(items) <= limits.space and total_weight(items) <= limits.weight
}

// The items that stay aboard, but are between the deepest wanted one and the tailgate.
pub spec fn blocking(items: [Item], ids: [Int]) -> [Item] {
  deepest = items.find_where(item => ids.has(item.id)) else items.size
  items[deepest..].filter(item => not ids.has(item.id))
}

// Each of them is carried off, and then back on.
pub spec fn shifting_time(items: [Item], ids: [Int]) -> Int {
  2 * carrying_time(blocking(items, ids))
}

// How many items at the cab's end are in the same places before and after a restack.
pub spec fn untouched(before: [Item], after: [Item]) -> Int {
  claim 0 <= result <= min(before.size, after.size)
  claim every at in 0..result { before[at] == after[at] }
  claim result == min(before.size, after.size) or before[result] != after[result]

  shorter = min(before.size, after.size)
  range_list(0, shorter).find_where(at => before[at] != after[at]) else shorter
}

// Every other item that's still aboard has been carried off, and then back on.
pub spec fn restacking_time(before: [Item], after: [Item]) -> Int {
  2 * carrying_time(after[untouched(before, after)..])
}

// Money

// The dump charges 5¢ a pound.
pub spec fn fee_by_weight(thing: Thing) -> Int { thing.weight / 20 }

// Each site charges its fee once for any delivery.
pub spec fn fees_at(town: Town, site: Site, items: [Item]) -> Int {
  if items.size == 0 { return 0 }
  by_weight = if site == :dump { items.sum(item => fee_by_weight(item.thing)) } else { 0 }
  gate_of(town, site).terms.fee + by_weight
}

// The scrapyard pays 20¢ a pound for metal and 10¢ for the rest. The charity shop pays by the item.
pub spec fn resale_at(site: Site, thing: Thing) -> Int {
  match site {
    :dump => 0
    :scrapyard => if thing.kind == :metal { thing.weight / 5 } else { thing.weight / 10 }
    :charity => thing.resale
  }
}

pub spec fn cost_to_keep(items: [Item]) -> Int {
  items.sum(item => item.thing.volume + fee_by_weight(item.thing))
}

// Each customer who was never visited, or who has something left, costs the let-down once.
pub spec fn cost_of_let_downs(day: Day) -> Int {
  range_list(0, day.town.bookings.size).sum(job => {
    if day.seen[job] is some(pile) and pile.left.size == 0 { 0 } else { day.town.let_down }
  })
}

// Only a truck that hands something over waits in a site's line.
pub spec fn time_in_line(town: Town, site: Site, delivered: [Item]) -> Int {
  if delivered.size == 0 { 0 } else { gate_of(town, site).terms.queue }
}

// All that it costs to hand these items over, less what they fetch. Each minute costs $1.
pub spec fn cost_to_hand_over(day: Day, site: Site, ids: [Int]) -> Int {
  delivered = day.truck.items.filter(item => ids.has(item.id))
  fees_at(day.town, site, delivered)
    - delivered.sum(item => resale_at(site, item.thing))
    + time_in_line(day.town, site, delivered)
    + carrying_time(delivered)
    + shifting_time(day.truck.items, ids)
}

// What a move adds to each line of the books. A line that's left out doesn't change.
spec data Entry {
  hauling: Int = 0,
  resale: Int = 0,
  fees: Int = 0,
  overnight: Int = 0,
  let_downs: Int = 0,
  driving: Int = 0,
  waiting: Int = 0,
  handling: Int = 0,
  shifting: Int = 0,
}

spec fn is_entered(before: Books, entry: Entry, after: Books) -> Bool {
  after.hauling == before.hauling + entry.hauling
    and after.resale == before.resale + entry.resale
    and after.fees == before.fees + entry.fees
    and after.overnight == before.overnight + entry.overnight
    and after.let_downs == before.let_downs + entry.let_downs
    and after.driving == before.driving + entry.driving
    and after.waiting == before.waiting + entry.waiting
    and after.handling == before.handling + entry.handling
    and after.shifting == before.shifting + entry.shifting
}

// The moves that have to be accepted

pub spec fn may_drive(day: Day, to: Place) -> Bool { day.phase == :choosing and is_open(day, to) }

pub spec fn are_all_in(pile: [Item], ids: [Int]) -> Bool {
  every at, id in ids {
    not ids[..at].has(id) and any item in pile { item.id == id }
  }
}

pub spec fn items_named(pile: [Item], ids: [Int]) -> [Item] {
  ids.filter_map(id => pile.first_where(item => item.id == id))
}

// Any of the pile's items may go on, in any order, if they fit.
pub spec fn may_load(day: Day, ids: [Int]) -> Bool {
  day.phase == :working
    and day.place is :job(job)
    and day.seen[job] is some(pile)
    and are_all_in(pile.left, ids)
    and is_within_limits(day.truck.items + items_named(pile.left, ids), day.town.limits)
}

// Any items that are aboard may come off, however deep they are, if the site takes them all.
pub spec fn may_unload(day: Day, ids: [Int]) -> Bool {
  day.phase == :working
    and day.place is :site(site)
    and are_all_in(day.truck.items, ids)
    and every item in day.truck.items {
      if ids.has(item.id) { is_taken(day.town, site, item.thing.kind) }
    }
}

// With any unload, the load may be put in any order that names each item aboard once.
pub spec fn may_restack(day: Day, ids: [Int], order: [Int]) -> Bool {
  may_unload(day, ids) and are_all_in(day.truck.items, order) and order.size == day.truck.items.size
}

pub spec fn may_play(day: Day, move: Move) -> Bool {
  match move {
    :drive(to) => may_drive(day, to)
    :load(ids) => may_load(day, ids)
    :unload(ids) => may_unload(day, ids)
    :restack(ids, order) => may_restack(day, ids, order)
  }
}

// What each move does

// All that the log shows as handed over, at any site.
pub spec fn delivered_by(day: Day) -> [Item] {
  day.events.flat_map(event => if event.deed is :unload(_, dig) { dig.wanted } else { [] })
}

// A drive moves nothing on or off. It reveals the pile at a job, the first time that it gets there.
pub spec fn is_drive(before: Day, to: Place, piles: Piles, after: Day) -> Bool {
  if not may_drive(before, to) { return false }
  entry = Entry {
    driving: drive_time(before.town, before.place, to),
    waiting: waiting_time(before, to),
    overnight: if to == :yard { cost_to_keep(before.truck.items) } else { 0 },
    let_downs: if to == :yard { cost_of_let_downs(before) } else { 0 },
  }

  after.town == before.town
    and after.place == to
    and after.phase == (if to == :yard { :over } else { :working })
    and after.clock == before.clock + entry.driving + entry.waiting
    and is_entered(before.books, entry, after.books)
    and after.truck.items == before.truck.items
    and delivered_by(after) == delivered_by(before)
    and every job in 0..most_jobs {
      if to == :job(job) and before.seen[job] is none {
        after.seen[job] is some(pile)
          and pile.left == piles[job]
          and pile.volume == total_volume(piles[job])
      } else {
        after.seen[job] == before.seen[job]
      }
    }
}

// The named items leave the pile, and go on behind the old load in the order given. The customer
// pays $1 a cubic foot, and $75 if that clears the pile.
pub spec fn is_load(before: Day, ids: [Int], after: Day) -> Bool {
  :job(job) = before.place else return false
  (some(pile), some(rest)) = (before.seen[job], after.seen[job]) else return false
  if after.truck.items.size != before.truck.items.size + ids.size { return false }
  taken = after.truck.items[before.truck.items.size..]
  entry = Entry {
    hauling: total_volume(taken) + if rest.left.size == 0 { 75 } else { 0 },
    handling: carrying_time(taken),
  }

  is_work(before, after)
    and after.truck.items == before.truck.items + taken
    and delivered_by(after) == delivered_by(before)
    and (every at, id in ids { taken[at].id == id })
    and is_permutation(taken + rest.left, pile.left)
    and rest.volume == pile.volume
    and (every other in 0..most_jobs { other == job or after.seen[other] == before.seen[other] })
    and after.clock == before.clock + entry.handling
    and is_entered(before.books, entry, after.books)
}

// The named items come off, and the rest keep their order. What's in their way is shifted.
pub spec fn is_unload(before: Day, ids: [Int], after: Day) -> Bool {
  after.truck.items == before.truck.items.filter(item => not ids.has(item.id))
    and is_delivery(before, ids, shifting_time(before.truck.items, ids), after)
}

// The named items come off, and just the rest stay aboard, in the order given.
pub spec fn is_restack(before: Day, ids: [Int], order: [Int], after: Day) -> Bool {
  is_permutation(after.truck.items, before.truck.items.filter(item => not ids.has(item.id)))
    and after.truck.items.map(item => item.id) == order.filter(id => not ids.has(id))
    and is_delivery(before, ids, restacking_time(before.truck.items, after.truck.items), after)
}

// Handing items over takes the wait in line, a carry for each of them, and the shifting.
pub spec fn is_delivery(before: Day, ids: [Int], shifting: Int, after: Day) -> Bool {
  :site(site) = before.place else return false
  delivered = before.truck.items.filter(item => ids.has(item.id))
  entry = Entry {
    resale: delivered.sum(item => resale_at(site, item.thing)),
    fees: fees_at(before.town, site, delivered),
    handling: time_in_line(before.town, site, delivered) + carrying_time(delivered),
    shifting,
  }

  is_work(before, after)
    and may_unload(before, ids)
    and delivered_by(after) == delivered_by(before) + delivered
    and after.seen == before.seen
    and after.clock == before.clock + entry.handling + entry.shifting
    and is_entered(before.books, entry, after.books)
}

// There's one load or unload at each visit.
spec fn is_work(before: Day, after: Day) -> Bool {
  before.phase == :working
    and after.phase == :choosing
    and after.town == before.town
    and after.place == before.place
}

pub spec fn is_move(before: Day, move: Move, piles: Piles, after: Day) -> Bool {
  match move {
    :drive(to) => is_drive(before, to, piles, after)
    :load(ids) => is_load(before, ids, after)
    :unload(ids) => is_unload(before, ids, after)
    :restack(ids, order) => is_restack(before, ids, order, after)
  }
}

// A numbered day

spec fn has_terms(gate: Gate, queue: Int, fee: Int, takes: [Kind]) -> Bool {
  gate.terms.queue == queue and gate.terms.fee == fee and gate.terms.takes == takes
}

pub spec fn has_numbered_figures(town: Town) -> Bool {
  (town.limits.space, town.limits.weight, town.start, town.let_down) == (400, 2600, 8 * 60, 0)
    and has_terms(town.dump, 10, 20, [:trash, :metal, :furniture])
    and has_terms(town.scrapyard, 5, 0, [:metal, :appliance, :electronics])
    and has_terms(town.charity, 5, 0, [:furniture, :electronics])
    and town.bookings.size == 7
    and every booking in town.bookings { booking.opens is none }
}

// A whole game

// The truck sets out from the yard at the start, empty, with no pile seen and nothing in the books.
pub spec fn is_start(town: Town, day: Day) -> Bool {
  day.town == town
    and (day.clock, day.place, day.phase) == (town.start, :yard, :choosing)
    and day.truck.items.size == 0
    and (every pile in day.seen { pile is none })
    and day.books == Books {}
    and day.events.size == 0
}

// Whether these moves lead from the start to `day`, with each of them keeping the rules above.
pub spec fn leads_to(scenario: Scenario, moves: [Move], day: Day) -> Bool {
  last = moves.last() else return is_start(scenario.town, day)
  any before: Day {
    leads_to(scenario, moves[..moves.size - 1], before)
      and is_move(before, last, scenario.piles, day)
  }
}
