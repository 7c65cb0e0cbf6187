// A day in progress. It holds only what the partners have seen, so nothing that's given a Day can
// look at a pile before the truck gets there.
import json { Json }
import ./books { Books, Deed }
import ./junk { Item, Thing, volume_of }
import ./rulebook {
  are_all_in, cost_of_let_downs, drive_time, is_drive, is_load, is_move, is_open, is_restack,
  is_taken, is_unload, items_named, may_drive, may_load, may_play, may_restack, may_unload,
  waiting_time,
}
import ./sites { Site }
import ./town { JobIndex, Place, Town, most_jobs }
import ./truck { Truck, is_time_to_dig }

// What's really waiting at each job. Those past the town's last booking are empty.
pub type Piles = [List<Item>; most_jobs]

// Only a drive to a job looks at the piles. Any other move can be made with these in their place,
// which is how the console makes one without being given the real ones.
pub const no_piles: Piles = [[]; most_jobs]

// A pile that has been seen: its whole volume, and the items that are still there.
pub data SeenPile { volume: Int, left: List<Item> }

// The partners choose a stop, work there, and choose again, until they go back to the yard.
pub type Phase = choosing | working | over

// Items are named by their ids. They're loaded in the order given. A restack is an unload of `ids`
// that leaves the rest as they come in `order`, which lists the whole load from the cab.
pub type Move =
  | drive(Place)
  | load(List<Int>)
  | unload(List<Int>)
  | restack(ids: List<Int>, order: List<Int>)

pub Move is Json

pub type Obstacle = not_booked | cleared | already_here | too_late | nothing_to_unload
pub type BadMove = out_of_turn | blocked(Obstacle) | not_in_pile | not_aboard | not_whole_load

// A deed, with the time that it began and the volume that was aboard when it ended.
pub data Event { began: Int, deed: Deed, aboard: Int }

pub type Day {
  pub readonly town: Town,
  pub readonly clock: Int,
  pub readonly place: Place = :yard,
  pub readonly phase: Phase = :choosing,
  pub readonly truck: Truck,
  pub readonly seen: [SeenPile?; most_jobs] = [none; most_jobs],
  pub readonly books: Books = Books {},
  pub readonly events: List<Event> = [],
}
  claim @truck.limits == @town.limits and @town.has(@place)
  // No site has received anything that it refuses, or anything at all after it had closed.
  claim every event in @events {
    if event.deed is :unload(site, dig) {
      event.began < @town.gate(site).closes
        and every item in dig.wanted { is_taken(@town, site, item.thing.kind) }
    }
  }
  claim if @phase == :working and @place is :site(site) { @clock < @town.gate(site).closes }
  // Nothing has been loaded at a job that was reached after its customer had left.
  claim every event in @events {
    if event.deed is :load(job, _, _) {
      job < @town.bookings.size and event.began < @town.bookings[job].leaves
    }
  }
  claim if @phase == :working and @place is :job(job) { @clock < @town.bookings[job].leaves }
  // No work at a job begins before its window has opened.
  claim if @phase == :working and @town.opening(@place) is some(time) { @clock >= time }
  // The partners only work at a site, or at a pile that they can see.
  claim if @phase == :working {
    @place is :site(_) or (@place is :job(job) and @seen[job] is not none)
  }
  // Every minute of the day is in the books.
  claim @clock == @town.start + @books.driving + @books.waiting + @books.handling + @books.shifting

pub fn Day.new(town: Town) -> Day { Day { town, clock: town.start, truck: Truck(town.limits) } }

pub fn Day.arrival_at(self, place: Place) -> Int { @clock + @town.drive_minutes(@place, place) }

// The minutes from getting there until the customer's window opens.
pub fn Day.wait_for_window(self, place: Place) -> Int {
  claim result == waiting_time(self, place)

  opens = @town.opening(place) else return 0
  max(opens - @arrival_at(place), 0)
}

pub fn Day.is_cleared(self, job: JobIndex) -> Bool {
  @seen[job] is some(pile) and pile.left.is_empty()
}

pub fn Day.jobs_cleared(self) -> Int {
  @seen.count(pile => pile is some(seen) and seen.left.is_empty())
}

// What the customers whose piles aren't cleared would cost, if the day ended now.
pub fn Day.let_down_cost(self) -> Int {
  claim result == cost_of_let_downs(self)

  var cost = 0
  for job in 0..@town.bookings.size {
    if not @is_cleared(job) { cost += @town.let_down }
  }

  cost
}

// The items that are waiting where the truck is.
pub fn Day.pile_here(self) -> List<Item> {
  if @place is :job(job) and @seen[job] is some(pile) { pile.left } else { [] }
}

// Why the truck can't go there next, or none if it can. It can always go back to the yard.
pub fn Day.obstacle_to(self, place: Place) -> Obstacle? {
  claim (result is none) == is_open(self, place)

  // The partners are never stranded, and are never told something false about why they can't go.
  claim if place == :yard { result is none }
  claim match result {
    none => true
    some(:not_booked) => place is :job(job) and job >= @town.bookings.size
    some(:cleared) => place is :job(job) and @seen[job] is some(pile) and pile.left.size == 0
    some(:already_here) => place == @place
    some(:too_late) =>
      @town.deadline(place) is some(time) and @clock + drive_time(@town, @place, place) >= time
    some(:nothing_to_unload) => place is :site(site)
      and every item in @truck.items { not is_taken(@town, site, item.thing.kind) }
  }

  if not @town.has(place) { return :not_booked }
  deadline = @town.deadline(place) else return none
  if place is :job(job) and @is_cleared(job) { return :cleared }
  if place == @place { return :already_here }
  if @arrival_at(place) >= deadline { return :too_late }
  if place is :site(site) and not @truck.has_something_for(@town.gate(site).terms) {
    return :nothing_to_unload
  }

  none
}

// Whether the truck would get in, if it set off after `work_minutes` more at this stop.
pub fn Day.can_reach(self, site: Site, work_minutes: Int) -> Bool {
  @arrival_at(:site(site)) + work_minutes < @town.gate(site).closes
}

pub data Offer { site: Site, dollars: Int }

// The best price for a thing, among the sites that the truck could reach if it set off after
// `work_minutes` more at this stop.
pub fn Day.best_offer(self, thing: Thing, work_minutes: Int, except: Site? = none) -> Offer? {
  claim if result is some(offer) {
    @town.price(offer.site, thing) == offer.dollars
      and @clock + work_minutes + drive_time(@town, @place, :site(offer.site))
        < @town.gate(offer.site).closes
  }

  var best: Offer? = none
  for site in Site.all {
    dollars = @town.price(site, thing) else continue
    if site != except
        and @can_reach(site, work_minutes)
        and (best?.dollars else dollars) <= dollars {
      best = Offer { site, dollars }
    }
  }

  best
}

pub fn Day.play(edit self, move: Move, piles: Piles) {
  claim if may_play(old self, move) { succeeds }
  claim if fails { identical(self, old self) } else { is_move(old self, move, piles, self) }

  match move {
    :drive(place) => @drive(place, piles)
    :load(ids) => @load(ids)
    :unload(ids) => @unload(ids)
    :restack(ids, order) => @restack(ids, order)
  }
}

pub fn Day.drive(edit self, to: Place, piles: Piles) {
  claim succeeds == may_drive(old self, to)
  claim if fails { identical(self, old self) } else { is_drive(old self, to, piles, self) }

  if @phase != :choosing { fail BadMove.out_of_turn }
  if @obstacle_to(to) is some(obstacle) { fail BadMove.blocked(obstacle) }
  @record(:drive(to, @town.drive_minutes(@place, to), @wait_for_window(to)))
  if to == :yard { @record(:park(@truck.items, @let_down_cost())) }
  if to is :job(job) and @seen[job] is none {
    @seen[job] = SeenPile { volume: volume_of(piles[job]), left: piles[job] }
  }

  @place = to
  @phase = if to == :yard { :over } else { :working }
}

pub fn Day.load(edit self, ids: [Int]) {
  claim if may_load(old self, ids) { succeeds }
  claim if fails { identical(self, old self) } else { is_load(old self, ids, self) }

  if @phase != :working { fail BadMove.out_of_turn }
  :job(job) = @place else fail BadMove.out_of_turn
  pile = @seen[job] else fail BadMove.out_of_turn
  (taken, left) = pick(pile.left, ids) else fail BadMove.not_in_pile
  @truck.load(taken)
  is_cleared = left.is_empty()
  @seen[job] = SeenPile { volume: pile.volume, left }
  @phase = :choosing
  @record(:load(job, taken, is_cleared))
}

pub fn Day.unload(edit self, ids: [Int]) {
  claim succeeds == may_unload(old self, ids)
  claim if fails { identical(self, old self) } else { is_unload(old self, ids, self) }

  // The clock moves on by the wait in line, and the whole time to dig the items out. This counts
  // that time without the rulebook, so it catches a slip that's in both is_unload and the code.
  claim if succeeds and @place is :site(site) and @truck != old @truck {
    is_time_to_dig(@clock - old @clock - @town.gate(site).terms.queue, old @truck.items, ids)
  }

  site = @site_for_unloading(ids)
  dig = @truck.unload(@town.gate(site).terms, ids)
  @phase = :choosing
  @record(:unload(site, dig))
}

pub fn Day.restack(edit self, ids: [Int], order: [Int]) {
  claim if may_restack(old self, ids, order) { succeeds }
  claim if fails { identical(self, old self) } else { is_restack(old self, ids, order, self) }

  site = @site_for_unloading(ids)
  (arranged, unnamed) = pick(@truck.items, order) else fail BadMove.not_aboard
  if not unnamed.is_empty() { fail BadMove.not_whole_load }
  prove arranged.map(item => item.id) == order
  dig = @truck.restack(@town.gate(site).terms, ids, arranged)
  prove @truck.items.map(item => item.id)
    == arranged.map(item => item.id).filter(id => not ids.has(id))
  @phase = :choosing
  @record(:unload(site, dig))
}

// Fails unless the partners are at work at a site, and each id names another item that's aboard.
fn Day.site_for_unloading(self, ids: [Int]) -> Site {
  claim succeeds == (@phase == :working and @place is :site(_) and are_all_in(@truck.items, ids))
  claim if succeeds { @place == :site(result) }

  if @phase != :working { fail BadMove.out_of_turn }
  :site(site) = @place else fail BadMove.out_of_turn
  for at, id in ids {
    is_aboard = @truck.items.any(item => item.id == id)
    if not is_aboard or ids[..at].has(id) { fail BadMove.not_aboard }
  }

  site
}

fn Day.record(edit self, take deed: Deed) {
  proved require @phase == :choosing
  proved require if deed is :load(job, _, _) {
    job < @town.bookings.size and @clock < @town.bookings[job].leaves
  }

  proved require if deed is :unload(site, dig) {
    @clock < @town.gate(site).closes
      and every item in dig.wanted { is_taken(@town, site, item.thing.kind) }
  }

  change = deed.books(@town)
  @events.push(Event { began: @clock, deed, aboard: volume_of(@truck.items) })
  @clock += change.minutes()
  @books = @books.plus(change)
}

// Splits a pile into the items with these ids, in that order, and the rest. It's none if an id is
// repeated or isn't there.
pub fn pick(pile: [Item], ids: [Int]) -> (List<Item>, List<Item>)? {
  claim if are_all_in(pile, ids) {
    result is some((picked, _)) and picked == items_named(pile, ids)
  }

  claim if result is some((picked, rest)) {
    is_permutation(picked + rest, pile)
      and picked.size == ids.size
      and every at, id in ids { picked[at].id == id }
  }

  var taken = List<Item>(), left: List<Item> = pile
  for at, id in ids {
    invariant if are_all_in(pile, ids) { taken == items_named(pile, ids[..at]) }
    invariant every other in ids {
      if not ids[..at].has(other) {
        left.first_where(item => item.id == other) == pile.first_where(item => item.id == other)
      }
    }

    position = try left.find_where(item => item.id == id)
    taken.push(left.remove(position))
  }

  (taken, left)
}
