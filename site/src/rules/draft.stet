// The work that the partners are about to do at a stop, before they confirm it.
import json { Json }
import ./books { Books, Deed }
import ./day { Day, Move, Offer }
import ./junk { Item, ids_of }
import ./packing { in_loading_order }
import ./rulebook { restacking_time }
import ./sites { Site }
import ./truck { Dig }

// `order` always runs from the cab. At a job it's the pile, as it would go on. At a site it's the
// load, with what stays in the order it would be left. Only the `ticked` ids go on or come off.
pub data Draft { order: List<Item> = [], ticked: List<Int> = [] }

// A draft's order, until the partners change it.
pub fn order_offered(day: Day) -> List<Item> {
  if day.phase != :working { return [] }
  if day.place is :site(_) { day.truck.items } else { in_loading_order(day, day.pile_here()) }
}

// The page lists things in the order that they'd be carried, so at a site it starts from the
// tailgate. This turns an order from the cab into the list's, or back again.
fn as_listed(items: [Item], day: Day) -> List<Item> {
  if day.place is :site(_) { items.reversed() } else { items }
}

pub fn Draft.rows_in(self, day: Day) -> List<Item> { as_listed(@order, day) }

pub fn Draft.set_rows(edit self, rows: [Item], day: Day) { @order = as_listed(rows, day) }

// A draft as it's saved. It has only ids, so that a save can't make up an item. Its `order` is that
// of the rows, as they're listed.
pub data SavedDraft { order: List<Int>, ticked: List<Int> }
pub SavedDraft is Json

pub fn Draft.saved_in(self, day: Day) -> SavedDraft {
  SavedDraft { order: ids_of(@rows_in(day)), ticked: @ticked }
}

// A draft that would make this move. A drive has none.
pub fn draft_behind(move: Move) -> SavedDraft? {
  match move {
    :drive(_) => none
    :load(ids) => SavedDraft { order: ids, ticked: ids }
    :unload(ids) => SavedDraft { order: [], ticked: ids }
    :restack(ids, order) => SavedDraft { order: order.reversed(), ticked: ids }
  }
}

// A save may have been damaged, so this leaves out whatever can't be ticked at this stop.
pub fn SavedDraft.restored_in(self, day: Day) -> Draft {
  offered = as_listed(order_offered(day), day)
  var ticked = offered.filter(item => @ticked.has(item.id))
  if day.place is :site(site) {
    ticked.retain(item => day.town.accepts(site, item.thing.kind))
  }

  Draft { order: as_listed(rearranged(offered, @order), day), ticked: ids_of(ticked) }
}

// Puts the named items in the order of `ids`. The others stay where they are.
fn rearranged(items: [Item], ids: [Int]) -> List<Item> {
  var named = items.filter(item => ids.has(item.id)), placed = List<Item>()
  named.sort_by(item => ids.find(item.id) else panic("only named items are sorted"))
  for item in items {
    placed.push(if ids.has(item.id) { named.remove(0) } else { item })
  }

  placed
}

pub fn Draft.items(self) -> List<Item> { @order.filter(item => @ticked.has(item.id)) }

pub fn Draft.toggle(edit self, id: Int) {
  if @ticked.has(id) { @ticked.retain(other => other != id) } else { @ticked.push(id) }
}

// At a site, the load that would be left, from the cab.
pub fn Draft.left_aboard(self) -> List<Item> { @order.filter(item => not @ticked.has(item.id)) }

pub fn Draft.dig_in(self, day: Day) -> Dig { day.truck.dig_to_restack(@ticked, @left_aboard()) }

// A restack has the place of every row, ticked or not, so that Undo can bring back the same list.
pub fn Draft.move_in(self, day: Day) -> Move {
  ids = ids_of(@rows_in(day).filter(item => @ticked.has(item.id)))
  if day.place is not :site(_) { return :load(ids) }
  if @order == day.truck.items { :unload(ids) } else { :restack(ids, ids_of(@order)) }
}

// What the work would take and earn.
pub fn Draft.books_in(self, day: Day) -> Books {
  claim result.shifting
    == if day.place is :site(_) { restacking_time(day.truck.items, @left_aboard()) } else { 0 }

  items = @items()
  match day.place {
    :job(job) => Deed.load(job, items, items.size == @order.size).books(day.town)
    :site(site) => Deed.unload(site, @dig_in(day)).books(day.town)
    :yard => Books {}
  }
}

// The best price that an item could fetch at a later stop, if it left this one aboard the truck.
pub fn Draft.offer_for(self, day: Day, item: Item) -> Offer? {
  here: Site? = if day.place is :site(site) { site } else { none }
  var keeping = self
  keeping.ticked.retain(id => id != item.id)
  if here is none { keeping.ticked.push(item.id) }
  day.best_offer(item.thing, keeping.books_in(day).minutes(), except: here)
}

// What the draft would do to an item.
pub type Fate = stays | goes_on | sticks_out | comes_off | is_shifted

// `offset` is the volume that's between the item and the cab.
pub data Placed { item: Item, offset: Int, fate: Fate }

// The load from the cab to the tailgate, with whatever the draft would add to it. What comes off
// keeps its place, and what stays is in the order it would be left.
pub fn Draft.layout_in(self, day: Day) -> List<Placed> {
  left = if day.place is :site(_) and day.phase == :working {
    @left_aboard()
  } else {
    day.truck.items
  }

  shifted = day.truck.dig_to_restack(@ticked, left).shifted
  var placed = List<Placed>(), offset = 0
  for item in rearranged(day.truck.items, ids_of(left)) {
    fate: Fate = if @ticked.has(item.id) {
      :comes_off
    } else if shifted.has(item) {
      :is_shifted
    } else {
      :stays
    }

    placed.push(Placed { item, offset, fate })
    offset += item.thing.volume
  }

  if day.place is not :job(_) { return placed }
  added = @items()
  for index, item in added {
    fate: Fate = if day.truck.has_room_for(added[..index + 1]) { :goes_on } else { :sticks_out }
    placed.push(Placed { item, offset, fate })
    offset += item.thing.volume
  }

  placed
}
