// The proofs that confirming does just what the draft gives the page to show. None of this is built
// into the page.
import ./books { Deed }
import ./day { Day, Piles }
import ./draft { Draft }
import ./junk { Item, ids_of }
import ./rulebook { is_move, is_restack, is_unload, restacking_time, is_delivery }
import ./sites { Site }
import ./truck { Dig, leaving_the_order_alone_adds_nothing }

spec fn has_distinct_ids(items: [Item]) -> Bool {
  every a in items {
    every b in items { a.id != b.id or a == b }
  }
}

pub proof fn confirming_does_as_drafted(before: Day, draft: Draft, piles: Piles, after: Day) {
  require before.place is :site(_) and has_distinct_ids(before.truck.items)
  require is_permutation(draft.order, before.truck.items)
  require is_move(before, draft.move_in(before), piles, after)
  claim after.truck.items == draft.left_aboard()
  claim after.books == before.books.plus(draft.books_in(before))
  claim after.clock == before.clock + draft.books_in(before).minutes()

  (items, arranged) = (before.truck.items, draft.order)
  ids = ids_of(arranged.reversed().filter(item => draft.ticked.has(item.id)))
  left = draft.left_aboard()
  prove every item in items { arranged.has(item) }
  prove every item in items { ids.has(item.id) == draft.ticked.has(item.id) }
  prove every item in arranged { items.has(item) }
  prove left == arranged.filter(item => not ids.has(item.id))
  prove items.filter(item => ids.has(item.id)) == items.filter(item => draft.ticked.has(item.id))

  either_move_leaves_the_order(before, arranged, ids, after)
  if before.place is :site(site) {
    a_delivery_is_booked(before, site, ids, draft.dig_in(before), after)
  }
}

// The move is a plain unload if the draft's order is the truck's, and otherwise a restack.
proof fn either_move_leaves_the_order(before: Day, arranged: [Item], ids: [Int], after: Day) {
  spec items = before.truck.items
  spec left = arranged.filter(item => not ids.has(item.id))

  require has_distinct_ids(items) and every item in arranged { items.has(item) }
  require if arranged == items {
    is_unload(before, ids, after)
  } else {
    is_restack(before, ids, ids_of(arranged), after)
  }

  claim after.truck.items == left
  claim is_delivery(before, ids, restacking_time(items, left), after)

  if arranged == items {
    leaving_the_order_alone_adds_nothing(before.truck, ids, left)
  } else {
    ids_settle_the_order(items, arranged, ids, after.truck.items)
  }
}

proof fn ids_settle_the_order(items: [Item], arranged: [Item], ids: [Int], left: [Item]) {
  require has_distinct_ids(items) and every item in arranged { items.has(item) }
  require is_permutation(left, items.filter(item => not ids.has(item.id)))
  require left.map(item => item.id) == arranged.map(item => item.id).filter(id => not ids.has(id))
  claim left == arranged.filter(item => not ids.has(item.id))

  ids_follow_a_filter(arranged, ids)
}

proof fn ids_follow_a_filter(items: [Item], ids: [Int]) {
  claim items.filter(item => not ids.has(item.id)).map(item => item.id)
    == items.map(item => item.id).filter(id => not ids.has(id))

  if items.size > 0 { ids_follow_a_filter(items[..items.size - 1], ids) }
}

proof fn a_delivery_is_booked(before: Day, site: Site, ids: [Int], dig: Dig, after: Day) {
  require before.place == :site(site) and is_delivery(before, ids, dig.shifting_minutes(), after)
  require dig.wanted == before.truck.items.filter(item => ids.has(item.id))
  claim after.books == before.books.plus(Deed.unload(site, dig).books(before.town))
}

// At a job, the ticked things go on behind the old load, in the order of the list.
pub proof fn loading_follows_the_list(before: Day, draft: Draft, piles: Piles, after: Day) {
  require before.place is :job(_) and is_move(before, draft.move_in(before), piles, after)
  claim ids_of(after.truck.items)
    == ids_of(before.truck.items) + ids_of(draft.order.filter(item => draft.ticked.has(item.id)))
}
