import ./helpers { items_of }
import ./junk { Kind, Thing, ids_of }
import ./sites { usual_terms }

fn truck_with(things: [Thing]) -> Truck {
  var truck = Truck(usual_limits)
  truck.load(items_of(things))
  truck
}

test "the box can be filled to the last cubic foot, and no further" {
  var truck = truck_with(List.filled(8, Thing.couch))
  expect truck.free_space() == 0
  expect truck.load(items_of([:lamp], first_id: 8)) fails Refusal.too_big
}

test "rubble reaches the weight limit with the box nearly empty" {
  var truck = truck_with([:rubble, :rubble, :rubble, :rubble, :rubble, :drywall, :bags])
  expect (truck.free_space(), truck.free_weight()) == (285, 0)
  expect truck.load(items_of([:lamp], first_id: 7)) fails Refusal.too_heavy
}

test "what's at the tailgate comes straight off" {
  var truck = truck_with([:bags, :fridge, :sofa])
  dig = truck.unload(usual_terms(:charity), [2])
  expect (dig.minutes(), dig.shifting_minutes()) == (4, 0)
}

test "what's behind a buried item comes off and goes back in the same order" {
  var truck = truck_with([:bags, :sofa, :washer, :chairs, :boxes])
  dig = truck.unload(usual_terms(:charity), [3, 1])
  expect ids_of(dig.shifted) == [2, 4]
  expect (dig.minutes(), dig.shifting_minutes()) == (22, 16)
  expect ids_of(truck.items) == [0, 2, 4]
}

test "one refused item stops the whole delivery" {
  var truck = truck_with([:bags, :fridge])
  expect truck.unload(usual_terms(:dump), [0, 1]) fails Refusal.not_accepted
  expect truck.items.size == 2
}

test "digging takes as long as it does one item at a time" (
  limits: Limits,
  picks: List<(Thing, Bool)>,
) {
  var truck = Truck(limits), ids = List<Int>()
  for id, (thing, is_wanted) in picks {
    truck.load([Item { id, thing }]) catch _ { continue }
    if is_wanted { ids.push(id) }
  }

  var box = copy truck.items, curb = List<Item>(), minutes = 0
  while box.any(item => ids.has(item.id)) {
    item = box.pop() else break
    minutes += item.thing.minutes
    if not ids.has(item.id) { curb.push(item) }
  }

  for item in curb { minutes += item.thing.minutes }

  dig = truck.dig_to_unload(ids)
  expect dig.minutes() == minutes
  expect dig.shifted == curb.reversed()
  expect dig.shifting_minutes() == curb.sum(item => 2 * item.thing.minutes)
}

// Takes off one item at a time, until all that's left aboard is where it's meant to end up.
test "restacking takes as long as it does one item at a time" (
  picks: List<(Thing, Bool)>,
  swaps: List<(u8, u8)>,
) {
  var truck = Truck(Limits { space: 1000, weight: 10_000 }), ids = List<Int>()
  for id, (thing, is_wanted) in picks {
    truck.load([Item { id, thing }]) catch _ { continue }
    if is_wanted { ids.push(id) }
  }

  if truck.items.is_empty() { return }
  var arranged = copy truck.items
  for (a, b) in swaps {
    arranged.swap(Int(a) % arranged.size, Int(b) % arranged.size)
  }

  goal = arranged.filter(item => not ids.has(item.id))
  var box = copy truck.items, curb = List<Item>(), minutes = 0
  while box.size > goal.size or box != goal[..box.size] {
    item = box.pop() else break
    minutes += item.thing.minutes
    if not ids.has(item.id) { curb.push(item) }
  }

  is_same_order = box + curb.reversed() == goal
  for item in goal[box.size..] { minutes += item.thing.minutes }

  plain = truck.dig_to_unload(ids)
  dig = truck.restack(Terms { queue: 0, fee: 0, takes: Kind.all }, ids, arranged)
  expect (truck.items, dig.minutes(), dig.is_restacked) == (goal, minutes, not is_same_order)
  expect (dig == plain) == is_same_order
}
