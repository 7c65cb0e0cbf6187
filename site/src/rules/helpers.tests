import ./junk { Item, Thing }

// Numbers the things in order, from `first_id`.
pub fn items_of(things: [Thing], first_id: Int = 0) -> List<Item> {
  List.filled_by(things.size, i => Item { id: first_id + i, thing: things[i] })
}
