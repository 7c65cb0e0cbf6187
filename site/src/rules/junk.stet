// The things that people throw out. Volumes are in cubic feet, weights in pounds, times in minutes
// and money in whole dollars, here and in every other file.

pub table Kind | label: Str {
  trash        | "Trash"
  metal        | "Metal"
  appliance    | "Appliances"
  furniture    | "Furniture"
  electronics  | "Electronics"
}

// `minutes` is the time to carry it on or off once, and `resale` is what the charity shop pays.
// Each weight is a multiple of 20, so that every price by the pound comes to whole dollars.
pub table Thing | label: Str         | kind: Kind   | volume: Int | weight: Int | minutes: Int | resale: Int {
  bags          | "Trash bags"       | :trash       | 20          | 80          | 2            | 0
  boxes         | "Soggy boxes"      | :trash       | 30          | 120         | 3            | 0
  mattress      | "Mattress"         | :trash       | 25          | 80          | 2            | 0
  carpet        | "Carpet rolls"     | :trash       | 20          | 140         | 2            | 0
  couch         | "Torn couch"       | :trash       | 50          | 160         | 4            | 0
  lumber        | "Old lumber"       | :trash       | 25          | 220         | 3            | 0
  drywall       | "Drywall"          | :trash       | 20          | 320         | 3            | 0
  rubble        | "Brick rubble"     | :trash       | 15          | 440         | 4            | 0
  pipes         | "Pipes"            | :metal       | 15          | 160         | 2            | 0
  ladder        | "Bent ladder"      | :metal       | 15          | 40          | 1            | 0
  cabinet       | "Filing cabinet"   | :metal       | 20          | 140         | 2            | 0
  bathtub       | "Iron bathtub"     | :metal       | 35          | 320         | 5            | 0
  fridge        | "Dead fridge"      | :appliance   | 40          | 260         | 4            | 0
  washer        | "Washer and dryer" | :appliance   | 35          | 300         | 5            | 0
  heater        | "Water heater"     | :appliance   | 25          | 160         | 3            | 0
  sofa          | "Good sofa"        | :furniture   | 50          | 160         | 4            | 60
  wardrobe      | "Wardrobe"         | :furniture   | 45          | 180         | 4            | 50
  dresser       | "Dresser"          | :furniture   | 35          | 140         | 3            | 40
  bookcase      | "Bookcase"         | :furniture   | 30          | 100         | 2            | 25
  chairs        | "Dining chairs"    | :furniture   | 25          | 60          | 2            | 30
  lamp          | "Floor lamp"       | :electronics | 15          | 20          | 1            | 15
  tvs           | "Old TVs"          | :electronics | 25          | 120         | 3            | 25
  speakers      | "Speakers"         | :electronics | 20          | 80          | 2            | 35
}

// Nothing is free to carry or to move.
claim every thing: Thing { thing.volume > 0 and thing.weight > 0 and thing.minutes > 0 }
claim every thing: Thing { thing.weight % 20 == 0 }

pub data Item { key id: Int, thing: Thing }

pub fn volume_of(items: [Item]) -> Int { items.sum(item => item.thing.volume) }

pub fn weight_of(items: [Item]) -> Int { items.sum(item => item.thing.weight) }

// The time to carry each of the items once.
pub fn minutes_to_carry(items: [Item]) -> Int { items.sum(item => item.thing.minutes) }

pub fn ids_of(items: [Item]) -> List<Int> { items.map(item => item.id) }
