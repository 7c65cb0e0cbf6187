// The three places to unload, what each takes, and what it pays or charges.
import json { Json }
import ./junk { Kind, Thing }
import ./rulebook { fee_by_weight, resale_at }

// Each visit begins with `queue` minutes in line, and any delivery costs the `gate_fee`.
pub table Site | label: Str     | queue: Int | gate_fee: Int {
  dump         | "Dump"         | 10         | 20
  scrapyard    | "Scrapyard"    | 5          | 0
  charity      | "Charity shop" | 5          | 0
}

pub Site is Json

const dump_cents_a_pound = 5

pub table accepts(site: Site, kind: Kind) -> Bool {
  :dump      | :trash or :metal or :furniture       => true
  :scrapyard | :metal or :appliance or :electronics => true
  :charity   | :furniture or :electronics           => true
  _          | _                                    => false
}

// No one site can empty every truck.
claim every site: Site {
  any kind: Kind { not accepts(site, kind) }
}

// The rate for a kind that the site accepts. The charity shop has none, since it pays by the item.
pub table cents_a_pound(site: Site, kind: Kind) -> Int? {
  :dump      | _      => -dump_cents_a_pound
  :scrapyard | :metal => 20
  :scrapyard | _      => 10
  :charity   | _      => none
}

pub fn dump_fee(thing: Thing) -> Int { thing.weight * dump_cents_a_pound / 100 }

// What a site pays for a thing, which is negative for a fee, or none if it refuses it.
pub fn price(site: Site, thing: Thing) -> Int? {
  claim (result is none) == not accepts(site, thing.kind)
  claim if result is some(dollars) {
    dollars == if site == :dump { -fee_by_weight(thing) } else { resale_at(site, thing) }
  }

  // Dumping is never free, and nothing that's sold goes for nothing.
  claim if result is some(dollars) {
    if site == :dump { dollars < 0 } else { dollars > 0 }
  }

  if not accepts(site, thing.kind) { return none }
  cents = cents_a_pound(site, thing.kind) else return thing.resale
  thing.weight * cents / 100
}

pub table best_site(kind: Kind) -> Site {
  :trash                     => :dump
  :metal or :appliance       => :scrapyard
  :furniture or :electronics => :charity
}

// The page colors each thing by its best site, so that site has to take it, and pay the most.
pub proof fn best_site_pays_most(thing: Thing, other: Site) {
  claim price(best_site(thing.kind), thing) is some(best)
    and (price(other, thing) else best) <= best
}

expect price(:dump, :rubble) == -22
expect price(:dump, :fridge) is none
expect price(:scrapyard, :bathtub) == 64
expect price(:scrapyard, :fridge) == 26
expect price(:charity, :sofa) == 60
expect price(:charity, :couch) is none
