// The three places to unload, their usual terms, and what each pays or charges for a thing.
import json { Json }
import ./junk { Kind, Thing }
import ./rulebook { fee_by_weight, resale_at }

pub table Site | label: Str {
  dump         | "Dump"
  scrapyard    | "Scrapyard"
  charity      | "Charity shop"
}

pub Site is Json

pub type Queue = Int where 0 <= it <= 60
pub type Fee = Int where 0 <= it <= 200

// Any delivery begins with `queue` minutes in line, and costs the `fee`.
pub data Terms { queue: Queue, fee: Fee, takes: List<Kind> }

pub fn Terms.accepts(self, kind: Kind) -> Bool { @takes.has(kind) }

pub table usual_terms(site: Site) -> Terms {
  :dump      => Terms { queue: 10, fee: 20, takes: [:trash, :metal, :furniture] }
  :scrapyard => Terms { queue: 5, fee: 0, takes: [:metal, :appliance, :electronics] }
  :charity   => Terms { queue: 5, fee: 0, takes: [:furniture, :electronics] }
}

// On the usual terms, no one site can empty every truck.
claim every site: Site {
  any kind: Kind { not usual_terms(site).accepts(kind) }
}

const dump_cents_a_pound = 5

// The rate for a kind that the site accepts. The charity shop has none, since it pays by the item.
pub table cents_a_pound(site: Site, kind: Kind) -> Int? {
  :dump      | _      => -dump_cents_a_pound
  :scrapyard | :metal => 20
  :scrapyard | _      => 10
  :charity   | _      => none
}

pub fn dump_fee(thing: Thing) -> Int { thing.weight * dump_cents_a_pound / 100 }

// What a site pays for a thing if it takes it, which is negative for a fee.
pub fn price_if_taken(site: Site, thing: Thing) -> Int {
  claim result == if site == :dump { -fee_by_weight(thing) } else { resale_at(site, thing) }

  // Dumping is never free and giving never costs. On the usual terms, nothing goes for nothing.
  claim if site == :dump { result < 0 } else { result >= 0 }
  claim if site == :scrapyard or usual_terms(site).accepts(thing.kind) { result != 0 }

  cents = cents_a_pound(site, thing.kind) else return thing.resale
  thing.weight * cents / 100
}

expect price_if_taken(:dump, :fridge) == -13
expect price_if_taken(:scrapyard, :sofa) == 16
expect price_if_taken(:charity, :couch) == 0
