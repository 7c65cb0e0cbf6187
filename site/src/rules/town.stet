// What the partners know before they set out: the truck, the map, the sites and the bookings.
import json { Json }
import ./junk { Kind, Thing }
import ./rulebook { drive_time, gate_of, is_taken }
import ./sites { Site, Terms, price_if_taken, usual_terms }
import ./truck { Limits, usual_limits }

pub const blocks_across = 12
pub const blocks_down = 5
pub const most_jobs = 10

pub const minutes_a_block = 2
pub const minutes_to_park = 3

// A time of day, in minutes after midnight.
pub type Time = Int where 0 <= it < 24 * 60

pub type Start = Int where 6 * 60 <= it <= 12 * 60

pub type JobIndex = Int where 0 <= it < most_jobs
pub type Place = yard | site(Site) | job(JobIndex)
pub Place is Json

pub type Avenue = Int where 0 <= it <= blocks_across
pub type Street = Int where 0 <= it <= blocks_down
pub data Corner { x: Avenue, y: Street }

// A site lets in a truck that arrives before `closes`, and then lets it finish.
pub data Gate { corner: Corner, closes: Time, terms: Terms }

pub table JobType | label: Str {
  garage          | "Garage"
  estate          | "Estate"
  renovation      | "Renovation"
  move_out        | "Move-out"
  basement        | "Basement"
}

pub type Quote = Int where 20 <= it <= 400

// `quote` is the volume that the customer says they have. Their window is from `opens`, or else the
// start of the day, until `leaves`.
pub data Booking {
  name: Text,
  job_type: JobType,
  corner: Corner,
  quote: Quote,
  opens: Time? = none,
  leaves: Time,
} where (opens else -1) < leaves

pub type Bookings = List<Booking> where 1 <= it.size <= most_jobs

pub type LetDown = Int where 0 <= it <= 500

// `let_down` is the cost of each customer whose pile isn't cleared by the end of the day.
pub data Town {
  limits: Limits = usual_limits,
  start: Start = 8 * 60,
  yard: Corner,
  dump: Gate,
  scrapyard: Gate,
  charity: Gate,
  bookings: Bookings,
  let_down: LetDown = 0,
}

pub fn Town.gate(self, site: Site) -> read Gate {
  claim result == gate_of(self, site)

  match site {
    :dump => @dump
    :scrapyard => @scrapyard
    :charity => @charity
  }
}

pub fn Town.accepts(self, site: Site, kind: Kind) -> Bool {
  claim result == is_taken(self, site, kind)

  @gate(site).terms.accepts(kind)
}

// What a site pays for a thing, which is negative for a fee, or none if it refuses it.
pub fn Town.price(self, site: Site, thing: Thing) -> Int? {
  claim (result is none) == not is_taken(self, site, thing.kind)
  claim if result is some(dollars) { dollars == price_if_taken(site, thing) }

  if @accepts(site, thing.kind) { price_if_taken(site, thing) } else { none }
}

// The page colors each thing by its best site, so that site has to take it, and pay the most.
pub fn Town.best_site(self, thing: Thing) -> Site? {
  claim if result is some(best) { is_taken(self, best, thing.kind) }
  claim every other: Site {
    if is_taken(self, other, thing.kind) {
      result is some(best) and price_if_taken(other, thing) <= price_if_taken(best, thing)
    }
  }

  // The charity shop comes twice, since it pays by the item. Any price of its own beats the
  // scrapyard's. For a thing with no price it pays $0, which only beats the dump's fee.
  if thing.resale > 0 and @accepts(:charity, thing.kind) { return :charity }
  if @accepts(:scrapyard, thing.kind) { return :scrapyard }
  if @accepts(:charity, thing.kind) { return :charity }
  if @accepts(:dump, thing.kind) { :dump } else { none }
}

pub fn Town.corner_of(self, place: Place) -> Corner {
  match place {
    :yard => @yard
    :site(site) => @gate(site).corner
    :job(job) => @bookings[job].corner
  }
}

pub fn Town.name_of(self, place: Place) -> Text {
  match place {
    :yard => "Yard"
    :site(site) => site.label
    :job(job) => @bookings[job].name
  }
}

// The time that the truck has to arrive before. The yard has none.
pub fn Town.deadline(self, place: Place) -> Time? {
  match place {
    :yard => none
    :site(site) => @gate(site).closes
    :job(job) => @bookings[job].leaves
  }
}

// The time before which the truck would have to wait. Only a booking can have one.
pub fn Town.opening(self, place: Place) -> Time? {
  if place is :job(job) { @bookings[job].opens } else { none }
}

pub fn Town.has_windows(self) -> Bool { @bookings.any(booking => booking.opens is not none) }

// Whether its truck, its sites' terms and its customers' patience are those of a numbered day.
pub fn Town.has_usual_terms(self) -> Bool {
  @limits == usual_limits
    and Site.all.all(site => @gate(site).terms == usual_terms(site))
    and @let_down == 0
    and not @has_windows()
}

pub fn blocks_between(a: Corner, b: Corner) -> Int { (a.x - b.x).abs() + (a.y - b.y).abs() }

pub fn Town.drive_minutes(self, from: Place, to: Place) -> Int {
  claim result == drive_time(self, from, to)
  claim if from == to { result == 0 } else { result >= minutes_to_park }

  if from == to { return 0 }
  minutes_to_park + minutes_a_block * blocks_between(@corner_of(from), @corner_of(to))
}

pub fn Town.has(self, place: Place) -> Bool {
  if place is :job(job) { job < @bookings.size } else { true }
}

pub fn Town.places(self) -> List<Place> {
  jobs = List.filled_by(@bookings.size, job => Place.job(job))
  jobs + Site.all.map(site => Place.site(site)) + [Place.yard]
}
