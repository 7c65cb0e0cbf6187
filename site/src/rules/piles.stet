// What tends to turn up at each type of job.
import random { Rng }
import ./junk { Item, Thing }
import ./rulebook { total_volume }
import ./town { Booking, JobIndex, JobType }

// No pile has this many items, so every id in a day is different.
pub const ids_a_job = 100

// A thing that's listed twice turns up twice as often.
pub table usual_things(job_type: JobType) -> List<Thing> {
  :garage     => [:bags, :boxes, :lumber, :ladder, :cabinet, :fridge, :speakers, :pipes, :chairs]
  :estate     => [:sofa, :wardrobe, :dresser, :bookcase, :chairs, :lamp, :tvs, :boxes, :mattress]
  :renovation => [:rubble, :drywall, :drywall, :lumber, :lumber, :carpet, :bathtub, :pipes, :bags]
  :move_out   => [:bags, :bags, :mattress, :couch, :sofa, :dresser, :tvs, :fridge, :lamp]
  :basement   => [:boxes, :boxes, :carpet, :washer, :heater, :pipes, :couch, :bookcase, :speakers]
}

// Makes a pile of at least this volume, which is over by less than one item. It deals the usual
// things like cards, so that nobody has three fridges.
pub fn make_pile(job: JobIndex, job_type: JobType, volume: Int, edit rng: Rng) -> List<Item> {
  claim total_volume(result) >= volume

  var pile = List<Item>(), deck = List<Thing>(), missing = volume
  while missing > 0 {
    if deck.is_empty() {
      deck = usual_things(job_type)
      rng.shuffle(edit deck)
    }

    thing = deck.remove(deck.size - 1)
    pile.push(Item { id: job * ids_a_job + pile.size, thing })
    missing -= thing.volume
  }

  pile
}

// Asking for this much less than a volume gives a pile of about that volume.
pub const usual_excess = 14

// On some days everyone is a little off, and on others a lot. That's why the piles that have been
// seen say something about the rest. This is a day's usual pile, as a percentage of its quote.
pub type Overrun = Int where least_overrun <= it <= most_overrun

pub const least_overrun = 115
pub const most_overrun = 190

pub fn draw_overrun(edit rng: Rng) -> Overrun { rng.between(least_overrun, most_overrun) }

// What a customer really has.
pub fn draw_pile(job: JobIndex, booking: Booking, overrun: Overrun, edit rng: Rng) -> List<Item> {
  claim total_volume(result) > booking.quote

  volume = booking.quote * (overrun + rng.between(-15, 15)) / 100
  make_pile(job, booking.job_type, max(volume - usual_excess, booking.quote + 1), edit rng)
}
