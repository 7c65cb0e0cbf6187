// The console's guess at how big each remaining job really is.
import ./day { Day }
import ./junk { volume_of, weight_of }
import ./piles { usual_things }
import ./town { JobIndex, JobType }
import ./truck { Truck }

// Before it has seen a pile, the console expects this percentage of the quote. That belief counts
// for as much as one small job with this quote.
const usual_percent = 150
const usual_quote = 40

// The piles that have been seen so far, added up.
pub data Evidence { piles: Size, quoted: Size, found: Size }

pub fn evidence_in(day: Day) -> Evidence {
  var evidence = Evidence { piles: 0, quoted: 0, found: 0 }
  for job, booking in day.town.bookings {
    pile = day.seen[job] else continue
    evidence.piles += 1
    evidence.quoted += booking.quote
    evidence.found += pile.volume
  }

  evidence
}

// The size that the console expects of a pile, as a percentage of its quote.
pub fn Evidence.percent(self) -> Int {
  claim result >= 100

  max(100, (usual_percent * usual_quote + 100 * @found) / (usual_quote + @quoted))
}

// Finding more for the same quotes never makes the console expect less.
pub proof fn bigger_piles_raise_the_guess(smaller: Evidence, bigger: Evidence) {
  require smaller.quoted == bigger.quoted and smaller.found <= bigger.found
  claim smaller.percent() <= bigger.percent()
}

// About four piles in five are within this many percentage points of what's expected.
table margin(piles_seen: Size) -> Int {
  0    => 32
  1    => 23
  2    => 19
  else => 17
}

// `low` to `high` is the likely range of the volume. A pile that has been seen is exact.
pub data Guess { low: Int, volume: Int, high: Int, weight: Int }

pub fn guess_at(day: Day, job: JobIndex) -> Guess {
  claim result.low <= result.volume <= result.high
  claim if day.seen[job] is none { result.low >= day.town.bookings[job].quote }

  if day.seen[job] is some(pile) {
    exact = volume_of(pile.left)
    return Guess { low: exact, volume: exact, high: exact, weight: weight_of(pile.left) }
  }

  booking = day.town.bookings[job]
  evidence = evidence_in(day)
  (percent, points) = (evidence.percent(), margin(evidence.piles))
  volume = booking.quote * percent / 100
  Guess {
    low: booking.quote * max(100, percent - points) / 100,
    volume,
    high: booking.quote * (percent + points) / 100,
    weight: usual_weight(booking.job_type, volume),
  }
}

fn usual_weight(job_type: JobType, volume: Int) -> Int {
  things = usual_things(job_type)
  volume * things.sum(thing => thing.weight) / things.sum(thing => thing.volume)
}

pub type Fit = fits | tight | too_big | too_heavy

pub fn Guess.fit_in(self, truck: Truck) -> Fit {
  if @low > truck.free_space() { return :too_big }
  if @weight * @low > truck.free_weight() * @volume { return :too_heavy }
  if @high > truck.free_space() or @weight * @high > truck.free_weight() * @volume { return :tight }
  :fits
}
