import ./day { Piles }
import ./town { Booking, Corner, Gate, JobIndex, Time, Town, most_jobs }
import ./junk { Item, Thing }
import ./sites { usual_terms }

// Numbers the things in order, from `first_id`.
pub fn items_of(things: [Thing], first_id: Int = 0) -> List<Item> {
  List.filled_by(things.size, i => Item { id: first_id + i, thing: things[i] })
}

// A town along one street, so that drives are easy to work out. The yard is at 0, job 0 is at 1 and
// so on, and then come the charity shop at 8, the scrapyard at 9 and the dump at 10.
pub fn one_street_town(charity_closes: Time = 14 * 60) -> Town {
  Town {
    yard: Corner { x: 0, y: 0 },
    charity: Gate {
      corner: Corner { x: 8, y: 0 },
      closes: charity_closes,
      terms: usual_terms(:charity),
    },
    scrapyard: Gate {
      corner: Corner { x: 9, y: 0 },
      closes: 15 * 60,
      terms: usual_terms(:scrapyard),
    },
    dump: Gate { corner: Corner { x: 10, y: 0 }, closes: 17 * 60, terms: usual_terms(:dump) },
    bookings: List.filled_by(7, job => booking(job)),
  }
}

fn booking(job: JobIndex) -> Booking {
  corner = Corner { x: job + 1, y: 0 }
  Booking { name: "Customer {job}", job_type: :garage, corner, quote: 100, leaves: 16 * 60 }
}

// Every job has the same things. Job 0's ids start at 0, job 1's at 100, and so on.
pub fn same_piles(things: [Thing]) -> Piles {
  var piles: Piles = [[]; most_jobs]
  for job in 0..most_jobs { piles[job] = items_of(things, first_id: 100 * job) }

  piles
}

// This is FNV-1a.
pub fn fingerprint(lines: [Text]) -> u32 {
  var hash: u32 = 2166136261
  for byte in lines.join("\n").bytes { hash = (hash ^ u32(byte)) *% 16777619 }

  hash
}
