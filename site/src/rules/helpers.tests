import random { Rng }
import ./day { Day, Piles }
import ./town { Booking, Corner, Gate, JobIndex, JobType, Time, Town, most_jobs }
import ./junk { Item, Kind, Thing, ids_of }
import ./own_days { Edit, OwnDays }
import ./plan { Plan, Revision }
import ./scenario { make_scenario }
import ./sites { Terms, usual_terms }
import ./truck { Limits }

// Numbers the things in order, from `first_id`.
pub fn items_of(things: [Thing], first_id: Int = 0) -> List<Item> {
  List.filled_by(things.size, i => Item { id: first_id + i, thing: things[i] })
}

// A town along one street, so that drives are easy to work out. The yard is at 0, job 0 is at 1 and
// so on, and then come the charity shop at 8, the scrapyard at 9 and the dump at 10.
pub fn one_street_town(charity_closes: Time = 14 * 60) -> Town {
  Town {
    yard: Corner { x: 0, y: 0 },
    charity: Gate {
      corner: Corner { x: 8, y: 0 },
      closes: charity_closes,
      terms: usual_terms(:charity),
    },
    scrapyard: Gate {
      corner: Corner { x: 9, y: 0 },
      closes: 15 * 60,
      terms: usual_terms(:scrapyard),
    },
    dump: Gate { corner: Corner { x: 10, y: 0 }, closes: 17 * 60, terms: usual_terms(:dump) },
    bookings: List.filled_by(7, job => booking(job)),
  }
}

fn booking(job: JobIndex) -> Booking {
  corner = Corner { x: job + 1, y: 0 }
  Booking { name: "Customer {job}", job_type: :garage, corner, quote: 100, leaves: 16 * 60 }
}

// Every job has the same things. Job 0's ids start at 0, job 1's at 100, and so on.
pub fn same_piles(things: [Thing]) -> Piles {
  var piles: Piles = [[]; most_jobs]
  for job in 0..most_jobs { piles[job] = items_of(things, first_id: 100 * job) }

  piles
}

// The truck has come from the yard to a job, whose pile is these things.
pub fn at_job(things: [Thing], town: Town = one_street_town(), job: JobIndex = 0) -> Day {
  var day = Day(town)
  day.drive(:job(job), same_piles(things))
  day
}

// It has then loaded them all, in that order from the cab.
pub fn carrying(things: [Thing], town: Town = one_street_town(), job: JobIndex = 0) -> Day {
  var day = at_job(things, town: town, job: job)
  day.load(ids_of(day.pile_here()))
  day
}

// This is FNV-1a.
pub fn fingerprint(lines: [Text]) -> u32 {
  var hash: u32 = 2166136261
  for byte in lines.join("\n").bytes { hash = (hash ^ u32(byte)) *% 16777619 }

  hash
}

// A plan for this town, with piles that are all drawn from the seed.
pub fn plan_for(town: Town, seed: Int = 0) -> Plan {
  origins = List<JobIndex?>.filled(town.bookings.size, none)
  Plan.copy_of(make_scenario(1)).revised(Revision { town, origins, has_new_piles: true }, seed)
}

// Saves each plan under its name. Their ids start at 1.
pub fn own_days_of(days: [(Text, Plan)]) -> OwnDays {
  var own = OwnDays()
  for (name, plan) in days {
    _ = own.save(Edit { id: none, name, plan, has_new_piles: false })
  }

  own
}

// Half of these are at one end of the range or the other.
fn figure(low: Int, high: Int, edit rng: Rng) -> Int {
  match rng.below(4) {
    0 => low
    1 => high
    else => rng.between(low, high)
  }
}

fn any_gate(corner: Corner, start: Int, edit rng: Rng) -> Gate {
  takes = Kind.all.filter(_ => rng.below(2) == 0)
  terms = Terms { queue: figure(0, 60, edit rng), fee: figure(0, 200, edit rng), takes }
  Gate { corner, closes: figure(start + 1, 20 * 60, edit rng), terms }
}

fn any_booking(corner: Corner, start: Int, edit rng: Rng) -> Booking {
  leaves = figure(start + 1, 20 * 60, edit rng)
  Booking {
    name: "Customer at {corner.x}, {corner.y}",
    job_type: JobType.all[rng.below(JobType.all.size)],
    corner,
    quote: figure(20, 400, edit rng),
    opens: if rng.below(2) == 0 { none } else { figure(0, leaves - 1, edit rng) },
    leaves,
  }
}

// Any day that the editor can save.
pub fn any_plan(seed: Int) -> Plan {
  var rng = random.new(seed)
  corners = rng.sample(List.filled_by(13 * 6, at => Corner { x: at % 13, y: at / 13 }), 14)
  start = figure(6 * 60, 12 * 60, edit rng)
  count = figure(1, 10, edit rng)
  town = Town {
    limits: Limits { space: figure(100, 1000, edit rng), weight: figure(500, 10_000, edit rng) },
    start,
    yard: corners[0],
    dump: any_gate(corners[1], start, edit rng),
    scrapyard: any_gate(corners[2], start, edit rng),
    charity: any_gate(corners[3], start, edit rng),
    bookings: List.filled_by(count, job => any_booking(corners[4 + job], start, edit rng)),
    let_down: figure(0, 500, edit rng),
  }

  plan_for(town, seed: seed)
}

// The most that a day can have: ten huge jobs with long names, fourteen hours, and sites that take
// everything at once. They're packed into two streets at the map's edges, so that stops are many.
pub fn largest_town(limits: Limits) -> Town {
  terms = Terms { queue: 0, fee: 0, takes: Kind.all }
  gates = List.filled_by(3, x => Gate { corner: Corner { x, y: 1 }, closes: 20 * 60, terms })
  bookings = List.filled_by(10, job => Booking {
    name: "Émile Wolfeschlegelsteinhausenbergerdorff and daughters {job + 1}",
    job_type: JobType.all[job % 5],
    corner: Corner { x: job % 5, y: 2 * (job / 5) },
    quote: 400,
    opens: 6 * 60 + 10 * job,
    leaves: 20 * 60,
  })

  Town {
    limits,
    start: 6 * 60,
    yard: Corner { x: 12, y: 5 },
    dump: gates[0],
    scrapyard: gates[1],
    charity: gates[2],
    bookings,
    let_down: 500,
  }
}
