// Makes up a day from its number. The same number always gives the same day, and saved games rely
// on that.
import random { Rng }
import ./day { Piles }
import ./piles { draw_overrun, draw_pile }
import ./rulebook { has_numbered_figures, total_volume }
import ./sites { usual_terms }
import ./totals { has_no_empty_pile }
import ./town { Booking, Corner, Gate, JobType, Time, Town, most_jobs }

pub type DayNumber = Int where 1 <= it <= 9999, "Choose a day from 1 to 9999."

pub data Scenario { town: Town, piles: Piles }

const job_count = 7

const surnames: List<Text> = [
  "Abbott", "Baptiste", "Cho", "Delgado", "Eze", "Fontaine", "Gupta", "Haddad", "Ivanov", "Jensen",
  "Kowalski", "Lindqvist", "Moreau", "Nakamura", "Okafor", "Petrov", "Quinn", "Rossi", "Silva",
  "Tran", "Underhill", "Vega", "Walsh", "Yilmaz",
]

const leaving_hours: List<Int> = [11, 12, 13, 14, 15, 16, 16]

pub fn make_scenario(number: DayNumber) -> Scenario {
  // Every customer has more than they quoted.
  claim every job, booking in result.town.bookings {
    total_volume(result.piles[job]) > booking.quote
  }

  claim has_no_empty_pile(result.town, result.piles)
  claim has_numbered_figures(result.town)

  var rng = random.new(number)
  town = make_town(edit rng)
  overrun = draw_overrun(edit rng)
  var piles: Piles = [[]; most_jobs]
  for job, booking in town.bookings { piles[job] = draw_pile(job, booking, overrun, edit rng) }

  Scenario { town, piles }
}

fn make_town(edit rng: Rng) -> Town {
  corners = scatter_corners(edit rng)
  names = rng.sample(surnames, job_count).sorted()
  var job_types = JobType.all + rng.sample(JobType.all, job_count - JobType.all.size)
  var hours = leaving_hours
  rng.shuffle(edit job_types)
  rng.shuffle(edit hours)

  var bookings = List<Booking>()
  for job in 0..job_count {
    bookings.push(Booking {
      name: names[job],
      job_type: job_types[job],
      corner: corners[4 + job],
      quote: 10 * rng.between(6, 15),
      leaves: 60 * hours[job],
    })
  }

  Town {
    dump: Gate {
      corner: corners[0],
      closes: half_hour_from(16 * 60, edit rng),
      terms: usual_terms(:dump),
    },
    scrapyard: Gate {
      corner: corners[1],
      closes: half_hour_from(14 * 60 + 30, edit rng),
      terms: usual_terms(:scrapyard),
    },
    charity: Gate {
      corner: corners[2],
      closes: half_hour_from(13 * 60, edit rng),
      terms: usual_terms(:charity),
    },
    yard: corners[3],
    bookings,
  }
}

fn half_hour_from(earliest: Time, edit rng: Rng) -> Time { earliest + 30 * rng.below(3) }

// Picks a corner in each of twelve districts, so that no two labels on the map collide. The first,
// which the dump gets, is on the edge of town.
fn scatter_corners(edit rng: Rng) -> List<Corner> {
  var districts = List.filled_by(12, i => (i % 4, i / 4))
  rng.shuffle(edit districts)
  outskirts = districts.find_where(((column, _)) => column == 0 or column == 3)
    else panic("six districts are on the edge of town")
  districts.swap(0, outskirts)
  districts.map(((column, row)) => Corner {
    x: 3 * column + 1 + rng.below(2),
    y: 2 * row + rng.below(2),
  })
}
