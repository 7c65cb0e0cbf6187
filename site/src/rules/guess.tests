import ./helpers { at_job, items_of, one_street_town }
import ./scenario { make_scenario }
import ./truck { usual_limits }

test "with nothing seen, a quote of 100 is taken for 150" {
  // A garage's usual things weigh 1,160 lb, and take up 210 cu ft.
  expect guess_at(Day(one_street_town()), 3)
    == Guess { low: 118, volume: 150, high: 182, weight: 828 }
}

test "a big pile raises the other guesses, a small one lowers them, and both narrow them" {
  // These are (60 + 200) / 140 and (60 + 110) / 140 of the quote.
  expect guess_at(at_job([:sofa, :sofa, :sofa, :sofa]), 3)
    is Guess { low: 162, volume: 185, high: 208, .. }
  expect guess_at(at_job([:sofa, :fridge, :bags]), 3)
    is Guess { low: 100, volume: 121, high: 144, .. }
}

test "what's left of a pile that has been seen is known exactly" {
  var day = at_job([:sofa, :fridge, :bags])
  day.load([1])
  expect guess_at(day, 0) == Guess { low: 70, volume: 70, high: 70, weight: 240 }
}

test "a job fits only if the top of its range does" {
  var truck = Truck(usual_limits)
  truck.load(items_of([:sofa, :sofa, :rubble, :rubble]))  // That leaves 270 cu ft and 1,400 lb.
  expect Guess { low: 200, volume: 235, high: 270, weight: 900 }.fit_in(truck) == :fits
  expect Guess { low: 200, volume: 235, high: 271, weight: 900 }.fit_in(truck) == :tight
  expect Guess { low: 271, volume: 280, high: 300, weight: 900 }.fit_in(truck) == :too_big
  expect Guess { low: 80, volume: 100, high: 120, weight: 1300 }.fit_in(truck) == :tight
  expect Guess { low: 80, volume: 100, high: 120, weight: 1800 }.fit_in(truck) == :too_heavy
}

test "about four piles in five fall in the range, however many have been seen" {
  seen = each(0..5)
  var hits = 0, tries = 0
  for number in 1..=200 {
    scenario = make_scenario(number)
    var day = Day(scenario.town)
    for job in 0..seen {
      day.drive(:job(job), scenario.piles)
      day.load([])
    }

    for job in seen..scenario.town.bookings.size {
      guess = guess_at(day, job)
      tries += 1
      if guess.low <= volume_of(scenario.piles[job]) <= guess.high { hits += 1 }
    }
  }

  expect 75 <= 100 * hits / tries <= 85
}
