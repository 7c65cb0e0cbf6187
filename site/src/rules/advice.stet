// The console's suggestion for the next stop. It imagines several versions of the piles that it
// hasn't seen, plays out the rest of the day from each stop, and suggests the one that ends best.
import random
import ./books { dollars_a_minute, overnight_cost }
import ./day { Day, Piles }
import ./guess { guess_at }
import ./habits { Habit, finish_day, take_a_step }
import ./picks { draft_on_arrival, work_carefully, work_roughly }
import ./piles { make_pile, usual_excess }
import ./rulebook { is_open, is_taken }
import ./town { Place, most_jobs }

const imagined_days = 5
const good_habits: List<Habit> = [:nearest, :steady, :urgent]

// `profit` is what the whole day is expected to make if the truck goes there next.
pub data Forecast { place: Place, profit: Int }

// There's a forecast for the yard, and for each open stop where the console would move something.
pub data Advice { best: Forecast, forecasts: List<Forecast> }

pub fn Advice.profit_after(self, place: Place) -> Int? {
  @forecasts.first_where(forecast => forecast.place == place)?.profit
}

pub fn advise(day: Day) -> Advice {
  require day.phase == :choosing
  claim day.obstacle_to(result.best.place) is none
  claim every forecast in result.forecasts { forecast.profit <= result.best.profit }
  claim every forecast in result.forecasts { is_open(day, forecast.place) }

  // The partners are never sent to a locked gate, or to a site that would take nothing of theirs.
  claim if result.best.place is :site(site) {
    day.clock + day.town.drive_minutes(day.place, :site(site)) < day.town.gate(site).closes
      and any item in day.truck.items { is_taken(day.town, site, item.thing.kind) }
  }

  worlds = List.filled_by(imagined_days, world => imagine_piles(day, world))
  var best = forecast_for(day, :yard, worlds), forecasts = [best].list()
  for place in day.town.places() {
    if place == :yard or day.obstacle_to(place) is not none { continue }
    if worlds.all(piles => draft_on_arrival(day, place, piles).ticked.is_empty()) { continue }
    forecast = forecast_for(day, place, worlds)
    forecasts.push(forecast)
    if forecast.profit > best.profit { best = forecast }
  }

  Advice { best, forecasts }
}

// The worlds are spread evenly over each guess's range. Each job has a seed of its own, so that
// seeing one pile doesn't reshuffle the others.
fn imagine_piles(day: Day, world: Int) -> Piles {
  var piles: Piles = [[]; most_jobs]
  for job, booking in day.town.bookings {
    guess = guess_at(day, job)
    volume = guess.low + (guess.high - guess.low) * world / (imagined_days - 1)
    var rng = random.stream(world, job)
    piles[job] = make_pile(job, booking.job_type, volume - usual_excess, edit rng)
  }

  piles
}

// One habit has to serve for all the worlds, since the partners can't know which they're in.
fn forecast_for(day: Day, place: Place, worlds: [Piles]) -> Forecast {
  claim result.place == place

  totals =
    good_habits.map(habit => worlds.sum(piles => profit_by_way_of(copy day, place, habit, piles)))
  best_total = totals.max() else panic("there's at least one good habit")
  Forecast { place, profit: best_total / worlds.size }
}

// The habits work on while there are jobs, which pays on the usual terms. On others they might wait
// for hours or lose on every load, so there the day counts as ending wherever that's best.
fn profit_by_way_of(take day: Day, place: Place, habit: Habit, piles: Piles) -> Int {
  day.drive(place, piles) catch _ { panic("only open stops are forecast") }
  if day.phase == :over { return day.books.profit() }
  if day.town.has_usual_terms() {
    profit_if_played_out(day, habit, piles)
  } else {
    profit_if_ended_at_its_best(day, habit, piles)
  }
}

fn profit_if_played_out(take day: Day, habit: Habit, piles: Piles) -> Int {
  finish_day(edit day, habit, piles)
  day.books.profit()
}

// The truck has just come to a stop. The day may end after the work there, or after any later work.
fn profit_if_ended_at_its_best(take day: Day, habit: Habit, piles: Piles) -> Int {
  work_roughly(edit day)
  var best = profit_if_ended(day)
  while day.phase != :over {
    take_a_step(edit day, habit, piles)
    if day.phase == :choosing { best = max(best, profit_if_ended(day)) }
  }

  best
}

fn profit_if_ended(day: Day) -> Int {
  day.books.profit()
    - day.town.drive_minutes(day.place, :yard) * dollars_a_minute
    - day.truck.items.sum(overnight_cost)
    - day.let_down_cost()
}

// Plays the day to its end, taking every suggestion.
pub fn follow_console(edit day: Day, piles: Piles) {
  while day.phase != :over {
    if day.phase == :working {
      work_carefully(edit day)
    } else {
      day.drive(advise(day).best.place, piles) catch _ { panic("the suggestion was blocked") }
    }
  }
}
