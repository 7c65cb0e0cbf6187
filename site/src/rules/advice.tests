import ./habits { next_stop }
import ./helpers { any_plan, carrying, fingerprint, one_street_town }
import ./junk { Thing }
import ./scenario { DayNumber, Scenario, make_scenario }
import ./town { Town }

test "a truck that's full of trash is sent to the dump" {
  expect advise(carrying(List.filled(8, Thing.couch), job: 6)).best.place == :site(:dump)
}

test "a truck that's full of sofas is sent to the charity shop, until it would be too late" {
  sofas = List.filled(8, Thing.sofa)  // They're aboard at 8:49, and the shop is 5 minutes away.
  in_time = advise(carrying(sofas, town: one_street_town(charity_closes: 8 * 60 + 55), job: 6))
  late = advise(carrying(sofas, town: one_street_town(charity_closes: 8 * 60 + 54), job: 6))
  expect in_time.best.place == :site(:charity)
  expect late.best.place == :site(:dump)
  expect late.profit_after(:site(:charity)) is none
}

test "an empty truck is sent to a job" {
  expect advise(Day(one_street_town())).best.place is :job(_)
}

test "going home is forecast exactly" {
  // $50 and $75 for the job, less 17 + 4 + 17 minutes, and $58 for the couch overnight.
  expect advise(carrying([:couch], job: 6)).profit_after(:yard) == 29
}

test "every habit gets to the end of any day" (number: DayNumber, habit: Habit) {
  scenario = make_scenario(number)
  var day = Day(scenario.town)
  finish_day(edit day, habit, scenario.piles)
  expect day.clock < 19 * 60
}

test "over twenty days, the console makes a fifth more than trusting the quotes does" {
  set_time_limit(120s)
  var advised = 0, naive = 0
  for number in 1..=20 {
    scenario = make_scenario(number)
    var with_console = Day(scenario.town), without = Day(scenario.town)
    follow_console(edit with_console, scenario.piles)
    finish_day(edit without, :naive, scenario.piles)
    advised += with_console.books.profit()
    naive += without.books.profit()
  }

  expect advised * 5 >= naive * 6
}

test "a stop where nothing would be moved isn't considered" {
  expect advise(carrying(List.filled(8, Thing.couch), job: 6)).profit_after(:job(5)) is none
  expect advise(carrying([:lamp, :washer, :washer, :washer], job: 6)).profit_after(:site(:charity))
    is none
}

// Every forecast and pick as the console plays a day, and what trusting the quotes makes of it.
fn console_log(scenario: Scenario) -> List<Text> {
  var day = Day(scenario.town), naive = Day(scenario.town), lines = List<Text>()
  while day.phase != :over {
    advice = advise(day)
    for forecast in advice.forecasts {
      lines.push("{day.town.name_of(forecast.place)} {forecast.profit}")
    }

    day.drive(advice.best.place, scenario.piles)
    if day.phase == :working { work_carefully(edit day) }
    lines.push(day.truck.items.map(item => "{item.id}").join(" "))
  }

  finish_day(edit naive, :naive, scenario.piles)
  lines + ["{day.books.profit()} {naive.books.profit()}"]
}

// A game's review compares it with the console's play, so a change here changes what people are
// told about days that they've already played. Don't just copy in a new value.
test "the console's forecasts, picks and loads on seven numbered days match their fingerprint" {
  set_time_limit(120s)
  days = [1, 2, 3, 42, 365, 4096, 9999].map(number => make_scenario(number))
  expect fingerprint(days.flat_map(scenario => console_log(scenario))) == 2487998970
}

// Only own days have surcharges, windows and let-downs, and the second way to forecast.
test "the console's forecasts, picks and loads on twelve own days match their fingerprint" {
  set_time_limit(120s)
  days = List.filled_by(12, seed => any_plan(seed).scenario())
  expect fingerprint(days.flat_map(scenario => console_log(scenario))) == 1051630211
}

test "a job that's only worth its let-down is suggested only if there is one" {
  (let_down, best) = each((0, Place.yard), (500, Place.job(0)))
  var town = Town { ..one_street_town(), let_down }
  town.bookings = town.bookings[..1]
  town.bookings[0].opens = 12 * 60
  advice = advise(Day(town))
  expect advice.best.place == best
  expect advice.profit_after(:yard) == -let_down
}

test "a window that's too late to wait for doesn't put the console off the other jobs" {
  var town = one_street_town()
  town.bookings = town.bookings[..2]
  town.bookings[0].leaves = 20 * 60
  town.bookings[0].opens = 19 * 60
  advice = advise(Day(town))
  expect advice.best.place == :job(1) and advice.best.profit > 0
}

test "the nearest customer is left until their window opens" {
  var town = one_street_town()
  town.bookings[0].opens = 11 * 60
  expect advise(Day(town)).best.place != :job(0)
  expect next_stop(Day(town), each(Habit.all)) == :job(1)
}

test "what ending the day would make is what driving to the yard does make" (
  seed: Int,
  habit: Habit,
) {
  scenario = any_plan(seed).scenario()
  var day = Day(scenario.town)
  while day.phase != :over {
    if day.phase == :choosing {
      expect profit_if_ended(day) == profit_by_way_of(copy day, :yard, habit, scenario.piles)
    }

    take_a_step(edit day, habit, scenario.piles)
  }
}

test "over thirty own days, the console does better than trusting the quotes or staying home" {
  set_time_limit(120s)
  var advised = 0, naive = 0, at_home = 0
  for seed in 1..=30 {
    scenario = any_plan(seed).scenario()
    var with_console = Day(scenario.town), without = Day(scenario.town)
    at_home += profit_if_ended(without)
    follow_console(edit with_console, scenario.piles)
    finish_day(edit without, :naive, scenario.piles)
    advised += with_console.books.profit()
    naive += without.books.profit()
  }

  expect advised - max(naive, at_home) >= 30 * 200
}
