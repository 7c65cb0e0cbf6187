import ./helpers { fingerprint, one_street_town, same_piles }
import ./junk { Thing, ids_of }
import ./scenario { DayNumber, make_scenario }
import ./town { Time }

// The truck is at job 6, a block from the charity shop, with this load aboard.
fn carrying(things: [Thing], charity_closes: Time = 14 * 60) -> Day {
  var day = Day(one_street_town(charity_closes: charity_closes))
  day.drive(:job(6), same_piles(things))
  day.load(ids_of(day.pile_here()))
  day
}

test "a truck that's full of trash is sent to the dump" {
  expect advise(carrying(List.filled(8, Thing.couch))).best.place == :site(:dump)
}

test "a truck that's full of sofas is sent to the charity shop, until it would be too late" {
  sofas = List.filled(8, Thing.sofa)  // They're aboard at 8:49, and the shop is 5 minutes away.
  expect advise(carrying(sofas, charity_closes: 8 * 60 + 55)).best.place == :site(:charity)
  late = advise(carrying(sofas, charity_closes: 8 * 60 + 54))
  expect late.best.place == :site(:dump)
  expect late.profit_after(:site(:charity)) is none
}

test "an empty truck is sent to a job" {
  expect advise(Day(one_street_town())).best.place is :job(_)
}

test "going home is forecast exactly" {
  // $50 and $75 for the job, less 17 + 4 + 17 minutes, and $58 for the couch overnight.
  expect advise(carrying([:couch])).profit_after(:yard) == 29
}

test "every habit gets to the end of any day" (number: DayNumber, habit: Habit) {
  scenario = make_scenario(number)
  var day = Day(scenario.town)
  finish_day(edit day, habit, scenario.piles)
  expect day.clock < 19 * 60
}

test "over twenty days, the console makes a fifth more than trusting the quotes does" {
  set_time_limit(120s)
  var advised = 0, naive = 0
  for number in 1..=20 {
    scenario = make_scenario(number)
    var with_console = Day(scenario.town), without = Day(scenario.town)
    follow_console(edit with_console, scenario.piles)
    finish_day(edit without, :naive, scenario.piles)
    advised += with_console.books.profit()
    naive += without.books.profit()
  }

  expect advised * 5 >= naive * 6
}

test "a stop where nothing would be moved isn't considered" {
  expect advise(carrying(List.filled(8, Thing.couch))).profit_after(:job(5)) is none
  expect advise(carrying([:lamp, :washer, :washer, :washer])).profit_after(:site(:charity)) is none
}

// Every forecast and pick as the console plays a day, and what trusting the quotes makes of it.
fn console_log(number: DayNumber) -> List<Text> {
  scenario = make_scenario(number)
  var day = Day(scenario.town), naive = Day(scenario.town), lines = List<Text>()
  while day.phase != :over {
    advice = advise(day)
    for forecast in advice.forecasts {
      lines.push("{day.town.name_of(forecast.place)} {forecast.profit}")
    }

    day.drive(advice.best.place, scenario.piles)
    if day.phase == :working { work_as_planned(edit day) }
    lines.push(day.truck.items.map(item => "{item.id}").join(" "))
  }

  finish_day(edit naive, :naive, scenario.piles)
  lines + ["{day.books.profit()} {naive.books.profit()}"]
}

// The owner wants numbered days' advice to stay as it is, so don't just copy in a new value.
test "the advice on numbered days is as it has always been" {
  set_time_limit(120s)
  expect fingerprint([1, 2, 3, 42, 365, 4096, 9999].flat_map(number => console_log(number)))
    == 3749504869
}
