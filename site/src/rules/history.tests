import ./habits { Habit, finish_day }
import ./helpers { any_plan }
import ./scenario { DayNumber, Scenario, make_scenario }

fn expect_all_accounted_for(scenario: Scenario, habit: Habit) {
  var day = Day(scenario.town)
  finish_day(edit day, habit, scenario.piles)
  var logged = Books {}
  for stop in stops_of(day) { logged = logged.plus(stop.books) }

  expect logged == day.books

  var clock = day.town.start
  for span in spans_of(day) {
    expect span.from == clock
    clock += span.minutes
  }

  expect clock == day.clock
}

test "the log and the timeline account for the whole day" (number: DayNumber, habit: Habit) {
  expect_all_accounted_for(make_scenario(number), habit)
}

test "they account for the whole of any own day too" (seed: Int, habit: Habit) {
  expect_all_accounted_for(any_plan(seed).scenario(), habit)
}
