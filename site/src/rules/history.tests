import ./habits { Habit, finish_day }
import ./scenario { DayNumber, make_scenario }

test "the log and the timeline account for the whole day" (number: DayNumber, habit: Habit) {
  scenario = make_scenario(number)
  var day = Day(scenario.town)
  finish_day(edit day, habit, scenario.piles)
  var logged = Books {}
  for stop in stops_of(day) { logged = logged.plus(stop.books) }

  expect logged == day.books

  var clock = day.town.start
  for span in spans_of(day) {
    expect span.from == clock
    clock += span.minutes
  }

  expect clock == day.clock
}
