import ./helpers { any_plan }
import ./picks { suggested_draft }
import ./replay { replay }
import ./scenario { DayNumber, make_scenario }

// The moves of partners who take every suggestion, and confirm every draft as it's offered.
fn obedient_moves(scenario: Scenario) -> List<Move> {
  var moves = List<Move>()
  loop {
    played = replay(scenario, moves)
    expect played.moves == moves
    match played.day.phase {
      :choosing => moves.push(:drive(advise(played.day).best.place))
      :working => moves.push(suggested_draft(played.day).move_in(played.day))
      :over => return moves
    }
  }
}

// Two days that differ usually make the same profit, so this compares each thing that was done.
fn expect_the_consoles_day(scenario: Scenario) {
  moves = obedient_moves(scenario)
  (day, review) = (replay(scenario, moves).day, review_of(scenario, moves))
  for at, event in day.events { expect review.advised.events.get(at) == event }

  expect review.advised.books == day.books and review.departures.is_empty()
}

test "following the console in everything is the console's own day" (number: DayNumber) {
  set_time_limit(120s)
  expect_the_consoles_day(make_scenario(number))
}

test "following the console in everything is its own day on any own day, too" (seed: Int) {
  set_time_limit(120s)
  expect_the_consoles_day(any_plan(seed).scenario())
}
