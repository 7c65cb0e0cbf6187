// A finished day, set against what the console would have done with it.
import ./advice { advise, follow_console }
import ./day { Day, Move }
import ./habits { finish_day }
import ./scenario { Scenario }
import ./town { Place }

// A stop that the partners chose against the suggestion, after `moves_before` moves. `cost` is what
// the console made of that at the time, and is none for a stop that it wouldn't consider.
pub data Departure { key moves_before: Int, time: Int, chosen: Place, suggested: Place, cost: Int? }

// `advised` and `naive` are the same day, played by the console and by trusting the quotes.
pub data Review { advised: Day, naive: Day, departures: List<Departure> }

pub fn review_of(scenario: Scenario, moves: [Move]) -> Review {
  var advised = Day(scenario.town), naive = Day(scenario.town)
  follow_console(edit advised, scenario.piles)
  finish_day(edit naive, :naive, scenario.piles)
  Review { advised, naive, departures: departures_in(scenario, moves) }
}

fn departures_in(scenario: Scenario, moves: [Move]) -> List<Departure> {
  var day = Day(scenario.town), departures = List<Departure>()
  for moves_before, move in moves {
    if move is :drive(chosen) and day.phase == :choosing {
      advice = advise(day)
      if chosen != advice.best.place {
        cost = advice.profit_after(chosen).map(profit => advice.best.profit - profit)
        departures.push(Departure {
          moves_before,
          time: day.clock,
          chosen,
          suggested: advice.best.place,
          cost,
        })
      }
    }

    day.play(move, scenario.piles) catch _ { panic("only moves that were played are reviewed") }
  }

  departures
}
