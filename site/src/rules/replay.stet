// A game is kept as its moves, and the day is worked out from them. So undoing is dropping a move,
// and nothing that's saved can describe a truck that breaks the rules.
import ./day { Day, Move }
import ./scenario { Scenario }

// `moves` stops short of the first one that was refused, as it might be in a damaged save.
pub data Replay { day: Day, moves: List<Move> }

pub fn replay(scenario: Scenario, moves: [Move]) -> Replay {
  var day = Day(scenario.town)
  for index, move in moves {
    day.play(move, scenario.piles) catch _ { return Replay { day, moves: moves[..index] } }
  }

  Replay { day, moves }
}
