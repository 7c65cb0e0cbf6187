// A game is kept as its moves, and the day is worked out from them. So undoing is dropping a move,
// and nothing that's saved can describe a truck that breaks the rules.
import ./day { Day, Move }
import ./peeking { after_move, day_after }
import ./rulebook { cost_of_let_downs, is_within_limits, leads_to, may_play }
import ./scenario { Scenario }
import ./totals {
  a_move_bills_once, a_move_loses_nothing, has_no_empty_pile, is_all_there, is_billed_once,
}

// `moves` stops short of the first one that was refused, as it might be in a damaged save.
pub data Replay { day: Day, moves: List<Move> }

pub fn replay(scenario: Scenario, moves: [Move]) -> Replay {
  claim leads_to(scenario, result.moves, result.day)
  claim is_within_limits(result.day.truck.items, scenario.town.limits)
  claim is_all_there(result.day, scenario.piles)
  claim if has_no_empty_pile(scenario.town, scenario.piles) {
    is_billed_once(result.day, scenario.piles)
  }

  // Let-downs are charged once, and only when the day has ended.
  claim result.day.books.let_downs
    == if result.day.phase == :over { cost_of_let_downs(result.day) } else { 0 }

  // No move is skipped or made up, and no valid one is dropped.
  claim result.moves.size <= moves.size and result.moves == moves[..result.moves.size]
  claim if result.moves.size < moves.size { not may_play(result.day, moves[result.moves.size]) }

  // These two are for peeking.stet.
  claim day_after(scenario, result.moves) == result.day
  claim if result.moves.size < moves.size {
    after_move(result.day, moves[result.moves.size], scenario.piles) is none
  }

  var day = Day(scenario.town)
  for index, move in moves {
    invariant day.town == scenario.town
    invariant leads_to(scenario, moves[..index], day)
    invariant day_after(scenario, moves[..index]) == day
    invariant day.books.let_downs == if day.phase == :over { cost_of_let_downs(day) } else { 0 }
    invariant is_all_there(day, scenario.piles)
    invariant if has_no_empty_pile(scenario.town, scenario.piles) {
      is_billed_once(day, scenario.piles)
    }

    spec before = day
    day.play(move, scenario.piles) catch _ { return Replay { day, moves: moves[..index] } }
    proof a_move_loses_nothing(before, move, scenario.piles, day)
    proof if has_no_empty_pile(scenario.town, scenario.piles)
        and is_billed_once(before, scenario.piles) {
      a_move_bills_once(before, move, scenario.piles, day)
    }
  }

  Replay { day, moves }
}
