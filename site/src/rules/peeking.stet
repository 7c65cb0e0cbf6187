// The proof that a pile which hasn't been seen has no effect on a Day. The console and the views
// are given only a Day, and package.stet stops them from making the piles themselves. None of this
// is built into the page.
import ./day { Day, Move, Piles }
import ./replay { replay }
import ./scenario { Scenario }
import ./town { most_jobs }

// Change any of the piles that a game hasn't seen, and it's the same game in every detail.
pub proof fn unseen_piles_change_nothing(real: Scenario, other: Scenario, moves: [Move]) {
  require real.town == other.town
  claim if replay(real, moves) returns played
      and agree_where_seen(played.day, real.piles, other.piles) {
    if replay(other, played.moves) returns again { again == played }
  }

  if replay(real, moves) returns played and replay(other, played.moves) returns again {
    moves_ignore_unseen_piles(real, other, played.moves)
    if again.moves.size < played.moves.size {
      a_refusal_is_final(other, played.moves, again.moves.size + 1)
    }
  }
}

// The day after a move, or none if it's refused.
pub fn after_move(day: Day, move: Move, piles: Piles) -> Day? {
  var later = day
  later.play(move, piles) catch _ { return none }
  later
}

pub spec fn day_after(scenario: Scenario, moves: [Move]) -> Day? {
  last = moves.last() else return Day(scenario.town)
  after_move(try day_after(scenario, moves[..moves.size - 1]), last, scenario.piles)
}

spec fn agree_where_seen(day: Day, piles: Piles, others: Piles) -> Bool {
  every job in 0..most_jobs { day.seen[job] is none or piles[job] == others[job] }
}

proof fn a_move_ignores_unseen_piles(day: Day, move: Move, piles: Piles, others: Piles) {
  claim if after_move(day, move, piles) is some(later) and agree_where_seen(later, piles, others) {
    agree_where_seen(day, piles, others) and after_move(day, move, others) == later
  }
}

proof fn moves_ignore_unseen_piles(real: Scenario, other: Scenario, moves: [Move]) {
  require real.town == other.town
  claim if day_after(real, moves) is some(day) and agree_where_seen(day, real.piles, other.piles) {
    day_after(other, moves) == day
  }

  if moves.last() is some(last) {
    earlier = moves[..moves.size - 1]
    moves_ignore_unseen_piles(real, other, earlier)
    if day_after(real, earlier) is some(before) {
      a_move_ignores_unseen_piles(before, last, real.piles, other.piles)
    }
  }
}

proof fn a_refusal_is_final(scenario: Scenario, moves: [Move], count: Int) {
  require 0 <= count <= moves.size
  claim if day_after(scenario, moves[..count]) is none { day_after(scenario, moves) is none }

  if count < moves.size { a_refusal_is_final(scenario, moves[..moves.size - 1], count) }
}
