// Keeps the review of a finished game up to date. It's only handed a day's piles once that's over.
import worker
import ./rules/day { Move }
import ./rules/review { Review, review_of }
import ./rules/scenario { Scenario }

pub data FinishedGame { scenario: Scenario, moves: List<Move> }

data Reviewed { game: FinishedGame, review: Review }

fn review_game(game: FinishedGame) -> Review { review_of(game.scenario, game.moves) }

// A review that takes seconds would freeze the page. So one that may be slow comes a moment later,
// from a worker, unless that can't be loaded.
pub helper reviewer(finished: FinishedGame?, may_be_slow: Bool) {
  var latest: Reviewed? = none

  pub live review: Review? = if not may_be_slow {
    finished.map(game => review_game(game))
  } else if @latest is some(done) and done.game == finished {
    done.review
  } else {
    none
  }

  task review_in_worker {
    run while may_be_slow
    restart on finished

    game = copy finished else return
    found = await worker.run(() => review_game(game)) else review_game(game)
    @latest = Reviewed { game, review: found }
  }
}
