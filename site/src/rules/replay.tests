import ./helpers { one_street_town, same_piles }
import ./junk { ids_of }

test "a replay stops at the first move that's refused, though later ones would do" {
  scenario = Scenario { town: one_street_town(), piles: same_piles([:sofa, :bags]) }
  moves: List<Move> = [:drive(:job(0)), :load([1, 0]), :drive(:site(:scrapyard)), :drive(:yard)]
  played = replay(scenario, moves)
  expect played.moves == moves[..2]
  expect (played.day.place, ids_of(played.day.truck.items)) == (:job(0), [1, 0])
}

test "an unload that names something that isn't aboard, or names it twice, is refused" {
  scenario = Scenario { town: one_street_town(), piles: same_piles([:sofa, :bags]) }
  ids: List<Int> = each([77], [0, 1], [0, 0])  // The bags, which are 1, were left at the job.
  moves: List<Move> = [:drive(:job(0)), :load([0]), :drive(:site(:dump)), :unload(ids)]
  expect replay(scenario, moves).moves == moves[..3]
}

test "a drive to a job that isn't booked is refused" {
  scenario = Scenario { town: one_street_town(), piles: same_piles([:sofa]) }
  expect replay(scenario, [:drive(:job(each(7, 8, 9)))]).moves == []
}
