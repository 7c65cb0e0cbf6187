// The game that's being played. It's saved after every move, and every change to the draft.
import storage
import worker
import ./pointer
import ./rules/advice { Advice, advise }
import ./rules/bests { Bests }
import ./rules/day { Move }
import ./rules/draft { SavedDraft, draft_behind }
import ./rules/own_days { Edit, OwnDays, OwnGame }
import ./rules/plan { Plan }
import ./rules/replay { replay }
import ./rules/review { Review, review_of }
import ./rules/saved_game { Game, SavedGame }
import ./rules/scenario { DayNumber, Scenario, make_scenario }

// The page asks a port for its day so that a test can change the piles and nothing else.
pub port Days {
  scenario(number: DayNumber) pure -> Scenario
}

pub data NumberedDays {}

pub NumberedDays is Days {
  fn scenario(self, number: DayNumber) -> Scenario { make_scenario(number) }
}

live saved = storage.slot("game", SavedGame {}, on.outside_change: pointer.clear())
live saved_bests = storage.slot("bests", Bests {})
live saved_own_days = storage.slot("own_days", OwnDays(), on.outside_change: pointer.clear())

pub live bests = @saved_bests.value.days
pub live day_number = @saved.value.day_number
pub live next_day_number: DayNumber = DayNumber.of(@day_number + 1) else 1

pub live own_days = @saved_own_days.value

// Each part has a live value of its own, so that a change to the draft doesn't replay the day.
live current = @saved.value.resumed(@own_days)
live which_day = @current.which_day
live saved_moves = @current.moves
pub live saved_draft = @current.draft

// The own day that's being played, or none on a numbered day.
pub live own_id: Int? = if @which_day is :own(id, _) { id } else { none }
pub live title = @own_days.find(@own_id)?.name else "Day {@day_number}"

// This holds the piles that haven't been seen, so it stays in this file.
live scenario = match @which_day {
  :numbered(number) => Days.scenario(number)
  :own(_, plan) => plan.scenario()
}

live played = replay(@scenario, @saved_moves)

pub live day = @played.day
pub live moves = @played.moves
pub live is_unfinished = not @moves.is_empty() and @day.phase != :over

// There's advice whenever the next stop has to be chosen.
pub live advice: Advice? = if @day.phase == :choosing { advise(@day) } else { none }

// There's a review once the day is over, though an own day's comes a moment later.
pub live review: Review? = if @day.phase != :over {
  none
} else if @own_id is none {
  review_of(@scenario, @moves)
} else if @own_review is some(done) and done.scenario == @scenario and done.moves == @moves {
  done.review
} else {
  none
}

data OwnReview { scenario: Scenario, moves: List<Move>, review: Review }

var own_review: OwnReview? = none

// An own day can have a hundred stops, whose review takes seconds, and would freeze the page. So
// it's done in a worker, unless that can't be loaded.
task review_own_day {
  run while @day.phase == :over and @own_id is not none
  restart on @scenario, @moves

  (whole_day, made) = (@scenario, @moves)
  found = await worker.run(() => review_of(whole_day, made)) else review_of(whole_day, made)
  @own_review = OwnReview { scenario: whole_day, moves: made, review: found }
}

// A move that the rules refuse changes nothing.
pub fn play(move: Move) {
  after = replay(@scenario, @moves + [move])
  if after.moves.size == @moves.size { return }
  keep(after.moves, none)
  if after.day.phase == :over { record(after.day.books.profit()) }
}

fn record(profit: Int) {
  match copy @which_day {
    :numbered(number) => @saved_bests.change(it => it.record(number, profit))
    :own(id, plan) => @saved_own_days.change(it => it.record(OwnGame { id, plan }, profit))
  }
}

pub fn start_day(number: DayNumber) { save(Game { which_day: :numbered(number) }) }

pub fn start_own_day(id: Int) {
  chosen = @own_days.find(id) else return
  save(Game { which_day: :own(id, chosen.plan) })
}

pub fn copy_of_day() -> Plan { Plan.copy_of(@scenario) }

// Returns whether that started the day: a new one, or the one being played, on other figures.
pub fn save_own_day(change: Edit) -> Bool {
  (id, before) = @saved_own_days.change(it => {
    earlier = copy it.find(change.id)
    (it.save(change), earlier)
  })

  starts = if before is some(day_before) {
    @own_id == id and not change.only_renames(day_before)
  } else {
    true
  }

  if starts { start_own_day(id) }
  starts
}

pub fn delete_own_day(id: Int) {
  was_playing = @own_id == id
  @saved_own_days.change(it => it.delete(id))
  if was_playing { start_day(1) }
}

pub fn undo() {
  if not @moves.is_empty() { rewind(@moves.size - 1) }
}

// Work that's taken back becomes the draft again.
pub fn rewind(moves_to_keep: Int) {
  keep(@moves[..moves_to_keep], draft_behind(@moves[moves_to_keep]))
}

pub fn keep_draft(draft: SavedDraft?) { keep(@moves, draft) }

fn keep(moves: [Move], draft: SavedDraft?) { save(Game { which_day: @which_day, moves, draft }) }

fn save(game: Game) {
  @saved.set(game.saved())
  pointer.clear()
}
