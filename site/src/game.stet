// The game that's being played. It's saved after every move, and every change to the draft.
import storage
import ./our_days
import ./pointer
import ./reviewing { FinishedGame }
import ./rules/advice { Advice, advise }
import ./rules/bests { Bests }
import ./rules/day { Move }
import ./rules/draft { SavedDraft, draft_behind }
import ./rules/own_days { Edit, OwnGame }
import ./rules/plan { Plan }
import ./rules/replay { replay }
import ./rules/saved_game { Game, SavedGame }
import ./rules/scenario { DayNumber, Scenario, make_scenario }

// The page asks a port for its day so that a test can change the piles and nothing else.
pub port Days {
  scenario(number: DayNumber) pure -> Scenario
}

pub data NumberedDays {}

pub NumberedDays is Days {
  fn scenario(self, number: DayNumber) -> Scenario { make_scenario(number) }
}

live saved = storage.slot("game", SavedGame {}, on.outside_change: pointer.clear())
live saved_bests = storage.slot("bests", Bests {})

pub live bests = @saved_bests.value.days

// Each part has a live value of its own, so that a change to the draft doesn't replay the day.
live current = @saved.value.resumed(our_days.all)
live which_day = @current.which_day
live saved_moves = @current.moves
pub live saved_draft = @current.draft

// An own day counts as day 1.
pub live day_number = @saved.value.day_number
pub live next_day_number: DayNumber = DayNumber.of(@day_number + 1) else 1

// The own day that's being played, or none on a numbered day.
pub live own_id: Int? = if @which_day is :own(id, _) { id } else { none }
pub live title = our_days.all.find(@own_id)?.name else "Day {@day_number}"

// This holds the piles that haven't been seen, so it's private.
live scenario = match @which_day {
  :numbered(number) => Days.scenario(number)
  :own(_, plan) => plan.scenario()
}

live played = replay(@scenario, @saved_moves)

pub live day = @played.day
pub live moves = @played.moves
pub live is_unfinished = not @moves.is_empty() and @day.phase != :over

// There's advice whenever the next stop has to be chosen.
pub live advice: Advice? = if @day.phase == :choosing { advise(@day) } else { none }

live finished: FinishedGame? = if @day.phase == :over {
  FinishedGame { scenario: @scenario, moves: @moves }
} else {
  none
}

// An own day can have a hundred stops.
live reviewer = reviewing.reviewer(@finished, may_be_slow: @own_id is not none)
pub live review = @reviewer.review

// Playing

// A move that the rules refuse changes nothing.
pub fn play(move: Move) {
  after = replay(@scenario, @moves + [move])
  if after.moves.size == @moves.size { return }
  keep(after.moves, none)
  if after.day.phase == :over { record(after.day.books.profit()) }
}

fn record(profit: Int) {
  match copy @which_day {
    :numbered(number) => @saved_bests.change(it => it.record(number, profit))
    :own(id, plan) => our_days.record(OwnGame { id, plan }, profit)
  }
}

pub fn undo() {
  if not @moves.is_empty() { rewind(@moves.size - 1) }
}

// Work that's taken back becomes the draft again.
pub fn rewind(moves_to_keep: Int) {
  keep(@moves[..moves_to_keep], draft_behind(@moves[moves_to_keep]))
}

pub fn keep_draft(draft: SavedDraft?) { keep(@moves, draft) }

fn keep(moves: [Move], draft: SavedDraft?) { save(Game { which_day: @which_day, moves, draft }) }

fn save(game: Game) {
  @saved.set(game.saved())
  pointer.clear()
}

// Changing the day

pub fn start_day(number: DayNumber) { save(Game { which_day: :numbered(number) }) }

pub fn start_own_day(id: Int) {
  chosen = our_days.all.find(id) else return
  save(Game { which_day: :own(id, chosen.plan) })
}

pub fn copy_of_day() -> Plan { Plan.copy_of(@scenario) }

// Returns whether that started the day: a new one, or the one being played, on other figures.
pub fn save_own_day(change: Edit) -> Bool {
  (id, before) = our_days.save(change)
  starts = before.map(it => @own_id == id and not change.only_renames(it)) else true
  if starts { start_own_day(id) }
  starts
}

pub fn delete_own_day(id: Int) {
  was_playing = @own_id == id
  our_days.delete(id)
  if was_playing { start_day(1) }
}
