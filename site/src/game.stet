// The game that's being played. It's saved after every move.
import json { Json }
import storage
import ./rules/advice { Advice, advise }
import ./rules/day { Move }
import ./rules/replay { replay }
import ./rules/scenario { DayNumber, make_scenario }

data SavedGame { day_number: DayNumber = 1, moves: List<Move> = [] }
SavedGame is Json

live saved = storage.slot("game", SavedGame {})

pub live day_number = @saved.value.day_number
pub live scenario = make_scenario(@day_number)
live played = replay(@scenario, @saved.value.moves)
pub live day = @played.day
pub live moves = @played.moves

// There's advice whenever the next stop has to be chosen.
pub live advice: Advice? = if @day.phase == :choosing { advise(@day) } else { none }

// A move that the rules refuse changes nothing.
pub fn play(move: Move) { keep(replay(@scenario, @moves + [move]).moves) }

pub fn undo() { keep(@moves[..max(@moves.size - 1, 0)]) }

fn keep(moves: [Move]) { @saved.set(SavedGame { day_number: @day_number, moves }) }
