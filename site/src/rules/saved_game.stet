// A game, and the form in which it's saved. Only this file knows that the form differs between
// numbered days and own days.
import json { Json }
import ./day { Move }
import ./draft { SavedDraft }
import ./own_days { OwnDays, OwnGame }
import ./plan { Plan }
import ./scenario { DayNumber }

pub type WhichDay = numbered(DayNumber) | own(id: Int, plan: Plan)

// `draft` is none until the partners change the console's.
pub data Game { which_day: WhichDay, moves: List<Move> = [], draft: SavedDraft? = none }

// While an own day is played, the other fields have their defaults. So if that day is deleted, or
// an older page reads this, it's day 1 with no moves made.
pub data SavedGame {
  day_number: DayNumber = 1,
  moves: List<Move> = [],
  draft: SavedDraft? = none,
  own: OwnGame? = none,
}

pub SavedGame is Json

pub fn Game.saved(self) -> SavedGame {
  match @which_day {
    :numbered(day_number) => SavedGame { day_number, moves: @moves, draft: @draft }
    :own(id, plan) => SavedGame { own: OwnGame { id, plan, moves: @moves, draft: @draft } }
  }
}

pub fn SavedGame.resumed(self, own_days: OwnDays) -> Game {
  if @own is some(saved) and own_days.resume(saved) is some(own) {
    return Game { which_day: :own(own.id, own.plan), moves: own.moves, draft: own.draft }
  }

  Game { which_day: :numbered(@day_number), moves: @moves, draft: @draft }
}
