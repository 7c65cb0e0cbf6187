// The days that the partners have made, each with its best, and the game that's played on one.
import json { Json }
import unicode
import ./day { Move }
import ./draft { SavedDraft }
import ./plan { Plan }

pub const most_own_days = 20
pub const longest_name = 40

pub type DayName = Text where 1 <= it.char_count() <= longest_name

// The best is kept with its plan, so that one save changes both.
pub data OwnDay { key id: Int, name: DayName, plan: Plan, best: Int? = none }

// A game has a copy of the plan that its moves were made on. It's saved apart from the days, and
// another tab may have changed those.
pub data OwnGame { id: Int, plan: Plan, moves: List<Move> = [], draft: SavedDraft? = none }

// An id is never used again, so a tab can't take a new day for one that was deleted.
pub type OwnDays { pub readonly days: List<OwnDay> = [], next_id: Int = 1 }
  claim @days.size <= most_own_days
  claim every day in @days { day.id < @next_id }
  // allow(slow-guard): there are twenty days at most.
  claim every later in 0..@days.size {
    every earlier in 0..later { @days[earlier].id != @days[later].id }
  }

pub OwnDays is Json

pub fn OwnDays.new() -> OwnDays { OwnDays {} }

pub fn OwnDays.find(self, id: Int?) -> OwnDay? { @days.first_where(day => day.id == id) }

// Names are alike if they differ only in case, or in how a letter is encoded.
pub fn OwnDays.is_name_taken(self, name: Str, except: Int?) -> Bool {
  key = unicode.name_key(name)
  @days.any(day => day.id != except and unicode.name_key(day.name) == key)
}

pub fn OwnDays.has_room_for(self, id: Int?) -> Bool {
  @days.size < most_own_days or @find(id) is not none
}

// What the editor saves. `id` is none for a new day. A day that has been deleted since is new too.
pub data Edit { id: Int?, name: DayName, plan: Plan, has_new_piles: Bool }

// Whether the edit leaves this day's game and its best as they are.
pub fn Edit.only_renames(self, day: OwnDay) -> Bool { @plan == day.plan and not @has_new_piles }

pub type SaveRefusal = name_taken | too_many_days

// Returns the day's id.
pub fn OwnDays.save(edit self, change: Edit) -> Int {
  claim succeeds
    == ((old self).has_room_for(change.id) and not (old self).is_name_taken(change.name, change.id))
  claim if fails { identical(self, old self) }
  claim if succeeds {
    any day in @days {
      day.id == result and day.name == change.name and day.plan == change.plan
    }
  }

  // A best only ever stays with the very figures and piles that it was made on.
  claim every day in @days {
    day.best is none or any before in old @days {
      before.id == day.id and before.plan == day.plan and before.best == day.best
    }
  }

  // New piles clear it, a new name doesn't, and no other day is touched.
  claim every at, before in old @days {
    at < @days.size
      and if fails or before.id != change.id {
        @days[at] == before
      } else if before.plan == change.plan and not change.has_new_piles {
        @days[at].best == before.best
      } else {
        @days[at].best is none
      }
  }

  if @is_name_taken(change.name, change.id) { fail SaveRefusal.name_taken }
  if not @has_room_for(change.id) { fail SaveRefusal.too_many_days }
  if edit @days.first_where(day => day.id == change.id) is some(day) {
    if not change.only_renames(day) { day.best = none }
    day.name = change.name
    day.plan = change.plan
    return day.id
  }

  @days.push(OwnDay { id: @next_id, name: change.name, plan: change.plan })
  @next_id += 1
  @next_id - 1
}

pub fn OwnDays.delete(edit self, id: Int) {
  claim @days == (old @days).filter(day => day.id != id)

  @days.retain(day => day.id != id)
}

pub fn OwnDays.record(edit self, game: OwnGame, profit: Int) {
  // A result counts just for the day and the plan that it was played on, and never lowers a best.
  claim @days.size == old @days.size
  claim every at, before in old @days {
    if before.id == game.id and before.plan == game.plan {
      @days[at] == OwnDay { ..before, best: max(before.best else profit, profit) }
    } else {
      @days[at] == before
    }
  }

  if edit @days.first_where(day => day.id == game.id) is some(day) and day.plan == game.plan {
    day.best = max(day.best else profit, profit)
  }
}

// A saved game as it stands now. It starts again if its day has changed, and is none if that's
// gone.
pub fn OwnDays.resume(self, game: OwnGame) -> OwnGame? {
  claim (result is none) == every day in @days { day.id != game.id }

  // Moves are only ever played on the figures and piles that they were made on.
  claim if result is some(resumed) {
    (any day in @days {
      day.id == game.id and day.id == resumed.id and day.plan == resumed.plan
    })
      and if resumed.plan == game.plan {
        resumed == game
      } else {
        resumed.moves.is_empty() and resumed.draft is none
      }
  }

  day = try @find(game.id)
  if day.plan == game.plan { game } else { OwnGame { id: day.id, plan: day.plan } }
}
