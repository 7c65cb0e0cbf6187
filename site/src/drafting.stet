// The work that's being chosen at a stop. Each change to it is saved with the game.
import extra/sortable
import ./game
import ./rules/draft { Draft }
import ./rules/picks { suggested_draft }

// The draft is the console's until the partners change it.
pub live draft =
  game.saved_draft.map(own => own.restored_in(game.day)) else suggested_draft(game.day)

pub live rows = @draft.rows_in(game.day)

pub fn toggle(id: Int) { change_draft(it => it.toggle(id)) }

pub fn tick_only(ids: [Int]) { change_draft(it => it.ticked = ids) }

pub fn reorder(move: sortable.Move<Int>) {
  var moved = copy @rows
  move.apply(edit moved, item => item.id)
  change_draft(it => it.set_rows(moved, game.day))
}

pub fn reset() { game.keep_draft(none) }

fn change_draft(change: fn(edit Draft)) {
  var changed = copy @draft
  change(edit changed)
  game.keep_draft(changed.saved_in(game.day))
}

// While a row is in the air, the list shows an order that the draft doesn't have yet. Each stop's
// list sets this as it appears, and keeps it up to date.
pub var is_holding_row = false

pub fn set_holding_row(is_holding: Bool) { @is_holding_row = is_holding }

pub fn confirm() {
  if not @is_holding_row { game.play(@draft.move_in(game.day)) }
}
