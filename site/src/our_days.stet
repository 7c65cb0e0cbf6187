// The own days that are kept in this browser. game.stet saves and deletes them through here, since
// either may end the game that's being played.
import storage
import ./pointer
import ./rules/own_days { Edit, OwnDay, OwnDays, OwnGame }

live saved = storage.slot("own_days", OwnDays(), on.outside_change: pointer.clear())

pub live all = @saved.value

// Returns the day's id, and the day as it was before, which is none if it's new.
pub fn save(change: Edit) -> (Int, OwnDay?) {
  @saved.change(it => {
    before = copy it.find(change.id)
    (it.save(change), before)
  })
}

pub fn delete(id: Int) { @saved.change(it => it.delete(id)) }

pub fn record(game: OwnGame, profit: Int) { @saved.change(it => it.record(game, profit)) }
