import ./helpers { any_plan }

fn edit_of(id: Int?, name: DayName, seed: Int, has_new_piles: Bool = false) -> Edit {
  Edit { id, name, plan: any_plan(seed), has_new_piles }
}

// Day 1 is Tuesday, on plan 1, with a best of $50.
fn with_tuesday() -> OwnDays {
  var own = OwnDays()
  id = own.save(edit_of(none, "Tuesday", 1))
  for profit in [-24, 50, 10] { own.record(OwnGame { id, plan: any_plan(1) }, profit) }

  own
}

test "a best outlasts a new name, but not other figures or new piles" {
  (seed, has_new_piles, best) =
    each<(Int, Bool, Int?)>((1, false, some(50)), (2, false, none), (1, true, none))
  var own = with_tuesday()
  expect own.save(edit_of(1, "Wednesday", seed, has_new_piles: has_new_piles)) == 1
  expect own.days == [OwnDay { id: 1, name: "Wednesday", plan: any_plan(seed), best }]
}

test "a game from before an edit starts again, and its result isn't recorded" {
  var own = with_tuesday()
  game = OwnGame { id: 1, plan: any_plan(1), moves: [:drive(:yard)] }
  expect own.resume(game) == game
  _ = own.save(edit_of(1, "Tuesday", 2))
  own.record(game, 900)
  expect own.days[0].best is none
  expect own.resume(game) == OwnGame { id: 1, plan: any_plan(2) }
}

test "a deleted day's game isn't taken for that of a new day just like it" {
  var own = with_tuesday()
  own.delete(1)
  expect own.save(edit_of(1, "Tuesday", 1)) == 2
  expect own.resume(OwnGame { id: 1, plan: any_plan(1) }) is none
}

test "a name can't be like another day's, though a day may keep its own" {
  var own = with_tuesday()
  expect own.save(edit_of(none, each("Tuesday", "TUESDAY"), 1)) fails SaveRefusal.name_taken
  expect own.save(edit_of(1, "TUESDAY", 1)) == 1
}

test "twenty days are kept, and can be edited, but there's no twenty-first" {
  var own = OwnDays()
  for number in 1..=20 { _ = own.save(edit_of(none, "Run {number}", number)) }

  expect own.save(edit_of(none, "One more", 1)) fails SaveRefusal.too_many_days
  expect own.save(edit_of(20, "The last", 1)) == 20
  expect json.try_decode<OwnDays>(json.encode(own)) == own
}
