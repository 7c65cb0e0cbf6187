import ./helpers { any_plan, own_days_of }

test "a game on any day comes back as it was saved" (
  number: DayNumber?,
  seed: Int,
  moves: List<Move>,
  draft: SavedDraft?,
) {
  plan = any_plan(seed)
  game = Game {
    which_day: number.map(it => WhichDay.numbered(it)) else :own(1, plan),
    moves,
    draft,
  }

  expect json.decode<SavedGame>(json.encode(game.saved())).resumed(own_days_of([("Tuesday", plan)]))
    == game
}

test "an own day's moves are saved apart, and aren't played on day 1 once that day has gone" {
  plan = any_plan(1)
  draft = SavedDraft { order: [1, 0], ticked: [0] }
  saved = Game { which_day: :own(1, plan), moves: [:drive(:job(0))], draft }.saved()
  expect json.encode(saved)
    == `{"day_number":1,"moves":[],"own":{"id":1,"plan":`
      + json.encode(plan)
      + `,"moves":[{"drive":{"job":0}}],"draft":{"order":[1,0],"ticked":[0]}}}`
  expect saved.resumed(OwnDays()) == Game { which_day: :numbered(1) }
}
