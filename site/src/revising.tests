// A game and a best belong to the figures and piles that they were played with, through edits,
// reloads and other tabs.
import test_tabs { BrowserTab, css, open_tab, wait }
import ./app
import ./driver {
  begin_own_day, books_of, clock, fill, listed_days, open_saved, saved_own_days, score, stop,
  tuesday_with, work_at,
}
import ./rules/helpers { any_plan }

with test_tabs

// Tuesday is a copy of day 1 with a best of −$24, and is being played again, as far as 8:57 am.
fn replaying_tuesday() -> BrowserTab {
  tab = tuesday_with([])
  work_at(tab, ["Underhill", "Abbott"])
  tab.click(stop("Yard"))
  tab.click("Undo")
  tab
}

fn edit_tuesday(tab: BrowserTab) {
  tab.click(css(".controls .title"))
  tab.click("Edit Tuesday")
}

fn listed_in(tab: BrowserTab) -> List<Text> {
  tab.click(css(".controls .title"))
  listed = listed_days(tab)
  tab.click("Cancel")
  listed
}

fn pile_at(tab: BrowserTab, name: Str) -> List<Text> {
  tab.click(stop(name))
  pile = tab.texts(css(".work-header p")) + tab.texts(css(".item b"))
  tab.click("Undo")
  pile
}

const underhills_pile: List<Text> = [
  "They said 90 cu ft. It's 115, which is 28% more. It weighs 1,360 lb.",
  "Drywall",
  "Old lumber",
  "Trash bags",
  "Brick rubble",
  "Carpet rolls",
  "Pipes",
]

const best_and_game: List<Text> = [
  "Its best, −$24, will be cleared.",
  "You're playing it, so it will start again, and your stops will be lost.",
]

test "a new name keeps the game and the best, and a new truck clears both in every tab" {
  set_time_limit(120s)
  tab = replaying_tuesday()
  other = open_tab("/")
  edit_tuesday(tab)
  tab.type("Name", "Wednesday")
  tab.click("Save")
  expect listed_days(tab) == ["Wednesday", "Best: −$24"]
  expect clock(tab) == "8:57 am" and clock(other) == "8:57 am"

  tab.click("Edit Wednesday")
  tab.type("Truck, cu ft", "500")
  tab.click("Save")
  expect tab.texts(css(".losses p")) == best_and_game
  expect clock(other) == "8:57 am"
  tab.click("Save it")
  for each_tab in [tab, other] {
    for _ in 0..2 {
      expect clock(each_tab) == "8:00 am" and each_tab.is_visible("500 cu ft free")
      expect listed_in(each_tab) == ["Wednesday", "No best yet"]
      each_tab.reload()
    }
  }

  expect pile_at(other, "Underhill") == underhills_pile
}

test "new piles clear the game and the best, and the bookings stay" {
  set_time_limit(120s)
  tab = replaying_tuesday()
  edit_tuesday(tab)
  tab.click("New piles")
  tab.click("Save")
  expect tab.texts(css(".losses p")) == best_and_game
  tab.click("Save it")
  expect listed_in(tab) == ["Tuesday", "No best yet"]
  pile = pile_at(tab, "Underhill")
  expect pile != underhills_pile and pile[0].starts_with("They said 90 cu ft.")
  tab.reload()
  expect pile_at(tab, "Underhill") == pile
}

test "nothing changes on Cancel, on going back from the warning, or on saving what was there" {
  set_time_limit(120s)
  tab = replaying_tuesday()
  saves = ["game", "own_days"].map(key => tab.stored(:local, key))
  edit_tuesday(tab)
  fill(tab, [("Truck, lb", "900"), ("Booking 7: Quote, cu ft", "300")])
  tab.click("New piles")
  tab.click("Save")
  tab.click("Go back")
  tab.press("escape")
  expect tab.texts(css(".losses p")) == ["What you've entered will be lost."]
  tab.click("Go back")
  tab.click(css(".editor button", text: "Cancel"))

  tab.click("Edit Tuesday")
  for quote in ["300", "90"] { tab.type("Booking 7: Quote, cu ft", quote) }

  tab.click("Save")
  expect tab.count(css(".editor")) == 0
  expect ["game", "own_days"].map(key => tab.stored(:local, key)) == saves
}

test "a copy of an own day has its piles but not its best, and warns of the game that it ends" {
  set_time_limit(120s)
  tab = replaying_tuesday()
  begin_own_day(tab, "Friday")
  tab.click("Remove Booking 1")
  tab.click("Save")
  expect tab.texts(css(".losses p")) == ["Tuesday isn't finished, and its stops will be lost."]
  tab.click("Save it")
  expect listed_in(tab) == ["Tuesday", "Best: −$24", "Friday", "No best yet"]
  expect pile_at(tab, "Underhill") == underhills_pile

  // Changing a day that isn't being played leaves the game alone.
  work_at(tab, ["Nakamura"])
  edit_tuesday(tab)
  tab.type("Start", "09:00")
  tab.click("Save")
  expect tab.texts(css(".losses p")) == best_and_game[..1]
  tab.click("Save it")
  expect listed_days(tab)[1] == "No best yet" and clock(tab) == "8:24 am"
}

test "a rename in one tab doesn't carry over a best that another made on other figures" {
  set_time_limit(120s)
  tab = replaying_tuesday()
  other = open_tab("/")
  edit_tuesday(tab)
  tab.type("Name", "Wednesday")

  edit_tuesday(other)
  other.type("Each let-down, $", "10")
  other.click("Save")
  other.click("Save it")
  other.click(stop("Yard"))

  tab.click("Save")
  expect tab.texts(css(".losses p")) == [
    "It has been changed in another tab, and those changes will be lost.",
    "Its best, −$70, will be cleared.",
    best_and_game[1],
  ]
  tab.click("Save it")
  expect listed_in(other) == ["Wednesday", "No best yet"] and other.is_disabled("Undo")
}

test "a day that another tab deletes while it's being edited is saved as a new one" {
  set_time_limit(120s)
  tab = replaying_tuesday()
  other = open_tab("/")
  edit_tuesday(tab)
  for label in ["Tuesday", "Delete Tuesday", "Delete it"] { other.click(label) }

  tab.click("Save")
  expect listed_days(other) == ["Tuesday", "No best yet"] and clock(tab) == "8:00 am"
}

test "a day that shrinks in another tab takes with it the stop that was pointed at" {
  tab = replaying_tuesday()
  other = open_tab("/")
  other.hover(stop("Nakamura"))
  edit_tuesday(tab)
  for booking in reverse 2..=7 { tab.click("Remove Booking {booking}") }

  tab.click("Save")
  tab.click("Save it")
  expect other.texts(css(".jobs .who b")) == ["Abbott"]
  expect other.attribute(css(".ahead"), "d") is not none
}

test "the twentieth day is the last, even for an editor that's already open in another tab" {
  set_time_limit(120s)
  nineteen = List.filled_by(19, at => ("Run {at + 1}", any_plan(at + 1)))
  (tab, other) = (open_saved("own_days", saved_own_days(nineteen)), open_tab("/"))
  begin_own_day(tab, "Tuesday")
  begin_own_day(other, "Friday")
  tab.click("Save")
  other.click("Save")
  expect other.is_visible("You already have 20 days, which is the most.")
  tab.click("Tuesday")
  expect tab.is_disabled("Make our own day") and listed_days(tab).size == 2 * 20
}

test "an own day's result shows at once, and its review is never that of other figures" {
  set_time_limit(120s)
  tab = replaying_tuesday()
  tab.click(stop("Yard"))
  wait(1s)
  expect score(tab, "The console") == "$1,270"
  edit_tuesday(tab)
  for booking in reverse 2..=7 { tab.click("Remove Booking {booking}") }

  tab.click("Save")
  tab.click("Save it")
  always(
    () => not tab.has_text(css(".console"), "$1,270"),
    () => {
      tab.click(stop("Yard"))
      expect tab.texts(css(".verdict > *"))
        == ["Tuesday is done You made $0", "The console is playing the same day…"]
      wait(1s)
    },
  )

  expect books_of(tab, "The console").has("Jobs cleared: 1 of 1")
}

test "a booking whose job type changes gets a pile of that type, and the others keep theirs" {
  set_time_limit(120s)
  tab = tuesday_with([])
  edit_tuesday(tab)
  tab.type("Booking 6: Job", "Renovation")
  tab.click("Save")
  expect tab.texts(stop("Nakamura", ".who small")) == ["Renovation, until 2:00 pm"]

  pile = pile_at(tab, "Nakamura")
  found = pile[0].strip_prefix("They said 120 cu ft. It's ") else panic("the quote stays")
  expect (found.cut(',').0.to_int() else 0) > 120
  expect not ["Mattress", "Torn couch", "Good sofa", "Dead fridge", "Old TVs"].any(
    it => pile.has(it)
  )
  expect pile_at(tab, "Underhill") == underhills_pile
}

test "correcting a customer's name clears the best and starts the day again, after a warning" {
  set_time_limit(120s)
  tab = tuesday_with([])
  work_at(tab, ["Nakamura"])
  tab.click(stop("Yard"))
  expect clock(tab) == "8:31 am" and listed_in(tab) == ["Tuesday", "Best: $5"]

  edit_tuesday(tab)
  tab.type("Booking 1: Customer", "Abbot")
  tab.click("Save")
  expect tab.texts(css(".losses p")) == ["Its best, $5, will be cleared.", best_and_game[1]]
  tab.click("Save it")
  expect clock(tab) == "8:00 am" and listed_in(tab) == ["Tuesday", "No best yet"]
}
