import ./advice { advise }
import ./scenario { DayNumber, make_scenario }
import ./sites { accepts }
import ./town { all_places }

type Choice = Int where 0 <= it < 1000

// Each choice counts round the stops that are open, or the items on offer, so none is wasted.
data Visit { stop: Choice, toggles: List<Choice>, swaps: List<(Choice, Choice)> }

type Visits = List<Visit> where it.size <= 20

// The console's draft, as the page lets the partners change it.
fn draft_for(day: Day, visit: Visit) -> Draft {
  var draft = suggested_draft(day)
  size = draft.order.size
  for choice in visit.toggles {
    item = copy draft.order[choice % size]
    if day.place is :site(site) and not accepts(site, item.thing.kind) { continue }
    draft.toggle(item.id)
  }

  if day.place is :job(_) {
    for (a, b) in visit.swaps { draft.order.swap(a % size, b % size) }
  }

  draft
}

// Makes the visits, and calls `check` before the work at each. A draft that's refused gives way to
// the console's.
fn wander(number: DayNumber, visits: [Visit], check: fn(Day, Draft)) -> Day {
  scenario = make_scenario(number)
  var day = Day(scenario.town)
  for visit in visits {
    open = all_places.filter(place => place != :yard and day.obstacle_to(place) is none)
    if open.is_empty() { break }
    day.drive(open[visit.stop % open.size], scenario.piles)
    draft = draft_for(day, visit)
    check(day, draft)
    day.play(draft.move_in(day), scenario.piles) catch _ {
      day.play(suggested_draft(day).move_in(day), scenario.piles)
    }
  }

  day
}

fn expect_as_shown(day: Day, draft: Draft) {
  layout = draft.layout_in(day)
  does_fit = layout.all(placed => placed.fate != :sticks_out)
  var after = day
  after.play(draft.move_in(day), [[]; 7]) catch _ {
    expect not does_fit
    return
  }

  books = draft.books_in(day)
  expect does_fit
  expect after.books == day.books.plus(books)
  expect after.clock == day.clock + books.minutes()

  kept = layout.filter(placed => placed.fate != :comes_off)
  shifted = layout.filter(placed => placed.fate == :is_shifted)
  expect after.truck.items == kept.map(placed => placed.item)
  expect books.shifting == shifted.sum(placed => 2 * placed.item.thing.minutes)
}

test "confirming a draft does just what was shown for it" (number: DayNumber, visits: Visits) {
  _ = wander(number, visits, (day, draft) => expect_as_shown(day, draft))
}

test "wherever the partners have been, they can take the suggestion and do its work" (
  number: DayNumber,
  visits: Visits,
) {
  set_time_limit(120s)
  piles = make_scenario(number).piles
  var day = wander(number, visits, (_, _) => {})
  place = advise(day).best.place
  day.drive(place, piles)
  if place == :yard { return }

  (arrived, aboard) = (day.clock, day.truck.items.size)
  day.play(suggested_draft(day).move_in(day), piles)
  if place is :site(site) {
    expect arrived < day.town.gate(site).closes
    expect day.truck.items.size < aboard
  }
}
