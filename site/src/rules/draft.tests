import random
import ./advice { advise }
import ./books { overnight_cost }
import ./day { no_piles }
import ./helpers { any_plan }
import ./history { stops_of }
import ./picks { suggested_draft }
import ./scenario { DayNumber, Scenario, make_scenario }
import ./sites { Site }
import ./town { JobIndex }

type Choice = Int where 0 <= it < 1000

// Each choice counts round the stops that are open, or the items on offer, so none is wasted.
data Visit { stop: Choice, toggles: List<Choice>, swaps: List<(Choice, Choice)> }

type Visits = List<Visit> where it.size <= 20

// The console's draft, as the page lets the partners change it.
fn draft_for(day: Day, visit: Visit) -> Draft {
  var draft = suggested_draft(day)
  size = draft.order.size
  for choice in visit.toggles {
    item = copy draft.order[choice % size]
    if day.place is :site(site) and not day.town.accepts(site, item.thing.kind) { continue }
    draft.toggle(item.id)
  }

  for (a, b) in visit.swaps { draft.order.swap(a % size, b % size) }

  draft
}

// Makes the visits, and calls `check` before the work at each. A draft that's refused gives way to
// the console's.
fn wander(scenario: Scenario, visits: [Visit], check: fn(Day, Draft)) -> Day {
  var day = Day(scenario.town)
  for visit in visits {
    open = day.town.places().filter(place => place != :yard and day.obstacle_to(place) is none)
    if open.is_empty() { break }
    day.drive(open[visit.stop % open.size], scenario.piles)
    draft = draft_for(day, visit)
    check(day, draft)
    day.play(draft.move_in(day), scenario.piles) catch _ {
      day.play(suggested_draft(day).move_in(day), scenario.piles)
    }
  }

  day
}

fn expect_as_shown(day: Day, draft: Draft) {
  layout = draft.layout_in(day)
  does_fit = layout.all(placed => placed.fate != :sticks_out)
  var after = day
  after.play(draft.move_in(day), no_piles) catch _ {
    expect not does_fit
    return
  }

  books = draft.books_in(day)
  expect does_fit
  expect after.books == day.books.plus(books)
  expect after.clock == day.clock + books.minutes()

  kept = layout.filter(placed => placed.fate != :comes_off)
  shifted = layout.filter(placed => placed.fate == :is_shifted)
  expect after.truck.items == kept.map(placed => placed.item)
  expect books.shifting == shifted.sum(placed => 2 * placed.item.thing.minutes)
  if day.place is :site(_) {
    expect after.truck.items == draft.left_aboard()
    expect after.events.last()?.deed is some(:unload(_, dig)) and dig == draft.dig_in(day)

    stayed = day.truck.items.filter(item => after.truck.items.has(item))
    expect stops_of(after).last()?.is_restacked == (after.truck.items != stayed)
  }
}

test "confirming a draft does just what was shown for it" (number: DayNumber, visits: Visits) {
  _ = wander(make_scenario(number), visits, (day, draft) => expect_as_shown(day, draft))
}

test "wherever the partners have been, they can take the suggestion and do its work" (
  number: DayNumber,
  visits: Visits,
) {
  set_time_limit(120s)
  piles = make_scenario(number).piles
  var day = wander(make_scenario(number), visits, (_, _) => {})
  place = advise(day).best.place
  day.drive(place, piles)
  if place == :yard { return }

  (arrived, aboard) = (day.clock, day.truck.items.size)
  day.play(suggested_draft(day).move_in(day), piles)
  if place is :site(site) {
    expect arrived < day.town.gate(site).closes
    expect day.truck.items.size < aboard
  }
}

// The day once the work is done, or none if it's refused.
fn after_work(day: Day, move: Move) -> Day? {
  var after = day
  after.play(move, no_piles) catch _ { return none }
  after
}

// The best price among the stops that are really open.
fn best_open_offer(day: Day, item: Item) -> Offer? {
  Site.all
    .filter(site => day.obstacle_to(:site(site)) is none)
    .filter_map(site => day.town.price(site, item.thing).map(dollars => Offer { site, dollars }))
    .max_by(offer => offer.dollars)
}

// Each sample is a whole day, so that it's at work as each of the sites closes.
fn whole_day(seed: Int) -> List<Visit> {
  var rng = random.new(seed)
  List.filled_by(20, _ => Visit {
    stop: rng.below(1000),
    toggles: [rng.below(1000)],
    swaps: if rng.below(2) == 0 { [] } else { [(rng.below(1000), rng.below(1000))] },
  })
}

fn expect_best_open_prices(day: Day, draft: Draft) {
  for item in draft.order {
    var keeping = draft
    if draft.ticked.has(item.id) == (day.place is :site(_)) { keeping.toggle(item.id) }
    after = after_work(day, keeping.move_in(day)) else continue
    expect draft.offer_for(day, item) == best_open_offer(after, item)
  }
}

test "the price beside an item is the best that's open once the work is done" (
  number: DayNumber,
  seed: Int,
) {
  _ = wander(make_scenario(number), whole_day(seed), (day, draft) => {
    expect_best_open_prices(day, draft)
  })
}

fn expect_no_vain_work(day: Day) {
  draft = suggested_draft(day)
  after = after_work(day, draft.move_in(day)) else panic("the console's work was refused")
  if day.place is :site(site) {
    for item in day.truck.dig_to_unload(draft.ticked).shifted {
      here = day.town.price(site, item.thing) else continue
      expect best_open_offer(after, item) is some(later) and later.dollars > here
    }
  } else {
    stranded = draft.items().filter(item => best_open_offer(after, item) is none)
    expect after.books.hauling - day.books.hauling >= stranded.sum(overnight_cost)
  }
}

test "the console doesn't shift or load a thing for a site that will be out of reach" (
  number: DayNumber,
  seed: Int,
) {
  _ = wander(make_scenario(number), whole_day(seed), (day, _) => expect_no_vain_work(day))
}

test "a draft is restored as it was saved, and from the move that it made" (
  number: DayNumber,
  visits: Visits,
) {
  _ = wander(make_scenario(number), visits, (day, draft) => {
    restored = draft.saved_in(day).restored_in(day)
    expect (restored.order, restored.items()) == (draft.order, draft.items())
    undone = draft_behind(draft.move_in(day)).map(it => it.restored_in(day)) else panic("it's work")
    expect undone.items() == draft.items()
    if day.place is :site(_) { expect undone.order == draft.order }
  })
}

type NearId = Int where -5 <= it < 12

test "a damaged draft lists just what's there, and does what it shows" (
  number: DayNumber,
  visits: Visits,
  order: List<(JobIndex, NearId)>,
  ticked: List<(JobIndex, NearId)>,
) {
  saved = SavedDraft {
    order: order.map(((job, at)) => 100 * job + at),
    ticked: ticked.map(((job, at)) => 100 * job + at),
  }

  _ = wander(make_scenario(number), visits, (day, draft) => {
    restored = saved.restored_in(day)
    expect ids_of(restored.order).sorted() == ids_of(draft.order).sorted()
    expect_as_shown(day, restored)
  })
}

test "on any own day, a draft does what was shown, and the console's is never refused" (
  seed: Int,
  visits: Visits,
) {
  _ = wander(any_plan(seed).scenario(), visits, (day, draft) => {
    expect_as_shown(day, draft)
    expect after_work(day, suggested_draft(day).move_in(day)) is not none
  })
}

test "on any own day, the price beside an item is the best that's open once the work is done" (
  seed: Int,
) {
  _ = wander(any_plan(seed).scenario(), whole_day(seed)[..5], (day, draft) => {
    expect_best_open_prices(day, draft)
  })
}
