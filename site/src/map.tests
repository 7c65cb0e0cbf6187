// The map shows each place and the route. Its names are clear of each other and inside it, and a
// tap on one chooses its place.
import random { Rng }
import test_tabs { BoundingBox, BrowserTab, css, open_blank_tab, open_tab }
import ./app
import ./driver { begin_own_day, clock, fill, playing_first_of, stop, work_at }
import ./form_corners { all_corners }
import ./rules/helpers { largest_town, plan_for }
import ./rules/town { Town }
import ./rules/truck { usual_limits }

with test_tabs

test "the map has each place at its corner, and draws the route" {
  tab = open_tab("/")
  expect tab.attribute(css(".marker[data-place=Dump]"), "transform") == "translate(704 150)"
  expect tab.attribute(css(".ahead"), "d") == "M640 200H320V100"
  tab.hover(stop("Lindqvist"))
  expect tab.attribute(css(".ahead"), "d") == "M640 200H704V50"

  work_at(tab, ["Nakamura", "Abbott"])
  expect tab.attribute(css(".trail"), "d") == "M640 200H512V200H448V100"
  expect tab.attribute(css(".across"), "style") == "translate: 448px;"
  expect tab.texts(css(".is-past .name")) == ["Abbott", "Nakamura"]
}

test "a click on the map drives there, but only between stops" {
  tab = open_tab("/")
  tab.click(css(".marker[data-place=Dump] .name"))
  expect clock(tab) == "8:00 am"
  tab.click(css(".marker[data-place=Lindqvist] .name"))
  tab.click(css(".marker[data-place=Abbott] .name"))
  expect clock(tab) == "8:11 am"
}

// Its names

const widths: List<Int> = [320, 390, 768, 1024, 1366]
const map = css(".map-panel")

fn label(name: Str) -> Text { css(".marker[data-place='{name}'] .name") }

fn open_with_touch() -> BrowserTab {
  tab = open_blank_tab()
  tab.add_touch_screen()
  tab.visit("/")
  tab
}

// The panel cuts off whatever is outside its border, whose corners are round.
fn is_inside(box: BoundingBox, panel: BoundingBox) -> Bool {
  radius = 12.0
  across = min(box.x - panel.x, panel.x + panel.width - box.x - box.width)
  down = min(box.y - panel.y, panel.y + panel.height - box.y - box.height)
  (dx, dy) = (max(radius - across, 0.0), max(radius - down, 0.0))
  (dx * dx + dy * dy).sqrt() <= radius - 1.0
}

// Taps the start of a place's name, and gives the heading of the work that the truck comes to.
fn tap_first_letter(tab: BrowserTab, name: Str) -> List<Text> {
  (box, panel) = (tab.bounding_box(label(name)), tab.bounding_box(map))
  tab.finger_down(map, box.x - panel.x + 2.0, box.y - panel.y + box.height / 2.0)
  tab.finger_up()
  tab.texts(css(".work-header h2"))
}

test "two long names are clear of each other, and a tap on the first letter of one drives there" {
  set_time_limit(120s)
  tab = open_with_touch()
  begin_own_day(tab, "Tuesday")
  fill(tab, [("Booking 7: Customer", "Mrs Montgomery"), ("Booking 1: Customer", "Hammond House")])
  tab.click("Save")
  for width in widths {
    tab.resize(width, 1600)
    expect not tab.bounding_box(label("Mrs Montgomery"))
      .overlaps(tab.bounding_box(label("Hammond House")))
    expect tap_first_letter(tab, "Hammond House") == ["Loading at Hammond House"]
    tab.press("u")
  }
}

test "day 1's names show in full" {
  tab = open_with_touch()
  for width in widths {
    tab.resize(width, 900)
    expect tab.texts(css(".marker .name")) == [
      "Abbott", "Baptiste", "Fontaine", "Gupta", "Lindqvist", "Nakamura", "Underhill", "Dump",
      "Scrapyard", "Charity shop", "Yard",
    ]
  }
}

test "long names on the corners that new bookings get aren't cut off by the map's edge" {
  set_time_limit(120s)
  tab = open_with_touch()
  begin_own_day(tab, "Tuesday")
  for booking in 8..=10 {
    tab.click("Add a booking")
    tab.type("Booking {booking}: Customer", "Mrs. Van der Berg {booking}")
  }

  tab.click("Save")
  for width in widths {
    tab.resize(width, 900)
    for booking in 8..=10 {
      name = label("Mrs. Van der Berg {booking}")
      expect is_inside(tab.bounding_box(name), tab.bounding_box(map))
      expect tab.texts(name)[0].starts_with("Mrs. Van")
    }
  }
}

// The widest letters and the narrowest, in several scripts, and more than could ever fit.
const odd_names: List<Text> = [
  "Al", "Mrs Montgomery", "WWWWWWWWWWWWWWWW", "illililililililililil", "Щербакова-Жуковская",
  "山田太郎と山田花子の家", "🚚🚚🚚🚚🚚🚚🚚🚚", "عبد الرحمن بن محمد", "Émile (pig) Jägerquäpp",
  "Wolfeschlegelsteinhausen".repeat(20),
]

// Fourteen places on a few streets, so that they're close, and often at an edge.
fn crowded_town(edit rng: Rng) -> Town {
  streets = rng.sample([0, 1, 2, 3, 4, 5], rng.between(2, 4))
  corners = rng.sample(all_corners.filter(corner => streets.has(corner.y)), 14)
  var town = largest_town(usual_limits), names = odd_names
  rng.shuffle(edit names)
  for job in 0..10 {
    town.bookings[job].name = names[job]
    town.bookings[job].corner = corners[job]
  }

  town.dump.corner = corners[10]
  town.scrapyard.corner = corners[11]
  town.charity.corner = corners[12]
  town.yard = corners[13]
  town
}

fn expect_clear_names(tab: BrowserTab, town: Town) {
  (panel, shown) = (tab.bounding_box(map), tab.texts(css(".marker .name")))
  boxes = tab.bounding_boxes(css(".marker .name"))
  for at, place in town.places() {
    name = town.name_of(place)
    expect shown[at] == name
      or (shown[at].strip_suffix("…") is some(start) and start != "" and name.starts_with(start))
    expect is_inside(boxes[at], panel)

    // These are all that a tap could land on, if it's to choose another place.
    others = css(".marker:not([data-place='{name}']) :is(.name, .plate, .until)")
    expect not tab.bounding_boxes(others).any(other => other.overlaps(boxes[at]))
  }
}

test "in any town and at any width, each name is inside the map, and clear of every other place" {
  set_time_limit(120s)
  var rng = random.new(each(0..6))
  town = crowded_town(edit rng)
  tab = playing_first_of([("Crowded", plan_for(town))])

  // The map is at its smallest at each of the first four.
  for width in [320, 620, 980, 1150, rng.between(320, 1600)] {
    tab.resize(width, 900)
    expect_clear_names(tab, town)
  }
}

// A name that was measured in another font would still fit, but with its letters squeezed.
test "names on the map have the same proportions as elsewhere on the page" {
  tab = open_with_touch()
  tab.click(stop("Yard"))
  ratios = ["Baptiste", "Gupta", "Nakamura", "Underhill"].map(name => {
    tab.bounding_box(label(name)).width / tab.bounding_box(css(".let-downs b", text: name)).width
  })

  expect ratios.all(ratio => (ratio / ratios[0] - 1.0).abs() < 0.03)
}
