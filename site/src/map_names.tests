// The names on the map are clear of each other and inside it, and a tap on one chooses its place.
import test_tabs { BoundingBox, BrowserTab, css, open_blank_tab }
import ./app
import ./driver { begin_own_day, fill }

with test_tabs

const widths: List<Int> = [320, 390, 768, 1024, 1366]
const map = css(".map-panel")

fn label(name: Str) -> Text { css(".marker[data-place='{name}'] .name") }

fn open_with_touch() -> BrowserTab {
  tab = open_blank_tab()
  tab.add_touch_screen()
  tab.visit("/")
  tab
}

// The panel cuts off whatever is outside its border, whose corners are round.
fn is_inside(box: BoundingBox, panel: BoundingBox) -> Bool {
  radius = 12.0
  across = min(box.x - panel.x, panel.x + panel.width - box.x - box.width)
  down = min(box.y - panel.y, panel.y + panel.height - box.y - box.height)
  (dx, dy) = (max(radius - across, 0.0), max(radius - down, 0.0))
  (dx * dx + dy * dy).sqrt() <= radius - 1.0
}

// Taps the start of a place's name, and gives the heading of the work that the truck comes to.
fn tap_first_letter(tab: BrowserTab, name: Str) -> List<Text> {
  (box, panel) = (tab.bounding_box(label(name)), tab.bounding_box(map))
  tab.finger_down(map, box.x - panel.x + 2.0, box.y - panel.y + box.height / 2.0)
  tab.finger_up()
  tab.texts(css(".work-header h2"))
}

test "two long names are clear of each other, and a tap on the first letter of one drives there" {
  set_time_limit(120s)
  tab = open_with_touch()
  begin_own_day(tab, "Tuesday")
  fill(tab, [("Booking 7: Customer", "Mrs Montgomery"), ("Booking 1: Customer", "Hammond House")])
  tab.click("Save")
  for width in widths {
    tab.resize(width, 1600)
    expect not tab.bounding_box(label("Mrs Montgomery"))
      .overlaps(tab.bounding_box(label("Hammond House")))
    expect tap_first_letter(tab, "Hammond House") == ["Loading at Hammond House"]
    tab.press("u")
  }
}

test "day 1's names show in full" {
  tab = open_with_touch()
  for width in widths {
    tab.resize(width, 900)
    expect tab.texts(css(".marker .name")) == [
      "Abbott", "Baptiste", "Fontaine", "Gupta", "Lindqvist", "Nakamura", "Underhill", "Dump",
      "Scrapyard", "Charity shop", "Yard",
    ]
  }
}

test "long names on the corners that new bookings get aren't cut off by the map's edge" {
  set_time_limit(120s)
  tab = open_with_touch()
  begin_own_day(tab, "Tuesday")
  for booking in 8..=10 {
    tab.click("Add a booking")
    tab.type("Booking {booking}: Customer", "Mrs. Van der Berg {booking}")
  }

  tab.click("Save")
  for width in widths {
    tab.resize(width, 900)
    for booking in 8..=10 {
      name = label("Mrs. Van der Berg {booking}")
      expect is_inside(tab.bounding_box(name), tab.bounding_box(map))
      expect tab.texts(name)[0].starts_with("Mrs. Van")
    }
  }
}
