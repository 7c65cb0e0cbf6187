// Choosing corners on the editor's map. On day 1, the dump is at 11, 3 and the yard at 10, 4.
import test_tabs { BrowserTab, css, open_blank_tab }
import ./app
import ./driver { begin_own_day, stop }
import ./rows { Way }

with test_tabs

fn editing() -> BrowserTab {
  tab = open_blank_tab()
  tab.add_touch_screen()
  tab.visit("/")
  begin_own_day(tab, "Tuesday")
  tab
}

fn corner(x: Int, y: Int) -> Text { css("#corner-{x}-{y}") }

test "a place can be moved by mouse, finger or keyboard, and the drive to it follows" {
  set_time_limit(120s)
  tab = editing()
  match each(Way.all) {
    :mouse => for target in [corner(8, 4), corner(12, 5)] { tab.click(target) }
    :finger => {
      tab.resize(360, 740)
      for target in [corner(8, 4), corner(12, 5)] { tab.tap(target) }
    }
    :keyboard => {
      tab.press_in("Move Nakamura", "enter")
      for key in ["right", "right", "right", "right", "right", "down", "down", "enter"] {
        tab.press(key)
      }
    }
  }

  tab.click("Save")
  expect tab.attribute(css(".marker[data-place=Nakamura]"), "transform") == "translate(768 250)"
  expect tab.texts(stop("Nakamura", ".outlook small")) == ["9 min"]
}

test "the dump can't be saved on the yard's corner, until one of them has moved" {
  tab = editing()
  tab.click("Move Dump")
  tab.click(corner(10, 4))
  tab.click("Save")
  expect tab.texts(css(".corners .field-error")) == ["Yard and Dump can't share a corner."]
  expect tab.is_focused(css("#field-corners")) and tab.stored(:local, "own_days") is none
  tab.click("Move Yard")
  tab.click(corner(0, 0))
  tab.click("Save")
  expect tab.attribute(css(".marker[data-place=Yard]"), "transform") == "translate(0 0)"
}

test "a booking that's removed while it's held isn't put down, and nor is another" {
  tab = editing()
  tab.click(each("Move Underhill", "Move Nakamura"))
  tab.click("Remove Booking 6")
  tab.click(corner(0, 0))
  expect tab.attribute(corner(0, 0), "aria-label") == "Avenue 1, street 1"
}
