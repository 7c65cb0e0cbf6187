// The browser asks before it throws away what's typed in the editor.
import test_tabs { BrowserTab, css, open_tab }
import ./app
import ./driver { begin_own_day, checkbox, stop }

with test_tabs

// A test's tab always agrees to go.
fn asks_at_a_reload(tab: BrowserTab) -> Bool {
  tab.reload()
  tab.browser_messages() == ["Leave site?"]
}

fn entering_tomorrow() -> BrowserTab {
  tab = open_tab("/")
  begin_own_day(tab, "Tomorrow")
  tab.type("Booking 1: Customer", "Smith")
  tab
}

test "a reload asks first, once something has been entered" {
  expect asks_at_a_reload(entering_tomorrow())
}

test "nothing asks after Save or Cancel" {
  tab = entering_tomorrow()
  tab.click(css(".editor button", text: each("Save", "Cancel")))
  expect not asks_at_a_reload(tab)
}

test "nothing asks in the middle of a game, or if the editor has only just been opened" {
  tab = open_tab("/")
  tab.click(stop("Nakamura"))
  tab.click(checkbox("fridge"))
  if each(false, true) {
    tab.press("d")
    tab.click("Make our own day")
  }

  expect not asks_at_a_reload(tab)
}

fn after_pressing(targets: [Text], browser: Str) -> BrowserTab {
  tab = open_tab("/", browser: browser)
  tab.press("d")
  tab.click("Make our own day")
  for target in targets { tab.click(target) }

  tab
}

const edits: List<(List<Text>, Bool)> = [
  (["New piles"], true),
  (["Remove Booking 2"], true),
  (["Move Dump", css("#corner-0-0")], true),
  (["Dump takes Metal", "Dump takes Metal"], false),
]

test "leaving the page asks just when Escape does" {
  set_time_limit(120s)
  (targets, is_changed) = each(edits)
  escaping = after_pressing(targets, "escaping")
  escaping.press("escape")
  expect escaping.is_visible("Close without saving?") == is_changed

  leaving = after_pressing(targets, "leaving")
  leaving.visit("/?elsewhere")
  expect leaving.browser_messages().has("Leave site?") == is_changed
}
