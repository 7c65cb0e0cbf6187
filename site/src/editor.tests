// Making an own day in the editor. Each test starts from a copy of day 1, where Nakamura is
// booking 6.
import test_tabs { BrowserTab, css, open_tab, wait }
import ./app
import ./driver {
  begin_own_day, cargo, checkbox, clock, confirm, editing_tuesday, figures, fill, gauges,
  listed_days, log_rows, scores, stop, summary, time_and_profit, tuesday_with, work_at,
}

with test_tabs

fn tick_all_but_the_fridge(tab: BrowserTab) {
  tab.click("All")
  tab.click(checkbox("fridge"))
}

test "a copy of day 1 plays as day 1 does, and has its own best" {
  tab = tuesday_with([])
  expect tab.texts(css(".suggested .who b")) == ["Underhill"]
  work_at(tab, ["Underhill", "Abbott"])
  expect time_and_profit(tab) == ["8:57 am", "$398"]
  tab.click(stop("Yard"))
  expect time_and_profit(tab) == ["9:10 am", "−$24"]
  wait(1s)
  expect scores(tab) == ["You: −$24", "The console: $1,270", "Trusting the quotes: $1,218"]
  tab.click("Tuesday")
  expect listed_days(tab) == ["Tuesday", "Best: −$24"] and tab.count(css(".bests")) == 0
}

test "a small truck can be filled exactly" {
  tab = tuesday_with([("Truck, cu ft", "150"), ("Truck, lb", "520")])
  tab.click(stop("Nakamura"))
  tab.click("All")
  expect tab.is_disabled("Load 5 items")
  tab.click(checkbox("fridge"))
  tab.click("Load 4 items")
  expect gauges(tab) == ["150 of 150 cu ft", "520 of 520 lb"]
  expect time_and_profit(tab) == ["8:20 am", "$130"]
}

test "a pound less, and it can't" {
  tab = tuesday_with([("Truck, cu ft", "150"), ("Truck, lb", "519")])
  tab.click(stop("Nakamura"))
  tick_all_but_the_fridge(tab)
  expect tab.is_disabled("Load 4 items") and summary(tab)[0] == "1 lb too heavy"
}

test "an early truck waits for the window" {
  tab = tuesday_with([("Start", "07:00"), ("Booking 6: From", "07:30")])
  expect tab.texts(stop("Nakamura", ".outlook small")) == ["7 min"]
  expect tab.texts(stop("Nakamura", ".wait")) == ["and a 23 min wait"]
  expect tab.count(css(".wait")) == 1  // The other windows open at the new start.
  work_at(tab, ["Nakamura"])
  expect time_and_profit(tab) == ["7:47 am", "$218"]
  expect tab.texts(css(".timeline header span"))
    == ["Driving 7 min", "Waiting 23 min", "Handling 17 min", "Shifting 0 min"]
  expect log_rows(tab) == ["Nakamura|7:07 am|Loaded 190 cu ft|$265|||47 min|23 min||+$218"]
}

test "a dump that takes appliances charges its own fee, after its own line" {
  tab = editing_tuesday()
  tab.click("Dump takes Appliances")
  fill(tab, [("Dump: Line, min", "20"), ("Dump: Fee, $", "45")])
  tab.click("Save")
  work_at(tab, ["Nakamura"])
  expect cargo(tab) == "mattress couch fridge tvs sofa"
  tab.click(stop("Dump"))
  expect clock(tab) == "8:35 am" and tab.is_disabled(checkbox("tvs"))
  tab.click("None")
  tab.click(checkbox("fridge"))
  confirm(tab)
  expect figures(tab) == [
    "Time: 9:13 am", "Profit: $134", "Hauling: $265", "Resale: $0", "Fees: $58", "Wages, fuel: $73",
    "Shifting: 14 min",
  ]
}

test "a site that will have closed, or takes nothing, can't be chosen and isn't suggested" {
  (closes, is_open) = each(("08:33", false), ("08:34", true))
  tab = editing_tuesday()
  tab.type("Scrapyard: Closes", closes)
  for kind in ["Furniture", "Electronics"] { tab.click("Charity shop takes {kind}") }

  tab.click("Save")
  work_at(tab, ["Nakamura"])
  expect clock(tab) == "8:24 am" and tab.is_disabled(stop("Charity shop"))
  expect tab.is_enabled(stop("Scrapyard")) == is_open
  suggested = tab.texts(css(".suggested .who b"))
  expect suggested != ["Charity shop"] and (is_open or suggested != ["Scrapyard"])
}

test "let-downs are shown beforehand, charged and named" {
  tab = editing_tuesday()
  for booking in reverse 1..=5 { tab.click("Remove Booking {booking}") }

  tab.type("Each let-down, $", "100")
  tab.click("Save")
  tab.click(stop("Nakamura"))
  tick_all_but_the_fridge(tab)
  confirm(tab)
  expect tab.texts(stop("Yard", ".size")) == ["$176 to keep the load", "$200 for let-downs"]
  tab.click(stop("Yard"))
  expect time_and_profit(tab) == ["8:27 am", "−$253"]
  expect tab.texts(css(".let-downs li")) == ["Nakamura, 40 cu ft left", "Underhill, never visited"]
}

fn expect_refused(entries: [(Str, Str)], field: Str, message: Str) {
  tab = tuesday_with(entries)
  expect tab.texts(css(".field-error")) == [message]
  expect tab.texts(css("label:has(input[aria-label='{field}']) .field-error")) == [message]
  expect tab.is_focused(field) and tab.stored(:local, "own_days") is none
}

test "a bad entry is explained beside its field, and blocks saving" {
  set_time_limit(120s)
  match each(0..5) {
    0 => expect_refused(
      [("Truck, cu ft", "99")],
      "Truck, cu ft",
      "Enter a whole number from 100 to 1,000.",
    )
    1 => expect_refused(
      [("Truck, cu ft", "1,001")],
      "Truck, cu ft",
      "Enter a whole number from 100 to 1,000.",
    )
    2 => expect_refused(
      [("Booking 1: Quote, cu ft", "")],
      "Booking 1: Quote, cu ft",
      "Enter a whole number from 20 to 400.",
    )
    3 => expect_refused(
      [("Booking 6: From", "14:00")],
      "Booking 6: From",
      "The window has to open before it ends.",
    )
    else => expect_refused(
      [("Start", "11:00")],
      "Booking 2: Until",
      "Choose a time after the start, 11:00 am, and 8:00 pm at the latest.",
    )
  }
}

test "a second day can't have the same name" {
  tab = tuesday_with([])
  begin_own_day(tab, each("Tuesday", " tuesday "))
  tab.click("Save")
  expect tab.texts(css(".field-error")) == ["Another of your days has this name."]
  tab.click(css(".editor button", text: "Cancel"))
  expect listed_days(tab) == ["Tuesday", "No best yet"]
}

test "an eleventh booking can't be added, nor the last one removed" {
  tab = editing_tuesday()
  for _ in 0..3 { tab.click("Add a booking") }

  expect tab.is_disabled("Add a booking") and tab.is_focused("Booking 10: Customer")
  for booking in reverse 2..=10 { tab.click("Remove Booking {booking}") }

  expect tab.is_disabled("Remove Booking 1")
}

test "two customers may share a name, and each keeps their own corner and pile" {
  tab = tuesday_with([("Booking 6: Customer", "Smith"), ("Booking 7: Customer", "Smith")])
  expect tab.texts(stop("Smith", ".who b")) == ["Smith", "Smith"]
  for (booking, arrival, volume) in [(7, "8:17 am", 115), (6, "8:46 am", 190)] {
    tab.click(css(".jobs li:nth-child({booking}) .stop"))
    expect clock(tab) == arrival and tab.has_text(css(".work-header"), "It's {volume},")
    tab.click("All")
    confirm(tab)
  }

  expect time_and_profit(tab) == ["9:03 am", "$392"]
}

test "bad entries are counted, each is explained, and the focus goes to the first" {
  tab = tuesday_with([("Start", "05:59"), ("Booking 2: Customer", " ")])
  expect tab.texts(css(".field-error"))
    == ["Choose a time from 6:00 am to noon.", "Enter the customer's name."]
  expect tab.is_visible("2 entries need fixing.")
  expect tab.is_focused("Start") and tab.stored(:local, "own_days") is none
}

// The browser asks before it throws away what's typed

// A test's tab always agrees to go.
fn asks_at_a_reload(tab: BrowserTab) -> Bool {
  tab.reload()
  tab.browser_messages() == ["Leave site?"]
}

fn entering_tomorrow() -> BrowserTab {
  tab = open_tab("/")
  begin_own_day(tab, "Tomorrow")
  tab.type("Booking 1: Customer", "Smith")
  tab
}

test "a reload asks first, once something has been entered" {
  expect asks_at_a_reload(entering_tomorrow())
}

test "nothing asks after Save or Cancel" {
  tab = entering_tomorrow()
  tab.click(css(".editor button", text: each("Save", "Cancel")))
  expect not asks_at_a_reload(tab)
}

test "nothing asks in the middle of a game, or if the editor has only just been opened" {
  tab = open_tab("/")
  tab.click(stop("Nakamura"))
  tab.click(checkbox("fridge"))
  if each(false, true) {
    tab.press("d")
    tab.click("Make our own day")
  }

  expect not asks_at_a_reload(tab)
}

fn after_pressing(targets: [Text], browser: Str) -> BrowserTab {
  tab = open_tab("/", browser: browser)
  tab.press("d")
  tab.click("Make our own day")
  for target in targets { tab.click(target) }

  tab
}

const edits: List<(List<Text>, Bool)> = [
  (["New piles"], true),
  (["Remove Booking 2"], true),
  (["Move Dump", css("#corner-0-0")], true),
  (["Dump takes Metal", "Dump takes Metal"], false),
]

test "leaving the page asks just when Escape does" {
  set_time_limit(120s)
  (targets, is_changed) = each(edits)
  escaping = after_pressing(targets, "escaping")
  escaping.press("escape")
  expect escaping.is_visible("Close without saving?") == is_changed

  leaving = after_pressing(targets, "leaving")
  leaving.visit("/?elsewhere")
  expect leaving.browser_messages().has("Leave site?") == is_changed
}
