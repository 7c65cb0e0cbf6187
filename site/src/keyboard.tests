// Whatever a mouse can find out on the page, a keyboard can too.
import test_tabs { BrowserTab, css, open_tab, wait }
import ./app
import ./driver { stop, work_at }

with test_tabs

test "the keyboard can find out what each thing aboard is" {
  tab = open_tab("/")
  work_at(tab, ["Nakamura"])
  expect not tab.is_visible("Dead fridge: 40 cu ft, 260 lb")
  expect tab.count(css(".manifest summary")) == 1
  tab.press_in(css(".manifest summary"), "enter")
  expect tab.texts(css(".manifest li")) == [
    "Mattress: 25 cu ft, 80 lb",
    "Torn couch: 50 cu ft, 160 lb",
    "Dead fridge: 40 cu ft, 260 lb",
    "Old TVs: 25 cu ft, 120 lb",
    "Good sofa: 50 cu ft, 160 lb",
  ]
}

test "the map shows the way to the stop that has the focus" {
  tab = open_tab("/")
  tab.focus(stop("Lindqvist"))
  expect tab.attribute(css(".ahead"), "d") == "M640 200H704V50"
  tab.focus("Day 1")
  expect tab.attribute(css(".ahead"), "d") == "M640 200H320V100"
}

test "the timeline gives a closing time when its mark has the focus" {
  tab = open_tab("/")
  tab.press("tab")
  tab.focus(css(".closing.tone-charity"))
  wait(1s)
  expect tab.is_visible("Charity shop closes at 2:00 pm")
}

// What a keyboard can bring up: the help's terms, and the list of what's aboard.
fn readable_without_a_mouse(tab: BrowserTab) -> List<Text> {
  tab.press("?")
  texts = tab.texts(css(".terms dd"))
  tab.press("escape")
  if tab.count(css(".manifest summary")) == 1 { tab.press_in(css(".manifest summary"), "enter") }
  texts + tab.texts(css(".manifest li"))
}

test "on every screen, a tooltip can take the focus, or says what the keyboard can read elsewhere" {
  set_time_limit(120s)
  tab = open_tab("/")
  work_at(tab, ["Gupta", "Abbott"])  // The truck is full, so the console would skip the jobs.
  if each(none, some("Nakamura"), some("Dump"), some("Yard")) is some(name) {
    tab.click(stop(name))
  }

  // The pile's list has the figures for the things that aren't aboard yet.
  var tips = "[data-tip]:not(button, [tabindex='0'], .goes_on, .sticks_out)"
  expect tab.count(css(tips)) > 0
  for text in readable_without_a_mouse(tab) { tips.add(":not([data-tip=\"{text}\"])") }

  expect tab.count(css(tips)) == 0
}
