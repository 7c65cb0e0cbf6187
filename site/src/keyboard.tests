// Whatever a mouse can find out on the page, a keyboard can too.
import test_tabs { css, open_tab }
import ./app
import ./driver { stop, work_at }

with test_tabs

test "the keyboard can find out what each thing aboard is" {
  tab = open_tab("/")
  work_at(tab, ["Nakamura"])
  expect not tab.is_visible("Dead fridge: 40 cu ft, 260 lb")
  expect tab.count(css(".manifest summary")) == 1
  tab.press_in(css(".manifest summary"), "enter")
  expect tab.texts(css(".manifest li")) == [
    "Mattress: 25 cu ft, 80 lb",
    "Torn couch: 50 cu ft, 160 lb",
    "Dead fridge: 40 cu ft, 260 lb",
    "Old TVs: 25 cu ft, 120 lb",
    "Good sofa: 50 cu ft, 160 lb",
  ]
}

test "the map shows the way to the stop that has the focus" {
  tab = open_tab("/")
  tab.focus(stop("Lindqvist"))
  expect tab.attribute(css(".ahead"), "d") == "M640 200H704V50"
  tab.focus("Day 1")
  expect tab.attribute(css(".ahead"), "d") == "M640 200H320V100"
}

test "the help explains the console's terms" {
  tab = open_tab("/")
  tab.press("?")
  expect tab.texts(css(".terms dt")) == ["vs. best", "Skip", "Trusting the quotes"]
}
