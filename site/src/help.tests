// The help. figures.tests has how it follows an own day's figures.
import test_tabs { css, open_tab }
import ./app
import ./driver { clock }

with test_tabs

test "the help says who takes what, and the day waits while it's open" {
  tab = open_tab("/")
  tab.click("How it works")
  expect tab.texts(css(".rates tbody :is(td, th)")).chunks(4).map(row => row.join("|")) == [
    "Trash|Costs 5¢ a lb|Refused|Refused",
    "Metal|Costs 5¢ a lb|Pays 20¢ a lb|Refused",
    "Appliances|Refused|Pays 10¢ a lb|Refused",
    "Furniture|Costs 5¢ a lb|Refused|Pays by the item",
    "Electronics|Refused|Pays 10¢ a lb|Pays by the item",
  ]

  tab.press("g")
  tab.click("Close")
  expect clock(tab) == "8:00 am"
}

test "the help says how to restack" {
  tab = open_tab("/")
  tab.press("?")
  expect tab.has_text(css(".help"), "Restack at a site. Drag a thing that's staying aboard")
}

test "the help explains the console's terms" {
  tab = open_tab("/")
  tab.press("?")
  expect tab.texts(css(".terms dt")) == ["vs. best", "Skip", "Trusting the quotes"]
}
