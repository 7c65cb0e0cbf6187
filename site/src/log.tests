// The log and the timeline.
import test_tabs { css, open_tab }
import ./app
import ./driver { confirm, log_column, log_rows, stop, time_and_profit, work_at }

with test_tabs

test "the log and the timeline show each stop" {
  tab = open_tab("/")
  work_at(tab, ["Nakamura", "Underhill"])
  tab.click(stop("Charity shop"))
  tab.click("All")
  confirm(tab)
  tab.click(stop("Dump"))
  tab.click("All")
  confirm(tab)
  tab.click(stop("Yard"))
  expect log_rows(tab) == [
    "Nakamura|8:07 am|Loaded 190 cu ft|$265|||24 min||+$241",
    "Underhill|8:37 am|Loaded 115 cu ft|$190|||29 min||+$161",
    "Charity shop|9:02 am|Unloaded 75 cu ft||$85||53 min|32 min|+$32",
    "Dump|10:09 am|Unloaded 190 cu ft|||$100|63 min|8 min|−$163",
    "Yard|10:56 am|Kept 40 cu ft for $53||||7 min||−$60",
  ]

  expect tab.texts(css(".timeline header span:not(.rival-key)"))
    == ["Driving 59 min", "Handling 1 h 17 min", "Shifting 40 min"]
  expect tab.attribute(css(".level"), "points")
    == "480,400 487,400 504,210 517,210 533,95 542,95 586,170 609,170 649,360 656,360 656,360"
  expect tab.attribute(css("rect.shifting[x='542']"), "width") == "32"
  expect tab.attribute(css(".closing.tone-charity"), "style") == "left: 60%;"
}

test "the log can be sorted by profit, either way, without changing the day" {
  tab = open_tab("/")
  work_at(tab, ["Nakamura", "Underhill", "Dump"])
  expect log_column(tab, "Profit") == ["+$241", "+$161", "−$165"]
  for order in ["Dump, Underhill, Nakamura", "Nakamura, Underhill, Dump"] {
    tab.click(css(".log thead button", text: "Profit"))
    expect log_column(tab, "Stop").join(", ") == order
    expect time_and_profit(tab) == ["10:06 am", "$237"]
  }
}
