import test_tabs { BrowserTab, css, open_tab }
import ./app
import ./driver {
  cargo, checkbox, confirm, figure, figures, gauges, log_column, log_rows, stop, summary,
  time_and_profit, work_at,
}

with test_tabs

// At 8:53, the load from the cab is mattress, couch, fridge, TVs, sofa, drywall, lumber, bags,
// rubble, carpet and pipes.
fn with_two_jobs_aboard() -> BrowserTab {
  tab = open_tab("/")
  work_at(tab, ["Nakamura", "Underhill"])
  tab
}

test "each site's row says how much of the load it would take" {
  tab = with_two_jobs_aboard()
  expect tab.texts(css(".sites .size")) == [
    "Takes 240 cu ft of your load",
    "Takes 80 cu ft of your load",
    "Takes 75 cu ft of your load",
    "$412 to keep the load",
  ]
}

test "digging out buried things costs the time to shift what's behind them" {
  tab = with_two_jobs_aboard()
  tab.click(stop("Charity shop"))
  tab.click("All")
  expect cargo(tab, fate: "comes_off") == "tvs sofa"
  expect cargo(tab, fate: "is_shifted") == "drywall lumber bags rubble carpet pipes"
  expect tab.texts(css(".delay")) == ["+6", "+6", "+4", "+8", "+4", "+4"]
  expect tab.texts(css(".in-the-way .shifting"))[..3]
    == ["In the way, 4 min", "In the way, 4 min", "In the way, 8 min"]
  expect summary(tab)
    == ["Earns $85 in 44 min", "32 min of that is shifting 6 items off and back on."]
  expect gauges(tab) == ["305 → 230 of 400 cu ft", "2,140 → 1,860 of 2,600 lb"]

  confirm(tab)
  expect figures(tab) == [
    "Time: 9:46 am", "Profit: $434", "Hauling: $455", "Resale: $85", "Fees: $0",
    "Wages, fuel: $106", "Shifting: 32 min",
  ]
  expect cargo(tab) == "mattress couch fridge drywall lumber bags rubble carpet pipes"
}

test "the log and the timeline show each stop" {
  tab = with_two_jobs_aboard()
  tab.click(stop("Charity shop"))
  tab.click("All")
  confirm(tab)
  tab.click(stop("Dump"))
  tab.click("All")
  confirm(tab)
  tab.click(stop("Yard"))
  expect log_rows(tab) == [
    "Nakamura|8:07 am|Loaded 190 cu ft|$265|||24 min||+$241",
    "Underhill|8:37 am|Loaded 115 cu ft|$190|||29 min||+$161",
    "Charity shop|9:02 am|Unloaded 75 cu ft||$85||53 min|32 min|+$32",
    "Dump|10:09 am|Unloaded 190 cu ft|||$100|63 min|8 min|−$163",
    "Yard|10:56 am|Kept 40 cu ft for $53||||7 min||−$60",
  ]

  expect tab.texts(css(".timeline header span:not(.rival-key)"))
    == ["Driving 59 min", "Handling 1 h 17 min", "Shifting 40 min"]
  expect tab.attribute(css(".level"), "points")
    == "480,400 487,400 504,210 517,210 533,95 542,95 586,170 609,170 649,360 656,360 656,360"
  expect tab.attribute(css("rect.shifting[x='542']"), "width") == "32"
  expect tab.attribute(css(".closing.tone-charity"), "style") == "left: 60%;"
}

test "the dump charges by weight, and won't take a fridge or a TV" {
  tab = with_two_jobs_aboard()
  tab.click(stop("Dump"))
  expect tab.texts(css(".work-header p"))
    == ["It takes trash, metal and furniture. There's a 10 min wait and a $20 gate fee."]
  expect tab.texts(css(".offer")) == [
    "−$8", "−$7", "−$22", "−$4", "−$11", "−$16", "−$8", "Refused here", "Refused here", "−$8",
    "−$4",
  ]
  expect tab.is_disabled(checkbox("fridge")) and tab.is_enabled(checkbox("sofa"))
  tab.click("All")
  tab.click(css(".cargo[data-thing=fridge]"))
  expect summary(tab)[0] == "Costs $108 in 50 min"
  confirm(tab)
  expect cargo(tab) == "fridge tvs"
  expect figure(tab, "Fees") == "$108"
}

test "a thing can be ticked by clicking it in the truck" {
  tab = with_two_jobs_aboard()
  tab.click(stop("Scrapyard"))
  tab.click("None")
  tab.click(css(".cargo[data-thing=pipes]"))
  expect tab.is_checked(checkbox("pipes"))
  expect summary(tab) == ["Earns $32 in 7 min", "Nothing is in the way."]
}

test "the partners can change their minds at the gate" {
  tab = with_two_jobs_aboard()
  tab.click(stop("Dump"))
  tab.click("None")
  tab.click("Keep it all")
  expect figures(tab) == [
    "Time: 9:10 am", "Profit: $385", "Hauling: $455", "Resale: $0", "Fees: $0", "Wages, fuel: $70",
    "Shifting: 0 min",
  ]
  expect tab.texts(stop("Dump", ".obstacle")) == ["You're here"]
}

test "the log can be sorted by profit, either way, without changing the day" {
  tab = with_two_jobs_aboard()
  work_at(tab, ["Dump"])
  expect log_column(tab, "Profit") == ["+$241", "+$161", "−$165"]
  for order in ["Dump, Underhill, Nakamura", "Nakamura, Underhill, Dump"] {
    tab.click(css(".log thead button", text: "Profit"))
    expect log_column(tab, "Stop").join(", ") == order
    expect time_and_profit(tab) == ["10:06 am", "$237"]
  }
}
