// The first screen, the suggestions and the keys.
import test_tabs { css, open_tab }
import ./driver { clock, figure, figures, stop, summary, time_and_profit, work_at }

with test_tabs

test "the day begins with each job's quote, a bigger guess, and the drive to it" {
  tab = open_tab("/")
  expect figures(tab) == [
    "Time: 8:00 am", "Profit: $0", "Hauling: $0", "Resale: $0", "Fees: $0", "Wages, fuel: $0",
    "Shifting: 0 min",
  ]
  expect tab.texts(stop("Baptiste", ".who small")) == ["Garage, until 11:00 am"]
  expect tab.texts(stop("Baptiste", ".size")) == ["Said 80, likely 94–145"]
  expect tab.texts(css(".jobs .outlook small"))
    == ["13 min", "27 min", "23 min", "15 min", "11 min", "7 min", "17 min"]
  expect tab.attribute(stop("Baptiste", "i.quoted"), "style") == "width: 20%;"
  expect tab.attribute(stop("Baptiste", "i.likely"), "style") == "left: 23.5%; width: 12.75%;"
}

test "an empty truck can't be sent to unload" {
  tab = open_tab("/")
  expect tab.is_disabled(stop("Dump"))
  expect tab.texts(stop("Dump", ".obstacle")) == ["Nothing aboard for it"]
}

test "Go drives to the suggested stop, and Undo comes back" {
  tab = open_tab("/")
  expect tab.is_disabled("Undo")
  expect tab.texts(css(".suggested .who b")) == ["Underhill"]
  expect tab.texts(css(".suggestion p")) == [
    "Expect 106–163 cu ft, and you have 400 free. You'd arrive at 8:17 am, 3 h 43 min before they leave.",
  ]
  tab.click("Go as suggested")
  expect time_and_profit(tab) == ["8:17 am", "−$17"]
  tab.click("Undo")
  expect time_and_profit(tab) == ["8:00 am", "$0"]
}

test "a suggestion says when the job won't all fit" {
  tab = open_tab("/")
  work_at(tab, ["Nakamura", "Underhill"])
  expect tab.texts(css(".suggestion p")) == [
    "Expect 139–181 cu ft, so just top up your last 95. You'd arrive at 9:02 am, 3 h 58 min before they leave.",
  ]
}

test "a suggested drop is what's ticked on arrival" {
  tab = open_tab("/")
  work_at(tab, ["Gupta", "Abbott"])
  expect tab.texts(css(".suggestion h2")) == ["The console suggests Charity shop"]

  // All of Abbott's but the boxes, and then Gupta's speakers and bookcase, which are behind those.
  expect tab.texts(css(".suggestion p")) == [
    "Free 210 cu ft and earn $230, with 6 min of shifting. You'd arrive at 9:19 am, 4 h 41 min before it closes.",
  ]
  tab.click("Go as suggested")
  expect summary(tab)
    == ["Earns $230 in 29 min", "6 min of that is shifting 1 item off and back on."]
}

test "the keys go on, undo, and stop at a load that won't fit" {
  tab = open_tab("/")
  for key in ["u", "g", "g"] { tab.press(key) }

  expect time_and_profit(tab) == ["8:33 am", "$157"] and figure(tab, "Hauling") == "$190"
  tab.click(stop("Lindqvist"))
  tab.click("All")
  tab.press("g")
  expect clock(tab) == "8:50 am"
  expect summary(tab)[0] == "660 lb too heavy"
  tab.press("u")
  expect clock(tab) == "8:33 am"
}

test "holding any shortcut, or Enter on Undo, saves just what one press does" {
  set_time_limit(120s)
  key = each(commands.map(command => command.keys) + ["enter"])
  saves = [0, 3].map(repeats => {
    tab = open_tab("/", browser: "{repeats} repeats")
    work_at(tab, ["Nakamura", "Abbott"])
    tab.focus("Undo")
    tab.key_down(key)
    for _ in 0..repeats { tab.key_repeat(key) }

    tab.key_up(key)
    tab.stored(:local, "game")
  })

  expect saves[1] == saves[0]
}

test "a key that's held a little too long makes one move, or takes back one" {
  tab = open_tab("/")
  work_at(tab, ["Nakamura"])
  (key, time) = each(("g", "8:43 am"), ("u", "8:07 am"))
  tab.key_down(key)
  for _ in 0..3 { tab.key_repeat(key) }

  tab.key_up(key)
  expect clock(tab) == time
}
