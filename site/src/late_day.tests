// Stops and prices as the sites close.
import test_tabs { BrowserTab, css }
import ./app
import ./driver { checkbox, clock, confirm, open_saved, stop }

with test_tabs

// The truck reaches Nakamura at 8:07 and loads the sofa. Then it passes the time by shuttling to
// Gupta and Abbott, which is 11 minutes for the first leg and 13 for each after that.
fn after_shuttling(legs: Int) -> BrowserTab {
  var moves = `{"drive":{"job":5}},{"load":[501]}`
  for leg in 0..legs {
    job = if leg % 2 == 0 { 3 } else { 0 }
    moves.add(`,{"drive":{"job":` + "{job}" + `}},{"load":[]}`)
  }

  open_saved("game", `{"day_number":1,"moves":[` + moves + "]}")
}

test "a site that's open but can't be reached in time isn't offered" {
  tab = after_shuttling(26)
  expect clock(tab) == "1:47 pm"  // The charity shop is 13 minutes away, and closes at 2:00.
  expect tab.texts(stop("Charity shop", ".obstacle")) == ["Can't get there in time"]
  expect tab.is_disabled(stop("Charity shop"))
  expect tab.texts(stop("Baptiste", ".obstacle")) == ["Gone for the day"]
  expect tab.is_enabled(stop("Dump"))
}

test "prices are quoted only from sites that are still in reach" {
  tab = after_shuttling(31)
  expect clock(tab) == "2:52 pm"
  expect tab.texts(stop("Charity shop", ".obstacle")) == ["Closed"]
  tab.click(stop("Abbott"))
  expect tab.texts(css(".item[data-thing=wardrobe] .note")) == ["−$9 at the dump"]
  expect tab.texts(css(".item[data-thing=tvs] .note")) == ["Too late to unload it today"]
}

test "at a job, a price is quoted only if the site is in reach once the load is on" {
  tab = after_shuttling(24)
  tab.click(stop("Gupta"))
  expect clock(tab) == "1:34 pm"  // The charity shop is 11 minutes away, and closes at 2:00.
  bookcase = css(".item[data-thing=bookcase] .note")
  tab.click("None")
  expect tab.texts(bookcase) == ["+$25 at the charity shop"]
  tab.click("All")  // That takes 21 minutes.
  expect tab.texts(bookcase) == ["−$5 at the dump"]
}

test "at a site, a better price is quoted only if it's in reach once the rest is off" {
  tab = after_shuttling(21)
  tab.click(stop("Abbott"))
  tab.click("All")
  confirm(tab)
  tab.click(stop("Dump"))
  expect clock(tab) == "1:25 pm"  // The charity shop is 23 minutes away.
  sofa = css(".item[data-thing=sofa] .note > *")
  tab.click("None")
  expect tab.texts(sofa) == ["−$8", "+$60 at the charity shop"]
  tab.click(checkbox("boxes"))  // The wait alone is 10 minutes, and the boxes are buried.
  expect tab.texts(sofa) == ["−$8"]
}
