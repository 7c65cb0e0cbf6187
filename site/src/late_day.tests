import test_tabs { BrowserTab, css, open_blank_tab }
import ./app
import ./driver { figures, stop }

with test_tabs

// The truck reaches Nakamura at 8:07 and loads the sofa. Then it passes the time by shuttling to
// Gupta and Abbott, which is 11 minutes for the first leg and 13 for each after that.
fn after_shuttling(legs: Int) -> BrowserTab {
  var moves = `{"drive":{"job":5}},{"load":[501]}`
  for leg in 0..legs {
    job = if leg % 2 == 0 { 3 } else { 0 }
    moves.add(`,{"drive":{"job":` + "{job}" + `}},{"load":[]}`)
  }

  tab = open_blank_tab()
  tab.store(:local, "game", `{"day_number":1,"moves":[` + moves + "]}")
  tab.visit("/")
  tab
}

test "a site that's open but can't be reached in time isn't offered" {
  tab = after_shuttling(26)
  expect figures(tab)[0] == "1:47 pm"  // The charity shop is 13 minutes away, and closes at 2:00.
  expect tab.texts(stop("Charity shop", ".obstacle")) == ["Can't get there in time"]
  expect tab.is_disabled(stop("Charity shop"))
  expect tab.texts(stop("Baptiste", ".obstacle")) == ["Gone for the day"]
  expect tab.is_enabled(stop("Dump"))
}

test "prices are quoted only from sites that are still in reach" {
  tab = after_shuttling(31)
  expect figures(tab)[0] == "2:52 pm"
  expect tab.texts(stop("Charity shop", ".obstacle")) == ["Closed"]
  tab.click(stop("Abbott"))
  expect tab.texts(css(".item[data-thing=wardrobe] .note")) == ["−$9 at the dump"]
  expect tab.texts(css(".item[data-thing=tvs] .note")) == ["Too late to unload it today"]
}
