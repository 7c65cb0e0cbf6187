# Reviews

## 2027-01-09, at b9033d3

Three bugs, each seen in the release build in Chromium. None loses saved work or breaks a proved rule.

### Bugs, worst first

**1. Doing just what the console says doesn't always make what "the console" makes.**

- Input: choose day 6880, and press G until the day ends, changing no tick and no order.
- Right: the two profits are equal. README.md sets the day against "the console's play of the same
  day", and every stop and every pick here was the console's. On day 1 the page says "That's just
  what the console makes of this day."
- Seen: "You made $1,214. The console makes $195 more of the same day", above "You took every
  suggested stop." The partners are told that they fell short, with no choice to replay.
- Also: day 1192 gives $1,261 against $1,387, and day 9944 says "You beat the console by $57". So does
  a copy of day 1 with a truck of 200 cu ft and 1,500 lb, by $4.
- How often, by running the rules outside the page: 12 of the 9,999 numbered days (1192, 2275, 2995,
  3193, 3556, 4569, 4808, 6321, 6880, 7481, 7974 and 9944), and 8 of 300 generated own days, by up to
  $294.

**2. At a job, a load can be confirmed in another order than the list shows.**

- Input: on day 1, go to Nakamura. On the mattress's handle press Space and then End, so that it's
  listed last, by the tailgate. Without pressing Space again, click "Load 5 items". G does the same.
- Right: the mattress goes on last, as listed, or else confirming waits until the row is put down, as
  it does at a site. README.md says that things go on in the order that they're dragged into.
- Seen: it loads at once, with the mattress by the cab. Only the truck's picture had kept the old
  order. Handing over just the mattress at the dump then takes 42 minutes, where the listed order
  takes 12.

**3. The console's pick doesn't count the dump's usual fee.** This one costs only a few dollars.

- Input: on a copy of day 1, keep only Nakamura's booking, until 8:10 am. Load only the mattress, and
  go to the dump.
- Right: the pick is nothing. No customer is left to need the room, and handing the mattress over
  costs $24 and 12 minutes, which is $36, while keeping it costs $29. README.md says that the console's
  picks count a site's fee, and gives that beside the owner's decision to leave it out of the prices.
- Seen: the mattress is ticked. Confirming and driving to the yard ends at −$38, and "None" at −$31.

### For the owner to decide

- **Should the page say when own days can't be read?** With one figure damaged by hand in a save of
  seven days, the page opened on day 1 with no message. Saving a new day then left only that one. The
  old text stays in the browser's storage, but the page has no way back to the six sound days. I found
  no way to cause such damage from the page.
- **Should correcting a customer's name clear the day's best and restart its game?** It does, after a
  warning. "Any change but a name" covers only the day's own name.
- **Should Undo at a job bring back the places of unticked rows?** It does at a site. At Nakamura, move
  the sofa to the top, untick it, load and Undo: the sofa is at the bottom again.

### What else was tried, and held

- Forty random games in Chromium, half of them on own days, against a separate model of the rules: 507
  stops, with 88 restacks, 100 Undos, 48 reloads and 173 overloads that were refused. The clock, profit,
  shifting, order, open stops and the log's "restacked" all agreed, and no suggested stop was closed.
- Restacking by mouse, keyboard and simulated touch, with a second tab, a reload and Undo, and
  confirming at a site with a row in the air.
- A tab of the build from before restacking, left open during a restack. It stayed on the earlier
  screen, and pressing G there didn't overwrite the game.
- In the editor: markup, emoji, right-to-left and broken text in names, a half-typed time, the shortcut
  keys, and Escape again and again.
- Ten bookings of 400 cu ft over fourteen hours, with the smallest and the biggest truck. No move took
  much over 0.1 s, and no review much over 1 s.

No other browser and no real phone was tried.

## 2027-01-09, a second look, at 2459a15

This looked where the review above didn't, in the release build in Chromium. It found one small bug,
and nothing that loses saved work or gets the time or the money wrong. The code hasn't changed, so the
three bugs above still stand.

### Bug

**On a phone or a tablet, two names on the map can overprint, and a tap on one then drives to the other.**

- Input: on a copy of day 1, rename Underhill "Mrs Montgomery" and Abbott "Hammond House", and save.
  Look at the map in a window that's 390 or 1,024 px wide.
- Right: each name is clear of the other. README.md says that the map shortens a name that has no room.
- Seen: the end of "Mrs Montgom…" is printed over the start of "Hammond Hou…", by 13 px and 17 px. At
  390 px, a tap on the first letter of "Hammond" drove to Mrs Montgomery. Undo takes that back.
- The names are clear at 768 and 1,400 px, and so are those of the first forty numbered days at 390 px.

### For the owner to decide

- **Should the "likely" range be wider for small quotes?** README.md promises four piles in five only
  on numbered days, but own days show the range in the same words. With every quote at 20 cu ft it held
  32% of the piles, and 44% were above it. It held 51% at 40 cu ft, 66% at 60 and 76% at 100. Small jobs
  also throw off the guess at a big one: after four of 20 cu ft, it held 37% of the piles quoted at 300.
  Each figure is from 300 days, by running the rules outside the page.
- **Should a reload warn before it drops what's typed in the editor?** Escape asks first, but a reload
  closes the editor at once and keeps nothing. That could be all of tomorrow's bookings.
- **Should a row that's lifted by finger, and let go without moving, change its tick?** It does. On day
  1, take Nakamura's pile to the dump, rest on the sofa until it lifts, and let go: it's ticked to be
  dumped. This was simulated touch, held for 0.3 to 2 s, and a real phone may differ.

### What else was tried, and held

- Coming back to the page with Back, and waking a frozen tab, after another tab had played on. Pressing
  G before the page's script had loaded. A review whose worker was slow, missing or restarted.
- Saving a new own day with the browser's storage full. The page says that it couldn't save.
- 200 random steps in the editor, over 25 saves: adding, removing, renaming and moving bookings, and
  changing types and quotes. Each booking had the figures that were entered, and kept or lost its pile
  as README.md says. Times typed key by key, and odd day numbers.
- Shortcuts in a dialog after the focused control had gone, double clicks on Play and Delete, and quick
  clicks on Undo.
- Restacking by tapping a handle and then a place, dragging through 35 rows while the page scrolls, and
  holding a row while another tab drives on.
- Arriving at a closing time and a minute before it, a day that ends after midnight, and a 320 px screen.
- On four numbered days, the log and both columns of the review's books added up to their profits.
  "Replay from here" came back to the right stop, and kept the best.
- Whether the console goes home too soon, by running the rules outside the page. One more stop would
  have paid on 1 of 600 numbered days, by $2, and on 11 of 2,500 generated own days. Only two of those
  were by more than $30 ($128 and $471), both with extreme figures. The owner has settled that the advice
  is good enough, so this isn't counted as a bug.

No other browser and no real phone was tried.
