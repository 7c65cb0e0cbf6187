# Reviews

## 2027-01-09, at b9033d3

Three bugs, each seen in the release build in Chromium. None loses saved work or breaks a proved rule.

### Bugs, worst first

**1. Doing just what the console says doesn't always make what "the console" makes.**

- Input: choose day 6880, and press G until the day ends, changing no tick and no order.
- Right: the two profits are equal. README.md sets the day against "the console's play of the same
  day", and every stop and every pick here was the console's. On day 1 the page says "That's just
  what the console makes of this day."
- Seen: "You made $1,214. The console makes $195 more of the same day", above "You took every
  suggested stop." The partners are told that they fell short, with no choice to replay.
- Also: day 1192 gives $1,261 against $1,387, and day 9944 says "You beat the console by $57". So does
  a copy of day 1 with a truck of 200 cu ft and 1,500 lb, by $4.
- How often, by running the rules outside the page: 12 of the 9,999 numbered days (1192, 2275, 2995,
  3193, 3556, 4569, 4808, 6321, 6880, 7481, 7974 and 9944), and 8 of 300 generated own days, by up to
  $294.

**2. At a job, a load can be confirmed in another order than the list shows.**

- Input: on day 1, go to Nakamura. On the mattress's handle press Space and then End, so that it's
  listed last, by the tailgate. Without pressing Space again, click "Load 5 items". G does the same.
- Right: the mattress goes on last, as listed, or else confirming waits until the row is put down, as
  it does at a site. README.md says that things go on in the order that they're dragged into.
- Seen: it loads at once, with the mattress by the cab. Only the truck's picture had kept the old
  order. Handing over just the mattress at the dump then takes 42 minutes, where the listed order
  takes 12.

**3. The console's pick doesn't count the dump's usual fee.** This one costs only a few dollars.

- Input: on a copy of day 1, keep only Nakamura's booking, until 8:10 am. Load only the mattress, and
  go to the dump.
- Right: the pick is nothing. No customer is left to need the room, and handing the mattress over
  costs $24 and 12 minutes, which is $36, while keeping it costs $29. README.md says that the console's
  picks count a site's fee, and gives that beside the owner's decision to leave it out of the prices.
- Seen: the mattress is ticked. Confirming and driving to the yard ends at −$38, and "None" at −$31.

### For the owner to decide

- **Should the page say when own days can't be read?** With one figure damaged by hand in a save of
  seven days, the page opened on day 1 with no message. Saving a new day then left only that one. The
  old text stays in the browser's storage, but the page has no way back to the six sound days. I found
  no way to cause such damage from the page.
- **Should correcting a customer's name clear the day's best and restart its game?** It does, after a
  warning. "Any change but a name" covers only the day's own name.
- **Should Undo at a job bring back the places of unticked rows?** It does at a site. At Nakamura, move
  the sofa to the top, untick it, load and Undo: the sofa is at the bottom again.

### What else was tried, and held

- Forty random games in Chromium, half of them on own days, against a separate model of the rules: 507
  stops, with 88 restacks, 100 Undos, 48 reloads and 173 overloads that were refused. The clock, profit,
  shifting, order, open stops and the log's "restacked" all agreed, and no suggested stop was closed.
- Restacking by mouse, keyboard and simulated touch, with a second tab, a reload and Undo, and
  confirming at a site with a row in the air.
- A tab of the build from before restacking, left open during a restack. It stayed on the earlier
  screen, and pressing G there didn't overwrite the game.
- In the editor: markup, emoji, right-to-left and broken text in names, a half-typed time, the shortcut
  keys, and Escape again and again.
- Ten bookings of 400 cu ft over fourteen hours, with the smallest and the biggest truck. No move took
  much over 0.1 s, and no review much over 1 s.

No other browser and no real phone was tried.
