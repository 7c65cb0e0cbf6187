// The best profit on each day that has been finished.
import json { Json }
import ./scenario { DayNumber }

pub data Best { key day_number: DayNumber, profit: Int }

pub data Bests { days: List<Best> = [] }
pub Bests is Json

pub fn Bests.record(edit self, day_number: DayNumber, profit: Int) {
  // The day's best is at least this result, no best is lost or lowered, and none is made up.
  claim any best in @days { best.day_number == day_number and best.profit >= profit }
  claim every earlier in old @days {
    any best in @days {
      best.day_number == earlier.day_number and best.profit >= earlier.profit
    }
  }

  claim every best in @days { (old @days).has(best) or best == Best { day_number, profit } }

  // Playing a day again doesn't list it again.
  claim if (old @days).any(best => best.day_number == day_number) { @days.size == old @days.size }

  if edit @days.first_where(best => best.day_number == day_number) is some(best) {
    best.profit = max(best.profit, profit)
  } else {
    @days.push(Best { day_number, profit })
    @days.sort_by(best => best.day_number)
  }
}

test "only a better result replaces a day's best, and the days stay in order" {
  var bests = Bests {}
  for (day_number, profit) in [(7, -20), (2, 900), (7, 300), (2, 850)] {
    bests.record(day_number, profit)
  }

  expect bests.days == [Best { day_number: 2, profit: 900 }, Best { day_number: 7, profit: 300 }]
}
