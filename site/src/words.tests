import ./rules/helpers { carrying, one_street_town, same_piles }
import ./rules/junk { Thing }

// A truck that's `carrying` is at job 0, which is 5 minutes from the yard and from job 1.
test "the reason for the dump gives its fees" {
  expect reason_for(carrying([:rubble, :bags]), :site(:dump))
    == "Free 35 cu ft for $46 in fees, with no shifting. You'd arrive at 8:32 am, 8 h 28 min before it closes."
}

test "the reason for a job says which limit is close" {
  // After 200 cu ft the guess is 162 to 208, and after 75 it's 100 to 123.
  expect reason_for(carrying(List.filled(4, Thing.sofa)), :job(1))
    .starts_with("Expect 162–208 cu ft, which is a gamble, with 200 free and 1,960 lb to spare.")
  expect reason_for(carrying(List.filled(5, Thing.rubble)), :job(1))
    .starts_with("Expect 100–123 cu ft, so just top up your last 400 lb.")
}

test "once every pile has been seen, nothing is said about the rest" {
  var day = Day(one_street_town())
  for job in 0..7 {
    day.drive(:job(job), same_piles([:sofa, :sofa, :bags]))
    day.load([])
  }

  expect what_was_learned(day) == "7 piles seen, 20% over the quotes."
}

test "any amount reads back from its dollars" (amount: Int) {
  for each_amount in [amount, Int.min_value(), Int.max_value()] {
    expect dollars(each_amount).replace("−", "-").replace("$", "").replace(",", "").to_int()
      == each_amount
  }
}

test "the reason for a job gives the wait for its window" {
  var town = one_street_town()
  town.bookings[0].opens = 8 * 60 + 30
  expect reason_for(Day(town), :job(0))
    .ends_with("You'd arrive at 8:05 am, and wait 25 min for their window.")
}
