// How times, money and the console's findings are put into words.
import ./rules/day { Day, Obstacle, Offer, no_piles }
import ./rules/guess { Fit, Guess, evidence_in, guess_at }
import ./rules/junk { Kind, volume_of }
import ./rules/books { Deed }
import ./rules/picks { draft_on_arrival }
import ./rules/sites { Site, Terms }
import ./rules/town { JobIndex, Place }

// Each meaning is a tooltip where its term appears, and is in the help for those with no mouse.
pub table Term | label: Str            | meaning: Str {
  shortfall    | "vs. best"            | "What the console thinks a stop would cost the day, against its suggestion"
  skip         | "Skip"                | "The console wouldn't load or unload anything there"
  naive        | "Trusting the quotes" | "Takes the nearest job whose quote would fit, and unloads when none would"
}

pub fn time_of_day(time: Int) -> Text {
  hour = time / 60 % 24
  "{(hour + 11) % 12 + 1}:{(time % 60).zero_pad(2)} {if hour < 12 { "am" } else { "pm" }}"
}

pub fn dollars(amount: Int) -> Text {
  "{if amount < 0 { "−" } else { "" }}${amount.with_commas().replace("-", "")}"
}

pub fn signed_dollars(amount: Int) -> Text {
  if amount > 0 { "+{dollars(amount)}" } else { dollars(amount) }
}

pub fn offer_text(offer: Offer) -> Text {
  "{signed_dollars(offer.dollars)} at the {offer.site.label.lower_ascii()}"
}

// This rounds to the nearest point.
pub fn percent_over(found: Int, quoted: Int) -> Int {
  (100 * (found - quoted) + quoted / 2) / quoted
}

pub fn volume_range(guess: Guess) -> Text {
  if guess.low == guess.high { "{guess.volume} cu ft" } else { "{guess.low}–{guess.high} cu ft" }
}

pub table fit_label(fit: Fit) -> Str {
  :fits      => "Should fit"
  :tight     => "Might not fit"
  :too_big   => "Too big"
  :too_heavy => "Too heavy"
}

pub fn obstacle_label(day: Day, place: Place, obstacle: Obstacle) -> Text {
  has_passed = day.clock >= (day.town.deadline(place) else panic("the yard has no obstacle"))
  match obstacle {
    :not_booked => panic("only the town's own places are listed")
    :cleared => "Cleared"
    :already_here => "You're here"
    :nothing_to_unload => "Nothing aboard for it"
    :too_late if not has_passed => "Can't get there in time"
    :too_late => if place is :site(_) { "Closed" } else { "Gone for the day" }
  }
}

pub fn terms_text(terms: Terms) -> Text {
  kinds = Kind.all.filter(kind => terms.accepts(kind)).map(kind => kind.label.lower_ascii())
  last = kinds.last() else return "It takes nothing."
  takes = if kinds.size == 1 { last } else { "{kinds[..kinds.size - 1].join(", ")} and {last}" }
  wait = if terms.queue > 0 { "a {terms.queue} min wait" } else { "no wait" }
  fee = if terms.fee > 0 { " and a {dollars(terms.fee)} gate fee" } else { "" }
  "It takes {takes}. There's {wait}{fee}."
}

pub fn what_was_learned(day: Day) -> Text {
  evidence = evidence_in(day)
  expected = "{evidence.percent() - 100}% over"
  if evidence.piles == 0 {
    return "With no pile seen yet, the console expects them {expected} their quotes."
  }

  over = percent_over(evidence.found, evidence.quoted)
  seen = "{evidence.piles.with_noun("pile", "piles")} seen, {over}% over the quotes."
  if evidence.piles == day.town.bookings.size { return seen }
  "{seen} The console now expects the rest {expected}."
}

// The facts behind a suggestion.
pub fn reason_for(day: Day, place: Place) -> Text {
  match place {
    :job(job) => reason_for_job(day, job)
    :site(site) => reason_for_site(day, site)
    :yard => "No stop that's left looks worth the time."
  }
}

fn reason_for_job(day: Day, job: JobIndex) -> Text {
  guess = guess_at(day, job)
  size = if day.seen[job] is none {
    "Expect {volume_range(guess)}"
  } else {
    "You left {volume_range(guess)}"
  }

  room = match guess.fit_in(day.truck) {
    :fits => "and you have {day.truck.free_space()} free."
    :tight =>
      "which is a gamble, with {day.truck.free_space()} free and {spare_weight(day)} to spare."
    :too_big => "so just top up your last {day.truck.free_space()}."
    :too_heavy => "so just top up your last {spare_weight(day)}."
  }

  "{size}, {room} {timing(day, :job(job), "they leave")}"
}

fn spare_weight(day: Day) -> Text { "{day.truck.free_weight().with_commas()} lb" }

fn reason_for_site(day: Day, site: Site) -> Text {
  dig = day.truck.dig_to_unload(draft_on_arrival(day, :site(site), no_piles).ticked)
  books = Deed.unload(site, dig).books(day.town)
  money = if books.fees == 0 {
    "and earn {dollars(books.resale)}"
  } else if books.resale == 0 {
    "for {dollars(books.fees)} in fees"
  } else {
    "and earn {dollars(books.resale)} less a {dollars(books.fees)} fee"
  }

  shifting = if books.shifting > 0 { "{books.shifting} min of shifting" } else { "no shifting" }
  "Free {volume_of(dig.wanted)} cu ft {money}, with {shifting}. {timing(day, :site(site), "it closes")}"
}

fn timing(day: Day, place: Place, ending: Str) -> Text {
  (arrival, wait) = (day.arrival_at(place), day.wait_for_window(place))
  if wait > 0 {
    return "You'd arrive at {time_of_day(arrival)}, and wait {duration(wait)} for their window."
  }

  deadline = day.town.deadline(place) else panic("only the yard has no deadline")
  "You'd arrive at {time_of_day(arrival)}, {duration(deadline - arrival)} before {ending}."
}

pub fn duration(minutes: Int) -> Text {
  if minutes < 60 { return "{minutes} min" }
  if minutes % 60 == 0 { "{minutes / 60} h" } else { "{minutes / 60} h {minutes % 60} min" }
}

expect [480, 719, 720, 785].map(time_of_day) == ["8:00 am", "11:59 am", "12:00 pm", "1:05 pm"]
expect [-1250, 0, 40].map(signed_dollars) == ["−$1,250", "$0", "+$40"]
expect [59, 60, 135].map(duration) == ["59 min", "1 h", "2 h 15 min"]
