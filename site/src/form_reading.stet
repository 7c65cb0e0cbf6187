// Reads the editor's form as a day, or says what's wrong with it.
import unicode
import ./form { BookingForm, Form, GateForm }
import ./form_corners { all_corners, name_of, places_at }
import ./rules/own_days { DayName, OwnDays, longest_name }
import ./rules/plan { Revision, is_fair_deadline, latest_deadline }
import ./rules/sites { Site, Terms }
import ./rules/town { Booking, Gate, JobIndex, Start, Town }
import ./rules/truck { Limits }
import ./words { time_of_day }

fn parse_time(text: Str) -> Int? {
  (hours, some(minutes)) = text.cut(':') else return none
  (hour, minute) = (try hours.to_int(), try minutes.to_int())
  if 0 <= hour < 24 and 0 <= minute < 60 { 60 * hour + minute } else { none }
}

// The page writes thousands with a comma, so they may be typed that way.
fn parse_number(text: Str) -> Int? {
  number = try text.replace(",", "").to_int()
  if text.has(',') and text != number.with_commas() { none } else { number }
}

pub table Figure | low: Int | high: Int {
  space          | 100      | 1000
  weight         | 500      | 10_000
  let_down       | 0        | 500
  queue          | 0        | 60
  fee            | 0        | 200
  quote          | 20       | 400
}

// `field` names the control that it's about, such as "space", "dump-fee" or "job-2-quote".
pub data Problem { field: Text, message: Text }

pub data Entries { name: DayName, revision: Revision }

// There are entries just when there are no problems, which are in the order of the page.
pub data Reading { problems: List<Problem> = [], entries: Entries? = none }

pub fn Reading.problems_at(self, field: Str) -> List<Text> {
  @problems.filter(problem => problem.field == field).map(problem => problem.message)
}

fn Reading.refuse(edit self, field: Str, message: Str) {
  @problems.push(Problem { field, message })
}

fn Reading.number(edit self, field: Str, text: Str, figure: Figure) -> Int? {
  if parse_number(text.trim()) is some(number) and figure.low <= number <= figure.high {
    return number
  }

  @refuse(field, "Enter a whole number from {figure.low} to {figure.high.with_commas()}.")
  none
}

// While the start is bad, a deadline only has to be a time that could follow one.
fn Reading.deadline(edit self, field: Str, text: Str, start: Start?) -> Int? {
  if parse_time(text) is some(time) and is_fair_deadline(time, start else 0) { return time }
  when = start.map(time => ", {time_of_day(time)},") else ","
  @refuse(
    field,
    "Choose a time after the start{when} and {time_of_day(latest_deadline)} at the latest.",
  )
  none
}

fn Reading.name(edit self, text: Str, own_days: OwnDays, id: Int?) -> DayName? {
  name = DayName.of(unicode.trim(text))
  if name is not some(_) {
    @refuse("name", "Give it a name of 1 to {longest_name} characters.")
  }

  if own_days.is_name_taken(try name, id) { @refuse("name", "Another of your days has this name.") }
  name
}

fn Reading.gate(edit self, site: Site, form: GateForm, start: Start?) -> Gate? {
  closes = @deadline("{site.name}-closes", form.closes, start)
  queue = @number("{site.name}-queue", form.queue, :queue)
  fee = @number("{site.name}-fee", form.fee, :fee)
  Gate {
    corner: form.corner,
    closes: try closes,
    terms: Terms { queue: try queue, fee: try fee, takes: form.takes },
  }
}

fn Reading.booking(edit self, job: JobIndex, form: BookingForm, start: Start?) -> Booking? {
  name = unicode.trim(form.name)
  if name.is_empty() { @refuse("job-{job}-name", "Enter the customer's name.") }
  quote = @number("job-{job}-quote", form.quote, :quote)
  opens = parse_time(form.opens)
  is_in_order = form.opens.is_empty()
    or (opens is some(time) and time < (parse_time(form.leaves) else (24 * 60)))
  if not is_in_order {
    @refuse("job-{job}-opens", "The window has to open before it ends.")
  }

  leaves = @deadline("job-{job}-leaves", form.leaves, start)
  if not is_in_order { return none }
  Booking {
    name,
    job_type: form.job_type,
    corner: form.corner,
    quote: try quote,
    opens,
    leaves: try leaves,
  }
}

// `id` is the day that's being edited, which may keep its name.
pub fn read_form(form: Form, own_days: OwnDays, id: Int?) -> Reading {
  var reading = Reading {}
  name = reading.name(form.name, own_days, id)
  space = reading.number("space", form.space, :space)
  weight = reading.number("weight", form.weight, :weight)
  start = if parse_time(form.start) is some(typed) { Start.of(typed) } else { none }
  if start is none {
    reading.refuse("start", "Choose a time from 6:00 am to noon.")
  }

  let_down = reading.number("let-down", form.let_down, :let_down)

  var gates = List<Gate>(), bookings = List<Booking>()
  for site in Site.all {
    gates.push(reading.gate(site, form.gates[Int(site)], start) else continue)
  }

  for job, booking in form.bookings {
    bookings.push(reading.booking(job, booking, start) else continue)
  }

  for corner in all_corners {
    names = places_at(form, corner).map(place => name_of(form, place))
    if names.size > 1 {
      reading.refuse("corners", "{names.join(" and ")} can't share a corner.")
    }
  }

  if not reading.problems.is_empty() { return reading }
  (some(day_name), some(cubic_feet), some(pounds), some(time), some(cost)) =
    (name, space, weight, start, let_down) else panic("a field that can't be read has a problem")
  town = Town {
    limits: Limits { space: cubic_feet, weight: pounds },
    start: time,
    yard: form.yard,
    dump: gates[0],
    scrapyard: gates[1],
    charity: gates[2],
    bookings,
    let_down: cost,
  }

  origins = form.bookings.map(booking => booking.origin)
  Reading {
    entries: Entries {
      name: day_name,
      revision: Revision { town, origins, has_new_piles: form.has_new_piles },
    },
  }
}
