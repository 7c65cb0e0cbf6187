// Reads the editor's form as a day, or says what's wrong with it.
import unicode
import ./form { BookingForm, Field, Form, GateForm }
import ./form_corners { all_corners, name_of, places_at }
import ./rules/own_days { DayName, OwnDays, longest_name }
import ./rules/plan { Revision, is_fair_deadline, latest_deadline }
import ./rules/sites { Fee, Queue, Site, Terms }
import ./rules/town { Booking, Gate, JobIndex, LetDown, Quote, Start, Town }
import ./rules/truck { Limits, Payload, Space }
import ./words { time_of_day }

fn parse_time(text: Str) -> Int? {
  (hours, some(minutes)) = text.cut(':') else return none
  (hour, minute) = (try hours.to_int(), try minutes.to_int())
  if 0 <= hour < 24 and 0 <= minute < 60 { 60 * hour + minute } else { none }
}

// The page writes thousands with a comma, so they may be typed that way.
fn parse_number(text: Str) -> Int? {
  number = try text.replace(",", "").to_int()
  if text.has(',') and text != number.with_commas() { none } else { number }
}

data Range { least: Int, most: Int }

// A type doesn't give its bounds, so they're found by trying it, as the page is built.
fn range_of(allows: fn(Int) -> Bool) -> Range {
  var least = 0
  while not allows(least) { least += 1 }

  var most = least
  while allows(most + 1) { most += 1 }

  Range { least, most }
}

const space_range = range_of(number => Space.of(number) is not none)
const payload_range = range_of(number => Payload.of(number) is not none)
const let_down_range = range_of(number => LetDown.of(number) is not none)
const queue_range = range_of(number => Queue.of(number) is not none)
const fee_range = range_of(number => Fee.of(number) is not none)
const quote_range = range_of(number => Quote.of(number) is not none)

pub data Problem { field: Field, message: Text }

pub data Entries { name: DayName, revision: Revision }

// There are entries just when there are no problems, which are in the order of the page.
pub data Reading { problems: List<Problem> = [], entries: Entries? = none }

pub fn Reading.problems_at(self, field: Field) -> List<Text> {
  @problems.filter(problem => problem.field == field).map(problem => problem.message)
}

fn Reading.refuse(edit self, field: Field, message: Str) {
  @problems.push(Problem { field, message })
}

fn Reading.number(edit self, field: Field, text: Str, range: Range) -> Int? {
  claim @problems.size >= old @problems.size + if result is none { 1 } else { 0 }

  if parse_number(text.trim()) is some(number) and range.least <= number <= range.most {
    return number
  }

  @refuse(field, "Enter a whole number from {range.least} to {range.most.with_commas()}.")
  none
}

// While the start is bad, a deadline only has to be a time that could follow one.
fn Reading.deadline(edit self, field: Field, text: Str, start: Start?) -> Int? {
  if parse_time(text) is some(time) and is_fair_deadline(time, start else 0) { return time }
  when = start.map(time => ", {time_of_day(time)},") else ","
  @refuse(
    field,
    "Choose a time after the start{when} and {time_of_day(latest_deadline)} at the latest.",
  )
  none
}

fn Reading.name(edit self, text: Str, own_days: OwnDays, id: Int?) -> DayName? {
  name = DayName.of(unicode.trim(text))
  if name is not some(_) {
    @refuse(:name, "Give it a name of 1 to {longest_name} characters.")
  }

  if own_days.is_name_taken(try name, id) { @refuse(:name, "Another of your days has this name.") }
  name
}

fn Reading.gate(edit self, site: Site, form: GateForm, start: Start?) -> Gate? {
  claim @problems.size >= old @problems.size + if result is none { 1 } else { 0 }

  closes = @deadline(:closes(site), form.closes, start)
  queue = @number(:queue(site), form.queue, queue_range)
  fee = @number(:fee(site), form.fee, fee_range)
  Gate {
    corner: form.corner,
    closes: try closes,
    terms: Terms { queue: try queue, fee: try fee, takes: form.takes },
  }
}

fn Reading.booking(edit self, job: JobIndex, form: BookingForm, start: Start?) -> Booking? {
  claim @problems.size >= old @problems.size + if result is none { 1 } else { 0 }

  name = unicode.trim(form.name)
  if name.is_empty() { @refuse(:customer(job), "Enter the customer's name.") }
  quote = @number(:quote(job), form.quote, quote_range)
  opens = parse_time(form.opens)
  is_in_order = form.opens.is_empty()
    or (opens is some(time) and time < (parse_time(form.leaves) else (24 * 60)))
  if not is_in_order {
    @refuse(:opens(job), "The window has to open before it ends.")
  }

  leaves = @deadline(:leaves(job), form.leaves, start)
  if not is_in_order { return none }
  Booking {
    name,
    job_type: form.job_type,
    corner: form.corner,
    quote: try quote,
    opens,
    leaves: try leaves,
  }
}

fn Reading.start(edit self, text: Str) -> Start? {
  if parse_time(text) is some(time) and Start.of(time) is some(start) { return start }
  @refuse(:start, "Choose a time from 6:00 am to noon.")
  none
}

// Every field is read before any `try`, so that each bad one gets its problem.
fn Reading.town(edit self, form: Form) -> Town? {
  claim @problems.size >= old @problems.size + if result is none { 1 } else { 0 }

  space = @number(:space, form.space, space_range)
  weight = @number(:weight, form.weight, payload_range)
  start = @start(form.start)
  let_down = @number(:let_down, form.let_down, let_down_range)
  dump = @gate(:dump, form.dump, start)
  scrapyard = @gate(:scrapyard, form.scrapyard, start)
  charity = @gate(:charity, form.charity, start)

  var bookings = List<Booking>()
  for job, booking in form.bookings { bookings.push(@booking(job, booking, start) else continue) }

  if bookings.size < form.bookings.size { return none }
  Town {
    limits: Limits { space: try space, weight: try weight },
    start: try start,
    yard: form.yard,
    dump: try dump,
    scrapyard: try scrapyard,
    charity: try charity,
    bookings,
    let_down: try let_down,
  }
}

fn Reading.check_corners(edit self, form: Form) {
  claim @problems.size >= old @problems.size

  for corner in all_corners {
    names = places_at(form, corner).map(place => name_of(form, place))
    if names.size > 1 {
      @refuse(:corners, "{names.join(" and ")} can't share a corner.")
    }
  }
}

// `id` is the day that's being edited, which may keep its name.
pub fn read_form(form: Form, own_days: OwnDays, id: Int?) -> Reading {
  // Save is never refused without an explanation, and never goes through with one showing.
  claim result.problems.is_empty() == (result.entries is not none)

  var reading = Reading {}
  (day_name, figures) = (reading.name(form.name, own_days, id), reading.town(form))
  reading.check_corners(form)
  if reading.problems.is_empty() and day_name is some(name) and figures is some(town) {
    origins = form.bookings.map(booking => booking.origin)
    revision = Revision { town, origins, has_new_piles: form.has_new_piles }
    reading.entries = Entries { name, revision }
  }

  reading
}
