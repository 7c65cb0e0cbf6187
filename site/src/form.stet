// What's typed in the editor, and how that's read as a day. Each field is kept as its text, so that
// a bad entry can stay where it is, with its explanation.
import unicode
import ./rules/junk { Kind }
import ./rules/own_days { DayName, OwnDays, longest_name }
import ./rules/plan { Revision, is_fair_deadline, latest_deadline }
import ./rules/sites { Site, Terms }
import ./rules/town {
  Booking, Corner, Gate, JobIndex, JobType, Place, Start, Town, blocks_across, blocks_between,
  blocks_down, most_jobs,
}
import ./rules/truck { Limits }
import ./words { time_of_day }

pub data GateForm { corner: Corner, closes: Text, queue: Text, fee: Text, takes: List<Kind> }

// `origin` is the booking's position in the day that was copied, and is none for a new one.
pub data BookingForm {
  key row: Int,
  origin: JobIndex?,
  name: Text,
  job_type: JobType,
  corner: Corner,
  quote: Text,
  opens: Text,
  leaves: Text,
}

// The gates are in the order of Site.all.
pub data Form {
  name: Text,
  space: Text,
  weight: Text,
  start: Text,
  let_down: Text,
  yard: Corner,
  gates: List<GateForm>,
  bookings: List<BookingForm>,
  next_row: Int,
  has_new_piles: Bool = false,
}

// A time field's text is like "07:30".
fn time_text(time: Int) -> Text { "{(time / 60).zero_pad(2)}:{(time % 60).zero_pad(2)}" }

fn parse_time(text: Str) -> Int? {
  (hours, some(minutes)) = text.cut(':') else return none
  (hour, minute) = (try hours.to_int(), try minutes.to_int())
  if 0 <= hour < 24 and 0 <= minute < 60 { 60 * hour + minute } else { none }
}

// The page writes thousands with a comma, so they may be typed that way.
fn parse_number(text: Str) -> Int? {
  number = try text.replace(",", "").to_int()
  if text.has(',') and text != number.with_commas() { none } else { number }
}

pub fn Form.of(name: Str, town: Town) -> Form {
  Form {
    name,
    space: "{town.limits.space}",
    weight: "{town.limits.weight}",
    start: time_text(town.start),
    let_down: "{town.let_down}",
    yard: town.yard,
    gates: Site.all.map(site => gate_form(town.gate(site))),
    bookings: List.filled_by(town.bookings.size, job => booking_form(job, town.bookings[job])),
    next_row: town.bookings.size,
  }
}

fn gate_form(gate: Gate) -> GateForm {
  GateForm {
    corner: gate.corner,
    closes: time_text(gate.closes),
    queue: "{gate.terms.queue}",
    fee: "{gate.terms.fee}",
    takes: gate.terms.takes,
  }
}

fn booking_form(job: JobIndex, booking: Booking) -> BookingForm {
  BookingForm {
    row: job,
    origin: job,
    name: booking.name,
    job_type: booking.job_type,
    corner: booking.corner,
    quote: "{booking.quote}",
    opens: booking.opens.map(time => time_text(time)) else "",
    leaves: time_text(booking.leaves),
  }
}

// Changing it

// The kinds stay in one order, so that ticking one off and on again isn't a change.
pub fn GateForm.toggle(edit self, toggled: Kind) {
  @takes = Kind.all.filter(kind => @takes.has(kind) != (kind == toggled))
}

pub fn Form.can_add(self) -> Bool { @bookings.size < most_jobs }

pub fn Form.can_remove(self) -> Bool { @bookings.size > 1 }

// A new booking starts on the corner that's farthest from any other place.
pub fn Form.add_booking(edit self) {
  require @can_add()

  taken = @places().map(place => @corner_of(place))
  corner = all_corners.max_by(free => taken.map(other => blocks_between(free, other)).min() else 0)
    else panic("the map has corners")
  @bookings.push(BookingForm {
    row: @next_row,
    origin: none,
    name: "",
    job_type: :garage,
    corner,
    quote: "100",
    opens: "",
    leaves: "17:00",
  })

  @next_row += 1
}

// Row by row, from the top left.
pub const all_corners: List<Corner> = List.filled_by(
  (blocks_across + 1) * (blocks_down + 1),
  at => Corner { x: at % (blocks_across + 1), y: at / (blocks_across + 1) },
)

pub fn Form.places(self) -> List<Place> {
  [Place.yard].list()
    + Site.all.map(site => Place.site(site))
    + List.filled_by(@bookings.size, job => Place.job(job))
}

pub fn Form.corner_of(self, place: Place) -> Corner {
  match place {
    :yard => @yard
    :site(site) => @gates[Int(site)].corner
    :job(job) => @bookings[job].corner
  }
}

pub fn Form.move(edit self, place: Place, corner: Corner) {
  match place {
    :yard => @yard = corner
    :site(site) => @gates[Int(site)].corner = corner
    :job(job) => @bookings[job].corner = corner
  }
}

pub fn Form.places_at(self, corner: Corner) -> List<Place> {
  @places().filter(place => @corner_of(place) == corner)
}

pub fn Form.name_of(self, place: Place) -> Text {
  match place {
    :yard => "Yard"
    :site(site) => site.label
    :job(job) => if @bookings[job].name.is_blank() {
      "Booking {job + 1}"
    } else {
      @bookings[job].name
    }
  }
}

// Reading it

pub table Figure | low: Int | high: Int {
  space          | 100      | 1000
  weight         | 500      | 10_000
  let_down       | 0        | 500
  queue          | 0        | 60
  fee            | 0        | 200
  quote          | 20       | 400
}

// `field` names the control that it's about, such as "space", "dump-fee" or "job-2-quote".
pub data Problem { field: Text, message: Text }

pub data Entries { name: DayName, revision: Revision }

// There are entries just when there are no problems, which are in the order of the page.
pub data Reading { problems: List<Problem> = [], entries: Entries? = none }

pub fn Reading.problems_at(self, field: Str) -> List<Text> {
  @problems.filter(problem => problem.field == field).map(problem => problem.message)
}

fn Reading.refuse(edit self, field: Str, message: Str) {
  @problems.push(Problem { field, message })
}

fn Reading.number(edit self, field: Str, text: Str, figure: Figure) -> Int? {
  if parse_number(text.trim()) is some(number) and figure.low <= number <= figure.high {
    return number
  }

  @refuse(field, "Enter a whole number from {figure.low} to {figure.high.with_commas()}.")
  none
}

// While the start is bad, a deadline only has to be a time that could follow one.
fn Reading.deadline(edit self, field: Str, text: Str, start: Start?) -> Int? {
  if parse_time(text) is some(time) and is_fair_deadline(time, start else 0) { return time }
  when = start.map(time => ", {time_of_day(time)},") else ","
  @refuse(
    field,
    "Choose a time after the start{when} and {time_of_day(latest_deadline)} at the latest.",
  )
  none
}

fn Reading.name(edit self, text: Str, own_days: OwnDays, id: Int?) -> DayName? {
  name = DayName.of(unicode.trim(text))
  if name is not some(_) {
    @refuse("name", "Give it a name of 1 to {longest_name} characters.")
  }

  if own_days.is_name_taken(try name, id) { @refuse("name", "Another of your days has this name.") }
  name
}

fn Reading.gate(edit self, site: Site, form: GateForm, start: Start?) -> Gate? {
  closes = @deadline("{site.name}-closes", form.closes, start)
  queue = @number("{site.name}-queue", form.queue, :queue)
  fee = @number("{site.name}-fee", form.fee, :fee)
  Gate {
    corner: form.corner,
    closes: try closes,
    terms: Terms { queue: try queue, fee: try fee, takes: form.takes },
  }
}

fn Reading.booking(edit self, job: JobIndex, form: BookingForm, start: Start?) -> Booking? {
  name = unicode.trim(form.name)
  if name.is_empty() { @refuse("job-{job}-name", "Enter the customer's name.") }
  quote = @number("job-{job}-quote", form.quote, :quote)
  opens = parse_time(form.opens)
  is_in_order = form.opens.is_empty()
    or (opens is some(time) and time < (parse_time(form.leaves) else (24 * 60)))
  if not is_in_order {
    @refuse("job-{job}-opens", "The window has to open before it ends.")
  }

  leaves = @deadline("job-{job}-leaves", form.leaves, start)
  if not is_in_order { return none }
  Booking {
    name,
    job_type: form.job_type,
    corner: form.corner,
    quote: try quote,
    opens,
    leaves: try leaves,
  }
}

// `id` is the day that's being edited, which may keep its name.
pub fn Form.read(self, own_days: OwnDays, id: Int?) -> Reading {
  var reading = Reading {}
  name = reading.name(@name, own_days, id)
  space = reading.number("space", @space, :space)
  weight = reading.number("weight", @weight, :weight)
  start = if parse_time(@start) is some(typed) { Start.of(typed) } else { none }
  if start is none {
    reading.refuse("start", "Choose a time from 6:00 am to noon.")
  }

  let_down = reading.number("let-down", @let_down, :let_down)

  var gates = List<Gate>(), bookings = List<Booking>()
  for site in Site.all {
    gates.push(reading.gate(site, @gates[Int(site)], start) else continue)
  }

  for job, booking in @bookings {
    bookings.push(reading.booking(job, booking, start) else continue)
  }

  for corner in all_corners {
    names = @places_at(corner).map(place => @name_of(place))
    if names.size > 1 {
      reading.refuse("corners", "{names.join(" and ")} can't share a corner.")
    }
  }

  if not reading.problems.is_empty() { return reading }
  (some(day_name), some(cubic_feet), some(pounds), some(time), some(cost)) =
    (name, space, weight, start, let_down) else panic("a field that can't be read has a problem")
  town = Town {
    limits: Limits { space: cubic_feet, weight: pounds },
    start: time,
    yard: @yard,
    dump: gates[0],
    scrapyard: gates[1],
    charity: gates[2],
    bookings,
    let_down: cost,
  }

  origins = @bookings.map(booking => booking.origin)
  Reading {
    entries: Entries {
      name: day_name,
      revision: Revision { town, origins, has_new_piles: @has_new_piles },
    },
  }
}
