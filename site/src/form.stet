// What's typed in the editor. Each field is kept as its text, so that a bad entry can stay where it
// is, with its explanation. form_reading.stet reads it as a day.
import ./rules/junk { Kind }
import ./rules/sites { Site }
import ./rules/town { Booking, Corner, Gate, JobIndex, JobType, Town, most_jobs }

pub data GateForm { corner: Corner, closes: Text, queue: Text, fee: Text, takes: List<Kind> }

// `origin` is the booking's position in the day that was copied, and is none for a new one.
pub data BookingForm {
  key row: Int,
  origin: JobIndex?,
  name: Text,
  job_type: JobType,
  corner: Corner,
  quote: Text,
  opens: Text,
  leaves: Text,
}

pub data Form {
  name: Text,
  space: Text,
  weight: Text,
  start: Text,
  let_down: Text,
  yard: Corner,
  dump: GateForm,
  scrapyard: GateForm,
  charity: GateForm,
  bookings: List<BookingForm>,
  next_row: Int,
  has_new_piles: Bool = false,
}

pub fn Form.gate(self, site: Site) -> edit GateForm {
  match site {
    :dump => @dump
    :scrapyard => @scrapyard
    :charity => @charity
  }
}

// The controls that a problem can be about.
pub type Field =
  | name
  | space
  | weight
  | start
  | let_down
  | closes(Site)
  | queue(Site)
  | fee(Site)
  | customer(JobIndex)
  | quote(JobIndex)
  | opens(JobIndex)
  | leaves(JobIndex)
  | corners

// This tells a field from every other, in the ids of its elements on the page.
pub fn Field.slug(self) -> Text {
  match self {
    :name => "name"
    :space => "space"
    :weight => "weight"
    :start => "start"
    :let_down => "let-down"
    :closes(site) => "{site.name}-closes"
    :queue(site) => "{site.name}-queue"
    :fee(site) => "{site.name}-fee"
    :customer(job) => "job-{job}-name"
    :quote(job) => "job-{job}-quote"
    :opens(job) => "job-{job}-opens"
    :leaves(job) => "job-{job}-leaves"
    :corners => "corners"
  }
}

pub fn Field.id(self) -> HtmlName { "field-{@slug()}" }

pub fn Field.note_id(self) -> HtmlName { "note-{@slug()}" }

// A time field's text is like "07:30".
pub fn time_text(time: Int) -> Text { "{(time / 60).zero_pad(2)}:{(time % 60).zero_pad(2)}" }

pub fn Form.of(name: Str, town: Town) -> Form {
  Form {
    name,
    space: "{town.limits.space}",
    weight: "{town.limits.weight}",
    start: time_text(town.start),
    let_down: "{town.let_down}",
    yard: town.yard,
    dump: gate_form(town.dump),
    scrapyard: gate_form(town.scrapyard),
    charity: gate_form(town.charity),
    bookings: List.filled_by(town.bookings.size, job => booking_form(job, town.bookings[job])),
    next_row: town.bookings.size,
  }
}

fn gate_form(gate: Gate) -> GateForm {
  GateForm {
    corner: gate.corner,
    closes: time_text(gate.closes),
    queue: "{gate.terms.queue}",
    fee: "{gate.terms.fee}",
    takes: gate.terms.takes,
  }
}

fn booking_form(job: JobIndex, booking: Booking) -> BookingForm {
  BookingForm {
    row: job,
    origin: job,
    name: booking.name,
    job_type: booking.job_type,
    corner: booking.corner,
    quote: "{booking.quote}",
    opens: booking.opens.map(time => time_text(time)) else "",
    leaves: time_text(booking.leaves),
  }
}

// Changing it

// The kinds stay in one order, so that ticking one off and on again isn't a change.
pub fn GateForm.toggle(edit self, toggled: Kind) {
  @takes = Kind.all.filter(kind => @takes.has(kind) != (kind == toggled))
}

pub fn Form.can_add(self) -> Bool { @bookings.size < most_jobs }

pub fn Form.can_remove(self) -> Bool { @bookings.size > 1 }

pub fn Form.add_booking(edit self, corner: Corner) {
  require @can_add()

  @bookings.push(BookingForm {
    row: @next_row,
    origin: none,
    name: "",
    job_type: :garage,
    corner,
    quote: "100",
    opens: "",
    leaves: "17:00",
  })

  @next_row += 1
}
