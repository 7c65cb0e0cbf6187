import ./form { time_text }
import ./form_corners
import ./rules/helpers { any_plan }
import ./rules/plan { Plan, is_playable }
import ./rules/scenario { make_scenario }
import ./rules/town { Corner }

fn day_1() -> Form { Form.of("Tuesday", make_scenario(1).town) }

fn bad_fields(form: Form) -> List<Text> {
  read_form(form, OwnDays(), none).problems.map(problem => problem.field.slug())
}

// A site's are the scrapyard's, and a booking's are those of Baptiste, who leaves at 11:00 am.
type Control =
  | name
  | space
  | weight
  | start
  | let_down
  | closes
  | queue
  | fee
  | customer
  | quote
  | opens
  | leaves

fn Form.enter(edit self, control: Control, text: Str) {
  match control {
    :name => @name = text
    :space => @space = text
    :weight => @weight = text
    :start => @start = text
    :let_down => @let_down = text
    :closes => @scrapyard.closes = text
    :queue => @scrapyard.queue = text
    :fee => @scrapyard.fee = text
    :customer => @bookings[1].name = text
    :quote => @bookings[1].quote = text
    :opens => @bookings[1].opens = text
    :leaves => @bookings[1].leaves = text
  }
}

fn expect_limits(control: Control, id: Str, good: [Text], bad: [Text]) {
  for text in good + bad {
    var form = day_1()
    form.enter(control, text)
    expect (text, bad_fields(form).join(" ")) == (text, if good.has(text) { "" } else { id })
  }
}

test "each field takes the ends of its range, and nothing beyond them" {
  expect_limits(
    :name,
    "name",
    ["T", "é".repeat(40), " {"a".repeat(40)} "],
    ["", " ", "a".repeat(41)],
  )
  expect_limits(
    :space,
    "space",
    ["100", "1000", "1,000", " 150 "],
    ["99", "1,001", "1,5,0", "150.5", ""],
  )
  expect_limits(:weight, "weight", ["500", "10,000"], ["499", "10001", "lots"])
  expect_limits(:start, "start", ["06:00", "10:59"], ["05:59", "12:01", ""])
  expect_limits(:let_down, "let-down", ["0", "500"], ["-1", "501", ""])
  expect_limits(:closes, "scrapyard-closes", ["08:01", "20:00"], ["08:00", "20:01", ""])
  expect_limits(:queue, "scrapyard-queue", ["0", "60"], ["-1", "61"])
  expect_limits(:fee, "scrapyard-fee", ["0", "200"], ["-1", "201"])
  expect_limits(:customer, "job-1-name", ["Ö", "Abbott"], ["", " "])
  expect_limits(:quote, "job-1-quote", ["20", "400"], ["19", "401", ""])
  expect_limits(:opens, "job-1-opens", ["", "00:00", "10:59"], ["11:00", "14:00", "soon"])
  expect_limits(:leaves, "job-1-leaves", ["08:01", "20:00"], ["08:00", "20:01", ""])
}

test "a later start is a problem for each customer who has left by then" {
  var form = day_1()
  form.start = "12:00"
  expect bad_fields(form) == ["job-1-leaves", "job-6-leaves"]
}

test "any day that's opened and saved is the same day" (seed: Int) {
  plan = any_plan(seed)
  var form = Form.of("Tuesday", plan.town)
  for _ in 0..2 { form.dump.toggle(:metal) }

  expect read_form(form, OwnDays(), none).entries.map(it => plan.revised(it.revision, seed)) == plan
}

type Near = Int where -1 <= it <= 1250

type Change =
  | text(Control, Text)
  | number(Control, Near)
  | time(Control, Near)
  | move(place: u8, corner: Corner)
  | add
  | remove_last

test "whatever is entered is either explained, or can be saved" (changes: List<Change>, seed: Int) {
  var form = day_1()
  for change in changes {
    before = copy form
    match change {
      :text(control, text) => form.enter(control, text)
      :number(control, number) => form.enter(control, "{number}")
      :time(control, time) => form.enter(control, time_text(time))
      :move(at, corner) => {
        places = form_corners.places(form)
        form_corners.move(edit form, places[Int(at) % places.size], corner)
      }
      :add => if form.can_add() {
        form.add_booking(form_corners.for_new_booking(form))
        form.bookings[form.bookings.size - 1].name = "New"
        expect bad_fields(form) == []
      }
      :remove_last => if form.bookings.size > 2 { _ = form.bookings.pop() }
    }

    reading = read_form(form, OwnDays(), none)
    expect reading.problems.is_empty() == (reading.entries is not none)
    if reading.entries is some(entries) {
      expect is_playable(Plan.copy_of(make_scenario(1)).revised(entries.revision, seed).town)
    } else {
      form = before
    }
  }
}
