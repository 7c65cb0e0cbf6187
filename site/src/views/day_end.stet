// The console at the end of the day: how it went, and where it might have gone otherwise.
import fields
import icons { Icon }
import extra/data_table
import ../game
import ../rules/day { Day }
import ../rules/junk { volume_of }
import ../rules/review { Departure, Review }
import ../words { Term, dollars, time_of_day }

// `review` is none while the console is still playing the day.
pub view DayEnd(review: Review?, on.choose_day) {
  <header class="verdict">
    <h2><small>"{game.title} is done "</small>"You made {dollars(game.day.books.profit())}"</h2>
    if review is some(done) {
      <Scores review={done}/>
    } else {
      <p role="status">"The console is playing the same day…"</p>
    }
  </header>
  <div class="row again">
    <button on.click={game.rewind(0)}>
      <Icon name={icons.rotate_ccw}/>"Try this day again"
    </button>
    if game.own_id is none {
      <button class="primary" on.click={game.start_day(game.next_day_number)}>
        "On to day {game.next_day_number}"
        <Icon name={icons.arrow_right}/>
      </button>
    } else {
      <button class="primary" on.click={on.choose_day()}>"Choose another day"</button>
    }
  </div>
  <LetDowns/>
  if review is some(done) {
    <Comparison advised={done.advised}/>
    <h3>"Where you went your own way"</h3>
    if done.departures.is_empty() { <p class="list-end">"You took every suggested stop."</p> }
    <ul class="departures">
      for departure in done.departures { <DepartureRow departure={departure}/> }
    </ul>
  }
}

view Scores(review: Review) {
  live profit = game.day.books.profit()
  live advised = review.advised.books.profit()
  live naive = review.naive.books.profit()
  live most = max(max(@profit, @advised), max(@naive, 1))

  <p>{verdict(@profit - @advised)}</p>
  <dl>
    <Score label="You" profit={@profit} most={@most} class="yours"/>
    <Score label="The console" profit={@advised} most={@most}/>
    <Score label={Term.naive.label} profit={@naive} most={@most} data-tip={Term.naive.meaning}/>
  </dl>
}

fn verdict(lead: Int) -> Text {
  if lead == 0 { return "That's just what the console makes of this day." }
  if lead > 0 { return "You beat the console by {dollars(lead)}." }
  "The console makes {dollars(-lead)} more of the same day."
}

view Score(label: Str, profit: Int, most: Int, ...div) {
  <div ...>
    <dt>{label}</dt>
    <dd><i style.width="{75 * max(profit, 0) / most}%"></i>{dollars(profit)}</dd>
  </div>
}

view LetDowns() {
  live town = game.day.town

  if game.day.jobs_cleared() < @town.bookings.size {
    <h3>"Customers you let down, at {dollars(@town.let_down)} each"</h3>
    <ul class="let-downs">
      for job, booking in @town.bookings key job {
        if game.day.is_cleared(job) { continue }
        <li>
          <b>{booking.name}</b>
          if game.day.seen[job] is some(pile) {
            ", {volume_of(pile.left)} cu ft left"
          } else {
            ", never visited"
          }
        </li>
      }
    </ul>
  }
}

data Line { label: Text, yours: Text, advised: Text }
Line is fields.Fields

table Measure | label: Str {
  cleared     | "Jobs cleared"
  hauling     | "Hauling"
  resale      | "Resale"
  fees        | "Dump fees"
  overnight   | "Left aboard overnight"
  let_downs   | "Let-downs"
  running     | "Wages and fuel"
  waiting     | "Time spent waiting"
  shifting    | "Time spent shifting"
}

fn is_in_play(measure: Measure) -> Bool {
  match measure {
    :let_downs => game.day.town.let_down > 0
    :waiting => game.day.town.has_windows()
    else => true
  }
}

fn label_of(measure: Measure) -> Text {
  town = game.day.town
  others_charge = town.scrapyard.terms.fee > 0 or town.charity.terms.fee > 0
  if measure == :fees and others_charge { "Fees at the sites" } else { measure.label }
}

fn reading(day: Day, measure: Measure) -> Text {
  match measure {
    :cleared => "{day.jobs_cleared()} of {day.town.bookings.size}"
    :hauling => dollars(day.books.hauling)
    :resale => dollars(day.books.resale)
    :fees => dollars(-day.books.fees)
    :overnight => dollars(-day.books.overnight)
    :let_downs => dollars(-day.books.let_downs)
    :running => dollars(-day.books.running_costs())
    :waiting => "{day.books.waiting} min"
    :shifting => "{day.books.shifting} min"
  }
}

view Comparison(advised: Day) {
  live lines = Measure.all.filter(is_in_play).map(measure => Line {
    label: label_of(measure),
    yours: reading(game.day, measure),
    advised: reading(advised, measure),
  })

  live columns = [
    data_table.column("label", "The books", sortable: false),
    data_table.column("yours", "You", sortable: false, numeric: true),
    data_table.column("advised", "The console", sortable: false, numeric: true),
  ]
  live table = data_table.table(@lines, line => line.label, @columns)

  <data_table.Table
    table={@table}
    label="Your books and the console's"
    cards={false}
    class="comparison"
  />
}

view DepartureRow(departure: Departure) {
  live town = game.day.town
  live time = time_of_day(departure.time)

  <li>
    <p>
      <b>"{@time}: {@town.name_of(departure.chosen)}, not {@town.name_of(departure.suggested)}"</b>
      <small>
        match departure.cost {
          none => "The console saw nothing to do there."
          some(0) => "The console thought it just as good."
          some(cost) => "The console expected that to cost {dollars(cost)}."
        }
      </small>
    </p>
    <button
      class="ghost small"
      aria-label="Replay from {@time}"
      on.click={game.rewind(departure.moves_before)}
    >
      "Replay from here"
    </button>
  </li>
}
