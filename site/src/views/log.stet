// Every stop so far, with what it earned and cost.
import fields
import extra/data_table
import ../game
import ../rules/history { Stop, stops_of }
import ../rules/junk { volume_of }
import ../words { dollars, signed_dollars, time_of_day }

data Row {
  number: Int,
  arrived: Int,
  place: Text,
  work: Text,
  hauling: Int,
  resale: Int,
  fees: Int,
  minutes: Int,
  waiting: Int,
  shifting: Int,
  profit: Int,
}

Row is fields.Fields

fn row_for(number: Int, stop: Stop) -> Row {
  Row {
    number,
    arrived: stop.arrived,
    place: game.day.town.name_of(stop.place),
    work: work_at(stop),
    hauling: stop.books.hauling,
    resale: stop.books.resale,
    fees: stop.books.fees,
    minutes: stop.books.minutes(),
    waiting: stop.books.waiting,
    shifting: stop.books.shifting,
    profit: stop.books.profit(),
  }
}

fn work_at(stop: Stop) -> Text {
  if stop.is_restacked {
    return "{if stop.items.is_empty() { "Kept it all" } else { items_moved(stop) }}, restacked"
  }

  if stop.books.let_downs == 0 { return items_moved(stop) }
  let_downs = "{dollars(stop.books.let_downs)} for let-downs"
  if stop.items.is_empty() { let_downs } else { "{items_moved(stop)}, and {let_downs}" }
}

fn items_moved(stop: Stop) -> Text {
  if stop.items.is_empty() { return "" }
  volume = "{volume_of(stop.items)} cu ft"
  match stop.place {
    :job(_) => "Loaded {volume}"
    :site(_) => "Unloaded {volume}"
    :yard => "Kept {volume} for {dollars(stop.books.overnight)}"
  }
}

// There's only a column for waiting once there has been some.
fn waiting_columns() -> List<data_table.Column> {
  if game.day.books.waiting == 0 { return [] }
  [data_table.column("waiting", "Of it, waiting", width: 120, numeric: true)]
}

pub view LogPanel() {
  live stops = stops_of(game.day)
  live rows = List.filled_by(@stops.size, number => row_for(number, @stops[number]))
  live columns = [
    data_table.column("place", "Stop", width: 120),
    data_table.column("arrived", "Arrived", width: 90),
    data_table.column("work", "Work", sortable: false, cell_class: "wrap"),
    data_table.column("hauling", "Hauling", width: 90, numeric: true),
    data_table.column("resale", "Resale", width: 90, numeric: true),
    data_table.column("fees", "Fees", width: 90, numeric: true),
    data_table.column("minutes", "Time", width: 90, numeric: true),
  ].list()
    + waiting_columns()
    + [
      data_table.column("shifting", "Of it, shifting", width: 120, numeric: true),
      data_table.column("profit", "Profit", width: 90, numeric: true),
    ]
  live table = data_table.table(@rows, row => "{row.number}", @columns, is_paged: false)

  <section class="panel log" aria-label="Log">
    <h3>"The log"</h3>
    <data_table.Table table={@table} label="Stops so far" cards={false}>
      view cell(row, field) { {cell_text(row, field)} }
    </data_table.Table>
  </section>
}

fn cell_text(row: Row, field: Str) -> Text {
  match field {
    "place" => row.place
    "arrived" => time_of_day(row.arrived)
    "work" => row.work
    "hauling" => dollars_if_any(row.hauling)
    "resale" => dollars_if_any(row.resale)
    "fees" => dollars_if_any(row.fees)
    "minutes" => "{row.minutes} min"
    "waiting" => if row.waiting > 0 { "{row.waiting} min" } else { "" }
    "shifting" => if row.shifting > 0 { "{row.shifting} min" } else { "" }
    else => signed_dollars(row.profit)
  }
}

fn dollars_if_any(amount: Int) -> Text {
  if amount == 0 { "" } else { dollars(amount) }
}
