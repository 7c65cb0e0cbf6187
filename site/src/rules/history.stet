// The day so far, laid out for the timeline and the log.
import ./books { Books, Deed }
import ./day { Day }
import ./junk { Item }
import ./town { Place }

// A drive and the work that followed it. `items` are those loaded, unloaded or kept overnight.
pub data Stop {
  place: Place,
  arrived: Int,
  items: List<Item> = [],
  is_restacked: Bool = false,
  books: Books,
}

pub fn stops_of(day: Day) -> List<Stop> {
  var stops = List<Stop>()
  for event in day.events {
    books = event.deed.books(day.town)
    if event.deed is :drive(place, minutes, _) {
      stops.push(Stop { place, arrived: event.began + minutes, books })
    } else {
      edit stop = stops[stops.size - 1]
      stop.items = items_in(event.deed)
      stop.is_restacked = event.deed is :unload(_, dig) and dig.is_restacked
      stop.books = stop.books.plus(books)
    }
  }

  stops
}

fn items_in(deed: Deed) -> List<Item> {
  match deed {
    :drive(_, _, _) => []
    :load(_, items, _) | :park(items, _) => items
    :unload(_, dig) => dig.wanted
  }
}

pub type Activity = driving | waiting | handling | shifting

pub data Span { activity: Activity, from: Int, minutes: Int }

pub fn spans_of(day: Day) -> List<Span> {
  var spans = List<Span>()
  for event in day.events {
    books = event.deed.books(day.town)
    spans.push(Span { activity: :driving, from: event.began, minutes: books.driving })
    spans.push(Span {
      activity: :waiting,
      from: event.began + books.driving,
      minutes: books.waiting,
    })

    spans.push(Span { activity: :shifting, from: event.began, minutes: books.shifting })
    spans.push(Span {
      activity: :handling,
      from: event.began + books.shifting,
      minutes: books.handling,
    })
  }

  spans.filter(span => span.minutes > 0)
}

// The volume that was aboard, as (time, volume), at the start and after each deed.
pub fn volumes_of(day: Day) -> List<(Int, Int)> {
  var volumes: List<(Int, Int)> = [(day.town.start, 0)]
  for event in day.events {
    volumes.push((event.began + event.deed.books(day.town).minutes(), event.aboard))
  }

  volumes
}
