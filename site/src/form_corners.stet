// The places in the editor's form, and the corner that each is on.
import ./form { Form }
import ./rules/sites { Site }
import ./rules/town { Corner, Place, blocks_across, blocks_between, blocks_down }

// Row by row, from the top left.
pub const all_corners: List<Corner> = List.filled_by(
  (blocks_across + 1) * (blocks_down + 1),
  at => Corner { x: at % (blocks_across + 1), y: at / (blocks_across + 1) },
)

pub fn places(form: Form) -> List<Place> {
  [Place.yard].list()
    + Site.all.map(site => Place.site(site))
    + List.filled_by(form.bookings.size, job => Place.job(job))
}

pub fn corner_of(form: Form, place: Place) -> Corner {
  match place {
    :yard => form.yard
    :site(site) => form.gate(site).corner
    :job(job) => form.bookings[job].corner
  }
}

pub fn move(edit form: Form, place: Place, corner: Corner) {
  match place {
    :yard => form.yard = corner
    :site(site) => form.gate(site).corner = corner
    :job(job) => form.bookings[job].corner = corner
  }
}

pub fn places_at(form: Form, corner: Corner) -> List<Place> {
  places(form).filter(place => corner_of(form, place) == corner)
}

pub fn name_of(form: Form, place: Place) -> Text {
  match place {
    :yard => "Yard"
    :site(site) => site.label
    :job(job) => if form.bookings[job].name.is_blank() {
      "Booking {job + 1}"
    } else {
      form.bookings[job].name
    }
  }
}

// A new booking starts on the corner that's farthest from any other place.
pub fn for_new_booking(form: Form) -> Corner {
  taken = places(form).map(place => corner_of(form, place))
  all_corners.max_by(free => taken.map(other => blocks_between(free, other)).min() else 0)
    else panic("the map has corners")
}
