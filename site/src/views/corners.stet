// The editor's map. A place is picked up and then put down, which is the same two presses for a
// mouse, a finger and the keyboard.
import ../form { Field, Form }
import ../form_corners { all_corners, corner_of, name_of, places_at }
import ../form_reading { Reading }
import ../rules/town { Avenue, Corner, Place, Street }
import ./pins { Pin }

fn corner_after(key: Str, corner: Corner) -> Corner? {
  (across, down) = match key {
    "ArrowLeft" => (-1, 0)
    "ArrowRight" => (1, 0)
    "ArrowUp" => (0, -1)
    "ArrowDown" => (0, 1)
    else => return none
  }

  Corner {
    x: Avenue.of(corner.x + across) else corner.x,
    y: Street.of(corner.y + down) else corner.y,
  }
}

fn label_of(form: Form, corner: Corner) -> Text {
  names = places_at(form, corner).map(place => ", {name_of(form, place)}").join("")
  "Avenue {corner.x + 1}, street {corner.y + 1}{names}"
}

pub view CornerFields(edit form: Form, reading: Reading) {
  var held: Place? = none

  // Only this corner is a tab stop, and the arrows move it.
  var cursor = @form.yard

  fn go_to(corner: Corner) {
    @cursor = corner
    Window.focus("corner-{corner.x}-{corner.y}")
  }

  fn press(corner: Corner) {
    @cursor = corner
    if @held.take() is some(place) {
      form_corners.move(edit @form, place, corner)
    } else {
      @held = places_at(@form, corner).last()
    }
  }

  fn pick_up(place: Place) {
    @held = if @held == place { none } else { place }
    go_to(corner_of(@form, place))
  }

  <h3>"Corners"</h3>
  <div id={Field.corners.id()} class="corners" role="group" aria-label="Corners" tabindex="-1">
    <div class="places">
      for place in form_corners.places(@form) key place {
        name = name_of(@form, place)
        <button
          type="button"
          class="small"
          aria-label="Move {name}"
          aria-pressed={@held == place}
          on.click={pick_up(place)}
        >
          <Pin name={name} place={place}/>
          <span>{name}</span>
        </button>
      }
    </div>
    <p class="how" role="status">
      if @held is some(place) {
        "Now choose a corner for {name_of(@form, place)}, or use the arrows and Enter."
      } else {
        "Choose a place, here or on the map, and then its new corner."
      }
    </p>
    <div
      class="streets"
      class.holding={@held is not none}
      role="group"
      aria-label="The map"
      on.keydown={
        go_to(corner_after(event.key, @cursor) else return)
        event.prevent_default()
      }
    >
      for corner in all_corners key corner {
        places = places_at(@form, corner)
        <button
          type="button"
          id="corner-{corner.x}-{corner.y}"
          class="plain corner"
          class.held={places.any(place => @held == place)}
          class.clash={places.size > 1}
          tabindex={if corner == @cursor { 0 } else { -1 }}
          aria-label={label_of(@form, corner)}
          on.click={press(corner)}
        >
          if places.last() is some(place) { <Pin name={name_of(@form, place)} place={place}/> }
        </button>
      }
    </div>
    for i, message in reading.problems_at(:corners) key i {
      <small class="field-error">{message}</small>
    }
  </div>
}
