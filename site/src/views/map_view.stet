// The town, the way that the truck has come, and the way that it might go next.
import browser
import icons { Icon }
import viewport
import ../game
import ../map_layout {
  Label, Room, block_height, block_width, edges_of, indent, room_at, x_of, y_of,
}
import ../pointer
import ../rules/day { Day }
import ../rules/town { Place, Town, blocks_across, blocks_down }
import ../words
import ./pins { initial_of, site_icon, tone_of }

// The map is small on a phone, and beside the console on a tablet.
live is_small_map = viewport.width < 620 or 980 <= viewport.width < 1150

// The truck goes across town first, and then up or down.
fn route_through(day: Day, places: [Place]) -> Text {
  var path = ""
  for place in places {
    corner = day.town.corner_of(place)
    path.add(
      if path.is_empty() {
        "M{x_of(corner)} {y_of(corner)}"
      } else {
        "H{x_of(corner)}V{y_of(corner)}"
      }
    )
  }

  path
}

fn places_visited(day: Day) -> List<Place> {
  var places: List<Place> = [:yard]
  for event in day.events {
    if event.deed is :drive(to, _, _) { places.push(to) }
  }

  places
}

fn view_box(town: Town) -> Text {
  edges = edges_of(town)
  "{edges.left} {edges.top} {edges.right - edges.left} {edges.bottom - edges.top}"
}

pub view MapPanel() {
  live here = game.day.town.corner_of(game.day.place)

  <section class="panel map-panel" aria-label="The town">
    <svg
      viewBox={view_box(game.day.town)}
      role="img"
      aria-label="A map. The truck is at {game.day.town.name_of(game.day.place)}."
    >
      <Blocks/>
      <path class="trail" d={route_through(game.day, places_visited(game.day))}/>
      if game.advice is some(advice) {
        <path
          class="ahead"
          d={route_through(game.day, [game.day.place, pointer.place else advice.best.place])}
        />
      }
      for place in game.day.town.places() key place { <Marker place={place}/> }
      <g class="across" style.translate="{x_of(@here)}px 0">
        <g class="down" style.translate="0 {y_of(@here)}px">
          <circle class="you" r="17"/>
          <Icon name={icons.truck} class="you-icon" x="-11" y="-11" width="22" height="22"/>
        </g>
      </g>
    </svg>
  </section>
}

// Each day's parks are in different places, so that its town looks like another.
view Blocks() {
  for column in -1..=blocks_across + 1 {
    for row in -1..=blocks_down {
      <rect
        class="block"
        class.park={(column * column * 5 + row * 7 + column * row + game.day_number) % 11 == 0}
        x={column * block_width + 4}
        y={row * block_height + 4}
        width={block_width - 8}
        height={block_height - 8}
        rx="6"
      />
    }
  }
}

// The list of stops does the same job for a keyboard or a screen reader.
view Marker(place: Place) {
  live town = game.day.town
  live corner = @town.corner_of(place)
  live room = room_at(@town, @corner, @is_small_map)
  live obstacle = game.day.obstacle_to(place)
  live can_go = game.day.phase == :choosing and @obstacle is none

  <g
    role="presentation"
    class="marker {tone_of(place)}"
    class.can-go={@can_go}
    class.is-past={@obstacle == :cleared or @obstacle == :too_late}
    data-place={@town.name_of(place)}
    transform="translate({x_of(@corner)} {y_of(@corner)})"
    on.pointerenter={if @can_go { pointer.point_at(place) }}
    on.pointerleave={pointer.clear()}
    on.click={if @can_go { game.play(:drive(place)) }}
  >
    <rect
      class="plate"
      x="-14"
      y="-14"
      width="28"
      height="28"
      rx={if place is :job(_) { 14 } else { 7 }}
    />
    match place {
      :job(_) => <text class="initial" y="5">"{initial_of(@town.name_of(place))}"</text>
      :site(site) => <Icon name={site_icon(site)} x="-8" y="-8" width="16" height="16"/>
      :yard => <Icon name={icons.house} x="-8" y="-8" width="16" height="16"/>
    }
    <Name name={@town.name_of(place)} room={@room}/>
    if @room.lettering == :beside and @town.deadline(place) is some(time) {
      <text class="until" x={indent} y="16">
        if @obstacle == :cleared {
          "cleared"
        } else if @town.opening(place) is some(opens) and game.day.clock < opens {
          "from {words.time_of_day(opens)}"
        } else {
          "until {words.time_of_day(time)}"
        }
      </text>
    }
  </g>
}

// Only the browser knows how wide a name is, since each device has its own font.
fn measured_label(name: Str, room: Room) -> Label {
  pen = OffscreenCanvas(1, 1).get_context("2d") else panic("a new canvas has a 2D context")
  family = window.get_computed_style(document.body).get_property_value("font-family")
  pen.font = "bold {room.lettering.size}px {family}"
  room.label_for(name, text => pen.measure_text(text).width)
}

// textLength holds it to the width that was measured, however the map is scaled.
view Name(name: Text, room: Room) {
  var label = measured_label(name, room)

  task measure_again {
    restart on name, room

    @label = measured_label(name, room)
  }

  <text
    class="name"
    x={@label.x}
    y={room.lettering.baseline}
    font-size={room.lettering.size}
    textLength={@label.width}
    lengthAdjust="spacingAndGlyphs"
  >
    {@label.text}
  </text>
}
