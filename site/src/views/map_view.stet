// The town, the way that the truck has come, and the way that it might go next.
import icons { Icon }
import unicode
import ../game
import ../rules/day { Day }
import ../rules/town { Corner, Place, Town, blocks_across, blocks_down }
import ../words
import ./pins { initial_of, site_icon, tone_of }

const block_width = 64
const block_height = 50

fn x_of(corner: Corner) -> Int { corner.x * block_width }

fn y_of(corner: Corner) -> Int { corner.y * block_height }

// The truck goes across town first, and then up or down.
fn route_through(day: Day, places: [Place]) -> Text {
  var path = ""
  for place in places {
    corner = day.town.corner_of(place)
    path.add(
      if path.is_empty() {
        "M{x_of(corner)} {y_of(corner)}"
      } else {
        "H{x_of(corner)}V{y_of(corner)}"
      }
    )
  }

  path
}

fn places_visited(day: Day) -> List<Place> {
  var places: List<Place> = [:yard]
  for event in day.events {
    if event.deed is :drive(to, _, _) { places.push(to) }
  }

  places
}

// The map takes in another block on each side that has a place on its outermost avenue, and has
// room for the labels under its last street.
fn view_box(town: Town) -> Text {
  avenues = town.places().map(place => town.corner_of(place).x)
  left = if avenues.has(0) { block_width } else { 0 }
  right = if avenues.has(blocks_across) { block_width } else { 0 }
  below = if town.places().any(place => town.corner_of(place).y == blocks_down) { 8 } else { 0 }
  "{14 - left} -30 {790 + left + right} {310 + below}"
}

// Labels can only collide along a street. One with a neighbor on the next corner is short, and goes
// under its marker.
fn is_hemmed_in(town: Town, corner: Corner) -> Bool {
  town.places().any(place => {
    other = town.corner_of(place)
    other.y == corner.y and (other.x - corner.x).abs() == 1
  })
}

fn label_of(name: Str, is_short: Bool) -> Text {
  unicode.truncate(name, if is_short { 6 } else { 12 })
}

pub view MapPanel() {
  live here = game.day.town.corner_of(game.day.place)

  <section class="panel map-panel" aria-label="The town">
    <svg
      viewBox={view_box(game.day.town)}
      role="img"
      aria-label="A map. The truck is at {game.day.town.name_of(game.day.place)}."
    >
      <Blocks/>
      <path class="trail" d={route_through(game.day, places_visited(game.day))}/>
      if game.advice is some(advice) {
        <path
          class="ahead"
          d={route_through(game.day, [game.day.place, game.pointed_at else advice.best.place])}
        />
      }
      for place in game.day.town.places() key place { <Marker place={place}/> }
      <g class="across" style.translate="{x_of(@here)}px 0">
        <g class="down" style.translate="0 {y_of(@here)}px">
          <circle class="you" r="17"/>
          <Icon name={icons.truck} class="you-icon" x="-11" y="-11" width="22" height="22"/>
        </g>
      </g>
    </svg>
  </section>
}

// Each day's parks are in different places, so that its town looks like another.
view Blocks() {
  for column in -1..=blocks_across + 1 {
    for row in -1..=blocks_down {
      <rect
        class="block"
        class.park={(column * column * 5 + row * 7 + column * row + game.day_number) % 11 == 0}
        x={column * block_width + 4}
        y={row * block_height + 4}
        width={block_width - 8}
        height={block_height - 8}
        rx="6"
      />
    }
  }
}

// The list of stops does the same job for a keyboard or a screen reader.
view Marker(place: Place) {
  live town = game.day.town
  live corner = @town.corner_of(place)
  live is_short = is_hemmed_in(@town, @corner)
  live obstacle = game.day.obstacle_to(place)
  live can_go = game.day.phase == :choosing and @obstacle is none

  <g
    role="presentation"
    class="marker {tone_of(place)}"
    class.short={@is_short}
    class.can-go={@can_go}
    class.is-past={@obstacle == :cleared or @obstacle == :too_late}
    data-place={@town.name_of(place)}
    transform="translate({x_of(@corner)} {y_of(@corner)})"
    on.pointerenter={if @can_go { game.point_at(place) }}
    on.pointerleave={game.point_at(none)}
    on.click={if @can_go { game.play(:drive(place)) }}
  >
    <rect
      class="plate"
      x="-14"
      y="-14"
      width="28"
      height="28"
      rx={if place is :job(_) { 14 } else { 7 }}
    />
    match place {
      :job(_) => <text class="initial" y="5">"{initial_of(@town.name_of(place))}"</text>
      :site(site) => <Icon name={site_icon(site)} x="-8" y="-8" width="16" height="16"/>
      :yard => <Icon name={icons.house} x="-8" y="-8" width="16" height="16"/>
    }
    <text class="name" x="21" y="-6">{label_of(@town.name_of(place), @is_short)}</text>
    if @town.deadline(place) is some(time) {
      <text class="until" x="21" y="16">
        if @obstacle == :cleared {
          "cleared"
        } else if @town.opening(place) is some(opens) and game.day.clock < opens {
          "from {words.time_of_day(opens)}"
        } else {
          "until {words.time_of_day(time)}"
        }
      </text>
    }
  </g>
}
