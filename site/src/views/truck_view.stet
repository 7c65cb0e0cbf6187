// The truck from the side, cut away to show its load.
import ../drafting
import ../game
import ../rules/draft { Placed }
import ../rules/junk { Item, Thing, volume_of, weight_of }
import ./sketches { Sketch, sketch_height, units_a_cubic_foot, width_of }

const deepest_sag = 9

// The picture is at least this wide, so that a small truck isn't drawn larger than the usual one.
const least_width = 1080

live limits = game.day.truck.limits
live box_length = @limits.space * units_a_cubic_foot
live picture_width = max(@box_length + 280, least_width)

// A long truck is drawn smaller, so its writing is enlarged to stay the same size.
live text_scale = F64(@picture_width) / F64(least_width)

pub view TruckPanel() {
  live layout = drafting.draft.layout_in(game.day)
  live now = game.day.truck.items
  live drafted = @layout.filter(placed => placed.fate != :comes_off).map(placed => placed.item)

  <section class="panel" class.at-work={game.day.phase == :working} aria-label="The truck">
    if game.moves.is_empty() {
      <p class="intro">
        <b>"When do you go and unload? "</b>
        if game.day.town.bookings.sum(booking => booking.quote) >= @limits.space {
          "There's more junk today than the truck can hold, every"
        } else {
          "Every"
        }
        " customer has more than they said, and what goes on last has to come off first. Pick your first stop, and try to out-earn the console."
      </p>
    } else {
      <div class="gauges">
        <Gauge
          label="Space"
          unit="cu ft"
          now={volume_of(@now)}
          drafted={volume_of(@drafted)}
          limit={@limits.space}
        />
        <Gauge
          label="Weight"
          unit="lb"
          now={weight_of(@now)}
          drafted={weight_of(@drafted)}
          limit={@limits.weight}
        />
      </div>
    }
    <TruckDrawing layout={@layout}/>
    if not @now.is_empty() { <Manifest items={@now}/> }
  </section>
}

fn caption(thing: Thing) -> Text { "{thing.label}: {thing.volume} cu ft, {thing.weight} lb" }

// This has what the drawing's tooltips say, for those with no mouse.
view Manifest(items: List<Item>) {
  <details class="manifest">
    <summary>"What's aboard, from the cab"</summary>
    <ol>
      for item in items { <li>{caption(item.thing)}</li> }
    </ol>
  </details>
}

view Gauge(label: Str, unit: Str, now: Int, drafted: Int, limit: Int) {
  <div class="gauge" class.over={drafted > limit}>
    <h3>{label}</h3>
    <p>
      <b>
        {now.with_commas()}
        if drafted != now { " → {drafted.with_commas()}" }
      </b>
      " of {limit.with_commas()} {unit}"
    </p>
    <div class="track" aria-hidden="true">
      <i class="change" style.width="{100 * min(max(now, drafted), limit) / limit}%"></i>
      <i class="kept" style.width="{100 * min(now, drafted) / limit}%"></i>
    </div>
  </div>
}

fn description(items: [Item]) -> Text {
  if items.is_empty() { return "The truck is empty." }
  "From the cab to the tailgate: {items.map(item => item.thing.label).join(", ")}."
}

// The origin is the box's top corner, at the cab's end.
view TruckDrawing(layout: List<Placed>) {
  live truck = game.day.truck
  live sag = deepest_sag * weight_of(@truck.items) / @limits.weight
  live rear_axle = min(@box_length * 13 / 16, @box_length - 110)
  live used = layout.sum(placed => placed.item.thing.volume)

  <svg
    class="truck"
    viewBox="-190 -14 {@picture_width} 262"
    style.--text-scale={@text_scale}
    role="img"
    aria-label={description(@truck.items)}
  >
    <rect class="road" x="-190" y="240" width={@picture_width} height="8" rx="4"/>
    <g class="sprung" style.translate="0 {@sag}px">
      <Body/>
      <FreeSpace used={@used}/>
      <g class="load">
        for placed in layout key placed.item.id { <Cargo placed={placed}/> }
      </g>
      <g transform="translate({@box_length + 4} {sketch_height + 4})">
        <rect
          class="tailgate"
          class.open={game.day.phase == :working}
          x="-4"
          y="-92"
          width="8"
          height="94"
          rx="3"
        />
      </g>
    </g>
    <Wheel x={-95}/>
    <Wheel x={@rear_axle}/>
    if @box_length >= 400 { <Wheel x={@rear_axle - 90}/> }
  </svg>
}

view Body() {
  <rect class="chassis" x="-160" y="172" width={@box_length + 140} height="20" rx="4"/>
  <rect class="paint" x="-9" y="-9" width={@box_length + 17} height="187" rx="7"/>
  <rect class="hold" width={@box_length + 8} height={sketch_height}/>
  for x in 100..@box_length by 100 { <path class="rib" d="M{x} 0v{sketch_height}"/> }
  <path class="paint" d="M-16 190v-146q0 -12 -12 -12h-78q-14 0 -20 13l-26 55l-16 8q-8 4 -8 14v68z"/>
  <path class="glass" d="M-34 46h-68q-8 0 -11 7l-22 47h101z"/>
  <path class="partners" d="M-104 100q0 -15 13 -15t13 15zM-72 100q0 -15 13 -15t13 15z"/>
  for x in [-91, -59] { <circle class="partners" cx={x} cy="74" r="9"/> }
  <path class="stripe" d="M-176 146h160v9h-160z"/>
  <rect class="stripe" x="-179" y="118" width="10" height="18" rx="3"/>
  <rect class="chassis" x="-186" y="172" width="34" height="20" rx="5"/>
  <rect class="chassis" x="-58" y="114" width="22" height="6" rx="3"/>
  <text class="end" x="6" y="174">"CAB"</text>
  <text class="end" x={@box_length - 4} y="174" text-anchor="end">"TAILGATE"</text>
}

view Wheel(x: Int) {
  <g transform="translate({x} 206)">
    <circle class="tire" r="35"/>
    <circle class="hub" r="17"/>
    <circle class="tire" r="5"/>
  </g>
}

// The label is left out when there's no room to write it.
view FreeSpace(used: Int) {
  live free = @limits.space - used

  if F64(@free) >= 65.0 * @text_scale {
    <text class="free" x={(used + @limits.space) * units_a_cubic_foot / 2} y="88">
      "{@free} cu ft free"
    </text>
  }
}

// A click does what the item's checkbox in the console does.
view Cargo(placed: Placed) {
  live thing = placed.item.thing
  live can_tick = game.day.phase == :working
    and game.day.place is :site(site)
    and game.day.town.accepts(site, @thing.kind)

  <g
    role="presentation"
    class="cargo {placed.fate.name}"
    data-thing={@thing.name}
    data-tip={caption(@thing)}
    style.translate="{placed.offset * units_a_cubic_foot}px 0"
    class.can-tick={@can_tick}
    on.click={if @can_tick { drafting.toggle(placed.item.id) }}
  >
    <rect class="slot" width={width_of(@thing)} height={sketch_height}/>
    <Sketch thing={@thing}/>
    if placed.fate == :is_shifted {
      <text class="delay" x={width_of(@thing) / 2} y="16">"+{2 * @thing.minutes}"</text>
    }
  </g>
}
