// How full the truck has been through the day, where the time went, and when each site closes.
import icons { Icon }
import ../game
import ../rules/day { Day }
import ../rules/history { spans_of, volumes_of }
import ../rules/sites { Site }
import ../rules/town { Town }
import ../words
import ./pins { site_icon, tone_of }

const shortest_axis = 10 * 60
const full_height = 400

// The chart's units are minutes across, and `full_height` from a full truck down to an empty one.
fn volume_line(day: Day) -> Text {
  space = day.truck.limits.space
  volumes_of(day)
    .map(((time, volume)) => "{time},{full_height * (space - volume) / space}")
    .join(" ")
}

fn hour_label(hour: Int) -> Text { words.time_of_day(60 * hour).replace(":00", "") }

// The axis runs on for an hour after the last place has closed.
fn usual_end_of(town: Town) -> Int {
  last = town.places().filter_map(place => town.deadline(place)).max() else panic("sites close")
  max(town.start + shortest_axis, last + 60)
}

// A site's mark moves down to a row of its own if it would cover an earlier one.
fn is_crowded(town: Town, site: Site, length: Int) -> Bool {
  Site.all[..Int(site)].any(
    other => 20 * (town.gate(other).closes - town.gate(site).closes).abs() < length
  )
}

pub view TimelinePanel() {
  live start = game.day.town.start
  live usual_end = usual_end_of(game.day.town)
  live length = max(@usual_end, max(game.day.clock, game.review?.advised.clock else 0)) - @start

  fn percent(time: Int) -> F64 { 100.0 * F64(time - @start) / F64(@length) }

  <section class="panel timeline" aria-label="Timeline">
    <Key/>
    <div class="chart">
      <svg
        viewBox="{@start} 0 {@length} 500"
        preserveAspectRatio="none"
        role="img"
        aria-label="How full the truck has been, and what the partners were doing"
      >
        <rect class="capacity" x={@start} width={@length} height={full_height}/>
        <polygon class="fill" points="{volume_line(game.day)} {game.day.clock},{full_height}"/>
        <polyline class="level" points={volume_line(game.day)}/>
        if game.review is some(review) {
          <polyline class="rival" points={volume_line(review.advised)}/>
        }
        <g class="spans">
          for span in spans_of(game.day) key span.from {
            <rect
              class={span.activity.name}
              x={span.from}
              y="420"
              width={span.minutes}
              height="80"
            />
          }
        </g>
      </svg>
      for site in Site.all {
        closes = game.day.town.gate(site).closes
        caption = "{site.label} closes at {words.time_of_day(closes)}"
        <span
          class="closing {tone_of(:site(site))}"
          class.crowded={is_crowded(game.day.town, site, @length)}
          style.left="{percent(closes)}%"
          role="img"
          tabindex="0"
          aria-label={caption}
          data-tip={caption}
        >
          <Icon name={site_icon(site)}/>
        </span>
      }
      <span class="now" style.left="{percent(game.day.clock)}%"></span>
      for hour in @start.ceil_div(60)..@usual_end / 60 by 2 {
        <small class="hour" style.left="{percent(60 * hour)}%">{hour_label(hour)}</small>
      }
    </div>
  </section>
}

view Key() {
  live books = game.day.books

  <header>
    <h3>"How full, hour by hour"</h3>
    <p>
      if game.review is not none { <span class="rival-key">"The console's day"</span> }
      <span class="driving">"Driving {words.duration(@books.driving)}"</span>
      if @books.waiting > 0 {
        <span class="waiting">"Waiting {words.duration(@books.waiting)}"</span>
      }
      <span class="handling">"Handling {words.duration(@books.handling)}"</span>
      <span class="shifting">"Shifting {words.duration(@books.shifting)}"</span>
    </p>
  </header>
}
