// The console between stops: its suggestion, and everywhere else that the truck could go.
import icons { Icon }
import ../game
import ../pointer
import ../rules/advice { Advice }
import ../rules/books { overnight_cost }
import ../rules/guess { Guess, guess_at }
import ../rules/junk { volume_of }
import ../rules/sites { Site }
import ../rules/town { JobIndex, Place }
import ../words { Term }
import ./pins { Pin }

pub view NextStop(advice: Advice) {
  <Suggestion place={advice.best.place}/>
  <header class="group">
    <h3>"Jobs"</h3>
    <p class="legend" aria-hidden="true">
      <span class="quoted">"Quoted"</span>
      <span class="likely">"Likely"</span>
      <span class="room">"Your room"</span>
      <b>{Term.shortfall.label}</b>
    </p>
  </header>
  <ul class="stops jobs">
    for job in 0..game.day.town.bookings.size { <JobRow job={job} advice={advice}/> }
  </ul>
  <p class="learned">{words.what_was_learned(game.day)}</p>
  <header class="group"><h3>"Unload or finish"</h3></header>
  <ul class="stops sites">
    for site in Site.all { <SiteRow site={site} advice={advice}/> }
    <YardRow advice={advice}/>
  </ul>
}

view Suggestion(place: Place) {
  live name = game.day.town.name_of(place)

  <div class="suggestion">
    <div>
      <h2><small>"The console suggests "</small>{@name}</h2>
      <p>{words.reason_for(game.day, place)}</p>
    </div>
    <button class="primary" aria-label="Go as suggested" on.click={game.play(:drive(place))}>
      "Go"
      <Icon name={icons.arrow_right}/>
    </button>
  </div>
}

view JobRow(job: JobIndex, advice: Advice) {
  live booking = game.day.town.bookings[job]
  live guess = guess_at(game.day, job)
  live fit = @guess.fit_in(game.day.truck)
  live is_seen = game.day.seen[job] is not none

  <StopRow place={:job(job)} advice={advice}>
    <span class="size">
      if @is_seen {
        "{words.volume_range(@guess)} left"
      } else {
        "Said {@booking.quote}, likely {@guess.low}–{@guess.high}"
      }
    </span>
    <GuessBar quote={if @is_seen { @guess.volume } else { @booking.quote }} guess={@guess}/>
    <small class="fit fit-{@fit.name}">{words.fit_label(@fit)}</small>
  </StopRow>
}

// The whole bar is one truckload.
view GuessBar(quote: Int, guess: Guess) {
  <span class="guess-bar" aria-hidden="true">
    <i class="quoted" style.width="{share(quote)}%"></i>
    <i
      class="likely"
      style.left="{share(guess.low)}%"
      style.width="{share(guess.high) - share(guess.low)}%"
    ></i>
    <i class="room" style.left="{share(game.day.truck.free_space())}%"></i>
  </span>
}

fn share(volume: Int) -> F64 {
  space = game.day.truck.limits.space
  100.0 * F64(min(volume, space)) / F64(space)
}

view SiteRow(site: Site, advice: Advice) {
  live taken = game.day.truck.items.filter(item => game.day.town.accepts(site, item.thing.kind))

  <StopRow place={:site(site)} advice={advice}>
    <span class="size">"Takes {volume_of(@taken)} cu ft of your load"</span>
  </StopRow>
}

view YardRow(advice: Advice) {
  live cost = game.day.truck.items.sum(overnight_cost)
  live let_downs = game.day.let_down_cost()

  <StopRow place={:yard} advice={advice}>
    <span class="size">
      if @cost > 0 { "{words.dollars(@cost)} to keep the load" } else { "Nothing left aboard" }
    </span>
    if @let_downs > 0 {
      <span class="size">"{words.dollars(@let_downs)} for let-downs"</span>
    }
  </StopRow>
}

view StopRow(place: Place, advice: Advice, children: view()) {
  live town = game.day.town
  live obstacle = game.day.obstacle_to(place)
  live deadline = @town.deadline(place)
  live wait = game.day.wait_for_window(place)

  <li>
    <button
      class="plain stop"
      class.suggested={place == advice.best.place}
      data-place={@town.name_of(place)}
      disabled={@obstacle is not none}
      on.pointerenter={if @obstacle is none { pointer.point_at(place) }}
      on.pointerleave={pointer.clear()}
      on.focus={pointer.point_at(place)}
      on.blur={pointer.clear()}
      on.click={game.play(:drive(place))}
    >
      <Pin name={@town.name_of(place)} place={place}/>
      <span class="who">
        <b>{@town.name_of(place)}</b>
        <small>
          if @deadline is some(time) {
            if place is :job(job) {
              <span class="wide-only">"{@town.bookings[job].job_type.label}, "</span>
            }
            if @town.opening(place) is some(opens) { "{words.time_of_day(opens)} " }
            <span class="time">"until {words.time_of_day(time)}"</span>
          } else {
            "ends the day"
          }
        </small>
      </span>
      if @obstacle is some(why) {
        <span class="obstacle">{words.obstacle_label(game.day, place, why)}</span>
      } else {
        <span class="load">children()</span>
        <Outlook place={place} advice={advice}/>
        if @wait > 0 {
          <small class="wait">"and a {words.duration(@wait)} wait"</small>
        }
      }
    </button>
  </li>
}

view Outlook(place: Place, advice: Advice) {
  <span class="outlook">
    if place == advice.best.place {
      <b>"Best"</b>
    } else if advice.profit_after(place) is some(profit) {
      <b data-tip={Term.shortfall.meaning}>{words.dollars(profit - advice.best.profit)}</b>
    } else {
      <b data-tip={Term.skip.meaning}>{Term.skip.label}</b>
    }
    <small>"{game.day.town.drive_minutes(game.day.place, place)} min"</small>
  </span>
}
