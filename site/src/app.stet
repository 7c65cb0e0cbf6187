import widgets/tooltips
import ./game
import ./views/loading { Loading }
import ./views/truck_view { TruckPanel }
import ./views/unloading { Unloading }
import ./views/map_view { MapPanel }
import ./views/log { LogPanel }
import ./views/timeline { TimelinePanel }
import ./views/day_end { DayEnd }
import ./views/days { DaysDialog }
import ./views/next_stop { NextStop }
import ./views/top_bar { TopBar }

view Page() {
  var is_choosing_day = false

  <div class="app">
    <TopBar on.choose_day={@is_choosing_day = true}/>
    <main class="desk">
      <TruckPanel/>
      <section class="panel console" aria-label="Console">
        if game.advice is some(advice) {
          <NextStop advice={advice}/>
        } else if game.review is some(review) {
          <DayEnd review={review}/>
        } else if game.day.place is :job(job) {
          <Loading job={job}/>
        } else if game.day.place is :site(site) {
          <Unloading site={site}/>
        }
      </section>
      <MapPanel/>
      <TimelinePanel/>
      <LogPanel/>
    </main>
    if @is_choosing_day { <DaysDialog on.close={@is_choosing_day = false}/> }
    <tooltips.Tooltips/>
  </div>
}
