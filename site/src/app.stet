import widgets/tooltips
import ./game
import ./views/next_stop { NextStop }
import ./views/top_bar { TopBar }

view Page() {
  <div class="app">
    <TopBar/>
    <main class="desk">
      <section class="panel console" aria-label="Console">
        if game.advice is some(advice) { <NextStop advice={advice}/> }
      </section>
    </main>
    <tooltips.Tooltips/>
  </div>
}
