// The dialog for choosing another day, numbered or our own, with the best result on each.
import widgets/dialog
import ../game
import ../our_days
import ../rules/scenario { DayNumber }
import ../words { dollars }
import ./own_list { OwnList }
import ./warning

pub view DaysDialog(on.close) {
  var number: DayNumber? = game.next_day_number

  fn start(chosen: DayNumber) {
    game.start_day(chosen)
    on.close()
  }

  <dialog.Dialog aria-label="Choose a day" on.close={on.close()}>
    <form on.submit={if @number is some(chosen) { start(chosen) }}>
      <h2>"Choose a day"</h2>
      <label>
        "Day number"
        <input aria-label="Day number" inputmode="numeric" required autofocus value={edit @number}/>
        <small>
          "A number from 1 to 9999 always gives the same town and piles, so a friend can try yours."
        </small>
      </label>
      if warning.unfinished_game is some(loss) { <p class="alert warning">{loss}</p> }
      <footer>
        <button type="button" on.click={on.close()}>"Cancel"</button>
        <button class="primary" disabled={@number is none}>"Start"</button>
      </footer>
    </form>
    <OwnList on.start={on.close()}/>
    if not game.bests.is_empty() {
      <h3>"Your best so far"</h3>
      // The list of own days may have pushed the first warning out of sight.
      if warning.unfinished_game is some(loss) and not our_days.all.days.is_empty() {
        <p class="alert warning">{loss}</p>
      }
      <ul class="list bests">
        for best in game.bests {
          <li>
            <div>"Day {best.day_number}: {dollars(best.profit)}"</div>
            <button
              class="ghost small"
              aria-label="Play day {best.day_number}"
              on.click={start(best.day_number)}
            >
              "Play again"
            </button>
          </li>
        }
      </ul>
    }
  </dialog.Dialog>
}
