// The partners' own days, in the dialog for choosing a day.
import icons { Icon }
import ../game
import ../our_days
import ../rules/own_days { OwnDay, most_own_days }
import ../words { dollars }
import ./editor { Editor, Original }
import ./warning { Warning }

pub view OwnList(on.start) {
  var editing: Original? = none
  live has_room = our_days.all.has_room_for(none)

  <header class="row">
    <h3>"Our own days"</h3>
    <button disabled={not @has_room} on.click={@editing = Original { plan: game.copy_of_day() }}>
      <Icon name={icons.plus}/>"Make our own day"
    </button>
  </header>
  <p class="hint">
    if @has_room {
      "It begins as a copy of {game.title}. Put in your own truck, sites and bookings."
    } else {
      "You have {most_own_days} days, which is the most. Delete one to make another."
    }
  </p>
  <ul class="list own-days" tabindex="-1">
    for day in our_days.all.days {
      <OwnRow
        day={day}
        on.start={on.start()}
        on.edit={@editing = Original { id: day.id, name: day.name, plan: day.plan }}
      />
    }
  </ul>
  if @editing is some(original) {
    <Editor original={original} on.start={on.start()} on.close={@editing = none}/>
  }
}

type Question = play | delete

fn lost_by_deleting(day: OwnDay) -> List<Text> {
  var losses: List<Text> = ["Its figures and its piles will be lost."]
  if day.best is some(best) { losses.push("So will its best, {dollars(best)}.") }
  if game.own_id == day.id {
    losses.push("You're playing it, so that game ends and day 1 starts.")
  }

  losses
}

view OwnRow(day: OwnDay, on.start, on.edit) {
  var question: Question? = none

  fn play() {
    game.start_own_day(day.id)
    on.start()
  }

  <li>
    <div class="named">
      <b>{day.name}</b>
      <small>
        if day.best is some(best) { "Best: {dollars(best)}" } else { "No best yet" }
      </small>
    </div>
    <button
      class="ghost small"
      aria-label="Play {day.name}"
      on.click={if game.is_unfinished { @question = :play } else { play() }}
    >
      "Play"
    </button>
    <button class="ghost small" aria-label="Edit {day.name}" on.click={on.edit()}>"Edit"</button>
    <button class="ghost small icon" aria-label="Delete {day.name}" on.click={@question = :delete}>
      <Icon name={icons.trash_2}/>
    </button>
    match @question {
      some(:play) => <Warning
        title="Start {day.name}?"
        losses={if warning.unfinished_game is some(loss) { [loss] } else { [] }}
        accept="Start it"
        on.accept={play()}
        on.close={@question = none}
      />
      some(:delete) => <Warning
        title="Delete {day.name}?"
        losses={lost_by_deleting(day)}
        accept="Delete it"
        on.accept={game.delete_own_day(day.id)}
        on.close={@question = none}
      />
      none => {}
    }
  </li>
}
