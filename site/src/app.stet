// A day's practice on a junk removal truck. The rules are in rules/. The state starts at game.stet.
import widgets/shortcuts
import widgets/tooltips
import ./drafting
import ./game
import ./views/day_end { DayEnd }
import ./views/days { DaysDialog }
import ./views/help { HelpDialog }
import ./views/loading { Loading }
import ./views/log { LogPanel }
import ./views/map_view { MapPanel }
import ./views/next_stop { NextStop }
import ./views/timeline { TimelinePanel }
import ./views/top_bar { TopBar }
import ./views/truck_view { TruckPanel }
import ./views/unloading { Unloading }

with game.Days = game.NumberedDays {}

type Dialog = days | help
type Command = go_on | undo | open(Dialog)

const commands: List<shortcuts.Command<Command>> = [
  shortcuts.Command { id: :go_on, label: "Go as suggested, or move what's ticked", keys: "g" },
  shortcuts.Command { id: :undo, label: "Undo", keys: "u" },
  shortcuts.Command { id: :open(:days), label: "Choose a day", keys: "d" },
  shortcuts.Command { id: :open(:help), label: "How it works", keys: "?" },
]

var open_dialog: Dialog? = none

fn run(command: Command) {
  match command {
    :go_on => go_on()
    :undo => game.undo()
    :open(dialog) => @open_dialog = dialog
  }
}

// Takes the suggested stop, or does the work in the draft.
fn go_on() {
  if game.advice is some(advice) {
    game.play(:drive(advice.best.place))
  } else if game.day.phase == :working {
    drafting.confirm()
  }
}

// A move may be made from far down a list, and its result is at the top of the page.
task show_each_move {
  restart on game.moves.size, game.day_number, game.own_id

  Window.scroll_into_view("top")
}

view Page() {
  var listener = shortcuts.Listener()

  // A key that's held would otherwise play or undo the whole day in a second.
  fn press(key: KeyEvent) {
    if @listener.press(key, commands) is some(command) and not key.repeat { run(command) }
  }

  <div on.keydown={press(event)}>
    <TopBar on.choose_day={@open_dialog = :days} on.help={@open_dialog = :help}/>
    <main class="desk">
      <TruckPanel/>
      <ConsolePanel/>
      <MapPanel/>
      <TimelinePanel/>
      if not game.moves.is_empty() { <LogPanel/> }
    </main>
    match @open_dialog {
      some(:days) => <DaysDialog on.close={@open_dialog = none}/>
      some(:help) => <HelpDialog on.close={@open_dialog = none}>
        <shortcuts.Sheet commands={commands}/>
      </HelpDialog>
      none => {}
    }
    <tooltips.Tooltips/>
  </div>
}

// Each move takes away the button that made it, and the tabindex keeps the focus here.
view ConsolePanel() {
  <section class="panel console" aria-label="Console" tabindex="-1">
    if game.advice is some(advice) {
      <NextStop advice={advice}/>
    } else if game.day.phase == :over {
      <DayEnd review={game.review} on.choose_day={@open_dialog = :days}/>
    } else if game.day.place is :job(job) {
      <Loading job={job}/>
    } else if game.day.place is :site(site) {
      <Unloading site={site}/>
    }
  </section>
}
