// The clock, the books so far, and the controls that are always at hand.
import icons { Icon }
import ../game
import ../words { dollars, time_of_day }

pub view TopBar(on.choose_day, on.help) {
  live books = game.day.books

  <header class="top-bar" id="top">
    <h1><Icon name={icons.truck}/>"Room on the Junk Truck"</h1>
    <dl class="figures">
      <Figure label="Time" text={time_of_day(game.day.clock)} class="major"/>
      <Figure label="Profit" text={dollars(@books.profit())} class="major"/>
      <Figure label="Hauling" text={dollars(@books.hauling)}/>
      <Figure label="Resale" text={dollars(@books.resale)}/>
      <Figure label="Fees" text={dollars(@books.fees)}/>
      if @books.overnight > 0 {
        <Figure label="Overnight" text={dollars(@books.overnight)}/>
      }
      if @books.let_downs > 0 {
        <Figure label="Let-downs" text={dollars(@books.let_downs)}/>
      }
      <Figure label="Wages, fuel" text={dollars(@books.running_costs())}/>
      <Figure label="Shifting" text="{@books.shifting} min" class.wasted={@books.shifting > 0}/>
    </dl>
    <div class="controls">
      <button class="ghost" disabled={game.moves.is_empty()} on.click={game.undo()}>
        <Icon name={icons.undo_2}/>
        "Undo"
      </button>
      <button class="ghost" on.click={on.choose_day()}>
        <Icon name={icons.calendar_days}/>
        <span class="title">{game.title}</span>
      </button>
      <button
        class="ghost icon"
        aria-label="How it works"
        data-tip="How it works"
        on.click={on.help()}
      >
        <Icon name={icons.circle_question_mark}/>
      </button>
    </div>
  </header>
}

view Figure(label: Str, text: Str, ...div) {<div ...><dt>{label}</dt><dd>{text}</dd></div>}
