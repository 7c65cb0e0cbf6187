// The parts that loading and unloading share.
import extra/sortable
import ../drafting
import ../game
import ../rules/junk { Item }
import ./pins { Pin }
import ./sketches { Thumbnail }

pub view WorkHeader(title: Str, children: view()) {
  <header class="work-header">
    <Pin name={game.day.town.name_of(game.day.place)} place={game.day.place}/>
    <h2><small>"{title} "</small>{game.day.town.name_of(game.day.place)}</h2>
    <p>children()</p>
  </header>
}

pub view Picks(hint: Str, all: List<Int>) {
  <div class="picks">
    <p class="list-end">{hint}</p>
    <button class="ghost small" on.click={drafting.tick_only(all)}>"All"</button>
    <button class="ghost small" on.click={drafting.tick_only([])}>"None"</button>
    <button class="ghost small" on.click={drafting.reset()}>"Console's pick"</button>
  </div>
}

// The draft's rows, to drag into another order.
pub view WorkList(label: Str, row: view(Item)) {
  live board = sortable.board(
    [drafting.rows].list(),
    item => item.id,
    item => item.thing.label,
    on.move: drafting.reorder(value),
  )

  live is_holding = @board.holding is not none

  task note_held_row {
    restart on @is_holding

    drafting.set_holding_row(@is_holding)
  }

  <sortable.Column board={@board} index={0} label={label} class="work-list" row={row}/>
}

pub view ItemLabel(item: Item, is_disabled: Bool = false, children: view()) {
  <label
    class="item"
    data-thing={item.thing.name}
    class.unticked={not drafting.draft.ticked.has(item.id)}
  >
    <input
      type="checkbox"
      checked={drafting.draft.ticked.has(item.id)}
      disabled={is_disabled}
      on.change={drafting.toggle(item.id)}
    />
    <Thumbnail thing={item.thing}/>
    <span class="what">
      <b>{item.thing.label}</b>
      <small>"{item.thing.volume} cu ft, {item.thing.weight} lb"</small>
    </span>
    <span class="note">children()</span>
  </label>
}

pub view Summary(action: Str, problem: Text? = none, children: view()) {
  // A press that comes too soon leaves the focus on the held row, so that Space still puts it down.
  <footer class="summary" on.pointerdown={if drafting.is_holding_row { event.prevent_default() }}>
    <p role="status">
      if problem is some(text) {
        <b class="problem">{text}</b>
        <small>"Untick something to leave it behind."</small>
      } else {
        children()
      }
    </p>
    <button
      class="primary"
      disabled={problem is not none or drafting.is_holding_row}
      on.click={drafting.confirm()}
    >
      {action}
    </button>
  </footer>
}
