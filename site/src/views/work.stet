// The parts that loading and unloading share.
import ../game
import ../rules/junk { Item }
import ./pins { Pin }
import ./sketches { Thumbnail }

pub view WorkHeader(title: Str, children: view()) {
  <header class="work-header">
    <Pin name={game.day.town.name_of(game.day.place)} place={game.day.place}/>
    <h2><small>"{title} "</small>{game.day.town.name_of(game.day.place)}</h2>
    <p>children()</p>
  </header>
}

pub view Picks(hint: Str, all: List<Int>) {
  <div class="picks">
    <p class="list-end">{hint}</p>
    <button class="ghost small" on.click={game.tick_only(all)}>"All"</button>
    <button class="ghost small" on.click={game.tick_only([])}>"None"</button>
    <button class="ghost small" on.click={game.reset_draft()}>"Console's pick"</button>
  </div>
}

pub view ItemLabel(item: Item, is_disabled: Bool = false, children: view()) {
  <label
    class="item"
    data-thing={item.thing.name}
    class.unticked={not game.draft.ticked.has(item.id)}
  >
    <input
      type="checkbox"
      checked={game.draft.ticked.has(item.id)}
      disabled={is_disabled}
      on.change={game.toggle(item.id)}
    />
    <Thumbnail thing={item.thing}/>
    <span class="what">
      <b>{item.thing.label}</b>
      <small>"{item.thing.volume} cu ft, {item.thing.weight} lb"</small>
    </span>
    <span class="note">children()</span>
  </label>
}

pub view Summary(action: Str, problem: Text? = none, children: view()) {
  <footer class="summary">
    <p role="status">
      if problem is some(text) {
        <b class="problem">{text}</b>
        <small>"Untick something to leave it behind."</small>
      } else {
        children()
      }
    </p>
    <button
      class="primary"
      disabled={problem is not none or game.is_mid_restack}
      on.click={game.confirm_draft()}
    >
      {action}
    </button>
  </footer>
}
