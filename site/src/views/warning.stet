// The question that comes before a game, a best or a day is lost.
import widgets/dialog
import ../game

// This is what leaving the day that's showing would lose, if anything.
pub live unfinished_game: Text? = if game.is_unfinished {
  "{game.title} isn't finished, and its stops will be lost."
} else {
  none
}

// dialog.confirm fixes its words as it opens. These follow the state, which another tab may change
// while the question is open.
pub view Warning(title: Str, losses: List<Text>, accept: Str, on.accept, on.close) {
  <dialog.AlertDialog aria-label={title} class="confirm losses" on.close={on.close()}>
    <h2>{title}</h2>
    for loss in losses { <p>{loss}</p> }
    <div class="confirm-buttons">
      <button type="button" autofocus on.click={on.close()}>"Go back"</button>
      <button type="button" class="danger" on.click={on.accept()}>{accept}</button>
    </div>
  </dialog.AlertDialog>
}
