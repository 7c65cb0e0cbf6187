// The dialog in which the partners make a day of their own, or change one.
import icons { Icon }
import router
import widgets/dialog
import ../form { Form }
import ../form_reading { read_form }
import ../game
import ../our_days
import ../rules/own_days { Edit, most_own_days }
import ../rules/plan { Plan }
import ../words { dollars }
import ./corners { CornerFields }
import ./editor_fields { BookingFields, DayFields, SiteFields }
import ./warning { Warning }

// The day as it was when the editor opened. `id` is none for a copy that hasn't been saved.
pub data Original { id: Int? = none, name: Text = "", plan: Plan }

type Question = save(Edit) | discard

fn lost_by_saving(change: Edit, original: Original) -> List<Text> {
  var losses = List<Text>()
  day = our_days.all.find(change.id) else {
    if warning.unfinished_game is some(loss) { losses.push(loss) }
    return losses
  }

  if (day.name, day.plan) != (original.name, original.plan) {
    losses.push("It has been changed in another tab, and those changes will be lost.")
  }

  if change.only_renames(day) { return losses }
  if day.best is some(best) { losses.push("Its best, {dollars(best)}, will be cleared.") }
  if game.own_id == day.id and not game.moves.is_empty() {
    losses.push("You're playing it, so it will start again, and your stops will be lost.")
  }

  losses
}

// `on.start` is sent in place of `on.close` if saving has started the day.
pub view Editor(original: Original, on.start, on.close) {
  var form = Form.of(original.name, original.plan.town)
  var question: Question? = none
  live reading = read_form(@form, our_days.all, original.id)
  live title = if original.id is none { "Make our own day" } else { "Edit {original.name}" }
  live is_changed = @form != Form.of(original.name, original.plan.town)

  task ask_before_leaving {
    run while @is_changed

    await router.ask_before_leaving("Leave without saving?")
  }

  fn submit() {
    if @reading.problems.first() is some(problem) { Window.focus(problem.field.id()) }
    entries = @reading.entries else return
    if not our_days.all.has_room_for(original.id) { return }
    change = Edit {
      id: original.id,
      name: entries.name,
      plan: original.plan.revised(entries.revision, Random.below(1 << 50)),
      has_new_piles: entries.revision.has_new_piles,
    }

    if lost_by_saving(change, original).is_empty() {
      save(change)
    } else {
      @question = :save(change)
    }
  }

  // It's refused if another tab has just taken the name or the last place, and the form says so.
  fn save(change: Edit) {
    @question = none
    has_started = game.save_own_day(change) catch _ { return }
    if has_started { on.start() } else { on.close() }
  }

  // Escape, or a click that misses the dialog, may be a slip.
  fn dismiss() {
    if @is_changed { @question = :discard } else { on.close() }
  }

  <dialog.Dialog aria-label={@title} class="editor" on.close={dismiss()}>
    <form on.submit={submit()}>
      <h2>{@title}</h2>
      <DayFields form={edit @form} reading={@reading}/>
      <SiteFields form={edit @form} reading={@reading}/>
      <BookingFields form={edit @form} reading={@reading}/>
      // A place that's held goes by its position, so it's put back if a booking comes or goes.
      <CornerFields key={@form.bookings.size} form={edit @form} reading={@reading}/>
      <div class="piles">
        <button
          type="button"
          aria-pressed={@form.has_new_piles}
          on.click={@form.has_new_piles = not @form.has_new_piles}
        >
          <Icon name={if @form.has_new_piles { icons.check } else { icons.dices }}/>"New piles"
        </button>
        <p>
          if @form.has_new_piles {
            "Every pile will be drawn afresh when you save."
          } else {
            "Each booking keeps its hidden pile, unless you change its type or its quote."
          }
        </p>
      </div>
      <footer>
        <p role="status">
          if not our_days.all.has_room_for(original.id) {
            "You already have {most_own_days} days, which is the most."
          } else if not @reading.problems.is_empty() {
            "{@reading.problems.size.with_noun("entry needs", "entries need")} fixing."
          }
        </p>
        <button type="button" on.click={on.close()}>"Cancel"</button>
        <button class="primary">"Save"</button>
      </footer>
    </form>
    match @question {
      some(:save(change)) => <Warning
        title="Save {change.name}?"
        losses={lost_by_saving(change, original)}
        accept="Save it"
        on.accept={save(change)}
        on.close={@question = none}
      />
      some(:discard) => <Warning
        title="Close without saving?"
        losses={["What you've entered will be lost."]}
        accept="Close it"
        on.accept={on.close()}
        on.close={@question = none}
      />
      none => {}
    }
  </dialog.Dialog>
}
