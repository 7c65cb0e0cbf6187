// The console at a job: what to take, and in which order.
import ../drafting
import ../game
import ../rules/books { clearing_bonus }
import ../rules/junk { Item, ids_of, volume_of, weight_of }
import ../rules/town { JobIndex }
import ../words { dollars, offer_text, percent_over }
import ./work { ItemLabel, Picks, Summary, WorkHeader, WorkList }

pub view Loading(job: JobIndex) {
  live items = drafting.draft.items()
  live books = drafting.draft.books_in(game.day)
  live left = drafting.rows.size - @items.size
  live problem = excess(@items)

  <WorkHeader title="Loading at">{finding(job)}</WorkHeader>
  <Picks hint="First on, by the cab. Drag to reorder." all={ids_of(drafting.rows)}/>
  <WorkList label="Loading order">
    view row(item) {
      <ItemLabel item={item}>
        if drafting.draft.offer_for(game.day, item) is some(offer) {
          {offer_text(offer)}
        } else if game.day.town.best_site(item.thing) is none {
          "No site takes it"
        } else {
          "Too late to unload it today"
        }
      </ItemLabel>
    }
  </WorkList>
  <p class="list-end">"Last on, by the tailgate."</p>
  <Summary
    action={
      if @items.is_empty() {
        "Leave it all"
      } else {
        "Load {@items.size.with_noun("item", "items")}"
      }
    }
    problem={@problem}
  >
    <b>"Earns {dollars(@books.hauling)} in {@books.minutes()} min"</b>
    <small>
      if @left == 0 {
        "That includes {dollars(clearing_bonus)} for clearing the pile."
      } else {
        "Leaves {@left.with_noun("item", "items")}, and the {dollars(clearing_bonus)} for clearing the pile."
        if game.day.town.let_down > 0 {
          " Unless you come back, it's a {dollars(game.day.town.let_down)} let-down."
        }
      }
    </small>
  </Summary>
}

fn finding(job: JobIndex) -> Text {
  pile = game.day.pile_here()
  (volume, quote) = (volume_of(pile), game.day.town.bookings[job].quote)
  weight = "It weighs {weight_of(pile).with_commas()} lb."
  if game.day.seen[job]?.volume != volume { return "You left {volume} cu ft here. {weight}" }
  "They said {quote} cu ft. It's {volume}, which is {percent_over(volume, quote)}% more. {weight}"
}

fn excess(items: [Item]) -> Text? {
  volume = volume_of(items) - game.day.truck.free_space()
  weight = weight_of(items) - game.day.truck.free_weight()
  if volume > 0 and weight > 0 {
    return "{volume} cu ft and {weight.with_commas()} lb too much"
  }

  if volume > 0 { return "{volume} cu ft too much" }
  if weight > 0 { return "{weight.with_commas()} lb too heavy" }
  none
}
