// The console at a site: what to hand over, how to leave the rest, and what that takes.
import ../drafting
import ../game
import ../rules/books { Books }
import ../rules/day { Offer }
import ../rules/junk { Item, ids_of }
import ../rules/sites { Site }
import ../rules/truck { Dig }
import ../words { dollars, offer_text, signed_dollars, terms_text }
import ./work { ItemLabel, Picks, Summary, WorkHeader, WorkList }

pub view Unloading(site: Site) {
  live dig = drafting.draft.dig_in(game.day)
  live in_the_way = game.day.truck.dig_to_unload(drafting.draft.ticked).shifted
  live books = drafting.draft.books_in(game.day)
  live accepted = drafting.rows.filter(item => game.day.town.accepts(site, item.thing.kind))
  live count = @dig.wanted.size

  <WorkHeader title="Unloading at">{terms_text(game.day.town.gate(site).terms)}</WorkHeader>
  <Picks hint="First off, at the tailgate. Drag what stays to restack." all={ids_of(@accepted)}/>
  <WorkList label="The load">
    view row(item) {
      <Row
        site={site}
        item={item}
        is_shifted={@dig.shifted.has(item)}
        is_in_the_way={@in_the_way.has(item)}
      />
    }
  </WorkList>
  <p class="list-end">"Deepest, by the cab."</p>
  if @dig.is_restacked {
    <p class="restacked">
      <b>"You'll leave it, from the cab: "</b>
      "{drafting.draft.left_aboard().map(item => item.thing.label).join(", ")}."
    </p>
  }
  <Summary action={action_for(@dig)}>
    if @count == 0 and @dig.is_restacked {
      <b>"Restacks in {@books.minutes()} min, with no line or fee"</b>
      <small class="shifting">{shifting(@dig.shifted.size, @books)}</small>
    } else if @count == 0 {
      <b>"Nothing is ticked"</b>
      <small>"You can drive on without waiting or paying."</small>
    } else {
      <b>"{money(@books)} in {@books.minutes()} min"</b>
      <small class.shifting={@books.shifting > 0}>{shifting(@dig.shifted.size, @books)}</small>
    }
  </Summary>
}

fn action_for(dig: Dig) -> Text {
  if not dig.wanted.is_empty() { return "Unload {dig.wanted.size.with_noun("item", "items")}" }
  if dig.is_restacked { "Restack" } else { "Keep it all" }
}

fn money(books: Books) -> Text {
  if books.fees == 0 { return "Earns {dollars(books.resale)}" }
  if books.resale == 0 { return "Costs {dollars(books.fees)}" }
  "Earns {dollars(books.resale)} less a {dollars(books.fees)} fee"
}

fn shifting(count: Int, books: Books) -> Text {
  if count == 0 { return "Nothing is in the way." }
  "{books.shifting} min of that is shifting {count.with_noun("item", "items")} off and back on."
}

fn is_better(offer: Offer, price_here: Int?) -> Bool {
  if price_here is some(amount) { offer.dollars > amount } else { true }
}

// A thing that's shifted is either in the way of what's ticked, or only moved for the restack.
view Row(site: Site, item: Item, is_shifted: Bool, is_in_the_way: Bool) {
  live offer = game.day.town.price(site, item.thing)
  live later = drafting.draft.offer_for(game.day, item)

  <div class="aboard" class.in-the-way={is_shifted}>
    <ItemLabel item={item} is_disabled={@offer is none}>
      <span class="offer">
        if @offer is some(amount) { {signed_dollars(amount)} } else { "Refused here" }
      </span>
      if is_shifted {
        reason = if is_in_the_way { "In the way" } else { "To restack" }
        <small class="shifting">"{reason}, {2 * item.thing.minutes} min"</small>
      } else if @later is some(better) and is_better(better, @offer) {
        <small>{offer_text(better)}</small>
      }
    </ItemLabel>
  </div>
}
