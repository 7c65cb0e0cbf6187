// The console at a site: what to hand over, and what it takes to dig that out.
import ../game
import ../rules/books { Books }
import ../rules/day { Offer }
import ../rules/junk { Item, ids_of }
import ../rules/sites { Site }
import ../words { dollars, offer_text, signed_dollars, terms_text }
import ./work { ItemLabel, Picks, Summary, WorkHeader }

pub view Unloading(site: Site) {
  live dig = game.day.truck.dig_for(game.draft.ticked)
  live books = game.draft.books_in(game.day)
  live accepted = game.draft.order.filter(item => game.day.town.accepts(site, item.thing.kind))
  live count = @dig.wanted.size

  <WorkHeader title="Unloading at">{terms_text(game.day.town.gate(site).terms)}</WorkHeader>
  <Picks hint="First off, at the tailgate." all={ids_of(@accepted)}/>
  <ul class="work-list" aria-label="The load">
    for item in game.draft.order {
      <Row site={site} item={item} is_in_the_way={@dig.in_the_way.has(item)}/>
    }
  </ul>
  <p class="list-end">"Deepest, by the cab."</p>
  <Summary
    action={if @count == 0 { "Keep it all" } else { "Unload {@count.with_noun("item", "items")}" }}
  >
    if @count == 0 {
      <b>"Nothing is ticked"</b>
      <small>"You can drive on without waiting or paying."</small>
    } else {
      <b>"{money(@books)} in {@books.minutes()} min"</b>
      <small class.shifting={@books.shifting > 0}>{shifting(@dig.in_the_way.size, @books)}</small>
    }
  </Summary>
}

fn money(books: Books) -> Text {
  if books.fees == 0 { return "Earns {dollars(books.resale)}" }
  if books.resale == 0 { return "Costs {dollars(books.fees)}" }
  "Earns {dollars(books.resale)} less a {dollars(books.fees)} fee"
}

fn shifting(count: Int, books: Books) -> Text {
  if count == 0 { return "Nothing is in the way." }
  "{books.shifting} min of that is shifting {count.with_noun("item", "items")} off and back on."
}

fn is_better(offer: Offer, price_here: Int?) -> Bool {
  if price_here is some(amount) { offer.dollars > amount } else { true }
}

view Row(site: Site, item: Item, is_in_the_way: Bool) {
  live offer = game.day.town.price(site, item.thing)
  live later = game.draft.offer_for(game.day, item)

  <li class.in-the-way={is_in_the_way}>
    <ItemLabel item={item} is_disabled={@offer is none}>
      <span class="offer">
        if @offer is some(amount) { {signed_dollars(amount)} } else { "Refused here" }
      </span>
      if is_in_the_way {
        <small class="shifting">"In the way, {2 * item.thing.minutes} min"</small>
      } else if @later is some(better) and is_better(better, @offer) {
        <small>{offer_text(better)}</small>
      }
    </ItemLabel>
  </li>
}
