// How the day works. Its figures come from the rules, so they can't drift apart.
import fields
import extra/data_table
import widgets/dialog
import ../game
import ../rules/books { clearing_bonus, dollars_a_cubic_foot, dollars_a_minute }
import ../rules/junk { Kind, Thing }
import ../rules/sites { Site, cents_a_pound }
import ../words { Term, dollars, terms_text, time_of_day }
import ./pins { tone_of }

// `children` lists the keys.
pub view HelpDialog(on.close, children: view()) {
  live town = game.day.town

  <dialog.Dialog aria-label="How it works" class="help" on.close={on.close()}>
    <header class="row">
      <h2>"How it works"</h2>
      <button class="end" on.click={on.close()}>"Close"</button>
    </header>
    <ul>
      <li>
        <b>"Customers underestimate. "</b>
        "You have {@town.bookings.size.with_noun("job", "jobs")}, and see each pile only when you get there. You're paid {dollars(dollars_a_cubic_foot)} a cubic foot, and {dollars(clearing_bonus)} for clearing a pile. You can come back for the rest until the customer leaves."
      </li>
      <li>
        <b>"Last on is first off. "</b>
        "The truck holds {@town.limits.space} cu ft and {@town.limits.weight.with_commas()} lb. To reach a buried item, you carry off everything behind it, and then carry that back on."
      </li>
      <li>
        <b>"Restack at a site. "</b>
        "Drag a thing that's staying aboard to a new place in the list. With a finger, rest on it first. With the keyboard, press Space on its handle, then the arrows, then Space. Whatever is in the way goes back in any order for free, but going deeper means shifting everything behind that too. If you hand over nothing, there's no line or fee."
      </li>
      <li>
        <b>"Time is money. "</b>
        "Wages and fuel cost {dollars(dollars_a_minute)} a minute. Reach a site before it closes, and it lets you finish. Whatever you take back to the yard costs its hauling pay, and its weight at the dump's rate."
      </li>
      if @town.has_windows() {
        <li>
          <b>"Customers have windows. "</b>
          "You set out at {time_of_day(@town.start)}. If you're early, you wait until their window opens, at {dollars(dollars_a_minute)} a minute."
        </li>
      }
      if @town.let_down > 0 {
        <li>
          <b>"Letting a customer down hurts. "</b>
          "When the day ends, each one whose pile isn't cleared costs {dollars(@town.let_down)}."
        </li>
      }
      <li>
        <b>"The console can be beaten. "</b>
        "It sees only what you've seen. It plays out the rest of the day from each stop on imagined piles, and shows how far each falls short of the best."
      </li>
    </ul>
    <Rates/>
    <ul class="gates">
      for site in Site.all {
        gate = @town.gate(site)
        <li><b>"{site.label}, until {time_of_day(gate.closes)}. "</b>{terms_text(gate.terms)}</li>
      }
    </ul>
    <h3>"The console's terms"</h3>
    <dl class="terms">
      for term in Term.all {
        <dt>{term.label}</dt>
        <dd>{term.meaning}</dd>
      }
    </dl>
    <h3>"Keys"</h3>
    children()
  </dialog.Dialog>
}

data Rate { kind: Text, dump: Text, scrapyard: Text, charity: Text }
Rate is fields.Fields

fn rate_at(site: Site, kind: Kind) -> Text {
  if not game.day.town.accepts(site, kind) { return "Refused" }
  cents = cents_a_pound(site, kind) else return "Pays by the item"
  if cents < 0 { "Costs {-cents}¢ a lb" } else { "Pays {cents}¢ a lb" }
}

view Rates() {
  live rates = Kind.all.map(kind => Rate {
    kind: kind.label,
    dump: rate_at(:dump, kind),
    scrapyard: rate_at(:scrapyard, kind),
    charity: rate_at(:charity, kind),
  })

  live columns = [data_table.column("kind", "Junk", sortable: false)].list()
    + Site.all.map(site => data_table.column(site.name, site.label, sortable: false))
  live table = data_table.table(@rates, rate => rate.kind, @columns)

  <data_table.Table table={@table} label="Who takes what" cards={false} class="rates"/>
  <p class="colors">
    "Each thing has the color of the site that's best for it: "
    for site in Site.all { <b class={tone_of(:site(site))}>{site.label}</b> }
    if Thing.all.any(thing => game.day.town.best_site(thing) is none) {
      <b class="tone-refused">"No site takes it"</b>
    }
  </p>
}
