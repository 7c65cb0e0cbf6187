// What each thing that the partners do takes in time, and what it earns or costs.
import ./junk { Item, minutes_to_carry, volume_of }
import ./rulebook { fees_at, is_taken, resale_at }
import ./sites { Site, dump_fee, price_if_taken }
import ./town { JobIndex, Place, Town }
import ./truck { Dig }

pub const dollars_a_cubic_foot = 1
pub const clearing_bonus = 75
pub const dollars_a_minute = 1

pub type Deed =
  | drive(to: Place, minutes: Int, wait: Int)
  | load(job: JobIndex, items: List<Item>, is_cleared: Bool)
  | unload(site: Site, dig: Dig)
  | park(items: List<Item>, let_downs: Int)

// `waiting` is for customers' windows. `handling` includes the wait in a site's line.
pub data Books {
  hauling: Int = 0,
  resale: Int = 0,
  fees: Int = 0,
  overnight: Int = 0,
  let_downs: Int = 0,
  driving: Int = 0,
  waiting: Int = 0,
  handling: Int = 0,
  shifting: Int = 0,
}

pub fn Books.minutes(self) -> Int { @driving + @waiting + @handling + @shifting }

pub fn Books.running_costs(self) -> Int { @minutes() * dollars_a_minute }

pub fn Books.profit(self) -> Int {
  // Wages and fuel cost $1 for every minute, including those spent waiting and shifting.
  claim result
    == @hauling
      + @resale
      - @fees
      - @overnight
      - @let_downs
      - @driving
      - @waiting
      - @handling
      - @shifting

  @hauling + @resale - @fees - @overnight - @let_downs - @running_costs()
}

pub fn Books.plus(self, other: Books) -> Books {
  Books {
    hauling: @hauling + other.hauling,
    resale: @resale + other.resale,
    fees: @fees + other.fees,
    overnight: @overnight + other.overnight,
    let_downs: @let_downs + other.let_downs,
    driving: @driving + other.driving,
    waiting: @waiting + other.waiting,
    handling: @handling + other.handling,
    shifting: @shifting + other.shifting,
  }
}

// An item that's left aboard takes up tomorrow's space, and still has to be got rid of.
pub fn overnight_cost(item: Item) -> Int {
  // Keeping an item never beats the worst price that a site would give for it.
  claim every site: Site { min(price_if_taken(site, item.thing), 0) > -result }

  item.thing.volume * dollars_a_cubic_foot + dump_fee(item.thing)
}

pub fn Deed.books(self, town: Town) -> Books {
  match self {
    :drive(_, minutes, wait) => Books { driving: minutes, waiting: wait }
    :load(_, items, is_cleared) => Books {
      hauling: volume_of(items) * dollars_a_cubic_foot
        + if is_cleared { clearing_bonus } else { 0 },
      handling: minutes_to_carry(items),
    }
    :unload(site, dig) => delivery_books(town, site, dig)
    :park(items, let_downs) => Books { overnight: items.sum(overnight_cost), let_downs }
  }
}

fn delivery_books(town: Town, site: Site, dig: Dig) -> Books {
  claim if every item in dig.wanted { is_taken(town, site, item.thing.kind) } {
    result.fees == fees_at(town, site, dig.wanted)
      and result.resale == dig.wanted.sum(item => resale_at(site, item.thing))
  }

  if dig.wanted.is_empty() { return Books { shifting: dig.shifting_minutes() } }
  terms = town.gate(site).terms
  prices = dig.wanted.filter_map(item => town.price(site, item.thing))
  Books {
    resale: prices.sum(dollars => max(dollars, 0)),
    fees: terms.fee + prices.sum(dollars => max(-dollars, 0)),
    handling: terms.queue + minutes_to_carry(dig.wanted),
    shifting: dig.shifting_minutes(),
  }
}
