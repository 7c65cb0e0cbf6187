// Where the console expects to get rid of things, and for how much.
import ./books { dollars_a_cubic_foot, dollars_a_minute, overnight_cost }
import ./day { Day }
import ./guess { guess_at }
import ./junk { Item }
import ./sites { Site, Terms, usual_terms }

// How much more a delivery costs than on the usual terms, in its fee and its line. The console's
// rules of thumb were tuned on those terms, so they only have to be told about the difference.
pub fn surcharge_at(day: Day, site: Site) -> Int {
  max(cost_of_delivery(day.town.gate(site).terms) - usual_costs[Int(site)], 0)
}

fn cost_of_delivery(terms: Terms) -> Int { terms.fee + terms.queue * dollars_a_minute }

const usual_costs: List<Int> = Site.all.map(site => cost_of_delivery(usual_terms(site)))

// The most that an item can be expected to fetch, if the truck goes on to these sites.
pub fn outlook(day: Day, sites: [Site], item: Item) -> Int {
  var best = -overnight_cost(item)
  for site in sites {
    best = max(best, day.town.price(site, item.thing) else continue)
  }

  best
}

// The sites, apart from `here`, that the console counts on for the load and for any pile that it's
// at. Each is in reach once the work is done, and gains enough over the others to pay its
// surcharge.
pub fn outlets(day: Day, work_minutes: Int, here: Site? = none) -> List<Site> {
  var sites = Site.all.filter(site => site != here and day.can_reach(site, work_minutes))
  if sites.all(site => surcharge_at(day, site) == 0) { return sites }

  for site in sites.sorted_by(site => -surcharge_at(day, site)) {
    surcharge = surcharge_at(day, site)
    others = Site.all.filter(other => other == here or (other != site and sites.has(other)))
    if surcharge > 0 and advantage_of(day, site, others) <= surcharge {
      sites.retain(other => other != site)
    }
  }

  sites
}

// What one trip to the site would gain, over making do with the others.
fn advantage_of(day: Day, site: Site, others: [Site]) -> Int {
  var gain = 0, volume = 0, stranded = 0
  for item in day.truck.items + day.pile_here() {
    dollars = day.town.price(site, item.thing) else continue
    otherwise = outlook(day, others, item)
    if dollars <= otherwise { continue }
    gain += dollars - otherwise
    volume += item.thing.volume
    if otherwise == -overnight_cost(item) { stranded += item.thing.volume }
  }

  space = day.truck.limits.space
  gain * space / max(volume, space) + worth_of_room(day, min(stranded, space))
}

// Room that's freed may or may not be filled again, so the console puts it at half of what it could
// earn.
pub fn flat_worth_of_room(volume: Int) -> Int { volume * dollars_a_cubic_foot / 2 }

// What it's worth to free this much of the truck, for the customers who are still waiting. That's
// the flat rate for as much as they could fill, and its share of their let-downs.
pub fn worth_of_room(day: Day, volume: Int) -> Int {
  var waiting = 0, let_downs = 0
  for job, booking in day.town.bookings {
    if day.is_cleared(job) or day.arrival_at(:job(job)) >= booking.leaves { continue }
    waiting += guess_at(day, job).volume
    let_downs += day.town.let_down
  }

  if waiting == 0 { return 0 }
  useful = min(volume, waiting)
  flat_worth_of_room(useful) + let_downs * useful / waiting
}
