// The figures and piles of a day that the partners have made. The piles are private, so the editor
// can hold a Plan and revise it without seeing them.
import json { Json }
import random
import ./day { Piles }
import ./junk { Item, Thing }
import ./piles { Overrun, draw_overrun, draw_pile, ids_a_job, least_overrun, most_overrun }
import ./rulebook { total_volume }
import ./scenario { Scenario }
import ./totals { has_no_empty_pile }
import ./town { Booking, JobIndex, Town, most_jobs }

pub const latest_deadline = 20 * 60

pub fn is_fair_deadline(time: Int, start: Int) -> Bool { start < time <= latest_deadline }

// What a town's own types don't already say.
pub fn is_playable(town: Town) -> Bool {
  places = town.places()
  corners = places.map(place => town.corner_of(place))
  deadlines = places.filter_map(place => town.deadline(place))
  deadlines.all(time => is_fair_deadline(time, town.start))
    and corners.all(corner => corners.count(other => other == corner) == 1)
}

type Pile = List<Thing> where it.size <= ids_a_job

fn volume_of(pile: [Thing]) -> Int { pile.sum(thing => thing.volume) }

fn are_over_the_quotes(piles: [Pile], bookings: [Booking]) -> Bool {
  piles.size == bookings.size
    and every job in 0..piles.size { volume_of(piles[job]) > bookings[job].quote }
}

// The `where` is tested as a save is read, too.
pub type Plan { pub readonly town: Town, piles: List<Pile> }
  where is_playable(town) and are_over_the_quotes(piles, town.bookings)

pub Plan is Json

fn things_in(items: [Item]) -> Pile { items.map(item => item.thing) }

pub fn Plan.copy_of(scenario: Scenario) -> Plan {
  claim result.town == scenario.town
  claim every job, things in result.piles { things == scenario.piles[job].map(item => item.thing) }

  piles = scenario.piles[..scenario.town.bookings.size].map(items => things_in(items))
  Plan { town: scenario.town, piles }
}

// Only game.stet may call this (package.stet).
pub fn Plan.scenario(self) -> Scenario {
  claim result.town == @town
  claim every job, things in @piles { result.piles[job].map(item => item.thing) == things }

  // Every customer has more than they quoted.
  claim every job, booking in @town.bookings { total_volume(result.piles[job]) > booking.quote }
  claim has_no_empty_pile(result.town, result.piles)

  var piles: Piles = [[]; most_jobs]
  for job, things in @piles {
    piles[job] =
      List.filled_by(things.size, at => Item { id: job * ids_a_job + at, thing: things[at] })
  }

  Scenario { town: @town, piles }
}

// New figures for a plan. `origins` has each booking's position in that plan, or none if it's new.
pub data Revision { town: Town, origins: List<JobIndex?>, has_new_piles: Bool = false }
  where origins.size == town.bookings.size

// The pile that a booking keeps, if it keeps one.
fn Plan.pile_kept(self, revision: Revision, job: JobIndex) -> Pile? {
  origin = try revision.origins[job]
  (before, after) = (@town.bookings[origin], revision.town.bookings[job])
  is_same_job = before.job_type == after.job_type and before.quote == after.quote
  if is_same_job and not revision.has_new_piles { @piles[origin] } else { none }
}

// A pile that joins a day is about as far over its quote as the others, so that the console can
// still learn from each about the rest.
fn Plan.overrun(self) -> Overrun {
  percent = 100 * @piles.sum(pile => volume_of(pile)) / @town.bookings.sum(booking => booking.quote)
  percent.clamp(least_overrun, most_overrun)
}

pub fn Plan.revised(self, revision: Revision, seed: Int) -> Plan {
  claim result.town == revision.town

  // A booking keeps its pile until its type or its quote changes, or new piles are drawn.
  claim every job, booking in revision.town.bookings {
    if not revision.has_new_piles
        and revision.origins[job] is some(origin)
        and @town.bookings[origin].job_type == booking.job_type
        and @town.bookings[origin].quote == booking.quote {
      result.piles[job] == @piles[origin]
    }
  }

  var rng = random.new(seed), piles = List<Pile>()
  overrun = if revision.has_new_piles { draw_overrun(edit rng) } else { @overrun() }
  for job, booking in revision.town.bookings {
    piles.push(@pile_kept(revision, job) else things_in(draw_pile(job, booking, overrun, edit rng)))
  }

  Plan { town: revision.town, piles }
}
