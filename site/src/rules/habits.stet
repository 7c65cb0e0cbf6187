// Rules of thumb for choosing the next stop. The console uses them to play out the rest of a day.
import ./books { dollars_a_minute }
import ./day { Day, Piles }
import ./guess { guess_at }
import ./picks { rough_drop, work_roughly }
import ./rulebook { is_open }
import ./sites { Site }
import ./town { JobIndex, Place }
import ./truck { Truck, usual_limits }

// - `hurry` is the minutes of extra driving that it's worth to reach a deadline an hour sooner.
// - `watches_closings` breaks off from the jobs for a site that's about to close.
// - `trusts_quotes` takes each customer's word for the size of their pile.
pub table Habit | hurry: Int | watches_closings: Bool | trusts_quotes: Bool {
  naive         | 0          | false                  | true
  nearest       | 2          | false                  | false
  steady        | 6          | true                   | false
  urgent        | 20         | true                   | false
}

// It isn't worth driving to a job with less room than this, or a smaller truck's share of it.
const least_useful_space = 60
const least_useful_weight = 400

// A rough time for a job, and the least gain for which a closing site comes ahead of one.
const minutes_a_job = 25
const gain_worth_a_detour = 60

// Plays the day to its end.
pub fn finish_day(edit day: Day, habit: Habit, piles: Piles) {
  while day.phase != :over { take_a_step(edit day, habit, piles) }
}

pub fn take_a_step(edit day: Day, habit: Habit, piles: Piles) {
  if day.phase == :working {
    work_roughly(edit day)
  } else {
    day.drive(next_stop(day, habit), piles) catch _ { panic("a habit chose a blocked stop") }
  }
}

pub fn next_stop(day: Day, habit: Habit) -> Place {
  claim is_open(day, result)

  jobs = jobs_worth_a_visit(day).sorted_by(job => cost_of_going(day, habit, :job(job)))
  has_useful_room = is_worth_filling(day.truck)
  if has_useful_room and jobs.first_where(job => is_ready(day, habit, job)) is some(job) {
    if habit.watches_closings and site_closing_before(day, job) is some(site) { return :site(site) }
    return :job(job)
  }

  if site_to_unload_at(day, habit, has_jobs_left: not jobs.is_empty()) is some(site) {
    return :site(site)
  }

  if has_useful_room and jobs.first() is some(job) { return :job(job) }
  :yard
}

fn is_worth_filling(truck: Truck) -> Bool {
  space = least_useful_space * min(truck.limits.space, usual_limits.space) / usual_limits.space
  weight = least_useful_weight * min(truck.limits.weight, usual_limits.weight) / usual_limits.weight
  truck.free_space() >= space and truck.free_weight() >= weight
}

// A job that has been visited is only worth another try once something has been unloaded.
fn jobs_worth_a_visit(day: Day) -> List<JobIndex> {
  var jobs = List<JobIndex>()
  for job in 0..day.town.bookings.size {
    if day.obstacle_to(:job(job)) is none and not was_just_visited(day, job) { jobs.push(job) }
  }

  jobs
}

fn was_just_visited(day: Day, job: JobIndex) -> Bool {
  if day.seen[job] is none { return false }
  for event in reverse day.events {
    if event.deed is :load(visited, _, _) and visited == job { return true }
    if event.deed is :unload(_, dig) and not dig.wanted.is_empty() { return false }
  }

  false
}

fn cost_of_going(day: Day, habit: Habit, place: Place) -> Int {
  deadline = day.town.deadline(place) else panic("the yard is never weighed against another stop")
  day.town.drive_minutes(day.place, place)
    + day.wait_for_window(place)
    + habit.hurry * (deadline - day.clock) / 60
}

// A long wait is better spent on unloading, or on another job.
fn is_ready(day: Day, habit: Habit, job: JobIndex) -> Bool {
  (habit.trusts_quotes or day.wait_for_window(:job(job)) <= minutes_a_job)
    and seems_to_fit(day, habit, job)
}

fn seems_to_fit(day: Day, habit: Habit, job: JobIndex) -> Bool {
  if habit.trusts_quotes and day.seen[job] is none {
    return day.town.bookings[job].quote <= day.truck.free_space()
  }

  guess = guess_at(day, job)
  guess.volume <= day.truck.free_space() and guess.weight <= day.truck.free_weight()
}

// What a trip to the site would gain, after its fee and its time. It's none if the truck can't go,
// or wouldn't unload anything there.
fn gain_from_trip(day: Day, site: Site) -> Int? {
  if day.obstacle_to(:site(site)) is not none { return none }
  drop = rough_drop(day, site)
  if drop.ids.is_empty() { return none }
  terms = day.town.gate(site).terms
  minutes = day.town.drive_minutes(day.place, :site(site)) + terms.queue
  drop.gain() - terms.fee - minutes * dollars_a_minute
}

// A site that's worth a trip now, and would have closed once this job was done.
fn site_closing_before(day: Day, job: JobIndex) -> Site? {
  done_at = day.arrival_at(:job(job)) + day.wait_for_window(:job(job)) + minutes_a_job
  Site.all.first_where(site => {
    reached_at = done_at + day.town.drive_minutes(:job(job), :site(site))
    is_missed = reached_at >= day.town.gate(site).closes
    is_missed and (gain_from_trip(day, site) else 0) >= gain_worth_a_detour
  })
}

// While there are jobs left, the room is needed even if the trip is a loss. After that, the truck
// does the rounds of the sites that pay.
fn site_to_unload_at(day: Day, habit: Habit, has_jobs_left: Bool) -> Site? {
  if has_jobs_left {
    open = Site.all.filter(site => gain_from_trip(day, site) is not none)
    return open.max_by(site => gain_from_trip(day, site) else 0)
  }

  paying = Site.all.filter(site => (gain_from_trip(day, site) else 0) > 0)
  paying.min_by(site => cost_of_going(day, habit, :site(site)))
}
