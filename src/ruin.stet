// The random choices in a round of "ruin and recreate", for search.stet and revision.stet: which
// jobs to take off their routes, in what order to put them back, and which vehicles to try for
// each.
import random { Rng }
import ./day { Day, Job, JobId, Site }
import ./draft { Draft }

// These bound the work in a round, however large the day is.
const max_removed = 15
const max_retried = 8

// How often a round takes jobs from all over the day, and not ones that are close together.
const scatter_chance = 0.2

// Passing over a vehicle now and then lets a job try one that isn't the cheapest for it alone.
const skip_chance = 0.1

pub fn passes_over(edit rng: Rng) -> Bool { rng.chance(skip_chance) }

// Takes the first few jobs in `order` off their routes. Returns them with the first few that were
// already unassigned, in an order to try them in.
pub fn take_out(edit draft: Draft, day: Day, order: [JobId], edit rng: Rng) -> List<JobId> {
  proved require draft.day == day, order.all_distinct(job => job)
  proved require every job in order { job < day.jobs.size }
  claim draft.has_basis_of(old draft)
  claim result.all_distinct(job => job) and every job in result { draft.unassigned.has(job) }

  var is_assigned = List.filled(day.jobs.size, true)
  for job in draft.unassigned { is_assigned[job] = false }

  removed = Set.of(order.filter(job => is_assigned[job]).first_items(rng.between(1, max_removed)))
  draft.unassign(day, removed)
  proof draft.listed_once()

  var waiting = draft.unassigned.filter(job => is_assigned[job])
  waiting.extend(order.filter(job => not is_assigned[job]).first_items(max_retried))
  prove waiting.all_distinct(job => job)
  prove every job in waiting { draft.unassigned.has(job) }
  rng.shuffle(edit waiting)
  match rng.below(4) {
    0 => waiting.sort_by(job => day.jobs[job].delivery.window.closes)
    1 => waiting.sort_by(job => -day.jobs[job].load)
    else => {}
  }

  waiting
}

// Returns every job, starting with those that this round should move. They're usually the ones
// close to `near`, or else to any one job.
pub fn jobs_by_interest(day: Day, edit rng: Rng, near: JobId? = none) -> List<JobId> {
  claim result.all_distinct(job => job)
  claim every job in result { job < day.jobs.size }

  var jobs = day.job_ids()
  if rng.chance(scatter_chance) {
    rng.shuffle(edit jobs)
  } else {
    center = day.jobs[near else rng.below(day.jobs.size)]
    distances = day.jobs.map(job => distance(day, center, job) * rng.between(100, 200))
    jobs.sort_by_int(job => distances[job])
  }

  jobs
}

// Jobs that are close in place and time are the likeliest to trade places.
fn distance(day: Day, center: Job, other: Job) -> Int {
  site_distance(day, center.pickup, other.pickup)
    + site_distance(day, center.delivery, other.delivery)
}

fn site_distance(day: Day, from: Site, to: Site) -> Int {
  day.travel[from.place][to.place] + (from.window.closes - to.window.closes).abs() / 4
}
