// Improves a draft by "ruin and recreate": each round takes a few jobs off their routes, and puts
// them back together with some unassigned ones. Simulated annealing decides which results to keep.
import random { Rng }
import ./annealing { Annealing }
import ./day { Day, Job, JobId, Site }
import ./draft { Draft }

// These bound the work in a round, however large the day is.
const max_removed = 15
const max_retried = 8

// Passing over a vehicle now and then lets a job try one that isn't the cheapest for it alone.
pub const skip_chance = 0.1

// It serves more jobs, or as many with no more driving.
spec fn is_no_worse(draft: Draft, other: Draft) -> Bool {
  draft.unassigned.size < other.unassigned.size
    or draft.unassigned.size == other.unassigned.size
      and draft.true_driving() <= other.true_driving()
}

// Returns the best draft that it met. The same arguments always give the same one.
pub fn improve(day: Day, take start: Draft, rounds: Size, seed: u64) -> Draft {
  proved require start.day == day
  claim result.has_basis_of(old start)
  claim is_no_worse(result, old start)

  if day.jobs.is_empty() { return start }

  var rng = random.new(seed), annealing = Annealing(day, start, rounds)
  var best = start, current = start
  for round in 0..rounds {
    var candidate = current
    rework(edit candidate, day, edit rng)
    if candidate.score() < best.score() { best = candidate }
    if annealing.accepts(round, candidate, current, edit rng) { current = candidate }
    annealing.raise_penalties(current)
  }

  best
}

fn rework(edit draft: Draft, day: Day, edit rng: Rng) {
  proved require draft.day == day
  claim draft.has_basis_of(old draft)

  order = jobs_by_interest(day, edit rng)
  waiting = ruin(edit draft, day, order, edit rng)
  for at, job in waiting {
    invariant every later in at..waiting.size { draft.unassigned.has(waiting[later]) }

    draft.assign(day, job, _ => rng.chance(skip_chance))
  }
}

// Takes the first few jobs in `order` off their routes. Returns them with the first few that were
// already unassigned, in an order to try them in.
pub fn ruin(edit draft: Draft, day: Day, order: [JobId], edit rng: Rng) -> List<JobId> {
  proved require draft.day == day, order.all_distinct(job => job)
  proved require every job in order { job < day.jobs.size }
  claim draft.has_basis_of(old draft)
  claim result.all_distinct(job => job) and every job in result { draft.unassigned.has(job) }

  var is_assigned = List.filled(day.jobs.size, true)
  for job in draft.unassigned { is_assigned[job] = false }

  removed = Set.of(order.filter(job => is_assigned[job]).first_items(rng.between(1, max_removed)))
  draft.unassign(day, removed)
  proof draft.listed_once()

  var waiting = draft.unassigned.filter(job => is_assigned[job])
  waiting.extend(order.filter(job => not is_assigned[job]).first_items(max_retried))
  prove waiting.all_distinct(job => job)
  prove every job in waiting { draft.unassigned.has(job) }
  rng.shuffle(edit waiting)
  match rng.below(4) {
    0 => waiting.sort_by(job => day.jobs[job].delivery.window.closes)
    1 => waiting.sort_by(job => -day.jobs[job].load)
    else => {}
  }

  waiting
}

// Returns every job, starting with those that this round should move. They're usually the ones
// close to `near`, or else to any one job.
pub fn jobs_by_interest(day: Day, edit rng: Rng, near: JobId? = none) -> List<JobId> {
  claim result.all_distinct(job => job)
  claim every job in result { job < day.jobs.size }

  var jobs = day.job_ids()
  if rng.chance(0.2) {
    rng.shuffle(edit jobs)
  } else {
    center = day.jobs[near else rng.below(day.jobs.size)]
    distances = day.jobs.map(job => distance(day, center, job) * rng.between(100, 200))
    jobs.sort_by_int(job => distances[job])
  }

  jobs
}

// Jobs that are close in place and time are the likeliest to trade places.
fn distance(day: Day, center: Job, other: Job) -> Int {
  site_distance(day, center.pickup, other.pickup)
    + site_distance(day, center.delivery, other.delivery)
}

fn site_distance(day: Day, from: Site, to: Site) -> Int {
  day.travel[from.place][to.place] + (from.window.closes - to.window.closes).abs() / 4
}
