// Improves a draft whose drivers already know their jobs. It works in rounds as search.stet does,
// but leaves every such job with a driver, and only moves one to another vehicle to hand over or
// serve more.
import random { Rng }
import ./annealing { Annealing }
import ./day { Day, JobId, VehicleId }
import ./draft { Draft }
import ./ruin

// How often a round begins by reordering the deliveries of loads that are aboard.
const reorder_chance = 0.3

// Newcomers are the jobs to add or hand over. They'd usually take all the room if they went first,
// so most rounds put them last, and some of those then bring the last job to the front.
const newcomers_last_chance = 0.8
const last_to_front_chance = 0.5

// What it costs to move a job to another vehicle, in units of an average job's driving.
const move_penalty = 1.0

// Lower is better, and each part outweighs any amount of the next.
pub data Score { not_handed_over: Int, unassigned: Int, moved: Int, driving: Int }

pub Score is Ordered

fn Score.job_counts(self) -> (Int, Int, Int) { (@not_handed_over, @unassigned, @moved) }

// `drivers` has the vehicle that each job had in the dispatcher's plan, if it had one.
pub fn score(draft: Draft, drivers: [VehicleId?]) -> Score {
  moved = moved_jobs(draft, drivers).size
  not_handed_over = draft.not_handed_over().size
  Score { not_handed_over, unassigned: draft.unassigned.size, moved, driving: draft.driving() }
}

// A job that's handed over doesn't count, since it has to move.
fn moved_jobs(draft: Draft, drivers: [VehicleId?]) -> List<JobId> {
  var moved = List<JobId>()
  for vehicle, tour in draft.tours {
    for stop in tour.stops {
      if stop is :pickup(job)
          and drivers[job] is some(driver)
          and driver != vehicle
          and not draft.releases.has(driver) {
        moved.push(job)
      }
    }
  }

  moved
}

// Any job that's newly unassigned had no driver in the dispatcher's plan.
pub spec fn drops_no_job(draft: Draft, earlier: Draft, drivers: [VehicleId?]) -> Bool {
  every job in draft.unassigned {
    earlier.unassigned.has(job) or drivers.get(job) is some(none)
  }
}

pub type Goal =
  | hand_over  // Room is made for the released vehicles' work, and no job is added.
  | serve      // Room is made for the unassigned jobs.

// The jobs that still need room.
fn Goal.jobs_left(self, draft: Draft) -> List<JobId> {
  match self {
    :hand_over => draft.not_handed_over()
    :serve => draft.unassigned
  }
}

// Moves are only tried once the search has failed to reach its goal without them.
type Stage =
  | staying   // No job moves to another vehicle.
  | moving    // Any job may.
  | settling  // The jobs that are served stay served, with no more moves than before.

// Returns the best draft that it met. The same arguments always give the same one.
pub fn revise(
  day: Day,
  take start: Draft,
  drivers: [VehicleId?],
  rounds: Size,
  seed: u64,
  goal: Goal = :serve,
) -> Draft {
  proved require start.day == day
  claim result.has_basis_of(old start)
  claim drops_no_job(result, old start, drivers)

  if day.jobs.is_empty() { return start }

  // A round costs more here than in search.stet. One fifth of them go unused, so that this takes no
  // longer than `plan` would.
  share = rounds / 5
  var rng = random.new(seed)
  var draft = anneal(day, start, drivers, goal, :staying, share, edit rng)
  if not goal.jobs_left(draft).is_empty() and day.vehicles.size > 1 {
    draft = anneal(day, draft, drivers, goal, :moving, 2 * share, edit rng)
  }

  draft = anneal(day, draft, drivers, goal, :settling, share, edit rng)
  undo_needless_moves(edit draft, day, drivers)
  draft
}

// Gives each moved job back to its own driver, if it fits there. That may make room for another.
fn undo_needless_moves(edit draft: Draft, day: Day, drivers: [VehicleId?]) {
  proved require draft.day == day
  claim draft.has_basis_of(old draft)
  claim every job in draft.unassigned { (old draft.unassigned).has(job) }

  for _ in 0..moved_jobs(draft, drivers).size {
    moved = moved_jobs(draft, drivers)
    for job in moved { _ = draft.move(day, job, vehicle => drivers[job] != vehicle) }
    if moved_jobs(draft, drivers).size == moved.size { return }
  }
}

// A job may lose its driver for a few rounds, but never in the draft that's returned.
fn anneal(
  day: Day,
  take start: Draft,
  drivers: [VehicleId?],
  goal: Goal,
  stage: Stage,
  rounds: Size,
  edit rng: Rng,
) -> Draft {
  proved require start.day == day
  claim result.has_basis_of(old start)
  claim drops_no_job(result, old start, drivers)

  is_fixed = fixed_jobs(day, start)
  var annealing = Annealing(day, start, rounds)
  var best = start, best_score = score(start, drivers)
  var current = start, current_moves = best_score.moved
  for round in 0..rounds {
    var candidate = current
    rework(edit candidate, day, drivers, is_fixed, goal, stage, edit rng)
    found = score(candidate, drivers)
    keeps_drivers = candidate.unassigned.all(job => drivers[job] is none)
    is_best = keeps_drivers and found < best_score
    if is_best {
      best = candidate
      best_score = found
    }

    is_settled = keeps_drivers and found.job_counts() == best_score.job_counts()
    if stage is :settling and not is_settled { continue }

    cost_of_moves = move_penalty * F64(found.moved - current_moves)
    if is_best or annealing.accepts(round, candidate, current, edit rng, cost_of_moves) {
      current = candidate
      current_moves = found.moved
    }

    annealing.raise_penalties(current)
  }

  best
}

// Whether each job has a fixed stop.
fn fixed_jobs(day: Day, draft: Draft) -> List<Bool> {
  var is_fixed = List.filled(day.jobs.size, false)
  for tour in draft.tours {
    for stop in tour.stops[..tour.fixed] {
      if stop.job() is some(job) { is_fixed[job] = true }
    }
  }

  is_fixed
}

// One round: takes a few jobs off their routes, and puts them back with some unassigned ones.
fn rework(
  edit draft: Draft,
  day: Day,
  drivers: [VehicleId?],
  is_fixed: [Bool],
  goal: Goal,
  stage: Stage,
  edit rng: Rng,
) {
  proved require draft.day == day
  claim draft.has_basis_of(old draft)

  to_hand_over = Set.of(draft.not_handed_over())
  order = jobs_to_try(day, draft, drivers, goal, edit rng).filter(job => not is_fixed[job])
  var waiting = ruin.take_out(edit draft, day, order, edit rng)
  if rng.chance(reorder_chance) { reorder_deliveries(edit draft, day, is_fixed, edit rng) }

  put_newcomers_last(edit waiting, job => drivers[job] is none or to_hand_over.has(job), edit rng)
  for at, job in waiting {
    invariant every later in at..waiting.size { draft.unassigned.has(waiting[later]) }

    put_back(edit draft, day, job, drivers[job], stage, edit rng)
  }
}

// The jobs that may be moved for this goal, starting with those that this round should move.
fn jobs_to_try(
  day: Day,
  draft: Draft,
  drivers: [VehicleId?],
  goal: Goal,
  edit rng: Rng,
) -> List<JobId> {
  claim result.all_distinct(job => job)
  claim every job in result { job < day.jobs.size }

  match goal {
    :hand_over => jobs_in_the_way(day, draft, edit rng).filter(job => drivers[job] is not none)
    :serve => ruin.jobs_by_interest(day, edit rng)
  }
}

// Returns every job, starting with one that's still to be handed over, and then those near it. On a
// large day, a round would seldom come upon one by chance.
fn jobs_in_the_way(day: Day, draft: Draft, edit rng: Rng) -> List<JobId> {
  claim result.all_distinct(job => job)
  claim every job in result { job < day.jobs.size }

  first = rng.choice(draft.not_handed_over())
  var jobs = ruin.jobs_by_interest(day, edit rng, first)
  jobs.sort_by_int(job => Int(first != job))
  jobs
}

fn put_newcomers_last(edit jobs: List<JobId>, is_newcomer: fn(JobId) -> Bool, edit rng: Rng) {
  claim is_permutation(jobs, old jobs)

  if not rng.chance(newcomers_last_chance) { return }
  jobs.sort_by(job => is_newcomer(job))
  if jobs.size > 0 and rng.chance(last_to_front_chance) {
    jobs.insert(0, jobs.remove(jobs.size - 1))
  }
}

// Assigns the job, if it fits. `driver` is the vehicle that had it in the dispatcher's plan, which
// is tried before the others, or after them if it's released.
fn put_back(
  edit draft: Draft,
  day: Day,
  job: JobId,
  driver: VehicleId?,
  stage: Stage,
  edit rng: Rng,
) {
  proved require draft.day == day, draft.unassigned.has(job)
  claim draft.has_basis_of(old draft)
  claim every other in old draft.unassigned { other == job or draft.unassigned.has(other) }

  left = draft.unassigned.size
  match driver {
    none => draft.assign(day, job, _ => ruin.passes_over(edit rng))
    some(own) if draft.releases.has(own) => {
      draft.assign(day, job, vehicle => vehicle == own or ruin.passes_over(edit rng))
      if draft.unassigned.size == left { draft.assign(day, job, vehicle => vehicle != own) }
    }
    some(own) => {
      draft.assign(day, job, vehicle => vehicle != own)
      if draft.unassigned.size == left and stage is not :staying {
        draft.assign(day, job, vehicle => vehicle == own or ruin.passes_over(edit rng))
      }
    }
  }
}

// A load that's aboard can't be taken off its route and put back, so this shifts a few of one
// driver's deliveries directly.
fn reorder_deliveries(edit draft: Draft, day: Day, is_fixed: [Bool], edit rng: Rng) {
  proved require draft.day == day
  claim draft.has_basis_of(old draft) and draft.unassigned == old draft.unassigned

  if draft.tours.is_empty() { return }
  vehicle = rng.below(draft.tours.size)
  for _ in 0..rng.between(1, 3) {
    tour = draft.tours[vehicle]
    open = List.filled_by(tour.stops.size - tour.fixed, at => tour.fixed + at)
    aboard = open.filter(at => tour.stops[at] is :delivery(job) and is_fixed[job])
    from = rng.choice(aboard) else return
    to = rng.between(tour.fixed, tour.stops.size - 1)
    draft.reorder(day, vehicle, from, to)
  }
}
