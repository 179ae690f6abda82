// Improves a draft whose drivers already know their jobs. It works in rounds as search.stet does,
// but never takes a job's driver away, and only moves a job to another vehicle to serve more.
import random { Rng }
import ./day { Day, JobId, Stop, VehicleId }
import ./draft { Draft }
import ./search { jobs_by_interest, skip_chance, temperature }

// How often a round begins by reordering the deliveries of loads that are aboard.
const reorder_chance = 0.3

// Lower is better, and each part outweighs any amount of the next.
pub data Score { unassigned: Int, moved: Int, driving: Int }

pub Score is Ordered

// `drivers` has the vehicle that each job had in the dispatcher's plan, if it had one.
pub fn score(draft: Draft, drivers: [VehicleId?]) -> Score {
  var moved = 0
  for vehicle, tour in draft.tours {
    moved += tour.stops.count(stop => is_moved(stop, vehicle, drivers))
  }

  Score { unassigned: draft.unassigned.size, moved, driving: draft.driving() }
}

fn is_moved(stop: Stop, vehicle: Int, drivers: [VehicleId?]) -> Bool {
  stop is :pickup(job) and drivers.get(job) is some(some(driver)) and driver != vehicle
}

// Returns the best draft that it met. The same arguments always give the same one.
pub fn revise(
  day: Day,
  take start: Draft,
  drivers: [VehicleId?],
  rounds: Size,
  seed: u64,
) -> Draft {
  proved require start.day == day
  claim result.day == day

  if day.jobs.is_empty() { return start }

  is_fixed = fixed_jobs(day, start)
  unit = search.driving_per_job(day, start)
  var rng = random.new(seed), best = start, current = start
  var best_score = score(start, drivers), current_score = best_score
  for round in 0..rounds {
    var candidate = current
    rework(edit candidate, day, drivers, is_fixed, edit rng)
    if candidate.unassigned.any(job => drivers[job] is not none) { continue }

    found = score(candidate, drivers)
    if found < best_score {
      best = candidate
      best_score = found
    }

    // Only the driving may get worse for a while.
    slack = -rng.float().ln() * temperature(round, rounds) * unit
    if found < Score {
      ..current_score,
      driving: current_score.driving + slack.to_int_clamped(0, 1 << 50) + 1,
    } {
      current = candidate
      current_score = found
    }
  }

  best
}

// Whether each job has a fixed stop.
fn fixed_jobs(day: Day, draft: Draft) -> List<Bool> {
  var is_fixed = List.filled(day.jobs.size, false)
  for tour in draft.tours {
    for stop in tour.stops[..tour.fixed] {
      if stop.job() is some(job) { is_fixed[job] = true }
    }
  }

  is_fixed
}

fn rework(edit draft: Draft, day: Day, drivers: [VehicleId?], is_fixed: [Bool], edit rng: Rng) {
  proved require draft.day == day
  claim draft.day == day

  order = jobs_by_interest(day, edit rng).filter(job => not is_fixed[job])
  var waiting = search.ruin(edit draft, day, order, edit rng)
  if rng.chance(reorder_chance) { reorder_deliveries(edit draft, day, is_fixed, edit rng) }

  // New jobs that went first would usually take all the room, so at most one does.
  if rng.chance(0.8) {
    waiting.sort_by(job => drivers[job] is none)
    if waiting.size > 0 and rng.chance(0.5) { waiting.insert(0, waiting.remove(waiting.size - 1)) }
  }

  for job in waiting {
    left = draft.unassigned.size
    if drivers[job] is some(driver) { draft.assign(day, job, vehicle => vehicle != driver) }
    if draft.unassigned.size == left {
      draft.assign(day, job, vehicle => drivers[job] == vehicle or rng.chance(skip_chance))
    }

    // The round is lost, so there's no need to finish it.
    if draft.unassigned.size == left and drivers[job] is not none { return }
  }
}

// A load that's aboard can't be taken off its route and put back, so this shifts a few of one
// driver's deliveries directly.
fn reorder_deliveries(edit draft: Draft, day: Day, is_fixed: [Bool], edit rng: Rng) {
  proved require draft.day == day
  claim draft.day == day and draft.unassigned == old draft.unassigned

  if draft.tours.is_empty() { return }
  vehicle = rng.below(draft.tours.size)
  for _ in 0..rng.between(1, 3) {
    tour = draft.tours[vehicle]
    open = List.filled_by(tour.stops.size - tour.fixed, at => tour.fixed + at)
    aboard = open.filter(at => tour.stops[at] is :delivery(job) and is_fixed[job])
    from = rng.choice(aboard) else return
    to = rng.between(tour.fixed, tour.stops.size - 1)
    draft.reorder(day, vehicle, from, to)
  }
}
