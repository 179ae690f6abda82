// Frees a vehicle for a job that's left out, by giving its own jobs to idle ones. The rounds seldom
// find that, since each of those jobs is cheapest where it is.
import graph
import ./day { Day, JobId, VehicleId, jobs_of }
import ./draft { Draft }
import ./fixed { is_idle }
import ./rules { can_do_alone }

// Assigns jobs until none that's left fits, or could be done alone by a vehicle that can be freed.
// It's for a day that hasn't begun.
pub fn assign_leftovers(edit draft: Draft, day: Day) {
  proved require draft.day == day
  claim draft.has_basis_of(old draft)
  claim draft.is_full() and draft.unassigned.size <= old draft.unassigned.size

  loop {
    decreases draft.unassigned.size

    draft.fill(day)
    left = draft.unassigned.size
    free_vehicles(edit draft, day)
    if draft.unassigned.size == left { return }
  }
}

// Tries each unassigned job once, on the vehicles with the fewest stops first.
fn free_vehicles(edit draft: Draft, day: Day) {
  proved require draft.day == day
  claim draft.has_basis_of(old draft)
  claim draft.unassigned.size < old draft.unassigned.size or identical(draft, old draft)

  var busy = day.vehicle_ids().filter(vehicle => not is_idle(draft.tours[vehicle].stops))
  busy.sort_by_int(vehicle => draft.tours[vehicle].stops.size)
  var is_stuck = List.filled(day.vehicles.size, false)
  for job in draft.unassigned.sorted() {
    for vehicle in busy {
      if is_stuck[vehicle] or not can_do_alone(day, day.vehicles[vehicle], job) { continue }
      moves = moves_to_idle(day, draft, vehicle) else {
        is_stuck[vehicle] = true
        continue
      }

      make_room(edit draft, day, job, vehicle, moves)
      break
    }
  }
}

data Move { job: JobId, to: VehicleId }

// Finds a different idle vehicle for each of this one's jobs, if there's any way to.
fn moves_to_idle(day: Day, draft: Draft, vehicle: VehicleId) -> List<Move>? {
  jobs = jobs_of(draft.tours[vehicle].stops)
  idle = day.vehicle_ids().filter(other => is_idle(draft.tours[other].stops))
  if idle.size < jobs.size { return none }

  // The graph's nodes are the jobs, and then the idle vehicles.
  var edges = List<(Int, Int)>()
  for row, job in jobs {
    for column, other in idle {
      if can_do_alone(day, day.vehicles[other], job) { edges.push((row, jobs.size + column)) }
    }
  }

  network = graph.Network.undirected(jobs.size + idle.size, edges) else panic("too many pairs")
  partners = network.maximum_matching()
  var moves = List<Move>()
  for row, job in jobs {
    moves.push(Move { job, to: idle[Int(try partners[row]) - jobs.size] })
  }

  moves
}

// Gives the job to the vehicle in place of its own, unless it now fits somewhere anyway. Each of
// those goes wherever it's cheapest, and its idle vehicle is kept for it until then.
fn make_room(edit draft: Draft, day: Day, job: JobId, vehicle: VehicleId, moves: [Move]) {
  proved require draft.day == day
  claim draft.has_basis_of(old draft)
  claim draft.unassigned.size < old draft.unassigned.size

  left = draft.unassigned.size
  place(edit draft, day, job, _ => false)
  if draft.unassigned.size < left { return }

  draft.unassign(day, Set.of(moves.map(move => move.job)))
  place(edit draft, day, job, other => other != vehicle)
  for at, move in moves {
    reserved = Set.of(moves[at + 1..].map(later => later.to))
    place(edit draft, day, move.job, other => reserved.has(other))
  }

  if draft.unassigned.size >= left { panic("each job has a vehicle to itself") }
}

// `assign`, for callers that don't prove that the job is unassigned.
fn place(edit draft: Draft, day: Day, job: JobId, skips: fn(VehicleId) -> Bool) {
  proved require draft.day == day
  claim draft.has_basis_of(old draft)

  if not draft.unassigned.has(job) { panic("the job is already on a route") }
  draft.assign(day, job, skips)
}
