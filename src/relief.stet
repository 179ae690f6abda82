// To relieve a released vehicle is to hand over its work whole: all together and in the same order,
// to one that's idle.
part proofs/relief

import graph
import ./day { Day, JobId, Plan, Stop, Time, Vehicle, VehicleId }
import ./fixed {
  fixed_count, has_same_past, is_begun_in, is_fixed, is_fixed_count, is_idle, is_valid_once_trimmed,
  readied, ready_for_work, time_moves_on, without_trailing_standbys, worked,
}
import ./release { adds_no_job_to }
import ./rules { is_valid_route, route_faults }
import ./situation { Situation }
import ./timetable { time_after, timetable }

// The stop is for a job that has no fixed stop in this route.
pub spec fn is_work(day: Day, vehicle: Vehicle, route: [Stop], now: Time, stop: Stop) -> Bool {
  stop is not :standby(_) and every at in 0..route.size {
    if route[at].job() == stop.job() { not is_fixed(day, vehicle, route, at, now) }
  }
}

// `to` is idle, and can do all of `from`'s work in the same order. `from` has some, and stays
// on time without it.
pub spec fn can_relieve(day: Day, plan: Plan, now: Time, from: VehicleId, to: VehicleId) -> Bool {
  leaving = day.vehicles.get(from) else return false
  idle = day.vehicles.get(to) else return false
  route = plan.routes.get(from) else return false
  work = route.filter(stop => is_work(day, leaving, route, now, stop))
  rest = route.filter(stop => not is_work(day, leaving, route, now, stop))
  plan.routes.get(to) is some(stops)
    and worked(stops).size == 0
    and work.size > 0
    and is_valid_route(day, idle, readied(day, idle, [], now) + work)
    and is_valid_route(day, leaving, worked(rest))
}

// The vehicle has none of the work that it had before.
pub spec fn is_relieved(day: Day, before: Plan, after: Plan, now: Time, at: VehicleId) -> Bool {
  vehicle = day.vehicles.get(at) else return false
  route = before.routes.get(at) else return false
  stops = after.routes.get(at) else return false
  every stop in stops { not is_work(day, vehicle, route, now, stop) }
}

// If an idle vehicle could relieve any of the released ones, then one of those is relieved.
pub spec fn uses_relief(
  day: Day,
  before: Plan,
  after: Plan,
  now: Time,
  released: [VehicleId],
) -> Bool {
  every to in 0..day.vehicles.size {
    every from in released {
      if not released.has(to) and can_relieve(day, before, now, from, to) {
        any other in released {
          can_relieve(day, before, now, other, to) and is_relieved(day, before, after, now, other)
        }
      }
    }
  }
}

// A released vehicle, and an idle one.
type Pair = (VehicleId, VehicleId)

// Relieves as many released vehicles as it can, each by an idle vehicle of its own. No other route
// changes.
pub fn relieve(given: Situation) -> Plan {
  claim is_valid_once_trimmed(given.day, result) and result.unassigned == given.before.unassigned
  claim has_same_past(given.day, given.before, result, given.now)
  claim adds_no_job_to(given.released, given.before, result)
  claim uses_relief(given.day, given.before, result, given.now, given.released)

  Situation { day, before, now, released, .. } = given
  var plan = before, is_changed = List.filled(day.vehicles.size, false)
  pairs = pairs_to_try(given)
  for tried, (from, to) in pairs {
    invariant has_same_past(day, before, plan, now) and adds_no_job_to(released, before, plan)
    invariant every at in 0..day.vehicles.size {
      if not is_changed[at] {
        plan.routes[at] == before.routes[at]
      } else if released.has(at) {
        is_relieved(day, before, plan, now, at)
      } else {
        any other in released {
          can_relieve(day, before, now, other, at) and is_changed[other]
        }
      }
    }

    invariant every pair in pairs[..tried] {
      if can_relieve(day, before, now, pair.0, pair.1) { is_changed[pair.0] or is_changed[pair.1] }
    }

    if is_changed[from] or is_changed[to] { continue }
    found = find_relief(given, from, to) else continue
    proof staying_valid(day, before, plan, now, from, to, found)
    plan.routes[from] = found.kept
    plan.routes[to] = found.taken
    is_changed[from] = true
    is_changed[to] = true
  }

  plan
}

// Returns every pair of a released vehicle and an idle one. It starts with the pairing that hands
// over the most work, and then drives least. Nothing proves that pairing, so the rest follow it.
fn pairs_to_try(given: Situation) -> List<Pair> {
  claim every pair in result {
    given.released.has(pair.0) and not given.released.has(pair.1)
  }

  claim every to in 0..given.day.vehicles.size {
    every from in given.released {
      if not given.released.has(to) and can_relieve(given.day, given.before, given.now, from, to) {
        result.has((from, to))
      }
    }
  }

  Situation { day, before, now, released, .. } = given
  vehicles = day.vehicle_ids()
  leaving = vehicles.filter(at => released.has(at))
  idle = vehicles.filter(at => not released.has(at) and is_idle(before.routes[at]))
  pairs = all_pairs(leaving, idle)
  prove every to in 0..day.vehicles.size {
    every from in released {
      if not released.has(to) and can_relieve(day, before, now, from, to) { pairs.has((from, to)) }
    }
  } by {
    prove vehicles[from] == from and vehicles[to] == to
  }

  costs = pairs.map(((from, to)) => cost(given, from, to))
  cheapest_pairs(leaving, idle, costs) + pairs
}

fn cheapest_pairs(rows: [VehicleId], columns: [VehicleId], costs: [u32]) -> List<Pair> {
  claim every pair in result { rows.has(pair.0) and columns.has(pair.1) }

  var pairs = List<Pair>()
  for row, column in graph.min_cost_assignment(rows.size, columns.size, costs) {
    if column is some(at) { pairs.push((rows[row], columns[at])) }
  }

  pairs
}

fn all_pairs(rows: [VehicleId], columns: [VehicleId]) -> List<Pair> {
  claim every pair in result { rows.has(pair.0) and columns.has(pair.1) }
  claim every row in rows {
    every column in columns { result.has((row, column)) }
  }

  var pairs = List<Pair>()
  for row in rows {
    for column in columns { pairs.push((row, column)) }
  }

  pairs
}

// No shift is this many minutes long, so each stop that's handed over outweighs a route's driving.
const stop_weight = 100 * 60

fn cost(given: Situation, from: VehicleId, to: VehicleId) -> u32 {
  Relief { kept, taken } = find_relief(given, from, to) else return u32.max_value()
  gain = (given.before.routes[from].size - kept.size) * stop_weight
  u32(Int(u32.max_value()) - gain + timetable(given.day, given.day.vehicles[to], taken).driving)
}

// The new routes of the released vehicle and the idle one.
data Relief { kept: List<Stop>, taken: List<Stop> }

fn find_relief(given: Situation, from: VehicleId, to: VehicleId) -> Relief? {
  claim (result is not none) == can_relieve(given.day, given.before, given.now, from, to)
  claim if result is some(found) {
    is_relief(given.day, given.before, given.now, from, to, found)
  }

  Situation { day, before, now, .. } = given
  leaving = day.vehicles[from]
  idle = day.vehicles[to]
  route = before.routes[from]
  fixed = fixed_count(day, leaving, route, now)
  stays = Set.of(route[..fixed].filter_map(stop => stop.job()))
  prove every stop in route {
    is_for_other_job(stop, stays) == is_work(day, leaving, route, now, stop)
  }

  work = route.filter(stop => is_for_other_job(stop, stays))
  kept = route.filter(stop => not is_for_other_job(stop, stays))
  prove work == route.filter(stop => is_work(day, leaving, route, now, stop))
  prove kept == route.filter(stop => not is_work(day, leaving, route, now, stop))
  soonest = ready_for_work(day, idle, [], now) + work
  if work.is_empty()
      or not is_idle(before.routes[to])
      or not route_faults(day, idle, soonest).is_empty()
      or not route_faults(day, leaving, without_trailing_standbys(kept)).is_empty() {
    return none
  }

  proof keeping_the_past(day, leaving, route, fixed, now)
  proof sharing_out(day, leaving, route, now)
  proof starting_after_now(day, idle, before.routes[to], before.routes[to], work, now)
  proof starting_after_now(day, idle, before.routes[to], [], work, now)

  // A standby whose work was cancelled stays, unless it's in the way.
  later = ready_for_work(day, idle, before.routes[to], now) + work
  Relief { kept, taken: if route_faults(day, idle, later).is_empty() { later } else { soonest } }
}

fn is_for_other_job(stop: Stop, jobs: Set<JobId>) -> Bool {
  stop.job() is some(job) and not jobs.has(job)
}
