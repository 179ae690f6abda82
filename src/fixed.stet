// Which of a route's stops are fixed at some time of the day, and what has to come before new work.
part proofs/fixed

import ./day { Day, JobId, Plan, Stop, Time, Vehicle }
import ./rules { is_accounted_for, is_valid_plan, is_valid_route }
import ./timetable { time_after, timetable }

// The driver set off for the stop before now, or it's a standby or comes before one.
pub spec fn is_fixed(day: Day, vehicle: Vehicle, stops: [Stop], at: Int, now: Time) -> Bool {
  require 0 <= at < stops.size

  time_after(day, vehicle, stops[..at]) < now
    or any later in at..stops.size { stops[later] is :standby(_) }
}

// The fixed stops are the first few, and there are this many.
pub spec fn is_fixed_count(
  day: Day,
  vehicle: Vehicle,
  stops: [Stop],
  count: Int,
  now: Time,
) -> Bool {
  0 <= count <= stops.size
    and every at in 0..stops.size { (at < count) == is_fixed(day, vehicle, stops, at, now) }
}

pub fn fixed_count(day: Day, vehicle: Vehicle, stops: [Stop], now: Time) -> Size {
  claim is_fixed_count(day, vehicle, stops, result, now)

  var count: Size = 0, sets_off: Int = vehicle.shift.opens
  for at, visit in timetable(day, vehicle, stops).visits {
    invariant count <= at and sets_off == time_after(day, vehicle, stops[..at])
    invariant count == 0 or is_fixed(day, vehicle, stops, count - 1, now)
    invariant every later in count..at {
      time_after(day, vehicle, stops[..later]) >= now and stops[later] is not :standby(_)
    }

    if sets_off < now or visit.stop is :standby(_) { count = at + 1 }
    sets_off = visit.departure
  }

  // The stops before a fixed one are fixed too.
  prove every at in 0..count { is_fixed(day, vehicle, stops, at, now) } by {
    time_moves_on(day, vehicle, stops, at, count - 1)
  }

  count
}

// Whether one stop is fixed. It needs no times from that stop on, so the day may lack those jobs.
pub fn has_fixed(day: Day, vehicle: Vehicle, stops: [Stop], at: Size, now: Time) -> Bool {
  require at < stops.size
  claim result == is_fixed(day, vehicle, stops, at, now)

  free_at(day, vehicle, stops[..at]) < now or stops[at..].any(stop => stop is :standby(_))
}

fn free_at(day: Day, vehicle: Vehicle, stops: [Stop]) -> Int {
  claim result == time_after(day, vehicle, stops)

  timetable(day, vehicle, stops).visits.last()?.departure else vehicle.shift.opens
}

// The route with the standby that any more work would need, if its stops ran out before now.
pub spec fn readied(day: Day, vehicle: Vehicle, stops: [Stop], now: Time) -> [Stop] {
  if time_after(day, vehicle, stops) < now { stops + [Stop.standby(now)] } else { stops }
}

pub fn ready_for_work(day: Day, vehicle: Vehicle, stops: [Stop], now: Time) -> List<Stop> {
  claim result == readied(day, vehicle, stops, now)

  var ready = copy stops
  if free_at(day, vehicle, stops) < now { ready.push(:standby(now)) }
  ready
}

// The route as far as its last pickup or delivery.
pub spec fn worked(stops: [Stop]) -> [Stop] {
  claim result.size <= stops.size and result == stops[..result.size]
  claim every at in result.size..stops.size { stops[at] is :standby(_) }
  claim result.last() is not some(:standby(_))

  if stops.last() is some(:standby(_)) { worked(stops[..stops.size - 1]) } else { stops }
}

// A standby is trailing if it has no pickup or delivery anywhere after it.
pub fn without_trailing_standbys(stops: [Stop]) -> [Stop] {
  claim result == worked(stops)

  last_job = stops.find_last_where(stop => stop is not :standby(_)) else return stops[..0]
  stops[..last_job + 1]
}

// A vehicle is idle if its route has no pickup or delivery. It may have standbys.
pub fn is_idle(route: [Stop]) -> Bool { without_trailing_standbys(route).is_empty() }

// The plan keeps the rules, once its trailing standbys are left out.
pub spec fn is_valid_once_trimmed(day: Day, plan: Plan) -> Bool {
  plan.routes.size == day.vehicles.size
    and (every at, stops in plan.routes { is_valid_route(day, day.vehicles[at], worked(stops)) })
    and (every job in 0..day.jobs.size { is_accounted_for(plan, job) })
}

// The plan without its trailing standbys.
pub fn trimmed(plan: Plan) -> Plan {
  claim result.routes.size == plan.routes.size and result.unassigned == plan.unassigned
  claim every at, stops in plan.routes { result.routes[at] == worked(stops) }
  claim every day: Day {
    is_valid_plan(day, result) == is_valid_once_trimmed(day, plan)
  }

  shorter = Plan { ..plan, routes: plan.routes.map(stops => copy without_trailing_standbys(stops)) }

  // Only standbys have gone, so each job is counted as before.
  prove every job: JobId {
    is_accounted_for(shorter, job) == is_accounted_for(plan, job)
  } by {
    same_work(shorter.routes, plan.routes, Stop.pickup(job))
    same_work(shorter.routes, plan.routes, Stop.delivery(job))
  }

  shorter
}

// If the driver sets off for a pickup or a delivery before now, the other route has that stop too,
// after just the same stops, and so at the same times.
pub spec fn is_begun_in(
  day: Day,
  vehicle: Vehicle,
  stops: [Stop],
  other: [Stop],
  now: Time,
) -> Bool {
  every at in 0..stops.size {
    if stops[at] is not :standby(_) and time_after(day, vehicle, stops[..at]) < now {
      at < other.size and other[..at + 1] == stops[..at + 1]
    }
  }
}

// Nothing that was begun before now is changed, and nothing else is begun before now.
pub spec fn has_same_past(day: Day, before: Plan, after: Plan, now: Time) -> Bool {
  before.routes.size == day.vehicles.size
    and after.routes.size == day.vehicles.size
    and every at, vehicle in day.vehicles {
      is_begun_in(day, vehicle, before.routes[at], after.routes[at], now)
        and is_begun_in(day, vehicle, after.routes[at], before.routes[at], now)
    }
}
