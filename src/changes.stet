// What has changed since a plan was saved: its new and cancelled jobs, and what replanning did.
import ./day { Day, JobId, Plan, Stop, Time, Vehicle, VehicleId, pickup_of }
import ./fixed { has_fixed }
import ./timetable { arrival_at, site_of, timetable }

// A saved plan, which may be out of date. `cancelled` names its jobs that the day no longer has, in
// the order of its rows. In `plan`, they're numbered on from the day's own jobs.
pub data OldPlan { plan: Plan, cancelled: List<Text> }

fn is_cancelled(day: Day, stop: Stop) -> Bool { stop.job() is some(job) and job >= day.jobs.size }

// Names the first cancelled job on each route, if its stop is fixed. If it isn't, no later one is.
pub fn OldPlan.cancelled_too_late(self, day: Day, now: Time) -> List<Text> {
  var names = List<Text>()
  for vehicle, stops in @plan.routes {
    first = stops.find_where(stop => is_cancelled(day, stop)) else continue
    if has_fixed(day, day.vehicles[vehicle], stops, first, now) {
      job = stops[first].job() else panic("a cancelled stop has a job")
      names.push_unique(@cancelled[job - day.jobs.size])
    }
  }

  names
}

// The plan without its cancelled jobs, and with the new ones unassigned.
pub fn OldPlan.brought_up_to_date(self, day: Day) -> Plan {
  routes = @plan.routes.map(stops => stops.filter(stop => not is_cancelled(day, stop)))
  var unassigned = @plan.unassigned.filter(job => job < day.jobs.size)
  listed = Set.of(unassigned)
  for job, driver in drivers(day, @plan) {
    if driver is none and not listed.has(job) { unassigned.push(job) }
  }

  Plan { routes, unassigned }
}

pub spec fn has_no_driver(plan: Plan, job: JobId) -> Bool {
  every stops in plan.routes {
    every stop in stops { stop.job() != job }
  }
}

// The vehicle that has each of the day's jobs on its route, if any does.
pub fn drivers(day: Day, plan: Plan) -> List<VehicleId?> {
  claim result.size == day.jobs.size
  claim every job, driver in result { (driver is none) == has_no_driver(plan, job) }

  var found = List<VehicleId?>.filled(day.jobs.size, none)
  for vehicle, stops in plan.routes {
    for stop in stops {
      if stop.job() is some(job) and job < day.jobs.size { found[job] = vehicle }
    }
  }

  found
}

pub type Change =
  | cancelled(name: Text)
  | added(JobId, to: VehicleId)
  | moved(JobId, from: VehicleId, to: VehicleId)
  | route_changed(VehicleId)
  | released(VehicleId, finish: Int?)  // A vehicle with no stops has no finish.
  | still_has(VehicleId, JobId, is_to_collect: Bool)

// The route has this stop, and its handling doesn't start before now.
spec fn is_to_come(day: Day, vehicle: Vehicle, stops: [Stop], stop: Stop, now: Time) -> Bool {
  site = site_of(day, stop) else return false
  any at in 0..stops.size {
    stops[at] == stop
      and max(arrival_at(day, vehicle, stops[..at], site.place), site.window.opens) >= now
  }
}

// The vehicle has yet to deliver the job, and `is_to_collect` says whether to collect it too.
spec fn still_has(
  day: Day,
  plan: Plan,
  now: Time,
  at: VehicleId,
  job: JobId,
  is_to_collect: Bool,
) -> Bool {
  vehicle = day.vehicles.get(at) else return false
  stops = plan.routes.get(at) else return false
  is_to_come(day, vehicle, stops, Stop.delivery(job), now)
    and is_to_collect == is_to_come(day, vehicle, stops, Stop.pickup(job), now)
}

// In the order that the report lists them.
pub fn OldPlan.changes(
  self,
  day: Day,
  after: Plan,
  released: [VehicleId] = [],
  now: Time = 0,
) -> List<Change> {
  // It names every job that a released driver still has to deliver, and no other.
  claim every change: Change {
    if change is :still_has(at, job, is_to_collect) {
      result.has(change)
        == (released.has(at) and still_has(day, after, now, at, job, is_to_collect))
    }
  }

  var changes = @cancelled.map(name => Change.cancelled(name))
  old_drivers = drivers(day, @plan)
  for job, driver in drivers(day, after) {
    match (old_drivers[job], driver) {
      (none, some(to)) => changes.push(:added(job, to))
      (some(from), some(to)) if from != to => changes.push(:moved(job, from, to))
      else => {}
    }
  }

  for vehicle, stops in after.routes {
    if stops != @plan.routes[vehicle] { changes.push(:route_changed(vehicle)) }
  }

  for vehicle, stops in after.routes {
    invariant every change: Change {
      if change is :still_has(at, job, is_to_collect) {
        changes.has(change)
          == (at < vehicle
            and released.has(at)
            and still_has(day, after, now, at, job, is_to_collect))
      }
    }

    if not released.has(vehicle) { continue }
    finish = timetable(day, day.vehicles[vehicle], stops).finish
    changes.push(:released(vehicle, if stops.is_empty() { none } else { finish }))
    changes.append(jobs_to_come(day, after, vehicle, now))
  }

  changes
}

// In the order of the day's jobs.
fn jobs_to_come(day: Day, plan: Plan, vehicle: VehicleId, now: Time) -> List<Change> {
  claim every change: Change {
    if change is :still_has(at, job, is_to_collect) {
      result.has(change) == (at == vehicle and still_has(day, plan, now, at, job, is_to_collect))
    }
  }

  to_come = stops_to_come(day, day.vehicles[vehicle], plan.routes[vehicle], now)
  jobs = to_come.filter_map(stop => if stop is :delivery(job) { some(job) } else { none })
  jobs.sorted().map(job => Change.still_has(vehicle, job, to_come.has(pickup_of(job))))
}

// A stop that's fixed may still be to come, since the driver may be on the way or waiting there.
fn stops_to_come(day: Day, vehicle: Vehicle, stops: [Stop], now: Time) -> List<Stop> {
  claim every stop: Stop {
    stop is :standby(_) or result.has(stop) == is_to_come(day, vehicle, stops, stop, now)
  }

  var to_come = List<Stop>()
  for visit in timetable(day, vehicle, stops).visits {
    if visit.arrival + visit.wait >= now { to_come.push(visit.stop) }
  }

  to_come
}
