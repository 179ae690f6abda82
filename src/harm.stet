// What must never happen to a customer, a driver or a vehicle, worded without the running totals
// and counts that the rules use. Each is proved of every plan that passes the check.
import ./day { Day, JobId, Plan, Stop, Vehicle }
import ./rules { is_accounted_for, is_valid_plan, is_valid_route, is_valid_stop, times_made }
import ./timetable { is_aboard, load_after, time_after }

spec fn collects(stops: [Stop], job: Int) -> Bool {
  any stop in stops { stop is :pickup(id) and id == job }
}

spec fn drops(stops: [Stop], job: Int) -> Bool {
  any stop in stops { stop is :delivery(id) and id == job }
}

// No customer is forgotten: a job that isn't listed as unassigned is collected and dropped by one
// vehicle, and a job that is listed is on no route.
pub proof fn no_job_is_forgotten(day: Day, plan: Plan, job: JobId) {
  require is_valid_plan(day, plan), job < day.jobs.size
  claim if not plan.unassigned.has(job) {
    any stops in plan.routes { collects(stops, job) and drops(stops, job) }
  }

  claim if plan.unassigned.has(job) {
    every stops in plan.routes { not collects(stops, job) and not drops(stops, job) }
  }

  pickup = Stop.pickup(job)
  prove is_accounted_for(plan, job)
  made_somewhere(plan.routes, pickup)
  if plan.routes.find_where(stops => stops.has(pickup)) is some(vehicle) {
    stops = plan.routes[vehicle]
    prove is_valid_stop(day, day.vehicles[vehicle], stops, stops.find(pickup) else 0)
  }
}

proof fn made_somewhere(routes: [List<Stop>], stop: Stop) {
  claim routes.sum(route => route.count(made => made == stop)) >= 0
  claim (routes.sum(route => route.count(made => made == stop)) > 0)
    == any stops in routes { stops.has(stop) }

  if routes.size > 0 { made_somewhere(routes[..routes.size - 1], stop) }
}

// No driver is still at a stop after their shift has ended.
pub proof fn nobody_works_late(day: Day, vehicle: Vehicle, stops: [Stop], made: Int) {
  require is_valid_route(day, vehicle, stops), 0 <= made <= stops.size
  claim time_after(day, vehicle, stops[..made]) <= vehicle.shift.closes
  decreases stops.size - made

  if made < stops.size { nobody_works_late(day, vehicle, stops, made + 1) }
}

// The total load of the jobs that have been collected, and not dropped since.
spec fn cargo(day: Day, stops: [Stop]) -> Int {
  range_list(0, day.jobs.size).sum(job => cargo_from(day, stops, job))
}

spec fn cargo_from(day: Day, stops: [Stop], job: Int) -> Int {
  if is_aboard(stops, job) { day.jobs.get(job)?.load else 0 } else { 0 }
}

// The load that's printed and checked is what's really aboard, however the plan was edited.
pub proof fn load_is_the_cargo(day: Day, stops: [Stop]) {
  claim load_after(day, stops) == cargo(day, stops)

  if stops.last() is some(last) {
    before = stops[..stops.size - 1]
    load_is_the_cargo(day, before)
    if last.job() is some(changed) and changed < day.jobs.size {
      sum_differs_at(
        range_list(0, day.jobs.size),
        changed,
        job => cargo_from(day, before, job),
        job => cargo_from(day, stops, job),
      )
    }
  }
}

// What's really aboard always fits.
pub proof fn cargo_always_fits(day: Day, plan: Plan, vehicle: Int, made: Int) {
  require is_valid_plan(day, plan), 0 <= vehicle < plan.routes.size
  require 0 <= made <= plan.routes[vehicle].size
  claim cargo(day, plan.routes[vehicle][..made]) <= day.vehicles[vehicle].capacity
  decreases made

  // A stop is checked for overloading, unless it's a standby, which leaves the load as it was.
  if made > 0 {
    prove is_valid_stop(day, day.vehicles[vehicle], plan.routes[vehicle], made - 1)
    cargo_always_fits(day, plan, vehicle, made - 1)
    load_is_the_cargo(day, plan.routes[vehicle][..made - 1])
  }

  load_is_the_cargo(day, plan.routes[vehicle][..made])
}
