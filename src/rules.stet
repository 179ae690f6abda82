// The rules that a plan has to keep, and the check that finds where it breaks them. The spec
// functions state the rules, and the check is proved to agree with them.
import ./day { Day, JobId, Plan, Stop, Vehicle, VehicleId, Window, delivery_of, pickup_of }
import ./timetable { Visit, arrival_at, is_visit, load_after, site_of, timetable }

// The stop's job has its other stop on this route too, and the pickup is the earlier one.
pub spec fn is_paired(stops: [Stop], at: Int) -> Bool {
  require 0 <= at < stops.size

  match stops[at] {
    :pickup(job) => stops[at + 1..].has(Stop.delivery(job))
    :delivery(job) => stops[..at].has(Stop.pickup(job))
    :standby(_) => true
  }
}

// The driver is there before the window closes. One who's early waits for it to open.
pub spec fn is_on_time(day: Day, vehicle: Vehicle, stops: [Stop], at: Int) -> Bool {
  require 0 <= at < stops.size

  stops[at] is :standby(_)
    or site_of(day, stops[at]) is some(site)
      and arrival_at(day, vehicle, stops[..at], site.place) <= site.window.closes
}

// A standby loads nothing, so any overload there is the fault of the stop before it.
pub spec fn is_overloaded(day: Day, vehicle: Vehicle, stops: [Stop], at: Int) -> Bool {
  require 0 <= at < stops.size

  stops[at] is not :standby(_) and load_after(day, stops[..at + 1]) > vehicle.capacity
}

pub spec fn is_valid_stop(day: Day, vehicle: Vehicle, stops: [Stop], at: Int) -> Bool {
  require 0 <= at < stops.size

  is_paired(stops, at)
    and is_on_time(day, vehicle, stops, at)
    and not is_overloaded(day, vehicle, stops, at)
}

pub spec fn is_valid_route(day: Day, vehicle: Vehicle, stops: [Stop]) -> Bool {
  (every at in 0..stops.size { is_valid_stop(day, vehicle, stops, at) })
    and (stops.size == 0 or arrival_at(day, vehicle, stops, vehicle.end) <= vehicle.shift.closes)
}

pub spec fn times_made(plan: Plan, stop: Stop) -> Int {
  plan.routes.sum(route => route.count(made => made == stop))
}

// The job is either planned exactly once, or listed once as unassigned.
pub spec fn is_accounted_for(plan: Plan, job: JobId) -> Bool {
  listings = plan.unassigned.count(listed => listed == job)
  times_made(plan, Stop.pickup(job)) + listings == 1
    and times_made(plan, Stop.delivery(job)) + listings == 1
}

pub spec fn is_valid_plan(day: Day, plan: Plan) -> Bool {
  plan.routes.size == day.vehicles.size
    and (every at, stops in plan.routes { is_valid_route(day, day.vehicles[at], stops) })
    and (every job in 0..day.jobs.size { is_accounted_for(plan, job) })
}

pub type RouteFault = unpaired(Stop) | late(Visit) | overloaded(Visit) | past_shift(finish: Int)

// How many times a plan names a job in each way.
pub data Mentions { pickups: Int, deliveries: Int, unassigned: Int }

pub type Fault = on_route(VehicleId, RouteFault) | miscounted(JobId, Mentions)

// `stops[at]` has this fault, and any times and load in it are the true ones.
pub spec fn is_stop_fault(
  day: Day,
  vehicle: Vehicle,
  stops: [Stop],
  at: Int,
  fault: RouteFault,
) -> Bool {
  require 0 <= at < stops.size

  match fault {
    :unpaired(stop) => stop == stops[at] and not is_paired(stops, at)
    :late(visit) =>
      is_visit(visit, day, vehicle, stops, at) and not is_on_time(day, vehicle, stops, at)
    :overloaded(visit) =>
      is_visit(visit, day, vehicle, stops, at) and is_overloaded(day, vehicle, stops, at)
    :past_shift(_) => false
  }
}

pub spec fn is_route_fault(day: Day, vehicle: Vehicle, stops: [Stop], fault: RouteFault) -> Bool {
  if fault is :past_shift(finish) {
    stops.size > 0
      and finish == arrival_at(day, vehicle, stops, vehicle.end)
      and finish > vehicle.shift.closes
  } else {
    any at in 0..stops.size { is_stop_fault(day, vehicle, stops, at, fault) }
  }
}

pub spec fn is_plan_fault(day: Day, plan: Plan, fault: Fault) -> Bool {
  match fault {
    :on_route(id, found) => day.vehicles.get(id) is some(vehicle)
      and plan.routes.get(id) is some(stops)
      and is_route_fault(day, vehicle, stops, found)
    :miscounted(job, mentions) => job < day.jobs.size
      and not is_accounted_for(plan, job)
      and mentions.pickups == times_made(plan, Stop.pickup(job))
      and mentions.deliveries == times_made(plan, Stop.delivery(job))
      and mentions.unassigned == plan.unassigned.count(listed => listed == job)
  }
}

// If `stops[at]` is late or overloaded, the faults say so, with its visit.
pub spec fn lists_stop(
  faults: [RouteFault],
  day: Day,
  vehicle: Vehicle,
  stops: [Stop],
  at: Int,
) -> Bool {
  require 0 <= at < stops.size

  (is_on_time(day, vehicle, stops, at) or any fault in faults {
    fault is :late(visit) and is_visit(visit, day, vehicle, stops, at)
  })
    and (not is_overloaded(day, vehicle, stops, at) or any fault in faults {
      fault is :overloaded(visit) and is_visit(visit, day, vehicle, stops, at)
    })
}

// If the route ends after the shift, the faults say so, with its true time.
pub spec fn lists_finish(faults: [RouteFault], day: Day, vehicle: Vehicle, stops: [Stop]) -> Bool {
  finish = arrival_at(day, vehicle, stops, vehicle.end)
  stops.size == 0
    or finish <= vehicle.shift.closes
    or any fault in faults { fault is :past_shift(listed) and listed == finish }
}

// Returns a route's faults, in the order that its driver would meet them.
pub fn route_faults(day: Day, vehicle: Vehicle, stops: [Stop]) -> List<RouteFault> {
  claim result.is_empty() == is_valid_route(day, vehicle, stops)

  // Each fault that's listed is real, and none is left out.
  claim every fault in result { is_route_fault(day, vehicle, stops, fault) }
  claim every fault: RouteFault {
    if is_route_fault(day, vehicle, stops, fault) { result.has(fault) }
  }

  claim every at in 0..stops.size { lists_stop(result, day, vehicle, stops, at) }
  claim lists_finish(result, day, vehicle, stops)

  times = timetable(day, vehicle, stops)
  var faults = List<RouteFault>()
  for at, visit in times.visits {
    invariant faults.is_empty() == every done in 0..at { is_valid_stop(day, vehicle, stops, done) }
    invariant every fault: RouteFault {
      every done in 0..at {
        if is_stop_fault(day, vehicle, stops, done, fault) { faults.has(fault) }
      }
    }

    invariant every done in 0..at { lists_stop(faults, day, vehicle, stops, done) }

    (site, has_partner) = match visit.stop {
      :pickup(job) => (day.jobs[job].pickup, stops[at + 1..].has(delivery_of(job)))
      :delivery(job) => (day.jobs[job].delivery, stops[..at].has(pickup_of(job)))
      :standby(_) => continue
    }

    if not has_partner { faults.push(:unpaired(visit.stop)) }
    if visit.arrival > site.window.closes { faults.push(:late(visit)) }
    if visit.load > vehicle.capacity { faults.push(:overloaded(visit)) }
  }

  if times.finish > vehicle.shift.closes { faults.push(:past_shift(times.finish)) }
  faults
}

// Whether the vehicle could do the job if it had no other.
pub fn can_do_alone(day: Day, vehicle: Vehicle, job: JobId) -> Bool {
  route_faults(day, vehicle, [pickup_of(job), delivery_of(job)]).is_empty()
}

// For the visit in a `:late` fault.
pub fn missed_window(day: Day, visit: Visit) -> Window {
  day.site(visit.stop)?.window else panic("a standby is never late")
}

// Counts every job's mentions in one pass over the plan.
fn count_mentions(day: Day, plan: Plan) -> List<Mentions> {
  claim result.size == day.jobs.size
  claim every job, mentions in result {
    mentions.pickups == times_made(plan, Stop.pickup(job))
      and mentions.deliveries == times_made(plan, Stop.delivery(job))
      and mentions.unassigned == plan.unassigned.count(listed => listed == job)
  }

  var counts = List.filled(day.jobs.size, Mentions { pickups: 0, deliveries: 0, unassigned: 0 })
  for stops in plan.routes {
    for stop in stops {
      match stop {
        :pickup(job) => counts[job].pickups += 1
        :delivery(job) => counts[job].deliveries += 1
        :standby(_) => {}
      }
    }
  }

  for job in plan.unassigned { counts[job].unassigned += 1 }
  counts
}

// Returns every way in which the plan breaks the rules.
pub fn plan_faults(day: Day, plan: Plan) -> List<Fault> {
  require plan.routes.size == day.vehicles.size
  claim result.is_empty() == is_valid_plan(day, plan)

  // Each fault that's listed is real, and none is left out.
  claim every fault in result { is_plan_fault(day, plan, fault) }
  claim every fault: Fault {
    if is_plan_fault(day, plan, fault) { result.has(fault) }
  }

  var faults = List<Fault>()
  for vehicle, stops in plan.routes {
    invariant faults.is_empty()
      == every done in 0..vehicle { is_valid_route(day, day.vehicles[done], plan.routes[done]) }
    invariant every fault in faults { is_plan_fault(day, plan, fault) }
    invariant every fault: Fault {
      if fault is :on_route(id, _) and id < vehicle and is_plan_fault(day, plan, fault) {
        faults.has(fault)
      }
    }

    found = route_faults(day, day.vehicles[vehicle], stops)
    faults.append(found.map(fault => Fault.on_route(vehicle, fault)))
  }

  spec are_routes_valid = faults.is_empty()
  for job, mentions in count_mentions(day, plan) {
    invariant faults.is_empty()
      == (are_routes_valid and every done in 0..job { is_accounted_for(plan, done) })
    invariant every fault: Fault {
      if is_plan_fault(day, plan, fault) {
        faults.has(fault) or fault is :miscounted(id, _) and id >= job
      }
    }

    if mentions.pickups != mentions.deliveries or mentions.pickups + mentions.unassigned != 1 {
      faults.push(:miscounted(job, mentions))
    }
  }

  faults
}
