// Works out what keeps an unassigned job off a vehicle, given the route that it already has.
part proofs/obstacles

import ./day { Day, JobId, Stop, Vehicle, delivery_of, pickup_of }
import ./rules { RouteFault }
import ./insertion { Insertion, Leeway, is_within, with_job }
import ./timetable { arrival_at, load_after, site_of }
import ./tour { Tour }

// The worst fault of the try that came closest. `excess` is in minutes, or load for an overload.
pub data Miss { fault: RouteFault, excess: Size }

// The first of these that applies.
pub type Obstacle =
  | nothing(Insertion)  // The job fits, though a plan that was edited by hand leaves it out.
  | too_big             // Its load is over the capacity by itself.
  | no_room(Miss)       // It can be on time, but only by overloading.
  // It would be late even as the only job left, and is no less late with more.
  | out_of_reach(Miss)
  | no_time(Miss)  // Wherever it goes in the route, something is late.

// What a job is allowed to go past, to see how near it came.
type Limit = time | capacity

fn Limit.leeway(self, amount: Size) -> Leeway {
  match self {
    :time => Leeway { minutes: amount }
    :capacity => Leeway { load: amount }
  }
}

// The claims' own wording of `Limit.leeway`, so that a slip in that can't change them too.
spec fn only_past(limit: Limit, amount: Size) -> Leeway {
  Leeway {
    minutes: if limit is :time { amount } else { 0 },
    load: if limit is :capacity { amount } else { 0 },
  }
}

// The route really has the miss's fault, which goes past this limit by the miss's excess.
spec fn is_miss(day: Day, vehicle: Vehicle, stops: [Stop], limit: Limit, miss: Miss) -> Bool {
  miss.excess > 0 and rules.is_route_fault(day, vehicle, stops, miss.fault) and match miss.fault {
    :late(visit) => limit is :time
      and site_of(day, visit.stop) is some(site)
      and visit.arrival == site.window.closes + miss.excess
    :past_shift(finish) => limit is :time and finish == vehicle.shift.closes + miss.excess
    :overloaded(visit) => limit is :capacity and visit.load == vehicle.capacity + miss.excess
    :unpaired(_) => false
  }
}

// The route has that miss and no worse one, and it keeps to the other limit.
spec fn is_worst(day: Day, vehicle: Vehicle, stops: [Stop], limit: Limit, miss: Miss) -> Bool {
  is_miss(day, vehicle, stops, limit, miss)
    and is_within(day, vehicle, stops, only_past(limit, miss.excess))
}

// Some position for the job has this as its worst miss, and no position has a smaller one.
spec fn is_nearest(route: Tour, id: JobId, limit: Limit, miss: Miss) -> Bool {
  miss.excess > 0
    and route.refuses(id, only_past(limit, miss.excess - 1))
    and any first in 0..=route.stops.size {
      any second in first..=route.stops.size {
        is_worst(route.day, route.vehicle, with_job(route.stops, id, first, second), limit, miss)
      }
    }
}

// Just the fixed stops and the job. Any load that's aboard stays there.
spec fn by_itself(route: Tour, job: JobId) -> [Stop] {
  route.stops[..route.fixed] + [Stop.pickup(job), Stop.delivery(job)]
}

// The route goes no further than this past the limit, whatever it does to the other one.
spec fn is_at_most(day: Day, vehicle: Vehicle, stops: [Stop], limit: Limit, amount: Int) -> Bool {
  match limit {
    :time => (every at in 0..stops.size {
      stops[at] is :standby(_)
        or site_of(day, stops[at]) is some(site)
          and arrival_at(day, vehicle, stops[..at], site.place) <= site.window.closes + amount
    })
      and (stops.size == 0
        or arrival_at(day, vehicle, stops, vehicle.end) <= vehicle.shift.closes + amount)
    :capacity => every at in 0..stops.size {
      stops[at] is :standby(_) or load_after(day, stops[..at + 1]) <= vehicle.capacity + amount
    }
  }
}

// The route has this miss, and goes no further past that limit.
spec fn is_greatest(day: Day, vehicle: Vehicle, stops: [Stop], limit: Limit, miss: Miss) -> Bool {
  is_miss(day, vehicle, stops, limit, miss) and is_at_most(day, vehicle, stops, limit, miss.excess)
}

// What each obstacle tells the dispatcher.
pub spec fn is_true(route: Tour, id: JobId, obstacle: Obstacle) -> Bool {
  job = route.day.jobs.get(id) else return false
  alone = by_itself(route, id)
  is_too_big = job.load > route.vehicle.capacity
  is_always_late = every load: Size { route.refuses(id, Leeway { load }) }
  match obstacle {
    :nothing(found) =>
      route.allows(id, found, Leeway {}) and route.adds_at_least(id, found.added_driving, Leeway {})
    :too_big => is_too_big
    :no_room(miss) => not is_too_big and is_nearest(route, id, :capacity, miss)
    :out_of_reach(miss) => is_always_late
      and is_greatest(route.day, route.vehicle, alone, :time, miss)
      and route.refuses(id, only_past(:time, miss.excess - 1))
    :no_time(miss) => is_always_late
      and is_nearest(route, id, :time, miss)
      and (is_at_most(route.day, route.vehicle, alone, :time, 0)
        or not is_at_most(route.day, route.vehicle, alone, :time, miss.excess))
  }
}

// `route` is the vehicle's own, and doesn't have the job.
pub fn obstacle(day: Day, vehicle: Vehicle, route: Tour, id: JobId) -> Obstacle {
  proved require route.day == day and route.vehicle == vehicle and route.lacks(id)
  claim is_true(route, id, result)
  claim (result is not :nothing(_)) == route.refuses(id, Leeway {})

  job = day.jobs[id]
  if route.cheapest_insertion(day, id) is some(insertion) { return :nothing(insertion) }
  if job.load > vehicle.capacity { return :too_big }

  // The route isn't overloaded, so this much leeway is the same as having no capacity to keep to.
  if route.cheapest_insertion(day, id, leeway: Leeway { load: job.load }) is not none {
    return :no_room(nearest_miss(day, vehicle, route, id, :capacity))
  }

  prove every load: Size { route.refuses(id, Leeway { load }) } by {
    route.room_is_no_help(id, load)
  }

  // The job may do better in the route than by itself, if the other stops are a shortcut.
  nearest = nearest_miss(day, vehicle, route, id, :time)
  var alone = copy route.stops[..route.fixed]
  alone.extend([pickup_of(id), delivery_of(id)])
  if worst_miss(day, vehicle, alone, :time) is some(miss) {
    proof route.less_time_is_no_help(id, miss.excess - 1, nearest.excess - 1)
    if miss.excess <= nearest.excess { return :out_of_reach(miss) }
  }

  :no_time(nearest)
}

// Finds the least leeway with which the job fits, by doubling and then halving. The job has to fit
// with enough.
fn nearest_miss(day: Day, vehicle: Vehicle, route: Tour, id: JobId, limit: Limit) -> Miss {
  proved require route.day == day and route.vehicle == vehicle and route.lacks(id)
  proved require route.refuses(id, Leeway {})
  claim is_nearest(route, id, limit, result)

  var too_little: Size = 0, enough: Size = 1
  while route.cheapest_insertion(day, id, leeway: limit.leeway(enough)) is none {
    invariant too_little < enough and route.refuses(id, limit.leeway(too_little))

    too_little = enough
    enough *= 2
  }

  while enough - too_little > 1 {
    middle = (too_little + enough) / 2
    if route.cheapest_insertion(day, id, leeway: limit.leeway(middle)) is none {
      too_little = middle
    } else {
      enough = middle
    }
  }

  insertion = route.cheapest_insertion(day, id, leeway: limit.leeway(enough))
    else panic("the job has fitted with this leeway")
  stops = route.stops_with(id, insertion)
  miss = worst_miss(day, vehicle, stops, limit) else panic("the job doesn't fit without leeway")
  prove not route.fits(id, insertion.pickup_gap, insertion.delivery_gap, limit.leeway(too_little))
  proof needs_all_its_leeway(day, vehicle, stops, limit, enough, miss)
  miss
}

// Looks at just the one limit. Of two faults that are as bad, it returns the earlier, which is
// likelier to be the cause.
fn worst_miss(day: Day, vehicle: Vehicle, stops: [Stop], limit: Limit) -> Miss? {
  claim (result is none) == is_at_most(day, vehicle, stops, limit, 0)
  claim if result is some(miss) { is_greatest(day, vehicle, stops, limit, miss) }

  faults = rules.route_faults(day, vehicle, stops)
  misses = faults.map(fault => Miss { fault, excess: excess(day, vehicle, fault, limit) })
  worst = try misses.min_by(miss => -miss.excess)
  prove every at, fault in faults {
    misses[at].fault == fault and misses[at].excess <= worst.excess
  }

  proof no_fault_is_greater(day, vehicle, stops, faults, limit, worst.excess)
  if worst.excess > 0 { worst } else { none }
}

// How far the fault goes past this limit, which is 0 for a fault of another kind.
fn excess(day: Day, vehicle: Vehicle, fault: RouteFault, limit: Limit) -> Size {
  match (limit, fault) {
    (:time, :late(visit)) => visit.arrival - rules.missed_window(day, visit).closes
    (:time, :past_shift(finish)) => finish - vehicle.shift.closes
    (:capacity, :overloaded(visit)) => visit.load - vehicle.capacity
    else => 0
  }
}
