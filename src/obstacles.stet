// Works out what keeps an unassigned job off a vehicle, given the route that it already has.
import ./day { Day, JobId, Stop, Vehicle, delivery_of, pickup_of }
import ./rules { RouteFault }
import ./insertion { Insertion, Leeway }
import ./tour { Tour }

// The worst fault of the try that came closest. `excess` is in minutes, or load for an overload.
pub data Miss { fault: RouteFault, excess: Int }

// The first of these that applies.
pub type Obstacle =
  | nothing(Insertion)  // The job fits, though a plan that was edited by hand leaves it out.
  | too_big             // Its load is over the capacity by itself.
  | out_of_reach(Miss)  // The vehicle would be late even with no other jobs.
  | no_room(Miss)       // It can be on time, but only by overloading.
  | no_time(Miss)       // Wherever it goes in the route, something is late.

// `route` is the vehicle's own, and doesn't have the job.
pub fn obstacle(day: Day, vehicle: Vehicle, route: Tour, id: JobId) -> Obstacle {
  proved require route.day == day and route.vehicle == vehicle

  job = day.jobs[id]
  if route.cheapest_insertion(day, id) is some(insertion) { return :nothing(insertion) }
  if job.load > vehicle.capacity { return :too_big }
  if worst_miss(day, vehicle, [pickup_of(id), delivery_of(id)]) is some(miss) {
    return :out_of_reach(miss)
  }

  // The route isn't overloaded, so this much leeway is the same as having no capacity to keep to.
  if route.cheapest_insertion(day, id, leeway: Leeway { load: job.load }) is not none {
    return :no_room(nearest_miss(day, vehicle, route, id, load => Leeway { load }))
  }

  :no_time(nearest_miss(day, vehicle, route, id, minutes => Leeway { minutes }))
}

// Finds the least leeway with which the job fits, by doubling and then halving. The job mustn't fit
// with none, and has to fit with enough.
fn nearest_miss(
  day: Day,
  vehicle: Vehicle,
  route: Tour,
  id: JobId,
  leeway_of: fn(Int) -> Leeway,
) -> Miss {
  proved require route.day == day and route.vehicle == vehicle

  var too_little = 0, enough = 1
  while route.cheapest_insertion(day, id, leeway: leeway_of(enough)) is none {
    too_little = enough
    enough *= 2
  }

  while enough - too_little > 1 {
    middle = (too_little + enough) / 2
    if route.cheapest_insertion(day, id, leeway: leeway_of(middle)) is none {
      too_little = middle
    } else {
      enough = middle
    }
  }

  insertion = route.cheapest_insertion(day, id, leeway: leeway_of(enough))
    else panic("the job has fitted with this leeway")
  worst_miss(day, vehicle, route.stops_with(id, insertion))
    else panic("the job doesn't fit without leeway")
}

// Of two faults that are as bad, it returns the earlier, which is likelier to be the cause.
fn worst_miss(day: Day, vehicle: Vehicle, stops: [Stop]) -> Miss? {
  claim (result is none) == rules.is_valid_route(day, vehicle, stops)

  faults = rules.route_faults(day, vehicle, stops)
  misses = faults.map(fault => Miss { fault, excess: excess(day, vehicle, fault) })
  misses.min_by(miss => -miss.excess)
}

fn excess(day: Day, vehicle: Vehicle, fault: RouteFault) -> Int {
  match fault {
    :late(visit) => visit.arrival - day.site(visit.stop).window.closes
    :overloaded(visit) => visit.load - vehicle.capacity
    :past_shift(finish) => finish - vehicle.shift.closes
    :unpaired(_) => panic("a job is tried with both of its stops, in order")
  }
}
