// Hands a released vehicle's work, all together and in the same order, to one that has no stops.
import ./day { Day, Plan, Stop, Time, Vehicle, VehicleId }
import ./fixed { is_fixed, readied, worked }
import ./rules { is_valid_route }

// The stop is for a job that has no fixed stop in this route.
pub spec fn is_work(day: Day, vehicle: Vehicle, route: [Stop], now: Time, stop: Stop) -> Bool {
  stop is not :standby(_) and every at in 0..route.size {
    if route[at].job() == stop.job() { not is_fixed(day, vehicle, route, at, now) }
  }
}

// `to` has no stops, and can do all of `from`'s work in the same order. `from` has some, and stays
// on time without it.
pub spec fn can_relieve(day: Day, plan: Plan, now: Time, from: VehicleId, to: VehicleId) -> Bool {
  leaving = day.vehicles.get(from) else return false
  idle = day.vehicles.get(to) else return false
  route = plan.routes.get(from) else return false
  work = route.filter(stop => is_work(day, leaving, route, now, stop))
  rest = route.filter(stop => not is_work(day, leaving, route, now, stop))
  plan.routes.get(to) is some(stops)
    and worked(stops).size == 0
    and work.size > 0
    and is_valid_route(day, idle, readied(day, idle, [], now) + work)
    and is_valid_route(day, leaving, worked(rest))
}

// The vehicle has none of the work that it had before.
pub spec fn is_relieved(day: Day, before: Plan, after: Plan, now: Time, at: VehicleId) -> Bool {
  vehicle = day.vehicles.get(at) else return false
  route = before.routes.get(at) else return false
  stops = after.routes.get(at) else return false
  every stop in stops { not is_work(day, vehicle, route, now, stop) }
}

// If an idle vehicle could relieve any of the released ones, then one of those is relieved.
pub spec fn uses_relief(
  day: Day,
  before: Plan,
  after: Plan,
  now: Time,
  released: [VehicleId],
) -> Bool {
  every to in 0..day.vehicles.size {
    every from in released {
      if not released.has(to) and can_relieve(day, before, now, from, to) {
        any other in released {
          can_relieve(day, before, now, other, to) and is_relieved(day, before, after, now, other)
        }
      }
    }
  }
}
