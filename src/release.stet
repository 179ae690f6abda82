// The vehicles whose drivers are going home early, for one replan.
import ./day { JobId, Plan, Stop, VehicleId, pickup_of }

// `route` is the one that the vehicle had in the dispatcher's plan.
pub data Release { route: List<Stop> }

// By default, nobody is released.
pub data Releases { by_vehicle: List<Release?> = [] }

pub fn Releases.new(plan: Plan, released: [VehicleId]) -> Releases {
  var by_vehicle = List<Release?>()
  for vehicle, route in plan.routes {
    by_vehicle.push(if released.has(vehicle) { Release { route } } else { none })
  }

  Releases { by_vehicle }
}

pub fn Releases.has(self, vehicle: VehicleId) -> Bool { @by_vehicle.get(vehicle) is some(some(_)) }

pub spec fn Releases.vehicles(self) -> [Int] {
  range_list(0, @by_vehicle.size).filter(vehicle => @by_vehicle.get(vehicle) is some(some(_)))
}

// A released vehicle may only have a job that it already had.
pub fn Releases.allows(self, vehicle: VehicleId, job: JobId) -> Bool {
  some(some(release)) = @by_vehicle.get(vehicle) else return true
  release.route.has(pickup_of(job))
}
