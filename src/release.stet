// The vehicles whose drivers are going home early, for one replan.
import ./day { Day, JobId, Plan, Stop, Time, VehicleId, jobs_of, pickup_of }
import ./fixed { fixed_count, is_fixed }

// `route` is the one that the vehicle had in the dispatcher's plan. `work` has the jobs to hand
// over, which are those with no fixed stop there.
pub data Release { route: List<Stop>, work: Set<JobId> }

fn Release.new(route: [Stop], fixed: Size) -> Release {
  Release { route: copy route, work: Set.of(jobs_of(route[fixed..])) }
}

// The work that hasn't been handed over, if the vehicle now has these stops.
pub fn Release.work_left(self, stops: [Stop]) -> List<JobId> {
  claim every stop in stops {
    if stop is :pickup(job) and @work.has(job) { result.has(job) }
  }

  jobs_of(stops).filter(job => @work.has(job))
}

// By default, nobody is released.
pub data Releases { by_vehicle: List<Release?> = [] }

// Just these vehicles are released, each with its route in the plan.
pub spec fn Releases.are_for(self, plan: Plan, released: [VehicleId]) -> Bool {
  @by_vehicle.size == plan.routes.size and every at, entry in @by_vehicle {
    if entry is some(release) {
      released.has(at) and release.route == plan.routes[at]
    } else {
      not released.has(at)
    }
  }
}

// Each release's work has every job whose pickup isn't fixed.
pub spec fn Releases.have_work_of(self, day: Day, now: Time) -> Bool {
  every id, entry in @by_vehicle {
    if entry is some(release) and day.vehicles.get(id) is some(vehicle) {
      every at, stop in release.route {
        if stop is :pickup(job) {
          is_fixed(day, vehicle, release.route, at, now) or release.work.has(job)
        }
      }
    }
  }
}

// No released vehicle collects any of its work in this plan.
pub spec fn Releases.are_handed_over(self, plan: Plan) -> Bool {
  every at, entry in @by_vehicle {
    if entry is some(release) and plan.routes.get(at) is some(stops) {
      every stop in stops {
        if stop is :pickup(job) { not release.work.has(job) }
      }
    }
  }
}

pub fn Releases.new(day: Day, plan: Plan, now: Time, released: [VehicleId]) -> Releases {
  claim result.are_for(plan, released) and result.have_work_of(day, now)

  var by_vehicle = List<Release?>()
  for vehicle, route in plan.routes {
    by_vehicle.push(
      if released.has(vehicle) {
        Release(route, fixed_count(day, day.vehicles[vehicle], route, now))
      } else {
        none
      }
    )
  }

  Releases { by_vehicle }
}

pub fn Releases.has(self, vehicle: VehicleId) -> Bool { @by_vehicle.get(vehicle) is some(some(_)) }

// A released vehicle may only have a job that it already had.
pub fn Releases.allows(self, vehicle: VehicleId, job: JobId) -> Bool {
  some(some(release)) = @by_vehicle.get(vehicle) else return true
  release.route.has(pickup_of(job))
}

pub spec fn Releases.allows_plan(self, plan: Plan) -> Bool {
  every at, stops in plan.routes {
    every stop in stops {
      if stop is :pickup(job) { @allows(at, job) }
    }
  }
}

// Each job that's on a released vehicle's route was on it before.
pub spec fn adds_no_job_to(released: [VehicleId], before: Plan, after: Plan) -> Bool {
  every at, stops in after.routes {
    every stop in stops {
      if released.has(at) and stop.job() is some(job) {
        before.routes.get(at) is some(route) and route.has(Stop.pickup(job))
      }
    }
  }
}
