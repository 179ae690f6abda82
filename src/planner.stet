// Makes a day's plan. A draft always keeps the rules, so the search is free to try anything.
import ./day { Day, JobId, Plan, Stop, Vehicle }
import ./draft { Draft }
import ./freeing
import ./insertion { Leeway, fitting_is_keeping_the_rules, with_job }
import ./rules
import ./search
import ./tour { Tour }

// Wherever the job goes in the route, after its fixed stops, it breaks a rule.
pub spec fn cannot_take(
  day: Day,
  vehicle: Vehicle,
  stops: [Stop],
  job: JobId,
  fixed: Size,
) -> Bool {
  every first in fixed..=stops.size {
    every second in first..=stops.size {
      not rules.is_valid_route(day, vehicle, with_job(stops, job, first, second))
    }
  }
}

pub fn make_plan(day: Day, rounds: Size, seed: u64) -> Plan {
  claim terminates
  claim rules.is_valid_plan(day, result)

  // No job is left out that fits into a route.
  claim every job in result.unassigned {
    every at, stops in result.routes {
      day.vehicles.get(at) is some(vehicle) and cannot_take(day, vehicle, stops, job, 0)
    }
  }

  var draft = Draft(day)
  draft.fill(day)
  draft = search.improve(day, draft, rounds, seed)

  // A round only retries a few unassigned jobs, so there may now be room for others.
  freeing.assign_leftovers(edit draft, day)
  prove every job in draft.unassigned {
    every tour in draft.tours { cannot_take(day, tour.vehicle, tour.stops, job, 0) }
  } by {
    refusal_is_true(tour, job)
  }

  draft.plan()
}

pub proof fn refusal_is_true(tour: Tour, job: JobId) {
  require tour.refuses(job, Leeway {})
  claim cannot_take(tour.day, tour.vehicle, tour.stops, job, tour.fixed)

  prove every first in tour.fixed..=tour.stops.size {
    every second in first..=tour.stops.size {
      not rules.is_valid_route(tour.day, tour.vehicle, with_job(tour.stops, job, first, second))
    }
  } by {
    fitting_is_keeping_the_rules(tour.day, tour.vehicle, tour.stops, job, first, second)
  }
}
