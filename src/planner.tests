import random
import ./day { Vehicle, VehicleId, delivery_of, pickup_of }
import ./samples { all_insertions, both, job, random_day, site, street, van }

test "a day may have no jobs, or no vehicles" {
  expect make_plan(street([van()], []), 50, 1) == Plan { routes: [[]], unassigned: [] }
  expect make_plan(street([], [job(1, site(1), site(2))]), 50, 1)
    == Plan { routes: [], unassigned: [0] }
}

test "a job goes to the nearest vehicle that can carry it" {
  near = Vehicle { ..van(capacity: 5), start: 4, end: 4 }
  stops = both(0)
  expect make_plan(street([van(), near], [job(5, site(3), site(4))]), 50, 1).routes == [[], stops]
  expect make_plan(street([van(), near], [job(6, site(3), site(4))]), 50, 1).routes == [stops, []]
}

test "an urgent job is tried again once another has opened a shortcut to it" {
  var day =
    street([van()], [job(1, site(3, closes: 30), site(4, closes: 40)), job(1, site(1), site(2))])
  day.travel[0][3] = 500
  expect make_plan(day, 50, 1).unassigned == []
}

test "a plan keeps the rules, and leaves out no job that fits" (seed: u64, vehicles: u8, jobs: u8) {
  day = random_day(seed, vehicles % 4, jobs % 12)
  plan = make_plan(day, 50, 1)
  expect rules.plan_faults(day, plan) == []
  for job in plan.unassigned {
    for at, stops in plan.routes {
      for longer in all_insertions(stops, job) {
        expect rules.route_faults(day, day.vehicles[at], longer) != []
      }
    }
  }
}

fn can_do_alone(day: Day, vehicle: VehicleId, id: JobId) -> Bool {
  rules.route_faults(day, day.vehicles[vehicle], [pickup_of(id), delivery_of(id)]) == []
}

// Tries every way to give each job a different one of these vehicles.
fn could_each_go(day: Day, jobs: [JobId], idle: [VehicleId]) -> Bool {
  id = jobs.first() else return true
  idle.any(vehicle => {
    can_do_alone(day, vehicle, id)
      and could_each_go(day, jobs[1..], idle.filter(other => other != vehicle))
  })
}

// Some vehicle could do a job that's left out, if its own jobs each went to an idle one.
fn wastes_idle_vehicles(day: Day, plan: Plan) -> Bool {
  vehicles = List.filled_by(day.vehicles.size, at => VehicleId(at))
  idle = vehicles.filter(at => plan.routes[at].is_empty())
  vehicles.any(at => {
    jobs = plan.routes[at].filter_map(stop => if stop is :pickup(id) { some(id) } else { none })
    plan.unassigned.any(id => can_do_alone(day, at, id)) and could_each_go(day, jobs, idle)
  })
}

// A few large vehicles and more small ones, with loads for each that are all due at much the same
// time. Some detours are shortcuts.
fn mixed_day(seed: u64) -> Day {
  var rng = random.new(seed), day = random_day(seed, 9, 9)
  for edit vehicle in day.vehicles {
    vehicle.capacity = if rng.chance(0.35) { 12 } else { rng.between(1, 4) }
  }

  for edit each in day.jobs {
    is_large = rng.chance(0.4)
    each.load = if is_large { rng.between(9, 12) } else { rng.between(1, 4) }
    each.pickup = site(rng.below(5), 20, 35, 2)
    each.delivery = site(rng.below(5), 40, if is_large { 70 } else { 55 }, 2)
  }

  day
}

test "no job is left out that a vehicle could do alone, if idle ones could take its jobs" {
  set_time_limit(120s)
  var at_risk = 0
  for seed in 0..600 {
    day = mixed_day(u64(seed))
    for rounds in [0, 5] {
      plan = make_plan(day, rounds, 1)
      expect rules.plan_faults(day, plan) == [] and not wastes_idle_vehicles(day, plan)
    }

    var draft = Draft(day)
    draft.fill(day)
    if wastes_idle_vehicles(day, draft.plan()) { at_risk += 1 }
  }

  expect at_risk >= 50
}
