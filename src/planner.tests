import ./day { Stop, Vehicle, delivery_of, pickup_of }
import ./samples { all_insertions, job, random_day, site, street, van }

test "a day may have no jobs, or no vehicles" {
  expect make_plan(street([van()], []), 50, 1) == Plan { routes: [[]], unassigned: [] }
  expect make_plan(street([], [job(1, site(1), site(2))]), 50, 1)
    == Plan { routes: [], unassigned: [0] }
}

test "a job goes to the nearest vehicle that can carry it" {
  near = Vehicle { ..van(capacity: 5), start: 4, end: 4 }
  stops: List<Stop> = [pickup_of(0), delivery_of(0)]
  expect make_plan(street([van(), near], [job(5, site(3), site(4))]), 50, 1).routes == [[], stops]
  expect make_plan(street([van(), near], [job(6, site(3), site(4))]), 50, 1).routes == [stops, []]
}

test "an urgent job is tried again once another has opened a shortcut to it" {
  var day =
    street([van()], [job(1, site(3, closes: 30), site(4, closes: 40)), job(1, site(1), site(2))])
  day.travel[0][3] = 500
  expect make_plan(day, 50, 1).unassigned == []
}

test "a plan keeps the rules, and leaves out no job that fits" (seed: u64, vehicles: u8, jobs: u8) {
  day = random_day(seed, vehicles % 4, jobs % 12)
  plan = make_plan(day, 50, 1)
  expect rules.plan_faults(day, plan) == []
  for job in plan.unassigned {
    for at, stops in plan.routes {
      for longer in all_insertions(stops, job) {
        expect rules.route_faults(day, day.vehicles[at], longer) != []
      }
    }
  }
}
