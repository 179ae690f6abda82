import random
import ./changes
import ./day { Job, JobId, Stop, Vehicle, delivery_of, jobs_of, pickup_of }
import ./planner
import ./revision { score }
import ./samples { all_insertions, both, extreme_day, job, random_day, site, street, van }
import ./timetable { Visit, timetable }

// One van has these stops, and the last job is new.
fn route_after(jobs: [Job], stops: [Stop], now: Time) -> List<Stop> {
  before = Plan { routes: [copy stops], unassigned: [jobs.size - 1] }
  replan(street([van()], jobs), before, now, 0, 1).routes[0]
}

test "a new job goes after the stop that the driver has set off for" {
  jobs = [job(1, site(2), site(3)), job(1, site(1), site(1))]
  expect route_after(jobs, both(0), 1) == both(0) + both(1)
}

test "a driver who ran out of stops takes work after a standby until now" {
  jobs = [job(1, site(2), site(3)), job(1, site(1), site(1))]
  expect route_after(jobs, both(0), 30) == both(0) + both(1)
  expect route_after(jobs, both(0), 31) == both(0) + [Stop.standby(31)] + both(1)
  expect route_after(jobs[..1], [], 0) == both(0)
  expect route_after(jobs[..1], [], 1) == [Stop.standby(1)] + both(0)
}

test "a driver who gets no work gets no standby" {
  expect route_after([job(1, site(1, closes: 20), site(1))], [], 11) == []
}

test "a standby whose work was cancelled is kept for new work, or else left out" {
  done = job(1, site(1), site(1))
  stops = both(0) + [Stop.standby(100)]
  expect route_after([done, job(1, site(1, closes: 110), site(1))], stops, 50) == stops + both(1)
  expect route_after([done, job(1, site(1, closes: 59), site(1))], stops, 50) == both(0)
  expect route_after([done, job(1, site(1, closes: 109), site(1))], stops, 50)
    == both(0) + [Stop.standby(50)] + both(1)
}

// The visits that the driver set off for before now, as far as the last pickup or delivery.
fn begun(day: Day, vehicle: Vehicle, stops: [Stop], now: Time) -> List<Visit> {
  var visits = List<Visit>(), sets_off: Int = vehicle.shift.opens
  for visit in timetable(day, vehicle, stops).visits {
    if sets_off < now { visits.push(visit) }
    sets_off = visit.departure
  }

  while visits.last()?.stop is some(:standby(_)) { _ = visits.pop() }
  visits
}

fn is_standby(stop: Stop) -> Bool { stop is :standby(_) }

// A standby and all before it are kept while any of its work is. A new one is until now, and only
// follows stops that the driver had finished by then.
fn expect_fair_standbys(day: Day, vehicle: Vehicle, before: [Stop], after: [Stop], now: Time) {
  for at, stop in before {
    if is_standby(stop) and before[at..].any(later => not is_standby(later) and after.has(later)) {
      expect after.first_items(at + 1) == before[..at + 1]
    }
  }

  for at, stop in after {
    if is_standby(stop) and before.first_items(at + 1) != after[..at + 1] {
      free_at = timetable(day, vehicle, after[..at]).visits.last()?.departure
      expect stop == Stop.standby(now) and (free_at else vehicle.shift.opens) < now
    }
  }
}

// The vehicle's jobs that had no fixed stop, and that its new route would keep the rules without.
fn could_give_up(day: Day, at: VehicleId, before: Plan, after: Plan, now: Time) -> List<JobId> {
  past = fixed.fixed_count(day, day.vehicles[at], before.routes[at], now)
  var jobs = List<JobId>()
  for position, stop in after.routes[at] {
    :pickup(id) = stop else continue
    rest = after.routes[at].filter(other => other.job() != id)
    if position >= past and rules.route_faults(day, day.vehicles[at], rest) == [] { jobs.push(id) }
  }

  jobs
}

fn expect_a_fair_replan(
  day: Day,
  before: Plan,
  after: Plan,
  now: Time,
  released: [VehicleId] = [],
) {
  expect rules.plan_faults(day, after) == []
  expect after.unassigned.is_sorted() and after.unassigned.all(id => before.unassigned.has(id))
  for at, stops in after.routes {
    vehicle = day.vehicles[at]
    expect begun(day, vehicle, stops, now) == begun(day, vehicle, before.routes[at], now)
    expect stops.last() is not some(:standby(_))
    expect_fair_standbys(day, vehicle, before.routes[at], stops, now)

    if released.has(at) {
      expect stops.all(stop => before.routes[at].has(stop))
      continue
    }

    ready = fixed.ready_for_work(day, vehicle, stops, now)
    for id in after.unassigned
        + released.flat_map(other => could_give_up(day, other, before, after, now)) {
      for longer in all_insertions(ready, id, fixed.fixed_count(day, vehicle, ready, now)) {
        expect rules.route_faults(day, vehicle, longer) != []
      }
    }
  }
}

// One replan's time, and the vehicles that it releases.
data Turn { now: Time, released: List<VehicleId> = [] }

// Plans a drawn day without its last jobs. Each turn then adds two of those, and replans.
fn expect_fair_replans(whole_day: Day, turns: [Turn], seed: u64) {
  first_jobs = whole_day.jobs[..whole_day.jobs.size - 2 * turns.size]
  var day = Day { ..whole_day, jobs: copy first_jobs }
  var plan = planner.make_plan(day, 5, 1)
  for turn in turns {
    for _ in 0..2 {
      plan.unassigned.push(day.jobs.size)
      day.jobs.push(whole_day.jobs[day.jobs.size])
    }

    after = replan(day, plan, turn.now, 20, seed, turn.released)
    expect_a_fair_replan(day, plan, after, turn.now, turn.released)
    plan = after
  }
}

test "jobs may keep coming, at any times, and no replan changes the past or drops a job" (
  seed: u64,
  is_extreme: Bool,
  times: [u8; 4],
) {
  day = if is_extreme { extreme_day(seed, 3, 12) } else { random_day(seed, 3, 12) }
  expect_fair_replans(day, times.map(time => Turn { now: Int(time % 80) }), seed)
}

test "no job is moved unless more are served, or if the only new one fits a route as it stands" (
  seed: u64,
  time: u8,
) {
  day = random_day(seed, 3, 7)
  var before = planner.make_plan(Day { ..day, jobs: copy day.jobs[..6] }, 0, 1)
  before.unassigned.push(6)
  now = Int(time % 40)
  after = replan(day, before, now, 50, seed)
  new_drivers = changes.drivers(day, after)
  for id, driver in changes.drivers(day, before) {
    if driver is not none and new_drivers[id] != driver {
      expect after.unassigned.size < replan(day, before, now, 0, seed).unassigned.size
    }
  }
}

test "one driver's shorter route doesn't bring a new order for another, who'd gain nothing" {
  tied = job(1, site(1), site(2))
  jobs = [
    job(1, site(3), site(4)),
    job(1, site(1), site(1)),
    job(1, site(3), site(4)),
    tied,
    tied,
    tied,
  ]
  day = street([van(), van()], jobs)
  together = [
    pickup_of(3),
    pickup_of(4),
    pickup_of(5),
    delivery_of(3),
    delivery_of(4),
    delivery_of(5),
  ]
  before = Plan { routes: [both(0) + both(1) + both(2), copy together[..]], unassigned: [] }
  after = replan(day, before, 0, 100, u64(each(1..=5)))
  expect timetable(day, van(), after.routes[0]).driving == 80
  expect after.routes[1] == before.routes[1]
}

test "a new job goes to a driver who isn't released, or else stays unassigned" {
  day = street([van(), Vehicle { ..van(), start: 4, end: 4 }], [job(1, site(1), site(1))])
  before = Plan { routes: [[], []], unassigned: [0] }
  rounds = each(0, 100)
  expect replan(day, before, 0, rounds, 1).routes == [both(0), []]
  expect replan(day, before, 0, rounds, 1, [0]).routes == [[], both(0)]
  expect replan(day, before, 0, rounds, 1, [0, 1]) == before
}

test "a released driver delivers a load that's aboard, or that they've set off to collect" {
  day = street([van(), van()], [job(1, site(1), site(4)), job(1, site(2), site(3))])
  before = Plan { routes: [[pickup_of(0)] + both(1) + [delivery_of(0)], []], unassigned: [] }
  expect replan(day, before, 5, each(0, 100), 1, [0]).routes
    == [both(0), [Stop.standby(5)] + both(1)]
}

test "one released driver doesn't take another's work" {
  day = street([van(), Vehicle { ..van(), start: 4, end: 4 }], [job(1, site(4), site(4))])
  before = Plan { routes: [both(0), []], unassigned: [] }
  expect replan(day, before, 0, each(0, 100), 1, [0, 1]) == before
}

test "a released driver keeps a job whose shortcut gets a load that's aboard there in time" {
  var day = street([van(), van()], [job(1, site(1), site(4, closes: 40)), job(1, site(2), site(3))])
  day.travel[1][4] = 500
  before = Plan { routes: [[pickup_of(0)] + both(1) + [delivery_of(0)], []], unassigned: [] }
  expect replan(day, before, 5, each(0, 100), 1, [0]) == before
}

test "a released driver keeps the stops that a standby fixed, though the standby goes" {
  day = street([van(), van()], [job(1, site(1), site(2)), job(1, site(1), site(2))])
  before = Plan { routes: [both(0) + [Stop.standby(100)] + both(1), []], unassigned: [] }
  expect replan(day, before, 0, each(0, 100), 1, [0]).routes == [both(0), both(1)]
}

test "a trailing standby is left out for a handover, though a new job could have gone after it" {
  day = street(
    [van(), van()],
    [job(1, site(1, closes: 50), site(2)), job(1, site(3, 200), site(3))],
  )
  before = Plan { routes: [both(0), [Stop.standby(100)]], unassigned: [1] }
  expect replan(day, before, 0, each(0, 100), 1, [0]).routes == [[], both(0) + both(1)]
}

test "whoever is released, and when, they get no new job and keep none that fits elsewhere" (
  seed: u64,
  is_extreme: Bool,
  drawn: [(u8, [Bool; 4]); 3],
) {
  day = if is_extreme { extreme_day(seed, 4, 14) } else { random_day(seed, 4, 14) }
  turns = drawn.map(((time, is_released)) => {
    Turn { now: Int(time % 50), released: day.vehicle_ids().filter(at => is_released[at]) }
  })

  expect_fair_replans(day, turns, seed)
}

// The stops of the vehicle's jobs that have no fixed stop.
fn work_of(day: Day, plan: Plan, at: VehicleId, now: Time) -> List<Stop> {
  route = plan.routes[at]
  open = route[fixed.fixed_count(day, day.vehicles[at], route, now)..]
  open.filter(stop => stop.job() is some(id) and open.has(pickup_of(id)))
}

// Tries every way to give each released vehicle's work, as it stands, to a different idle one.
fn most_relieved(day: Day, plan: Plan, now: Time, released: [VehicleId], idle: [VehicleId]) -> Int {
  from = released.first() else return 0
  work = work_of(day, plan, from, now)
  rest = plan.routes[from].filter(stop => not work.has(stop))
  var most = most_relieved(day, plan, now, released[1..], idle)
  if rules.route_faults(day, day.vehicles[from], fixed.without_trailing_standbys(rest)) != [] {
    return most
  }

  for to in idle {
    stops = fixed.ready_for_work(day, day.vehicles[to], [], now) + work
    if rules.route_faults(day, day.vehicles[to], stops) != [] { continue }
    others = idle.filter(other => other != to)
    most = max(most, 1 + most_relieved(day, plan, now, released[1..], others))
  }

  most
}

test "as many released drivers hand over all their work as idle vehicles could take whole" {
  set_time_limit(120s)
  var with_one = 0, with_two = 0
  for seed in 0..400 {
    var rng = random.new(u64(seed)), day = random_day(u64(seed), 3, 16)
    var before = planner.make_plan(day, 30, 1)

    // Each idle vehicle is much like a busy one, and may have a standby whose work was cancelled.
    idle = List.filled_by(rng.between(1, 3), at => VehicleId(3 + at))
    for _ in idle {
      like = day.vehicles[rng.below(3)]
      day.vehicles.push(Vehicle { ..like, capacity: like.capacity + rng.below(3) })
      before.routes.push(if rng.chance(0.3) { [Stop.standby(rng.below(60))] } else { [] })
    }

    now = rng.below(25)
    released = List
      .filled_by(3, at => VehicleId(at))
      .filter(at => rng.chance(0.6) and work_of(day, before, at, now) != [])
    after = replan(day, before, now, seed % 2 * 30, 1, released)
    expect_a_fair_replan(day, before, after, now, released)

    most = most_relieved(day, before, now, released, idle)
    expect most <= released.count(at => {
      not work_of(day, before, at, now).any(stop => after.routes[at].has(stop))
    })

    if most == released.size and after.unassigned.size == before.unassigned.size {
      drivers = changes.drivers(day, after)
      for id, driver in changes.drivers(day, before) {
        if driver is some(at) and not released.has(at) { expect drivers[id] == at }
      }
    }

    if most == 1 { with_one += 1 }
    if most >= 2 { with_two += 1 }
  }

  expect with_one >= 100 and with_two >= 20
}

test "work that fits another route leaves an idle vehicle free for a new job" {
  small = job(1, site(1), site(2))
  large = job(20, site(4, 40, 40), site(0, 80, 80))
  timed = job(1, site(1, 10, 10, handling: 30), site(2))
  day = street([van(), van(), van(capacity: 20)], [timed, small, large])
  before = Plan { routes: [both(0), both(1), []], unassigned: [2] }
  after = replan(day, before, 0, each(0, 100), 1, [0])
  expect after.routes[0] == [] and after.routes[2] == both(2)
}

// Three vans, with a little more work than they can do. Each job could be done alone.
fn busy_day(seed: u64) -> Day {
  var rng = random.new(seed), day = street(List.filled(3, van(closes: 400)), [])
  for _ in 0..60 {
    opens = rng.between(10, 280)
    pickup = site(rng.below(5), opens, opens + 50, 2)
    day.jobs.push(job(rng.between(2, 8), pickup, site(rng.below(5), opens, opens + 300, 2)))
  }

  day
}

test "a replan is no worse than planning just the idle vans and the jobs with no driver" {
  set_time_limit(120s)
  for seed in 0..18 {
    day = busy_day(u64(seed))
    idle_count = 1 + seed % 2
    var before = planner.make_plan(day, 300, 2)
    for at in 0..idle_count {
      before.unassigned.append(jobs_of(before.routes[at]))
      before.routes[at].clear()
    }

    now = seed % 3 * 4
    drivers = changes.drivers(day, before)
    idle = List.filled(idle_count, van(opens: now, closes: 400))
    alone =
      planner.make_plan(street(idle, before.unassigned.sorted().map(id => day.jobs[id])), 300, 1)
    after = replan(day, before, now, 300, 1)
    expect_a_fair_replan(day, before, after, now)

    found = score(Draft.at(day, after, now), drivers)
    expect (found.unassigned, found.moved) <= (alone.unassigned.size, 0)
  }
}
