import ./changes
import ./day { Plan, Stop, Time, delivery_of, pickup_of }
import ./fixed { fixed_count, ready_for_work, without_trailing_standbys }
import ./planner
import ./replanner
import ./rules
import ./samples { all_insertions, both, job, random_day, site, street, van }
import ./timetable { timetable }

fn revised(day: Day, before: Plan, now: Time, rounds: Size) -> Draft {
  var draft = Draft.at(day, before, now)
  draft.fill(day)
  revise(day, draft, changes.drivers(day, before), rounds, 1)
}

test "loads that are aboard are delivered in another order, to make time for a new job" {
  near = job(1, site(1), site(0))
  far = job(1, site(1, handling: 1), site(3, 51, 51))
  day = street([van()], [near, far, job(1, site(4, closes: 41), site(4, closes: 41))])
  pickups: List<Stop> = [pickup_of(0), pickup_of(1)]
  before = Plan { routes: [pickups + [delivery_of(0), delivery_of(1)]], unassigned: [2] }
  expect revised(day, before, 11, 0).unassigned == [2]
  expect revised(day, before, 11, 100).plan().routes
    == [pickups + [pickup_of(2), delivery_of(2), delivery_of(1), delivery_of(0)]]
}

// The slow model below tries every way to finish the day, and works out its own scores.
data Model { day: Day, drivers: List<VehicleId?>, fixed: List<Size>, released: List<VehicleId> }

fn Model.score(self, routes: [List<Stop>]) -> Score? {
  var total = Score { not_handed_over: 0, unassigned: @day.jobs.size, moved: 0, driving: 0 }
  for at, route in routes {
    stops = without_trailing_standbys(route)
    if rules.route_faults(@day, @day.vehicles[at], stops) != [] { return none }
    total.driving += timetable(@day, @day.vehicles[at], stops).driving
    for position, stop in stops {
      if @released.has(at) and position >= @fixed[at] and stop is :pickup(_) {
        total.not_handed_over += 1
      }

      :delivery(id) = stop else continue
      total.unassigned -= 1
      if @drivers[id] == at { continue }
      if @released.has(at) { return none }
      if @drivers[id] is some(driver) and not @released.has(driver) { total.moved += 1 }
    }
  }

  total
}

// Every way to add what's left of the job to one vehicle's stops.
fn Model.ways_to_add(self, routes: [List<Stop>], at: Size, id: JobId) -> List<List<Stop>> {
  stops = routes[at]
  if not routes.any(route => route.has(pickup_of(id))) {
    return all_insertions(stops, id, @fixed[at])
  }

  if not stops.has(pickup_of(id)) { return [] }
  if stops.has(delivery_of(id)) { return [stops] }
  List.filled_by(stops.size + 1 - @fixed[at], offset => {
    var longer = stops
    longer.insert(@fixed[at] + offset, delivery_of(id))
    longer
  })
}

fn Model.best(self, routes: [List<Stop>], id: JobId) -> Score? {
  if id == @day.jobs.size { return @score(routes) }

  var scores = List<Score>()
  if @drivers[id] is none and @best(routes, id + 1) is some(found) { scores.push(found) }
  for at in 0..routes.size {
    for longer in @ways_to_add(routes, at, id) {
      var changed = copy routes
      changed[at] = longer
      if @best(changed, id + 1) is some(found) { scores.push(found) }
    }
  }

  scores.min()
}

// Also returns the fixed stops, which every replan starts from.
fn model_of(
  day: Day,
  before: Plan,
  now: Time,
  released: List<VehicleId>,
) -> (Model, List<List<Stop>>) {
  var pasts = List<List<Stop>>()
  for at, stops in before.routes {
    ready = ready_for_work(day, day.vehicles[at], stops, now)
    pasts.push(copy ready[..fixed_count(day, day.vehicles[at], ready, now)])
  }

  drivers = changes.drivers(day, before)
  (Model { day, drivers, fixed: pasts.map(past => past.size), released }, pasts)
}

fn best_possible_score(day: Day, before: Plan, now: Time) -> Score? {
  (model, pasts) = model_of(day, before, now, [])
  model.best(pasts, 0)
}

test "on small days with no shortcuts, the rounds find the best replan that there is" {
  var improved = 0, with_moves = 0
  for seed in 0..300 {
    day = Day { ..random_day(u64(seed), 2, 4), travel: street([], []).travel }
    var before = planner.make_plan(Day { ..day, jobs: copy day.jobs[..3] }, 0, 1)
    before.unassigned.push(3)
    now = seed % 5 * 10
    drivers = changes.drivers(day, before)
    found = score(revised(day, before, now, 300), drivers)
    expect best_possible_score(day, before, now) == found
    if found < score(revised(day, before, now, 0), drivers) { improved += 1 }
    if found.moved > 0 { with_moves += 1 }
  }

  expect improved >= 5 and with_moves >= 3
}

test "on small days with no shortcuts, a release gets the best replan that there is" {
  set_time_limit(120s)
  var with_work_left = 0, with_moves = 0
  for seed in 0..600 {
    day = Day { ..random_day(u64(seed), 3, 4), travel: street([], []).travel }
    var before = planner.make_plan(Day { ..day, jobs: copy day.jobs[..3] }, 0, 1)
    before.unassigned.push(3)
    now = seed % 3 * 10
    busy = before.routes.find_where(stops => not stops.is_empty()) else continue
    (model, pasts) = model_of(day, before, now, [busy])
    after = replanner.replan(day, before, now, 300, 1, [busy])
    found = model.score(after.routes) else panic("the replan breaks a rule")
    expect model.best(pasts, 0) == found
    if found.not_handed_over > 0 { with_work_left += 1 }
    if found.moved > 0 { with_moves += 1 }
  }

  expect with_work_left >= 5 and with_moves >= 3
}

test "a load that's aboard is delivered later, if that saves driving" {
  jobs = [job(1, site(0), site(1)), job(1, site(0), site(4)), job(1, site(0, handling: 1), site(4))]
  pickups: List<Stop> = [pickup_of(0), pickup_of(1), pickup_of(2)]
  before = Plan {
    routes: [pickups + [delivery_of(1), delivery_of(0), delivery_of(2)]],
    unassigned: [],
  }

  expect revised(street([van()], jobs), before, 1, 0).driving() == 140
  expect revised(street([van()], jobs), before, 1, 100).driving() == 80
}

test "a moved job goes back to its own driver, once another has made room for it" {
  timed = job(10, site(1, 10, 10), site(2, 20, 20))
  day = street([van(), van(), van()], [timed, timed])
  shifted = Draft.at(day, Plan { routes: [both(0), both(1), []], unassigned: [] }, 0)
  expect revise(day, shifted, [1, 2], 0, 1).plan().routes == [[], both(0), both(1)]
}
