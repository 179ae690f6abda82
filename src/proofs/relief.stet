// Why relieving a vehicle keeps the rules and the past.
part of relief

// The new route keeps the rules, and has the same past as the old one.
spec fn may_replace(day: Day, vehicle: Vehicle, route: [Stop], other: [Stop], now: Time) -> Bool {
  is_valid_route(day, vehicle, worked(other))
    and is_begun_in(day, vehicle, route, other, now)
    and is_begun_in(day, vehicle, other, route, now)
}

spec fn times_in(stops: [Stop], stop: Stop) -> Int { stops.count(made => made == stop) }

spec fn is_relief(
  day: Day,
  plan: Plan,
  now: Time,
  from: VehicleId,
  to: VehicleId,
  found: Relief,
) -> Bool {
  leaving = day.vehicles.get(from) else return false
  idle = day.vehicles.get(to) else return false
  route = plan.routes.get(from) else return false
  stops = plan.routes.get(to) else return false
  may_replace(day, leaving, route, found.kept, now)
    and may_replace(day, idle, stops, found.taken, now)
    and (every stop in found.kept {
      route.has(stop) and not is_work(day, leaving, route, now, stop)
    })
    and every stop: Stop {
      stop is :standby(_)
        or times_in(found.kept, stop) + times_in(found.taken, stop)
          == times_in(route, stop) + times_in(stops, stop)
    }
}

proof fn sharing_out(day: Day, vehicle: Vehicle, route: [Stop], now: Time) {
  work = route.filter(stop => is_work(day, vehicle, route, now, stop))
  kept = route.filter(stop => not is_work(day, vehicle, route, now, stop))
  claim every stop: Stop {
    times_in(kept, stop) + times_in(work, stop) == times_in(route, stop)
  }
}

proof fn keeping_the_past(day: Day, vehicle: Vehicle, route: [Stop], fixed: Int, now: Time) {
  require is_fixed_count(day, vehicle, route, fixed, now)

  kept = route.filter(stop => not is_work(day, vehicle, route, now, stop))
  claim is_begun_in(day, vehicle, route, kept, now) and is_begun_in(day, vehicle, kept, route, now)

  // The fixed stops are all kept, and the driver isn't free for any other until now.
  prove route[..fixed].filter(stop => not is_work(day, vehicle, route, now, stop)) == route[..fixed]
  prove fixed <= kept.size and kept[..fixed] == route[..fixed]
  prove every at in fixed..kept.size { time_after(day, vehicle, kept[..at]) >= now } by {
    time_moves_on(day, vehicle, kept, fixed, at)
  }
}

proof fn starting_after_now(
  day: Day,
  vehicle: Vehicle,
  route: [Stop],
  standbys: [Stop],
  work: [Stop],
  now: Time,
) {
  require worked(route).size == 0, worked(standbys).size == 0

  ready = readied(day, vehicle, standbys, now)
  claim is_begun_in(day, vehicle, route, ready + work, now)
  claim is_begun_in(day, vehicle, ready + work, route, now)
  claim every stop: Stop {
    stop is :standby(_)
      or times_in(ready + work, stop) == times_in(route, stop) + times_in(work, stop)
  }

  // The standbys last until now, and time only moves on.
  prove every at in ready.size..ready.size + work.size {
    time_after(day, vehicle, (ready + work)[..at]) >= now
  } by {
    time_moves_on(day, vehicle, ready + work, ready.size, at)
  }
}

proof fn staying_valid(
  day: Day,
  before: Plan,
  plan: Plan,
  now: Time,
  from: VehicleId,
  to: VehicleId,
  found: Relief,
) {
  require is_valid_once_trimmed(day, plan), is_relief(day, before, now, from, to, found)
  require from != to, plan.routes[from] == before.routes[from], plan.routes[to] == before.routes[to]

  routes = plan.routes.with_item_at(from, found.kept).with_item_at(to, found.taken)
  claim is_valid_once_trimmed(day, Plan { routes, unassigned: plan.unassigned })
}
