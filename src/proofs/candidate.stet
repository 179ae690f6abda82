// Why keeping a draft's fixed stops keeps the past, and why a full draft is a full plan.
part of candidate

proof fn route_keeps_its_past(route: [Stop], start: Tour, end: Tour, now: Time) {
  require start.is_at(route, now), end.stops[..end.fixed] == start.stops[..start.fixed]

  day = start.day
  vehicle = start.vehicle
  after = worked(end.stops)
  claim is_begun_in(day, vehicle, route, after, now)
  claim is_begun_in(day, vehicle, after, route, now)

  // The driver isn't free until now, so whatever follows the fixed stops is begun no earlier.
  prove time_after(day, vehicle, start.stops[..start.fixed]) >= now

  // That goes for each later stop too, since time only moves on.
  prove every at in end.fixed..after.size { time_after(day, vehicle, after[..at]) >= now } by {
    time_moves_on(day, vehicle, after, end.fixed, at)
  }
}

// `start` was made from `before`, and was changed into `end`, whose plan is `after`.
proof fn past_is_kept(before: Plan, start: Draft, end: Draft, after: Plan, now: Time) {
  require end.has_basis_of(start)
  require before.routes.size == start.tours.size, after.routes.size == end.tours.size
  require every at, tour in start.tours { tour.is_at(before.routes[at], now) }
  require every at, tour in end.tours { after.routes[at] == worked(tour.stops) }
  claim has_same_past(start.day, before, after, now)

  prove every at, vehicle in start.day.vehicles {
    is_begun_in(start.day, vehicle, before.routes[at], after.routes[at], now)
      and is_begun_in(start.day, vehicle, after.routes[at], before.routes[at], now)
  } by {
    route_keeps_its_past(before.routes[at], start.tours[at], end.tours[at], now)
  }
}

proof fn pasts_carry_over(day: Day, first: Plan, second: Plan, third: Plan, now: Time) {
  require has_same_past(day, first, second, now), has_same_past(day, second, third, now)
  claim has_same_past(day, first, third, now)
}

// The same as `is_full`, in a draft's terms.
spec fn is_full_where_allowed(day: Day, plan: Plan, now: Time, releases: Releases) -> Bool {
  every job in plan.unassigned {
    every at, stops in plan.routes {
      if releases.allows(at, job) {
        day.vehicles.get(at) is some(vehicle) and fits_nowhere(day, vehicle, stops, job, now)
      }
    }
  }
}

proof fn nothing_fits(plan: Plan, draft: Draft, now: Time) {
  require draft.is_full(), plan.unassigned == draft.unassigned, plan.routes.size == draft.tours.size
  require every at, tour in draft.tours { tour.is_at(plan.routes[at], now) }
  claim is_full_where_allowed(draft.day, plan, now, draft.releases)

  prove every job in plan.unassigned {
    every at, tour in draft.tours {
      if draft.releases.allows(at, job) {
        fits_nowhere(draft.day, tour.vehicle, plan.routes[at], job, now)
      }
    }
  } by {
    refusal_is_true(tour, job)
  }
}
