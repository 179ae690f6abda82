// Replans a day that's under way. A draft always keeps its fixed stops, so the past is safe.
part proofs/replanner

import ./changes
import ./day { Day, JobId, Plan, Stop, Time, Vehicle, VehicleId }
import ./draft { Draft }
import ./fixed { is_fixed_count, is_valid_once_trimmed, readied, time_moves_on, worked }
import ./planner { cannot_take, refusal_is_true }
import ./release { Releases }
import ./revision { revise, score }
import ./rules
import ./timetable { time_after }
import ./tour { Tour }

// If the driver sets off for a pickup or a delivery before now, the other route has that stop too,
// after just the same stops, and so at the same times.
spec fn is_begun_in(day: Day, vehicle: Vehicle, stops: [Stop], other: [Stop], now: Time) -> Bool {
  every at in 0..stops.size {
    if stops[at] is not :standby(_) and time_after(day, vehicle, stops[..at]) < now {
      at < other.size and other[..at + 1] == stops[..at + 1]
    }
  }
}

// Nothing that was begun before now is changed, and nothing else is begun before now.
spec fn has_same_past(day: Day, before: Plan, after: Plan, now: Time) -> Bool {
  before.routes.size == day.vehicles.size
    and after.routes.size == day.vehicles.size
    and every at, vehicle in day.vehicles {
      is_begun_in(day, vehicle, before.routes[at], after.routes[at], now)
        and is_begun_in(day, vehicle, after.routes[at], before.routes[at], now)
    }
}

// The job fits nowhere after the route's fixed stops, with a standby if it would need one.
spec fn fits_nowhere(day: Day, vehicle: Vehicle, route: [Stop], job: JobId, now: Time) -> Bool {
  stops = readied(day, vehicle, route, now)
  any fixed in 0..=stops.size {
    is_fixed_count(day, vehicle, stops, fixed, now) and cannot_take(day, vehicle, stops, job, fixed)
  }
}

// No job is left out that fits into the route of a vehicle that isn't released.
spec fn is_full(day: Day, plan: Plan, now: Time, released: [VehicleId]) -> Bool {
  every job in plan.unassigned {
    every at, stops in plan.routes {
      released.has(at)
        or day.vehicles.get(at) is some(vehicle) and fits_nowhere(day, vehicle, stops, job, now)
    }
  }
}

// `before` may have a standby that a cancellation has left with no work after it. That stays fixed
// for as long as it may get some.
pub fn replan(
  day: Day,
  before: Plan,
  now: Time,
  rounds: Size,
  seed: u64,
  released: [VehicleId] = [],
) -> Plan {
  proved require is_valid_once_trimmed(day, before)
  claim terminates
  claim rules.is_valid_plan(day, result)
  claim has_same_past(day, before, result, now)
  claim is_full(day, result, now, released)

  // No job that had a driver loses one.
  claim every job in result.unassigned { before.unassigned.has(job) }

  drivers = changes.drivers(day, before)
  releases = Releases(day, before, now, released)
  start = Draft.at(day, before, now, releases)
  var draft = start
  left = draft.hand_over(day, start.not_handed_over())
  if not left.is_empty() {
    draft = revise(day, draft, drivers, rounds, seed, :hand_over)
    draft.undo_needless_reordering(start)
  }

  draft.fill(day)
  var improved = revise(day, draft, drivers, rounds, seed)
  improved.undo_needless_reordering(start)
  prove every job in improved.unassigned { before.unassigned.has(job) } by {
    was_unassigned(day, before, job)
  }

  (filled_plan, improved_plan) = (draft.plan(), improved.plan())
  proof past_is_kept(before, start, draft, filled_plan, now)
  proof past_is_kept(before, start, improved, improved_plan, now)
  unrevised = topped_up(day, filled_plan, now, releases)
  revised = topped_up(day, improved_plan, now, releases)

  // Each plan has the same past as the one that it came from.
  proof pasts_carry_over(day, before, filled_plan, unrevised, now)
  proof pasts_carry_over(day, before, improved_plan, revised, now)

  // The rounds may have moved jobs for one that fits anyway, once an idle standby is left out.
  if score(Draft.at(day, unrevised, now, releases), drivers)
      < score(Draft.at(day, revised, now, releases), drivers) {
    unrevised
  } else {
    revised
  }
}

// Hands over or adds any job that fits the plan as it will be saved. That may have more room than
// its draft had, since a standby that's left out no longer fixes anything.
fn topped_up(day: Day, start: Plan, now: Time, releases: Releases) -> Plan {
  proved require rules.is_valid_plan(day, start), is_valid_once_trimmed(day, start)
  claim rules.is_valid_plan(day, result) and is_valid_once_trimmed(day, result)
  claim has_same_past(day, start, result, now) and is_full(day, result, now, releases.vehicles())
  claim every job in result.unassigned { start.unassigned.has(job) }

  var plan = start, waiting = Draft.at(day, start, now, releases).not_handed_over()
  loop {
    decreases waiting.size + plan.unassigned.size

    var draft = Draft.at(day, plan, now, releases)
    spec unfilled = draft
    left = draft.hand_over(day, waiting)
    draft.fill(day)
    if left.size == waiting.size and draft.unassigned.size == plan.unassigned.size {
      proof nothing_fits(plan, draft, now)
      return plan
    }

    fuller = draft.plan()
    proof past_is_kept(plan, unfilled, draft, fuller, now)
    proof pasts_carry_over(day, start, plan, fuller, now)
    plan = fuller
    waiting = left
  }
}
