// Replans a day that's under way. A draft always keeps its fixed stops, so the past is safe.
part proofs/replanner

import ./afresh
import ./day { Day, JobId, Plan, Stop, Time, Vehicle, VehicleId }
import ./draft { Draft }
import ./fixed {
  has_same_past, is_begun_in, is_fixed_count, is_valid_once_trimmed, readied, time_moves_on, worked,
}
import ./planner { cannot_take, refusal_is_true }
import ./release { Releases, adds_no_job_to }
import ./relief { is_relieved, uses_relief }
import ./revision { Score, revise, score }
import ./rules
import ./situation { Situation }
import ./timetable { time_after }
import ./tour { Tour }

// The job fits nowhere after the route's fixed stops, with a standby if it would need one.
spec fn fits_nowhere(day: Day, vehicle: Vehicle, route: [Stop], job: JobId, now: Time) -> Bool {
  stops = readied(day, vehicle, route, now)
  any fixed in 0..=stops.size {
    is_fixed_count(day, vehicle, stops, fixed, now) and cannot_take(day, vehicle, stops, job, fixed)
  }
}

// No job is left out that fits into the route of a vehicle that isn't released.
spec fn is_full(day: Day, plan: Plan, now: Time, released: [VehicleId]) -> Bool {
  every job in plan.unassigned {
    every at, stops in plan.routes {
      released.has(at)
        or day.vehicles.get(at) is some(vehicle) and fits_nowhere(day, vehicle, stops, job, now)
    }
  }
}

// Going from one plan to the other keeps the past, gives no job to a released vehicle and takes
// none from its driver.
spec fn follows(day: Day, before: Plan, after: Plan, now: Time, released: [VehicleId]) -> Bool {
  has_same_past(day, before, after, now)
    and adds_no_job_to(released, before, after)
    and every job in after.unassigned { before.unassigned.has(job) }
}

// `before` may have a standby that a cancellation has left with no work after it. That stays fixed
// for as long as it may get some.
pub fn replan(
  day: Day,
  before: Plan,
  now: Time,
  rounds: Size,
  seed: u64,
  released: [VehicleId] = [],
) -> Plan {
  proved require is_valid_once_trimmed(day, before)
  claim terminates
  claim rules.is_valid_plan(day, result)
  claim has_same_past(day, before, result, now)
  claim is_full(day, result, now, released)
  claim adds_no_job_to(released, before, result)
  claim uses_relief(day, before, result, now, released)

  // No job that had a driver loses one.
  claim every job in result.unassigned { before.unassigned.has(job) }

  given = Situation(day, before, now, released)
  var start = given, unrevised = first_try(given)

  // Job by job, the work may find better places than an idle vehicle. But that may also leave some.
  relieved = relief.relieve(day, before, now, released)
  if relieved != before {
    restart = given.with_plan(relieved)
    whole = first_try(restart)
    piecemeal = score_of(given, unrevised)
    if piecemeal.not_handed_over > 0 or score_of(restart, whole) < piecemeal {
      start = restart
      unrevised = whole
    }
  }

  // The rounds may have moved jobs for one that fits anyway, once a trailing standby is left out.
  revised = searched(start, rounds, seed)
  proof following_on(day, before, start.before, unrevised, now, released)
  proof following_on(day, before, start.before, revised, now, released)
  best = if score_of(start, unrevised) < score_of(start, revised) { unrevised } else { revised }
  proof if uses_relief(day, before, start.before, now, released) {
    relief_lasts(day, before, start.before, best, now, released)
  } else {
    all_are_relieved(day, before, best, now, released, given.draft.releases)
  }

  best
}

// The plan would do as the replan's answer.
spec fn is_answer(start: Situation, plan: Plan) -> Bool {
  rules.is_valid_plan(start.day, plan)
    and is_valid_once_trimmed(start.day, plan)
    and follows(start.day, start.before, plan, start.now, start.released)
    and is_full(start.day, plan, start.now, start.released)
    and start.draft.releases.allows_plan(plan)
}

fn score_of(start: Situation, plan: Plan) -> Score {
  proved require is_answer(start, plan)
  claim result.not_handed_over >= 0
  claim if result.not_handed_over == 0 { start.draft.releases.are_handed_over(plan) }

  score(Draft.at(start.day, plan, start.now, start.draft.releases), start.drivers)
}

// Hands over and then adds the jobs that fit the routes as they stand, one at a time.
fn first_try(start: Situation) -> Plan {
  claim is_answer(start, result)

  var draft = start.draft
  _ = draft.hand_over(start.day, start.draft.not_handed_over())
  draft.fill(start.day)
  finished(start, draft)
}

// The same, but it makes room for the jobs that don't fit.
fn searched(start: Situation, rounds: Size, seed: u64) -> Plan {
  claim is_answer(start, result)

  Situation { day, drivers, .. } = start
  var relieved = start.draft
  left = relieved.hand_over(day, start.draft.not_handed_over())
  if not left.is_empty() {
    relieved = revise(day, relieved, drivers, rounds, seed, :hand_over)
  }

  added = afresh.with_jobs_added(day, relieved, rounds, seed)
  var draft = revise(day, added, drivers, rounds, seed)
  draft.undo_needless_reordering(start.draft)
  revised = finished(start, draft)
  if left.is_empty() { return revised }

  // A job that was added after a trailing standby keeps it, and that mustn't block a handover.
  relieved.undo_needless_reordering(start.draft)
  unblocked = finished(start, relieved)
  fewest = score_of(start, revised).not_handed_over
  if score_of(start, unblocked).not_handed_over < fewest { unblocked } else { revised }
}

// The plan to save for a draft that was worked up from the situation's own.
fn finished(start: Situation, end: Draft) -> Plan {
  proved require end.has_basis_of(start.draft)
  proved require every job in end.unassigned { start.before.unassigned.has(job) }
  claim is_answer(start, result)

  plan = end.plan()
  proof past_is_kept(start.before, start.draft, end, plan, start.now)
  fuller = topped_up(start.day, plan, start.now, end.releases)
  proof pasts_carry_over(start.day, start.before, plan, fuller, start.now)
  fuller
}

// Hands over or adds any job that fits the plan as it will be saved. That may have more room than
// its draft had, since a standby that's left out no longer fixes anything.
fn topped_up(day: Day, start: Plan, now: Time, releases: Releases) -> Plan {
  proved require rules.is_valid_plan(day, start), is_valid_once_trimmed(day, start)
  proved require releases.allows_plan(start)
  claim rules.is_valid_plan(day, result) and is_valid_once_trimmed(day, result)
  claim has_same_past(day, start, result, now) and releases.allows_plan(result)
  claim is_full_where_allowed(day, result, now, releases)
  claim every job in result.unassigned { start.unassigned.has(job) }

  var plan = start, waiting = Draft.at(day, start, now, releases).not_handed_over()
  loop {
    decreases waiting.size + plan.unassigned.size

    var draft = Draft.at(day, plan, now, releases)
    spec unfilled = draft
    left = draft.hand_over(day, waiting)
    draft.fill(day)
    if left.size == waiting.size and draft.unassigned.size == plan.unassigned.size {
      proof nothing_fits(plan, draft, now)
      return plan
    }

    fuller = draft.plan()
    proof past_is_kept(plan, unfilled, draft, fuller, now)
    proof pasts_carry_over(day, start, plan, fuller, now)
    plan = fuller
    waiting = left
  }
}
