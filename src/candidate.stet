// A finished plan that a replan could answer with, and the score to compare it with others by.
part proofs/candidate

import ./day { Day, JobId, Plan, Stop, Time, Vehicle, VehicleId }
import ./draft { Draft }
import ./fixed {
  has_same_past, is_begun_in, is_fixed_count, is_valid_once_trimmed, readied, time_moves_on, worked,
}
import ./planner { cannot_take, refusal_is_true }
import ./release { Releases, adds_no_job_to }
import ./revision { Score, score }
import ./rules
import ./situation { Situation }
import ./timetable { time_after }
import ./tour { Tour }

pub data Candidate { plan: Plan, score: Score }

// The job fits nowhere after the route's fixed stops, with a standby if it would need one.
spec fn fits_nowhere(day: Day, vehicle: Vehicle, route: [Stop], job: JobId, now: Time) -> Bool {
  stops = readied(day, vehicle, route, now)
  any fixed in 0..=stops.size {
    is_fixed_count(day, vehicle, stops, fixed, now) and cannot_take(day, vehicle, stops, job, fixed)
  }
}

// No job is left out that fits into the route of a vehicle that isn't released.
pub spec fn is_full(day: Day, plan: Plan, now: Time, released: [VehicleId]) -> Bool {
  every job in plan.unassigned {
    every at, stops in plan.routes {
      released.has(at)
        or day.vehicles.get(at) is some(vehicle) and fits_nowhere(day, vehicle, stops, job, now)
    }
  }
}

// Going from one plan to the other keeps the past, gives no job to a released vehicle and takes
// none from its driver.
pub spec fn follows(day: Day, before: Plan, after: Plan, now: Time, released: [VehicleId]) -> Bool {
  has_same_past(day, before, after, now)
    and adds_no_job_to(released, before, after)
    and every job in after.unassigned { before.unassigned.has(job) }
}

// The plan keeps every rule as a replan of `start`, and its score shows if any work wasn't handed
// over.
pub spec fn Candidate.answers(self, start: Situation) -> Bool {
  rules.is_valid_plan(start.day, @plan)
    and is_valid_once_trimmed(start.day, @plan)
    and follows(start.day, start.before, @plan, start.now, start.released)
    and is_full(start.day, @plan, start.now, start.released)
    and start.draft.releases.allows_plan(@plan)
    and @score.not_handed_over >= 0
    and (@score.not_handed_over > 0 or start.draft.releases.are_handed_over(@plan))
}

// Finishes a draft that was worked up from the situation's own.
pub fn Candidate.new(start: Situation, draft: Draft) -> Candidate {
  proved require start.has_led_to(draft)
  claim result.answers(start)

  Situation { day, before, now, .. } = start
  drafted = draft.plan()
  proof past_is_kept(before, start.draft, draft, drafted, now)
  plan = topped_up(day, drafted, now, draft.releases)
  proof pasts_carry_over(day, before, drafted, plan, now)
  Candidate { plan, score: score_of(start, plan) }
}

fn score_of(start: Situation, plan: Plan) -> Score {
  proved require is_valid_once_trimmed(start.day, plan), start.draft.releases.allows_plan(plan)
  claim result.not_handed_over >= 0
  claim if result.not_handed_over == 0 { start.draft.releases.are_handed_over(plan) }

  score(Draft.at(start.day, plan, start.now, start.draft.releases), start.drivers)
}

// Hands over or adds any job that fits the plan as it will be saved. That may have more room than
// its draft had, since a standby that's left out no longer fixes anything.
fn topped_up(day: Day, start: Plan, now: Time, releases: Releases) -> Plan {
  proved require rules.is_valid_plan(day, start), is_valid_once_trimmed(day, start)
  proved require releases.allows_plan(start)
  claim rules.is_valid_plan(day, result) and is_valid_once_trimmed(day, result)
  claim has_same_past(day, start, result, now) and releases.allows_plan(result)
  claim is_full_where_allowed(day, result, now, releases)
  claim every job in result.unassigned { start.unassigned.has(job) }

  var plan = start, waiting = Draft.at(day, start, now, releases).not_handed_over()
  loop {
    decreases waiting.size + plan.unassigned.size

    var draft = Draft.at(day, plan, now, releases)
    spec unfilled = draft
    left = draft.hand_over(day, waiting)
    draft.fill(day)
    if left.size == waiting.size and draft.unassigned.size == plan.unassigned.size {
      proof nothing_fits(plan, draft, now)
      return plan
    }

    fuller = draft.plan()
    proof past_is_kept(plan, unfilled, draft, fuller, now)
    proof pasts_carry_over(day, start, plan, fuller, now)
    plan = fuller
    waiting = left
  }
}
