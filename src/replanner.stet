// Replans a day that's under way. A draft always keeps its fixed stops, so the past is safe.
part proofs/replanner

import ./afresh
import ./candidate { Candidate, follows, is_full }
import ./day { Day, Plan, Time, VehicleId }
import ./fixed { has_same_past, is_valid_once_trimmed }
import ./release { Releases, adds_no_job_to }
import ./relief { is_relieved, uses_relief }
import ./revision { revise }
import ./rules
import ./situation { Situation }

// `before` may have a standby that a cancellation has left with no work after it. That stays fixed
// for as long as it may get some.
pub fn replan(
  day: Day,
  before: Plan,
  now: Time,
  rounds: Size,
  seed: u64,
  released: [VehicleId] = [],
) -> Plan {
  proved require is_valid_once_trimmed(day, before)
  claim terminates
  claim rules.is_valid_plan(day, result)
  claim has_same_past(day, before, result, now)
  claim is_full(day, result, now, released)
  claim adds_no_job_to(released, before, result)
  claim uses_relief(day, before, result, now, released)

  // No job that had a driver loses one.
  claim every job in result.unassigned { before.unassigned.has(job) }

  given = Situation(day, before, now, released)
  var start = given, unrevised = first_try(given)

  // Job by job, the work may find better places than an idle vehicle. But that may also leave some.
  relieved = relief.relieve(day, before, now, released)
  if relieved != before {
    restart = given.with_plan(relieved)
    whole = first_try(restart)
    if unrevised.score.not_handed_over > 0 or whole.score < unrevised.score {
      start = restart
      unrevised = whole
    }
  }

  // The rounds may have moved jobs for one that fits anyway, once a trailing standby is left out.
  revised = searched(start, rounds, seed)
  proof following_on(day, before, start.before, unrevised.plan, now, released)
  proof following_on(day, before, start.before, revised.plan, now, released)
  best = if unrevised.score < revised.score { unrevised } else { revised }
  proof if uses_relief(day, before, start.before, now, released) {
    relief_lasts(day, before, start.before, best.plan, now, released)
  } else {
    all_are_relieved(day, before, best.plan, now, released, given.draft.releases)
  }

  best.plan
}

// Hands over and then adds the jobs that fit the routes as they stand, one at a time.
fn first_try(start: Situation) -> Candidate {
  claim result.answers(start)

  var draft = start.draft
  _ = draft.hand_over(start.day, start.draft.not_handed_over())
  draft.fill(start.day)
  Candidate(start, draft)
}

// The same, but it makes room for the jobs that don't fit.
fn searched(start: Situation, rounds: Size, seed: u64) -> Candidate {
  claim result.answers(start)

  Situation { day, drivers, .. } = start
  var relieved = start.draft
  left = relieved.hand_over(day, start.draft.not_handed_over())
  if not left.is_empty() {
    relieved = revise(day, relieved, drivers, rounds, seed, :hand_over)
  }

  added = afresh.with_jobs_added(day, relieved, rounds, seed)
  var draft = revise(day, added, drivers, rounds, seed)
  draft.undo_needless_reordering(start.draft)
  revised = Candidate(start, draft)
  if left.is_empty() { return revised }

  // A job that was added after a trailing standby keeps it, and that mustn't block a handover.
  relieved.undo_needless_reordering(start.draft)
  unblocked = Candidate(start, relieved)
  if unblocked.score.not_handed_over < revised.score.not_handed_over { unblocked } else { revised }
}
