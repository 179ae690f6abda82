// Replans a day that's under way. A draft always keeps its fixed stops, so the past is safe.
//
// 1. `choose_start` decides whether idle vehicles take over released ones' work whole.
// 2. `search` hands over the rest of that work, and then adds the unassigned jobs. It makes room
//    for any that don't fit.
// 3. `replan` answers with the search's plan, unless the quick one from step 1 has a better Score.
part proofs/replanner

import ./afresh
import ./candidate { Candidate, follows, is_full }
import ./day { Day, Plan, Time, VehicleId }
import ./draft { Draft }
import ./fixed { has_same_past, is_valid_once_trimmed }
import ./release { adds_no_job_to }
import ./relief { is_relieved, uses_relief }
import ./revision { revise }
import ./rules
import ./situation { Situation }

// `before` may have a standby that a cancellation has left with no work after it. That stays fixed
// for as long as it may get some.
pub fn replan(
  day: Day,
  before: Plan,
  now: Time,
  rounds: Size,
  seed: u64,
  released: [VehicleId] = [],
) -> Plan {
  proved require is_valid_once_trimmed(day, before)
  claim terminates
  claim rules.is_valid_plan(day, result)
  claim has_same_past(day, before, result, now)
  claim is_full(day, result, now, released)
  claim adds_no_job_to(released, before, result)
  claim uses_relief(day, before, result, now, released)

  // No job that had a driver loses one.
  claim every job in result.unassigned { before.unassigned.has(job) }

  given = Situation(day, before, now, released)
  (start, quick) = choose_start(given)
  searched = search(start, rounds, seed)

  // The search may have moved jobs for one that fits anyway, once a trailing standby is left out.
  best = if quick.score < searched.score { quick } else { searched }
  proof keeping_every_promise(given, start, quick, best)
  best.plan
}

// Returns the situation to search from, and its quick plan.
fn choose_start(given: Situation) -> (Situation, Candidate) {
  claim is_fair_start(given, result.0, result.1)

  piecemeal = quick_plan(given)
  relieved_plan = relief.relieve(given)
  if relieved_plan == given.before { return (given, piecemeal) }

  // Handed over job by job, the work may find better places than an idle vehicle. That start wins
  // only if it leaves no work behind.
  relieved = given.with_plan(relieved_plan)
  whole = quick_plan(relieved)
  if piecemeal.score.not_handed_over == 0 and piecemeal.score <= whole.score {
    (given, piecemeal)
  } else {
    (relieved, whole)
  }
}

// Hands over and then adds the jobs that fit the routes as they stand, with no search.
fn quick_plan(start: Situation) -> Candidate {
  claim result.answers(start)

  var draft = hand_over_what_fits(start)
  draft.fill(start.day)
  Candidate(start, draft)
}

fn hand_over_what_fits(start: Situation) -> Draft {
  claim result.has_basis_of(start.draft) and result.unassigned == start.before.unassigned

  var draft = start.draft
  _ = draft.hand_over(start.day, start.draft.not_handed_over())
  draft
}

fn search(start: Situation, rounds: Size, seed: u64) -> Candidate {
  claim result.answers(start)

  draft = hand_over_what_fits(start)
  if draft.not_handed_over().is_empty() { return add_jobs(start, draft, rounds, seed) }

  handed_over = revise(start.day, draft, start.drivers, rounds, seed, :hand_over)
  with_jobs = add_jobs(start, handed_over, rounds, seed)

  // A job that's added after a trailing standby keeps it in the plan, where it may block a
  // handover. Handing over comes first, so the draft from before any were added wins if it hands
  // over more.
  handover_first = finish(start, handed_over)
  if handover_first.score.not_handed_over < with_jobs.score.not_handed_over {
    handover_first
  } else {
    with_jobs
  }
}

// Adds the unassigned jobs, and searches for room for those that don't fit.
fn add_jobs(start: Situation, draft: Draft, rounds: Size, seed: u64) -> Candidate {
  proved require start.has_led_to(draft)
  claim result.answers(start)

  added = afresh.with_jobs_added(start.day, draft, rounds, seed)
  finish(start, revise(start.day, added, start.drivers, rounds, seed))
}

// For a draft that has been through the rounds, which may have reordered a route for no gain.
fn finish(start: Situation, take draft: Draft) -> Candidate {
  proved require start.has_led_to(draft)
  claim result.answers(start)

  draft.undo_needless_reordering(start.draft)
  Candidate(start, draft)
}
