// Replans a day that's under way. A draft always keeps its fixed stops, so the past is safe.
import ./changes
import ./day { Day, Plan, Time }
import ./draft { Draft }
import ./fixed { is_valid_once_trimmed }
import ./revision { revise, score }
import ./rules

// `before` may have a standby that a cancellation has left with no work after it. That stays fixed
// for as long as it may get some.
pub fn replan(day: Day, before: Plan, now: Time, rounds: Size, seed: u64) -> Plan {
  proved require is_valid_once_trimmed(day, before)
  claim rules.is_valid_plan(day, result)

  drivers = changes.drivers(day, before)
  var draft = Draft.at(day, before, now)
  draft.fill(day)
  revised = topped_up(day, revise(day, draft, drivers, rounds, seed), now)

  // The rounds may have moved jobs for one that fits anyway, once an idle standby is left out.
  unrevised = topped_up(day, draft, now)
  if score(unrevised, drivers) < score(revised, drivers) {
    unrevised.plan()
  } else {
    revised.plan()
  }
}

// Adds any job that fits the plan as it will be saved. That may have more room than the draft,
// since a standby that's left out no longer fixes anything.
fn topped_up(day: Day, draft: Draft, now: Time) -> Draft {
  proved require draft.day == day

  var saved = Draft.at(day, draft.plan(), now)
  saved.fill(day)
  saved
}
