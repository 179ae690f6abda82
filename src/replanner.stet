// Replans a day that's under way. A draft always keeps its fixed stops, so the past is safe.
import ./day { Day, Plan, Time }
import ./draft { Draft }
import ./fixed { is_valid_once_trimmed }
import ./rules

// `before` may have a standby that a cancellation has left with no work after it. That stays fixed
// for as long as it may get some.
pub fn replan(day: Day, before: Plan, now: Time) -> Plan {
  proved require is_valid_once_trimmed(day, before)
  claim rules.is_valid_plan(day, result)

  var draft = Draft.at(day, before, now)
  draft.fill(day)
  topped_up(day, draft, now)
}

// Adds any job that fits the plan as it will be saved. That may have more room than the draft,
// since a standby that's left out no longer fixes anything.
fn topped_up(day: Day, draft: Draft, now: Time) -> Plan {
  proved require draft.day == day

  var saved = Draft.at(day, draft.plan(), now)
  saved.fill(day)
  saved.plan()
}
