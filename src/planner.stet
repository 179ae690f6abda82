// Makes a day's plan. The search proposes it, and the check has the last word.
import ./day { Day, Plan }
import ./draft { Draft }
import ./rules
import ./search

pub fn make_plan(day: Day, rounds: Size, seed: u64) -> Plan {
  claim rules.is_valid_plan(day, result)

  var draft = Draft(day)
  draft.fill(day)
  draft = search.improve(day, draft, rounds, seed)

  // A round only retries a few unassigned jobs, so there may now be room for others.
  draft.fill(day)

  plan = draft.plan()
  if not rules.plan_faults(day, plan).is_empty() { panic("the search's plan breaks a rule") }
  plan
}
