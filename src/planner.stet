// Makes a day's plan. The search proposes it, and the check has the last word.
import ./day { Day, Plan }
import ./draft { Draft }
import ./rules

pub fn make_plan(day: Day) -> Plan {
  claim rules.is_valid_plan(day, result)

  var draft = Draft(day)
  draft.fill(day)

  plan = draft.plan()
  if not rules.plan_faults(day, plan).is_empty() { panic("the search's plan breaks a rule") }
  plan
}
