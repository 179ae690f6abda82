// Makes a day's plan. A draft always keeps the rules, so the search is free to try anything.
import ./day { Day, Plan }
import ./draft { Draft }
import ./rules
import ./search

pub fn make_plan(day: Day, rounds: Size, seed: u64) -> Plan {
  claim rules.is_valid_plan(day, result)

  var draft = Draft(day)
  draft.fill(day)
  draft = search.improve(day, draft, rounds, seed)

  // A round only retries a few unassigned jobs, so there may now be room for others.
  draft.fill(day)
  draft.plan()
}
