import ./samples { both, job, site, street, van }

test "the only idle vehicle relieves the driver with more work" {
  small = job(1, site(1), site(2))
  day = street([van(), van(), van()], [small, small, small])
  before = Plan { routes: [both(0), both(1) + both(2), []], unassigned: [] }
  expect relieve(Situation(day, before, 0, [0, 1])).routes == [both(0), [], both(1) + both(2)]
}

test "the nearest idle vehicle takes the work, unless another driver needs it" {
  far = Vehicle { ..van(capacity: 5), start: 4, end: 4 }
  day = street([van(), van(), far, van()], [job(1, site(1), site(1)), job(9, site(1), site(1))])
  before = Plan { routes: [both(0), both(1), [], []], unassigned: [] }
  expect relieve(Situation(day, before, 0, [0])).routes == [[], both(1), [], both(0)]
  expect relieve(Situation(day, before, 0, [0, 1])).routes == [[], [], both(0), both(1)]
}

test "a standby whose work was cancelled stays, unless it's in the way" {
  day = street([van(), van()], [job(1, site(1, closes: 50), site(2))])
  until = each(40, 41)
  before = Plan { routes: [both(0), [Stop.standby(until)]], unassigned: [] }
  expect relieve(Situation(day, before, 0, [0])).routes[1]
    == if until == 40 { [Stop.standby(40)] + both(0) } else { both(0) }
}
