import ./samples { both, job, site, street, van }

fn faults_on_first_van(day: Day, stops: [Stop]) -> List<RouteFault> {
  route_faults(day, day.vehicles[0], stops)
}

test "a window, a shift and a capacity can each be used to the full" {
  day = street([van(capacity: 4, closes: 49)], [job(4, site(1, 10, 10), site(2, 0, 20, 9))])
  expect faults_on_first_van(day, both(0)) == []
}

test "a wait at one stop can make the next one late" {
  day = street([van()], [job(4, site(1, opens: 50), site(2, closes: 59))])
  expect faults_on_first_van(day, both(0)) is [:late(Visit { arrival: 60, .. })]
}

test "the drive home is part of the shift" {
  day = street([van(closes: 39)], [job(4, site(1), site(2))])
  expect faults_on_first_van(day, both(0)) == [:past_shift(40)]
}

test "two loads that fit one after the other may not fit together" {
  day = street([van(capacity: 10)], [job(6, site(1), site(2)), job(5, site(1), site(2))])
  expect faults_on_first_van(day, both(0) + both(1)) == []
  expect faults_on_first_van(day, [pickup_of(0), pickup_of(1), delivery_of(0), delivery_of(1)])
    is [:overloaded(Visit { load: 11, .. })]
}

test "a delivery can't come before its pickup" {
  day = street([van()], [job(1, site(1), site(2))])
  expect faults_on_first_van(day, [delivery_of(0), pickup_of(0)])
    == [:unpaired(delivery_of(0)), :unpaired(pickup_of(0))]
}

test "a delivery of what was never collected hides no overload" {
  heavy = job(6, site(1), site(2))
  day = street([van(capacity: 10)], [heavy, heavy, heavy])
  stops = [delivery_of(2), pickup_of(0), pickup_of(1), delivery_of(0), delivery_of(1)]
  expect faults_on_first_van(day, stops) is [:unpaired(_), :overloaded(Visit { load: 12, .. })]
}

test "a pickup that's listed twice makes up no overload" {
  heavy = job(6, site(1), site(2))
  day = street([van(capacity: 10)], [heavy, heavy])
  stops = [pickup_of(0), pickup_of(0), delivery_of(0), pickup_of(1), delivery_of(1)]
  expect plan_faults(day, Plan { routes: [copy stops[..]], unassigned: [] })
    == [:miscounted(0, Mentions { pickups: 2, deliveries: 1, unassigned: 0 })]
}

test "a standby can make a later stop late, but has no fault of its own" {
  day = street([van(capacity: 3)], [job(4, site(1), site(2, closes: 60))])
  expect faults_on_first_van(day, [pickup_of(0), :standby(0), :standby(41), delivery_of(0)])
    is [:overloaded(Visit { stop: :pickup(0), .. }), :late(Visit { arrival: 61, .. })]
}

fn faults_on_two_vans(first: [Stop], second: [Stop], unassigned: [JobId]) -> List<Fault> {
  day = street([van(), van()], [job(1, site(1), site(2))])
  plan_faults(day, Plan { routes: [copy first, copy second], unassigned: copy unassigned })
}

test "a job can't change vehicles" {
  expect faults_on_two_vans([pickup_of(0)], [delivery_of(0)], [])
    == [:on_route(0, :unpaired(pickup_of(0))), :on_route(1, :unpaired(delivery_of(0)))]
}

test "a job is planned once or listed once" {
  expect faults_on_two_vans([], both(0), []) == []
  expect faults_on_two_vans([], [], [0]) == []
  expect faults_on_two_vans([], [], [])
    == [:miscounted(0, Mentions { pickups: 0, deliveries: 0, unassigned: 0 })]
  expect faults_on_two_vans(both(0), both(0), [])
    == [:miscounted(0, Mentions { pickups: 2, deliveries: 2, unassigned: 0 })]
  expect faults_on_two_vans(both(0) + [delivery_of(0)], [], [])
    == [:miscounted(0, Mentions { pickups: 1, deliveries: 2, unassigned: 0 })]
  expect faults_on_two_vans(both(0), [], [0])
    == [:miscounted(0, Mentions { pickups: 1, deliveries: 1, unassigned: 1 })]
  expect faults_on_two_vans([], [], [0, 0])
    == [:miscounted(0, Mentions { pickups: 0, deliveries: 0, unassigned: 2 })]
}

test "one fault doesn't hide another, at the same stop or anywhere else" {
  tight = job(11, site(1, closes: 9), site(2))
  day = street([van(closes: 19), van()], [tight, tight, tight])
  plan = Plan { routes: [[pickup_of(0)], [delivery_of(1)]], unassigned: [] }
  visit = Visit { stop: pickup_of(0), arrival: 10, wait: 0, departure: 10, load: 11 }
  expect plan_faults(day, plan) == [
    :on_route(0, :unpaired(pickup_of(0))),
    :on_route(0, :late(visit)),
    :on_route(0, :overloaded(visit)),
    :on_route(0, :past_shift(20)),
    :on_route(1, :unpaired(delivery_of(1))),
    :miscounted(0, Mentions { pickups: 1, deliveries: 0, unassigned: 0 }),
    :miscounted(1, Mentions { pickups: 0, deliveries: 1, unassigned: 0 }),
    :miscounted(2, Mentions { pickups: 0, deliveries: 0, unassigned: 0 }),
  ]
}
