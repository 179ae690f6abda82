import ./day { Job, delivery_of, pickup_of }
import ./planner
import ./samples { both, extreme_day, job, site, street, van }

fn report_on(stops: [Stop], unassigned: [JobId], vehicle: Vehicle = van()) -> Text {
  flour = Job { ..job(4, site(1, 30, 60, 3), site(3, 0, 60, 2)), name: "flour" }
  day = street([vehicle], [flour])
  plan = Plan { routes: [copy stops], unassigned: copy unassigned }
  report(day, plan, rules.plan_faults(day, plan))
}

test "each stop has its arrival, its wait and the load aboard" {
  expect report_on(both(0), []) == """
    van (capacity 10, shift 00:00-16:40): drives 60 minutes, waits 20 minutes
      Stop      Job    Place  Window       Arrive  Wait  Leave  Load
      start            p0                                00:00     0
      pickup    flour  p1     00:30-01:00   00:10    20  00:33     4
      delivery  flour  p3     00:00-01:00   00:53     0  00:55     0
      end              p0                   01:25

    The plan keeps every rule. It serves 1 of 1 job with 1 vehicle and 60 minutes of driving.

    """
}

test "a standby has no job or window, and counts in the driving and the waiting" {
  expect report_on([:standby(5), pickup_of(0), :standby(50), delivery_of(0)], []).starts_with("""
    van (capacity 10, shift 00:00-16:40): drives 80 minutes, waits 27 minutes
      Stop      Job    Place  Window       Arrive  Wait  Leave  Load
      start            p0                                00:00     0
      standby          p0                   00:00     5  00:05     0
      pickup    flour  p1     00:30-01:00   00:15    15  00:33     4
      standby          p0                   00:43     7  00:50     4
      delivery  flour  p3     00:00-01:00   01:20     0  01:22     0
    """)
}

test "each fault on a route says where it is, and by how much" {
  expect report_on(both(0), [], van(capacity: 3, opens: 28, closes: 90)).ends_with("""
    The plan has 3 problems:
      van: the pickup of flour leaves 4 aboard, 1 over capacity.
      van: the delivery of flour is 1 minute late (arrives 01:01, due by 01:00).
      van: the end of the shift at p0 is 3 minutes late (arrives 01:33, due by 01:30).

    """)
}

test "a route and its faults are worded from its own vehicle, whose two ends may differ" {
  bike = Vehicle { ..van(capacity: 3, closes: 25), name: "bike", start: 1, end: 4 }
  day = street([van(), bike], [Job { ..job(4, site(2), site(3)), name: "flour" }])
  plan = Plan { routes: [[], both(0)], unassigned: [] }
  expect report(day, plan, rules.plan_faults(day, plan)) == """
    van (capacity 10, shift 00:00-16:40): no stops

    bike (capacity 3, shift 00:00-00:25): drives 30 minutes, waits 0 minutes
      Stop      Job    Place  Window       Arrive  Wait  Leave  Load
      start            p1                                00:00     0
      pickup    flour  p2     00:00-16:40   00:10     0  00:10     4
      delivery  flour  p3     00:00-16:40   00:20     0  00:20     0
      end              p4                   00:30

    The plan has 2 problems:
      bike: the pickup of flour leaves 4 aboard, 1 over capacity.
      bike: the end of the shift at p4 is 5 minutes late (arrives 00:30, due by 00:25).

    """
}

test "the summary doesn't count an idle vehicle" {
  expect report_on([], [0])
    .ends_with("serves 0 of 1 job with 0 vehicles and 0 minutes of driving.\n")
}

test "a job that isn't planned exactly once is named" {
  expect report_on([], []).ends_with("  flour is neither planned nor listed as unassigned.\n")
  expect report_on([], [0, 0]).ends_with("  flour is listed as unassigned 2 times.\n")
  expect report_on(both(0), [0])
    .ends_with("  flour is listed as unassigned, but has 1 pickup and 1 delivery.\n")
  expect report_on([delivery_of(0)], []).ends_with("""
      van: the delivery of flour has no pickup before it on this route.
      flour has 0 pickups and 1 delivery, and needs one of each.

    """)
  expect report_on([pickup_of(0)], [])
    .contains("  van: the pickup of flour has no delivery after it on this route.\n")
}

// The first van has the first job, and the second job is unassigned.
fn reasons_for(unplanned: Job, vehicles: [Vehicle]) -> List<Text> {
  planned = Job { ..job(6, site(1, 10, 10), site(3, 30, 30)), name: "flour" }
  var day = street(vehicles, [planned, Job { ..unplanned, name: "bran" }])
  var tours = List<Tour>()
  for at in 0..vehicles.size {
    day.vehicles[at].name = "v{at}"
    stops = if at == 0 { both(0) } else { List<Stop>() }
    tours.push(Tour.of(day, vehicles[at], stops) else panic("the route keeps the rules"))
  }

  reasons(day, tours, 1)
}

test "each kind of obstacle has a line, about the vehicle that came closest" {
  vans = [van(), van(capacity: 2), van(opens: 9), van(capacity: 4), van(opens: 3), van(capacity: 1)]
  expect reasons_for(job(5, site(1, 10, 10), site(3)), vans) == [
    "No room on v0 at a time that works. "
      + "At best, the pickup of bran leaves 11 aboard, 1 over capacity.",
    "Out of reach for v4 and v2. Even as the only job on v4, "
      + "the pickup of bran is 3 minutes late (arrives 00:13, due by 00:10).",
    "Too big for v3 and 2 other vehicles. The capacity of v3 is 4.",
  ]

  expect reasons_for(job(1, site(0, 5, 5), site(4)), [van()]) == [
    "No time on v0 between other jobs. "
      + "At best, the pickup of flour is 5 minutes late (arrives 00:15, due by 00:10).",
  ]

  expect reasons_for(job(1, site(1), site(2)), []) == ["There are no vehicles."]
}

// Each planned job has a van of its own.
fn reasons_on_busy_vans(planned: [(Vehicle, Job)], unplanned: Job) -> List<Text> {
  var day = street([], [])
  for at, (vehicle, own) in planned {
    day.vehicles.push(Vehicle { ..vehicle, name: "v{at}" })
    day.jobs.push(Job { ..own, name: "j{at}" })
  }

  day.jobs.push(Job { ..unplanned, name: "bran" })
  tours = List.filled_by(planned.size, at => Tour(day, day.vehicles[at], [
    pickup_of(at),
    delivery_of(at),
  ]))
  reasons(day, tours, planned.size)
}

test "the smallest overload is the one at best, wherever its vehicle is listed" {
  closest = each(0..3)
  planned = List.filled_by(3, at => {
    load = 10 * at + if at == closest { 6 } else { 7 + at }
    (van(capacity: 10 * at + 10), job(load, site(1, 10, 10), site(3, 30, 30)))
  })

  expect reasons_on_busy_vans(planned, job(5, site(1, 10, 10), site(3))) == [
    "No room on v{closest} and 2 other vehicles at a time that works. "
      + "At best on v{closest}, the pickup of bran leaves {10 * closest + 11} aboard, "
      + "1 over capacity.",
  ]
}

test "the shortest delay is the one at best, wherever its vehicle is listed" {
  closest = each(0..3)
  planned = List.filled_by(3, at => {
    (van(), job(1, site(1, closes: if at == closest { 14 } else { 10 + at }), site(3)))
  })

  expect reasons_on_busy_vans(planned, job(1, site(0, 5, 5), site(4))) == [
    "No time on v{closest} and 2 other vehicles between other jobs. "
      + "At best on v{closest}, the pickup of j{closest} is 1 minute late "
      + "(arrives 00:15, due by 00:14).",
  ]
}

test "a job that fits is shown where it adds the least driving" {
  expect reasons_for(job(1, site(2, closes: 20), site(4)), [van(), van()]) == [
    "Fits on v0 and v1. To add it on v0, "
      + "pick it up after the pickup of flour, and deliver it after the delivery of flour.",
  ]

  expect reasons_for(job(9, site(0), site(1)), [van()])
    == ["Fits on v0. To add it, pick it up first, and deliver it next."]
}

test "the kinds of obstacle come in order, from the easiest to get past" {
  timed = job(6, site(1, 10, 10), site(3, 30, 30))
  planned = [
    (van(capacity: 4), job(1, site(1), site(2))),
    (van(opens: 5), job(1, site(1), site(2))),
    (van(), job(1, site(0, 5, 5), site(2))),
    (van(), timed),
    (van(capacity: 11), timed),
  ]

  lines = reasons_on_busy_vans(planned, job(5, site(1, 10, 10), site(3, closes: 30)))
  expect lines.map(line => copy line.cut_text(" v").0)
    == ["Fits on", "No room on", "No time on", "Out of reach for", "Too big for"]
}

test "a job that fits is placed by the stops of the vehicle that's named" {
  day = street(
    [van(capacity: 1), Vehicle { ..van(), name: "truck" }],
    [
      Job { ..job(1, site(1, 10, 10), site(1, 20, 20)), name: "flour" },
      Job { ..job(1, site(1, 30, 30), site(1, 40, 40)), name: "fish" },
      Job { ..job(2, site(1, 25, 25), site(1, 35, 35)), name: "bran" },
    ],
  )

  plan = Plan { routes: [[], both(0) + both(1)], unassigned: [2] }
  expect report(day, plan, []).contains(
    "    Fits on truck. To add it, pick it up after the delivery of flour, "
      + "and deliver it after the pickup of fish.\n"
  )
}

// Flour is on the van's route, and bran has to be collected by 01:00.
fn report_at(now: Now, stops: [Stop]) -> Text {
  flour = Job { ..job(1, site(1), site(2)), name: "flour" }
  bran = Job { ..job(1, site(1, closes: 60), site(2)), name: "bran" }
  report(street([van()], [flour, bran]), Plan { routes: [copy stops], unassigned: [1] }, [], now)
}

test "a job is placed after the fixed stops, and after a standby if it needs one" {
  expect report_at(Now.at(20), both(0)).contains("pick it up after the delivery of flour, and")
  expect report_at(Now.at(21), both(0)).contains("pick it up after a standby until 00:21, and")
  expect report_at(Now {}, [Stop.standby(9)] + both(0))
    .contains("    Fits on van. To add it, pick it up after ")
}

test "a job is the only one left if the time is given, or the plan has a standby" {
  late = "Even as the only job left, the pickup of bran is 1 minute late (arrives 01:01,"
  expect report_at(Now.at(51), both(0)).contains(late)
  expect report_at(Now {}, [Stop.standby(51)] + both(0)).contains(late)

  day = street([van()], [job(1, site(1, closes: 9), site(2))])
  plan = Plan { routes: [[]], unassigned: [0] }
  expect report(day, plan, [], Now.at(0)).contains("Even as the only job left, the")
  expect report(day, plan, []).contains("Even as the only job, the")
}

test "a broken plan's unassigned jobs are listed without reasons" {
  expect report_on([pickup_of(0)], [0]).contains("""
    Unassigned (mend the plan's problems to see what blocks these)
      flour (load 4, p1 to p3)

    The plan has
    """)
}

// The claims say nothing of a call that overflows or panics, so these two try the largest numbers.
test "an extreme day gets a plan, and every vehicle is in each unassigned job's reasons" {
  var seen = Set<Text>()
  for seed in 0..400 {
    day = extreme_day(u64(seed), 2, 8)
    plan = planner.make_plan(day, 10, 1)
    expect rules.plan_faults(day, plan) == []

    listing = report(day, plan, []).cut_text("Unassigned\n").1 else continue
    explanations = listing.split_text("  j").list()[1..]
    expect explanations.size == plan.unassigned.size
    expect explanations.all(text => text.contains(" v0") and text.contains(" v1"))
    for kind in ["Fits", "No room", "No time", "Out of reach", "Too big"] {
      if listing.contains(kind) { seen.add(kind) }
    }
  }

  expect seen == Set.of(["No room", "No time", "Out of reach", "Too big"])
}

test "any edit of an extreme day's plan gets a line for each fault" (
  seed: u64,
  rows: List<(u8, Stop)>,
) {
  day = extreme_day(seed, 2, 3)
  var plan = Plan { routes: [[], []], unassigned: [] }
  for (vehicle, drawn) in rows {
    stop = match drawn {
      :pickup(id) => pickup_of(id % 3)
      :delivery(id) => delivery_of(id % 3)
      :standby(_) => drawn
    }

    if vehicle % 3 < 2 {
      plan.routes[vehicle % 3].push(stop)
    } else if stop.job() is some(id) {
      plan.unassigned.push(id)
    }
  }

  faults = rules.plan_faults(day, plan)
  ending = report(day, plan, faults).cut_text("\nThe plan ").1 else ""
  expect ending.starts_with("keeps every rule") == faults.is_empty()
  expect ending.lines().size == 1 + faults.size
}
