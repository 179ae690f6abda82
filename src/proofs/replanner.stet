// Why the replan keeps its promises, whichever plan it starts from.
part of replanner

proof fn following_on(
  day: Day,
  first: Plan,
  second: Plan,
  third: Plan,
  now: Time,
  released: [VehicleId],
) {
  require follows(day, first, second, now, released), follows(day, second, third, now, released)
  claim follows(day, first, third, now, released)
}

// A vehicle that was relieved can't get its work back.
proof fn relief_lasts(
  day: Day,
  before: Plan,
  relieved: Plan,
  after: Plan,
  now: Time,
  released: [VehicleId],
) {
  require uses_relief(day, before, relieved, now, released)
  require follows(day, relieved, after, now, released)
  claim uses_relief(day, before, after, now, released)

  prove every at in released {
    if is_relieved(day, before, relieved, now, at) { is_relieved(day, before, after, now, at) }
  }
}

proof fn all_are_relieved(
  day: Day,
  before: Plan,
  after: Plan,
  now: Time,
  released: [VehicleId],
  releases: Releases,
) {
  require releases.are_for(before, released), releases.have_work_of(day, now)
  require releases.are_handed_over(after), rules.is_valid_plan(day, after)
  require follows(day, before, after, now, released)
  claim uses_relief(day, before, after, now, released)

  prove every at in released {
    at >= day.vehicles.size or is_relieved(day, before, after, now, at)
  }
}
