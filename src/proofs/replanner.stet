// Why the replan keeps its promises, whichever plan it starts from.
part of replanner

// `start` follows on from `given`. It has used any idle vehicle that could relieve a released one,
// unless its quick plan hands over all the work anyway.
spec fn is_fair_start(given: Situation, start: Situation, quick: Candidate) -> Bool {
  Situation { day, before, now, released, .. } = given
  start.day == day
    and start.now == now
    and start.released == released
    and quick.answers(start)
    and follows(day, before, start.before, now, released)
    and (uses_relief(day, before, start.before, now, released)
      or start.before == before and quick.score.not_handed_over == 0)
}

proof fn keeping_every_promise(
  given: Situation,
  start: Situation,
  quick: Candidate,
  best: Candidate,
) {
  require is_fair_start(given, start, quick), best.answers(start)
  require best.score.not_handed_over <= quick.score.not_handed_over

  (day, before, now, released) = (given.day, given.before, given.now, given.released)
  claim follows(day, before, best.plan, now, released)
  claim uses_relief(day, before, best.plan, now, released)

  following_on(day, before, start.before, best.plan, now, released)
  if uses_relief(day, before, start.before, now, released) {
    relief_lasts(given, start.before, best.plan)
  } else {
    all_are_relieved(start, best)
  }
}

proof fn following_on(
  day: Day,
  first: Plan,
  second: Plan,
  third: Plan,
  now: Time,
  released: [VehicleId],
) {
  require follows(day, first, second, now, released), follows(day, second, third, now, released)
  claim follows(day, first, third, now, released)
}

// A vehicle that was relieved can't get its work back.
proof fn relief_lasts(given: Situation, relieved: Plan, after: Plan) {
  (day, before, now, released) = (given.day, given.before, given.now, given.released)

  require uses_relief(day, before, relieved, now, released)
  require follows(day, relieved, after, now, released)

  claim uses_relief(day, before, after, now, released)

  prove every at in released {
    if is_relieved(day, before, relieved, now, at) { is_relieved(day, before, after, now, at) }
  }
}

proof fn all_are_relieved(start: Situation, best: Candidate) {
  require best.answers(start), best.score.not_handed_over == 0

  (day, before, now, released) = (start.day, start.before, start.now, start.released)
  claim uses_relief(day, before, best.plan, now, released)

  prove every at in released {
    at >= day.vehicles.size or is_relieved(day, before, best.plan, now, at)
  }
}
