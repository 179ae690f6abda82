import ./day { JobId, Plan, Stop }
import ./rules
import ./samples { all_insertions, job, random_day, site, street, van }
import ./timetable { timetable }

fn first_draft(day: Day) -> Draft {
  var draft = Draft(day)
  draft.fill(day)
  draft
}

test "one job is given up to serve two, though they take more driving" {
  slow = job(1, site(1, 10, 10, handling: 50), site(0, 70, 70))
  far = job(1, site(4, 40, 40), site(0, 80, 80))
  day = street([van()], [slow, far, far])
  expect first_draft(day).score() == (2, 20)
  expect improve(day, first_draft(day), 100, 1).score() == (1, 80)
}

test "a job stays on a route that would be late without its shortcut" {
  var day = street([van()], [job(1, site(1), site(2)), job(1, site(3, closes: 30), site(4))])
  day.travel[0][3] = 500
  var draft = first_draft(day)
  before = draft.plan()
  draft.unassign(day, Set.of([0]))
  expect draft.plan() == before and before.unassigned == []

  draft.unassign(day, Set.of([0, 1]))
  expect draft.plan() == Plan { routes: [[]], unassigned: [0, 1] }
}

// Tries every plan that adds the jobs from `next_job` on to these routes.
fn best_possible_score(day: Day, routes: [List<Stop>], next_job: JobId) -> (Int, Int)? {
  if next_job == day.jobs.size {
    var driving = 0
    for at, stops in routes {
      if rules.route_faults(day, day.vehicles[at], stops) != [] { return none }
      driving += timetable(day, day.vehicles[at], stops).driving
    }

    return (day.jobs.size - routes.sum(stops => stops.size) / 2, driving)
  }

  var scores = [best_possible_score(day, routes, next_job + 1)].filter_map(score => score)
  for at, stops in routes {
    for longer in all_insertions(stops, next_job) {
      var changed = copy routes
      changed[at] = longer
      if best_possible_score(day, changed, next_job + 1) is some(score) { scores.push(score) }
    }
  }

  scores.min()
}

test "on small days with no shortcuts, the search finds the best plan that there is" {
  var improved = 0
  for seed in 0..40 {
    day = Day { ..random_day(u64(seed), 2, 3), travel: street([], []).travel }
    score = improve(day, first_draft(day), 300, 1).score()
    expect best_possible_score(day, [List<Stop>(), List<Stop>()], 0) == score
    if score < first_draft(day).score() { improved += 1 }
  }

  expect improved >= 5
}

test "a seed repeats its plan" (seed: u64) {
  day = random_day(seed, 2, 8)
  expect improve(day, first_draft(day), 10, seed).plan()
    == improve(day, first_draft(day), 10, seed).plan()
}
