import ./day { Plan, max_number }
import ./release { Releases }
import ./samples { both, job, site, street, van }

// The van is free at p2 from 00:20. The first new job is the most urgent, but blocks the other two.
fn afternoon() -> (Day, Plan) {
  slow = job(1, site(1, 30, 30, handling: 50), site(0, 90, 90))
  far = job(1, site(4, 40, 40), site(0, 100, 100))
  day = street([van()], [job(1, site(0), site(2)), slow, far, far])
  (day, Plan { routes: [both(0)], unassigned: [1, 2, 3] })
}

test "a driver on their last stop is planned afresh too, from where and when it ends" {
  (day, before) = afternoon()
  start = Draft.at(day, before, 15)
  expect with_jobs_added(day, start, 0, 1).plan().unassigned == [2, 3]
  expect with_jobs_added(day, start, 100, 1).plan().unassigned == [1]
}

test "a released driver isn't" {
  (day, before) = afternoon()
  start = Draft.at(day, before, 15, Releases(day, before, 15, [0]))
  expect with_jobs_added(day, start, 100, 1).plan() == before
}

test "no rounds are spent if all the jobs that a spare vehicle could do have found room" {
  day = street([van()], [job(1, site(1), site(2)), job(11, site(1), site(2))])
  expect with_jobs_added(day, Draft(day), max_number, 1).unassigned == [1]
}
