import ./day { delivery_of, pickup_of }
import ./samples { both, job, site, street, van }

// The driver sets off at 00:05, leaves the pickup at 00:33, and heads for the end place at 00:45.
fn one_job_day() -> Day {
  street([van(opens: 5)], [job(1, site(1, opens: 30, handling: 3), site(2, handling: 2))])
}

fn fixed_at(now: Time, stops: [Stop]) -> Size {
  fixed_count(one_job_day(), van(opens: 5), stops, now)
}

fn ready_at(now: Time, stops: [Stop]) -> List<Stop> {
  ready_for_work(one_job_day(), van(opens: 5), stops, now)
}

test "a stop is fixed once its driver has set off for it, and exactly now isn't before" {
  expect [0, 5, 6, 33, 34, 5999].map(now => fixed_at(now, both(0))) == [0, 0, 1, 1, 2, 2]
}

test "everything up to the last standby is fixed, however early it is" {
  expect fixed_at(0, [:standby(9), pickup_of(0), :standby(90), delivery_of(0)]) == 3
  expect fixed_at(91, [:standby(9), pickup_of(0), :standby(90), delivery_of(0)]) == 4
}

test "only a driver who ran out of stops before now needs a standby" {
  expect ready_at(45, both(0)) == both(0)
  expect ready_at(46, both(0)) == both(0) + [Stop.standby(46)]
  expect ready_at(5, []) == []
  expect ready_at(6, []) == [:standby(6)]
}

test "a standby is left out only if there's no work anywhere after it" {
  expect without_trailing_standbys([
    :standby(1),
    :standby(2),
    pickup_of(0),
    :standby(3),
    :standby(4),
  ]) == [:standby(1), :standby(2), pickup_of(0)]
  expect without_trailing_standbys([:standby(1), :standby(2)]).is_empty()
}
