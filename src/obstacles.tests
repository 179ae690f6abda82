import ./day { Time }
import ./fixed
import ./planner
import ./samples { all_insertions, both, job, random_day, site, street, van }
import ./timetable { Visit, timetable }

fn obstacle_on(day: Day, stops: [Stop], id: JobId, now: Time = 0) -> Obstacle {
  expect rules.route_faults(day, day.vehicles[0], stops) == []
  obstacle(day, day.vehicles[0], Tour.at(day, day.vehicles[0], stops, now), id)
}

test "a job can be beyond an empty vehicle" {
  expect obstacle_on(street([van(capacity: 10)], [job(11, site(1), site(2))]), [], 0) == :too_big
  expect obstacle_on(street([van()], [job(1, site(4, closes: 33), site(2))]), [], 0)
    is :out_of_reach(Miss { fault: :late(_), excess: 7 })
  expect obstacle_on(street([van(closes: 35)], [job(1, site(1), site(2))]), [], 0)
    == :out_of_reach(Miss { fault: :past_shift(40), excess: 5 })
}

test "another job can take the room or the time that it needs" {
  planned = job(6, site(1, 10, 10), site(2, 20, 20))
  stops = both(0)
  expect obstacle_on(street([van()], [planned, planned]), stops, 1)
    is :no_room(Miss { fault: :overloaded(Visit { load: 12, .. }), excess: 2 })
  expect obstacle_on(street([van()], [planned, job(1, site(0, 5, 5), site(4))]), stops, 1)
    is :no_time(Miss { fault: :late(Visit { stop: :pickup(0), .. }), excess: 5 })
}

test "a job isn't out of reach if the route has a shortcut to it" {
  planned = job(6, site(1, 10, 10), site(4, 40, 40))
  heavy = job(5, site(3, closes: 30), site(4))
  slow = job(1, site(3, closes: 30, handling: 1), site(4))
  var day = street([van()], [planned, heavy, slow])
  day.travel[0][3] = 500

  stops = both(0)
  expect obstacle_on(day, stops, 1) is :no_room(Miss { excess: 1, .. })
  expect obstacle_on(day, stops, 2) is :no_time(Miss { excess: 1, .. })
}

// How far a route is from keeping the rules.
data Overrun { minutes: Int, load: Int }

fn overrun(day: Day, stops: [Stop]) -> Overrun {
  vehicle = day.vehicles[0]
  times = timetable(day, vehicle, stops)
  var worst = Overrun { minutes: max(times.finish - vehicle.shift.closes, 0), load: 0 }
  for visit in times.visits {
    end = day.site(visit.stop) else continue
    worst.minutes = max(worst.minutes, visit.arrival - end.window.closes)
    worst.load = max(worst.load, visit.load - vehicle.capacity)
  }

  worst
}

test "the only job left is tried after the fixed stops, whatever is still aboard" {
  day = street([van()], [job(6, site(2), site(4)), job(6, site(0, closes: 33), site(1))])
  stops = both(0)
  expect obstacle_on(day, stops, 1) is :nothing(_)
  expect obstacle_on(day, stops, 1, now: 1) is :out_of_reach(Miss { fault: :late(_), excess: 7 })
}

test "a load that's aboard can be in the way of a job that's in reach" {
  day = street(
    [van()],
    [job(6, site(2), site(4, closes: 40)), job(6, site(1, closes: 30), site(1))],
  )
  expect obstacle_on(day, both(0), 1, now: 1) is :no_time(Miss { fault: :late(_), excess: 40 })
}

test "each obstacle is what trying every position shows" {
  step = each(0, 1)
  var seen = Map<Text, Int>()
  for seed in 0..300 {
    // Plan some of the jobs, and ask about the rest, at the start of the day or during it.
    day = random_day(u64(seed), 1, 12)
    now = step * (seed % 80)
    stops = planner.make_plan(Day { ..day, jobs: copy day.jobs[..6] }, 0, 1).routes[0]
    ready = fixed.ready_for_work(day, day.vehicles[0], stops, now)
    count = fixed.fixed_count(day, day.vehicles[0], ready, now)
    for id in 6..12 {
      tries = all_insertions(ready, id, count).map(longer => overrun(day, longer))
      least_overload = tries.filter(each => each.minutes == 0).map(each => each.load).min()
      least_lateness = tries.filter(each => each.load == 0).map(each => each.minutes).min()
      alone = Overrun {
        minutes: overrun(day, all_insertions(ready[..count], id, count)[0]).minutes,
        load: overrun(day, [pickup_of(id), delivery_of(id)]).load,
      }

      found = obstacle_on(day, stops, id, now)
      expect (found is :nothing(_)) == (least_overload == 0)
      match found {
        :nothing(_) => seen.increment("nothing")
        :too_big => {
          expect alone.load > 0
          seen.increment("too big")
        }
        :out_of_reach(miss) => {
          expect alone == Overrun { minutes: miss.excess, load: 0 } and miss.excess > 0
          expect least_overload is none and least_lateness is some(least) and least >= miss.excess
          seen.increment("out of reach")
        }
        :no_room(miss) => {
          expect alone.load == 0
          expect miss.fault is :overloaded(_) and least_overload == miss.excess
          seen.increment("no room")
        }
        :no_time(miss) => {
          expect alone.load == 0 and least_overload is none
          expect alone.minutes == 0 or alone.minutes > miss.excess
          expect miss.fault is :late(_) | :past_shift(_) and least_lateness == miss.excess
          seen.increment("no time")
        }
      }
    }
  }

  expect seen.size == 5 and seen.all((_, count) => count >= 20)
}
