import ./day { delivery_of, pickup_of }
import ./samples { both, job, site, street, van }

test "a wait delays every later stop" {
  day = street([van(opens: 5)], [job(4, site(1, opens: 60, handling: 3), site(3, handling: 2))])
  expect timetable(day, day.vehicles[0], both(0)) == Timetable {
    visits: [
      Visit { stop: pickup_of(0), arrival: 15, wait: 45, departure: 63, load: 4 },
      Visit { stop: delivery_of(0), arrival: 83, wait: 0, departure: 85, load: 0 },
    ],
    finish: 115,
    driving: 60,
  }
}

test "loads add up while jobs share the vehicle" {
  day = street([van()], [job(4, site(1), site(3)), job(5, site(2), site(4))])
  stops = [pickup_of(0), pickup_of(1), delivery_of(0), delivery_of(1)]
  expect timetable(day, day.vehicles[0], stops).visits.map(visit => visit.load) == [4, 9, 5, 0]
}

test "each leg takes the time for its own direction" {
  var day = street([van()], [job(1, site(1), site(2))])
  day.travel[1][2] = 7
  expect timetable(day, day.vehicles[0], both(0)).driving == 10 + 7 + 20
}

test "a vehicle with no stops doesn't drive to its end place" {
  vehicle = Vehicle { ..van(opens: 30), end: 4 }
  expect timetable(street([vehicle], []), vehicle, [])
    == Timetable { visits: [], finish: 30, driving: 0 }
}

test "a plan's driving is that of each vehicle from its own start, and none for an idle one" {
  far = Vehicle { ..van(), start: 4, end: 3 }
  day = street([van(), far, far], [job(1, site(1), site(2)), job(1, site(2), site(1))])
  routes: List<List<Stop>> = [both(0), [], both(1)]
  expect total_driving(day, Plan { routes, unassigned: [] }) == 40 + 0 + 50
}

test "a standby is at the end place, and one that comes first is at the start with no driving" {
  var day = street([Vehicle { ..van(), end: 4 }], [job(4, site(1), site(2))])
  day.travel[0][0] = 3
  stops = [Stop.standby(7), pickup_of(0), Stop.standby(60), Stop.standby(55), delivery_of(0)]
  expect timetable(day, day.vehicles[0], stops) == Timetable {
    visits: [
      Visit { stop: :standby(7), arrival: 0, wait: 7, departure: 7, load: 0 },
      Visit { stop: pickup_of(0), arrival: 17, wait: 0, departure: 17, load: 4 },
      Visit { stop: :standby(60), arrival: 47, wait: 13, departure: 60, load: 4 },
      Visit { stop: :standby(55), arrival: 60, wait: 0, departure: 60, load: 4 },
      Visit { stop: delivery_of(0), arrival: 80, wait: 0, departure: 80, load: 0 },
    ],
    finish: 100,
    driving: 80,
  }
}
