import ./samples { all_insertions, both, job, random_day, site, street, van }

fn first_tour(day: Day, stops: [Stop]) -> Tour {
  Tour.of(day, day.vehicles[0], copy stops) else panic("the route keeps the rules")
}

test "a job that's on the way adds no driving" {
  day = street([van()], [job(5, site(1), site(4)), job(5, site(2), site(3))])
  tour = first_tour(day, both(0))
  expect tour.cheapest_insertion(day, 1)?.added_driving == 0
}

test "a job that's late by itself can fit beside one that opens a shortcut" {
  var day = street([van()], [job(1, site(1), site(2)), job(1, site(3, closes: 30), site(4))])
  day.travel[0][3] = 500
  expect first_tour(day, []).cheapest_insertion(day, 1) is none
  expect first_tour(day, both(0)).cheapest_insertion(day, 1) is not none
}

fn keeps_limits(leeway: Leeway, day: Day, stops: [Stop]) -> Bool {
  vehicle = day.vehicles[0]
  times = timetable(day, vehicle, stops)
  times.finish <= vehicle.shift.closes + leeway.minutes
    and times.visits.all(visit => visit.load <= vehicle.capacity + leeway.load)
    and times.visits.all(
      visit => day.site(visit.stop) is not some(end)
        or visit.arrival <= end.window.closes + leeway.minutes
    )
}

test "the cheapest insertion is the one that trying them all finds" {
  var fitted = 0, refused = 0
  for seed in 0..400 {
    day = random_day(u64(seed), 1, 8)
    vehicle = day.vehicles[0]
    var tour = first_tour(day, [])
    for id in 0..day.jobs.size {
      for attempt, leeway in [Leeway { minutes: seed % 20, load: seed % 3 }, Leeway {}] {
        routes = all_insertions(tour.stops, id).filter(stops => keeps_limits(leeway, day, stops))
        least = routes.map(stops => timetable(day, vehicle, stops).driving - tour.driving).min()
        found = tour.cheapest_insertion(day, id, leeway: leeway)
        expect found?.added_driving == least

        insertion = found else {
          refused += 1
          continue
        }

        fitted += 1
        stops = tour.stops_with(id, insertion)
        expect routes.has(stops)
        expect timetable(day, vehicle, stops).driving == tour.driving + insertion.added_driving
        expect tour.cheapest_insertion(day, id, insertion.added_driving, leeway) is none
        if attempt == 1 { tour = first_tour(day, stops) }
      }
    }
  }

  // Both answers are common, or the comparison would show little.
  expect fitted > 1500 and refused > 1500
}

test "later in the day, it's the cheapest of those after the fixed stops" {
  var fitted = 0, after_standby = 0, refused = 0
  for seed in 0..1000 {
    day = random_day(u64(seed), 1, 8)
    vehicle = day.vehicles[0]
    var route = List<Stop>()
    for id in 0..day.jobs.size {
      now = id * (seed % 12)
      tour = Tour.at(day, vehicle, route, now)
      driving = timetable(day, vehicle, route).driving
      expect tour.driving == driving

      routes = all_insertions(tour.stops, id, tour.fixed)
        .filter(stops => keeps_limits(Leeway {}, day, stops))
      found = tour.cheapest_insertion(day, id)
      expect found?.added_driving
        == routes.map(stops => timetable(day, vehicle, stops).driving - driving).min()

      insertion = found else {
        refused += 1
        continue
      }

      if tour.stops == route { fitted += 1 } else { after_standby += 1 }
      route = tour.stops_with(id, insertion)
      expect routes.has(route)
    }
  }

  expect fitted > 500 and after_standby > 100 and refused > 500
}
