// Days for tests to plan, and slow ways to plan them.
import random
import ./day {
  Day, Job, JobId, Load, Minutes, PlaceId, Site, Stop, Time, Vehicle, Window, max_number,
}

pub fn site(place: PlaceId, opens: Time = 0, closes: Time = 1000, handling: Minutes = 0) -> Site {
  Site { place, window: Window { opens, closes }, handling }
}

pub fn job(load: Load, pickup: Site, delivery: Site) -> Job {
  Job { name: "job", load, pickup, delivery }
}

// A van that starts and ends at place 0.
pub fn van(capacity: Load = 10, opens: Time = 0, closes: Time = 1000) -> Vehicle {
  Vehicle { name: "van", capacity, start: 0, end: 0, shift: Window { opens, closes } }
}

// Both of a job's stops, one straight after the other.
pub fn both(id: JobId) -> List<Stop> { [Stop.pickup(id), Stop.delivery(id)] }

// A day on a street of five places, each ten minutes from the next.
pub fn street(vehicles: [Vehicle], jobs: [Job]) -> Day {
  Day {
    places: List.filled_by(5, place => "p{place}"),
    travel: List.filled_by(5, from => List.filled_by(5, to => Minutes(10 * (from - to).abs()))),
    vehicles: copy vehicles,
    jobs: copy jobs,
  }
}

// A small, crowded day. Its travel times differ by direction, and many detours are shortcuts.
pub fn random_day(seed: u64, vehicle_count: Size, job_count: Size) -> Day {
  var rng = random.new(seed)
  var day = street([], [])
  for edit row in day.travel {
    for edit minutes in row {
      minutes = rng.below(if rng.chance(0.2) { 60 } else { 10 })
    }
  }

  for number in 0..vehicle_count {
    opens = rng.below(20)
    day.vehicles.push(Vehicle {
      name: "v{number}",
      capacity: rng.between(3, 12),
      start: rng.below(5),
      end: rng.below(5),
      shift: Window { opens, closes: opens + rng.below(200) },
    })
  }

  for number in 0..job_count {
    pickup = random_site(edit rng, 0)
    delivery = random_site(edit rng, 15)
    day.jobs.push(Job { name: "j{number}", load: rng.below(8), pickup, delivery })
  }

  day
}

fn random_site(edit rng: random.Rng, earliest: Time) -> Site {
  opens = earliest + rng.below(50)
  site(rng.below(5), opens, opens + rng.below(100), rng.below(4))
}

// A day whose numbers are at the ends of what the files allow, so ties are common too.
pub fn extreme_day(seed: u64, vehicle_count: Size, job_count: Size) -> Day {
  var rng = random.new(seed)
  var day = random_day(seed, vehicle_count, job_count)
  for edit row in day.travel {
    for edit minutes in row { minutes = extreme_number(edit rng) }
  }

  for edit vehicle in day.vehicles {
    vehicle.capacity = max_number - extreme_number(edit rng)
    vehicle.shift = extreme_window(edit rng, if rng.chance(0.5) { 0 } else { 5999 })
  }

  for edit each in day.jobs {
    each.load = max_number - extreme_number(edit rng)
    each.pickup = extreme_site(edit rng, 0)
    each.delivery = extreme_site(edit rng, 5999)
  }

  day
}

fn extreme_number(edit rng: random.Rng) -> Int {
  if rng.chance(0.6) { 0 } else { [1, 5999, max_number][rng.below(3)] }
}

// The whole day, or just one minute of it.
fn extreme_window(edit rng: random.Rng, minute: Time) -> Window {
  if rng.chance(0.5) {
    Window { opens: 0, closes: 5999 }
  } else {
    Window { opens: minute, closes: minute }
  }
}

fn extreme_site(edit rng: random.Rng, minute: Time) -> Site {
  Site {
    place: rng.below(5),
    window: extreme_window(edit rng, minute),
    handling: extreme_number(edit rng),
  }
}

// Every route that adds the job to `stops`, pickup first, without reordering them.
pub fn all_insertions(stops: [Stop], job: JobId, fixed: Size = 0) -> List<List<Stop>> {
  var routes = List<List<Stop>>()
  for first in fixed..=stops.size {
    for second in first..=stops.size {
      var route = copy stops[..first]
      route.push(Stop.pickup(job))
      route.extend(stops[first..second])
      route.push(Stop.delivery(job))
      route.extend(stops[second..])
      routes.push(route)
    }
  }

  routes
}
