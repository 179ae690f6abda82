// Days for tests to plan.
import ./day { Day, Job, Load, Minutes, PlaceId, Site, Time, Vehicle, Window }

pub fn site(place: PlaceId, opens: Time = 0, closes: Time = 1000, handling: Minutes = 0) -> Site {
  Site { place, window: Window { opens, closes }, handling }
}

pub fn job(load: Load, pickup: Site, delivery: Site) -> Job {
  Job { name: "job", load, pickup, delivery }
}

// A van that starts and ends at place 0.
pub fn van(capacity: Load = 10, opens: Time = 0, closes: Time = 1000) -> Vehicle {
  Vehicle { name: "van", capacity, start: 0, end: 0, shift: Window { opens, closes } }
}

// A day on a street of five places, each ten minutes from the next.
pub fn street(vehicles: [Vehicle], jobs: [Job]) -> Day {
  Day {
    places: List.filled_by(5, place => "p{place}"),
    travel: List.filled_by(5, from => List.filled_by(5, to => Minutes(10 * (from - to).abs()))),
    vehicles: copy vehicles,
    jobs: copy jobs,
  }
}
