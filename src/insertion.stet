// What it means to add a job to a route. Claims use these terms, which are slow and obvious, to say
// what the quick search in tour.stet finds.
import ./day { Day, JobId, Stop, Vehicle }
import ./fixed { worked }
import ./rules { is_paired, is_valid_route }
import ./timetable {
  arrival_at, driven_after, is_aboard, leg, load_after, load_change, place_after, site_of,
  time_after,
}

// A way to add a job without reordering the other stops. Each gap is the number of the route's
// stops that come before the new one.
pub data Insertion { pickup_gap: Size, delivery_gap: Size, added_driving: Int }

// How late any arrival may be, and how far over capacity any load. Plans are built with none. It's
// for finding out how near a job came to fitting.
pub data Leeway { minutes: Size = 0, load: Size = 0 }

// The route with the job's pickup in gap `first`, and its delivery in gap `second`.
pub spec fn with_job(stops: [Stop], job: JobId, first: Int, second: Int) -> [Stop] {
  require 0 <= first <= second <= stops.size

  stops[..first]
    + [Stop.pickup(job)]
    + stops[first..second]
    + [Stop.delivery(job)]
    + stops[second..]
}

pub spec fn is_stop_within(
  day: Day,
  vehicle: Vehicle,
  stops: [Stop],
  at: Int,
  leeway: Leeway,
) -> Bool {
  require 0 <= at < stops.size

  if stops[at] is :standby(_) { return true }
  site_of(day, stops[at]) is some(site)
    and arrival_at(day, vehicle, stops[..at], site.place) <= site.window.closes + leeway.minutes
    and load_after(day, stops[..at + 1]) <= vehicle.capacity + leeway.load
}

pub spec fn are_stops_within(day: Day, vehicle: Vehicle, stops: [Stop], leeway: Leeway) -> Bool {
  opaque
  every at in 0..stops.size { is_stop_within(day, vehicle, stops, at, leeway) }
}

// The route keeps its windows, its shift and its capacity, give or take the leeway.
pub spec fn is_within(day: Day, vehicle: Vehicle, stops: [Stop], leeway: Leeway) -> Bool {
  are_stops_within(day, vehicle, stops, leeway)
    and (stops.size == 0
      or arrival_at(day, vehicle, stops, vehicle.end) <= vehicle.shift.closes + leeway.minutes)
}

spec fn are_paired(stops: [Stop]) -> Bool {
  opaque
  every at in 0..stops.size { is_paired(stops, at) }
}

// With no leeway, to be within the limits is to keep the rules.
pub proof fn fitting_is_keeping_the_rules(
  day: Day,
  vehicle: Vehicle,
  stops: [Stop],
  job: JobId,
  first: Int,
  second: Int,
) {
  require is_valid_route(day, vehicle, worked(stops)), 0 <= first <= second <= stops.size
  claim is_valid_route(day, vehicle, with_job(stops, job, first, second))
    == is_within(day, vehicle, with_job(stops, job, first, second), Leeway {})

  stays_paired(stops, job, first, second)
}

proof fn stays_paired(stops: [Stop], job: JobId, first: Int, second: Int) {
  require are_paired(stops), 0 <= first <= second <= stops.size
  claim are_paired(with_job(stops, job, first, second))
}

// What one more stop does to a route that's being followed.
pub proof fn one_more_stop(day: Day, vehicle: Vehicle, made: [Stop], stop: Stop, leeway: Leeway) {
  require stop is not :standby(_)
  claim are_stops_within(day, vehicle, made + [stop], leeway)
    == (are_stops_within(day, vehicle, made, leeway)
      and site_of(day, stop) is some(site)
      and arrival_at(day, vehicle, made, site.place) <= site.window.closes + leeway.minutes
      and load_after(day, made) + load_change(day, made, stop) <= vehicle.capacity + leeway.load)
  claim load_after(day, made + [stop]) == load_after(day, made) + load_change(day, made, stop)
  claim every job: JobId {
    is_aboard(made + [stop], job)
      == if stop.job() == job { stop is :pickup(_) } else { is_aboard(made, job) }
  }

  claim if site_of(day, stop) is some(site) {
    place_after(day, vehicle, made + [stop]) == site.place
      and time_after(day, vehicle, made + [stop])
        == max(arrival_at(day, vehicle, made, site.place), site.window.opens) + site.handling
      and driven_after(day, vehicle, made + [stop])
        == driven_after(day, vehicle, made) + leg(day, place_after(day, vehicle, made), site.place)
  }
}

// No later stop can mend an earlier one.
pub proof fn earlier_stops_are_within(
  day: Day,
  vehicle: Vehicle,
  made: [Stop],
  rest: [Stop],
  leeway: Leeway,
) {
  claim if are_stops_within(day, vehicle, made + rest, leeway) {
    are_stops_within(day, vehicle, made, leeway)
  }
}
