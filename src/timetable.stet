// Works out when a vehicle reaches each of its stops, and what it then carries.
import ./day { Day, Minutes, PlaceId, Plan, Site, Stop, Vehicle }

// `load` is what's aboard when the driver leaves.
pub data Visit { stop: Stop, arrival: Int, wait: Int, departure: Int, load: Int }

// `finish` is when the vehicle reaches its end place.
pub data Timetable { visits: List<Visit>, finish: Int, driving: Int }

// The spec functions below say what a route's times and loads are, apart from the code. Each takes
// the stops that have been made so far. Their defaults are for ids that the day doesn't have, on
// which the code panics.

pub spec fn site_of(day: Day, stop: Stop) -> Site? {
  match stop {
    :pickup(job) => day.jobs.get(job)?.pickup
    :delivery(job) => day.jobs.get(job)?.delivery
    :standby(_) => none
  }
}

pub spec fn leg(day: Day, from: PlaceId, to: PlaceId) -> Int {
  row = day.travel.get(from) else return 0
  row.get(to) else 0
}

pub spec fn place_after(day: Day, vehicle: Vehicle, stops: [Stop]) -> PlaceId {
  last = stops.last() else return vehicle.start
  if last is :standby(_) {
    return if stops.size == 1 { vehicle.start } else { vehicle.end }
  }

  site_of(day, last)?.place else 0
}

// The minutes of driving to the last of these stops. There's none to a standby that comes first.
pub spec fn leg_to_last(day: Day, vehicle: Vehicle, stops: [Stop]) -> Int {
  if stops.size == 0 or stops.size == 1 and stops[0] is :standby(_) { return 0 }
  leg(day, place_after(day, vehicle, stops[..stops.size - 1]), place_after(day, vehicle, stops))
}

// When the driver is free to drive on. One who arrives early first waits for the window to open.
pub spec fn time_after(day: Day, vehicle: Vehicle, stops: [Stop]) -> Int {
  last = stops.last() else return vehicle.shift.opens
  arrival = time_after(day, vehicle, stops[..stops.size - 1]) + leg_to_last(day, vehicle, stops)
  if last is :standby(until) { return max(arrival, until) }
  site = site_of(day, last) else return arrival
  max(arrival, site.window.opens) + site.handling
}

// When the driver reaches `place`, by driving there straight after `stops`.
pub spec fn arrival_at(day: Day, vehicle: Vehicle, stops: [Stop], place: PlaceId) -> Int {
  time_after(day, vehicle, stops) + leg(day, place_after(day, vehicle, stops), place)
}

// The minutes of driving from the start place to the last of these stops.
pub spec fn driven_after(day: Day, vehicle: Vehicle, stops: [Stop]) -> Int {
  if stops.size == 0 { return 0 }
  driven_after(day, vehicle, stops[..stops.size - 1]) + leg_to_last(day, vehicle, stops)
}

// A whole route's driving, with the drive to the end place. A vehicle with no stops drives nothing.
pub spec fn route_driving(day: Day, vehicle: Vehicle, stops: [Stop]) -> Int {
  if stops.size == 0 { return 0 }
  driven_after(day, vehicle, stops) + leg(day, place_after(day, vehicle, stops), vehicle.end)
}

// The driving of the first vehicles, which have these routes.
pub spec fn fleet_driving(day: Day, routes: [List<Stop>]) -> Int {
  stops = routes.last() else return 0
  vehicle = day.vehicles.get(routes.size - 1) else return 0
  fleet_driving(day, routes[..routes.size - 1]) + route_driving(day, vehicle, stops)
}

// The job has been collected, and not dropped since.
pub spec fn is_aboard(stops: [Stop], job: Int) -> Bool {
  last = stops.last() else return false
  match last {
    :pickup(id) if id == job => true
    :delivery(id) if id == job => false
    else => is_aboard(stops[..stops.size - 1], job)
  }
}

// An edited plan may collect what's already aboard, or drop what isn't. Neither changes the load.
pub spec fn load_change(day: Day, stops: [Stop], next: Stop) -> Int {
  match next {
    :pickup(job) if not is_aboard(stops, job) => day.jobs.get(job)?.load else 0
    :delivery(job) if is_aboard(stops, job) => -(day.jobs.get(job)?.load else 0)
    else => 0
  }
}

pub spec fn load_after(day: Day, stops: [Stop]) -> Int {
  last = stops.last() else return 0
  before = stops[..stops.size - 1]
  load_after(day, before) + load_change(day, before, last)
}

// Whether `visit` has the true times and load for `stops[at]`.
pub spec fn is_visit(visit: Visit, day: Day, vehicle: Vehicle, stops: [Stop], at: Int) -> Bool {
  stops.get(at) == visit.stop
    and visit.arrival
      == time_after(day, vehicle, stops[..at]) + leg_to_last(day, vehicle, stops[..at + 1])
    and (if visit.stop is :standby(until) {
      visit.wait == max(until - visit.arrival, 0)
    } else {
      site_of(day, visit.stop) is some(site)
        and visit.arrival == arrival_at(day, vehicle, stops[..at], site.place)
        and visit.wait == max(site.window.opens - visit.arrival, 0)
    })
    and visit.departure == time_after(day, vehicle, stops[..at + 1])
    and visit.load == load_after(day, stops[..at + 1])
}

// Follows the stops in order, whether or not they keep the rules.
pub fn timetable(day: Day, vehicle: Vehicle, stops: [Stop]) -> Timetable {
  claim result.visits.size == stops.size
  claim every at, visit in result.visits { is_visit(visit, day, vehicle, stops, at) }
  claim if stops.size > 0 {
    result.finish == arrival_at(day, vehicle, stops, vehicle.end)
  }

  claim result.driving == route_driving(day, vehicle, stops)

  // Every minute on the road is spent either driving or at a stop, and none is counted twice.
  claim result.finish - vehicle.shift.opens
    == result.driving + result.visits.sum(visit => visit.departure - visit.arrival)

  // The times can be driven: nobody leaves a stop before its window opens and its handling is
  // done, or a standby before its time, or is at the next one before they could have got there.
  claim every visit in result.visits {
    visit.arrival >= vehicle.shift.opens
      and if visit.stop is :standby(until) {
        visit.departure >= until and visit.departure == visit.arrival + visit.wait
      } else {
        site_of(day, visit.stop) is some(site)
          and visit.departure >= site.window.opens + site.handling
          and visit.departure == visit.arrival + visit.wait + site.handling
      }
  }

  var visits = List<Visit>(), place = vehicle.start, time: Int = vehicle.shift.opens
  var aboard = List.filled(day.jobs.size, false), load = 0, driving = 0
  for at, stop in stops {
    invariant place == place_after(day, vehicle, stops[..at])
    invariant time == time_after(day, vehicle, stops[..at]) and time >= vehicle.shift.opens
    invariant every job in 0..aboard.size { aboard[job] == is_aboard(stops[..at], job) }
    invariant load == load_after(day, stops[..at])
    invariant driving == driven_after(day, vehicle, stops[..at])

    next = day.place(vehicle, stop, at)
    minutes = if at == 0 and stop is :standby(_) { 0 } else { day.travel[place][next] }
    arrival = time + minutes
    (ready, handling) = match stop {
      :pickup(id) => {
        job = day.jobs[id]
        if not aboard[id] { load += job.load }
        aboard[id] = true
        (job.pickup.window.opens, job.pickup.handling)
      }
      :delivery(id) => {
        job = day.jobs[id]
        if aboard[id] { load -= job.load }
        aboard[id] = false
        (job.delivery.window.opens, job.delivery.handling)
      }
      :standby(until) => (until, Minutes(0))
    }

    wait = max(ready - arrival, 0)
    time = arrival + wait + handling
    place = next
    driving += minutes
    visits.push(Visit { stop, arrival, wait, departure: time, load })
  }

  // A vehicle with no stops stays where it is.
  last_leg = if stops.is_empty() { 0 } else { day.travel[place][vehicle.end] }
  Timetable { visits, finish: time + last_leg, driving: driving + last_leg }
}

pub fn total_driving(day: Day, plan: Plan) -> Int {
  claim result == fleet_driving(day, plan.routes)

  var driving = 0
  for vehicle, stops in plan.routes {
    driving += timetable(day, day.vehicles[vehicle], stops).driving
  }

  driving
}
