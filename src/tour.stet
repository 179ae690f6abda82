// A route that keeps the rules, with what's needed to try a new job in it quickly.
part proofs/tour

import ./day { Day, JobId, PlaceId, Site, Stop, Time, Vehicle, delivery_of, pickup_of }
import ./fixed {
  fixed_count, is_fixed_count, readied, ready_for_work, without_trailing_standbys, worked,
}
import ./insertion { Insertion, Leeway, are_stops_within, is_within, one_more_stop, with_job }
import ./rules
import ./timetable {
  arrival_at, driven_after, is_aboard, leg, load_after, place_after, route_driving, site_of,
  time_after, timetable,
}

// The start of a route, one of its stops or its end. Gap n lies between points n and n + 1.
data Point {
  site: Site,
  departure: Int,
  load: Int,      // What's aboard on leaving.
  next_leg: Int,  // The minutes that the route now spends driving to the next point.
  latest: Int,    // The latest arrival that keeps this point and all later ones on time.
}

// `day` and `vehicle` say what the tour was worked out for. Only proofs see them.
pub type Tour {
  pub readonly day: ProofOnly<Day>,
  pub readonly vehicle: ProofOnly<Vehicle>,
  pub readonly stops: List<Stop>,  // Standbys at the end only count once a job follows them.
  pub readonly fixed: Size,        // How many stops have to come before any new one.
  pub readonly driving: Int,
  standby_driving: Int,  // What the standbys at the end would add to `driving`.
  capacity: Int,
  points: List<Point>,
}
  claim rules.is_valid_route(@day, @vehicle, worked(@stops)) and fixes_standbys(@stops, @fixed)
  claim @driving == route_driving(@day, @vehicle, worked(@stops)) and @capacity == @vehicle.capacity
  claim @driving + @standby_driving == route_driving(@day, @vehicle, @stops)
  claim @points.size == @stops.size + 2 and are_points(@points, @day, @vehicle, @stops)

// Every standby is among the fixed stops.
pub spec fn fixes_standbys(stops: [Stop], fixed: Int) -> Bool {
  0 <= fixed <= stops.size and every at in fixed..stops.size { stops[at] is not :standby(_) }
}

// Whether the points have the route's true places, times and loads.
spec fn are_points(points: [Point], day: Day, vehicle: Vehicle, stops: [Stop]) -> Bool {
  opaque
  points.size == stops.size + 2
    and (every at in 0..=stops.size { is_reached(points[at], day, vehicle, stops[..at]) })
    and (every at in 0..=stops.size { leads_to(points[at], points[at + 1], day, stops) })
    and points[stops.size + 1].site.place == vehicle.end
    and points[stops.size + 1].latest == vehicle.shift.closes
}

// Whether the vehicle is at this point once it has made these stops.
spec fn is_reached(point: Point, day: Day, vehicle: Vehicle, made: [Stop]) -> Bool {
  point.site.place == place_after(day, vehicle, made)
    and point.departure == time_after(day, vehicle, made)
    and point.load == load_after(day, made)
    and (made.last() is not some(:pickup(_) | :delivery(_))
      or site_of(day, made[made.size - 1]) == point.site)
}

spec fn leads_to(here: Point, next: Point, day: Day, stops: [Stop]) -> Bool {
  here.next_leg == (if stops.size == 0 { 0 } else { leg(day, here.site.place, next.site.place) })
    and here.latest
      == min(here.site.window.closes, next.latest - here.next_leg - here.site.handling)
}

// The tour is the route as it stands at `now`, with a standby if more work would need one.
pub spec fn Tour.is_at(self, route: [Stop], now: Time) -> Bool {
  @stops == readied(@day, @vehicle, route, now)
    and worked(@stops) == worked(route)
    and is_fixed_count(@day, @vehicle, @stops, @fixed, now)
}

pub fn Tour.at(day: Day, vehicle: Vehicle, route: [Stop], now: Time) -> Tour {
  proved require rules.is_valid_route(day, vehicle, worked(route))
  claim result.day == day and result.vehicle == vehicle and result.is_at(route, now)

  stops = ready_for_work(day, vehicle, route, now)
  Tour(day, vehicle, stops, fixed_count(day, vehicle, stops, now))
}

// Returns none if the route breaks a rule.
pub fn Tour.of(day: Day, vehicle: Vehicle, take stops: List<Stop>, fixed: Size = 0) -> Tour? {
  proved require fixes_standbys(stops, fixed)
  claim (result is not none) == rules.is_valid_route(day, vehicle, worked(old stops))
  claim if result is some(tour) {
    tour.day == day and tour.vehicle == vehicle and tour.stops == old stops and tour.fixed == fixed
  }

  if not rules.route_faults(day, vehicle, without_trailing_standbys(stops)).is_empty() {
    return none
  }

  Tour(day, vehicle, stops, fixed)
}

// For a route that's known to keep the rules.
pub fn Tour.new(day: Day, vehicle: Vehicle, take stops: List<Stop>, fixed: Size = 0) -> Tour {
  proved require rules.is_valid_route(day, vehicle, worked(stops)), fixes_standbys(stops, fixed)
  claim result.day == day and result.vehicle == vehicle
  claim result.stops == old stops and result.fixed == fixed

  times = timetable(day, vehicle, stops)
  route = without_trailing_standbys(stops)
  driving = if route.size == stops.size {
    times.driving
  } else {
    timetable(day, vehicle, route).driving
  }

  start = Site { place: vehicle.start, window: vehicle.shift, handling: 0 }
  var points: List<Point> = [point(start, vehicle.shift.opens, 0)]
  for at, visit in times.visits {
    invariant points.size == at + 1
    invariant every done in 0..=at { is_reached(points[done], day, vehicle, stops[..done]) }
    invariant every each in points { each.latest == each.site.window.closes }

    site = day.site(visit.stop) else Site { ..start, place: day.place(vehicle, visit.stop, at) }
    points.push(point(site, visit.departure, visit.load))
  }

  points.push(point(Site { ..start, place: vehicle.end }, times.finish, 0))

  for at in reverse 0..points.size - 1 {
    invariant every each in 0..=stops.size { is_reached(points[each], day, vehicle, stops[..each]) }
    invariant every done in at..=stops.size { leads_to(points[done], points[done + 1], day, stops) }

    next = points[at + 1]
    edit here = points[at]
    here.next_leg = if stops.is_empty() { 0 } else { day.travel[here.site.place][next.site.place] }
    here.latest = min(here.latest, next.latest - here.next_leg - here.site.handling)
  }

  Tour {
    day: proof_only(day),
    vehicle: proof_only(vehicle),
    stops,
    fixed,
    driving,
    standby_driving: times.driving - driving,
    capacity: vehicle.capacity,
    points,
  }
}

fn point(site: Site, departure: Int, load: Int) -> Point {
  Point { site, departure, load, next_leg: 0, latest: site.window.closes }
}

pub fn Tour.stops_with(self, job: JobId, insertion: Insertion) -> List<Stop> {
  require insertion.pickup_gap <= insertion.delivery_gap <= @stops.size
  claim result == with_job(@stops, job, insertion.pickup_gap, insertion.delivery_gap)

  var stops = copy @stops
  stops.insert(insertion.delivery_gap, delivery_of(job))
  stops.insert(insertion.pickup_gap, pickup_of(job))
  stops
}

// The job isn't on the route yet.
pub spec fn Tour.lacks(self, job: JobId) -> Bool {
  every stop in @stops { stop.job() != job }
}

// Whether the job can have its pickup in gap `first`, and its delivery in gap `second`.
pub spec fn Tour.fits(self, job: JobId, first: Int, second: Int, leeway: Leeway) -> Bool {
  opaque
  @fixed <= first <= second <= @stops.size
    and is_within(@day, @vehicle, with_job(@stops, job, first, second), leeway)
}

pub spec fn Tour.added_by(self, job: JobId, first: Int, second: Int) -> Int {
  opaque

  require 0 <= first <= second <= @stops.size

  route_driving(@day, @vehicle, with_job(@stops, job, first, second)) - @driving
}

// The job fits nowhere after the fixed stops.
pub spec fn Tour.refuses(self, job: JobId, leeway: Leeway) -> Bool {
  every first in 0..=@stops.size {
    every second in first..=@stops.size { not @fits(job, first, second, leeway) }
  }
}

// Wherever the job fits, it adds at least this much driving.
pub spec fn Tour.adds_at_least(self, job: JobId, least: Int, leeway: Leeway) -> Bool {
  every first in 0..=@stops.size {
    every second in first..=@stops.size {
      if @fits(job, first, second, leeway) { @added_by(job, first, second) >= least }
    }
  }
}

// The job fits there, and adds the driving that the insertion says.
pub spec fn Tour.allows(self, job: JobId, insertion: Insertion, leeway: Leeway) -> Bool {
  @fixed <= insertion.pickup_gap <= insertion.delivery_gap <= @stops.size
    and @fits(job, insertion.pickup_gap, insertion.delivery_gap, leeway)
    and @added_by(job, insertion.pickup_gap, insertion.delivery_gap) == insertion.added_driving
}

// More than any insertion can add, and small enough to add minutes to.
pub const unlimited = 1 << 60

// Returns the insertion after the fixed stops that adds the least driving, of those that keep the
// rules and add less than `below`. It misses none, even where a detour is quicker than the direct
// leg.
pub fn Tour.cheapest_insertion(
  self,
  day: Day,
  id: JobId,
  below: Int = unlimited,
  leeway: Leeway = Leeway {},
) -> Insertion? {
  proved require day == @day, @lacks(id)
  claim if result is some(found) { @allows(id, found, leeway) and found.added_driving < below }
  claim @adds_at_least(id, result?.added_driving else below, leeway)
  claim if below == unlimited { (result is none) == @refuses(id, leeway) }

  job = day.jobs[id]
  room = @capacity + leeway.load - job.load
  var best: Insertion? = none, limit = below

  // The least driving that the delivery can add in a gap after the pickup's. It may be negative.
  var least_detour = unlimited

  // The latest arrival at the stop after the pickup that leaves time to deliver beyond that stop.
  var deadline = too_early
  for pickup_gap in reverse @fixed..@points.size - 1 {
    invariant if best is some(found) { @allows(id, found, leeway) and limit < below }
    invariant every gap in pickup_gap + 1..=@stops.size {
      least_detour <= @detour_by(gap, job.delivery.place)
    }

    // The deadline rules out no delivery that fits.
    invariant @is_deadline(id, pickup_gap, deadline, leeway)

    // Nothing with its pickup in a gap that's done is cheaper than the best so far.
    invariant every first in pickup_gap..=@stops.size {
      every second in first..=@stops.size {
        if @fits(id, first, second, leeway) { @added_by(id, first, second) >= limit }
      }
    }

    before = @points[pickup_gap]
    if pickup_gap + 2 < @points.size {
      least_detour = min(least_detour, @detour(day, pickup_gap + 1, job.delivery.place))
      deadline = @deadline_in(day, id, pickup_gap, deadline, leeway)
    }

    to_pickup = day.travel[before.site.place][job.pickup.place]
    proof @pick_up(id, pickup_gap, leeway)
    if before.load > room or is_late(job.pickup, before.departure + to_pickup, leeway) { continue }

    // Drive on with the load aboard, and try its delivery in each gap. `added` leaves out the
    // drive across the current gap.
    var place = job.pickup.place, time = departure(job.pickup, before.departure + to_pickup)
    var added = @standby_driving + to_pickup - before.next_leg
    spec earlier_limit = limit
    for delivery_gap in pickup_gap..@points.size - 1 {
      invariant limit == (best?.added_driving else below) and limit <= earlier_limit
      invariant every second in pickup_gap..delivery_gap {
        if @fits(id, pickup_gap, second, leeway) { @added_by(id, pickup_gap, second) >= limit }
      }

      invariant if delivery_gap <= @stops.size {
        @is_carrying(id, pickup_gap, delivery_gap, place, time, added, leeway)
      }

      proof @deliver(id, pickup_gap, delivery_gap, leeway)
      next = @points[delivery_gap + 1]
      to_delivery = day.travel[place][job.delivery.place]
      onward = day.travel[job.delivery.place][next.site.place]
      if added + to_delivery + onward < limit
          and not is_late(job.delivery, time + to_delivery, leeway)
          and departure(job.delivery, time + to_delivery) + onward <= next.latest + leeway.minutes {
        limit = added + to_delivery + onward
        best = Insertion { pickup_gap, delivery_gap, added_driving: limit }
      }

      to_next = day.travel[place][next.site.place]
      proof if delivery_gap < @stops.size {
        @drive_on(id, pickup_gap, delivery_gap, leeway)
        @ends_of_gap(delivery_gap + 1)
      }

      // So none of the breaks below passes over a cheaper delivery that fits.
      prove every second in delivery_gap + 1..=@stops.size {
        if @fits(id, pickup_gap, second, leeway) {
          next.load <= room
            and time + to_next <= next.site.window.closes + leeway.minutes
            and @added_by(id, pickup_gap, second) >= added + to_next + least_detour
            and time + to_next + min(least_detour, 0) <= next.latest + leeway.minutes
            and (delivery_gap > pickup_gap or time + to_next <= deadline)
        }
      } by {
        @deliver_later(id, pickup_gap, delivery_gap, second, leeway)
      }

      if next.load > room or is_late(next.site, time + to_next, leeway) { break }

      // These only save time: no later gap can be cheap enough, or be reached in time.
      if added + to_next + least_detour >= limit { break }
      if time + to_next + min(least_detour, 0) > next.latest + leeway.minutes { break }
      if delivery_gap == pickup_gap and time + to_next > deadline { break }

      place = next.site.place
      time = departure(next.site, time + to_next)
      added += to_next - next.next_leg
    }
  }

  proof @adds_little(id, leeway)
  best
}

// The driving that's added by going through `place` in a gap.
fn Tour.detour(self, day: Day, gap: Size, place: PlaceId) -> Int {
  before = @points[gap]
  after = @points[gap + 1]
  day.travel[before.site.place][place] + day.travel[place][after.site.place] - before.next_leg
}

// The latest that a driver with the job aboard can reach the stop after this gap, and still deliver
// it further on with nothing late. `later` is the same for the next gap.
fn Tour.deadline_in(self, day: Day, id: JobId, gap: Size, later: Int, leeway: Leeway) -> Int {
  proved require day == @day, @lacks(id), @fixed <= gap < @stops.size
  proved require @is_deadline(id, gap + 1, later, leeway)
  claim @is_deadline(id, gap, result, leeway)

  delivery = day.jobs[id].delivery
  here = @points[gap + 1]
  next = @points[gap + 2]
  onward = day.travel[delivery.place][next.site.place]
  deliver_by = latest_arrival(delivery, next.latest + leeway.minutes - onward, leeway)
  leave_by = max(deliver_by - day.travel[here.site.place][delivery.place], later - here.next_leg)
  deadline = latest_arrival(here.site, leave_by, leeway)
  prove every first in @fixed..=gap {
    every second in gap + 1..=@stops.size {
      if @fits(id, first, second, leeway) {
        @next_arrival(@carrying(id, first, gap), gap) <= deadline
      }
    }
  } by {
    @ends_of_gap(gap)
    @deliver(id, first, gap + 1, leeway)
    @deliver_later(id, first, gap, second, leeway)
  }

  deadline
}

// A deadline that nobody can meet, since it's before the day begins.
const too_early = -1

fn latest_arrival(site: Site, leave_by: Int, leeway: Leeway) -> Int {
  start_by = min(site.window.closes + leeway.minutes, leave_by - site.handling)
  if start_by < site.window.opens { too_early } else { start_by }
}

fn is_late(site: Site, arrival: Int, leeway: Leeway) -> Bool {
  arrival > site.window.closes + leeway.minutes
}

fn departure(site: Site, arrival: Int) -> Int { max(arrival, site.window.opens) + site.handling }
