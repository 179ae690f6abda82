// Why no change to a draft can lose a job, plan one twice or give one to a released vehicle.
part of draft

proof fn jobs_are_known(tour: Tour) {
  claim every stop in tour.stops {
    if stop.job() is some(job) { job < tour.day.jobs.size }
  }
}

pub proof fn Draft.listed_once(self) {
  claim @unassigned.all_distinct(job => job)

  prove every job in @unassigned { @unassigned.count(listed => listed == job) <= 1 }
}

proof fn Draft.on_no_route(self, job: JobId) {
  require @unassigned.has(job)
  claim every at in 0..@tours.size { @tours[at].lacks(job) } by {
    prove is_kept_once(@tours, @unassigned, job)
    swapping_a_tour(@tours, at, @tours[at], Stop.pickup(job))
  }
}

// A route has both of a job's stops, or neither.
proof fn both_or_neither(tour: Tour, job: JobId) {
  pickup = Stop.pickup(job)
  delivery = Stop.delivery(job)
  claim tour.stops.has(pickup) == tour.stops.has(delivery)
}

proof fn swapping_a_tour(tours: [Frozen<Tour>], vehicle: Int, other: Frozen<Tour>, stop: Stop) {
  require 0 <= vehicle < tours.size

  before = tours[vehicle].stops.count(made => made == stop)
  claim times_made(tours.with_item_at(vehicle, other), stop)
    == times_made(tours, stop) - before + other.stops.count(made => made == stop)
  claim before <= times_made(tours, stop)
}

proof fn taking_off(
  tours: [Frozen<Tour>],
  unassigned: [JobId],
  vehicle: Int,
  shorter: Frozen<Tour>,
  jobs: Set<JobId>,
  job: JobId,
) {
  require 0 <= vehicle < tours.size, is_kept_once(tours, unassigned, job)

  stops = tours[vehicle].stops

  require shorter.stops == stops.filter(stop => not is_for(stop, jobs))

  freed = stops.filter_map(stop => pickup_among(stop, jobs))
  claim is_kept_once(tours.with_item_at(vehicle, shorter), unassigned + freed, job)

  pickup = Stop.pickup(job)
  delivery = Stop.delivery(job)
  swapping_a_tour(tours, vehicle, shorter, pickup)
  swapping_a_tour(tours, vehicle, shorter, delivery)
  both_or_neither(tours[vehicle], job)
  pickups = stops.count(made => made == pickup)
  prove stops.count(made => made == delivery) == pickups
  prove shorter.stops.count(made => made == pickup) == if jobs.has(job) { 0 } else { pickups }
  prove shorter.stops.count(made => made == delivery) == if jobs.has(job) { 0 } else { pickups }
  counting_freed(stops, jobs, job)
}

proof fn counting_freed(stops: [Stop], jobs: Set<JobId>, job: JobId) {
  claim stops.filter_map(stop => pickup_among(stop, jobs)).count(listed => listed == job)
    == if jobs.has(job) { stops.count(made => made == Stop.pickup(job)) } else { 0 }

  if stops.size > 0 { counting_freed(stops[..stops.size - 1], jobs, job) }
}

proof fn keeping_the_fixed_stops(stops: [Stop], fixed: Int, jobs: Set<JobId>) {
  require fixes_standbys(stops, fixed), every stop in stops[..fixed] { not is_for(stop, jobs) }

  kept = stops.filter(stop => not is_for(stop, jobs))
  claim fixes_standbys(kept, fixed) and kept[..fixed] == stops[..fixed]
}

proof fn reordering(tours: [Frozen<Tour>], vehicle: Int, other: Frozen<Tour>, stop: Stop) {
  require 0 <= vehicle < tours.size, is_permutation(other.stops, tours[vehicle].stops)
  claim times_made(tours.with_item_at(vehicle, other), stop) == times_made(tours, stop)
}

proof fn putting_on(
  tours: [Frozen<Tour>],
  unassigned: [JobId],
  vehicle: Int,
  longer: Frozen<Tour>,
  listing: Int,
  insertion: Insertion,
  job: JobId,
) {
  require 0 <= vehicle < tours.size,
    0 <= listing < unassigned.size,
    is_kept_once(tours, unassigned, job)

  stops = tours[vehicle].stops

  require insertion.pickup_gap <= insertion.delivery_gap <= stops.size
  require longer.stops
    == with_job(stops, unassigned[listing], insertion.pickup_gap, insertion.delivery_gap)

  claim is_kept_once(tours.with_item_at(vehicle, longer), unassigned.swap_removed(listing), job)

  pickup = Stop.pickup(job)
  delivery = Stop.delivery(job)
  for_job = unassigned[listing]
  counting_with_job(stops, for_job, insertion.pickup_gap, insertion.delivery_gap, pickup)
  counting_with_job(stops, for_job, insertion.pickup_gap, insertion.delivery_gap, delivery)
}

proof fn counting_with_job(stops: [Stop], job: JobId, first: Int, second: Int, stop: Stop) {
  require 0 <= first <= second <= stops.size
  claim with_job(stops, job, first, second).count(made => made == stop)
    == stops.count(made => made == stop) + Int(stop.job() == job)

  count_join(stops[..first], stops[first..second], made => made == stop)
  count_join(stops[..first] + stops[first..second], stops[second..], made => made == stop)
}

proof fn staying_allowed(
  tours: [Frozen<Tour>],
  releases: Releases,
  vehicle: VehicleId,
  longer: Frozen<Tour>,
  job: JobId,
  insertion: Insertion,
) {
  require vehicle < tours.size, are_allowed(tours, releases), releases.allows(vehicle, job)

  stops = tours[vehicle].stops

  require insertion.pickup_gap <= insertion.delivery_gap <= stops.size
  require longer.stops == with_job(stops, job, insertion.pickup_gap, insertion.delivery_gap)

  claim are_allowed(tours.with_item_at(vehicle, longer), releases)
}

spec fn are_new(stops: [Stop], jobs: [JobId]) -> Bool {
  every stop in stops {
    stop.job() is some(job) and jobs.has(job) and stops.count(other => other == stop) == 1
  }
}

proof fn appending(
  tours: [Frozen<Tour>],
  unassigned: [JobId],
  vehicle: Int,
  longer: Frozen<Tour>,
  added: [Stop],
  job: JobId,
) {
  require 0 <= vehicle < tours.size, is_kept_once(tours, unassigned, job)
  require longer.stops == tours[vehicle].stops + added, are_new(added, unassigned)

  left = unassigned.filter(each => not added.has(pickup_of(each)))
  claim is_kept_once(tours.with_item_at(vehicle, longer), left, job)

  pickup = Stop.pickup(job)
  delivery = Stop.delivery(job)
  swapping_a_tour(tours, vehicle, longer, pickup)
  swapping_a_tour(tours, vehicle, longer, delivery)
  both_or_neither(longer, job)
  prove added.has(pickup) == added.has(delivery)
  prove added.count(made => made == pickup) == Int(added.has(pickup))
  prove left.count(listed => listed == job)
    == unassigned.count(listed => listed == job) - Int(added.has(pickup))
}
