// A plan that's being worked on. It keeps every rule, and its fixed stops, after every change.
part proofs/draft

import ./day { Day, JobId, Plan, Stop, Time, VehicleId, pickup_of }
import ./fixed { is_valid_once_trimmed, same_work, trimmed, worked }
import ./insertion { Insertion, Leeway, with_job }
import ./release { Releases }
import ./rules
import ./timetable { fleet_driving }
import ./tour { Tour, fixes_standbys }

// The releases and tours are shared, so that a copy to experiment on is cheap. Only proofs see
// `day`, and `pasts`, which has each vehicle's fixed stops.
pub type Draft {
  pub readonly day: ProofOnly<Day>,
  pub readonly pasts: ProofOnly<List<List<Stop>>>,
  pub readonly releases: Frozen<Releases>,
  pub readonly tours: List<Frozen<Tour>>,
  pub readonly unassigned: List<JobId>,
}
  claim @tours.size == @day.vehicles.size
  claim every at, tour in @tours { tour.day == @day and @day.vehicles.get(at) == tour.vehicle }
  claim have_pasts(@tours, @pasts)
  claim are_allowed(@tours, @releases)
  claim every job in @unassigned { job < @day.jobs.size }
  claim every job in 0..@day.jobs.size { is_kept_once(@tours, @unassigned, job) }
  claim every method { @has_basis_of(old self) }

// A draft's basis is what no change to it may touch: its day, its fixed stops and its releases.
pub spec fn Draft.has_basis_of(self, other: Draft) -> Bool {
  @day == other.day and @pasts == other.pasts and identical(@releases, other.releases)
}

pub spec fn have_pasts(tours: [Frozen<Tour>], pasts: [List<Stop>]) -> Bool {
  tours.size == pasts.size and every at, tour in tours { tour.stops[..tour.fixed] == pasts[at] }
}

// No released vehicle has a job that it didn't already have.
pub spec fn are_allowed(tours: [Frozen<Tour>], releases: Releases) -> Bool {
  every at, tour in tours {
    every stop in tour.stops {
      if stop is :pickup(job) { releases.allows(at, job) }
    }
  }
}

spec fn times_made(tours: [Frozen<Tour>], stop: Stop) -> Int {
  tours.sum(tour => tour.stops.count(made => made == stop))
}

spec fn is_kept_once(tours: [Frozen<Tour>], unassigned: [JobId], job: JobId) -> Bool {
  listings = unassigned.count(listed => listed == job)
  times_made(tours, Stop.pickup(job)) + listings == 1
    and times_made(tours, Stop.delivery(job)) + listings == 1
}

// Starts with every job unassigned.
pub fn Draft.new(day: Day) -> Draft {
  claim result.day == day and every past in result.pasts { past.size == 0 }
  claim result.releases.by_vehicle.is_empty()

  tours = day.vehicles.map(vehicle => Frozen.of(Tour(day, vehicle, List<Stop>())))
  Draft {
    day: proof_only(day),
    pasts: proof_only(tours.map(tour => tour.stops)),
    releases: Frozen.of(Releases {}),
    tours,
    unassigned: day.job_ids(),
  }
}

// Starts with the plan's routes, as they stand at `now`.
pub fn Draft.at(day: Day, plan: Plan, now: Time, releases: Releases = Releases {}) -> Draft {
  proved require is_valid_once_trimmed(day, plan), releases.allows_plan(plan)
  require plan.unassigned.all(job => job < day.jobs.size)
  claim result.day == day
    and result.unassigned == plan.unassigned
    and result.releases == Frozen.of(releases)
  claim result.tours.size == plan.routes.size
  claim every at, tour in result.tours { tour.is_at(plan.routes[at], now) }

  var tours = List<Frozen<Tour>>()
  for vehicle, stops in plan.routes {
    invariant tours.size == vehicle and every at, tour in tours {
      tour.day == day and day.vehicles.get(at) == tour.vehicle and tour.is_at(plan.routes[at], now)
    }

    tours.push(Frozen.of(Tour.at(day, day.vehicles[vehicle], stops, now)))
  }

  prove every job in 0..day.jobs.size { is_kept_once(tours, plan.unassigned, job) } by {
    same_work(tours.map(tour => tour.stops), plan.routes, Stop.pickup(job))
    same_work(tours.map(tour => tour.stops), plan.routes, Stop.delivery(job))
  }

  spec pasts = tours.map(tour => tour.stops[..tour.fixed])
  Draft {
    day: proof_only(day),
    pasts: proof_only(pasts),
    releases: Frozen.of(releases),
    tours,
    unassigned: plan.unassigned,
  }
}

pub fn Draft.plan(self) -> Plan {
  claim rules.is_valid_plan(@day, result) and is_valid_once_trimmed(@day, result)
  claim result.routes.size == @tours.size
    and every at, tour in @tours { result.routes[at] == worked(tour.stops) }
  claim is_permutation(result.unassigned, @unassigned)

  trimmed(Plan { routes: @tours.map(tour => tour.stops), unassigned: @unassigned.sorted() })
}

// The driving that the report would give for this draft's routes.
pub spec fn Draft.true_driving(self) -> Int {
  fleet_driving(@day, @tours.map(tour => worked(tour.stops)))
}

pub fn Draft.driving(self) -> Int {
  claim result == @true_driving()

  @tours.sum(tour => tour.driving)
}

// A lower score is better: serving one more job outweighs any amount of driving.
pub fn Draft.score(self) -> (Int, Int) { (@unassigned.size, @driving()) }

// Takes these jobs off their routes. A route stays as it is if it would be late without them, as
// it can be when one of their stops is a shortcut, or if one of their stops is fixed.
pub fn Draft.unassign(edit self, day: Day, jobs: Set<JobId>) {
  proved require day == @day
  claim every job in old @unassigned { @unassigned.has(job) }

  for vehicle in 0..@tours.size {
    invariant @day == day and @tours.size == day.vehicles.size
    invariant every at, tour in @tours { tour.day == day and day.vehicles.get(at) == tour.vehicle }
    invariant have_pasts(@tours, @pasts) and are_allowed(@tours, @releases)
    invariant every job in @unassigned { job < day.jobs.size }
    invariant every job in 0..day.jobs.size { is_kept_once(@tours, @unassigned, job) }

    stops = @tours[vehicle].stops
    freed = stops.filter_map(stop => pickup_among(stop, jobs))
    fixed = @tours[vehicle].fixed
    if freed.is_empty() or stops[..fixed].any(stop => is_for(stop, jobs)) { continue }

    kept = stops.filter(stop => not is_for(stop, jobs))
    proof keeping_the_fixed_stops(stops, fixed, jobs)
    shorter = Frozen.of(Tour.of(day, day.vehicles[vehicle], kept, fixed) else continue)
    prove shorter.stops == stops.filter(stop => not is_for(stop, jobs))
    proof jobs_are_known(@tours[vehicle])
    prove every job in 0..day.jobs.size {
      is_kept_once(@tours.with_item_at(vehicle, shorter), @unassigned + freed, job)
    } by {
      taking_off(@tours, @unassigned, vehicle, shorter, jobs, job)
    }

    @tours[vehicle] = shorter
    @unassigned.append(freed)
  }
}

fn is_for(stop: Stop, jobs: Set<JobId>) -> Bool { stop.job() is some(job) and jobs.has(job) }

// The stop's job, if it's the pickup of one of these.
fn pickup_among(stop: Stop, jobs: Set<JobId>) -> JobId? {
  if stop is :pickup(job) and jobs.has(job) { job } else { none }
}

// Puts an unassigned job wherever it adds the least driving, if it fits anywhere. It passes over
// the vehicles for which `skips` is true, and released ones that didn't have the job.
pub fn Draft.assign(edit self, day: Day, job: JobId, skips: fn(VehicleId) -> Bool) {
  proved require day == @day, @unassigned.has(job)
  claim every other in old @unassigned { other == job or @unassigned.has(other) }
  claim every other in @unassigned { (old @unassigned).has(other) }

  // The job is assigned, or else nothing changes and it fits no vehicle that was tried. The last
  // part covers `fill`, which relies on it, and not a `skips` that draws random numbers.
  claim @unassigned.size == old @unassigned.size - 1 or identical(self, old self)
  claim if @unassigned.size == old @unassigned.size {
    every vehicle, tour in @tours {
      skips(vehicle) or not @releases.allows(vehicle, job) or tour.refuses(job, Leeway {})
    }
  }

  proof @on_no_route(job)
  var best: (VehicleId, Insertion)? = none, limit = tour.unlimited
  for vehicle, candidate in @tours {
    invariant if best is none {
      limit == tour.unlimited and every done in 0..vehicle {
        skips(done) or not @releases.allows(done, job) or @tours[done].refuses(job, Leeway {})
      }
    }

    invariant if best is some((chosen, place)) {
      chosen < @tours.size
        and @tours[chosen].allows(job, place, Leeway {})
        and @releases.allows(chosen, job)
    }

    if skips(vehicle) or not @releases.allows(vehicle, job) { continue }
    insertion = candidate.cheapest_insertion(day, job, limit) else continue
    best = (vehicle, insertion)
    limit = insertion.added_driving
  }

  (vehicle, insertion) = best else return
  proof @tours[vehicle].taking_on(job, insertion)
  stops = @tours[vehicle].stops_with(job, insertion)
  longer = Frozen.of(Tour(day, day.vehicles[vehicle], stops, @tours[vehicle].fixed))
  listing = @unassigned.find(job) else panic("callers prove that the job is unassigned")
  prove every each in 0..day.jobs.size {
    is_kept_once(@tours.with_item_at(vehicle, longer), @unassigned.swap_removed(listing), each)
  } by {
    putting_on(@tours, @unassigned, vehicle, longer, listing, insertion, each)
  }

  proof staying_allowed(@tours, @releases, vehicle, longer, job, insertion)
  @tours[vehicle] = longer
  _ = @unassigned.swap_remove(listing)
}

// Adds stops to the end of a route, for a vehicle that isn't released. They have to be both ends of
// some unassigned jobs, in an order that keeps the rules.
pub fn Draft.append(edit self, day: Day, vehicle: VehicleId, added: [Stop]) {
  proved require day == @day
  require vehicle < @tours.size, not @releases.has(vehicle)
  claim every job in @unassigned { (old @unassigned).has(job) }

  if not are_new_stops(added, @unassigned) { panic("a stop would be made twice") }
  stops = @tours[vehicle].stops + added
  longer = Frozen.of(
    Tour.of(day, day.vehicles[vehicle], stops, @tours[vehicle].fixed)
      else panic("the stops break a rule")
  )
  left = @unassigned.filter(job => not added.has(pickup_of(job)))
  prove every job in 0..day.jobs.size {
    is_kept_once(@tours.with_item_at(vehicle, longer), left, job)
  } by {
    appending(@tours, @unassigned, vehicle, longer, added, job)
  }

  @tours[vehicle] = longer
  @unassigned = left
}

// Each stop is for one of these jobs, and none is there twice.
fn are_new_stops(stops: [Stop], jobs: [JobId]) -> Bool {
  claim if result { are_new(stops, jobs) }

  stops.all(
    stop => stop.job() is some(job) and jobs.has(job) and stops.count(other => other == stop) == 1
  )
}

// Takes the stop at `from` to position `to` in its route, unless that would break a rule.
pub fn Draft.reorder(edit self, day: Day, vehicle: VehicleId, from: Size, to: Size) {
  proved require day == @day
  require vehicle < @tours.size
  require @tours[vehicle].fixed <= min(from, to), max(from, to) < @tours[vehicle].stops.size
  claim @unassigned == old @unassigned

  var stops = copy @tours[vehicle].stops
  stops.insert(to, stops.remove(from))
  fixed = @tours[vehicle].fixed
  reordered = Frozen.of(Tour.of(day, day.vehicles[vehicle], stops, fixed) else return)
  prove every job in 0..day.jobs.size {
    is_kept_once(@tours.with_item_at(vehicle, reordered), @unassigned, job)
  }

  @tours[vehicle] = reordered
}

// Goes back to the earlier route wherever the same stops have been reordered for no gain.
pub fn Draft.undo_needless_reordering(edit self, earlier: Draft) {
  proved require @has_basis_of(earlier)
  claim @unassigned == old @unassigned

  for vehicle, tour in earlier.tours {
    invariant @tours.size == earlier.tours.size and have_pasts(@tours, @pasts)
    invariant are_allowed(@tours, @releases)
    invariant every at, each in @tours {
      each.day == @day and @day.vehicles.get(at) == each.vehicle
    }

    invariant every job in 0..@day.jobs.size { is_kept_once(@tours, @unassigned, job) }

    later = @tours[vehicle]
    if later.driving < tour.driving or not are_same_stops(tour.stops, later.stops) { continue }

    prove every job in 0..@day.jobs.size {
      is_kept_once(@tours.with_item_at(vehicle, tour), @unassigned, job)
    } by {
      // Both of a job's stops are made as often as before.
      reordering(@tours, vehicle, tour, Stop.pickup(job))
      reordering(@tours, vehicle, tour, Stop.delivery(job))
    }

    @tours[vehicle] = tour
  }
}

// In any order. The sort is stable, so each job's pickup stays before its delivery.
fn are_same_stops(stops: [Stop], others: [Stop]) -> Bool {
  claim if result { is_permutation(stops, others) }

  stops.sorted_by(stop => stop.job() else 0) == others.sorted_by(stop => stop.job() else 0)
}

// No unassigned job fits into any route that may have it.
pub spec fn Draft.is_full(self) -> Bool {
  every job in @unassigned {
    every vehicle, tour in @tours {
      not @releases.allows(vehicle, job) or tour.refuses(job, Leeway {})
    }
  }
}

// Assigns jobs, most urgent first, until none that's left fits. One pass isn't enough, since a new
// stop can open a shortcut for a job that didn't fit before.
pub fn Draft.fill(edit self, day: Day) {
  proved require day == @day
  claim @is_full()
  claim @unassigned.size < old @unassigned.size or identical(self, old self)
  claim every job in @unassigned { (old @unassigned).has(job) }

  loop {
    decreases @unassigned.size

    spec before = self
    waiting = @unassigned.sorted_by(job => (day.jobs[job].delivery.window.closes, job))
    proof @listed_once()
    for at, job in waiting {
      invariant every later in at..waiting.size { @unassigned.has(waiting[later]) }
      invariant @unassigned.size < waiting.size or identical(self, before)
      invariant if @unassigned.size == waiting.size {
        every done in waiting[..at] {
          every vehicle, tour in @tours {
            not @releases.allows(vehicle, done) or tour.refuses(done, Leeway {})
          }
        }
      }

      @assign(day, job, _ => false)
    }

    if @unassigned.size == waiting.size { return }
  }
}

// The jobs that released vehicles still have to hand over.
pub fn Draft.not_handed_over(self) -> List<JobId> {
  claim every at, entry in @releases.by_vehicle {
    if entry is some(release) and @tours.get(at) is some(tour) {
      every stop in tour.stops {
        if stop is :pickup(job) and release.work.has(job) { result.has(job) }
      }
    }
  }

  var jobs = List<JobId>()
  for vehicle, entry in @releases.by_vehicle {
    if entry is some(release) { jobs.append(release.work_left(@tours[vehicle].stops)) }
  }

  jobs
}

// Takes a job off its route, and puts it on a vehicle for which `skips` is false. Returns false if
// either can't be done.
pub fn Draft.move(edit self, day: Day, job: JobId, skips: fn(VehicleId) -> Bool) -> Bool {
  proved require day == @day
  claim @unassigned == old @unassigned
  claim result or identical(self, old self)

  var moved = self
  moved.unassign(day, Set.of([job]))
  if not moved.unassigned.has(job) { return false }

  moved.assign(day, job, skips)
  if moved.unassigned != @unassigned { return false }

  self = moved
  true
}

// Moves these jobs to vehicles that aren't released, until none that's left fits, and returns the
// rest. As in `fill`, shortcuts may take more than one pass.
pub fn Draft.hand_over(edit self, day: Day, jobs: [JobId]) -> List<JobId> {
  proved require day == @day
  claim @unassigned == old @unassigned
  claim result.size < jobs.size or result.size == jobs.size and identical(self, old self)

  releases = @releases
  var waiting = copy jobs
  loop {
    decreases waiting.size
    invariant waiting.size < jobs.size or waiting.size == jobs.size and identical(self, old self)

    spec before = self
    var left = List<JobId>()
    for at, job in waiting {
      invariant left.size < at or left.size == at and identical(self, before)

      if not @move(day, job, vehicle => releases.has(vehicle)) { left.push(job) }
    }

    if left.size == waiting.size { return left }
    waiting = left
  }
}
