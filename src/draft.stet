// A plan that's being worked on. Every route keeps the rules after every change.
import ./day { Day, JobId, Plan, Stop, VehicleId }
import ./insertion { Insertion }
import ./tour { Tour }

// The tours are shared, so that a copy to experiment on is cheap. Only proofs see `day`.
pub type Draft {
  pub readonly day: ProofOnly<Day>,
  pub readonly tours: List<Frozen<Tour>>,
  pub readonly unassigned: List<JobId>,
}
  claim @tours.size == @day.vehicles.size
  claim every at, tour in @tours { tour.day == @day and @day.vehicles.get(at) == tour.vehicle }

// Starts with every job unassigned.
pub fn Draft.new(day: Day) -> Draft {
  claim result.day == day

  tours = day.vehicles.map(vehicle => Frozen.of(Tour(day, vehicle, List<Stop>())))
  Draft {
    day: proof_only(day),
    tours,
    unassigned: List.filled_by(day.jobs.size, job => JobId(job)),
  }
}

pub fn Draft.plan(self) -> Plan {
  Plan { routes: @tours.map(tour => tour.stops), unassigned: @unassigned.sorted() }
}

pub fn Draft.driving(self) -> Int { @tours.sum(tour => tour.driving) }

// A lower score is better: serving one more job outweighs any amount of driving.
pub fn Draft.score(self) -> (Int, Int) { (@unassigned.size, @driving()) }

// Takes these jobs off their routes. A route stays as it is if it would be late without them, as
// it can be when one of their stops is a shortcut.
pub fn Draft.unassign(edit self, day: Day, jobs: Set<JobId>) {
  proved require day == @day
  claim @day == day

  for vehicle in 0..@tours.size {
    stops = @tours[vehicle].stops
    removed = stops.filter(stop => stop.action is :pickup and jobs.has(stop.job))
    if removed.is_empty() { continue }

    kept = stops.filter(stop => not jobs.has(stop.job))
    @tours[vehicle] = Frozen.of(Tour.of(day, day.vehicles[vehicle], kept) else continue)
    for stop in removed { @unassigned.push(stop.job) }
  }
}

// Puts an unassigned job wherever it adds the least driving, if it fits anywhere. It passes over
// the vehicles for which `skips` is true.
pub fn Draft.assign(edit self, day: Day, job: JobId, skips: fn(VehicleId) -> Bool) {
  proved require day == @day
  claim @day == day

  var best: (VehicleId, Insertion)? = none, limit = tour.unlimited
  for vehicle, candidate in @tours {
    if skips(vehicle) { continue }
    insertion = candidate.cheapest_insertion(day, job, limit) else continue
    best = (vehicle, insertion)
    limit = insertion.added_driving
  }

  (vehicle, insertion) = best else return
  stops = @tours[vehicle].stops_with(job, insertion)
  longer = Tour.of(day, day.vehicles[vehicle], stops) else panic("an insertion keeps the rules")
  @tours[vehicle] = Frozen.of(longer)
  _ = @unassigned.swap_remove(@unassigned.find(job) else panic("the job was unassigned"))
}

// Assigns jobs, most urgent first, until none that's left fits. One pass isn't enough, since a new
// stop can open a shortcut for a job that didn't fit before.
pub fn Draft.fill(edit self, day: Day) {
  proved require day == @day
  claim @day == day

  loop {
    waiting = @unassigned.sorted_by(job => (day.jobs[job].delivery.window.closes, job))
    for job in waiting { @assign(day, job, _ => false) }
    if @unassigned.size == waiting.size { return }
  }
}
