// A plan that's being worked on. Every route keeps the rules after every change.
import ./day { Day, JobId, Plan, Stop, VehicleId }
import ./tour { Insertion, Tour }

// The tours are shared, so that a copy to experiment on is cheap.
pub type Draft { pub readonly tours: List<Frozen<Tour>>, pub readonly unassigned: List<JobId> }

// Starts with every job unassigned.
pub fn Draft.new(day: Day) -> Draft {
  tours = day.vehicles.map(vehicle => {
    Frozen.of(Tour.of(day, vehicle, List<Stop>()) else panic("an empty route breaks no rule"))
  })

  Draft { tours, unassigned: List.filled_by(day.jobs.size, job => JobId(job)) }
}

pub fn Draft.plan(self) -> Plan {
  Plan { routes: @tours.map(tour => tour.stops), unassigned: @unassigned.sorted() }
}

// Puts an unassigned job wherever it adds the least driving. Returns false if it fits nowhere.
pub fn Draft.assign(edit self, day: Day, job: JobId) -> Bool {
  var best: (VehicleId, Insertion)? = none, limit = tour.unlimited
  for vehicle, candidate in @tours {
    insertion = candidate.cheapest_insertion(day, day.jobs[job], limit) else continue
    best = (vehicle, insertion)
    limit = insertion.added_driving
  }

  (vehicle, insertion) = best else return false
  stops = @tours[vehicle].stops_with(job, insertion)
  longer = Tour.of(day, day.vehicles[vehicle], stops) else panic("an insertion keeps the rules")
  @tours[vehicle] = Frozen.of(longer)
  _ = @unassigned.swap_remove(@unassigned.find(job) else panic("the job was unassigned"))
  true
}

// Assigns jobs, most urgent first, until none that's left fits. One pass isn't enough, since a new
// stop can open a shortcut for a job that didn't fit before.
pub fn Draft.fill(edit self, day: Day) {
  loop {
    waiting = @unassigned.sorted_by(job => (day.jobs[job].delivery.window.closes, job))
    for job in waiting { _ = @assign(day, job) }
    if @unassigned.size == waiting.size { return }
  }
}
