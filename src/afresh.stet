// Plans the jobs with no driver afresh, for just the spare vehicles. That moves nobody's job, and
// can pack those vehicles far better than adding jobs one at a time.
import ./day { Day, JobId, Stop, Vehicle, VehicleId, Window }
import ./draft { Draft }
import ./planner
import ./rules { can_do_alone }
import ./timetable { timetable }

// A vehicle is spare if it isn't released, all its stops are fixed, and its shift outlasts them. So
// it needn't be idle. `rest` is the vehicle as if its day began when and where those stops end.
data Spare { id: VehicleId, rest: Vehicle }

// Adds the unassigned jobs one at a time, or plans them afresh first if that does better.
pub fn with_jobs_added(day: Day, start: Draft, rounds: Size, seed: u64) -> Draft {
  proved require start.day == day
  claim result.has_basis_of(start)
  claim every job in result.unassigned { start.unassigned.has(job) }

  var piecemeal = start
  piecemeal.fill(day)

  // Planning takes time, so it's only tried for a job that it could serve. Most replans have none.
  spares = spare_vehicles(day, start)
  if not piecemeal.unassigned.any(job => suits_any(day, spares, job)) { return piecemeal }

  jobs = start.unassigned.sorted().filter(job => suits_any(day, spares, job))
  part = Day {
    ..day,
    vehicles: spares.map(spare => spare.rest),
    jobs: jobs.map(job => day.jobs[job]),
  }

  var planned = start
  for at, stops in planner.make_plan(part, rounds, seed).routes {
    planned.append(day, spares[at].id, stops.map(stop => renumbered(stop, jobs)))
  }

  planned.fill(day)
  if planned.score() < piecemeal.score() { planned } else { piecemeal }
}

fn spare_vehicles(day: Day, draft: Draft) -> List<Spare> {
  var spares = List<Spare>()
  for id, tour in draft.tours {
    if draft.releases.has(id) or tour.fixed < tour.stops.size { continue }
    var rest = copy day.vehicles[id]
    if timetable(day, rest, tour.stops).visits.last() is some(last) {
      if last.departure > rest.shift.closes { continue }
      rest.start = day.place(rest, last.stop, tour.stops.size - 1)
      rest.shift = Window { opens: last.departure, closes: rest.shift.closes }
    }

    spares.push(Spare { id, rest })
  }

  spares
}

fn suits_any(day: Day, spares: [Spare], job: JobId) -> Bool {
  spares.any(spare => can_do_alone(day, spare.rest, job))
}

fn renumbered(stop: Stop, jobs: [JobId]) -> Stop {
  match stop {
    :pickup(at) => :pickup(jobs[at])
    :delivery(at) => :delivery(jobs[at])
    :standby(_) => stop
  }
}
