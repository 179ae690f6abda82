// What a replan starts from: a day that's under way, its plan, the time and who's going home early.
import ./changes
import ./day { Day, JobId, Plan, Time, VehicleId }
import ./draft { Draft }
import ./fixed { is_valid_once_trimmed }
import ./release { Releases }
import ./rules

// `drivers` has the vehicle that each job had in the dispatcher's plan, if it had one. `draft` is
// `before` as it stands at `now`, with its releases, and every other draft is worked up from that.
pub type Situation {
  pub readonly day: read Day,
  pub readonly before: Plan,
  pub readonly now: Time,
  pub readonly released: [VehicleId],
  pub readonly drivers: List<VehicleId?>,
  pub readonly draft: Draft,
}
  claim is_valid_once_trimmed(@day, @before)
  claim every job, driver in @drivers { driver is not none or @before.unassigned.has(job) }
  claim @draft.day == @day and @draft.unassigned == @before.unassigned
  claim @draft.tours.size == @before.routes.size
    and every at, tour in @draft.tours { tour.is_at(@before.routes[at], @now) }
  claim @draft.releases.are_for(@before, @released) and @draft.releases.have_work_of(@day, @now)

pub fn Situation.new(day: Day, before: Plan, now: Time, released: [VehicleId]) -> Situation {
  from day, released
  proved require is_valid_once_trimmed(day, before)
  claim result.day == day and result.before == before
  claim result.now == now and result.released == released

  drivers = changes.drivers(day, before)
  prove every job, driver in drivers { driver is not none or before.unassigned.has(job) } by {
    was_unassigned(day, before, job)
  }

  draft = Draft.at(day, before, now, Releases(day, before, now, released))
  Situation { day, before, now, released, drivers, draft }
}

// Starts again from a plan in which some work has been handed over, so that a released vehicle
// can't get that work back. `drivers` still come from the dispatcher's plan.
pub fn Situation.with_plan(self, plan: Plan) -> Situation {
  from self
  proved require is_valid_once_trimmed(@day, plan), plan.unassigned == @before.unassigned
  claim result.day == @day and result.before == plan
  claim result.now == @now and result.released == @released

  Situation { ..Situation(@day, plan, @now, @released), drivers: @drivers }
}

// The draft has this situation's past and releases, and has taken no job from its driver.
pub spec fn Situation.has_led_to(self, draft: Draft) -> Bool {
  draft.has_basis_of(@draft) and every job in draft.unassigned { @before.unassigned.has(job) }
}

// A job that's on no route is listed as unassigned.
proof fn was_unassigned(day: Day, plan: Plan, job: JobId) {
  require is_valid_once_trimmed(day, plan), job < day.jobs.size
  claim if changes.has_no_driver(plan, job) { plan.unassigned.has(job) }

  prove rules.is_accounted_for(plan, job)
}
