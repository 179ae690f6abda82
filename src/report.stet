// Words a plan for the dispatcher: each driver's stops, the unassigned jobs and any broken rules.
import unicode
import ./clock
import ./day { Day, JobId, Plan, Stop, Vehicle, Window }
import ./rules { Fault, Mentions, RouteFault }
import ./timetable { timetable }

// `faults` are the plan's own, from `rules.plan_faults`.
pub fn report(day: Day, plan: Plan, faults: [Fault]) -> Text {
  var sections = List<Text>()
  for vehicle, stops in plan.routes { sections.push(route(day, day.vehicles[vehicle], stops)) }
  if not plan.unassigned.is_empty() { sections.push(unassigned_jobs(day, plan)) }
  sections.push(if faults.is_empty() { summary(day, plan) } else { problems(day, faults) })
  sections.join("\n")
}

fn minutes(count: Int) -> Text { count.with_noun("minute", "minutes") }

fn span(window: Window) -> Text { "{clock.show(window.opens)}-{clock.show(window.closes)}" }

fn route(day: Day, vehicle: Vehicle, stops: [Stop]) -> Text {
  heading = "{vehicle.name} (capacity {vehicle.capacity}, shift {span(vehicle.shift)})"
  if stops.is_empty() { return "{heading}: no stops\n" }

  times = timetable(day, vehicle, stops)
  var rows: List<List<Text>> = [
    ["Stop", "Job", "Place", "Window", "Arrive", "Wait", "Leave", "Load"],
    ["start", "", day.places[vehicle.start], "", "", "", clock.show(vehicle.shift.opens), "0"],
  ]

  for visit in times.visits {
    site = day.site(visit.stop)
    rows.push([
      visit.stop.action.name,
      day.jobs[visit.stop.job].name,
      day.places[site.place],
      span(site.window),
      clock.show(visit.arrival),
      "{visit.wait}",
      clock.show(visit.departure),
      "{visit.load}",
    ])
  }

  rows.push(["end", "", day.places[vehicle.end], "", clock.show(times.finish)])
  grid = unicode.format_table(rows, [:left, :left, :left, :left, :right, :right, :right, :right])
  waiting = times.visits.sum(visit => visit.wait)

  var text = "{heading}: drives {minutes(times.driving)}, waits {minutes(waiting)}\n"
  for line in grid.lines() { text.add("  {line}\n") }
  text
}

fn unassigned_jobs(day: Day, plan: Plan) -> Text {
  var text = "Unassigned\n"
  for id in plan.unassigned {
    job = day.jobs[id]
    text.add("  {job.name} (load {job.load}, ")
    text.add("{day.places[job.pickup.place]} to {day.places[job.delivery.place]})\n")
  }

  text
}

fn summary(day: Day, plan: Plan) -> Text {
  var driving = 0
  for vehicle, stops in plan.routes {
    driving += timetable(day, day.vehicles[vehicle], stops).driving
  }

  planned = day.jobs.size - plan.unassigned.size
  used = plan.routes.count(stops => not stops.is_empty())
  "The plan keeps every rule. It serves {planned} of {day.jobs.size.with_noun("job", "jobs")} "
    + "with {used.with_noun("vehicle", "vehicles")} and {minutes(driving)} of driving.\n"
}

fn problems(day: Day, faults: [Fault]) -> Text {
  var text = "The plan has {faults.size.with_noun("problem", "problems")}:\n"
  for fault in faults {
    sentence = match fault {
      :on_route(id, found) => "{day.vehicles[id].name}: {route_fault(day, day.vehicles[id], found)}"
      :miscounted(job, mentions) => miscount(day, job, mentions)
    }

    text.add("  {sentence}.\n")
  }

  text
}

fn stop_name(day: Day, stop: Stop) -> Text { "the {stop.action.name} of {day.jobs[stop.job].name}" }

fn route_fault(day: Day, vehicle: Vehicle, fault: RouteFault) -> Text {
  match fault {
    :unpaired(stop) => match stop.action {
      :pickup => "{stop_name(day, stop)} has no delivery after it on this route"
      :delivery => "{stop_name(day, stop)} has no pickup before it on this route"
    }
    :late(visit) =>
      "{stop_name(day, visit.stop)} is " + lateness(visit.arrival, day.site(visit.stop).window)
    :overloaded(visit) => "{stop_name(day, visit.stop)} leaves {visit.load} aboard, "
      + "{visit.load - vehicle.capacity} over capacity"
    :past_shift(finish) =>
      "the shift's last drive, to {day.places[vehicle.end]}, is " + lateness(finish, vehicle.shift)
  }
}

fn lateness(arrival: Int, window: Window) -> Text {
  "{minutes(arrival - window.closes)} late "
    + "(arrives {clock.show(arrival)}, due by {clock.show(window.closes)})"
}

fn miscount(day: Day, job: JobId, mentions: Mentions) -> Text {
  name = day.jobs[job].name
  stops = "{mentions.pickups.with_noun("pickup", "pickups")} and "
    + mentions.deliveries.with_noun("delivery", "deliveries")

  match (mentions.pickups + mentions.deliveries, mentions.unassigned) {
    (0, 0) => "{name} is neither planned nor listed as unassigned"
    (0, listings) => "{name} is listed as unassigned {listings} times"
    (_, 0) => "{name} has {stops}, and needs one of each"
    else => "{name} is listed as unassigned, but has {stops}"
  }
}
