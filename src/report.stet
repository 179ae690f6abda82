// Words a plan for the dispatcher: each driver's stops, the unassigned jobs and any broken rules.
import unicode
import ./changes { Change }
import ./clock { Now }
import ./day { Day, JobId, Plan, Stop, Vehicle, VehicleId, Window }
import ./fixed { readied, trimming_is_safe }
import ./harm
import ./obstacles { Obstacle }
import ./rules { Fault, Mentions, RouteFault }
import ./timetable { timetable, total_driving }
import ./insertion { Insertion }
import ./tour { Tour }

// `faults` are the plan's own, from `rules.plan_faults`. `now` and `released` only affect the
// reasons. Only a replanned day has `changes`.
pub fn report(
  day: Day,
  plan: Plan,
  faults: [Fault],
  now: Now = Now {},
  changes: List<Change>? = none,
  released: [VehicleId] = [],
) -> Text {
  // So no report says that a plan keeps every rule unless it does.
  proved require faults.is_empty() == rules.is_valid_plan(day, plan)

  var sections = List<Text>()
  for vehicle, stops in plan.routes { sections.push(route(day, day.vehicles[vehicle], stops)) }
  if not plan.unassigned.is_empty() {
    sections.push(
      if faults.is_empty() {
        explained_jobs(day, plan, now, released)
      } else {
        listed_jobs(day, plan)
      }
    )
  }

  if changes is some(made) { sections.push(listed_changes(day, made)) }
  sections.push(if faults.is_empty() { summary(day, plan) } else { problems(day, faults) })
  sections.join("\n")
}

fn minutes(count: Int) -> Text { count.with_noun("minute", "minutes") }

fn span(window: Window) -> Text { "{clock.show(window.opens)}-{clock.show(window.closes)}" }

fn route(day: Day, vehicle: Vehicle, stops: [Stop]) -> Text {
  heading = "{vehicle.name} (capacity {vehicle.capacity}, shift {span(vehicle.shift)})"
  if stops.is_empty() { return "{heading}: no stops\n" }

  times = timetable(day, vehicle, stops)
  var rows: List<List<Text>> = [
    ["Stop", "Job", "Place", "Window", "Arrive", "Wait", "Leave", "Load"],
    ["start", "", day.places[vehicle.start], "", "", "", clock.show(vehicle.shift.opens), "0"],
  ]

  for at, visit in times.visits {
    rows.push([
      visit.stop.word(),
      visit.stop.job().map(job => day.jobs[job].name) else "",
      day.places[day.place(vehicle, visit.stop, at)],
      day.site(visit.stop).map(site => span(site.window)) else "",
      clock.show(visit.arrival),
      "{visit.wait}",
      clock.show(visit.departure),
      "{visit.load}",
    ])
  }

  rows.push(["end", "", day.places[vehicle.end], "", clock.show(times.finish)])
  grid = unicode.format_table(rows, [:left, :left, :left, :left, :right, :right, :right, :right])
  waiting = times.visits.sum(visit => visit.wait)

  var text = "{heading}: drives {minutes(times.driving)}, waits {minutes(waiting)}\n"
  for line in grid.lines() { text.add("  {line}\n") }
  text
}

fn job_line(day: Day, id: JobId) -> Text {
  job = day.jobs[id]
  trip = "{day.places[job.pickup.place]} to {day.places[job.delivery.place]}"
  "  {job.name} (load {job.load}, {trip})\n"
}

// What blocks a job depends on the routes, so it means little while they break the rules.
fn listed_jobs(day: Day, plan: Plan) -> Text {
  "Unassigned (mend the plan's problems to see what blocks these)\n"
    + plan.unassigned.map(job => job_line(day, job)).join("")
}

fn explained_jobs(day: Day, plan: Plan, now: Now, released: [VehicleId]) -> Text {
  proved require rules.is_valid_plan(day, plan)

  var tours = List<Tour>()
  for vehicle, stops in plan.routes {
    invariant tours.size == vehicle and every at, tour in tours {
      tour.day == day
        and day.vehicles.get(at) == tour.vehicle
        and tour.stops == readied(day, tour.vehicle, plan.routes[at], now.time)
    }

    proof trimming_is_safe(day, day.vehicles[vehicle], stops)
    tours.push(Tour.at(day, day.vehicles[vehicle], stops, now.time))
  }

  is_under_way = now.is_given or plan.has_standby()
  var text = "Unassigned\n"
  for job in plan.unassigned {
    text.add(job_line(day, job))
    proof harm.no_job_is_forgotten(day, plan, job)
    for reason in reasons(day, tours, job, is_under_way, released) { text.add("    {reason}\n") }
  }

  text
}

data Blocked { vehicle: VehicleId, obstacle: Obstacle }

// Gives one line for each kind of obstacle, so that a large fleet doesn't bury the answer. The
// line has the details of the vehicle that came closest.
fn reasons(
  day: Day,
  tours: [Tour],
  job: JobId,
  is_under_way: Bool = false,
  released: [VehicleId] = [],
) -> List<Text> {
  proved require every at, tour in tours {
    tour.day == day and day.vehicles.get(at) == tour.vehicle and tour.lacks(job)
  }

  if tours.is_empty() { return ["There are no vehicles."] }

  var all = List<Blocked>()
  for vehicle, tour in tours {
    if released.has(vehicle) { continue }
    all.push(Blocked {
      vehicle,
      obstacle: obstacles.obstacle(day, day.vehicles[vehicle], tour, job),
    })
  }

  if all.is_empty() { return ["Every vehicle is released."] }
  by_kind(day, all).map(group => reason(day, tours, group, is_under_way))
}

// Both have the same kind of obstacle, and the first came at least as close to taking the job.
spec fn is_as_close(day: Day, first: Blocked, second: Blocked) -> Bool {
  match (first.obstacle, second.obstacle) {
    (:nothing(a), :nothing(b)) => a.added_driving <= b.added_driving
    (:no_room(a), :no_room(b)) => a.excess <= b.excess
    (:no_time(a), :no_time(b)) => a.excess <= b.excess
    (:out_of_reach(a), :out_of_reach(b)) => a.excess <= b.excess
    (:too_big, :too_big) => (day.vehicles.get(first.vehicle)?.capacity else 0)
      >= (day.vehicles.get(second.vehicle)?.capacity else 0)
    else => false
  }
}

// The group has every vehicle with its kind of obstacle and no other, and the closest is first.
spec fn is_group(day: Day, all: [Blocked], group: [Blocked]) -> Bool {
  group.first() is some(closest)
    and (every other in group { all.has(other) and is_as_close(day, closest, other) })
    and (every other in all {
      if is_as_close(day, closest, other) or is_as_close(day, other, closest) { group.has(other) }
    })
}

// Returns a group for each kind of obstacle, with the vehicle that came closest first.
fn by_kind(day: Day, all: [Blocked]) -> List<List<Blocked>> {
  require all.all(blocked => blocked.vehicle < day.vehicles.size)
  claim every group in result { is_group(day, all, group) }
  claim every blocked in all {
    any group in result { group.has(blocked) }
  }

  var groups = List<List<Blocked>>()
  for kind in 0..kind_count {
    invariant every blocked in all {
      if rank(day, blocked).0 < kind {
        any group in groups { group.has(blocked) }
      }
    }

    var group = all.filter(blocked => rank(day, blocked).0 == kind)
    group.sort_by(blocked => rank(day, blocked).1)
    if not group.is_empty() { groups.push(group) }
  }

  groups
}

const kind_count = 5

// Orders the kinds from the easiest for a dispatcher to get past, and each by how close it came.
fn rank(day: Day, blocked: Blocked) -> (Int, Int) {
  match blocked.obstacle {
    :nothing(insertion) => (0, insertion.added_driving)
    :no_room(miss) => (1, miss.excess)
    :no_time(miss) => (2, miss.excess)
    :out_of_reach(miss) => (3, miss.excess)
    :too_big => (4, -day.vehicles[blocked.vehicle].capacity)
  }
}

fn reason(day: Day, tours: [Tour], group: [Blocked], is_under_way: Bool) -> Text {
  // So "at best" is never said of a vehicle that another one beats.
  proved require every other in group { is_as_close(day, group[0], other) }

  closest = day.vehicles[group[0].vehicle]
  names = match group {
    [_] => closest.name
    [_, other] => "{closest.name} and {day.vehicles[other.vehicle].name}"
    else => "{closest.name} and {group.size - 1} other vehicles"
  }

  on_closest = if group.size > 1 { " on {closest.name}" } else { "" }
  only_job = if is_under_way { "the only job left" } else { "the only job" }
  match group[0].obstacle {
    :nothing(insertion) =>
      "Fits on {names}. To add it{on_closest}, {placing(day, tours[group[0].vehicle], insertion)}."
    :no_room(miss) => "No room on {names} at a time that works. At best{on_closest}, {route_fault(day, closest, miss.fault)}."
    :no_time(miss) => "No time on {names} between other jobs. At best{on_closest}, {route_fault(day, closest, miss.fault)}."
    :out_of_reach(miss) => "Out of reach for {names}. Even as {only_job}{on_closest}, {route_fault(day, closest, miss.fault)}."
    :too_big => "Too big for {names}. The capacity of {closest.name} is {closest.capacity}."
  }
}

fn placing(day: Day, tour: Tour, insertion: Insertion) -> Text {
  pickup = if insertion.pickup_gap == 0 {
    "first"
  } else {
    "after {stop_name(day, tour.stops[insertion.pickup_gap - 1])}"
  }

  delivery = if insertion.delivery_gap == insertion.pickup_gap {
    "next"
  } else {
    "after {stop_name(day, tour.stops[insertion.delivery_gap - 1])}"
  }

  "pick it up {pickup}, and deliver it {delivery}"
}

fn listed_changes(day: Day, changes: [Change]) -> Text {
  if changes.is_empty() { return "Changes\n  None.\n" }

  var text = "Changes\n"
  for change in changes {
    sentence = match change {
      :cancelled(name) => "{name}: cancelled"
      :added(job, to) => "{day.jobs[job].name}: added to {day.vehicles[to].name}"
      :moved(job, from, to) =>
        "{day.jobs[job].name}: moved from {day.vehicles[from].name} to {day.vehicles[to].name}"
      :route_changed(vehicle) => "{day.vehicles[vehicle].name}: route changed"
      :released(vehicle, none) => "{day.vehicles[vehicle].name}: released, no stops"
      :released(vehicle, some(finish)) =>
        "{day.vehicles[vehicle].name}: released, finishes at {clock.show(finish)}"
      :still_has(vehicle, job, is_to_collect) => {
        task = if is_to_collect { "collect and deliver" } else { "deliver" }
        "{day.vehicles[vehicle].name}: still has to {task} {day.jobs[job].name}"
      }
    }

    text.add("  {sentence}.\n")
  }

  text
}

fn summary(day: Day, plan: Plan) -> Text {
  driving = total_driving(day, plan)
  planned = day.jobs.size - plan.unassigned.size
  used = plan.routes.count(stops => not stops.is_empty())
  "The plan keeps every rule. It serves {planned} of {day.jobs.size.with_noun("job", "jobs")} "
    + "with {used.with_noun("vehicle", "vehicles")} and {minutes(driving)} of driving.\n"
}

fn problems(day: Day, faults: [Fault]) -> Text {
  var text = "The plan has {faults.size.with_noun("problem", "problems")}:\n"
  for fault in faults {
    sentence = match fault {
      :on_route(id, found) => "{day.vehicles[id].name}: {route_fault(day, day.vehicles[id], found)}"
      :miscounted(job, mentions) => miscount(day, job, mentions)
    }

    text.add("  {sentence}.\n")
  }

  text
}

fn stop_name(day: Day, stop: Stop) -> Text {
  match stop {
    :pickup(job) | :delivery(job) => "the {stop.word()} of {day.jobs[job].name}"
    :standby(until) => "a standby until {clock.show(until)}"
  }
}

fn route_fault(day: Day, vehicle: Vehicle, fault: RouteFault) -> Text {
  match fault {
    :unpaired(stop) => if stop is :pickup(_) {
      "{stop_name(day, stop)} has no delivery after it on this route"
    } else {
      "{stop_name(day, stop)} has no pickup before it on this route"
    }
    :late(visit) =>
      "{stop_name(day, visit.stop)} is " + lateness(visit.arrival, rules.missed_window(day, visit))
    :overloaded(visit) => "{stop_name(day, visit.stop)} leaves {visit.load} aboard, "
      + "{visit.load - vehicle.capacity} over capacity"
    :past_shift(finish) =>
      "the end of the shift at {day.places[vehicle.end]} is " + lateness(finish, vehicle.shift)
  }
}

fn lateness(arrival: Int, window: Window) -> Text {
  "{minutes(arrival - window.closes)} late "
    + "(arrives {clock.show(arrival)}, due by {clock.show(window.closes)})"
}

fn miscount(day: Day, job: JobId, mentions: Mentions) -> Text {
  name = day.jobs[job].name
  stops = "{mentions.pickups.with_noun("pickup", "pickups")} and "
    + mentions.deliveries.with_noun("delivery", "deliveries")

  match (mentions.pickups + mentions.deliveries, mentions.unassigned) {
    (0, 0) => "{name} is neither planned nor listed as unassigned"
    (0, listings) => "{name} is listed as unassigned {listings} times"
    (_, 0) => "{name} has {stops}, and needs one of each"
    else => "{name} is listed as unassigned, but has {stops}"
  }
}
