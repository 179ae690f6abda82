// Why the worst fault of the try with the least leeway is the nearest miss.
part of obstacles

proof fn no_fault_is_greater(
  day: Day,
  vehicle: Vehicle,
  stops: [Stop],
  faults: [RouteFault],
  most: Size,
) {
  require every at in 0..stops.size { rules.lists_stop(faults, day, vehicle, stops, at) }
  require every fault in faults {
    match fault {
      :late(visit) =>
        site_of(day, visit.stop) is some(site) and visit.arrival <= site.window.closes + most
      :overloaded(visit) => visit.load <= vehicle.capacity + most
      else => true
    }
  }

  claim are_stops_within(day, vehicle, stops, Leeway { minutes: most, load: most })
}

proof fn needs_all_its_leeway(
  day: Day,
  vehicle: Vehicle,
  stops: [Stop],
  limit: Limit,
  enough: Size,
  miss: Miss,
) {
  require enough > 0, is_greatest(day, vehicle, stops, miss)
  require is_within(day, vehicle, stops, only_past(limit, enough))
  require not is_within(day, vehicle, stops, only_past(limit, enough - 1))
  claim miss.excess == enough and is_worst(day, vehicle, stops, limit, miss)
}

// A job that isn't too big can only fail by itself by being late.
proof fn late_alone(day: Day, vehicle: Vehicle, id: JobId, miss: Miss) {
  alone = by_itself(id)

  require id < day.jobs.size,
    day.jobs[id].load <= vehicle.capacity,
    is_greatest(day, vehicle, alone, miss)

  claim is_worst(day, vehicle, alone, :time, miss)
  claim every less in 0..miss.excess { not is_within(day, vehicle, alone, only_past(:time, less)) }
}
