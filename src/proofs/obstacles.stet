// Why the worst fault of the try with the least leeway is the nearest miss.
part of obstacles

proof fn no_fault_is_greater(
  day: Day,
  vehicle: Vehicle,
  stops: [Stop],
  faults: [RouteFault],
  limit: Limit,
  most: Size,
) {
  require every at in 0..stops.size { rules.lists_stop(faults, day, vehicle, stops, at) }
  require rules.lists_finish(faults, day, vehicle, stops)
  require every fault in faults {
    match (limit, fault) {
      (:time, :late(visit)) =>
        site_of(day, visit.stop) is some(site) and visit.arrival <= site.window.closes + most
      (:time, :past_shift(finish)) => finish <= vehicle.shift.closes + most
      (:capacity, :overloaded(visit)) => visit.load <= vehicle.capacity + most
      else => true
    }
  }

  claim is_at_most(day, vehicle, stops, limit, most)
}

proof fn needs_all_its_leeway(
  day: Day,
  vehicle: Vehicle,
  stops: [Stop],
  limit: Limit,
  enough: Size,
  miss: Miss,
) {
  require enough > 0, is_greatest(day, vehicle, stops, limit, miss)
  require is_within(day, vehicle, stops, only_past(limit, enough))
  require not is_within(day, vehicle, stops, only_past(limit, enough - 1))
  claim miss.excess == enough and is_worst(day, vehicle, stops, limit, miss)
}
