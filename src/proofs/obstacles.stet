// Why the worst fault of the try with the least leeway is the nearest miss.
part of obstacles

// A route that's within a leeway has no miss that goes past it.
proof fn miss_is_within(day: Day, vehicle: Vehicle, stops: [Stop], leeway: Leeway, miss: Miss) {
  require is_within(day, vehicle, stops, leeway)
  claim if is_miss(day, vehicle, stops, :time, miss) { miss.excess <= leeway.minutes }
  claim if is_miss(day, vehicle, stops, :capacity, miss) { miss.excess <= leeway.load }

  prove every at in 0..stops.size { is_stop_within(day, vehicle, stops, at, leeway) }
}

proof fn no_fault_is_greater(
  day: Day,
  vehicle: Vehicle,
  stops: [Stop],
  faults: [RouteFault],
  most: Size,
) {
  require every at in 0..stops.size { rules.lists_stop(faults, day, vehicle, stops, at) }
  require every fault in faults {
    match fault {
      :late(visit) =>
        site_of(day, visit.stop) is some(site) and visit.arrival <= site.window.closes + most
      :overloaded(visit) => visit.load <= vehicle.capacity + most
      else => true
    }
  }

  claim are_stops_within(day, vehicle, stops, Leeway { minutes: most, load: most })

  prove every at in 0..stops.size {
    is_stop_within(day, vehicle, stops, at, Leeway { minutes: most, load: most })
  } by {
    prove rules.lists_stop(faults, day, vehicle, stops, at)
  }
}

proof fn needs_all_its_leeway(
  day: Day,
  vehicle: Vehicle,
  stops: [Stop],
  limit: Limit,
  enough: Size,
  miss: Miss,
) {
  require enough > 0, is_greatest(day, vehicle, stops, miss)
  require is_within(day, vehicle, stops, limit.leeway(enough))
  require not is_within(day, vehicle, stops, limit.leeway(enough - 1))
  claim miss.excess == enough and is_worst(day, vehicle, stops, limit, miss)

  miss_is_within(day, vehicle, stops, limit.leeway(enough), miss)
  insertion.within_both(
    day,
    vehicle,
    stops,
    limit.leeway(enough),
    Leeway { minutes: miss.excess, load: miss.excess },
    limit.leeway(enough - 1),
  )
}

// A job that isn't too big can only fail by itself by being late.
proof fn late_alone(day: Day, vehicle: Vehicle, id: JobId, miss: Miss) {
  alone = by_itself(id)

  require id < day.jobs.size,
    day.jobs[id].load <= vehicle.capacity,
    is_greatest(day, vehicle, alone, miss)

  claim is_worst(day, vehicle, alone, :time, miss)

  both = Leeway { minutes: miss.excess, load: miss.excess }
  late = Leeway { minutes: miss.excess }
  prove is_stop_within(day, vehicle, alone, 0, both)
    and is_stop_within(day, vehicle, alone, 1, both)
  prove is_stop_within(day, vehicle, alone, 0, late)
    and is_stop_within(day, vehicle, alone, 1, late)
  prove is_within(day, vehicle, alone, late)
  miss_is_within(day, vehicle, alone, late, miss)
}
