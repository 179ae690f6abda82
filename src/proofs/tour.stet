// Why `Tour.cheapest_insertion` may judge a position by its two neighbors alone, and stop early.
part of tour

// The stops of a route that has the job's pickup in gap `first`, as far as a later gap.
spec fn Tour.carrying(self, job: JobId, first: Int, gap: Int) -> [Stop] {
  opaque

  require 0 <= first <= gap <= @stops.size
  claim result.size > 0

  @stops[..first] + [Stop.pickup(job)] + @stops[first..gap]
}

// When a driver who has made these stops, and is in this gap, reaches the route's next point.
spec fn Tour.next_arrival(self, made: [Stop], gap: Int) -> Int {
  require 0 <= gap <= @stops.size

  arrival_at(@day, @vehicle, made, @points[gap + 1].site.place)
}

// Wherever the job is carried from this gap to a later one, the next stop is reached by then.
spec fn Tour.is_deadline(self, id: JobId, gap: Size, deadline: Int, leeway: Leeway) -> Bool {
  every first in @fixed..=gap {
    every second in gap + 1..=@stops.size {
      if @fits(id, first, second, leeway) {
        @next_arrival(@carrying(id, first, gap), gap) <= deadline
      }
    }
  }
}

spec fn Tour.detour_by(self, gap: Int, place: PlaceId) -> Int {
  require 0 <= gap <= @stops.size

  leg(@day, @points[gap].site.place, place)
    + leg(@day, place, @points[gap + 1].site.place)
    - @points[gap].next_leg
}

proof fn Tour.ends_of_gap(self, gap: Int) {
  require @fixed <= gap <= @stops.size
  claim is_reached(@points[gap], @day, @vehicle, @stops[..gap])
  claim leads_to(@points[gap], @points[gap + 1], @day, @stops)
  claim if gap < @stops.size {
    site_of(@day, @stops[gap]) == @points[gap + 1].site
      and is_reached(@points[gap + 1], @day, @vehicle, @stops[..gap + 1])
      and leads_to(@points[gap + 1], @points[gap + 2], @day, @stops)
  } else {
    @points[gap + 1].site.place == @vehicle.end and @points[gap + 1].latest == @vehicle.shift.closes
  }
}

// The route's own stops are on time and within the capacity, whatever the leeway.
proof fn Tour.starts_within(self, gap: Int, leeway: Leeway) {
  require 0 <= gap <= @stops.size
  claim are_stops_within(@day, @vehicle, @stops[..gap], leeway)
  claim load_after(@day, @stops[..gap]) <= @vehicle.capacity
  decreases gap

  if gap > 0 { @starts_within(gap - 1, leeway) }
}

// The route is never later than `latest`, even after a wait. So a wait can't make it late.
proof fn Tour.waiting_is_safe(self, gap: Int) {
  require @fixed <= gap <= @stops.size, @fixed < @stops.size
  claim @next_arrival(@stops[..gap], gap) <= @points[gap + 1].latest
  claim if gap < @stops.size {
    @points[gap + 1].site.window.opens <= @points[gap + 1].latest
  }

  decreases @stops.size - gap

  if gap < @stops.size { @waiting_is_safe(gap + 1) }
}

// A driver who rejoins the route with its usual load finishes it if they're in by `latest`.
proof fn Tour.rejoin(self, made: [Stop], gap: Int, leeway: Leeway) {
  require @fixed <= gap <= @stops.size, made.size > 0
  require load_after(@day, made) == load_after(@day, @stops[..gap])
  require every job: JobId { is_aboard(made, job) == is_aboard(@stops[..gap], job) }
  claim is_within(@day, @vehicle, made + @stops[gap..], leeway)
    == (are_stops_within(@day, @vehicle, made, leeway)
      and @next_arrival(made, gap) <= @points[gap + 1].latest + leeway.minutes)
  decreases @stops.size - gap

  @ends_of_gap(gap)
  if gap < @stops.size {
    @waiting_is_safe(gap)
    @rejoin(made + [@stops[gap]], gap + 1, leeway)
  }
}

// From its next point on, that driver drives just as far as before.
proof fn Tour.rejoin_driving(self, made: [Stop], gap: Int) {
  require @fixed <= gap <= @stops.size, made.size > 0
  claim route_driving(@day, @vehicle, made + @stops[gap..]) - @driving - @standby_driving
    == driven_after(@day, @vehicle, made)
      + leg(@day, place_after(@day, @vehicle, made), @points[gap + 1].site.place)
      - driven_after(@day, @vehicle, @stops[..gap])
      - @points[gap].next_leg
  decreases @stops.size - gap

  if gap < @stops.size { @rejoin_driving(made + [@stops[gap]], gap + 1) }
}

proof fn Tour.not_aboard_yet(self, id: JobId, gap: Int) {
  require @lacks(id), 0 <= gap <= @stops.size
  claim not is_aboard(@stops[..gap], id)
  decreases gap

  if gap > 0 { @not_aboard_yet(id, gap - 1) }
}

// Where the driver is on leaving the new pickup.
proof fn Tour.pick_up(self, id: JobId, first: Int, leeway: Leeway) {
  require id < @day.jobs.size, @lacks(id), @fixed <= first <= @stops.size

  job = @day.jobs[id]
  made = @carrying(id, first, first)
  arrival = @points[first].departure + leg(@day, @points[first].site.place, job.pickup.place)
  claim place_after(@day, @vehicle, made) == job.pickup.place
  claim time_after(@day, @vehicle, made)
    == max(arrival, job.pickup.window.opens) + job.pickup.handling
  claim are_stops_within(@day, @vehicle, made, leeway)
    == (arrival <= job.pickup.window.closes + leeway.minutes
      and @points[first].load + job.load <= @capacity + leeway.load)

  claim if not are_stops_within(@day, @vehicle, made, leeway) {
    every second in first..=@stops.size { not @fits(id, first, second, leeway) }
  }

  // No delivery can mend a pickup that's late or overloaded.
  prove every second in first..=@stops.size {
    if @fits(id, first, second, leeway) { are_stops_within(@day, @vehicle, made, leeway) }
  } by {
    rest = @stops[first..second] + [Stop.delivery(id)] + @stops[second..]
    insertion.earlier_stops_are_within(@day, @vehicle, made, rest, leeway)
  }

  @not_aboard_yet(id, first)
  one_more_stop(@day, @vehicle, @stops[..first], Stop.pickup(id), leeway)
}

// What's aboard in each gap, and how much driving the pickup has added.
proof fn Tour.carry(self, id: JobId, first: Int, gap: Int) {
  require id < @day.jobs.size, @lacks(id), @fixed <= first <= gap <= @stops.size

  made = @carrying(id, first, gap)
  claim load_after(@day, made) == load_after(@day, @stops[..gap]) + @day.jobs[id].load
  claim every job: JobId {
    is_aboard(made, job) == (job == id or is_aboard(@stops[..gap], job))
  }

  claim driven_after(@day, @vehicle, made)
      + leg(@day, place_after(@day, @vehicle, made), @points[gap + 1].site.place)
    == driven_after(@day, @vehicle, @stops[..gap])
      + @points[gap].next_leg
      + @detour_by(first, @day.jobs[id].pickup.place)

  decreases gap

  if gap > first { @carry(id, first, gap - 1) } else { @not_aboard_yet(id, first) }
}

// Where the driver is after carrying the job past one more of the route's stops.
proof fn Tour.drive_on(self, id: JobId, first: Int, gap: Int, leeway: Leeway) {
  require id < @day.jobs.size, @lacks(id), @fixed <= first <= gap < @stops.size

  before = @carrying(id, first, gap)
  made = @carrying(id, first, gap + 1)
  next = @points[gap + 1]
  claim place_after(@day, @vehicle, made) == next.site.place
  claim time_after(@day, @vehicle, made)
    == max(@next_arrival(before, gap), next.site.window.opens) + next.site.handling
  claim are_stops_within(@day, @vehicle, made, leeway)
    == (are_stops_within(@day, @vehicle, before, leeway)
      and @next_arrival(before, gap) <= next.site.window.closes + leeway.minutes
      and next.load + @day.jobs[id].load <= @capacity + leeway.load)

  @ends_of_gap(gap)
  @carry(id, first, gap + 1)
}

// Whether the delivery fits in a gap, and what the job then adds.
proof fn Tour.deliver(self, id: JobId, first: Int, gap: Int, leeway: Leeway) {
  require id < @day.jobs.size, @lacks(id), @fixed <= first <= gap <= @stops.size

  site = @day.jobs[id].delivery
  made = @carrying(id, first, gap)
  place = place_after(@day, @vehicle, made)
  next = @points[gap + 1]
  arrival = arrival_at(@day, @vehicle, made, site.place)
  onward = leg(@day, site.place, next.site.place)
  claim @fits(id, first, gap, leeway)
    == (are_stops_within(@day, @vehicle, made, leeway)
      and arrival <= site.window.closes + leeway.minutes
      and max(arrival, site.window.opens) + site.handling + onward <= next.latest + leeway.minutes)
  claim @added_by(id, first, gap)
    == @standby_driving
      + @detour_by(first, @day.jobs[id].pickup.place)
      + leg(@day, place, site.place)
      + onward
      - leg(@day, place, next.site.place)

  delivery = Stop.delivery(id)
  @carry(id, first, gap)
  @not_aboard_yet(id, gap)
  one_more_stop(@day, @vehicle, made, delivery, leeway)
  @rejoin(made + [delivery], gap, leeway)
  @rejoin_driving(made + [delivery], gap)
}

// What has to be true in a gap, if the delivery is to fit in a later one. Only the delivery's own
// detour can make up for a delay, and only if it's a shortcut.
proof fn Tour.deliver_later(self, id: JobId, first: Int, gap: Int, second: Int, leeway: Leeway) {
  require id < @day.jobs.size, @lacks(id), @fixed <= first <= gap < second <= @stops.size
  require @fits(id, first, second, leeway)

  detour = @detour_by(second, @day.jobs[id].delivery.place)
  claim are_stops_within(@day, @vehicle, @carrying(id, first, gap + 1), leeway)
  claim @next_arrival(@carrying(id, first, gap), gap) + min(detour, 0)
    <= @points[gap + 1].latest + leeway.minutes
  claim @added_by(id, first, second)
    == @standby_driving + @detour_by(first, @day.jobs[id].pickup.place) + detour

  decreases second - gap

  @drive_on(id, first, gap, leeway)
  if gap + 1 == second {
    @deliver(id, first, second, leeway)
  } else {
    @deliver_later(id, first, gap + 1, second, leeway)
  }
}

// What the inner loop of `cheapest_insertion` knows of the driver, in a gap after the pickup.
spec fn Tour.is_carrying(
  self,
  id: JobId,
  first: Int,
  gap: Int,
  place: PlaceId,
  time: Int,
  added: Int,
  leeway: Leeway,
) -> Bool {
  require id < @day.jobs.size, 0 <= first <= gap <= @stops.size

  made = @carrying(id, first, gap)
  are_stops_within(@day, @vehicle, made, leeway)
    and place == place_after(@day, @vehicle, made)
    and time == time_after(@day, @vehicle, made)
    and added + leg(@day, place, @points[gap + 1].site.place)
      == @standby_driving + @detour_by(first, @day.jobs[id].pickup.place)
}

// Driving takes time, so a route that ends in time can't have much of it.
proof fn Tour.adds_little(self, id: JobId, leeway: Leeway) {
  claim every first in 0..=@stops.size {
    every second in first..=@stops.size {
      if @fits(id, first, second, leeway) { @added_by(id, first, second) < unlimited }
    }
  }
}

// The route with the job added keeps the rules, and the same fixed stops.
pub proof fn Tour.taking_on(self, job: JobId, place: Insertion) {
  require @allows(job, place, Leeway {})

  longer = with_job(@stops, job, place.pickup_gap, place.delivery_gap)
  claim rules.is_valid_route(@day, @vehicle, worked(longer))
  claim fixes_standbys(longer, @fixed) and longer[..@fixed] == @stops[..@fixed]

  insertion.fitting_is_keeping_the_rules(
    @day, @vehicle, @stops, job, place.pickup_gap, place.delivery_gap,
  )
}

pub proof fn Tour.less_time_is_no_help(self, id: JobId, less: Size, more: Size) {
  claim if less <= more and @refuses(id, Leeway { minutes: more }) {
    @refuses(id, Leeway { minutes: less })
  }
}

// The route isn't overloaded, so a job never needs more leeway than its own load.
pub proof fn Tour.room_is_no_help(self, id: JobId, load: Size) {
  require id < @day.jobs.size, @lacks(id), @refuses(id, Leeway { load: @day.jobs[id].load })
  claim @refuses(id, Leeway { load })

  prove every first in @fixed..=@stops.size {
    every second in first..=@stops.size { not @fits(id, first, second, Leeway { load }) }
  } by {
    @own_load_is_enough(id, first, second, load)
    @deliver(id, first, second, Leeway { load })
    @deliver(id, first, second, Leeway { load: @day.jobs[id].load })
  }
}

proof fn Tour.own_load_is_enough(self, id: JobId, first: Int, gap: Int, load: Size) {
  require id < @day.jobs.size, @lacks(id), @fixed <= first <= gap <= @stops.size

  own = Leeway { load: @day.jobs[id].load }
  made = @carrying(id, first, gap)
  claim if are_stops_within(@day, @vehicle, made, Leeway { load }) {
    are_stops_within(@day, @vehicle, made, own)
  }

  decreases gap

  @starts_within(gap, own)
  if gap > first {
    @own_load_is_enough(id, first, gap - 1, load)
    @drive_on(id, first, gap - 1, own)
  }
}
