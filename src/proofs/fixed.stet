// Why the fixed stops come first, and why trailing standbys can be left out.
part of fixed

// Nobody sets off for a stop before they've set off for the earlier ones.
pub proof fn time_moves_on(day: Day, vehicle: Vehicle, stops: [Stop], earlier: Int, later: Int) {
  require 0 <= earlier <= later <= stops.size
  claim time_after(day, vehicle, stops[..earlier]) <= time_after(day, vehicle, stops[..later])
  decreases later

  if earlier < later { time_moves_on(day, vehicle, stops, earlier, later - 1) }
}

// Trailing standbys make no difference to how often any other stop is made.
pub proof fn same_work(routes: [List<Stop>], others: [List<Stop>], stop: Stop) {
  require stop is not :standby(_), routes.size == others.size
  require every at, stops in routes { worked(stops) == worked(others[at]) }
  claim routes.sum(route => route.count(made => made == stop))
    == others.sum(route => route.count(made => made == stop))

  if routes.size > 0 {
    last = routes.size - 1
    same_work(routes[..last], others[..last], stop)

    // Each of the last two routes makes the stop as often as the work that they share.
    all_work_is_kept(routes[last], stop)
    all_work_is_kept(others[last], stop)
  }
}

proof fn all_work_is_kept(stops: [Stop], stop: Stop) {
  require stop is not :standby(_)
  claim worked(stops).count(made => made == stop) == stops.count(made => made == stop)

  if stops.last() is some(:standby(_)) { all_work_is_kept(stops[..stops.size - 1], stop) }
}

// Leaving out trailing standbys makes nobody late.
pub proof fn trimming_is_safe(day: Day, vehicle: Vehicle, stops: [Stop]) {
  require is_valid_route(day, vehicle, stops)
  claim is_valid_route(day, vehicle, worked(stops))

  if stops.last() is some(:standby(_)) { trimming_is_safe(day, vehicle, stops[..stops.size - 1]) }
}
