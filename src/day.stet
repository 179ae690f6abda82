// What the dispatcher's files say about one day: its places, vehicles and jobs.

// The file formats allow whole numbers of up to nine digits.
pub const max_number = 999_999_999

pub type Minutes = Int where 0 <= it <= max_number
pub type Load = Int where 0 <= it <= max_number

// Minutes since the midnight that began the day, up to 99:59, so that a shift can pass midnight.
pub type Time = Int where 0 <= it < 100 * 60

// Positions in a Day's lists.
pub type PlaceId = Size
pub type VehicleId = Size
pub type JobId = Size

// Both ends are inside the window.
pub data Window { opens: Time, closes: Time } where opens <= closes

// One end of a job.
pub data Site { place: PlaceId, window: Window, handling: Minutes }

pub data Job { name: Text, load: Load, pickup: Site, delivery: Site }
pub data Vehicle { name: Text, capacity: Load, start: PlaceId, end: PlaceId, shift: Window }

// `travel[from][to]` is the driving time between two places.
pub data Day {
  places: List<Text>,
  travel: List<List<Minutes>>,
  vehicles: List<Vehicle>,
  jobs: List<Job>,
}

// A standby sends the driver to the end place, to wait there. As a route's first stop, it keeps
// them at the start place.
pub type Stop = pickup(JobId) | delivery(JobId) | standby(until: Time)

pub fn pickup_of(job: JobId) -> Stop { :pickup(job) }

pub fn delivery_of(job: JobId) -> Stop { :delivery(job) }

pub fn Stop.job(self) -> JobId? {
  match self {
    :pickup(job) | :delivery(job) => job
    :standby(_) => none
  }
}

// What the plan file and the report call it.
pub fn Stop.word(self) -> Str {
  match self {
    :pickup(_) => "pickup"
    :delivery(_) => "delivery"
    :standby(_) => "standby"
  }
}

// The jobs that are collected at these stops, in that order.
pub fn jobs_of(stops: [Stop]) -> List<JobId> {
  stops.filter_map(stop => if stop is :pickup(job) { some(job) } else { none })
}

pub fn Day.vehicle_ids(self) -> List<VehicleId> {
  List.filled_by(@vehicles.size, at => VehicleId(at))
}

pub fn Day.job_ids(self) -> List<JobId> { List.filled_by(@jobs.size, at => JobId(at)) }

// A standby has no site, and so no window to miss.
pub fn Day.site(self, stop: Stop) -> Site? {
  match stop {
    :pickup(job) => @jobs[job].pickup
    :delivery(job) => @jobs[job].delivery
    :standby(_) => none
  }
}

// Where the stop is, if it's at this position in the vehicle's route.
pub fn Day.place(self, vehicle: Vehicle, stop: Stop, at: Size) -> PlaceId {
  @site(stop)?.place else (if at == 0 { vehicle.start } else { vehicle.end })
}

// A time before every shift probably means the small hours, if they're in one. This returns it as
// it should have been written, counting on past midnight.
pub fn Day.meant_after_midnight(self, time: Time) -> Time? {
  later = try Time.of(time + 24 * 60)
  is_early = @vehicles.all(vehicle => time < vehicle.shift.opens)
  is_worked = @vehicles.any(vehicle => vehicle.shift.opens <= later <= vehicle.shift.closes)
  if is_early and is_worked { later } else { none }
}

// `routes` has each vehicle's stops, in the order of the day's vehicles. A plan that was edited by
// hand may break any of the rules.
pub data Plan { routes: List<List<Stop>>, unassigned: List<JobId> }

pub fn Plan.has_standby(self) -> Bool {
  @routes.any(stops => stops.any(stop => stop is :standby(_)))
}
