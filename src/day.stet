// What the dispatcher's files say about one day: its places, vehicles and jobs.

// The file formats allow whole numbers of up to nine digits.
pub const max_number = 999_999_999

pub type Minutes = Int where 0 <= it <= max_number
pub type Load = Int where 0 <= it <= max_number

// Minutes since the midnight that began the day, up to 99:59, so that a shift can pass midnight.
pub type Time = Int where 0 <= it < 100 * 60

// Positions in a Day's lists.
pub type PlaceId = Size
pub type VehicleId = Size
pub type JobId = Size

// Both ends are inside the window.
pub data Window { opens: Time, closes: Time } where opens <= closes

// One end of a job.
pub data Site { place: PlaceId, window: Window, handling: Minutes }

pub data Job { name: Text, load: Load, pickup: Site, delivery: Site }
pub data Vehicle { name: Text, capacity: Load, start: PlaceId, end: PlaceId, shift: Window }

// `travel[from][to]` is the driving time between two places.
pub data Day {
  places: List<Text>,
  travel: List<List<Minutes>>,
  vehicles: List<Vehicle>,
  jobs: List<Job>,
}

pub type Action = pickup | delivery
pub data Stop { job: JobId, action: Action }

pub fn pickup_of(job: JobId) -> Stop { Stop { job, action: :pickup } }

pub fn delivery_of(job: JobId) -> Stop { Stop { job, action: :delivery } }

pub fn Day.site(self, stop: Stop) -> Site {
  match stop.action {
    :pickup => @jobs[stop.job].pickup
    :delivery => @jobs[stop.job].delivery
  }
}

// `routes` has each vehicle's stops, in the order of the day's vehicles. A plan that was edited by
// hand may break any of the rules.
pub data Plan { routes: List<List<Stop>>, unassigned: List<JobId> }
