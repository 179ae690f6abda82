// The files, rows and commands that the tests of the whole program share.
import server/scenarios { CommandResult, run_command, write_file }

const vehicles_csv: [u8] = embed "../../example/vehicles.csv"
const jobs_csv: [u8] = embed "../../example/jobs.csv"
const travel_csv: [u8] = embed "../../example/travel.csv"

pub const day_files = "vehicles.csv jobs.csv travel.csv"

// Rows for a vehicles file, on the example's map.
pub const van = "van,100,Depot,Depot,08:00,13:00"
pub const morning_van = "van,100,Depot,Depot,08:00,12:00"
pub const bike = "bike,15,Station,Station,09:00,12:00"
pub const morning_bike = "bike,15,Station,Station,09:00,11:00"
pub const truck = "truck,200,Depot,Depot,08:30,12:00"

// Rows for a jobs file.
pub const bolts = "bolts,50,Mill,09:00,11:00,5,Clinic,09:00,12:00,5"
pub const bread = "bread,30,Bakery,09:00,10:00,5,Harbour,09:30,11:00,5"
pub const crate = "crate,60,Mill,08:00,10:30,5,Station,08:00,11:00,5"
pub const fish = "fish,40,Harbour,10:00,10:30,10,Depot,10:30,11:45,5"
pub const flour = "flour,80,Mill,08:30,08:45,10,Bakery,08:30,09:30,10"
pub const ice = "ice,50,Harbour,10:30,11:00,5,Depot,10:30,12:00,5"
pub const keys = "keys,1,Clinic,09:20,09:40,2,Station,09:30,10:00,2"
pub const post = "post,3,Station,08:00,10:30,2,Clinic,08:00,12:00,2"
pub const rolls = "rolls,5,Bakery,09:20,09:30,2,Harbour,09:50,10:10,2"
pub const sacks = "sacks,60,Mill,10:00,11:00,5,Depot,10:00,12:00,5"
pub const samples = "samples,2,Clinic,09:10,09:15,3,Station,09:30,10:00,3"

// A plan for the example's day, which keeps the rules.
pub const edited_plan = """
  vehicle,stop,job
  van,pickup,flour
  van,delivery,flour
  bike,pickup,samples
  bike,delivery,samples
  ,unassigned,bread
  ,unassigned,fish
  ,unassigned,bran
  ,unassigned,piano
  """

pub fn write_example() {
  write_file("vehicles.csv", vehicles_csv)
  write_file("jobs.csv", jobs_csv)
  write_file("travel.csv", travel_csv)
}

// Replaces the example's vehicles and jobs, and keeps its map.
pub fn write_day(vehicles: [Str], jobs: [Str]) {
  write_rows("vehicles.csv", vehicles_csv, vehicles)
  write_rows("jobs.csv", jobs_csv, jobs)
}

// Keeps the header of the example's file.
fn write_rows(name: Str, example: [u8], rows: [Str]) {
  write_file(name, "{example.cut('\n').0.utf8_lossy()}\n{rows.join("\n")}\n")
}

// Each vehicle serves its jobs one after the other.
pub fn write_plan(jobs: [(Str, Str)]) {
  rows = jobs.map(((vehicle, job)) => "{vehicle},pickup,{job}\n{vehicle},delivery,{job}\n")
  write_file("plan.csv", "vehicle,stop,job\n{rows.join("")}")
}

// The rows are separated by spaces.
pub fn write_stops(rows: Str) {
  write_file("plan.csv", "vehicle,stop,job\n{rows.replace(" ", "\n")}")
}

pub fn check_plan(plan: Str) -> CommandResult {
  write_file("plan.csv", plan)
  run_command("check {day_files} plan.csv")
}

pub fn replan(options: Str) -> CommandResult {
  run_command("replan {day_files} plan.csv {options}")
}
