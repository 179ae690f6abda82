// The plan as a CSV file that the dispatcher can edit. It has only the order of the stops, so no
// edit can leave a stale time or load in it.
import csv
import ./changes { OldPlan }
import ./clock
import ./day { Day, JobId, Plan, Stop, delivery_of, pickup_of }
import ./fixed { trimmed }
import ./sheet { BadInput, Names, Row }

pub fn write(day: Day, plan: Plan) -> Text {
  width = if plan.has_standby() { 4 } else { 3 }
  var writer = csv.Writer.for_people(',', line_ending: :lf)
  header: List<Text> = ["vehicle", "stop", "job", "until"]
  writer.write_row(header[..width])
  for vehicle, stops in plan.routes {
    for stop in stops {
      job = stop.job().map(id => day.jobs[id].name) else ""
      until = if stop is :standby(time) { clock.show(time) } else { "" }
      writer.write_row([day.vehicles[vehicle].name, stop.word(), job, until][..width])
    }
  }

  for job in plan.unassigned {
    writer.write_row(["", "unassigned", day.jobs[job].name, ""][..width])
  }

  writer.take_text()
}

// Reads any plan that names the day's vehicles and jobs, whether or not it keeps the rules.
pub fn read(day: Day, text: Str) -> Plan {
  jobs = job_names(day)
  read_plan(day, text, row => position(jobs, row, "job"))
}

// The same, but a job that the day doesn't have has been cancelled.
pub fn read_old(day: Day, text: Str) -> OldPlan {
  var jobs = job_names(day)
  plan = read_plan(day, text, row => {
    if not jobs.has(name_in(row, "job")) { jobs.add(row.line, name_in(row, "job")) }
    position(jobs, row, "job")
  })

  OldPlan { plan, cancelled: copy jobs.list()[day.jobs.size..] }
}

fn job_names(day: Day) -> Names { Names.of("job", day.jobs.map(job => job.name[..])) }

fn read_plan(day: Day, text: Str, job_in: fn(Row) -> JobId fails BadInput) -> Plan fails BadInput {
  vehicles = Names.of("vehicle", day.vehicles.map(vehicle => vehicle.name[..]))
  var plan = Plan { routes: List.filled(day.vehicles.size, List<Stop>()), unassigned: [] }
  for row in plan_rows(text) {
    word = row.text("stop").lower_ascii()
    has_vehicle = not row.text("vehicle").is_empty()
    stop = match word {
      "pickup" => pickup_of(job_in(row))
      "delivery" => delivery_of(job_in(row))
      "standby" => {
        if not row.text("job").is_empty() { fail row.error("a standby can't have a job") }
        Stop.standby(row.time("until"))
      }
      "unassigned" => {
        plan.unassigned.push(job_in(row))
        if has_vehicle { fail row.error("an unassigned job can't have a vehicle") }
        continue
      }
      else => fail row.error(
        "stop must be pickup, delivery, standby or unassigned, not \"{row.text("stop")}\""
      )
    }

    if not has_vehicle { fail row.error("a {word} needs a vehicle") }
    plan.routes[position(vehicles, row, "vehicle")].push(stop)
  }

  trimmed(plan)
}

// Only a plan with a standby needs the last column. In others it's ignored, like any extra one.
fn plan_rows(text: Str) -> List<Row> {
  rows = sheet.read_rows(text, ["vehicle", "stop", "job"])
  if rows.all(row => row.text("stop").lower_ascii() != "standby") { return rows }
  sheet.read_rows(text, ["vehicle", "stop", "job", "until"])
}

fn position(names: Names, row: Row, column: Str) -> Size {
  names.position(row.line, name_in(row, column))
}

// The writer puts a ' before a name that a spreadsheet would run as a formula.
fn name_in(row: Row, column: Str) -> Text { csv.unescape_formula(row.text(column)) }
