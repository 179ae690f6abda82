// The plan as a CSV file that the dispatcher can edit. It has only the order of the stops, so no
// edit can leave a stale time or load in it.
import csv
import ./day { Day, Plan, Stop, delivery_of, pickup_of }
import ./sheet { Names }

pub fn write(day: Day, plan: Plan) -> Text {
  var writer = csv.Writer.for_people(',', line_ending: :lf)
  writer.write_row(["vehicle", "stop", "job"])
  for vehicle, stops in plan.routes {
    for stop in stops {
      job = stop.job().map(id => day.jobs[id].name) else ""
      writer.write_row([day.vehicles[vehicle].name, stop.word(), job])
    }
  }

  for job in plan.unassigned { writer.write_row(["", "unassigned", day.jobs[job].name]) }
  writer.take_text()
}

// Reads any plan that names the day's vehicles and jobs, whether or not it keeps the rules.
pub fn read(day: Day, text: Str) -> Plan {
  vehicles = Names.of("vehicle", day.vehicles.map(vehicle => vehicle.name[..]))
  jobs = Names.of("job", day.jobs.map(job => job.name[..]))

  var plan = Plan { routes: List.filled(day.vehicles.size, List<Stop>()), unassigned: [] }
  for row in sheet.read_rows(text, ["vehicle", "stop", "job"]) {
    job = position(jobs, row, "job")
    word = row.text("stop").lower_ascii()
    has_vehicle = not row.text("vehicle").is_empty()
    if word == "unassigned" {
      if has_vehicle { fail row.error("an unassigned job can't have a vehicle") }
      plan.unassigned.push(job)
      continue
    }

    stop = match word {
      "pickup" => pickup_of(job)
      "delivery" => delivery_of(job)
      else =>
        fail row.error("stop must be pickup, delivery or unassigned, not \"{row.text("stop")}\"")
    }

    if not has_vehicle { fail row.error("a {word} needs a vehicle") }
    plan.routes[position(vehicles, row, "vehicle")].push(stop)
  }

  plan
}

// The writer puts a ' before a name that a spreadsheet would run as a formula.
fn position(names: Names, row: sheet.Row, column: Str) -> Size {
  names.position(row.line, csv.unescape_formula(row.text(column)))
}
