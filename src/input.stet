// Reads the three files that describe a day. README.md has their formats.
import ./day { Job, Minutes, Site, Vehicle }
import ./sheet { BadInput, Names, Row }

// `minutes[from][to]` is the driving time between two places.
pub data Travel { places: Names, minutes: List<List<Minutes>> }

// Reads a square table, with a row for each place to drive from and a column for each to drive to.
pub fn read_travel(text: Str) -> Travel {
  var places = Names("place"), header_line: Int? = none, rows = List<List<Minutes>?>()
  sheet.each_row(text, (line, cells) => {
    if header_line is none {
      header_line = line
      for name in cells[1..] {
        places.add(line, name)
        rows.push(none)
      }
    } else {
      sheet.check_width(line, cells, rows.size + 1)
      from = places.position(line, cells[0])
      if rows[from] is not none {
        fail BadInput { line, message: "\"{cells[0]}\" has two rows" }
      }

      rows[from] = read_legs(line, places, from, cells[1..])
    }
  })

  line = header_line else fail BadInput { line: 1, message: "expected a header of place names" }
  var minutes = List<List<Minutes>>()
  for from, row in take rows {
    minutes.push(row else fail BadInput { line, message: "\"{places.list()[from]}\" has no row" })
  }

  Travel { places, minutes }
}

// Only the time from a place to itself may be blank, which means 0.
fn read_legs(line: Int, places: Names, from: Size, cells: [Str]) -> List<Minutes> {
  var legs = List<Minutes>()
  for to, cell in cells {
    minutes = (if to == from and cell.is_empty() { 0 } else { sheet.parse_number(cell) }) else {
      what = "the minutes to \"{places.list()[to]}\""
      fail BadInput { line, message: sheet.not_a_number(what, cell) }
    }

    legs.push(minutes)
  }

  legs
}

pub fn read_vehicles(text: Str, places: Names) -> List<Vehicle> {
  columns = ["vehicle", "capacity", "start_place", "end_place", "shift_start", "shift_end"]
  var names = Names("vehicle"), vehicles = List<Vehicle>()
  for row in sheet.read_rows(text, columns) {
    names.add(row.line, row.text("vehicle"))
    vehicles.push(Vehicle {
      name: row.text("vehicle"),
      capacity: row.number("capacity"),
      start: places.position(row.line, row.text("start_place")),
      end: places.position(row.line, row.text("end_place")),
      shift: row.window("shift_start", "shift_end"),
    })
  }

  vehicles
}

pub fn read_jobs(text: Str, places: Names) -> List<Job> {
  columns = [
    "job", "load",
    "pickup_place", "pickup_from", "pickup_until", "pickup_minutes",
    "delivery_place", "delivery_from", "delivery_until", "delivery_minutes",
  ]

  var names = Names("job"), jobs = List<Job>()
  for row in sheet.read_rows(text, columns) {
    names.add(row.line, row.text("job"))
    jobs.push(Job {
      name: row.text("job"),
      load: row.number("load"),
      pickup: read_site(row, "pickup", places),
      delivery: read_site(row, "delivery", places),
    })
  }

  jobs
}

fn read_site(row: Row, prefix: Str, places: Names) -> Site {
  Site {
    place: places.position(row.line, row.text("{prefix}_place")),
    window: row.window("{prefix}_from", "{prefix}_until"),
    handling: row.number("{prefix}_minutes"),
  }
}
