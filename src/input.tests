import ./day { Window }
import ./samples { site }

const travel_file = "from,Depot,Mill\nMill,12,\nDepot,0,10\n"
const vehicles_header = "vehicle,capacity,start_place,end_place,shift_start,shift_end\n"
const vehicles_file = vehicles_header + "van,50,Depot,Mill,08:00,25:00\n"

const jobs_header = "job,load,pickup_place,pickup_from,pickup_until,pickup_minutes,"
  + "delivery_place,delivery_from,delivery_until,delivery_minutes\n"

const flour = "flour,20,Mill,01:00,02:00,5,Depot,03:00,04:00,7\n"

test "travel times are read from row to column, with the rows in any order" {
  travel = read_travel(travel_file)
  expect travel.places.list() == ["Depot", "Mill"] and travel.minutes == [[0, 10], [12, 0]]
}

test "a travel table has to be complete" {
  expect read_travel("") fails BadInput { line: 1, message: "expected a header of place names" }
  expect read_travel(",a,b\na,0,1") fails BadInput { line: 1, message: "\"b\" has no row" }
  expect read_travel(",a\na,0\na,0") fails BadInput { line: 3, message: "\"a\" has two rows" }
  expect read_travel(",a,a") fails BadInput { message: "the place \"a\" is listed twice", .. }
  expect read_travel(",a\nb,0") fails BadInput { message: "there's no place called \"b\"", .. }
  expect read_travel(",a,b\na,0") fails BadInput { line: 2, .. }
  expect read_travel(",a,b\na,0,") fails BadInput {
    line: 2,
    message: "the minutes to \"b\" must be a whole number from 0 to 999,999,999, not \"\"",
  }
}

test "each column reaches its own field" {
  places = read_travel(travel_file).places
  expect read_vehicles(vehicles_file, places) == [
    Vehicle {
      name: "van",
      capacity: 50,
      start: 0,
      end: 1,
      shift: Window { opens: 480, closes: 1500 },
    },
  ]

  expect read_jobs(jobs_header + flour, places) == [
    Job { name: "flour", load: 20, pickup: site(1, 60, 120, 5), delivery: site(0, 180, 240, 7) },
  ]
}

test "a name can't be used twice, and a place has to be in the travel table" {
  places = read_travel(travel_file).places
  expect read_jobs(jobs_header + flour + flour, places) fails BadInput {
    line: 3,
    message: "the job \"flour\" is listed twice",
  }

  expect read_vehicles(vehicles_file + "van,1,Mill,Mill,8:00,9:00", places) fails BadInput {
    line: 3,
    message: "the vehicle \"van\" is listed twice",
  }

  expect read_vehicles(vehicles_header + "van,1,Mill,Moon,8:00,9:00", places) fails BadInput {
    line: 2,
    message: "there's no place called \"Moon\"",
  }
}

test "ditto marks in a column of notes lose no job" {
  places = read_travel(travel_file).places
  ditto = flour.replace("\n", ",\"\n")
  file = jobs_header.replace("\n", ",note\n") + ditto + ditto.replace("flour", "bran")
  expect read_jobs(file, places) fails BadInput { line: 2, .. }
}

// Changes one byte of a file, or cuts the file off there.
fn damaged(file: Str, position: u16, new_byte: u8?) -> Text {
  var bytes = copy file.bytes
  at = Int(position) % bytes.size
  if new_byte is some(byte) { bytes[at] = byte } else { bytes.truncate(at) }
  bytes.utf8_lossy()
}

test "a damaged file is read or refused, and never causes a panic" (position: u16, new_byte: u8?) {
  places = read_travel(travel_file).places
  _ = read_travel(damaged(travel_file, position, new_byte)) catch BadInput(_) {}
  _ = read_vehicles(damaged(vehicles_file, position, new_byte), places) catch BadInput(_) {}
  _ = read_jobs(damaged(jobs_header + flour, position, new_byte), places) catch BadInput(_) {}
}
