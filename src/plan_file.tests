import unicode
import ./day { Job, Vehicle, delivery_of, pickup_of }
import ./samples { both, job, site, street, van }

fn day_with_names(vehicles: [Str], jobs: [Str]) -> Day {
  street(
    vehicles.map(name => Vehicle { ..van(), name }),
    jobs.map(name => Job { ..job(1, site(1), site(2)), name }),
  )
}

fn read_rows(rows: Str) -> Plan {
  read(day_with_names(["van", "bike"], ["a", "b"]), "vehicle,stop,job\n{rows}")
}

test "a plan has a row for each stop, and one for each unassigned job" {
  plan = Plan { routes: [[], both(1)], unassigned: [0] }
  expect write(day_with_names(["van", "bike"], ["a", "b"]), plan)
    == "vehicle,stop,job\nbike,pickup,b\nbike,delivery,b\n,unassigned,a\n"
}

test "a vehicle's rows keep their order, even with others between them" {
  expect read_rows("van,Delivery,a\nbike,pickup,b\n,unassigned,b\nvan,pickup,a")
    == Plan { routes: [[delivery_of(0), pickup_of(0)], [pickup_of(1)]], unassigned: [1] }
}

test "a row that makes no sense is refused" {
  expect read_rows("bus,pickup,a") fails BadInput {
    message: "there's no vehicle called \"bus\"",
    ..,
  }

  expect read_rows("van,pickup,c") fails BadInput { message: "there's no job called \"c\"", .. }
  expect read_rows(",pickup,a") fails BadInput { message: "a pickup needs a vehicle", .. }
  expect read_rows("van,unassigned,a") fails BadInput {
    message: "an unassigned job can't have a vehicle",
    ..,
  }

  expect read_rows("van,drop,a") fails BadInput {
    line: 2,
    message: "stop must be pickup, delivery, standby or unassigned, not \"drop\"",
  }
}

fn read_with_until(rows: Str) -> Plan {
  read(day_with_names(["van", "bike"], ["a", "b"]), "vehicle,stop,job,until\n{rows}")
}

test "a standby's time is saved in a fourth column" {
  day = day_with_names(["van", "bike"], ["a", "b"])
  plan = Plan { routes: [[], [:standby(600), pickup_of(1)]], unassigned: [0] }
  expect write(day, plan)
    == "vehicle,stop,job,until\nbike,standby,,10:00\nbike,pickup,b,\n,unassigned,a,\n"
  expect read(day, write(day, plan)) == plan
}

test "the fourth column is ignored on other rows" {
  expect read_with_until("van,Standby,,9:05\nvan,pickup,a,soon\n,unassigned,b,10:00")
    == Plan { routes: [[:standby(545), pickup_of(0)], []], unassigned: [1] }
  expect read(day_with_names([], ["a"]), "vehicle,stop,job,until,until\n,unassigned,a,,").unassigned
    == [0]
}

test "a standby with no work after it on its own route is left out" {
  expect read_with_until(
    "van,pickup,a,\nvan,standby,,9:00\nvan,standby,,9:30\nbike,pickup,b,"
  ).routes == [[pickup_of(0)], [pickup_of(1)]]
}

test "a standby needs a vehicle and a time, and can't have a job" {
  expect read_with_until("van,standby,a,10:00") fails BadInput {
    message: "a standby can't have a job",
    ..,
  }

  expect read_with_until(",standby,,10:00") fails BadInput {
    message: "a standby needs a vehicle",
    ..,
  }

  expect read_rows("van,standby,") fails BadInput {
    message: "the header has no column \"until\"",
    ..,
  }

  time = each("", "soon", "10:60")
  expect read_with_until("van,standby,,{time}") fails BadInput { line: 2, .. }
}

test "a cancelled job needs a name that a job could have had" {
  day = day_with_names(["van"], [])
  expect read_old(
    day,
    "vehicle,stop,job\nvan,pickup,'=x\n,unassigned,y\nvan,delivery,'=x",
  ).cancelled == ["=x", "y"]
  expect read_old(day, "vehicle,stop,job\nvan,pickup,{each("", "a\tb")}") fails BadInput {
    line: 2,
    ..,
  }
}

fn expect_names_to_read_back(first: Str, second: Str) {
  day = day_with_names([first, second], [first, second])
  plan = Plan { routes: [[pickup_of(1)], [delivery_of(0)]], unassigned: [1, 0] }
  expect read(day, write(day, plan)) == plan
}

test "names that mean something to CSV or a spreadsheet read back" {
  expect_names_to_read_back(
    "=1+1",
    each("'=1+1", "''=1+1", "a,b", "a;=b", "\"q\"", "-x", "007", "'"),
  )
}

test "any names that the day's files accept read back" (text: Text) {
  name = unicode.trim(text)
  var names = Names("job")
  names.add(1, name) catch _ { return }
  expect_names_to_read_back(name, "'{name}")
}
