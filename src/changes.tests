import ./day { Job, Vehicle }
import ./plan_file
import ./samples { both, job, site, street, van }

// The van leaves a's pickup at 00:10, and its delivery at 00:20.
fn three_jobs() -> Day {
  street(
    ["van", "bike"].map(name => Vehicle { ..van(), name }),
    ["a", "b", "c"].map(name => Job { ..job(1, site(1), site(2)), name }),
  )
}

// The rows are separated by spaces.
fn old_plan(rows: Str) -> OldPlan {
  plan_file.read_old(three_jobs(), "vehicle,stop,job,until\n{rows.replace(" ", "\n")}")
}

fn serving(vehicle: Str, name: Str) -> Text {
  "{vehicle},pickup,{name}, {vehicle},delivery,{name},"
}

fn too_late(rows: Str, now: Time) -> List<Text> {
  old_plan(rows).cancelled_too_late(three_jobs(), now)
}

test "a job can be cancelled until its driver has set off for it" {
  rows = "{serving("van", "a")} {serving("van", "x")} {serving("van", "y")}"
  expect too_late(rows, 20) == []
  expect too_late(rows, 21) == ["x"]
  expect too_late("{rows} {serving("bike", "z")}", 21) == ["x", "z"]
  expect too_late(",unassigned,x,", 5999) == []
}

test "a standby fixes a job before it, unless the file has no work after it" {
  expect too_late("{serving("van", "x")} van,standby,,9:00 {serving("van", "y")}", 0) == ["x"]
  expect too_late("{serving("van", "x")} van,standby,,9:00", 0) == []
  expect too_late("van,standby,,9:00 {serving("van", "x")}", 540) == []
  expect too_late("van,standby,,9:00 {serving("van", "x")}", 541) == ["x"]
}

test "cancelled rows go, and only jobs that have no row at all are new" {
  saved = old_plan("van,pickup,x, ,unassigned,c, van,delivery,b, ,unassigned,y, van,delivery,x,")
  expect saved.brought_up_to_date(three_jobs())
    == Plan { routes: [[:delivery(1)], []], unassigned: [2, 0] }
}

test "the changes are cancellations by row, then jobs and routes in their files' order" {
  before = old_plan("{serving("bike", "y")} ,unassigned,x, {serving("bike", "b")}")
  after = old_plan("{serving("van", "b")} {serving("bike", "a")} ,unassigned,c,").plan
  expect before.changes(three_jobs(), after) == [
    :cancelled("y"),
    :cancelled("x"),
    :added(0, 1),
    :moved(1, 1, 0),
    :route_changed(0),
    :route_changed(1),
  ]

  expect before.changes(three_jobs(), before.brought_up_to_date(three_jobs()))
    == [:cancelled("y"), :cancelled("x"), :route_changed(1)]
}

test "a stop has begun once its handling has started, and exactly now isn't before" {
  day = street([van()], [job(1, site(1, opens: 15, handling: 5), site(2, opens: 40, handling: 5))])
  plan = Plan { routes: [both(0)], unassigned: [] }
  saved = OldPlan { plan, cancelled: [] }
  finish = Change.released(0, 65)
  expect saved.changes(day, plan, [0], each(0, 11, 15)) == [finish, :still_has(0, 0, true)]
  expect saved.changes(day, plan, [0], each(16, 31, 40)) == [finish, :still_has(0, 0, false)]
  expect saved.changes(day, plan, [0], 41) == [finish]
  expect saved.changes(day, plan, [], 0) == []
}
