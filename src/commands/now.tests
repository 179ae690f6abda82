// Which times `--now` takes, and which it refuses.
import server/scenarios { CommandResult, read_file_bytes, run_command, write_file }
import ../clock
import ../main { with_example }
import ./fixtures { day_files, edited_plan, replan, write_day, write_plan }

// Times that are often a whole day apart, or a minute from that.
type Hour = Int where 0 <= it <= 8
data RoughTime { sixes: Hour, minute_on: Bool }
type Shifts = List<(RoughTime, RoughTime)> where it.size <= 3

fn RoughTime.minutes(self) -> Int { @sixes * 6 * 60 + Int(@minute_on) }

test "now has to be a time" with scenarios {
  with_example(() => {
    write_file("plan.csv", edited_plan)
    result = run_command("check {day_files} plan.csv --now 9:60")
    expect result.exit_code == 2 and result.stderr.contains("a time such as 08:30")
  })
}

test "on a night shift, a time after midnight has to be counted on" with scenarios {
  with_example(() => {
    write_day(
      ["van,100,Depot,Depot,22:00,30:00", "truck,200,Depot,Depot,22:00,30:00"],
      [
        "flour,80,Mill,22:00,23:00,5,Bakery,22:00,23:30,5",
        "bread,30,Bakery,26:00,27:00,5,Station,26:00,28:00,5",
        "fish,40,Harbour,27:00,28:00,10,Depot,27:00,29:00,5",
      ],
    )
    write_plan([("van", "flour"), ("van", "bread"), ("van", "fish")])
    before = read_file_bytes("plan.csv")
    expect replan("--now 01:00 --release van --out plan.csv") == CommandResult {
      exit_code: 2,
      stderr: "routes: --now 01:00 is before every shift. Did you mean 25:00, after midnight?\n",
    }

    expect read_file_bytes("plan.csv") == before
    expect run_command("check {day_files} plan.csv --now 06:00") == CommandResult {
      exit_code: 2,
      stderr: "routes: --now 06:00 is before every shift. Did you mean 30:00, after midnight?\n",
    }

    expect replan("--now 25:00 --release van") == CommandResult {
      exit_code: 0,
      stdout: """
        van (capacity 100, shift 22:00-30:00): drives 46 minutes, waits 203 minutes
          Stop      Job    Place    Window       Arrive  Wait  Leave  Load
          start            Depot                               22:00     0
          pickup    flour  Mill     22:00-23:00   22:12     0  22:17    80
          delivery  flour  Bakery   22:00-23:30   22:32     0  22:37     0
          pickup    bread  Bakery   26:00-27:00   22:37   203  26:05    30
          delivery  bread  Station  26:00-28:00   26:14     0  26:19     0
          end              Depot                  26:29

        truck (capacity 200, shift 22:00-30:00): drives 72 minutes, waits 265 minutes
          Stop      Job   Place    Window       Arrive  Wait  Leave  Load
          start           Depot                               22:00     0
          standby         Depot                  22:00   180  25:00     0
          pickup    fish  Harbour  27:00-28:00   25:35    85  27:10    40
          delivery  fish  Depot    27:00-29:00   27:47     0  27:52     0
          end             Depot                  27:52

        Changes
          fish: moved from van to truck.
          van: route changed.
          truck: route changed.
          van: released, finishes at 26:29.
          van: still has to collect and deliver bread.

        The plan keeps every rule. It serves 3 of 3 jobs with 2 vehicles and 118 minutes of driving.

        """,
    }
  })
}

test "a time is refused just when it's before every shift, and in one a day later" (
  ends: Shifts,
  time: RoughTime,
) with scenarios {
  shifts = ends.map(((a, b)) => (min(a.minutes(), b.minutes()), max(a.minutes(), b.minutes())))
  var vehicles = List<Text>()
  for at, (opens, closes) in shifts {
    vehicles.push("v{at},100,Depot,Depot,{clock.show(opens)},{clock.show(closes)}")
  }

  now = time.minutes()
  later = now + 24 * 60
  is_refused =
    shifts.all(shift => now < shift.0) and shifts.any(shift => shift.0 <= later <= shift.1)
  with_example(() => {
    write_day(vehicles.map(row => row[..]), [])
    write_plan([])
    for command in ["check {day_files} plan.csv", "replan {day_files} plan.csv --out new.csv"] {
      result = run_command("{command} --now {clock.show(now)}")
      expect result.exit_code == if is_refused { 2 } else { 0 }
      if is_refused {
        expect result.stdout == "" and result.stderr.contains(clock.show(later))
        expect read_file_bytes("new.csv") is none
      }

      expect run_command(command).exit_code == 0
    }
  })
}
