// These tests run the real main on a simulated machine, which has the example's files.
import server/scenarios {
  CommandResult, check_all_or_nothing, read_file_bytes, run_command, write_file,
}

const vehicles_csv: [u8] = embed "../example/vehicles.csv"
const jobs_csv: [u8] = embed "../example/jobs.csv"
const travel_csv: [u8] = embed "../example/travel.csv"
const report_txt: [u8] = embed "../example/report.txt"

const day_files = "vehicles.csv jobs.csv travel.csv"

fn with_example(scene: fn()) {
  scenarios.run(main, autostart: false, () => {
    write_file("vehicles.csv", vehicles_csv)
    write_file("jobs.csv", jobs_csv)
    write_file("travel.csv", travel_csv)
    scene()
  })
}

fn check_plan(plan: Str) -> CommandResult {
  write_file("plan.csv", plan)
  run_command("check {day_files} plan.csv")
}

const edited_plan = """
  vehicle,stop,job
  van,pickup,flour
  van,delivery,flour
  bike,pickup,samples
  bike,delivery,samples
  ,unassigned,bread
  ,unassigned,fish
  ,unassigned,bran
  ,unassigned,piano
  """

test "check passes a plan that keeps the rules" with scenarios {
  with_example(() => {
    result = check_plan(edited_plan)
    expect result.exit_code == 0 and result.stderr == ""
    expect result.stdout.contains(
      "  pickup    flour  Mill    08:30-08:45   08:12    18  08:40    80\n"
    )
    expect result.stdout.ends_with(
      "serves 2 of 6 jobs with 2 vehicles and 70 minutes of driving.\n"
    )
  })
}

test "check exits with 1 for a plan that breaks them" with scenarios {
  with_example(() => {
    result = check_plan(edited_plan.replace("bike,delivery", "van,delivery"))
    expect result.exit_code == 1 and result.stderr == ""
    expect result.stdout.ends_with("""
      The plan has 2 problems:
        van: the delivery of samples has no pickup before it on this route.
        bike: the pickup of samples has no delivery after it on this route.

      """)
  })
}

test "a file that can't be read is named, with the line" with scenarios {
  with_example(() => {
    expect check_plan("vehicle,stop,job\nvan,pickup,cake") == CommandResult {
      exit_code: 2,
      stderr: "routes: plan.csv:2: there's no job called \"cake\"\n",
    }

    expect run_command("check {day_files} nowhere.csv")
      == CommandResult { exit_code: 2, stderr: "routes: nowhere.csv: no such file or folder\n" }
    expect run_command("check jobs.csv vehicles.csv travel.csv plan.csv") == CommandResult {
      exit_code: 2,
      stderr: "routes: jobs.csv:1: the header has no column \"vehicle\"\n",
    }

    expect run_command("check {day_files}").exit_code == 2
  })
}

test "plan prints the example's report, and so does check for the plan that it saved"
    with scenarios {
  with_example(() => {
    planned = run_command("plan {day_files} --out plan.csv")
    expect planned.exit_code == 0 and planned.stderr == ""
    expect planned.stdout.bytes == report_txt
    expect run_command("check {day_files} plan.csv") == planned
    expect run_command("plan {day_files}") == planned
  })
}

test "the plan is never saved over an input" with scenarios {
  with_example(() => {
    for name in day_files.words() {
      before = read_file_bytes(name)
      expect run_command("plan {day_files} --out ./{name}")
        == CommandResult { exit_code: 2, stderr: "routes: --out would replace {name}\n" }
      expect read_file_bytes(name) == before
    }
  })
}

test "a plan that can't be saved is an error" with scenarios {
  with_example(() => {
    expect run_command("plan {day_files} --out nowhere/plan.csv") == CommandResult {
      exit_code: 3,
      stderr: "routes: the plan wasn't saved: nowhere/plan.csv: no such file or folder\n",
    }
  })
}

test "whatever fails, the plan file is the old one or the new one" with scenarios {
  with_example(() => {
    write_file("plan.csv", edited_plan)
    check_all_or_nothing("plan {day_files} --rounds 5 --out plan.csv")
  })
}

// The cases below are days that are under way, on the example's map.

const van = "van,100,Depot,Depot,08:00,13:00"
const bike = "bike,15,Station,Station,09:00,12:00"

const flour = "flour,80,Mill,08:30,08:45,10,Bakery,08:30,09:30,10"
const crate = "crate,60,Mill,08:00,10:30,5,Station,08:00,11:00,5"
const samples = "samples,2,Clinic,09:10,09:15,3,Station,09:30,10:00,3"
const rolls = "rolls,5,Bakery,09:20,09:30,2,Harbour,09:50,10:10,2"
const ice = "ice,50,Harbour,10:30,11:00,5,Depot,10:30,12:00,5"
const bolts = "bolts,50,Mill,09:00,11:00,5,Clinic,09:00,12:00,5"
const post = "post,3,Station,08:00,10:30,2,Clinic,08:00,12:00,2"

// Keeps the header of the example's file.
fn write_rows(name: Str, example: [u8], rows: [Str]) {
  write_file(name, "{example.cut('\n').0.utf8_lossy()}\n{rows.join("\n")}\n")
}

fn write_day(vehicles: [Str], jobs: [Str]) {
  write_rows("vehicles.csv", vehicles_csv, vehicles)
  write_rows("jobs.csv", jobs_csv, jobs)
}

test "check reads a standby, and gives its reasons as of now" with scenarios {
  with_example(() => {
    write_day([van, bike], [flour, crate, samples, post])
    write_file(
      "plan.csv",
      """
        vehicle,stop,job,until
        van,pickup,flour,
        van,delivery,flour,
        van,standby,,10:00
        van,pickup,crate,
        van,delivery,crate,
        ,unassigned,samples,
        ,unassigned,post,
        """,
    )
    expect run_command("check {day_files} plan.csv --now 10:20") == CommandResult {
      exit_code: 0,
      stdout: """
        van (capacity 100, shift 08:00-13:00): drives 87 minutes, waits 55 minutes
          Stop      Job    Place    Window       Arrive  Wait  Leave  Load
          start            Depot                               08:00     0
          pickup    flour  Mill     08:30-08:45   08:12    18  08:40    80
          delivery  flour  Bakery   08:30-09:30   08:55     0  09:05     0
          standby          Depot                  09:23    37  10:00     0
          pickup    crate  Mill     08:00-10:30   10:12     0  10:17    60
          delivery  crate  Station  08:00-11:00   10:37     0  10:42     0
          end              Depot                  10:52

        bike (capacity 15, shift 09:00-12:00): no stops

        Unassigned
          samples (load 2, Clinic to Station)
            Out of reach for bike and van. Even as the only job left on bike, the pickup of samples is 77 minutes late (arrives 10:32, due by 09:15).
          post (load 3, Station to Clinic)
            Fits on bike. To add it, pick it up after a standby until 10:20, and deliver it next.
            Out of reach for van. Even as the only job left, the pickup of post is 12 minutes late (arrives 10:42, due by 10:30).

        The plan keeps every rule. It serves 2 of 4 jobs with 1 vehicle and 87 minutes of driving.

        """,
    }
  })
}

test "now has to be a time" with scenarios {
  with_example(() => {
    write_file("plan.csv", edited_plan)
    result = run_command("check {day_files} plan.csv --now 9:60")
    expect result.exit_code == 2 and result.stderr.contains("a time such as 08:30")
  })
}

// Each vehicle serves its jobs one after the other.
fn write_plan(jobs: [(Str, Str)]) {
  rows = jobs.map(((vehicle, job)) => "{vehicle},pickup,{job}\n{vehicle},delivery,{job}\n")
  write_file("plan.csv", "vehicle,stop,job\n{rows.join("")}")
}

fn replan(options: Str) -> CommandResult { run_command("replan {day_files} plan.csv {options}") }

test "replan drops a cancelled job, adds a new one and lists the changes" with scenarios {
  with_example(() => {
    write_day([van, bike], [flour, rolls, ice])
    write_plan([("van", "flour"), ("van", "fish"), ("bike", "rolls")])
    expect replan("") == CommandResult {
      exit_code: 0,
      stdout: """
        van (capacity 100, shift 08:00-13:00): drives 94 minutes, waits 73 minutes
          Stop      Job    Place    Window       Arrive  Wait  Leave  Load
          start            Depot                               08:00     0
          pickup    flour  Mill     08:30-08:45   08:12    18  08:40    80
          delivery  flour  Bakery   08:30-09:30   08:55     0  09:05     0
          pickup    ice    Harbour  10:30-11:00   09:35    55  10:35    50
          delivery  ice    Depot    10:30-12:00   11:12     0  11:17     0
          end              Depot                  11:17

        bike (capacity 15, shift 09:00-12:00): drives 65 minutes, waits 11 minutes
          Stop      Job    Place    Window       Arrive  Wait  Leave  Load
          start            Station                             09:00     0
          pickup    rolls  Bakery   09:20-09:30   09:09    11  09:22     5
          delivery  rolls  Harbour  09:50-10:10   09:52     0  09:54     0
          end              Station                10:20

        Changes
          fish: cancelled.
          ice: added to van.
          van: route changed.

        The plan keeps every rule. It serves 3 of 3 jobs with 2 vehicles and 159 minutes of driving.

        """,
    }
  })
}

test "a driver who's heading home gets a standby, which a later replan keeps" with scenarios {
  with_example(() => {
    write_day([van, bike], [flour, samples, crate])
    write_plan([("van", "flour"), ("bike", "samples")])
    expect replan("--now 09:15 --out plan.csv") == CommandResult {
      exit_code: 0,
      stdout: """
        van (capacity 100, shift 08:00-13:00): drives 87 minutes, waits 18 minutes
          Stop      Job    Place    Window       Arrive  Wait  Leave  Load
          start            Depot                               08:00     0
          pickup    flour  Mill     08:30-08:45   08:12    18  08:40    80
          delivery  flour  Bakery   08:30-09:30   08:55     0  09:05     0
          standby          Depot                  09:23     0  09:23     0
          pickup    crate  Mill     08:00-10:30   09:35     0  09:40    60
          delivery  crate  Station  08:00-11:00   10:00     0  10:05     0
          end              Depot                  10:15

        bike (capacity 15, shift 09:00-12:00): drives 25 minutes, waits 2 minutes
          Stop      Job      Place    Window       Arrive  Wait  Leave  Load
          start              Station                             09:00     0
          pickup    samples  Clinic   09:10-09:15   09:12     0  09:15     2
          delivery  samples  Station  09:30-10:00   09:28     2  09:33     0
          end                Station                09:33

        Changes
          crate: added to van.
          van: route changed.

        The plan keeps every rule. It serves 3 of 3 jobs with 2 vehicles and 112 minutes of driving.

        """,
    }

    write_day([van, bike], [flour, samples, crate, bolts])
    expect replan("--now 09:45") == CommandResult {
      exit_code: 0,
      stdout: """
        van (capacity 100, shift 08:00-13:00): drives 147 minutes, waits 18 minutes
          Stop      Job    Place    Window       Arrive  Wait  Leave  Load
          start            Depot                               08:00     0
          pickup    flour  Mill     08:30-08:45   08:12    18  08:40    80
          delivery  flour  Bakery   08:30-09:30   08:55     0  09:05     0
          standby          Depot                  09:23     0  09:23     0
          pickup    crate  Mill     08:00-10:30   09:35     0  09:40    60
          delivery  crate  Station  08:00-11:00   10:00     0  10:05     0
          pickup    bolts  Mill     09:00-11:00   10:25     0  10:30    50
          delivery  bolts  Clinic   09:00-12:00   10:58     0  11:03     0
          end              Depot                  11:25

        bike (capacity 15, shift 09:00-12:00): drives 25 minutes, waits 2 minutes
          Stop      Job      Place    Window       Arrive  Wait  Leave  Load
          start              Station                             09:00     0
          pickup    samples  Clinic   09:10-09:15   09:12     0  09:15     2
          delivery  samples  Station  09:30-10:00   09:28     2  09:33     0
          end                Station                09:33

        Changes
          bolts: added to van.
          van: route changed.

        The plan keeps every rule. It serves 4 of 4 jobs with 2 vehicles and 172 minutes of driving.

        """,
    }
  })
}

test "a job keeps its driver, even if two others could have its place" with scenarios {
  with_example(() => {
    write_day(
      [van],
      [
        flour,
        "fish,40,Harbour,09:30,09:45,10,Depot,10:00,11:45,5",
        "oats,40,Mill,09:20,09:30,5,Depot,09:30,10:00,5",
        "rye,40,Mill,09:20,09:35,5,Depot,09:30,10:00,5",
      ],
    )
    write_plan([("van", "flour"), ("van", "fish")])
    expect replan("--now 08:35") == CommandResult {
      exit_code: 0,
      stdout: """
        van (capacity 100, shift 08:00-13:00): drives 94 minutes, waits 18 minutes
          Stop      Job    Place    Window       Arrive  Wait  Leave  Load
          start            Depot                               08:00     0
          pickup    flour  Mill     08:30-08:45   08:12    18  08:40    80
          delivery  flour  Bakery   08:30-09:30   08:55     0  09:05     0
          pickup    fish   Harbour  09:30-09:45   09:35     0  09:45    40
          delivery  fish   Depot    10:00-11:45   10:22     0  10:27     0
          end              Depot                  10:27

        Unassigned
          oats (load 40, Mill to Depot)
            No time on van between other jobs. At best, the pickup of fish is 33 minutes late (arrives 10:18, due by 09:45).
          rye (load 40, Mill to Depot)
            No time on van between other jobs. At best, the pickup of fish is 33 minutes late (arrives 10:18, due by 09:45).

        Changes
          None.

        The plan keeps every rule. It serves 2 of 4 jobs with 1 vehicle and 94 minutes of driving.

        """,
    }
  })
}

test "it's too late to cancel a job that its driver has set off for" with scenarios {
  with_example(() => {
    write_day([van], [flour])
    write_plan([("van", "flour"), ("van", "fish")])
    before = read_file_bytes("plan.csv")
    expect replan("--now 09:06 --out plan.csv") == CommandResult {
      exit_code: 2,
      stderr: "routes: jobs.csv no longer has \"fish\", "
        + "but a job with a fixed stop can't be cancelled\n",
    }

    expect read_file_bytes("plan.csv") == before
    expect replan("--now 09:05").exit_code == 0
  })
}

test "a plan with problems gets check's report, and isn't replaced" with scenarios {
  with_example(() => {
    write_day(
      ["van,100,Depot,Depot,08:00,10:45"],
      [flour, "fish,40,Harbour,10:00,10:30,10,Depot,10:30,11:45,5", post],
    )
    write_plan([("van", "flour"), ("van", "fish")])
    before = read_file_bytes("plan.csv")
    expect replan("--now 08:35 --out plan.csv") == CommandResult {
      exit_code: 1,
      stdout: """
        van (capacity 100, shift 08:00-10:45): drives 94 minutes, waits 43 minutes
          Stop      Job    Place    Window       Arrive  Wait  Leave  Load
          start            Depot                               08:00     0
          pickup    flour  Mill     08:30-08:45   08:12    18  08:40    80
          delivery  flour  Bakery   08:30-09:30   08:55     0  09:05     0
          pickup    fish   Harbour  10:00-10:30   09:35    25  10:10    40
          delivery  fish   Depot    10:30-11:45   10:47     0  10:52     0
          end              Depot                  10:52

        Unassigned (mend the plan's problems to see what blocks these)
          post (load 3, Station to Clinic)

        The plan has 1 problem:
          van: the end of the shift at Depot is 7 minutes late (arrives 10:52, due by 10:45).

        """,
    }

    expect read_file_bytes("plan.csv") == before
  })
}

test "check prints a saved replan's report, without its changes" with scenarios {
  with_example(() => {
    write_day([van, bike], [post, flour, samples, bolts, crate, ice])
    write_plan([("van", "flour")])
    now = each("", "--now 00:00", "--now 09:16", "--now 10:20", "--now 99:59")
    (routes, some(rest)) = replan("{now} --out plan.csv").stdout.cut_text("Changes\n")
      else panic("a replan lists its changes")
    expect run_command("check {day_files} plan.csv {now}")
      == CommandResult { exit_code: 0, stdout: "{routes}{rest.cut_text("\n\n").1 else ""}" }
  })
}

test "a replan is never saved over the day's files, or saved in part" with scenarios {
  with_example(() => {
    write_file("plan.csv", edited_plan)
    for name in day_files.words() {
      expect replan("--out ./{name}")
        == CommandResult { exit_code: 2, stderr: "routes: --out would replace {name}\n" }
    }

    check_all_or_nothing("replan {day_files} plan.csv --now 09:06 --rounds 5 --out plan.csv")
  })
}

test "a job is moved to an idle driver to make room for a new one" with scenarios {
  with_example(() => {
    write_day(
      [van, bike],
      [
        flour,
        "keys,1,Clinic,09:15,09:45,2,Harbour,09:30,10:15,2",
        "sacks,60,Mill,09:15,09:30,5,Depot,09:30,09:50,5",
      ],
    )
    write_plan([("van", "flour"), ("van", "keys")])
    expect replan("--now 09:05") == CommandResult {
      exit_code: 0,
      stdout: """
        van (capacity 100, shift 08:00-13:00): drives 55 minutes, waits 18 minutes
          Stop      Job    Place   Window       Arrive  Wait  Leave  Load
          start            Depot                              08:00     0
          pickup    flour  Mill    08:30-08:45   08:12    18  08:40    80
          delivery  flour  Bakery  08:30-09:30   08:55     0  09:05     0
          pickup    sacks  Mill    09:15-09:30   09:21     0  09:26    60
          delivery  sacks  Depot   09:30-09:50   09:38     0  09:43     0
          end              Depot                 09:43

        bike (capacity 15, shift 09:00-12:00): drives 58 minutes, waits 5 minutes
          Stop      Job   Place    Window       Arrive  Wait  Leave  Load
          start           Station                             09:00     0
          standby         Station                09:00     5  09:05     0
          pickup    keys  Clinic   09:15-09:45   09:17     0  09:19     1
          delivery  keys  Harbour  09:30-10:15   09:39     0  09:41     0
          end             Station                10:07

        Changes
          keys: moved from van to bike.
          sacks: added to van.
          van: route changed.
          bike: route changed.

        The plan keeps every rule. It serves 3 of 3 jobs with 2 vehicles and 113 minutes of driving.

        """,
    }
  })
}

// The cases below release vehicles.

const truck = "truck,200,Depot,Depot,08:30,12:00"

const fish = "fish,40,Harbour,10:00,10:30,10,Depot,10:30,11:45,5"
const keys = "keys,1,Clinic,09:20,09:40,2,Station,09:30,10:00,2"
const sacks = "sacks,60,Mill,10:00,11:00,5,Depot,10:00,12:00,5"

test "a job that fits only a released vehicle stays unassigned" with scenarios {
  with_example(() => {
    write_day([van, bike], [flour, keys, sacks])
    write_plan([("van", "flour"), ("bike", "keys")])
    expect replan("--now 09:30 --release van") == CommandResult {
      exit_code: 0,
      stdout: """
        van (capacity 100, shift 08:00-13:00): drives 45 minutes, waits 18 minutes
          Stop      Job    Place   Window       Arrive  Wait  Leave  Load
          start            Depot                              08:00     0
          pickup    flour  Mill    08:30-08:45   08:12    18  08:40    80
          delivery  flour  Bakery  08:30-09:30   08:55     0  09:05     0
          end              Depot                 09:23

        bike (capacity 15, shift 09:00-12:00): drives 25 minutes, waits 8 minutes
          Stop      Job   Place    Window       Arrive  Wait  Leave  Load
          start           Station                             09:00     0
          pickup    keys  Clinic   09:20-09:40   09:12     8  09:22     1
          delivery  keys  Station  09:30-10:00   09:35     0  09:37     0
          end             Station                09:37

        Unassigned
          sacks (load 60, Mill to Depot)
            Too big for bike. The capacity of bike is 15.

        Changes
          van: released, finishes at 09:23.

        The plan keeps every rule. It serves 2 of 3 jobs with 2 vehicles and 70 minutes of driving.

        """,
    }
  })
}

test "with every vehicle released, each is listed once, and there's one reason" with scenarios {
  with_example(() => {
    write_day([van, bike], [flour, sacks])
    write_plan([("van", "flour"), ("van", "fish")])
    expect replan("--now 09:00 --release bike --release van --release bike") == CommandResult {
      exit_code: 0,
      stdout: """
        van (capacity 100, shift 08:00-13:00): drives 45 minutes, waits 18 minutes
          Stop      Job    Place   Window       Arrive  Wait  Leave  Load
          start            Depot                              08:00     0
          pickup    flour  Mill    08:30-08:45   08:12    18  08:40    80
          delivery  flour  Bakery  08:30-09:30   08:55     0  09:05     0
          end              Depot                 09:23

        bike (capacity 15, shift 09:00-12:00): no stops

        Unassigned
          sacks (load 60, Mill to Depot)
            Every vehicle is released.

        Changes
          fish: cancelled.
          van: route changed.
          van: released, finishes at 09:23.
          bike: released, no stops.

        The plan keeps every rule. It serves 1 of 2 jobs with 1 vehicle and 45 minutes of driving.

        """,
    }
  })
}

test "an unknown vehicle can't be released, and nothing is saved" with scenarios {
  with_example(() => {
    write_day([van, bike], [flour, keys, sacks])
    write_plan([("van", "flour"), ("bike", "keys")])
    before = read_file_bytes("plan.csv")
    expect replan("--now 08:00 --release bike --release lorry --out plan.csv") == CommandResult {
      exit_code: 2,
      stderr: "routes: vehicles.csv has no vehicle called \"lorry\" to release\n",
    }

    expect read_file_bytes("plan.csv") == before
  })
}

test "a release isn't saved, and only replan takes one" with scenarios {
  with_example(() => {
    write_day([van, bike], [flour, sacks])
    write_plan([("van", "flour")])
    expect replan("--now 09:00 --release van --out plan.csv").exit_code == 0
    expect run_command("check {day_files} plan.csv").stdout.contains("Fits on van.")
    expect replan("--now 09:00").stdout.contains("sacks: added to van.")
    expect run_command("check {day_files} plan.csv --release van").exit_code == 2
    expect run_command("plan {day_files} --release van").exit_code == 2
  })
}

test "a released driver who hasn't set off is left with no stops" with scenarios {
  with_example(() => {
    write_day([van, bike], [flour, keys])
    write_plan([("van", "flour"), ("bike", "keys")])
    expect replan("--release bike") == CommandResult {
      exit_code: 0,
      stdout: """
        van (capacity 100, shift 08:00-13:00): drives 64 minutes, waits 19 minutes
          Stop      Job    Place    Window       Arrive  Wait  Leave  Load
          start            Depot                               08:00     0
          pickup    flour  Mill     08:30-08:45   08:12    18  08:40    80
          delivery  flour  Bakery   08:30-09:30   08:55     0  09:05     0
          pickup    keys   Clinic   09:20-09:40   09:19     1  09:22     1
          delivery  keys   Station  09:30-10:00   09:35     0  09:37     0
          end              Depot                  09:47

        bike (capacity 15, shift 09:00-12:00): no stops

        Changes
          keys: moved from bike to van.
          van: route changed.
          bike: route changed.
          bike: released, no stops.

        The plan keeps every rule. It serves 2 of 2 jobs with 1 vehicle and 64 minutes of driving.

        """,
    }
  })
}

test "a released driver finishes the fixed stops, and another takes the rest" with scenarios {
  with_example(() => {
    write_day([van, truck], [flour, fish])
    write_plan([("van", "flour"), ("van", "fish")])
    expect replan("--now 09:00 --release van") == CommandResult {
      exit_code: 0,
      stdout: """
        van (capacity 100, shift 08:00-13:00): drives 45 minutes, waits 18 minutes
          Stop      Job    Place   Window       Arrive  Wait  Leave  Load
          start            Depot                              08:00     0
          pickup    flour  Mill    08:30-08:45   08:12    18  08:40    80
          delivery  flour  Bakery  08:30-09:30   08:55     0  09:05     0
          end              Depot                 09:23

        truck (capacity 200, shift 08:30-12:00): drives 72 minutes, waits 55 minutes
          Stop      Job   Place    Window       Arrive  Wait  Leave  Load
          start           Depot                               08:30     0
          standby         Depot                  08:30    30  09:00     0
          pickup    fish  Harbour  10:00-10:30   09:35    25  10:10    40
          delivery  fish  Depot    10:30-11:45   10:47     0  10:52     0
          end             Depot                  10:52

        Changes
          fish: moved from van to truck.
          van: route changed.
          truck: route changed.
          van: released, finishes at 09:23.

        The plan keeps every rule. It serves 2 of 2 jobs with 2 vehicles and 117 minutes of driving.

        """,
    }
  })
}

test "handing work over comes before adding a job" with scenarios {
  with_example(() => {
    write_day([van, truck], [flour, fish, "piano,150,Mill,10:00,10:15,20,Clinic,10:30,11:00,20"])
    write_plan([("van", "flour"), ("van", "fish")])
    expect replan("--now 09:05 --release van") == CommandResult {
      exit_code: 0,
      stdout: """
        van (capacity 100, shift 08:00-13:00): drives 45 minutes, waits 18 minutes
          Stop      Job    Place   Window       Arrive  Wait  Leave  Load
          start            Depot                              08:00     0
          pickup    flour  Mill    08:30-08:45   08:12    18  08:40    80
          delivery  flour  Bakery  08:30-09:30   08:55     0  09:05     0
          end              Depot                 09:23

        truck (capacity 200, shift 08:30-12:00): drives 72 minutes, waits 55 minutes
          Stop      Job   Place    Window       Arrive  Wait  Leave  Load
          start           Depot                               08:30     0
          standby         Depot                  08:30    35  09:05     0
          pickup    fish  Harbour  10:00-10:30   09:40    20  10:10    40
          delivery  fish  Depot    10:30-11:45   10:47     0  10:52     0
          end             Depot                  10:52

        Unassigned
          piano (load 150, Mill to Clinic)
            No time on truck between other jobs. At best, the pickup of fish is 30 minutes late (arrives 11:00, due by 10:30).

        Changes
          fish: moved from van to truck.
          van: route changed.
          truck: route changed.
          van: released, finishes at 09:23.

        The plan keeps every rule. It serves 2 of 3 jobs with 2 vehicles and 117 minutes of driving.

        """,
    }
  })
}

test "a job that nobody else can take stays with its released driver" with scenarios {
  with_example(() => {
    write_day([van, bike], [flour, fish])
    write_plan([("van", "flour"), ("van", "fish")])
    result = replan("--now 09:00 --release van")
    expect result.exit_code == 0 and result.stderr == ""
    expect result.stdout.ends_with("""
      Changes
        van: released, finishes at 10:52.
        van: still has to collect and deliver fish.

      The plan keeps every rule. It serves 2 of 2 jobs with 1 vehicle and 94 minutes of driving.

      """)
  })
}

test "another driver's job is moved to make room for a released driver's" with scenarios {
  with_example(() => {
    write_day([van, bike, truck], [fish, "vials,2,Mill,10:10,10:20,2,Bakery,10:20,10:45,2"])
    write_plan([("van", "fish"), ("truck", "vials")])
    expect replan("--now 08:00 --release van") == CommandResult {
      exit_code: 0,
      stdout: """
        van (capacity 100, shift 08:00-13:00): no stops

        bike (capacity 15, shift 09:00-12:00): drives 44 minutes, waits 50 minutes
          Stop      Job    Place    Window       Arrive  Wait  Leave  Load
          start            Station                             09:00     0
          pickup    vials  Mill     10:10-10:20   09:20    50  10:12     2
          delivery  vials  Bakery   10:20-10:45   10:27     0  10:29     0
          end              Station                10:38

        truck (capacity 200, shift 08:30-12:00): drives 72 minutes, waits 55 minutes
          Stop      Job   Place    Window       Arrive  Wait  Leave  Load
          start           Depot                               08:30     0
          pickup    fish  Harbour  10:00-10:30   09:05    55  10:10    40
          delivery  fish  Depot    10:30-11:45   10:47     0  10:52     0
          end             Depot                  10:52

        Changes
          fish: moved from van to truck.
          vials: moved from truck to bike.
          van: route changed.
          bike: route changed.
          truck: route changed.
          van: released, no stops.

        The plan keeps every rule. It serves 2 of 2 jobs with 2 vehicles and 116 minutes of driving.

        """,
    }
  })
}

// The rows are separated by spaces.
fn write_stops(rows: Str) {
  write_file("plan.csv", "vehicle,stop,job\n{rows.replace(" ", "\n")}")
}

const morning_van = "van,100,Depot,Depot,08:00,12:00"

test "an idle van takes a released van's whole route, even with no rounds" with scenarios {
  with_example(() => {
    write_day(
      [morning_van, "relief,100,Depot,Depot,08:00,12:00"],
      [
        "flour,60,Clinic,08:30,10:30,5,Station,08:30,10:00,5",
        "bread,60,Clinic,08:00,08:30,5,Mill,08:00,11:00,5",
        "fish,40,Bakery,09:00,09:30,5,Harbour,09:00,11:00,5",
      ],
    )
    write_stops(
      "van,pickup,bread van,delivery,bread van,pickup,fish "
        + "van,pickup,flour van,delivery,flour van,delivery,fish"
    )
    expect replan("--release van --rounds 0") == CommandResult {
      exit_code: 0,
      stdout: """
        van (capacity 100, shift 08:00-12:00): no stops

        relief (capacity 100, shift 08:00-12:00): drives 155 minutes, waits 0 minutes
          Stop      Job    Place    Window       Arrive  Wait  Leave  Load
          start            Depot                               08:00     0
          pickup    bread  Clinic   08:00-08:30   08:22     0  08:27    60
          delivery  bread  Mill     08:00-11:00   08:55     0  09:00     0
          pickup    fish   Bakery   09:00-09:30   09:15     0  09:20    40
          pickup    flour  Clinic   08:30-10:30   09:34     0  09:39   100
          delivery  flour  Station  08:30-10:00   09:52     0  09:57    40
          delivery  fish   Harbour  09:00-11:00   10:23     0  10:28     0
          end              Depot                  11:05

        Changes
          flour: moved from van to relief.
          bread: moved from van to relief.
          fish: moved from van to relief.
          van: route changed.
          relief: route changed.
          van: released, no stops.

        The plan keeps every rule. It serves 3 of 3 jobs with 1 vehicle and 155 minutes of driving.

        """,
    }
  })
}

test "an idle van whose shift has begun takes the whole route after a standby" with scenarios {
  with_example(() => {
    write_day(
      [morning_van, "relief,100,Depot,Depot,07:30,12:00"],
      [
        "flour,40,Mill,09:30,11:30,5,Bakery,09:30,11:00,5",
        "bread,40,Bakery,09:30,10:30,5,Station,09:30,12:30,5",
        "fish,30,Harbour,09:30,11:30,5,Station,09:30,11:00,5",
      ],
    )
    write_stops(
      "van,pickup,fish van,delivery,fish van,pickup,bread "
        + "van,pickup,flour van,delivery,flour van,delivery,bread"
    )
    expect replan("--now 08:00 --release van --rounds 0") == CommandResult {
      exit_code: 0,
      stdout: """
        van (capacity 100, shift 08:00-12:00): no stops

        relief (capacity 100, shift 07:30-12:00): drives 120 minutes, waits 85 minutes
          Stop      Job    Place    Window       Arrive  Wait  Leave  Load
          start            Depot                               07:30     0
          standby          Depot                  07:30    30  08:00     0
          pickup    fish   Harbour  09:30-11:30   08:35    55  09:35    30
          delivery  fish   Station  09:30-11:00   10:01     0  10:06     0
          pickup    bread  Bakery   09:30-10:30   10:15     0  10:20    40
          pickup    flour  Mill     09:30-11:30   10:36     0  10:41    80
          delivery  flour  Bakery   09:30-11:00   10:56     0  11:01    40
          delivery  bread  Station  09:30-12:30   11:10     0  11:15     0
          end              Depot                  11:25

        Changes
          flour: moved from van to relief.
          bread: moved from van to relief.
          fish: moved from van to relief.
          van: route changed.
          relief: route changed.
          van: released, no stops.

        The plan keeps every rule. It serves 3 of 3 jobs with 1 vehicle and 120 minutes of driving.

        """,
    }
  })
}

const four_jobs_routes = """
  van (capacity 100, shift 08:00-12:00): drives 94 minutes, waits 33 minutes
    Stop      Job    Place    Window       Arrive  Wait  Leave  Load
    start            Depot                               08:00     0
    pickup    flour  Mill     08:30-08:45   08:12    18  08:40    80
    delivery  flour  Bakery   08:30-09:30   08:55     0  09:05     0
    pickup    bread  Bakery   09:00-10:00   09:05     0  09:10    30
    delivery  bread  Harbour  09:30-11:00   09:40     0  09:45     0
    pickup    fish   Harbour  10:00-10:30   09:45    15  10:10    40
    delivery  fish   Depot    10:30-11:45   10:47     0  10:52     0
    end              Depot                  10:52

  bike (capacity 15, shift 09:00-11:00): drives 25 minutes, waits 2 minutes
    Stop      Job      Place    Window       Arrive  Wait  Leave  Load
    start              Station                             09:00     0
    pickup    samples  Clinic   09:10-09:15   09:12     0  09:15     2
    delivery  samples  Station  09:30-10:00   09:28     2  09:33     0
    end                Station                09:33


  """

// What a replan of the example's plan prints, if it changes nothing but has these lines to say.
fn four_jobs_report(changes: [Str]) -> CommandResult {
  CommandResult {
    exit_code: 0,
    stdout: "{four_jobs_routes}Changes\n  {changes.join("\n  ")}\n\nThe plan keeps every rule. "
      + "It serves 4 of 4 jobs with 2 vehicles and 119 minutes of driving.\n",
  }
}

test "the changes name the jobs that a released driver still has" with scenarios {
  with_example(() => {
    write_day(
      [morning_van, "bike,15,Station,Station,09:00,11:00"],
      [flour, fish, "bread,30,Bakery,09:00,10:00,5,Harbour,09:30,11:00,5", samples],
    )
    write_plan([("van", "flour"), ("van", "bread"), ("van", "fish"), ("bike", "samples")])
    expect replan("--now 09:00 --release van") == four_jobs_report([
      "van: released, finishes at 10:52.",
      "van: still has to collect and deliver fish.",
      "van: still has to collect and deliver bread.",
    ])

    expect replan("--now 09:12 --release bike --release van") == four_jobs_report([
      "van: released, finishes at 10:52.",
      "van: still has to collect and deliver fish.",
      "van: still has to deliver bread.",
      "bike: released, finishes at 09:33.",
      "bike: still has to collect and deliver samples.",
    ])
  })
}

test "on a night shift, a time after midnight has to be counted on" with scenarios {
  with_example(() => {
    write_day(
      ["van,100,Depot,Depot,22:00,30:00", "truck,200,Depot,Depot,22:00,30:00"],
      [
        "flour,80,Mill,22:00,23:00,5,Bakery,22:00,23:30,5",
        "bread,30,Bakery,26:00,27:00,5,Station,26:00,28:00,5",
        "fish,40,Harbour,27:00,28:00,10,Depot,27:00,29:00,5",
      ],
    )
    write_plan([("van", "flour"), ("van", "bread"), ("van", "fish")])
    before = read_file_bytes("plan.csv")
    expect replan("--now 01:00 --release van --out plan.csv") == CommandResult {
      exit_code: 2,
      stderr: "routes: --now 01:00 is before every shift. Did you mean 25:00, after midnight?\n",
    }

    expect read_file_bytes("plan.csv") == before
    expect run_command("check {day_files} plan.csv --now 06:00") == CommandResult {
      exit_code: 2,
      stderr: "routes: --now 06:00 is before every shift. Did you mean 30:00, after midnight?\n",
    }

    expect replan("--now 25:00 --release van") == CommandResult {
      exit_code: 0,
      stdout: """
        van (capacity 100, shift 22:00-30:00): drives 46 minutes, waits 203 minutes
          Stop      Job    Place    Window       Arrive  Wait  Leave  Load
          start            Depot                               22:00     0
          pickup    flour  Mill     22:00-23:00   22:12     0  22:17    80
          delivery  flour  Bakery   22:00-23:30   22:32     0  22:37     0
          pickup    bread  Bakery   26:00-27:00   22:37   203  26:05    30
          delivery  bread  Station  26:00-28:00   26:14     0  26:19     0
          end              Depot                  26:29

        truck (capacity 200, shift 22:00-30:00): drives 72 minutes, waits 265 minutes
          Stop      Job   Place    Window       Arrive  Wait  Leave  Load
          start           Depot                               22:00     0
          standby         Depot                  22:00   180  25:00     0
          pickup    fish  Harbour  27:00-28:00   25:35    85  27:10    40
          delivery  fish  Depot    27:00-29:00   27:47     0  27:52     0
          end             Depot                  27:52

        Changes
          fish: moved from van to truck.
          van: route changed.
          truck: route changed.
          van: released, finishes at 26:29.
          van: still has to collect and deliver bread.

        The plan keeps every rule. It serves 3 of 3 jobs with 2 vehicles and 118 minutes of driving.

        """,
    }
  })
}

// Times that are often a whole day apart, or a minute from that.
type Hour = Int where 0 <= it <= 8
data RoughTime { sixes: Hour, minute_on: Bool }
type Shifts = List<(RoughTime, RoughTime)> where it.size <= 3

fn RoughTime.minutes(self) -> Int { @sixes * 6 * 60 + Int(@minute_on) }

test "a time is refused just when it's before every shift, and in one a day later" (
  ends: Shifts,
  time: RoughTime,
) with scenarios {
  shifts = ends.map(((a, b)) => (min(a.minutes(), b.minutes()), max(a.minutes(), b.minutes())))
  var vehicles = List<Text>()
  for at, (opens, closes) in shifts {
    vehicles.push("v{at},100,Depot,Depot,{clock.show(opens)},{clock.show(closes)}")
  }

  now = time.minutes()
  later = now + 24 * 60
  is_refused =
    shifts.all(shift => now < shift.0) and shifts.any(shift => shift.0 <= later <= shift.1)
  with_example(() => {
    write_day(vehicles.map(row => row[..]), [])
    write_plan([])
    for command in ["check {day_files} plan.csv", "replan {day_files} plan.csv --out new.csv"] {
      result = run_command("{command} --now {clock.show(now)}")
      expect result.exit_code == if is_refused { 2 } else { 0 }
      if is_refused {
        expect result.stdout == "" and result.stderr.contains(clock.show(later))
        expect read_file_bytes("new.csv") is none
      }

      expect run_command(command).exit_code == 0
    }
  })
}

test "small loads go to idle small vehicles, to free the truck for a large one" with scenarios {
  with_example(() => {
    write_day(
      [
        "truck,100,Depot,Depot,08:00,10:00",
        "bike,10,Depot,Depot,08:00,10:00",
        "scooter,5,Depot,Depot,08:00,10:00",
      ],
      [
        "rolls,10,Mill,08:00,08:20,2,Bakery,08:00,09:00,2",
        "yeast,5,Mill,08:00,08:20,2,Bakery,08:00,09:00,2",
        "flour,100,Mill,08:00,08:20,2,Bakery,08:00,09:30,2",
      ],
    )
    expect run_command("plan {day_files} --rounds 0") == CommandResult {
      exit_code: 0,
      stdout: """
        truck (capacity 100, shift 08:00-10:00): drives 45 minutes, waits 0 minutes
          Stop      Job    Place   Window       Arrive  Wait  Leave  Load
          start            Depot                              08:00     0
          pickup    flour  Mill    08:00-08:20   08:12     0  08:14   100
          delivery  flour  Bakery  08:00-09:30   08:29     0  08:31     0
          end              Depot                 08:49

        bike (capacity 10, shift 08:00-10:00): drives 45 minutes, waits 0 minutes
          Stop      Job    Place   Window       Arrive  Wait  Leave  Load
          start            Depot                              08:00     0
          pickup    rolls  Mill    08:00-08:20   08:12     0  08:14    10
          delivery  rolls  Bakery  08:00-09:00   08:29     0  08:31     0
          end              Depot                 08:49

        scooter (capacity 5, shift 08:00-10:00): drives 45 minutes, waits 0 minutes
          Stop      Job    Place   Window       Arrive  Wait  Leave  Load
          start            Depot                              08:00     0
          pickup    yeast  Mill    08:00-08:20   08:12     0  08:14     5
          delivery  yeast  Bakery  08:00-09:00   08:29     0  08:31     0
          end              Depot                 08:49

        The plan keeps every rule. It serves 3 of 3 jobs with 3 vehicles and 135 minutes of driving.

        """,
    }
  })
}
