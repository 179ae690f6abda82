// Tests of reading and saving files. What each command prints is tested in commands/.
import server/scenarios {
  CommandResult, check_all_or_nothing, read_file_bytes, run_command, write_file,
}
import ./commands/fixtures {
  check_plan, day_files, edited_plan, fish, flour, morning_van, replan, write_day, write_example,
}

// Runs the real main on a simulated machine, which has the example's files.
pub fn with_example(scene: fn()) {
  scenarios.run(main, autostart: false, () => {
    write_example()
    scene()
  })
}

test "a file that can't be read is named, with the line" with scenarios {
  with_example(() => {
    expect check_plan("vehicle,stop,job\nvan,pickup,cake") == CommandResult {
      exit_code: 2,
      stderr: "routes: plan.csv:2: there's no job called \"cake\"\n",
    }

    expect run_command("check {day_files} nowhere.csv")
      == CommandResult { exit_code: 2, stderr: "routes: nowhere.csv: no such file or folder\n" }
    expect run_command("check jobs.csv vehicles.csv travel.csv plan.csv") == CommandResult {
      exit_code: 2,
      stderr: "routes: jobs.csv:1: the header has no column \"vehicle\"\n",
    }

    expect run_command("check {day_files}").exit_code == 2
  })
}

test "a spreadsheet's files are read, with their columns in any order" with scenarios {
  with_example(() => {
    write_day([], [flour.replace("flour", `"flour, rye"`)])
    write_file(
      "vehicles.csv",
      "Shift_Start,Shift_End,Vehicle,Driver,Capacity,Start_Place,End_Place\r\n"
        + "8:00:00,12:00:00, van ,new,100,Depot,Depot\r\n,,,,,,\r\n",
    )
    expect run_command("plan {day_files}") == CommandResult {
      exit_code: 0,
      stdout: """
        van (capacity 100, shift 08:00-12:00): drives 45 minutes, waits 18 minutes
          Stop      Job         Place   Window       Arrive  Wait  Leave  Load
          start                 Depot                              08:00     0
          pickup    flour, rye  Mill    08:30-08:45   08:12    18  08:40    80
          delivery  flour, rye  Bakery  08:30-09:30   08:55     0  09:05     0
          end                   Depot                 09:23

        The plan keeps every rule. It serves 1 of 1 job with 1 vehicle and 45 minutes of driving.

        """,
    }
  })
}

test "a misspelled place is refused, with its line" with scenarios {
  with_example(() => {
    write_day([morning_van], [flour, fish.replace("Harbour", "Harbor")])
    expect run_command("plan {day_files}") == CommandResult {
      exit_code: 2,
      stderr: "routes: jobs.csv:3: there's no place called \"Harbor\"\n",
    }
  })
}

test "the plan is never saved over an input" with scenarios {
  with_example(() => {
    for name in day_files.words() {
      before = read_file_bytes(name)
      expect run_command("plan {day_files} --out ./{name}")
        == CommandResult { exit_code: 2, stderr: "routes: --out would replace {name}\n" }
      expect read_file_bytes(name) == before
    }
  })
}

test "a plan that can't be saved is an error" with scenarios {
  with_example(() => {
    expect run_command("plan {day_files} --out nowhere/plan.csv") == CommandResult {
      exit_code: 3,
      stderr: "routes: the plan wasn't saved: nowhere/plan.csv: no such file or folder\n",
    }
  })
}

test "whatever fails, the plan file is the old one or the new one" with scenarios {
  with_example(() => {
    write_file("plan.csv", edited_plan)
    check_all_or_nothing("plan {day_files} --rounds 5 --out plan.csv")
  })
}

test "a replan is never saved over the day's files, or saved in part" with scenarios {
  with_example(() => {
    write_file("plan.csv", edited_plan)
    for name in day_files.words() {
      expect replan("--out ./{name}")
        == CommandResult { exit_code: 2, stderr: "routes: --out would replace {name}\n" }
    }

    check_all_or_nothing("replan {day_files} plan.csv --now 09:06 --rounds 5 --out plan.csv")
  })
}
