// Tests of reading and saving files. What each command prints is tested in commands/.
import server/scenarios {
  CommandResult, check_all_or_nothing, read_file_bytes, run_command, write_file,
}
import ./commands/fixtures { check_plan, day_files, edited_plan, replan, write_example }

// Runs the real main on a simulated machine, which has the example's files.
pub fn with_example(scene: fn()) {
  scenarios.run(main, autostart: false, () => {
    write_example()
    scene()
  })
}

test "a file that can't be read is named, with the line" with scenarios {
  with_example(() => {
    expect check_plan("vehicle,stop,job\nvan,pickup,cake") == CommandResult {
      exit_code: 2,
      stderr: "routes: plan.csv:2: there's no job called \"cake\"\n",
    }

    expect run_command("check {day_files} nowhere.csv")
      == CommandResult { exit_code: 2, stderr: "routes: nowhere.csv: no such file or folder\n" }
    expect run_command("check jobs.csv vehicles.csv travel.csv plan.csv") == CommandResult {
      exit_code: 2,
      stderr: "routes: jobs.csv:1: the header has no column \"vehicle\"\n",
    }

    expect run_command("check {day_files}").exit_code == 2
  })
}

test "the plan is never saved over an input" with scenarios {
  with_example(() => {
    for name in day_files.words() {
      before = read_file_bytes(name)
      expect run_command("plan {day_files} --out ./{name}")
        == CommandResult { exit_code: 2, stderr: "routes: --out would replace {name}\n" }
      expect read_file_bytes(name) == before
    }
  })
}

test "a plan that can't be saved is an error" with scenarios {
  with_example(() => {
    expect run_command("plan {day_files} --out nowhere/plan.csv") == CommandResult {
      exit_code: 3,
      stderr: "routes: the plan wasn't saved: nowhere/plan.csv: no such file or folder\n",
    }
  })
}

test "whatever fails, the plan file is the old one or the new one" with scenarios {
  with_example(() => {
    write_file("plan.csv", edited_plan)
    check_all_or_nothing("plan {day_files} --rounds 5 --out plan.csv")
  })
}

test "a replan is never saved over the day's files, or saved in part" with scenarios {
  with_example(() => {
    write_file("plan.csv", edited_plan)
    for name in day_files.words() {
      expect replan("--out ./{name}")
        == CommandResult { exit_code: 2, stderr: "routes: --out would replace {name}\n" }
    }

    check_all_or_nothing("replan {day_files} plan.csv --now 09:06 --rounds 5 --out plan.csv")
  })
}
