// These tests run the real main on a simulated machine, which has the example's files.
import server/scenarios {
  CommandResult, check_all_or_nothing, read_file_bytes, run_command, write_file,
}

const vehicles_csv: [u8] = embed "../example/vehicles.csv"
const jobs_csv: [u8] = embed "../example/jobs.csv"
const travel_csv: [u8] = embed "../example/travel.csv"
const report_txt: [u8] = embed "../example/report.txt"

const day_files = "vehicles.csv jobs.csv travel.csv"

fn with_example(scene: fn()) {
  scenarios.run(main, autostart: false, () => {
    write_file("vehicles.csv", vehicles_csv)
    write_file("jobs.csv", jobs_csv)
    write_file("travel.csv", travel_csv)
    scene()
  })
}

fn check_plan(plan: Str) -> CommandResult {
  write_file("plan.csv", plan)
  run_command("check {day_files} plan.csv")
}

const edited_plan = """
  vehicle,stop,job
  van,pickup,flour
  van,delivery,flour
  bike,pickup,samples
  bike,delivery,samples
  ,unassigned,bread
  ,unassigned,fish
  ,unassigned,bran
  ,unassigned,piano
  """

test "check passes a plan that keeps the rules" with scenarios {
  with_example(() => {
    result = check_plan(edited_plan)
    expect result.exit_code == 0 and result.stderr == ""
    expect result.stdout.contains(
      "  pickup    flour  Mill    08:30-08:45   08:12    18  08:40    80\n"
    )
    expect result.stdout.ends_with(
      "serves 2 of 6 jobs with 2 vehicles and 70 minutes of driving.\n"
    )
  })
}

test "check exits with 1 for a plan that breaks them" with scenarios {
  with_example(() => {
    result = check_plan(edited_plan.replace("bike,delivery", "van,delivery"))
    expect result.exit_code == 1 and result.stderr == ""
    expect result.stdout.ends_with("""
      The plan has 2 problems:
        van: the delivery of samples has no pickup before it on this route.
        bike: the pickup of samples has no delivery after it on this route.

      """)
  })
}

test "a file that can't be read is named, with the line" with scenarios {
  with_example(() => {
    expect check_plan("vehicle,stop,job\nvan,pickup,cake") == CommandResult {
      exit_code: 2,
      stderr: "routes: plan.csv:2: there's no job called \"cake\"\n",
    }

    expect run_command("check {day_files} nowhere.csv")
      == CommandResult { exit_code: 2, stderr: "routes: nowhere.csv: no such file or folder\n" }
    expect run_command("check jobs.csv vehicles.csv travel.csv plan.csv") == CommandResult {
      exit_code: 2,
      stderr: "routes: jobs.csv:1: the header has no column \"vehicle\"\n",
    }

    expect run_command("check {day_files}").exit_code == 2
  })
}

test "plan prints the example's report, and so does check for the plan that it saved"
    with scenarios {
  with_example(() => {
    planned = run_command("plan {day_files} --out plan.csv")
    expect planned.exit_code == 0 and planned.stderr == ""
    expect planned.stdout.bytes == report_txt
    expect run_command("check {day_files} plan.csv") == planned
    expect run_command("plan {day_files}") == planned
  })
}

test "the plan is never saved over an input" with scenarios {
  with_example(() => {
    for name in day_files.words() {
      before = read_file_bytes(name)
      expect run_command("plan {day_files} --out ./{name}")
        == CommandResult { exit_code: 2, stderr: "routes: --out would replace {name}\n" }
      expect read_file_bytes(name) == before
    }
  })
}

test "a plan that can't be saved is an error" with scenarios {
  with_example(() => {
    expect run_command("plan {day_files} --out nowhere/plan.csv") == CommandResult {
      exit_code: 3,
      stderr: "routes: the plan wasn't saved: nowhere/plan.csv: no such file or folder\n",
    }
  })
}

test "whatever fails, the plan file is the old one or the new one" with scenarios {
  with_example(() => {
    write_file("plan.csv", edited_plan)
    check_all_or_nothing("plan {day_files} --rounds 5 --out plan.csv")
  })
}
