// What `plan` prints.
import server/scenarios { CommandResult, run_command }
import ../main { with_example }
import ./fixtures { day_files, write_day }

const report_txt: [u8] = embed "../../example/report.txt"

test "plan prints the example's report, and so does check for the plan that it saved"
    with scenarios {
  with_example(() => {
    planned = run_command("plan {day_files} --out plan.csv")
    expect planned.exit_code == 0 and planned.stderr == ""
    expect planned.stdout.bytes == report_txt
    expect run_command("check {day_files} plan.csv") == planned
    expect run_command("plan {day_files}") == planned
  })
}

test "small loads go to idle small vehicles, to free the truck for a large one" with scenarios {
  with_example(() => {
    write_day(
      [
        "truck,100,Depot,Depot,08:00,10:00",
        "bike,10,Depot,Depot,08:00,10:00",
        "scooter,5,Depot,Depot,08:00,10:00",
      ],
      [
        "rolls,10,Mill,08:00,08:20,2,Bakery,08:00,09:00,2",
        "yeast,5,Mill,08:00,08:20,2,Bakery,08:00,09:00,2",
        "flour,100,Mill,08:00,08:20,2,Bakery,08:00,09:30,2",
      ],
    )
    expect run_command("plan {day_files} --rounds 0") == CommandResult {
      exit_code: 0,
      stdout: """
        truck (capacity 100, shift 08:00-10:00): drives 45 minutes, waits 0 minutes
          Stop      Job    Place   Window       Arrive  Wait  Leave  Load
          start            Depot                              08:00     0
          pickup    flour  Mill    08:00-08:20   08:12     0  08:14   100
          delivery  flour  Bakery  08:00-09:30   08:29     0  08:31     0
          end              Depot                 08:49

        bike (capacity 10, shift 08:00-10:00): drives 45 minutes, waits 0 minutes
          Stop      Job    Place   Window       Arrive  Wait  Leave  Load
          start            Depot                              08:00     0
          pickup    rolls  Mill    08:00-08:20   08:12     0  08:14    10
          delivery  rolls  Bakery  08:00-09:00   08:29     0  08:31     0
          end              Depot                 08:49

        scooter (capacity 5, shift 08:00-10:00): drives 45 minutes, waits 0 minutes
          Stop      Job    Place   Window       Arrive  Wait  Leave  Load
          start            Depot                              08:00     0
          pickup    yeast  Mill    08:00-08:20   08:12     0  08:14     5
          delivery  yeast  Bakery  08:00-09:00   08:29     0  08:31     0
          end              Depot                 08:49

        The plan keeps every rule. It serves 3 of 3 jobs with 3 vehicles and 135 minutes of driving.

        """,
    }
  })
}
