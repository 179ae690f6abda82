// What `plan` prints.
import server/scenarios { CommandResult, read_file_bytes, run_command }
import ../main { with_example }
import ./fixtures { day_files, flour, morning_bike, morning_van, samples, write_day }

const report_txt: [u8] = embed "../../example/report.txt"

test "plan prints the example's report, and so does check for the plan that it saved"
    with scenarios {
  with_example(() => {
    planned = run_command("plan {day_files} --out plan.csv")
    expect planned.exit_code == 0 and planned.stderr == ""
    expect planned.stdout.bytes == report_txt
    expect run_command("check {day_files} plan.csv") == planned
    expect run_command("plan {day_files}") == planned
  })
}

test "small loads go to idle small vehicles, to free the truck for a large one" with scenarios {
  with_example(() => {
    write_day(
      [
        "truck,100,Depot,Depot,08:00,10:00",
        "bike,10,Depot,Depot,08:00,10:00",
        "scooter,5,Depot,Depot,08:00,10:00",
      ],
      [
        "rolls,10,Mill,08:00,08:20,2,Bakery,08:00,09:00,2",
        "yeast,5,Mill,08:00,08:20,2,Bakery,08:00,09:00,2",
        "flour,100,Mill,08:00,08:20,2,Bakery,08:00,09:30,2",
      ],
    )
    expect run_command("plan {day_files} --rounds 0") == CommandResult {
      exit_code: 0,
      stdout: """
        truck (capacity 100, shift 08:00-10:00): drives 45 minutes, waits 0 minutes
          Stop      Job    Place   Window       Arrive  Wait  Leave  Load
          start            Depot                              08:00     0
          pickup    flour  Mill    08:00-08:20   08:12     0  08:14   100
          delivery  flour  Bakery  08:00-09:30   08:29     0  08:31     0
          end              Depot                 08:49

        bike (capacity 10, shift 08:00-10:00): drives 45 minutes, waits 0 minutes
          Stop      Job    Place   Window       Arrive  Wait  Leave  Load
          start            Depot                              08:00     0
          pickup    rolls  Mill    08:00-08:20   08:12     0  08:14    10
          delivery  rolls  Bakery  08:00-09:00   08:29     0  08:31     0
          end              Depot                 08:49

        scooter (capacity 5, shift 08:00-10:00): drives 45 minutes, waits 0 minutes
          Stop      Job    Place   Window       Arrive  Wait  Leave  Load
          start            Depot                              08:00     0
          pickup    yeast  Mill    08:00-08:20   08:12     0  08:14     5
          delivery  yeast  Bakery  08:00-09:00   08:29     0  08:31     0
          end              Depot                 08:49

        The plan keeps every rule. It serves 3 of 3 jobs with 3 vehicles and 135 minutes of driving.

        """,
    }
  })
}

test "each job that's left out has a reason for every vehicle" with scenarios {
  with_example(() => {
    write_day(
      [morning_van, morning_bike],
      [
        flour,
        samples,
        "bran,50,Mill,08:40,08:50,10,Harbour,08:30,11:30,5",
        "keys,1,Harbour,08:00,08:20,2,Depot,08:00,12:00,2",
      ],
    )
    expect run_command("plan {day_files} --out plan.csv") == CommandResult {
      exit_code: 0,
      stdout: """
        van (capacity 100, shift 08:00-12:00): drives 45 minutes, waits 18 minutes
          Stop      Job    Place   Window       Arrive  Wait  Leave  Load
          start            Depot                              08:00     0
          pickup    flour  Mill    08:30-08:45   08:12    18  08:40    80
          delivery  flour  Bakery  08:30-09:30   08:55     0  09:05     0
          end              Depot                 09:23

        bike (capacity 15, shift 09:00-11:00): drives 25 minutes, waits 2 minutes
          Stop      Job      Place    Window       Arrive  Wait  Leave  Load
          start              Station                             09:00     0
          pickup    samples  Clinic   09:10-09:15   09:12     0  09:15     2
          delivery  samples  Station  09:30-10:00   09:28     2  09:33     0
          end                Station                09:33

        Unassigned
          bran (load 50, Mill to Harbour)
            No room on van at a time that works. At best, the pickup of bran leaves 130 aboard, 30 over capacity.
            Too big for bike. The capacity of bike is 15.
          keys (load 1, Harbour to Depot)
            Out of reach for van and bike. Even as the only job on van, the pickup of keys is 15 minutes late (arrives 08:35, due by 08:20).

        The plan keeps every rule. It serves 2 of 4 jobs with 2 vehicles and 70 minutes of driving.

        """,
    }

    before = read_file_bytes("jobs.csv")
    expect run_command("plan {day_files} --out jobs.csv")
      == CommandResult { exit_code: 2, stderr: "routes: --out would replace jobs.csv\n" }
    expect read_file_bytes("jobs.csv") == before
  })
}

test "with no vehicles, every job is unassigned" with scenarios {
  with_example(() => {
    write_day([], [flour])
    expect run_command("plan {day_files}") == CommandResult {
      exit_code: 0,
      stdout: """
        Unassigned
          flour (load 80, Mill to Bakery)
            There are no vehicles.

        The plan keeps every rule. It serves 0 of 1 job with 0 vehicles and 0 minutes of driving.

        """,
    }
  })
}
