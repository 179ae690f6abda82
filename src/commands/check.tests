// What `check` prints for a plan that was edited by hand.
import server/scenarios { CommandResult, run_command, write_file }
import ../main { with_example }
import ./fixtures {
  bike, bolts, bread, check_plan, crate, day_files, edited_plan, fish, flour, ice, keys,
  morning_bike, morning_van, post, replan, samples, van, write_day, write_plan,
}

test "check passes a plan that keeps the rules" with scenarios {
  with_example(() => {
    result = check_plan(edited_plan)
    expect result.exit_code == 0 and result.stderr == ""
    expect result.stdout.contains(
      "  pickup    flour  Mill    08:30-08:45   08:12    18  08:40    80\n"
    )
    expect result.stdout.ends_with(
      "serves 2 of 6 jobs with 2 vehicles and 70 minutes of driving.\n"
    )
  })
}

test "check exits with 1 for a plan that breaks them" with scenarios {
  with_example(() => {
    result = check_plan(edited_plan.replace("bike,delivery", "van,delivery"))
    expect result.exit_code == 1 and result.stderr == ""
    expect result.stdout.ends_with("""
      The plan has 2 problems:
        van: the delivery of samples has no pickup before it on this route.
        bike: the pickup of samples has no delivery after it on this route.

      """)
  })
}

test "check reads a standby, and gives its reasons as of now" with scenarios {
  with_example(() => {
    write_day([van, bike], [flour, crate, samples, post])
    write_file(
      "plan.csv",
      """
        vehicle,stop,job,until
        van,pickup,flour,
        van,delivery,flour,
        van,standby,,10:00
        van,pickup,crate,
        van,delivery,crate,
        ,unassigned,samples,
        ,unassigned,post,
        """,
    )
    expect run_command("check {day_files} plan.csv --now 10:20") == CommandResult {
      exit_code: 0,
      stdout: """
        van (capacity 100, shift 08:00-13:00): drives 87 minutes, waits 55 minutes
          Stop      Job    Place    Window       Arrive  Wait  Leave  Load
          start            Depot                               08:00     0
          pickup    flour  Mill     08:30-08:45   08:12    18  08:40    80
          delivery  flour  Bakery   08:30-09:30   08:55     0  09:05     0
          standby          Depot                  09:23    37  10:00     0
          pickup    crate  Mill     08:00-10:30   10:12     0  10:17    60
          delivery  crate  Station  08:00-11:00   10:37     0  10:42     0
          end              Depot                  10:52

        bike (capacity 15, shift 09:00-12:00): no stops

        Unassigned
          samples (load 2, Clinic to Station)
            Out of reach for bike and van. Even as the only job left on bike, the pickup of samples is 77 minutes late (arrives 10:32, due by 09:15).
          post (load 3, Station to Clinic)
            Fits on bike. To add it, pick it up after a standby until 10:20, and deliver it next.
            Out of reach for van. Even as the only job left, the pickup of post is 12 minutes late (arrives 10:42, due by 10:30).

        The plan keeps every rule. It serves 2 of 4 jobs with 1 vehicle and 87 minutes of driving.

        """,
    }
  })
}

test "check prints a saved replan's report, without its changes" with scenarios {
  with_example(() => {
    write_day([van, bike], [post, flour, samples, bolts, crate, ice])
    write_plan([("van", "flour")])
    now = each("", "--now 00:00", "--now 09:16", "--now 10:20", "--now 99:59")
    (routes, some(rest)) = replan("{now} --out plan.csv").stdout.cut_text("Changes\n")
      else panic("a replan lists its changes")
    expect run_command("check {day_files} plan.csv {now}")
      == CommandResult { exit_code: 0, stdout: "{routes}{rest.cut_text("\n\n").1 else ""}" }
  })
}

test "check lists every problem, by route and then by job" with scenarios {
  with_example(() => {
    write_day([morning_van, morning_bike], [flour, bread, samples, fish, keys])
    plan = """
      vehicle,stop,job
      van,pickup,flour
      van,pickup,bread
      van,delivery,flour
      van,delivery,bread
      van,delivery,samples
      bike,pickup,samples
      bike,pickup,fish
      bike,delivery,fish
      ,unassigned,fish
      """

    expect check_plan(plan) == CommandResult {
      exit_code: 1,
      stdout: """
        van (capacity 100, shift 08:00-12:00): drives 93 minutes, waits 23 minutes
          Stop      Job      Place    Window       Arrive  Wait  Leave  Load
          start              Depot                               08:00     0
          pickup    flour    Mill     08:30-08:45   08:12    18  08:40    80
          pickup    bread    Bakery   09:00-10:00   08:55     5  09:05   110
          delivery  flour    Bakery   08:30-09:30   09:05     0  09:15    30
          delivery  bread    Harbour  09:30-11:00   09:45     0  09:50     0
          delivery  samples  Station  09:30-10:00   10:16     0  10:19     0
          end                Depot                  10:29

        bike (capacity 15, shift 09:00-11:00): drives 79 minutes, waits 25 minutes
          Stop      Job      Place    Window       Arrive  Wait  Leave  Load
          start              Station                             09:00     0
          pickup    samples  Clinic   09:10-09:15   09:12     0  09:15     2
          pickup    fish     Harbour  10:00-10:30   09:35    25  10:10    42
          delivery  fish     Depot    10:30-11:45   10:47     0  10:52     2
          end                Station                11:02

        Unassigned (mend the plan's problems to see what blocks these)
          fish (load 40, Harbour to Depot)

        The plan has 8 problems:
          van: the pickup of bread leaves 110 aboard, 10 over capacity.
          van: the delivery of samples has no pickup before it on this route.
          van: the delivery of samples is 16 minutes late (arrives 10:16, due by 10:00).
          bike: the pickup of samples has no delivery after it on this route.
          bike: the pickup of fish leaves 42 aboard, 27 over capacity.
          bike: the end of the shift at Station is 2 minutes late (arrives 11:02, due by 11:00).
          fish is listed as unassigned, but has 1 pickup and 1 delivery.
          keys is neither planned nor listed as unassigned.

        """,
    }
  })
}
