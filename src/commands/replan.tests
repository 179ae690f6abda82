// What `replan` does with new and cancelled jobs.
import server/scenarios { CommandResult, read_file_bytes, write_file }
import ../main { with_example }
import ./fixtures {
  bike, bolts, crate, fish, flour, ice, morning_van, post, replan, rolls, samples, van, write_day,
  write_plan,
}

test "replan drops a cancelled job, adds a new one and lists the changes" with scenarios {
  with_example(() => {
    write_day([van, bike], [flour, rolls, ice])
    write_plan([("van", "flour"), ("van", "fish"), ("bike", "rolls")])
    expect replan("") == CommandResult {
      exit_code: 0,
      stdout: """
        van (capacity 100, shift 08:00-13:00): drives 94 minutes, waits 73 minutes
          Stop      Job    Place    Window       Arrive  Wait  Leave  Load
          start            Depot                               08:00     0
          pickup    flour  Mill     08:30-08:45   08:12    18  08:40    80
          delivery  flour  Bakery   08:30-09:30   08:55     0  09:05     0
          pickup    ice    Harbour  10:30-11:00   09:35    55  10:35    50
          delivery  ice    Depot    10:30-12:00   11:12     0  11:17     0
          end              Depot                  11:17

        bike (capacity 15, shift 09:00-12:00): drives 65 minutes, waits 11 minutes
          Stop      Job    Place    Window       Arrive  Wait  Leave  Load
          start            Station                             09:00     0
          pickup    rolls  Bakery   09:20-09:30   09:09    11  09:22     5
          delivery  rolls  Harbour  09:50-10:10   09:52     0  09:54     0
          end              Station                10:20

        Changes
          fish: cancelled.
          ice: added to van.
          van: route changed.

        The plan keeps every rule. It serves 3 of 3 jobs with 2 vehicles and 159 minutes of driving.

        """,
    }
  })
}

test "a driver who's heading home gets a standby, which a later replan keeps" with scenarios {
  with_example(() => {
    write_day([van, bike], [flour, samples, crate])
    write_plan([("van", "flour"), ("bike", "samples")])
    expect replan("--now 09:15 --out plan.csv") == CommandResult {
      exit_code: 0,
      stdout: """
        van (capacity 100, shift 08:00-13:00): drives 87 minutes, waits 18 minutes
          Stop      Job    Place    Window       Arrive  Wait  Leave  Load
          start            Depot                               08:00     0
          pickup    flour  Mill     08:30-08:45   08:12    18  08:40    80
          delivery  flour  Bakery   08:30-09:30   08:55     0  09:05     0
          standby          Depot                  09:23     0  09:23     0
          pickup    crate  Mill     08:00-10:30   09:35     0  09:40    60
          delivery  crate  Station  08:00-11:00   10:00     0  10:05     0
          end              Depot                  10:15

        bike (capacity 15, shift 09:00-12:00): drives 25 minutes, waits 2 minutes
          Stop      Job      Place    Window       Arrive  Wait  Leave  Load
          start              Station                             09:00     0
          pickup    samples  Clinic   09:10-09:15   09:12     0  09:15     2
          delivery  samples  Station  09:30-10:00   09:28     2  09:33     0
          end                Station                09:33

        Changes
          crate: added to van.
          van: route changed.

        The plan keeps every rule. It serves 3 of 3 jobs with 2 vehicles and 112 minutes of driving.

        """,
    }

    write_day([van, bike], [flour, samples, crate, bolts])
    expect replan("--now 09:45") == CommandResult {
      exit_code: 0,
      stdout: """
        van (capacity 100, shift 08:00-13:00): drives 147 minutes, waits 18 minutes
          Stop      Job    Place    Window       Arrive  Wait  Leave  Load
          start            Depot                               08:00     0
          pickup    flour  Mill     08:30-08:45   08:12    18  08:40    80
          delivery  flour  Bakery   08:30-09:30   08:55     0  09:05     0
          standby          Depot                  09:23     0  09:23     0
          pickup    crate  Mill     08:00-10:30   09:35     0  09:40    60
          delivery  crate  Station  08:00-11:00   10:00     0  10:05     0
          pickup    bolts  Mill     09:00-11:00   10:25     0  10:30    50
          delivery  bolts  Clinic   09:00-12:00   10:58     0  11:03     0
          end              Depot                  11:25

        bike (capacity 15, shift 09:00-12:00): drives 25 minutes, waits 2 minutes
          Stop      Job      Place    Window       Arrive  Wait  Leave  Load
          start              Station                             09:00     0
          pickup    samples  Clinic   09:10-09:15   09:12     0  09:15     2
          delivery  samples  Station  09:30-10:00   09:28     2  09:33     0
          end                Station                09:33

        Changes
          bolts: added to van.
          van: route changed.

        The plan keeps every rule. It serves 4 of 4 jobs with 2 vehicles and 172 minutes of driving.

        """,
    }
  })
}

test "a job keeps its driver, even if two others could have its place" with scenarios {
  with_example(() => {
    write_day(
      [van],
      [
        flour,
        "fish,40,Harbour,09:30,09:45,10,Depot,10:00,11:45,5",
        "oats,40,Mill,09:20,09:30,5,Depot,09:30,10:00,5",
        "rye,40,Mill,09:20,09:35,5,Depot,09:30,10:00,5",
      ],
    )
    write_plan([("van", "flour"), ("van", "fish")])
    expect replan("--now 08:35") == CommandResult {
      exit_code: 0,
      stdout: """
        van (capacity 100, shift 08:00-13:00): drives 94 minutes, waits 18 minutes
          Stop      Job    Place    Window       Arrive  Wait  Leave  Load
          start            Depot                               08:00     0
          pickup    flour  Mill     08:30-08:45   08:12    18  08:40    80
          delivery  flour  Bakery   08:30-09:30   08:55     0  09:05     0
          pickup    fish   Harbour  09:30-09:45   09:35     0  09:45    40
          delivery  fish   Depot    10:00-11:45   10:22     0  10:27     0
          end              Depot                  10:27

        Unassigned
          oats (load 40, Mill to Depot)
            No time on van between other jobs. At best, the pickup of fish is 33 minutes late (arrives 10:18, due by 09:45).
          rye (load 40, Mill to Depot)
            No time on van between other jobs. At best, the pickup of fish is 33 minutes late (arrives 10:18, due by 09:45).

        Changes
          None.

        The plan keeps every rule. It serves 2 of 4 jobs with 1 vehicle and 94 minutes of driving.

        """,
    }
  })
}

test "a job is moved to an idle driver to make room for a new one" with scenarios {
  with_example(() => {
    write_day(
      [van, bike],
      [
        flour,
        "keys,1,Clinic,09:15,09:45,2,Harbour,09:30,10:15,2",
        "sacks,60,Mill,09:15,09:30,5,Depot,09:30,09:50,5",
      ],
    )
    write_plan([("van", "flour"), ("van", "keys")])
    expect replan("--now 09:05") == CommandResult {
      exit_code: 0,
      stdout: """
        van (capacity 100, shift 08:00-13:00): drives 55 minutes, waits 18 minutes
          Stop      Job    Place   Window       Arrive  Wait  Leave  Load
          start            Depot                              08:00     0
          pickup    flour  Mill    08:30-08:45   08:12    18  08:40    80
          delivery  flour  Bakery  08:30-09:30   08:55     0  09:05     0
          pickup    sacks  Mill    09:15-09:30   09:21     0  09:26    60
          delivery  sacks  Depot   09:30-09:50   09:38     0  09:43     0
          end              Depot                 09:43

        bike (capacity 15, shift 09:00-12:00): drives 58 minutes, waits 5 minutes
          Stop      Job   Place    Window       Arrive  Wait  Leave  Load
          start           Station                             09:00     0
          standby         Station                09:00     5  09:05     0
          pickup    keys  Clinic   09:15-09:45   09:17     0  09:19     1
          delivery  keys  Harbour  09:30-10:15   09:39     0  09:41     0
          end             Station                10:07

        Changes
          keys: moved from van to bike.
          sacks: added to van.
          van: route changed.
          bike: route changed.

        The plan keeps every rule. It serves 3 of 3 jobs with 2 vehicles and 113 minutes of driving.

        """,
    }
  })
}

test "it's too late to cancel a job that its driver has set off for" with scenarios {
  with_example(() => {
    write_day([van], [flour])
    write_plan([("van", "flour"), ("van", "fish")])
    before = read_file_bytes("plan.csv")
    expect replan("--now 09:06 --out plan.csv") == CommandResult {
      exit_code: 2,
      stderr: "routes: jobs.csv no longer has \"fish\", "
        + "but a job with a fixed stop can't be cancelled\n",
    }

    expect read_file_bytes("plan.csv") == before
    expect replan("--now 09:05").exit_code == 0
  })
}

test "a plan with problems gets check's report, and isn't replaced" with scenarios {
  with_example(() => {
    write_day(["van,100,Depot,Depot,08:00,10:45"], [flour, fish, post])
    write_plan([("van", "flour"), ("van", "fish")])
    before = read_file_bytes("plan.csv")
    expect replan("--now 08:35 --out plan.csv") == CommandResult {
      exit_code: 1,
      stdout: """
        van (capacity 100, shift 08:00-10:45): drives 94 minutes, waits 43 minutes
          Stop      Job    Place    Window       Arrive  Wait  Leave  Load
          start            Depot                               08:00     0
          pickup    flour  Mill     08:30-08:45   08:12    18  08:40    80
          delivery  flour  Bakery   08:30-09:30   08:55     0  09:05     0
          pickup    fish   Harbour  10:00-10:30   09:35    25  10:10    40
          delivery  fish   Depot    10:30-11:45   10:47     0  10:52     0
          end              Depot                  10:52

        Unassigned (mend the plan's problems to see what blocks these)
          post (load 3, Station to Clinic)

        The plan has 1 problem:
          van: the end of the shift at Depot is 7 minutes late (arrives 10:52, due by 10:45).

        """,
    }

    expect read_file_bytes("plan.csv") == before
  })
}

test "a standby whose work was cancelled gives way to a job that can't wait for it" with scenarios {
  with_example(() => {
    write_day([morning_van], [flour, "post,3,Station,09:30,10:00,2,Clinic,09:30,11:00,2"])
    write_file(
      "plan.csv",
      """
        vehicle,stop,job,until
        van,pickup,flour,
        van,delivery,flour,
        van,standby,,11:00
        van,pickup,crate,
        van,delivery,crate,
        """,
    )
    expect replan("--now 09:30") == CommandResult {
      exit_code: 0,
      stdout: """
        van (capacity 100, shift 08:00-12:00): drives 89 minutes, waits 25 minutes
          Stop      Job    Place    Window       Arrive  Wait  Leave  Load
          start            Depot                               08:00     0
          pickup    flour  Mill     08:30-08:45   08:12    18  08:40    80
          delivery  flour  Bakery   08:30-09:30   08:55     0  09:05     0
          standby          Depot                  09:23     7  09:30     0
          pickup    post   Station  09:30-10:00   09:40     0  09:42     3
          delivery  post   Clinic   09:30-11:00   09:54     0  09:56     0
          end              Depot                  10:18

        Changes
          crate: cancelled.
          post: added to van.
          van: route changed.

        The plan keeps every rule. It serves 2 of 2 jobs with 1 vehicle and 89 minutes of driving.

        """,
    }
  })
}
