// What `replan --release` does.
import server/scenarios { CommandResult, read_file_bytes, run_command, write_file }
import ../main { with_example }
import ./fixtures {
  bike, bread, day_files, fish, flour, keys, morning_bike, morning_van, replan, sacks, samples,
  truck, van, write_day, write_plan, write_stops,
}

const four_jobs_routes = """
  van (capacity 100, shift 08:00-12:00): drives 94 minutes, waits 33 minutes
    Stop      Job    Place    Window       Arrive  Wait  Leave  Load
    start            Depot                               08:00     0
    pickup    flour  Mill     08:30-08:45   08:12    18  08:40    80
    delivery  flour  Bakery   08:30-09:30   08:55     0  09:05     0
    pickup    bread  Bakery   09:00-10:00   09:05     0  09:10    30
    delivery  bread  Harbour  09:30-11:00   09:40     0  09:45     0
    pickup    fish   Harbour  10:00-10:30   09:45    15  10:10    40
    delivery  fish   Depot    10:30-11:45   10:47     0  10:52     0
    end              Depot                  10:52

  bike (capacity 15, shift 09:00-11:00): drives 25 minutes, waits 2 minutes
    Stop      Job      Place    Window       Arrive  Wait  Leave  Load
    start              Station                             09:00     0
    pickup    samples  Clinic   09:10-09:15   09:12     0  09:15     2
    delivery  samples  Station  09:30-10:00   09:28     2  09:33     0
    end                Station                09:33


  """

// What a replan of the example's plan prints, if it changes nothing but has these lines to say.
fn four_jobs_report(changes: [Str]) -> CommandResult {
  CommandResult {
    exit_code: 0,
    stdout: "{four_jobs_routes}Changes\n  {changes.join("\n  ")}\n\nThe plan keeps every rule. "
      + "It serves 4 of 4 jobs with 2 vehicles and 119 minutes of driving.\n",
  }
}

test "a released driver who hasn't set off is left with no stops" with scenarios {
  with_example(() => {
    write_day([van, bike], [flour, keys])
    write_plan([("van", "flour"), ("bike", "keys")])
    expect replan("--release bike") == CommandResult {
      exit_code: 0,
      stdout: """
        van (capacity 100, shift 08:00-13:00): drives 64 minutes, waits 19 minutes
          Stop      Job    Place    Window       Arrive  Wait  Leave  Load
          start            Depot                               08:00     0
          pickup    flour  Mill     08:30-08:45   08:12    18  08:40    80
          delivery  flour  Bakery   08:30-09:30   08:55     0  09:05     0
          pickup    keys   Clinic   09:20-09:40   09:19     1  09:22     1
          delivery  keys   Station  09:30-10:00   09:35     0  09:37     0
          end              Depot                  09:47

        bike (capacity 15, shift 09:00-12:00): no stops

        Changes
          keys: moved from bike to van.
          van: route changed.
          bike: route changed.
          bike: released, no stops.

        The plan keeps every rule. It serves 2 of 2 jobs with 1 vehicle and 64 minutes of driving.

        """,
    }
  })
}

test "a released driver finishes the fixed stops, and another takes the rest" with scenarios {
  with_example(() => {
    write_day([van, truck], [flour, fish])
    write_plan([("van", "flour"), ("van", "fish")])
    expect replan("--now 09:00 --release van") == CommandResult {
      exit_code: 0,
      stdout: """
        van (capacity 100, shift 08:00-13:00): drives 45 minutes, waits 18 minutes
          Stop      Job    Place   Window       Arrive  Wait  Leave  Load
          start            Depot                              08:00     0
          pickup    flour  Mill    08:30-08:45   08:12    18  08:40    80
          delivery  flour  Bakery  08:30-09:30   08:55     0  09:05     0
          end              Depot                 09:23

        truck (capacity 200, shift 08:30-12:00): drives 72 minutes, waits 55 minutes
          Stop      Job   Place    Window       Arrive  Wait  Leave  Load
          start           Depot                               08:30     0
          standby         Depot                  08:30    30  09:00     0
          pickup    fish  Harbour  10:00-10:30   09:35    25  10:10    40
          delivery  fish  Depot    10:30-11:45   10:47     0  10:52     0
          end             Depot                  10:52

        Changes
          fish: moved from van to truck.
          van: route changed.
          truck: route changed.
          van: released, finishes at 09:23.

        The plan keeps every rule. It serves 2 of 2 jobs with 2 vehicles and 117 minutes of driving.

        """,
    }
  })
}

test "handing work over comes before adding a job" with scenarios {
  with_example(() => {
    write_day([van, truck], [flour, fish, "piano,150,Mill,10:00,10:15,20,Clinic,10:30,11:00,20"])
    write_plan([("van", "flour"), ("van", "fish")])
    expect replan("--now 09:05 --release van") == CommandResult {
      exit_code: 0,
      stdout: """
        van (capacity 100, shift 08:00-13:00): drives 45 minutes, waits 18 minutes
          Stop      Job    Place   Window       Arrive  Wait  Leave  Load
          start            Depot                              08:00     0
          pickup    flour  Mill    08:30-08:45   08:12    18  08:40    80
          delivery  flour  Bakery  08:30-09:30   08:55     0  09:05     0
          end              Depot                 09:23

        truck (capacity 200, shift 08:30-12:00): drives 72 minutes, waits 55 minutes
          Stop      Job   Place    Window       Arrive  Wait  Leave  Load
          start           Depot                               08:30     0
          standby         Depot                  08:30    35  09:05     0
          pickup    fish  Harbour  10:00-10:30   09:40    20  10:10    40
          delivery  fish  Depot    10:30-11:45   10:47     0  10:52     0
          end             Depot                  10:52

        Unassigned
          piano (load 150, Mill to Clinic)
            No time on truck between other jobs. At best, the pickup of fish is 30 minutes late (arrives 11:00, due by 10:30).

        Changes
          fish: moved from van to truck.
          van: route changed.
          truck: route changed.
          van: released, finishes at 09:23.

        The plan keeps every rule. It serves 2 of 3 jobs with 2 vehicles and 117 minutes of driving.

        """,
    }
  })
}

test "another driver's job is moved to make room for a released driver's" with scenarios {
  with_example(() => {
    write_day([van, bike, truck], [fish, "vials,2,Mill,10:10,10:20,2,Bakery,10:20,10:45,2"])
    write_plan([("van", "fish"), ("truck", "vials")])
    expect replan("--now 08:00 --release van") == CommandResult {
      exit_code: 0,
      stdout: """
        van (capacity 100, shift 08:00-13:00): no stops

        bike (capacity 15, shift 09:00-12:00): drives 44 minutes, waits 50 minutes
          Stop      Job    Place    Window       Arrive  Wait  Leave  Load
          start            Station                             09:00     0
          pickup    vials  Mill     10:10-10:20   09:20    50  10:12     2
          delivery  vials  Bakery   10:20-10:45   10:27     0  10:29     0
          end              Station                10:38

        truck (capacity 200, shift 08:30-12:00): drives 72 minutes, waits 55 minutes
          Stop      Job   Place    Window       Arrive  Wait  Leave  Load
          start           Depot                               08:30     0
          pickup    fish  Harbour  10:00-10:30   09:05    55  10:10    40
          delivery  fish  Depot    10:30-11:45   10:47     0  10:52     0
          end             Depot                  10:52

        Changes
          fish: moved from van to truck.
          vials: moved from truck to bike.
          van: route changed.
          bike: route changed.
          truck: route changed.
          van: released, no stops.

        The plan keeps every rule. It serves 2 of 2 jobs with 2 vehicles and 116 minutes of driving.

        """,
    }
  })
}

test "an idle van takes a released van's whole route, even with no rounds" with scenarios {
  with_example(() => {
    write_day(
      [morning_van, "relief,100,Depot,Depot,08:00,12:00"],
      [
        "flour,60,Clinic,08:30,10:30,5,Station,08:30,10:00,5",
        "bread,60,Clinic,08:00,08:30,5,Mill,08:00,11:00,5",
        "fish,40,Bakery,09:00,09:30,5,Harbour,09:00,11:00,5",
      ],
    )
    write_stops(
      "van,pickup,bread van,delivery,bread van,pickup,fish "
        + "van,pickup,flour van,delivery,flour van,delivery,fish"
    )
    expect replan("--release van --rounds 0") == CommandResult {
      exit_code: 0,
      stdout: """
        van (capacity 100, shift 08:00-12:00): no stops

        relief (capacity 100, shift 08:00-12:00): drives 155 minutes, waits 0 minutes
          Stop      Job    Place    Window       Arrive  Wait  Leave  Load
          start            Depot                               08:00     0
          pickup    bread  Clinic   08:00-08:30   08:22     0  08:27    60
          delivery  bread  Mill     08:00-11:00   08:55     0  09:00     0
          pickup    fish   Bakery   09:00-09:30   09:15     0  09:20    40
          pickup    flour  Clinic   08:30-10:30   09:34     0  09:39   100
          delivery  flour  Station  08:30-10:00   09:52     0  09:57    40
          delivery  fish   Harbour  09:00-11:00   10:23     0  10:28     0
          end              Depot                  11:05

        Changes
          flour: moved from van to relief.
          bread: moved from van to relief.
          fish: moved from van to relief.
          van: route changed.
          relief: route changed.
          van: released, no stops.

        The plan keeps every rule. It serves 3 of 3 jobs with 1 vehicle and 155 minutes of driving.

        """,
    }
  })
}

test "an idle van whose shift has begun takes the whole route after a standby" with scenarios {
  with_example(() => {
    write_day(
      [morning_van, "relief,100,Depot,Depot,07:30,12:00"],
      [
        "flour,40,Mill,09:30,11:30,5,Bakery,09:30,11:00,5",
        "bread,40,Bakery,09:30,10:30,5,Station,09:30,12:30,5",
        "fish,30,Harbour,09:30,11:30,5,Station,09:30,11:00,5",
      ],
    )
    write_stops(
      "van,pickup,fish van,delivery,fish van,pickup,bread "
        + "van,pickup,flour van,delivery,flour van,delivery,bread"
    )
    expect replan("--now 08:00 --release van --rounds 0") == CommandResult {
      exit_code: 0,
      stdout: """
        van (capacity 100, shift 08:00-12:00): no stops

        relief (capacity 100, shift 07:30-12:00): drives 120 minutes, waits 85 minutes
          Stop      Job    Place    Window       Arrive  Wait  Leave  Load
          start            Depot                               07:30     0
          standby          Depot                  07:30    30  08:00     0
          pickup    fish   Harbour  09:30-11:30   08:35    55  09:35    30
          delivery  fish   Station  09:30-11:00   10:01     0  10:06     0
          pickup    bread  Bakery   09:30-10:30   10:15     0  10:20    40
          pickup    flour  Mill     09:30-11:30   10:36     0  10:41    80
          delivery  flour  Bakery   09:30-11:00   10:56     0  11:01    40
          delivery  bread  Station  09:30-12:30   11:10     0  11:15     0
          end              Depot                  11:25

        Changes
          flour: moved from van to relief.
          bread: moved from van to relief.
          fish: moved from van to relief.
          van: route changed.
          relief: route changed.
          van: released, no stops.

        The plan keeps every rule. It serves 3 of 3 jobs with 1 vehicle and 120 minutes of driving.

        """,
    }
  })
}

test "a job that nobody else can take stays with its released driver" with scenarios {
  with_example(() => {
    write_day([van, bike], [flour, fish])
    write_plan([("van", "flour"), ("van", "fish")])
    result = replan("--now 09:00 --release van")
    expect result.exit_code == 0 and result.stderr == ""
    expect result.stdout.ends_with("""
      Changes
        van: released, finishes at 10:52.
        van: still has to collect and deliver fish.

      The plan keeps every rule. It serves 2 of 2 jobs with 1 vehicle and 94 minutes of driving.

      """)
  })
}

test "the changes name the jobs that a released driver still has" with scenarios {
  with_example(() => {
    write_day([morning_van, morning_bike], [flour, fish, bread, samples])
    write_plan([("van", "flour"), ("van", "bread"), ("van", "fish"), ("bike", "samples")])
    expect replan("--now 09:00 --release van") == four_jobs_report([
      "van: released, finishes at 10:52.",
      "van: still has to collect and deliver fish.",
      "van: still has to collect and deliver bread.",
    ])

    expect replan("--now 09:12 --release bike --release van") == four_jobs_report([
      "van: released, finishes at 10:52.",
      "van: still has to collect and deliver fish.",
      "van: still has to deliver bread.",
      "bike: released, finishes at 09:33.",
      "bike: still has to collect and deliver samples.",
    ])
  })
}

test "a job that fits only a released vehicle stays unassigned" with scenarios {
  with_example(() => {
    write_day([van, bike], [flour, keys, sacks])
    write_plan([("van", "flour"), ("bike", "keys")])
    expect replan("--now 09:30 --release van") == CommandResult {
      exit_code: 0,
      stdout: """
        van (capacity 100, shift 08:00-13:00): drives 45 minutes, waits 18 minutes
          Stop      Job    Place   Window       Arrive  Wait  Leave  Load
          start            Depot                              08:00     0
          pickup    flour  Mill    08:30-08:45   08:12    18  08:40    80
          delivery  flour  Bakery  08:30-09:30   08:55     0  09:05     0
          end              Depot                 09:23

        bike (capacity 15, shift 09:00-12:00): drives 25 minutes, waits 8 minutes
          Stop      Job   Place    Window       Arrive  Wait  Leave  Load
          start           Station                             09:00     0
          pickup    keys  Clinic   09:20-09:40   09:12     8  09:22     1
          delivery  keys  Station  09:30-10:00   09:35     0  09:37     0
          end             Station                09:37

        Unassigned
          sacks (load 60, Mill to Depot)
            Too big for bike. The capacity of bike is 15.

        Changes
          van: released, finishes at 09:23.

        The plan keeps every rule. It serves 2 of 3 jobs with 2 vehicles and 70 minutes of driving.

        """,
    }
  })
}

test "with every vehicle released, each is listed once, and there's one reason" with scenarios {
  with_example(() => {
    write_day([van, bike], [flour, sacks])
    write_plan([("van", "flour"), ("van", "fish")])
    expect replan("--now 09:00 --release bike --release van --release bike") == CommandResult {
      exit_code: 0,
      stdout: """
        van (capacity 100, shift 08:00-13:00): drives 45 minutes, waits 18 minutes
          Stop      Job    Place   Window       Arrive  Wait  Leave  Load
          start            Depot                              08:00     0
          pickup    flour  Mill    08:30-08:45   08:12    18  08:40    80
          delivery  flour  Bakery  08:30-09:30   08:55     0  09:05     0
          end              Depot                 09:23

        bike (capacity 15, shift 09:00-12:00): no stops

        Unassigned
          sacks (load 60, Mill to Depot)
            Every vehicle is released.

        Changes
          fish: cancelled.
          van: route changed.
          van: released, finishes at 09:23.
          bike: released, no stops.

        The plan keeps every rule. It serves 1 of 2 jobs with 1 vehicle and 45 minutes of driving.

        """,
    }
  })
}

test "an unknown vehicle can't be released, and nothing is saved" with scenarios {
  with_example(() => {
    write_day([van, bike], [flour, keys, sacks])
    write_plan([("van", "flour"), ("bike", "keys")])
    before = read_file_bytes("plan.csv")
    expect replan("--now 08:00 --release bike --release lorry --out plan.csv") == CommandResult {
      exit_code: 2,
      stderr: "routes: vehicles.csv has no vehicle called \"lorry\" to release\n",
    }

    expect read_file_bytes("plan.csv") == before
  })
}

test "a release isn't saved, and only replan takes one" with scenarios {
  with_example(() => {
    write_day([van, bike], [flour, sacks])
    write_plan([("van", "flour")])
    expect replan("--now 09:00 --release van --out plan.csv").exit_code == 0
    expect run_command("check {day_files} plan.csv").stdout.contains("Fits on van.")
    expect replan("--now 09:00").stdout.contains("sacks: added to van.")
    expect run_command("check {day_files} plan.csv --release van").exit_code == 2
    expect run_command("plan {day_files} --release van").exit_code == 2
  })
}

test "a released driver keeps a job that's the only way round a closed road" with scenarios {
  with_example(() => {
    write_day(
      [morning_van, "relief,100,Depot,Depot,08:00,12:00"],
      [
        "oats,40,Mill,08:00,08:30,5,Harbour,08:00,10:00,5",
        "rolls,5,Bakery,08:00,10:00,2,Clinic,08:00,11:00,2",
      ],
    )
    write_file(
      "travel.csv",
      """
        from,Depot,Mill,Bakery,Station,Clinic,Harbour
        Depot,0,12,18,10,22,35
        Mill,12,0,15,20,28,999
        Bakery,18,16,0,9,14,30
        Station,10,20,9,0,12,26
        Clinic,22,28,14,13,0,20
        Harbour,37,42,30,26,20,0
        """,
    )
    write_stops("van,pickup,oats van,pickup,rolls van,delivery,rolls van,delivery,oats")
    expect replan("--now 08:15 --release van") == CommandResult {
      exit_code: 0,
      stdout: """
        van (capacity 100, shift 08:00-12:00): drives 98 minutes, waits 0 minutes
          Stop      Job    Place    Window       Arrive  Wait  Leave  Load
          start            Depot                               08:00     0
          pickup    oats   Mill     08:00-08:30   08:12     0  08:17    40
          pickup    rolls  Bakery   08:00-10:00   08:32     0  08:34    45
          delivery  rolls  Clinic   08:00-11:00   08:48     0  08:50    40
          delivery  oats   Harbour  08:00-10:00   09:10     0  09:15     0
          end              Depot                  09:52

        relief (capacity 100, shift 08:00-12:00): no stops

        Changes
          van: released, finishes at 09:52.
          van: still has to deliver oats.
          van: still has to collect and deliver rolls.

        The plan keeps every rule. It serves 2 of 2 jobs with 1 vehicle and 98 minutes of driving.

        """,
    }
  })
}
