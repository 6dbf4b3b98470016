// Whole reports for models with priorities and interruptions, and with --first-come.
import server/scenarios { CommandResult, run_command }
import ../main { cooling, expect_one_year, output_of, pumps, with_tool }

// The controller stops the plant while one fan is being repaired and another is waiting.
const fans_and_plc = """
  crews 1
  part fan_1
    life 200d
    repair 5d
  part fan_2
    life 201d
    repair 5d
  part fan_3
    life 2y
    repair 5d
  part plc
    life 202d
    repair 2h
    priority 1
  group fans needs any of fan_1 fan_2 fan_3
  system needs all of fans plc
  """

test "a repair with priority goes next, but waits for the crew to finish its job" with scenarios {
  expect_one_year(
    fans_and_plc,
    "",
    """
      Simulated 1 run of 1 year with 1 crew (seed 1).

      Availability  99.155% (rough, as fewer than 30 runs had an outage; try more --runs)
      Downtime      74.0 h a year
      Outages       1.00 a year (1 in all)
      Crew load     2.76%

      Outage lengths
        Mean  Median  90% within  99% within  Longest
      74.0 h  74.0 h      74.0 h      74.0 h   74.0 h

      Costliest sets of failed parts
       Share  Down a year  Outages  Crew wait  Parts
      100.0%       74.0 h        1        97%  plc

      Parts (counts are per year)
      Part   Failures  Failed starts  Maintained  Postponed  Mean crew wait
      fan_1      1.00              0           -          -               0
      fan_2      1.00              0           -          -          4.08 d
      fan_3         0              0           -          -               -
      plc        1.00              0           -          -          72.0 h

      """,
  )
}

test "parts that fail and fail to start in one instant compete by rank" with scenarios {
  model = """
    crews 1
    part fan_1
      life 200d
      repair 3d
    part fan_2
      life 2y
      repair 3d
    part pump_a
      life 200d
      repair 20h
      priority 4
    part pump_b
      life 2y
      repair 3h
      start fails 100%
      priority 2
    group fans needs any of fan_1 fan_2
    group pumps needs any of pump_a standby pump_b
    system needs all of fans pumps
    """
  expect_one_year(
    model,
    "",
    """
      Simulated 1 run of 1 year with 1 crew (seed 1).

      Availability  99.9658% (rough, as fewer than 30 runs had an outage; try more --runs)
      Downtime      3.00 h a year
      Outages       1.00 a year (1 in all)
      Crew load     1.08%

      Outage lengths
        Mean  Median  90% within  99% within  Longest
      3.00 h  3.00 h      3.00 h      3.00 h   3.00 h

      Costliest sets of failed parts
       Share  Down a year  Outages  Crew wait  Parts
      100.0%       3.00 h        1       100%  pump_a + pump_b (failed to start)

      Parts (counts are per year)
      Part    Failures  Failed starts  Maintained  Postponed  Mean crew wait
      fan_1       1.00              0           -          -          23.0 h
      fan_2          0              0           -          -               -
      pump_a      1.00              0           -          -          3.00 h
      pump_b         0           1.00           -          -               0

      """,
  )
}

const interrupting = fans_and_plc.replace("crews 1", "crews 1\ninterrupt for outages")

test "the crew drops a fan's repair for the part that has stopped the plant" with scenarios {
  expect_one_year(
    interrupting,
    "",
    """
      Simulated 1 run of 1 year with 1 crew (seed 1).

      Availability  99.9772% (rough, as fewer than 30 runs had an outage; try more --runs)
      Downtime      2.00 h a year
      Outages       1.00 a year (1 in all)
      Crew load     2.76%

      Outage lengths
        Mean  Median  90% within  99% within  Longest
      2.00 h  2.00 h      2.00 h      2.00 h   2.00 h

      Costliest sets of failed parts
       Share  Down a year  Outages  Crew wait  Parts
      100.0%       2.00 h        1         0%  plc

      Parts (counts are per year)
      Part   Failures  Failed starts  Maintained  Postponed  Mean crew wait  Interrupted
      fan_1      1.00              0           -          -          2.00 h         1.00
      fan_2      1.00              0           -          -          4.08 d            0
      fan_3         0              0           -          -               -            0
      plc        1.00              0           -          -               0            0

      """,
  )
}

test "the worst-ranked job loses its crew, whatever the urgent job's priority" with scenarios {
  model = """
    crews 1
    interrupt for outages
    part a
      life 200d
      repair 5d
      priority 7
    part b
      life 201d
      repair 5d
      priority 7
    part c
      life 202d
      repair 5d
    part d
      life 2y
      repair 5d
    part plc
      life 203d
      repair 6h
      priority 9
    group fans needs any of a b c d
    system needs all of fans plc
    """
  expect_one_year(
    model,
    "--crews 3 --json",
    """
      \{
        "runs": 1,
        "years": 1,
        "seed": 1,
        "crews": 3,
        "availability": 0.9993150684931507,
        "downtime_hours_per_year": 6,
        "outages": 1,
        "outages_per_year": 1,
        "outages_cut_short": 0,
        "outage_hours": \{
          "mean": 6,
          "median": 6,
          "p90": 6,
          "p99": 6,
          "longest": 6
        },
        "causes": [
          \{
            "parts": [
              \{
                "name": "plc",
                "reason": "failed"
              }
            ],
            "share_of_downtime": 1,
            "downtime_hours_per_year": 6,
            "outages_begun": 1,
            "share_waiting_for_crew": 0
          }
        ],
        "crew_load": 0.013926940639269407,
        "parts": [
          \{
            "name": "a",
            "failures_per_year": 1,
            "failed_starts_per_year": 0,
            "mean_crew_wait_hours": 0,
            "interruptions_per_year": 0
          },
          \{
            "name": "b",
            "failures_per_year": 1,
            "failed_starts_per_year": 0,
            "mean_crew_wait_hours": 6,
            "interruptions_per_year": 1
          },
          \{
            "name": "c",
            "failures_per_year": 1,
            "failed_starts_per_year": 0,
            "mean_crew_wait_hours": 0,
            "interruptions_per_year": 0
          },
          \{
            "name": "d",
            "failures_per_year": 0,
            "failed_starts_per_year": 0,
            "interruptions_per_year": 0
          },
          \{
            "name": "plc",
            "failures_per_year": 1,
            "failed_starts_per_year": 0,
            "mean_crew_wait_hours": 0,
            "interruptions_per_year": 0
          }
        ]
      }

      """,
  )
}

test "a pause in maintenance is a crew wait for the set, but not for the part" with scenarios {
  model = """
    crews 1
    interrupt for outages
    part pump_a
      life 4806h
      repair 20h
    part pump_b
      life 2y
      repair 20h
      maintenance every 4800h takes 11h
    part plc
      life 4802h
      repair 6h
    group pumps needs any of pump_a standby pump_b
    system needs all of pumps plc
    """
  expect_one_year(
    model,
    "",
    """
      Simulated 1 run of 1 year with 1 crew (seed 1).

      Availability  99.829% (rough, as fewer than 30 runs had an outage; try more --runs)
      Downtime      15.0 h a year
      Outages       1.00 a year (1 in all)
      Crew load     0.422%

      Outage lengths
        Mean  Median  90% within  99% within  Longest
      15.0 h  15.0 h      15.0 h      15.0 h   15.0 h

      Costliest sets of failed parts
      Share  Down a year  Outages  Crew wait  Parts
      60.0%       9.00 h        0       100%  pump_a + pump_b (in maintenance)
      40.0%       6.00 h        1         0%  plc

      Parts (counts are per year)
      Part    Failures  Failed starts  Maintained  Postponed  Mean crew wait  Interrupted
      pump_a      1.00              0           -          -          11.0 h            0
      pump_b         0              0        1.00          0               -         1.00
      plc         1.00              0           -          -               0            0

      """,
  )
}

test "each urgent job takes a crew, and keeps it when the outage ends" with scenarios {
  model = """
    crews 2
    interrupt for outages
    part fan_1
      life 200d
      repair 5d
      priority 1
    part fan_2
      life 201d
      repair 5d
      priority 1
    part fan_3
      life 2y
      repair 5d
    part pump_a
      life 202d
      repair 20h
    part pump_b
      life 2y
      repair 3h
      start fails 100%
    group fans needs any of fan_1 fan_2 fan_3
    group pumps needs any of pump_a standby pump_b
    system needs all of fans pumps
    """
  expect_one_year(
    model,
    "",
    """
      Simulated 1 run of 1 year with 2 crews (seed 1).

      Availability  99.9658% (rough, as fewer than 30 runs had an outage; try more --runs)
      Downtime      3.00 h a year
      Outages       1.00 a year (1 in all)
      Crew load     1.50%

      Outage lengths
        Mean  Median  90% within  99% within  Longest
      3.00 h  3.00 h      3.00 h      3.00 h   3.00 h

      Costliest sets of failed parts
       Share  Down a year  Outages  Crew wait  Parts
      100.0%       3.00 h        1         0%  pump_a + pump_b (failed to start)

      Parts (counts are per year)
      Part    Failures  Failed starts  Maintained  Postponed  Mean crew wait  Interrupted
      fan_1       1.00              0           -          -          3.00 h         1.00
      fan_2       1.00              0           -          -          20.0 h         1.00
      fan_3          0              0           -          -               -            0
      pump_a      1.00              0           -          -               0            0
      pump_b         0           1.00           -          -               0            0

      """,
  )
}

test "interruptions are a part's last field, and only there if the model has them" with scenarios {
  with_tool(() => {
    model = pumps.replace("  repair", "  maintenance every 3000h takes 1h\n  repair")
    expect not run_command("- --runs 1 --json", input: model).stdout.contains("interrupt")
    figures = run_command("- --runs 1 --json", input: "{model}\ninterrupt for outages").stdout
    expect figures.words().list().join("").ends_with(`true},"interruptions_per_year":0}]}`)
  })
}

test "--first-come ignores priorities and interruptions" with scenarios {
  expect_one_year(
    interrupting,
    "--first-come",
    """
      Simulated 1 run of 1 year with 1 crew (seed 1).

      Availability  97.79% (rough, as fewer than 30 runs had an outage; try more --runs)
      Downtime      8.08 d a year
      Outages       1.00 a year (1 in all)
      Crew load     2.76%

      Outage lengths
        Mean  Median  90% within  99% within  Longest
      8.08 d  8.08 d      8.08 d      8.08 d   8.08 d

      Costliest sets of failed parts
       Share  Down a year  Outages  Crew wait  Parts
      100.0%       8.08 d        1        99%  plc

      Parts (counts are per year)
      Part   Failures  Failed starts  Maintained  Postponed  Mean crew wait
      fan_1      1.00              0           -          -               0
      fan_2      1.00              0           -          -          4.00 d
      fan_3         0              0           -          -               -
      plc        1.00              0           -          -          8.00 d

      """,
  )
}

test "--first-come gives the report of the model without those lines" with scenarios {
  with_tool(() => {
    // The fans take long enough to mend that several jobs often wait together.
    plain = cooling.utf8_lossy().replace("1d to 4d", "10d to 40d")
    ranked =
      plain.replace("repair 6h", "repair 6h\npriority 1").replace("to 40d", "to 40d\npriority 8")
    scenarios.write_file("plain", plain)
    scenarios.write_file("ranked", ranked + each("", "interrupt for outages"))
    options = "--runs 100 " + each("", "--json")
    expected = output_of("plain {options}")
    expect output_of("ranked {options} --first-come") == expected
    expect output_of("ranked {options}") != expected
  })
}

test "--first-come still refuses mistakes in the lines that it ignores" with scenarios {
  with_tool(() => {
    model = "crews 1\npart plc\n  life 202d\n  repair 2h\n  priority 10\nsystem needs all of plc\n"
    expect run_command("- --first-come", input: model) == CommandResult {
      exit_code: 1,
      stderr: "uptime: standard input:5: expected a priority from 1 to 9, as in 'priority 2'\n",
    }

    expect run_command("- --first-come", input: model.replace("priority 10", "interrupt"))
      == CommandResult {
        exit_code: 1,
        stderr: "uptime: standard input:5: expected 'interrupt for outages'\n",
      }
  })
}
