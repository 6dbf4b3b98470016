// Whole reports for models whose maintenance has a grace.
import server/scenarios { CommandResult, run_command }
import ../main { expect_one_year, with_tool }

// The crew mends one fan from day 200 to 210, and another is waiting when the pump comes due.
const fans_and_pumps = """
  crews 1
  part fan_1
    life 200d
    repair 10d
  part fan_2
    life 201d
    repair 10d
  part fan_3
    life 2y
    repair 10d
  part pump_a
    life 215d
    repair 3d
    maintenance every 203d takes 1d grace 5d
  part pump_b
    life 216d
    repair 3d
  group fans needs any of fan_1 fan_2 fan_3
  group pumps needs any of pump_a pump_b
  system needs all of fans pumps
  """

test "a grace that isn't one fixed time is a mistake in the model" with scenarios {
  with_tool(() => {
    model = fans_and_pumps.replace("grace 5d", each("grace", "grace uniform 2d to 5d"))
    scenarios.write_file("plant.uptime", model)
    expect run_command("plant.uptime") == CommandResult {
      exit_code: 1,
      stderr: "uptime: plant.uptime:14: expected the line to end with one fixed time above zero, as in 'grace 7d'\n",
    }
  })
}

test "late maintenance takes the next free crew, whatever the priorities" with scenarios {
  model = fans_and_pumps
    .replace("part fan_3", "  priority 1\npart fan_3")
    .replace("part pump_b", "  priority 9\npart pump_b")
  expect_one_year(
    model,
    "",
    """
      Simulated 1 run of 1 year with 1 crew (seed 1).

      Availability  100% (rough, as fewer than 30 runs had an outage; try more --runs)
      Downtime      0 a year
      Outages       0 a year (0 in all)
      Crew load     6.58%

      Parts (counts are per year)
      Part    Failures  Failed starts  Maintained  Postponed  Mean crew wait
      fan_1       1.00              0           -          -               0
      fan_2       1.00              0           -          -          10.0 d
      fan_3          0              0           -          -               -
      pump_a         0              0        1.00       1.00               -
      pump_b      1.00              0           -          -          5.00 d

      """,
  )
}

test "a grace that runs out just as the crew comes free is in time" with scenarios {
  expect_one_year(
    fans_and_pumps.replace("1d grace 5d", "uniform 1d to 1d grace 7d"),
    "--json",
    """
      \{
        "runs": 1,
        "years": 1,
        "seed": 1,
        "crews": 1,
        "availability": 1,
        "downtime_hours_per_year": 0,
        "outages": 0,
        "outages_per_year": 0,
        "outages_cut_short": 0,
        "causes": [],
        "crew_load": 0.06575342465753424,
        "parts": [
          \{
            "name": "fan_1",
            "failures_per_year": 1,
            "failed_starts_per_year": 0,
            "mean_crew_wait_hours": 0
          },
          \{
            "name": "fan_2",
            "failures_per_year": 1,
            "failed_starts_per_year": 0,
            "mean_crew_wait_hours": 240
          },
          \{
            "name": "fan_3",
            "failures_per_year": 0,
            "failed_starts_per_year": 0
          },
          \{
            "name": "pump_a",
            "failures_per_year": 0,
            "failed_starts_per_year": 0,
            "maintenance": \{
              "started_per_year": 1,
              "postponed_per_year": 1,
              "is_impossible": false
            }
          },
          \{
            "name": "pump_b",
            "failures_per_year": 1,
            "failed_starts_per_year": 0,
            "mean_crew_wait_hours": 120
          }
        ]
      }

      """,
  )
}

test "with an hour of its grace left, maintenance still gives way" with scenarios {
  expect_one_year(
    fans_and_pumps.replace("grace 5d", "grace 169h"),
    "",
    """
      Simulated 1 run of 1 year with 1 crew (seed 1).

      Availability  98.08% (rough, as fewer than 30 runs had an outage; try more --runs)
      Downtime      7.00 d a year
      Outages       1.00 a year (1 in all)
      Crew load     7.12%

      Outage lengths
        Mean  Median  90% within  99% within  Longest
      7.00 d  7.00 d      7.00 d      7.00 d   7.00 d

      Costliest sets of failed parts
       Share  Down a year  Outages  Crew wait  Parts
      100.0%       7.00 d        1       100%  pump_a + pump_b

      Parts (counts are per year)
      Part    Failures  Failed starts  Maintained  Postponed  Mean crew wait
      fan_1       1.00              0           -          -               0
      fan_2       1.00              0           -          -          9.00 d
      fan_3          0              0           -          -               -
      pump_a      1.00              0           0       1.00          5.00 d
      pump_b      1.00              0           -          -          7.00 d

      """,
  )
}

test "late maintenance goes before the rest, in the order that it came due" with scenarios {
  model = """
    crews 1
    part fan_1
      life 200d
      repair 10d
    part fan_2
      life 5100h
      repair 3d
      maintenance every 202d takes 1d
    part fan_3
      life 5076h
      repair 3d
      maintenance every 204d takes 1d grace 1d
    part fan_4
      life 5052h
      repair 3d
      maintenance every 203d takes 1d grace 6d
    system needs any of fan_1 fan_2 fan_3 fan_4
    """
  expect_one_year(
    model,
    "",
    """
      Simulated 1 run of 1 year with 1 crew (seed 1).

      Availability  100% (rough, as fewer than 30 runs had an outage; try more --runs)
      Downtime      0 a year
      Outages       0 a year (0 in all)
      Crew load     3.56%

      Parts (counts are per year)
      Part   Failures  Failed starts  Maintained  Postponed  Mean crew wait
      fan_1      1.00              0           -          -               0
      fan_2         0              0        1.00       1.00               -
      fan_3         0              0        1.00       1.00               -
      fan_4         0              0        1.00       1.00               -

      """,
  )
}

// The controller stops the plant 6 hours into the pump's late maintenance.
const interrupted_pump = fans_and_pumps
  .replace("crews 1", "crews 1\ninterrupt for outages")
  .replace("group fans", "part plc\n  life 5046h\n  repair 2h\ngroup fans")
  .replace("all of fans pumps", "all of fans pumps plc")

test "the grace is no help to maintenance that has been interrupted" with scenarios {
  expect_one_year(
    interrupted_pump,
    "",
    """
      Simulated 1 run of 1 year with 1 crew (seed 1).

      Availability  99.772% (rough, as fewer than 30 runs had an outage; try more --runs)
      Downtime      20.0 h a year
      Outages       2.00 a year (2 in all)
      Crew load     6.60%

      Outage lengths
        Mean  Median  90% within  99% within  Longest
      10.0 h  2.00 h      18.0 h      18.0 h   18.0 h

      Costliest sets of failed parts
      Share  Down a year  Outages  Crew wait  Parts
      90.0%       18.0 h        1       100%  pump_a (in maintenance) + pump_b
      10.0%       2.00 h        1         0%  plc

      Parts (counts are per year)
      Part    Failures  Failed starts  Maintained  Postponed  Mean crew wait  Interrupted
      fan_1       1.00              0           -          -               0            0
      fan_2       1.00              0           -          -          10.1 d         1.00
      fan_3          0              0           -          -               -            0
      pump_a         0              0        1.00       1.00               -         1.00
      pump_b      1.00              0           -          -          5.08 d            0
      plc         1.00              0           -          -               0            0

      """,
  )
}

test "--first-come leaves the grace in force" with scenarios {
  expect_one_year(
    interrupted_pump,
    "--first-come",
    """
      Simulated 1 run of 1 year with 1 crew (seed 1).

      Availability  97.03% (rough, as fewer than 30 runs had an outage; try more --runs)
      Downtime      10.8 d a year
      Outages       1.00 a year (1 in all)
      Crew load     6.60%

      Outage lengths
        Mean  Median  90% within  99% within  Longest
      10.8 d  10.8 d      10.8 d      10.8 d   10.8 d

      Costliest sets of failed parts
       Share  Down a year  Outages  Crew wait  Parts
      100.0%       10.8 d        1        99%  plc

      Parts (counts are per year)
      Part    Failures  Failed starts  Maintained  Postponed  Mean crew wait
      fan_1       1.00              0           -          -               0
      fan_2       1.00              0           -          -          10.0 d
      fan_3          0              0           -          -               -
      pump_a         0              0        1.00       1.00               -
      pump_b      1.00              0           -          -          5.08 d
      plc         1.00              0           -          -          10.8 d

      """,
  )
}
