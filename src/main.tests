// These tests run the real main on a simulated machine.
import random
import server/scenarios { CommandResult, run_command, start_command }
import ./hourly

// In a year, the pumps are both down from hour 5,010 to 5,040, and the valve from 8,000 to 8,010.
const pumps = """
  crews 1
  part left
    life 5000h
    repair 40h
  part right
    life 5010h
    repair 5h
  part valve
    life 8000h
    repair 10h
  group pumps needs any of left right
  system needs all of pumps valve
  """

fn with_tool(scene: fn()) {
  scenarios.run(main, autostart: false, files: [("pumps", pumps), ("typo", "\ncrew 1")], scene)
}

fn output_of(arguments: Str) -> Text {
  result = run_command(arguments)
  expect result.exit_code == 0 and result.stderr == ""
  result.stdout
}

test "the whole report" with scenarios {
  with_tool(() => {
    expect output_of("pumps --years 1 --runs 30") == """
      Simulated 30 runs of 1 year with 1 crew (seed 1).

      Availability  99.543% (95% confidence: 99.543% to 99.543%)
      Downtime      40.0 h a year
      Outages       2.00 a year (60 in all)
      Crew load     0.628%

      Outage lengths
        Mean  Median  90% within  99% within  Longest
      20.0 h  10.0 h      30.0 h      30.0 h   30.0 h

      Costliest sets of failed parts
      Share  Down a year  Outages  Crew wait  Parts
      75.0%       30.0 h       30       100%  left + right
      25.0%       10.0 h       30         0%  valve

      Parts (counts are per year)
      Part   Failures  Failed starts  Maintained  Postponed  Mean crew wait
      left       1.00              0           -          -               0
      right      1.00              0           -          -          30.0 h
      valve      1.00              0           -          -               0

      """
  })
}

test "--crews overrides the model, and the causes are ranked by their downtime" with scenarios {
  with_tool(() => {
    expect output_of("pumps --years 1 --runs 1 --crews 2").contains("""
      66.7%       10.0 h        1         0%  valve
      33.3%       5.00 h        1         0%  left + right
      """)
  })
}

test "--top adds up the sets that it leaves out" with scenarios {
  with_tool(() => {
    expect output_of("pumps --years 1 --runs 1 --top 1").contains("""
      75.0%       30.0 h        1       100%  left + right
      25.0%       10.0 h        1             (1 other set)
      """)
  })
}

test "a study that sees no outage doesn't sound sure" with scenarios {
  with_tool(() => {
    report = run_command("- --years 1", input: pumps.replace("0h", "0y")).stdout
    expect report.contains("100% (rough, as fewer than 30 runs had an outage; try more --runs)")
    expect not report.contains("Costliest")
  })
}

test "a mistake in the model exits with 1, and says where it is" with scenarios {
  with_tool(() => {
    typo = run_command("typo")
    expect typo.exit_code == 1 and typo.stderr.starts_with("uptime: typo:2: expected crews, ")
    expect run_command("-", input: "") == CommandResult {
      exit_code: 1,
      stderr: "uptime: standard input: there's no line such as 'system needs all of pumps power'\n",
    }

    scenarios.write_file("binary", [u8(255)])
    expect run_command("binary")
      == CommandResult { exit_code: 1, stderr: "uptime: binary: not UTF-8\n" }
  })
}

test "a missing file or a wrong option exits with 2" with scenarios {
  with_tool(() => {
    expect run_command("x")
      == CommandResult { exit_code: 2, stderr: "uptime: \"x\": no such file or folder\n" }
    for options in ["--years 0", "--runs 0", "--crews 0", "--top -1", "--years 1000000"] {
      expect run_command("pumps {options}").exit_code == 2
    }
  })
}

test "a study may cover 100,000,000 years, and no more" with scenarios {
  with_tool(() => {
    scenarios.write_file("slow", "crews 1\npart a\nlife 4e7y\nrepair 1e8y\nsystem needs all of a")
    expect output_of("slow --years 50000000 --runs 2").contains("Availability  80.0% ")
    too_long = run_command("slow --years 5882353 --runs 17")  // That makes 100,000,001.
    expect too_long.exit_code == 2
    expect too_long.stderr.contains("--years times --runs can be at most 100,000,000")
  })
}

test "a reader that goes away ends the tool with 141" with scenarios {
  with_tool(() => {
    process = start_command("pumps")
    process.close_output()
    expect process.wait_for_exit(1m) == 141
  })
}

test "a standby's failure to start is named in the report" with scenarios {
  with_tool(() => {
    model =
      pumps.replace("left right", "left standby right").replace("5010h", "5010h\nstart fails 100%")
    expect run_command("- --years 1", input: model).stdout
      .contains("100%  left + right (failed to start)\n")
  })
}

test "an outage that outlasts its run counts up to the run's end, and the report says so"
    with scenarios {
  with_tool(() => {
    report =
      run_command("- --years 1 --runs 2", input: pumps.replace("repair 10h", "repair 1y")).stdout
    expect report.contains("31.7 d\n2 outages were cut short by the end of a run.\n")
  })
}

test "the report counts maintenance, and names the parts that can't have it" with scenarios {
  with_tool(() => {
    // The pumps come due together at first, and the right one has to wait.
    model = pumps.replace("  repair", "  maintenance every 3000h takes 1h\n  repair")
    expect run_command("- --years 1", input: model).stdout.ends_with("""
      left          0              0        2.00          0               -
      right         0              0        2.00       1.00               -
      valve      1.00              0           0       1.00               0
      valve is never maintained, as the system can't run without it.

      """)
  })
}

test "--json gives the same figures, and every cause" with scenarios {
  with_tool(() => {
    figures = json.parse(output_of("pumps --years 1 --runs 2 --top 1 --json"))
    expect figures.at("availability").float() == 1.0 - 40.0 / 8760.0
    expect figures.at("outages").int() == 4
    expect figures.at("outage_hours").at("longest").float() == 30.0
    expect figures.at("causes").item(1).json().words().list().join("")
      == `{"parts":[{"name":"valve","reason":"failed"}],"share_of_downtime":0.25,`
        + `"downtime_hours_per_year":10,"outages_begun":2,"share_waiting_for_crew":0}`
    expect figures.at("parts").item(1).at("mean_crew_wait_hours").float() == 30.0
  })
}

test "--seed repeats a report, and another seed gives other figures" with scenarios {
  with_tool(() => {
    scenarios.write_file("random", pumps.replace("life", "life exponential mean"))
    first = output_of("random --runs 100 --seed 5 --json")
    expect output_of("random --runs 100 --seed 5 --json") == first
    other = output_of("random --runs 100 --seed 6 --json")
    expect json.parse(other).at("availability").float()
      != json.parse(first).at("availability").float()
  })
}

test "ten sets are listed unless --top says otherwise" with scenarios {
  with_tool(() => {
    names = "a b c d e f g h i j k l"
    model = "crews 1\npart {names}\nlife 5000h\nrepair 1h\nsystem needs all of {names}"
    expect run_command("- --years 1 --runs 1", input: model).stdout.contains("(2 other sets)")
  })
}

const cooling: [u8] = embed "../examples/cooling.uptime"

test "the example gives the availability that README.md shows" with scenarios {
  with_tool(() => {
    scenarios.write_file("cooling", cooling)
    expect output_of("cooling").contains("Availability  99.9673% ")
  })
}

// Checks the whole report for one run of one year.
fn expect_one_year(model: Str, options: Str, expected: Str) {
  with_tool(() => {
    scenarios.write_file("plant.uptime", model)
    expect output_of("plant.uptime --years 1 --runs 1 {options}") == expected
  })
}

// The controller stops the plant while one fan is being repaired and another is waiting.
const fans_and_plc = """
  crews 1
  part fan_1
    life 200d
    repair 5d
  part fan_2
    life 201d
    repair 5d
  part fan_3
    life 2y
    repair 5d
  part plc
    life 202d
    repair 2h
    priority 1
  group fans needs any of fan_1 fan_2 fan_3
  system needs all of fans plc
  """

test "a repair with priority goes next, but waits for the crew to finish its job" with scenarios {
  expect_one_year(
    fans_and_plc,
    "",
    """
      Simulated 1 run of 1 year with 1 crew (seed 1).

      Availability  99.155% (rough, as fewer than 30 runs had an outage; try more --runs)
      Downtime      74.0 h a year
      Outages       1.00 a year (1 in all)
      Crew load     2.76%

      Outage lengths
        Mean  Median  90% within  99% within  Longest
      74.0 h  74.0 h      74.0 h      74.0 h   74.0 h

      Costliest sets of failed parts
       Share  Down a year  Outages  Crew wait  Parts
      100.0%       74.0 h        1        97%  plc

      Parts (counts are per year)
      Part   Failures  Failed starts  Maintained  Postponed  Mean crew wait
      fan_1      1.00              0           -          -               0
      fan_2      1.00              0           -          -          4.08 d
      fan_3         0              0           -          -               -
      plc        1.00              0           -          -          72.0 h

      """,
  )
}

test "parts that fail and fail to start in one instant compete by rank" with scenarios {
  model = """
    crews 1
    part fan_1
      life 200d
      repair 3d
    part fan_2
      life 2y
      repair 3d
    part pump_a
      life 200d
      repair 20h
      priority 4
    part pump_b
      life 2y
      repair 3h
      start fails 100%
      priority 2
    group fans needs any of fan_1 fan_2
    group pumps needs any of pump_a standby pump_b
    system needs all of fans pumps
    """
  expect_one_year(
    model,
    "",
    """
      Simulated 1 run of 1 year with 1 crew (seed 1).

      Availability  99.9658% (rough, as fewer than 30 runs had an outage; try more --runs)
      Downtime      3.00 h a year
      Outages       1.00 a year (1 in all)
      Crew load     1.08%

      Outage lengths
        Mean  Median  90% within  99% within  Longest
      3.00 h  3.00 h      3.00 h      3.00 h   3.00 h

      Costliest sets of failed parts
       Share  Down a year  Outages  Crew wait  Parts
      100.0%       3.00 h        1       100%  pump_a + pump_b (failed to start)

      Parts (counts are per year)
      Part    Failures  Failed starts  Maintained  Postponed  Mean crew wait
      fan_1       1.00              0           -          -          23.0 h
      fan_2          0              0           -          -               -
      pump_a      1.00              0           -          -          3.00 h
      pump_b         0           1.00           -          -               0

      """,
  )
}

const interrupting = fans_and_plc.replace("crews 1", "crews 1\ninterrupt for outages")

test "the crew drops a fan's repair for the part that has stopped the plant" with scenarios {
  expect_one_year(
    interrupting,
    "",
    """
      Simulated 1 run of 1 year with 1 crew (seed 1).

      Availability  99.9772% (rough, as fewer than 30 runs had an outage; try more --runs)
      Downtime      2.00 h a year
      Outages       1.00 a year (1 in all)
      Crew load     2.76%

      Outage lengths
        Mean  Median  90% within  99% within  Longest
      2.00 h  2.00 h      2.00 h      2.00 h   2.00 h

      Costliest sets of failed parts
       Share  Down a year  Outages  Crew wait  Parts
      100.0%       2.00 h        1         0%  plc

      Parts (counts are per year)
      Part   Failures  Failed starts  Maintained  Postponed  Mean crew wait  Interrupted
      fan_1      1.00              0           -          -          2.00 h         1.00
      fan_2      1.00              0           -          -          4.08 d            0
      fan_3         0              0           -          -               -            0
      plc        1.00              0           -          -               0            0

      """,
  )
}

test "the worst-ranked job loses its crew, whatever the urgent job's priority" with scenarios {
  model = """
    crews 1
    interrupt for outages
    part a
      life 200d
      repair 5d
      priority 7
    part b
      life 201d
      repair 5d
      priority 7
    part c
      life 202d
      repair 5d
    part d
      life 2y
      repair 5d
    part plc
      life 203d
      repair 6h
      priority 9
    group fans needs any of a b c d
    system needs all of fans plc
    """
  expect_one_year(
    model,
    "--crews 3 --json",
    """
      \{
        "runs": 1,
        "years": 1,
        "seed": 1,
        "crews": 3,
        "availability": 0.9993150684931507,
        "downtime_hours_per_year": 6,
        "outages": 1,
        "outages_per_year": 1,
        "outages_cut_short": 0,
        "outage_hours": \{
          "mean": 6,
          "median": 6,
          "p90": 6,
          "p99": 6,
          "longest": 6
        },
        "causes": [
          \{
            "parts": [
              \{
                "name": "plc",
                "reason": "failed"
              }
            ],
            "share_of_downtime": 1,
            "downtime_hours_per_year": 6,
            "outages_begun": 1,
            "share_waiting_for_crew": 0
          }
        ],
        "crew_load": 0.013926940639269407,
        "parts": [
          \{
            "name": "a",
            "failures_per_year": 1,
            "failed_starts_per_year": 0,
            "mean_crew_wait_hours": 0,
            "interruptions_per_year": 0
          },
          \{
            "name": "b",
            "failures_per_year": 1,
            "failed_starts_per_year": 0,
            "mean_crew_wait_hours": 6,
            "interruptions_per_year": 1
          },
          \{
            "name": "c",
            "failures_per_year": 1,
            "failed_starts_per_year": 0,
            "mean_crew_wait_hours": 0,
            "interruptions_per_year": 0
          },
          \{
            "name": "d",
            "failures_per_year": 0,
            "failed_starts_per_year": 0,
            "interruptions_per_year": 0
          },
          \{
            "name": "plc",
            "failures_per_year": 1,
            "failed_starts_per_year": 0,
            "mean_crew_wait_hours": 0,
            "interruptions_per_year": 0
          }
        ]
      }

      """,
  )
}

test "a pause in maintenance is a crew wait for the set, but not for the part" with scenarios {
  model = """
    crews 1
    interrupt for outages
    part pump_a
      life 4806h
      repair 20h
    part pump_b
      life 2y
      repair 20h
      maintenance every 4800h takes 11h
    part plc
      life 4802h
      repair 6h
    group pumps needs any of pump_a standby pump_b
    system needs all of pumps plc
    """
  expect_one_year(
    model,
    "",
    """
      Simulated 1 run of 1 year with 1 crew (seed 1).

      Availability  99.829% (rough, as fewer than 30 runs had an outage; try more --runs)
      Downtime      15.0 h a year
      Outages       1.00 a year (1 in all)
      Crew load     0.422%

      Outage lengths
        Mean  Median  90% within  99% within  Longest
      15.0 h  15.0 h      15.0 h      15.0 h   15.0 h

      Costliest sets of failed parts
      Share  Down a year  Outages  Crew wait  Parts
      60.0%       9.00 h        0       100%  pump_a + pump_b (in maintenance)
      40.0%       6.00 h        1         0%  plc

      Parts (counts are per year)
      Part    Failures  Failed starts  Maintained  Postponed  Mean crew wait  Interrupted
      pump_a      1.00              0           -          -          11.0 h            0
      pump_b         0              0        1.00          0               -         1.00
      plc         1.00              0           -          -               0            0

      """,
  )
}

test "each urgent job takes a crew, and keeps it when the outage ends" with scenarios {
  model = """
    crews 2
    interrupt for outages
    part fan_1
      life 200d
      repair 5d
      priority 1
    part fan_2
      life 201d
      repair 5d
      priority 1
    part fan_3
      life 2y
      repair 5d
    part pump_a
      life 202d
      repair 20h
    part pump_b
      life 2y
      repair 3h
      start fails 100%
    group fans needs any of fan_1 fan_2 fan_3
    group pumps needs any of pump_a standby pump_b
    system needs all of fans pumps
    """
  expect_one_year(
    model,
    "",
    """
      Simulated 1 run of 1 year with 2 crews (seed 1).

      Availability  99.9658% (rough, as fewer than 30 runs had an outage; try more --runs)
      Downtime      3.00 h a year
      Outages       1.00 a year (1 in all)
      Crew load     1.50%

      Outage lengths
        Mean  Median  90% within  99% within  Longest
      3.00 h  3.00 h      3.00 h      3.00 h   3.00 h

      Costliest sets of failed parts
       Share  Down a year  Outages  Crew wait  Parts
      100.0%       3.00 h        1         0%  pump_a + pump_b (failed to start)

      Parts (counts are per year)
      Part    Failures  Failed starts  Maintained  Postponed  Mean crew wait  Interrupted
      fan_1       1.00              0           -          -          3.00 h         1.00
      fan_2       1.00              0           -          -          20.0 h         1.00
      fan_3          0              0           -          -               -            0
      pump_a      1.00              0           -          -               0            0
      pump_b         0           1.00           -          -               0            0

      """,
  )
}

test "interruptions are a part's last field, and only there if the model has them" with scenarios {
  with_tool(() => {
    model = pumps.replace("  repair", "  maintenance every 3000h takes 1h\n  repair")
    expect not run_command("- --runs 1 --json", input: model).stdout.contains("interrupt")
    figures = run_command("- --runs 1 --json", input: "{model}\ninterrupt for outages").stdout
    expect figures.words().list().join("").ends_with(`true},"interruptions_per_year":0}]}`)
  })
}

test "--first-come ignores priorities and interruptions" with scenarios {
  expect_one_year(
    interrupting,
    "--first-come",
    """
      Simulated 1 run of 1 year with 1 crew (seed 1).

      Availability  97.79% (rough, as fewer than 30 runs had an outage; try more --runs)
      Downtime      8.08 d a year
      Outages       1.00 a year (1 in all)
      Crew load     2.76%

      Outage lengths
        Mean  Median  90% within  99% within  Longest
      8.08 d  8.08 d      8.08 d      8.08 d   8.08 d

      Costliest sets of failed parts
       Share  Down a year  Outages  Crew wait  Parts
      100.0%       8.08 d        1        99%  plc

      Parts (counts are per year)
      Part   Failures  Failed starts  Maintained  Postponed  Mean crew wait
      fan_1      1.00              0           -          -               0
      fan_2      1.00              0           -          -          4.00 d
      fan_3         0              0           -          -               -
      plc        1.00              0           -          -          8.00 d

      """,
  )
}

test "--first-come gives the report of the model without those lines" with scenarios {
  with_tool(() => {
    // The fans take long enough to mend that several jobs often wait together.
    plain = cooling.utf8_lossy().replace("1d to 4d", "10d to 40d")
    ranked =
      plain.replace("repair 6h", "repair 6h\npriority 1").replace("to 40d", "to 40d\npriority 8")
    scenarios.write_file("plain", plain)
    scenarios.write_file("ranked", ranked + each("", "interrupt for outages"))
    options = "--runs 100 " + each("", "--json")
    expected = output_of("plain {options}")
    expect output_of("ranked {options} --first-come") == expected
    expect output_of("ranked {options}") != expected
  })
}

test "--first-come still refuses mistakes in the lines that it ignores" with scenarios {
  with_tool(() => {
    model = "crews 1\npart plc\n  life 202d\n  repair 2h\n  priority 10\nsystem needs all of plc\n"
    expect run_command("- --first-come", input: model) == CommandResult {
      exit_code: 1,
      stderr: "uptime: standard input:5: expected a priority from 1 to 9, as in 'priority 2'\n",
    }

    expect run_command("- --first-come", input: model.replace("priority 10", "interrupt"))
      == CommandResult {
        exit_code: 1,
        stderr: "uptime: standard input:5: expected 'interrupt for outages'\n",
      }
  })
}

// The crew mends one fan from day 200 to 210, and another is waiting when the pump comes due.
const fans_and_pumps = """
  crews 1
  part fan_1
    life 200d
    repair 10d
  part fan_2
    life 201d
    repair 10d
  part fan_3
    life 2y
    repair 10d
  part pump_a
    life 215d
    repair 3d
    maintenance every 203d takes 1d grace 5d
  part pump_b
    life 216d
    repair 3d
  group fans needs any of fan_1 fan_2 fan_3
  group pumps needs any of pump_a pump_b
  system needs all of fans pumps
  """

test "a grace that isn't one fixed time is a mistake in the model" with scenarios {
  with_tool(() => {
    model = fans_and_pumps.replace("grace 5d", each("grace", "grace uniform 2d to 5d"))
    scenarios.write_file("plant.uptime", model)
    expect run_command("plant.uptime") == CommandResult {
      exit_code: 1,
      stderr: "uptime: plant.uptime:14: expected the line to end with one fixed time above zero, as in 'grace 7d'\n",
    }
  })
}

test "late maintenance takes the next free crew, whatever the priorities" with scenarios {
  model = fans_and_pumps
    .replace("part fan_3", "  priority 1\npart fan_3")
    .replace("part pump_b", "  priority 9\npart pump_b")
  expect_one_year(
    model,
    "",
    """
      Simulated 1 run of 1 year with 1 crew (seed 1).

      Availability  100% (rough, as fewer than 30 runs had an outage; try more --runs)
      Downtime      0 a year
      Outages       0 a year (0 in all)
      Crew load     6.58%

      Parts (counts are per year)
      Part    Failures  Failed starts  Maintained  Postponed  Mean crew wait
      fan_1       1.00              0           -          -               0
      fan_2       1.00              0           -          -          10.0 d
      fan_3          0              0           -          -               -
      pump_a         0              0        1.00       1.00               -
      pump_b      1.00              0           -          -          5.00 d

      """,
  )
}

test "a grace that runs out just as the crew comes free is in time" with scenarios {
  expect_one_year(
    fans_and_pumps.replace("1d grace 5d", "uniform 1d to 1d grace 7d"),
    "--json",
    """
      \{
        "runs": 1,
        "years": 1,
        "seed": 1,
        "crews": 1,
        "availability": 1,
        "downtime_hours_per_year": 0,
        "outages": 0,
        "outages_per_year": 0,
        "outages_cut_short": 0,
        "causes": [],
        "crew_load": 0.06575342465753424,
        "parts": [
          \{
            "name": "fan_1",
            "failures_per_year": 1,
            "failed_starts_per_year": 0,
            "mean_crew_wait_hours": 0
          },
          \{
            "name": "fan_2",
            "failures_per_year": 1,
            "failed_starts_per_year": 0,
            "mean_crew_wait_hours": 240
          },
          \{
            "name": "fan_3",
            "failures_per_year": 0,
            "failed_starts_per_year": 0
          },
          \{
            "name": "pump_a",
            "failures_per_year": 0,
            "failed_starts_per_year": 0,
            "maintenance": \{
              "started_per_year": 1,
              "postponed_per_year": 1,
              "is_impossible": false
            }
          },
          \{
            "name": "pump_b",
            "failures_per_year": 1,
            "failed_starts_per_year": 0,
            "mean_crew_wait_hours": 120
          }
        ]
      }

      """,
  )
}

test "with an hour of its grace left, maintenance still gives way" with scenarios {
  expect_one_year(
    fans_and_pumps.replace("grace 5d", "grace 169h"),
    "",
    """
      Simulated 1 run of 1 year with 1 crew (seed 1).

      Availability  98.08% (rough, as fewer than 30 runs had an outage; try more --runs)
      Downtime      7.00 d a year
      Outages       1.00 a year (1 in all)
      Crew load     7.12%

      Outage lengths
        Mean  Median  90% within  99% within  Longest
      7.00 d  7.00 d      7.00 d      7.00 d   7.00 d

      Costliest sets of failed parts
       Share  Down a year  Outages  Crew wait  Parts
      100.0%       7.00 d        1       100%  pump_a + pump_b

      Parts (counts are per year)
      Part    Failures  Failed starts  Maintained  Postponed  Mean crew wait
      fan_1       1.00              0           -          -               0
      fan_2       1.00              0           -          -          9.00 d
      fan_3          0              0           -          -               -
      pump_a      1.00              0           0       1.00          5.00 d
      pump_b      1.00              0           -          -          7.00 d

      """,
  )
}

test "late maintenance goes before the rest, in the order that it came due" with scenarios {
  model = """
    crews 1
    part fan_1
      life 200d
      repair 10d
    part fan_2
      life 5100h
      repair 3d
      maintenance every 202d takes 1d
    part fan_3
      life 5076h
      repair 3d
      maintenance every 204d takes 1d grace 1d
    part fan_4
      life 5052h
      repair 3d
      maintenance every 203d takes 1d grace 6d
    system needs any of fan_1 fan_2 fan_3 fan_4
    """
  expect_one_year(
    model,
    "",
    """
      Simulated 1 run of 1 year with 1 crew (seed 1).

      Availability  100% (rough, as fewer than 30 runs had an outage; try more --runs)
      Downtime      0 a year
      Outages       0 a year (0 in all)
      Crew load     3.56%

      Parts (counts are per year)
      Part   Failures  Failed starts  Maintained  Postponed  Mean crew wait
      fan_1      1.00              0           -          -               0
      fan_2         0              0        1.00       1.00               -
      fan_3         0              0        1.00       1.00               -
      fan_4         0              0        1.00       1.00               -

      """,
  )
}

// The controller stops the plant 6 hours into the pump's late maintenance.
const interrupted_pump = fans_and_pumps
  .replace("crews 1", "crews 1\ninterrupt for outages")
  .replace("group fans", "part plc\n  life 5046h\n  repair 2h\ngroup fans")
  .replace("all of fans pumps", "all of fans pumps plc")

test "the grace is no help to maintenance that has been interrupted" with scenarios {
  expect_one_year(
    interrupted_pump,
    "",
    """
      Simulated 1 run of 1 year with 1 crew (seed 1).

      Availability  99.772% (rough, as fewer than 30 runs had an outage; try more --runs)
      Downtime      20.0 h a year
      Outages       2.00 a year (2 in all)
      Crew load     6.60%

      Outage lengths
        Mean  Median  90% within  99% within  Longest
      10.0 h  2.00 h      18.0 h      18.0 h   18.0 h

      Costliest sets of failed parts
      Share  Down a year  Outages  Crew wait  Parts
      90.0%       18.0 h        1       100%  pump_a (in maintenance) + pump_b
      10.0%       2.00 h        1         0%  plc

      Parts (counts are per year)
      Part    Failures  Failed starts  Maintained  Postponed  Mean crew wait  Interrupted
      fan_1       1.00              0           -          -               0            0
      fan_2       1.00              0           -          -          10.1 d         1.00
      fan_3          0              0           -          -               -            0
      pump_a         0              0        1.00       1.00               -         1.00
      pump_b      1.00              0           -          -          5.08 d            0
      plc         1.00              0           -          -               0            0

      """,
  )
}

test "--first-come leaves the grace in force" with scenarios {
  expect_one_year(
    interrupted_pump,
    "--first-come",
    """
      Simulated 1 run of 1 year with 1 crew (seed 1).

      Availability  97.03% (rough, as fewer than 30 runs had an outage; try more --runs)
      Downtime      10.8 d a year
      Outages       1.00 a year (1 in all)
      Crew load     6.60%

      Outage lengths
        Mean  Median  90% within  99% within  Longest
      10.8 d  10.8 d      10.8 d      10.8 d   10.8 d

      Costliest sets of failed parts
       Share  Down a year  Outages  Crew wait  Parts
      100.0%       10.8 d        1        99%  plc

      Parts (counts are per year)
      Part    Failures  Failed starts  Maintained  Postponed  Mean crew wait
      fan_1       1.00              0           -          -               0
      fan_2       1.00              0           -          -          10.0 d
      fan_3          0              0           -          -               -
      pump_a         0              0        1.00       1.00               -
      pump_b      1.00              0           -          -          5.08 d
      plc         1.00              0           -          -          10.8 d

      """,
  )
}

test "a time of zero is refused for being zero" with scenarios {
  with_tool(() => {
    valve = "crews 1\npart valve\n  life 1y\n  repair uniform 0h to 4h\nsystem needs all of valve\n"
    expect run_command("-", input: valve) == CommandResult {
      exit_code: 1,
      stderr: "uptime: standard input:4: the time must be above zero, but '0h' is zero to the nearest millisecond\n",
    }

    pair = "crews 1\npart a b\n  life 1y\n  repair 4h\n  maintenance every 0d takes 8h\n"
    expect run_command("-", input: pair + "system needs any of a b\n") == CommandResult {
      exit_code: 1,
      stderr: "uptime: standard input:5: the time must be above zero, but '0d' is zero to the nearest millisecond\n",
    }
  })
}

test "the report says that one spare is assumed to cover two groups at once" with scenarios {
  expect_one_year(
    """
      crews 2
      part a
        life 100d
        repair 5d
      part b
        life 102d
        repair 4d
      part s
        life 20d
        repair 3d
      group x needs any of a standby s
      group y needs any of b standby s
      system needs all of x y
      """,
    "",
    """
      Simulated 1 run of 1 year with 2 crews (seed 1).

      Availability  99.726% (rough, as fewer than 30 runs had an outage; try more --runs)
      Downtime      24.0 h a year
      Outages       1.00 a year (1 in all)
      Crew load     4.11%

      Outage lengths
        Mean  Median  90% within  99% within  Longest
      24.0 h  24.0 h      24.0 h      24.0 h   24.0 h

      Costliest sets of failed parts
       Share  Down a year  Outages  Crew wait  Parts
      100.0%       24.0 h        1         0%  b + s

      Parts (counts are per year)
      Part  Failures  Failed starts  Maintained  Postponed  Mean crew wait
      a         3.00              0           -          -               0
      b         3.00              0           -          -               0
      s         1.00              0           -          -               0
      s stands by in 2 groups, and is assumed to cover them all at once.

      """,
  )
}

test "shared standbys come last, in the order that the model defines them" with scenarios {
  expect_one_year(
    """
      crews 1
      group train needs all of engine tank
      part grid
        life 150d
        repair 2d
      part spare
        life 5y
        repair 1d
      part pump
        life 110d
        repair 1d
      part fan
        life 170d
        repair 3d
      part engine tank
        life 5y
        repair 1d
      part valve
        life 200d
        repair 6h
        maintenance every 90d takes 2h
      part drive
        life 5y
        repair 1d
      group power needs any of grid standby train
      group water needs any of pump standby spare train
      group air needs any of fan standby spare drive
      group site needs all of power water air drive valve
      group cover needs any of site standby spare
      system needs all of cover valve
      """,
    "",
    """
      Simulated 1 run of 1 year with 1 crew (seed 1).

      Availability  99.9315% (rough, as fewer than 30 runs had an outage; try more --runs)
      Downtime      6.00 h a year
      Outages       1.00 a year (1 in all)
      Crew load     3.63%

      Outage lengths
        Mean  Median  90% within  99% within  Longest
      6.00 h  6.00 h      6.00 h      6.00 h   6.00 h

      Costliest sets of failed parts
       Share  Down a year  Outages  Crew wait  Parts
      100.0%       6.00 h        1         0%  valve

      Parts (counts are per year)
      Part    Failures  Failed starts  Maintained  Postponed  Mean crew wait
      grid        2.00              0           -          -               0
      spare          0              0           -          -               -
      pump        3.00              0           -          -               0
      fan         2.00              0           -          -               0
      engine         0              0           -          -               -
      tank           0              0           -          -               -
      valve       1.00              0           0       2.00               0
      drive          0              0           -          -               -
      valve is never maintained, as the system can't run without it.
      train stands by in 2 groups, and is assumed to cover them all at once.
      spare stands by in 3 groups, and is assumed to cover them all at once.

      """,
  )
}

test "a report ends by naming just the standbys that are shared, however the model is ordered"
    with scenarios {
  with_tool(() => {
    var rng = random.new(1), warnings = 0
    for _ in 0..400 {
      // The times are in weeks, so that there's little to simulate.
      text = hourly.random_system(edit rng).model_file(step: :week)
      var blocks = List<Text>()
      for line in text.lines() {
        if line.cut(' ').0 is "crews" | "part" | "group" | "system" { blocks.push("") }
        blocks[blocks.size - 1] += "{line}\n"
      }

      rng.shuffle(edit blocks)
      standbys = text.lines().filter_map(line => line.cut_text(" standby ").1)
      var ending = ""
      for block in blocks {
        ["part" | "group", name, ..] = block.words().list() else continue
        groups = standbys.count(names => names.words().has(name))
        if groups < 2 { continue }
        ending += "{name} stands by in {groups} groups, and is assumed to cover them all at once.\n"
        warnings += 1
      }

      scenarios.write_file("shuffled", blocks.join(""))
      report = output_of("shuffled --years 1 --runs 1")
      expect report.ends_with(ending) and report.count("stands by") == ending.count("stands by")
      expect not output_of("shuffled --years 1 --runs 1 --json").contains("stand")
    }

    expect warnings > 50
  })
}

test "a starved repair is named under the crew load" with scenarios {
  expect_one_year(
    """
      crews 1
      part f1 f2 f3
        life 2d
        repair 4d
      part duty spare
        life 60d
        repair 1d
        priority 9
      group fans needs any of f1 f2 f3
      group pumps needs any of duty standby spare
      system needs all of fans pumps
      """,
    "",
    """
      Simulated 1 run of 1 year with 1 crew (seed 1).

      Availability  16.4% (rough, as fewer than 30 runs had an outage; try more --runs)
      Downtime      305 d a year
      Outages       30.0 a year (30 in all)
      Crew load     99.5%
      Repairs of duty wait 305 d for a crew on average, so these figures may depend on --years.

      Outage lengths
        Mean  Median  90% within  99% within  Longest
      10.2 d  48.0 h      48.0 h       245 d    245 d
      1 outage was cut short by the end of a run.

      Costliest sets of failed parts
      Share  Down a year  Outages  Crew wait  Parts
      79.7%        243 d        0       100%  duty + spare
      20.3%       62.0 d       30       100%  f1 + f2 + f3

      Parts (counts are per year)
      Part   Failures  Failed starts  Maintained  Postponed  Mean crew wait
      f1         31.0              0           -          -          5.81 d
      f2         31.0              0           -          -          5.90 d
      f3         31.0              0           -          -          5.90 d
      duty       1.00              0           -          -           305 d
      spare      1.00              0           -          -           245 d

      """,
  )
}

test "a mean crew wait of just 90 days gets no warning" with scenarios {
  expect_one_year(
    """
      crews 1
      part a
        life 200d
        repair 100d
      part b
        life 210d
        repair 1d
      system needs any of a b
      """,
    "",
    """
      Simulated 1 run of 1 year with 1 crew (seed 1).

      Availability  75.3% (rough, as fewer than 30 runs had an outage; try more --runs)
      Downtime      90.0 d a year
      Outages       1.00 a year (1 in all)
      Crew load     27.7%

      Outage lengths
        Mean  Median  90% within  99% within  Longest
      90.0 d  90.0 d      90.0 d      90.0 d   90.0 d

      Costliest sets of failed parts
       Share  Down a year  Outages  Crew wait  Parts
      100.0%       90.0 d        1       100%  a + b

      Parts (counts are per year)
      Part  Failures  Failed starts  Maintained  Postponed  Mean crew wait
      a         1.00              0           -          -               0
      b         1.00              0           -          -          90.0 d

      """,
  )
}

test "JSON has no warning of a starved repair" with scenarios {
  expect_one_year(
    """
      crews 1
      part a
        life 200d
        repair 101d
      part b
        life 210d
        repair 1d
      system needs any of a b
      """,
    "--json",
    """
      \{
        "runs": 1,
        "years": 1,
        "seed": 1,
        "crews": 1,
        "availability": 0.7506849315068493,
        "downtime_hours_per_year": 2184,
        "outages": 1,
        "outages_per_year": 1,
        "outages_cut_short": 0,
        "outage_hours": \{
          "mean": 2184,
          "median": 2184,
          "p90": 2184,
          "p99": 2184,
          "longest": 2184
        },
        "causes": [
          \{
            "parts": [
              \{
                "name": "a",
                "reason": "failed"
              },
              \{
                "name": "b",
                "reason": "failed"
              }
            ],
            "share_of_downtime": 1,
            "downtime_hours_per_year": 2184,
            "outages_begun": 1,
            "share_waiting_for_crew": 1
          }
        ],
        "crew_load": 0.27945205479452057,
        "parts": [
          \{
            "name": "a",
            "failures_per_year": 1,
            "failed_starts_per_year": 0,
            "mean_crew_wait_hours": 0
          },
          \{
            "name": "b",
            "failures_per_year": 1,
            "failed_starts_per_year": 0,
            "mean_crew_wait_hours": 2184
          }
        ]
      }

      """,
  )
}

test "in any model, the longest mean crew wait is named just if it's over 90 days" with scenarios {
  with_tool(() => {
    var rng = random.new(2), warnings = 0
    for _ in 0..300 {
      var system = hourly.random_system(edit rng)
      system.add_priorities(edit rng)
      system.add_graces(edit rng)

      // With jobs of 10 to 80 days, some mean waits are over 90 days and some aren't.
      scenarios.write_file("busy", system.model_file(step: :ten_days))
      figures = json.parse(output_of("busy --years 4 --runs 1 --json"))
      var longest = 90.0 * 24.0, starved: Text? = none
      for part in figures.at("parts").items() {
        if part.get("mean_crew_wait_hours") is some(wait) and wait.float() > longest {
          longest = wait.float()
          starved = part.at("name").text()
        }
      }

      report = output_of("busy --years 4 --runs 1")
      lines = report.lines()
      expect lines[5].starts_with("Crew load")
      expect report.count("Repairs of") == if starved is none { 0 } else { 1 }
      name = starved else continue
      row = lines.first_where(line => line.starts_with("{name} ")) else panic("it's in the table")
      wait = row.words().list().last_items(2).join(" ")
      expect lines[6]
        == "Repairs of {name} wait {wait} for a crew on average, so these figures may depend on --years."
      warnings += 1
    }

    expect 30 < warnings < 270
  })
}
