// The report's lines about parts that are never maintained, shared standbys and starved repairs.
import json
import random
import server/scenarios { run_command }
import ../hourly
import ../main { expect_one_year, output_of, pumps, with_tool }

test "the report counts maintenance, and names the parts that can't have it" with scenarios {
  with_tool(() => {
    // The pumps come due together at first, and the right one has to wait.
    model = pumps.replace("  repair", "  maintenance every 3000h takes 1h\n  repair")
    expect run_command("- --years 1", input: model).stdout.ends_with("""
      left          0              0        2.00          0               -
      right         0              0        2.00       1.00               -
      valve      1.00              0           0       1.00               0
      valve is never maintained, as the system can't run without it.

      """)
  })
}

test "the report says that one spare is assumed to cover two groups at once" with scenarios {
  expect_one_year(
    """
      crews 2
      part a
        life 100d
        repair 5d
      part b
        life 102d
        repair 4d
      part s
        life 20d
        repair 3d
      group x needs any of a standby s
      group y needs any of b standby s
      system needs all of x y
      """,
    "",
    """
      Simulated 1 run of 1 year with 2 crews (seed 1).

      Availability  99.726% (rough, as fewer than 30 runs had an outage; try more --runs)
      Downtime      24.0 h a year
      Outages       1.00 a year (1 in all)
      Crew load     4.11%

      Outage lengths
        Mean  Median  90% within  99% within  Longest
      24.0 h  24.0 h      24.0 h      24.0 h   24.0 h

      Costliest sets of failed parts
       Share  Down a year  Outages  Crew wait  Parts
      100.0%       24.0 h        1         0%  b + s

      Parts (counts are per year)
      Part  Failures  Failed starts  Maintained  Postponed  Mean crew wait
      a         3.00              0           -          -               0
      b         3.00              0           -          -               0
      s         1.00              0           -          -               0
      s stands by in 2 groups, and is assumed to cover them all at once.

      """,
  )
}

test "shared standbys come last, in the order that the model defines them" with scenarios {
  expect_one_year(
    """
      crews 1
      group train needs all of engine tank
      part grid
        life 150d
        repair 2d
      part spare
        life 5y
        repair 1d
      part pump
        life 110d
        repair 1d
      part fan
        life 170d
        repair 3d
      part engine tank
        life 5y
        repair 1d
      part valve
        life 200d
        repair 6h
        maintenance every 90d takes 2h
      part drive
        life 5y
        repair 1d
      group power needs any of grid standby train
      group water needs any of pump standby spare train
      group air needs any of fan standby spare drive
      group site needs all of power water air drive valve
      group cover needs any of site standby spare
      system needs all of cover valve
      """,
    "",
    """
      Simulated 1 run of 1 year with 1 crew (seed 1).

      Availability  99.9315% (rough, as fewer than 30 runs had an outage; try more --runs)
      Downtime      6.00 h a year
      Outages       1.00 a year (1 in all)
      Crew load     3.63%

      Outage lengths
        Mean  Median  90% within  99% within  Longest
      6.00 h  6.00 h      6.00 h      6.00 h   6.00 h

      Costliest sets of failed parts
       Share  Down a year  Outages  Crew wait  Parts
      100.0%       6.00 h        1         0%  valve

      Parts (counts are per year)
      Part    Failures  Failed starts  Maintained  Postponed  Mean crew wait
      grid        2.00              0           -          -               0
      spare          0              0           -          -               -
      pump        3.00              0           -          -               0
      fan         2.00              0           -          -               0
      engine         0              0           -          -               -
      tank           0              0           -          -               -
      valve       1.00              0           0       2.00               0
      drive          0              0           -          -               -
      valve is never maintained, as the system can't run without it.
      train stands by in 2 groups, and is assumed to cover them all at once.
      spare stands by in 3 groups, and is assumed to cover them all at once.

      """,
  )
}

test "a report ends by naming just the standbys that are shared, however the model is ordered"
    with scenarios {
  with_tool(() => {
    var rng = random.new(1), warnings = 0
    for _ in 0..400 {
      // The times are in weeks, so that there's little to simulate.
      text = hourly.random_system(edit rng).model_file(step: :week)
      var blocks = List<Text>()
      for line in text.lines() {
        if line.cut(' ').0 is "crews" | "part" | "group" | "system" { blocks.push("") }
        blocks[blocks.size - 1] += "{line}\n"
      }

      rng.shuffle(edit blocks)
      standbys = text.lines().filter_map(line => line.cut_text(" standby ").1)
      var ending = ""
      for block in blocks {
        ["part" | "group", name, ..] = block.words().list() else continue
        groups = standbys.count(names => names.words().has(name))
        if groups < 2 { continue }
        ending += "{name} stands by in {groups} groups, and is assumed to cover them all at once.\n"
        warnings += 1
      }

      scenarios.write_file("shuffled", blocks.join(""))
      report = output_of("shuffled --years 1 --runs 1")
      expect report.ends_with(ending) and report.count("stands by") == ending.count("stands by")
      expect not output_of("shuffled --years 1 --runs 1 --json").contains("stand")
    }

    expect warnings > 50
  })
}

test "a starved repair is named under the crew load" with scenarios {
  expect_one_year(
    """
      crews 1
      part f1 f2 f3
        life 2d
        repair 4d
      part duty spare
        life 60d
        repair 1d
        priority 9
      group fans needs any of f1 f2 f3
      group pumps needs any of duty standby spare
      system needs all of fans pumps
      """,
    "",
    """
      Simulated 1 run of 1 year with 1 crew (seed 1).

      Availability  16.4% (rough, as fewer than 30 runs had an outage; try more --runs)
      Downtime      305 d a year
      Outages       30.0 a year (30 in all)
      Crew load     99.5%
      Repairs of duty wait 305 d for a crew on average, so these figures may depend on --years.

      Outage lengths
        Mean  Median  90% within  99% within  Longest
      10.2 d  48.0 h      48.0 h       245 d    245 d
      1 outage was cut short by the end of a run.

      Costliest sets of failed parts
      Share  Down a year  Outages  Crew wait  Parts
      79.7%        243 d        0       100%  duty + spare
      20.3%       62.0 d       30       100%  f1 + f2 + f3

      Parts (counts are per year)
      Part   Failures  Failed starts  Maintained  Postponed  Mean crew wait
      f1         31.0              0           -          -          5.81 d
      f2         31.0              0           -          -          5.90 d
      f3         31.0              0           -          -          5.90 d
      duty       1.00              0           -          -           305 d
      spare      1.00              0           -          -           245 d

      """,
  )
}

test "a mean crew wait of just 90 days gets no warning" with scenarios {
  expect_one_year(
    """
      crews 1
      part a
        life 200d
        repair 100d
      part b
        life 210d
        repair 1d
      system needs any of a b
      """,
    "",
    """
      Simulated 1 run of 1 year with 1 crew (seed 1).

      Availability  75.3% (rough, as fewer than 30 runs had an outage; try more --runs)
      Downtime      90.0 d a year
      Outages       1.00 a year (1 in all)
      Crew load     27.7%

      Outage lengths
        Mean  Median  90% within  99% within  Longest
      90.0 d  90.0 d      90.0 d      90.0 d   90.0 d

      Costliest sets of failed parts
       Share  Down a year  Outages  Crew wait  Parts
      100.0%       90.0 d        1       100%  a + b

      Parts (counts are per year)
      Part  Failures  Failed starts  Maintained  Postponed  Mean crew wait
      a         1.00              0           -          -               0
      b         1.00              0           -          -          90.0 d

      """,
  )
}

test "JSON has no warning of a starved repair" with scenarios {
  expect_one_year(
    """
      crews 1
      part a
        life 200d
        repair 101d
      part b
        life 210d
        repair 1d
      system needs any of a b
      """,
    "--json",
    """
      \{
        "runs": 1,
        "years": 1,
        "seed": 1,
        "crews": 1,
        "availability": 0.7506849315068493,
        "downtime_hours_per_year": 2184,
        "outages": 1,
        "outages_per_year": 1,
        "outages_cut_short": 0,
        "outage_hours": \{
          "mean": 2184,
          "median": 2184,
          "p90": 2184,
          "p99": 2184,
          "longest": 2184
        },
        "causes": [
          \{
            "parts": [
              \{
                "name": "a",
                "reason": "failed"
              },
              \{
                "name": "b",
                "reason": "failed"
              }
            ],
            "share_of_downtime": 1,
            "downtime_hours_per_year": 2184,
            "outages_begun": 1,
            "share_waiting_for_crew": 1
          }
        ],
        "crew_load": 0.27945205479452057,
        "parts": [
          \{
            "name": "a",
            "failures_per_year": 1,
            "failed_starts_per_year": 0,
            "mean_crew_wait_hours": 0
          },
          \{
            "name": "b",
            "failures_per_year": 1,
            "failed_starts_per_year": 0,
            "mean_crew_wait_hours": 2184
          }
        ]
      }

      """,
  )
}

test "in any model, the longest mean crew wait is named just if it's over 90 days" with scenarios {
  with_tool(() => {
    var rng = random.new(2), warnings = 0
    for _ in 0..300 {
      var system = hourly.random_system(edit rng)
      system.add_priorities(edit rng)
      system.add_graces(edit rng)

      // With jobs of 10 to 80 days, some mean waits are over 90 days and some aren't.
      scenarios.write_file("busy", system.model_file(step: :ten_days))
      figures = json.parse(output_of("busy --years 4 --runs 1 --json"))
      var longest = 90.0 * 24.0, starved: Text? = none
      for part in figures.at("parts").items() {
        if part.get("mean_crew_wait_hours") is some(wait) and wait.float() > longest {
          longest = wait.float()
          starved = part.at("name").text()
        }
      }

      report = output_of("busy --years 4 --runs 1")
      lines = report.lines()
      expect lines[5].starts_with("Crew load")
      expect report.count("Repairs of") == if starved is none { 0 } else { 1 }
      name = starved else continue
      row = lines.first_where(line => line.starts_with("{name} ")) else panic("it's in the table")
      wait = row.words().list().last_items(2).join(" ")
      expect lines[6]
        == "Repairs of {name} wait {wait} for a crew on average, so these figures may depend on --years."
      warnings += 1
    }

    expect 30 < warnings < 270
  })
}
