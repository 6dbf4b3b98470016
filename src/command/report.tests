// What the command's report says, as text and as JSON.
import json
import server/scenarios { run_command }
import ../main { cooling, output_of, pumps, with_tool }

test "the whole report" with scenarios {
  with_tool(() => {
    expect output_of("pumps --years 1 --runs 30") == """
      Simulated 30 runs of 1 year with 1 crew (seed 1).

      Availability  99.543% (95% confidence: 99.543% to 99.543%)
      Downtime      40.0 h a year
      Outages       2.00 a year (60 in all)
      Crew load     0.628%

      Outage lengths
        Mean  Median  90% within  99% within  Longest
      20.0 h  10.0 h      30.0 h      30.0 h   30.0 h

      Costliest sets of failed parts
      Share  Down a year  Outages  Crew wait  Parts
      75.0%       30.0 h       30       100%  left + right
      25.0%       10.0 h       30         0%  valve

      Parts (counts are per year)
      Part   Failures  Failed starts  Maintained  Postponed  Mean crew wait
      left       1.00              0           -          -               0
      right      1.00              0           -          -          30.0 h
      valve      1.00              0           -          -               0

      """
  })
}

test "a study that sees no outage doesn't sound sure" with scenarios {
  with_tool(() => {
    report = run_command("- --years 1", input: pumps.replace("0h", "0y")).stdout
    expect report.contains("100% (rough, as fewer than 30 runs had an outage; try more --runs)")
    expect not report.contains("Costliest")
  })
}

test "a standby's failure to start is named in the report" with scenarios {
  with_tool(() => {
    model =
      pumps.replace("left right", "left standby right").replace("5010h", "5010h\nstart fails 100%")
    expect run_command("- --years 1", input: model).stdout
      .contains("100%  left + right (failed to start)\n")
  })
}

test "an outage that outlasts its run counts up to the run's end, and the report says so"
    with scenarios {
  with_tool(() => {
    report =
      run_command("- --years 1 --runs 2", input: pumps.replace("repair 10h", "repair 1y")).stdout
    expect report.contains("31.7 d\n2 outages were cut short by the end of a run.\n")
  })
}

test "--json gives the same figures, and every cause" with scenarios {
  with_tool(() => {
    figures = json.parse(output_of("pumps --years 1 --runs 2 --top 1 --json"))
    expect figures.at("availability").float() == 1.0 - 40.0 / 8760.0
    expect figures.at("outages").int() == 4
    expect figures.at("outage_hours").at("longest").float() == 30.0
    expect figures.at("causes").item(1).json().words().list().join("")
      == `{"parts":[{"name":"valve","reason":"failed"}],"share_of_downtime":0.25,`
        + `"downtime_hours_per_year":10,"outages_begun":2,"share_waiting_for_crew":0}`
    expect figures.at("parts").item(1).at("mean_crew_wait_hours").float() == 30.0
  })
}

test "the example gives the availability that README.md shows" with scenarios {
  with_tool(() => {
    scenarios.write_file("cooling", cooling)
    expect output_of("cooling").contains("Availability  99.9673% ")
  })
}

const readme: [u8] = embed "../../README.md"
const first_example: [u8] = embed "../../examples/pumps.uptime"
const full_example: [u8] = embed "../../examples/plant.uptime"

test "README.md shows its models as they are, and the first one's whole report" with scenarios {
  with_tool(() => {
    scenarios.write_file("first", first_example)
    scenarios.write_file("full", full_example)
    expect readme.contains(first_example) and readme.contains(output_of("first"))
    expect readme.contains(full_example) and output_of("full --runs 1").contains("Interrupted")
  })
}
