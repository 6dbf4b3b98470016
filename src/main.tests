// These tests run the real main on a simulated machine, to try its options and exit codes. Those in
// command/ use the same helpers to try its reports.
import server/scenarios { CommandResult, run_command, start_command }

// In a year, the pumps are both down from hour 5,010 to 5,040, and the valve from 8,000 to 8,010.
pub const pumps = """
  crews 1
  part left
    life 5000h
    repair 40h
  part right
    life 5010h
    repair 5h
  part valve
    life 8000h
    repair 10h
  group pumps needs any of left right
  system needs all of pumps valve
  """

pub const cooling: [u8] = embed "../examples/cooling.uptime"

pub fn with_tool(scene: fn()) {
  scenarios.run(main, autostart: false, files: [("pumps", pumps), ("typo", "\ncrew 1")], scene)
}

pub fn output_of(arguments: Str) -> Text {
  result = run_command(arguments)
  expect result.exit_code == 0 and result.stderr == ""
  result.stdout
}

// Checks the whole report for one run of one year.
pub fn expect_one_year(model: Str, options: Str, expected: Str) {
  with_tool(() => {
    scenarios.write_file("plant.uptime", model)
    expect output_of("plant.uptime --years 1 --runs 1 {options}") == expected
  })
}

test "--crews overrides the model, and the causes are ranked by their downtime" with scenarios {
  with_tool(() => {
    expect output_of("pumps --years 1 --runs 1 --crews 2").contains("""
      66.7%       10.0 h        1         0%  valve
      33.3%       5.00 h        1         0%  left + right
      """)
  })
}

test "--top adds up the sets that it leaves out" with scenarios {
  with_tool(() => {
    expect output_of("pumps --years 1 --runs 1 --top 1").contains("""
      75.0%       30.0 h        1       100%  left + right
      25.0%       10.0 h        1             (1 other set)
      """)
  })
}

test "ten sets are listed unless --top says otherwise" with scenarios {
  with_tool(() => {
    names = "a b c d e f g h i j k l"
    model = "crews 1\npart {names}\nlife 5000h\nrepair 1h\nsystem needs all of {names}"
    expect run_command("- --years 1 --runs 1", input: model).stdout.contains("(2 other sets)")
  })
}

test "--seed repeats a report, and another seed gives other figures" with scenarios {
  with_tool(() => {
    scenarios.write_file("random", pumps.replace("life", "life exponential mean"))
    first = output_of("random --runs 100 --seed 5 --json")
    expect output_of("random --runs 100 --seed 5 --json") == first
    other = output_of("random --runs 100 --seed 6 --json")
    expect json.parse(other).at("availability").float()
      != json.parse(first).at("availability").float()
  })
}

test "a study may cover 100,000,000 years, and no more" with scenarios {
  with_tool(() => {
    scenarios.write_file("slow", "crews 1\npart a\nlife 4e7y\nrepair 1e8y\nsystem needs all of a")
    expect output_of("slow --years 50000000 --runs 2").contains("Availability  80.0% ")
    too_long = run_command("slow --years 5882353 --runs 17")  // That makes 100,000,001.
    expect too_long.exit_code == 2
    expect too_long.stderr.contains("--years times --runs can be at most 100,000,000")
  })
}

test "a mistake in the model exits with 1, and says where it is" with scenarios {
  with_tool(() => {
    typo = run_command("typo")
    expect typo.exit_code == 1 and typo.stderr.starts_with("uptime: typo:2: expected crews, ")
    expect run_command("-", input: "") == CommandResult {
      exit_code: 1,
      stderr: "uptime: standard input: there's no line such as 'system needs all of pumps power'\n",
    }

    scenarios.write_file("binary", [u8(255)])
    expect run_command("binary")
      == CommandResult { exit_code: 1, stderr: "uptime: binary: not UTF-8\n" }
  })
}

test "a time of zero is refused for being zero" with scenarios {
  with_tool(() => {
    valve = "crews 1\npart valve\n  life 1y\n  repair uniform 0h to 4h\nsystem needs all of valve\n"
    expect run_command("-", input: valve) == CommandResult {
      exit_code: 1,
      stderr: "uptime: standard input:4: the time must be above zero, but '0h' is zero to the nearest millisecond\n",
    }

    pair = "crews 1\npart a b\n  life 1y\n  repair 4h\n  maintenance every 0d takes 8h\n"
    expect run_command("-", input: pair + "system needs any of a b\n") == CommandResult {
      exit_code: 1,
      stderr: "uptime: standard input:5: the time must be above zero, but '0d' is zero to the nearest millisecond\n",
    }
  })
}

test "a missing file or a wrong option exits with 2" with scenarios {
  with_tool(() => {
    expect run_command("x")
      == CommandResult { exit_code: 2, stderr: "uptime: \"x\": no such file or folder\n" }
    for options in ["--years 0", "--runs 0", "--crews 0", "--top -1", "--years 1000000"] {
      expect run_command("pumps {options}").exit_code == 2
    }
  })
}

test "a reader that goes away ends the tool with 141" with scenarios {
  with_tool(() => {
    process = start_command("pumps")
    process.close_output()
    expect process.wait_for_exit(1m) == 141
  })
}
