// These compare the estimates with the exact answers of renewal theory and Markov chains.
import ./hourly
import ./outages { Cause, Cost, TooManySets, max_named_parts }
import ./parser
import ./simulation { simulate_run }
import ./tally { PartTally }

fn study_of(lines: [Str], plan: Plan = Plan { years: 10, runs: 200, seed: 1 }) -> Study {
  simulate(parser.parse_lines(lines), plan, max_named_parts)
}

// Each of these studies has enough outages for a standard error of well under 1%.
fn expect_unavailability(lines: [Str], exact: F64) {
  expect (study_of(lines).unavailability() / exact - 1.0).abs() < 0.02
}

// The ratio of mean repair time to mean life is 0.1.
const markov = "life exponential mean 100h; repair exponential mean 10h"

test "a lone part is down for repair / (life + repair), whatever the distributions" {
  expect_unavailability(
    [
      "crews 1; part a; life weibull shape 2 scale 100h; repair lognormal median 10h sigma 0.5",
      "system needs all of a",
    ],
    11.331 / (88.623 + 11.331),
  )
}

test "a pair with one crew is down nearly twice as long as a pair with two" {
  pair = "part a b; {markov}; system needs any of a b"
  expect_unavailability(["crews 2", pair], 0.01 / 1.21)
  expect_unavailability(["crews 1", pair], 0.02 / 1.22)
}

test "two out of three, with two crews, matches the machine repair model" {
  // The states with 0, 1, 2 and 3 failed parts have the weights 1, 0.3, 0.03 and 0.0015.
  expect_unavailability(["crews 2; part a b c; {markov}; system needs 2 of a b c"], 0.0315 / 1.3315)
}

test "a shared part isn't treated as two independent ones" {
  down = 1.0 / 11.0
  expect_unavailability(
    [
      "crews 3; part supply a b; {markov}; system needs any of left right",
      "group left needs all of supply a; group right needs all of supply b",
    ],
    1.0 - (1.0 - down) * (1.0 - down * down),
  )
}

const lone_part = "crews 1; part a; {markov}; system needs all of a"

test "the interval holds the exact answer about 95 times in 100" {
  // This allows for the part's being sound at the start of each year.
  exact = (1.0 - 1.0 / (0.11 * 8760.0)) / 11.0
  var hits = 0
  for seed in 0..300 {
    study = study_of([lone_part], Plan { years: 1, runs: 50, seed })
    if study.margin() is some(margin) and (study.unavailability() - exact).abs() <= margin {
      hits += 1
    }
  }

  expect 273 <= hits <= 295
}

test "too few runs give no interval" {
  expect study_of([lone_part], Plan { years: 1, runs: each(1, 29), seed: 1 }).margin() is none
  expect study_of([lone_part], Plan { years: 1, runs: 30, seed: 1 }).margin() is not none
}

test "a seed repeats its study, and another seed doesn't" {
  plan = Plan { years: 1, runs: 100, seed: 7 }
  expect study_of([lone_part], plan) == study_of([lone_part], plan)
  expect study_of([lone_part], plan).tally != study_of([lone_part], Plan { ..plan, seed: 8 }).tally
}

test "the longest study doesn't overflow" {
  study = study_of(
    ["crews 1; part a; life 0.001s; repair 1e8y; system needs all of a"],
    each(
      Plan { years: max_years, runs: 1, seed: 1 },
      Plan { years: 1_000_000, runs: 100, seed: 1 },
    ),
  )
  expect study.tally.outages.downtime == spans.max_span - study.plan.runs
  expect (study.margin() else 0.0) == 0.0
}

test "a cold standby that may fail to start does so at its given rate" {
  // With the duty pump's repair fixed at 10 hours and a spare that never wears out, each failure
  // stops the system only if the spare doesn't start, and then for the spare's 4 hours of repair.
  expect_unavailability(
    [
      "crews 2; part a; life exponential mean 100h; repair 10h",
      "part b; life 1e6y; repair 4h; start fails 30%; system needs any of a standby b",
    ],
    0.3 * 4.0 / 110.0,
  )
}

test "a cold standby with one crew matches its Markov chain" {
  // The states with 0, 1 and 2 failed parts have the weights 1, 0.1 and 0.01.
  expect_unavailability(
    ["crews 1; part a b; {markov}; system needs any of a standby b"],
    0.01 / 1.11,
  )
}

test "maintenance of a wearing part matches the age replacement formula" {
  // A cycle ends in failure with the chance 1 - 1/e, and runs for 74.68 hours on average.
  study = study_of([
    "crews 1; part a; life weibull shape 2 scale 100h; repair 10h; maintenance every 100h takes 2h",
    "part b; life 1e6y; repair 1h; system needs any of a b",
  ])
  cycles = 2000.0 * 8760.0 / (74.68 + 0.6321 * 10.0 + 0.3679 * 2.0)
  expect (F64(study.tally.parts[0].failures) / cycles - 0.6321).abs() < 0.005
  expect (F64(study.tally.parts[0].maintenance_started) / cycles - 0.3679).abs() < 0.005
}

test "each maintenance takes its own random time" {
  // Part a is out for 10 hours on average, which one draw that's used each time would miss.
  study = study_of(
    [
      "crews 1; part a; life 1y; repair 1h; maintenance every 10h takes exponential mean 10h",
      "part b; life 1e6y; repair 1h; system needs any of a b",
    ],
    Plan { years: 200, runs: 1, seed: each(1, 2, 3) },
  )
  part = study.tally.parts[0]
  mean = F64(part.time_with_crew) / F64(part.maintenance_started)
  expect (mean / F64(10 * spans.hour) - 1.0).abs() < 0.02
}

test "crews that are never needed change nothing, not even the parts' luck" {
  pair = "part a b; {markov}; system needs any of a b"
  plan = Plan { years: 1, runs: 10, seed: 1 }
  expect study_of(["crews 2", pair], plan) == study_of(["crews {each(3, 1000)}", pair], plan)
}

fn counts(part: PartTally) -> List<Int> {
  [
    part.failures,
    part.failed_starts,
    part.maintenance_started,
    part.maintenance_postponed,
    part.interruptions,
    part.time_with_crew,
    part.time_waiting,
  ]
}

test "a study is the sum of its runs, however they're split into batches" {
  // Some of its runs have no outage, some have one, and some end during one.
  pair = """
    crews 1
    part a b
      life exponential mean 300d
      repair exponential mean 30d
      start fails 10%
      maintenance every 100d takes 5d
    system needs any of a standby b
    """
  with_valve = pair.replace("system", "group pair")
    + "\npart valve\nlife 200d\nrepair 1d\nsystem needs all of pair valve\ninterrupt for outages"
  model = parser.parse(each(pair, with_valve))
  plan = Plan { years: 1, runs: each(1, 63, 64, 65, 300), seed: 3 }
  runs = List.filled_by(plan.runs, index => {
    var seeds = random.stream(plan.seed, index)
    simulate_run(model, year, edit seeds)
  })

  study = simulate(model, plan, max_named_parts)
  expect study.runs_with_outages == runs.count(run => run.outages.downtime > 0)
  expect study.squared_downtime
    == runs.sum(run => i128(run.outages.downtime) * run.outages.downtime)
  expect study.tally.outages_cut_short == runs.sum(run => run.outages_cut_short)
  expect study.tally.outages.count == runs.sum(run => run.outages.count)
  expect study.tally.outages.downtime == runs.sum(run => run.outages.downtime)
  expect study.tally.outages.lengths.percentile(100)
    == runs.filter_map(run => run.outages.lengths.percentile(100)).max()
  for cause, cost in study.tally.outages.costs {
    costs = runs.filter_map(run => copy run.outages.costs.get(cause))
    expect cost == Cost {
      outages_begun: costs.sum(each => each.outages_begun),
      downtime: costs.sum(each => each.downtime),
      crew_wait: costs.sum(each => each.crew_wait),
    }
  }

  for at, part in study.tally.parts {
    for kind, count in counts(part) { expect count == runs.sum(run => counts(run.parts[at])[kind]) }
  }
}

test "a study is refused just if its different sets name more parts than the limit" {
  var rng = random.new(each(0..100))
  model = parser.parse(hourly.random_system(edit rng).model_file_with_luck(step: :week))
  plan = Plan { years: 1, runs: each(1, 3, 130), seed: 5 }
  var sets = Set<Cause>()
  for index in 0..plan.runs {
    var seeds = random.stream(plan.seed, index)
    sets.extend(simulate_run(model, year, edit seeds).outages.costs.keys())
  }

  // The order of the sets settles ties in the report.
  named_parts = sets.keys().sum(set => set.size)
  expect simulate(model, plan, limit: named_parts).tally.outages.costs.keys() == sets.keys()
  if named_parts > 0 {
    expect simulate(model, plan, limit: named_parts - 1) fails TooManySets {}
  }
}
