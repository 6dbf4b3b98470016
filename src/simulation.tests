// Histories with fixed times, which were worked out by hand or by the hourly simulator.
import ./hourly
import ./outages { max_named_parts }
import ./parser
import ./spans { hour, max_span }

pub fn simulate_run(model: Model, horizon: Span, edit seeds: Rng) -> Tally {
  var run = Run(model, max_named_parts)
  run.simulate(horizon, edit seeds)
  run.tally
}

fn run_for(hours: Int, lines: [Str]) -> (Model, Tally) {
  model = parser.parse_lines(lines)
  var seeds = random.new(1)
  tally = simulate_run(model, hours * hour, edit seeds)
  (model, tally)
}

fn describe(model: Model, culprit: Culprit) -> Text {
  name = model.parts[culprit.part].name
  if culprit.reason is :failed { name } else { "{name}({culprit.reason.name})" }
}

// Describes each cause, in the order that they first arose.
fn causes(hours: Int, lines: [Str]) -> List<Text> {
  (model, tally) = run_for(hours, lines)
  tally.outages.costs.map((cause, cost) => {
    names = cause.map(culprit => describe(model, culprit)).join("+")
    "{names}: {cost.outages_begun} begun, {cost.downtime / hour}h, {cost.crew_wait / hour}h waiting"
  })
}

test "a lone part is down for each of its repairs, and the last is cut off by the end of the run" {
  lone = "crews 1; part a; life 10h; repair 4h; system needs all of a"
  expect causes(10, [lone]).is_empty()
  expect causes(28, [lone]) == ["a: 2 begun, 8h, 0h waiting"]
  expect causes(39, [lone]) == ["a: 3 begun, 9h, 0h waiting"]
}

test "two pumps wait for the same mechanic" {
  pumps = "part a; life 100h; repair 5h; part b; life 102h; repair 1h; system needs any of a b"
  expect causes(150, ["crews 1", pumps]) == ["a+b: 1 begun, 3h, 3h waiting"]
  expect causes(150, ["crews 2", pumps]) == ["a+b: 1 begun, 1h, 0h waiting"]
}

test "overlapping failures are one outage, and the blame passes on when the first is mended" {
  parts = "part a; life 100h; repair 5h; part b; life 102h; repair 9h; system needs all of a b"
  expect causes(150, ["crews 2", parts])
    == ["a: 1 begun, 5h, 0h waiting", "b: 0 begun, 6h, 0h waiting"]
}

test "a failure at the instant of a repair's end makes no break" {
  parts = "crews 1; part a; life 100h; repair 5h; part b; life 105h; repair 2h"
  expect causes(150, [parts, "system needs any of a b"]).is_empty()
  expect causes(150, [parts, "system needs all of a b"])
    == ["a: 1 begun, 5h, 0h waiting", "b: 0 begun, 2h, 0h waiting"]
}

test "a bystander isn't blamed, though it holds the only crew" {
  expect causes(150, [
    "crews 1; part fan; life 90h; repair 20h; part spare; life 1y; repair 1h",
    "part valve; life 100h; repair 1h",
    "group fans needs any of fan spare; system needs all of fans valve",
  ]) == ["valve: 1 begun, 11h, 10h waiting"]
}

test "a part in two groups fails once, and is repaired once" {
  expect causes(150, [
    "crews 1; part supply; life 100h; repair 3h; part a b; life 1y; repair 1h",
    "group left needs all of supply a; group right needs all of supply b",
    "system needs any of left right",
  ]) == ["supply: 1 begun, 3h, 0h waiting"]
}

test "a standby wears only while it runs, and keeps that wear" {
  // It runs from hour 100 to 110 and from 210, so it fails at 215.
  expect causes(300, [
    "crews 2; part a; life 100h; repair 10h; part b; life 15h; repair 30h",
    "system needs any of a standby b",
  ]) == ["a+b: 1 begun, 5h, 0h waiting"]
}

test "a standby that fails to start needs a repair, and the next is tried" {
  parts = "part a; life 100h; repair 10h; part b; life 1y; repair 2h; start fails 100%"
  expect causes(150, ["crews 1", parts, "system needs any of a standby b"])
    == ["a+b(failed_to_start): 1 begun, 10h, 10h waiting"]
  expect causes(150, ["crews 2", parts, "system needs any of a standby b"])
    == ["a+b(failed_to_start): 1 begun, 2h, 0h waiting"]
  expect causes(150, [
    "crews 1",
    parts,
    "part c; life 1y; repair 1h; system needs any of a standby b c",
  ]).is_empty()
}

test "a standby that's already running for another group doesn't have to start again" {
  // The spare fails to start for a at hour 100, and has been running since 102 when b fails.
  expect causes(150, [
    "crews 3; part a; life 100h; repair 20h; part b; life 110h; repair 20h",
    "part spare; life 1y; repair 2h; start fails 100%; system needs all of left right",
    "group left needs any of a standby spare; group right needs any of b standby spare",
  ]) == ["a+spare(failed_to_start): 1 begun, 2h, 0h waiting"]
}

test "maintenance renews a part, so one that's maintained in time never fails" {
  pair = "crews 1; system needs any of a b; part a b; life 100h; repair 10h"
  expect causes(150, [pair]) == ["a+b: 1 begun, 10h, 10h waiting"]
  expect causes(5000, [pair, "maintenance every 90h takes 2h"]).is_empty()
}

test "two parts that back each other up are maintained in turn, however many crews there are" {
  expect causes(5000, [
    "crews 9; part a b; life 1y; repair 1h; maintenance every 9h takes 5h; system needs any of a b",
  ]).is_empty()
}

test "a part with no backup is never maintained" {
  expect causes(150, [
    "crews 1; part a; life 100h; repair 3h; maintenance every 9h takes 1h; system needs all of a",
  ]) == ["a: 1 begun, 3h, 0h waiting"]
}

test "postponed maintenance starts once the backup is mended, and a failure during it is an outage" {
  // Part b is out from hour 40 to 70, and fails again at 110, when a has 10 hours to go.
  expect causes(130, [
    "crews 2; part a; life 1y; repair 1h; maintenance every 50h takes 50h",
    "part b; life 40h; repair 30h; system needs any of a b",
  ]) == ["a(maintenance)+b: 1 begun, 10h, 0h waiting"]
}

test "a standby that fails to start postpones maintenance, and causes no outage" {
  expect causes(5000, [
    "crews {each(1, 2)}; part a; life 1y; repair 1h; maintenance every 50h takes 5h",
    "part b; life 1y; repair 7h; start fails 100%; system needs any of a standby b",
  ]).is_empty()
}

test "maintenance keeps its crew, but a repair gets one first" {
  fans = "crews 1; part a; life 1y; repair 1h; maintenance every 50h takes 8h; part b; life 1y; repair 1h"
  groups = "group fans needs any of a b; system needs all of fans valve"
  expect causes(90, [fans, groups, "part valve; life 52h; repair 1h"])
    == ["valve: 1 begun, 7h, 6h waiting"]
  expect causes(90, [fans, groups, "part valve; life 50h; repair 1h"])
    == ["valve: 1 begun, 1h, 0h waiting"]
}

// `step` is the time that each of the plain simulator's hours stands for.
fn expect_same_history(tally: Tally, expected: hourly.History, step: Int) {
  expect tally.outages.count == expected.outage_lengths.size
  lengths = expected.outage_lengths.sorted()
  expect tally.outages.lengths.percentile(100) == lengths.last().map(steps => steps * step)
  expect tally.outages.lengths.percentile(50)
    == lengths.get((lengths.size - 1) / 2).map(steps => steps * step)

  expect tally.outages.costs.size == expected.charges.size
  for cause, cost in tally.outages.costs {
    expect expected.charges.get(cause.map(each => "{each.part} {each.reason.name}").join(", "))
      == hourly.Charge {
        outages_begun: cost.outages_begun,
        downtime: cost.downtime / step,
        crew_wait: cost.crew_wait / step,
      }
  }

  for at, part in tally.parts {
    counts = [
      "failed", "failed_to_start", "maintenance", "postponed", "interrupted", "with a crew",
      "waiting",
    ].map(what => expected.counts.get("{at} {what}") else 0)
    expect counts == [
      part.failures,
      part.failed_starts,
      part.maintenance_started,
      part.maintenance_postponed,
      part.interruptions,
      part.time_with_crew / step,
      part.time_waiting / step,
    ]
  }
}

test "random systems have the same history as when they're simulated hour by hour" {
  var rng = random.new(each(0..2000))
  system = hourly.random_system(edit rng)
  (_, tally) = run_for(150, [system.model_file()])
  expect_same_history(tally, system.history(150), hour)
}

test "they have that history too when their events are only milliseconds apart" {
  var rng = random.new(each(0..500))
  system = hourly.random_system(edit rng)
  tally = simulate_run(parser.parse(system.model_file(step: :millisecond)), 150, edit rng)
  expect_same_history(tally, system.history(150), 1)
}

test "with random times and starts, no outage is down to maintenance alone" {
  var rng = random.new(each(0..500))
  system = hourly.random_system(edit rng)
  (_, tally) = run_for(1000, [system.model_file_with_luck()])
  for cause, _ in tally.outages.costs { expect cause.any(each => each.reason is not :maintenance) }
  expect tally.parts.sum(part => part.time_with_crew) <= system.crews * 1000 * hour
}

test "an outage that ends just as its run does isn't cut short" {
  lone = "crews 1; part a; life 364d; repair 1d; system needs all of a"
  expect run_for(365 * 24 - 1, [lone]).1.outages_cut_short == 1
  expect run_for(365 * 24, [lone]).1.outages_cut_short == 0
}

test "an outage is cut short exactly if a longer run would have made it longer" {
  var rng = random.new(each(0..500))
  system = hourly.random_system(edit rng)
  (_, tally) = run_for(40, [system.model_file()])
  lengths = system.history(40).outage_lengths
  is_cut_short = system.history(41).outage_lengths.first_items(lengths.size) != lengths
  expect tally.outages_cut_short == if is_cut_short { 1 } else { 0 }
}

test "random systems with priorities and interruptions have the hour-by-hour history too" {
  var rng = random.new(each(0..2000))
  var system = hourly.random_system(edit rng)
  system.interrupts = each(false, true)
  system.add_priorities(edit rng)
  (_, tally) = run_for(150, [system.model_file()])
  expect_same_history(tally, system.history(150), hour)
}

test "maintenance keeps its crew when standbys fail to start later in the same instant" {
  // At hour 50, a's maintenance starts, and then both of the standbys for b fail.
  (_, tally) = run_for(54, [
    "crews 2; part a; life 1y; repair 1h; maintenance every 50h takes 4h; priority 9",
    "part b; life 1y; repair 1h; maintenance every 50h takes 4h; part spare; life 1y; repair 1h",
    "part first; life 1y; repair 9h; start fails 100%; priority 2",
    "part second; life 1y; repair 9h; start fails 100%; priority 1",
    "group left needs any of a spare; group pair needs all of first second",
    "group right needs any of b standby pair; system needs all of left right",
  ])
  expect tally.parts.map(part => part.time_with_crew / hour) == [4, 0, 0, 0, 4]
}

test "a job that's interrupted again and again ends after exactly its own length of work" {
  // The fan fails at hour 101. The valve takes the crew for the last 2 hours of every 10, so the
  // fan's 30 hours of work are done at 137.
  lines = [
    "crews 1; interrupt for outages; part fan; life 101h; repair 30h; priority 1",
    "part spare; life 1y; repair 1h; part valve; life 8h; repair 2h; priority 9",
    "group fans needs any of fan spare; system needs all of fans valve",
  ]
  expect run_for(136, lines).1.parts[0].time_with_crew == 29 * hour
  fan = run_for(each(137, 200), lines).1.parts[0]
  expect (fan.time_with_crew, fan.time_waiting, fan.interruptions) == (30 * hour, 6 * hour, 3)
}

test "a crew that comes free as an outage begins goes to it, and nothing is interrupted" {
  // At hour 100, a is mended with b waiting, and the valve fails.
  (_, tally) = run_for(120, [
    "crews 1; interrupt for outages; part a; life 90h; repair 10h; part b; life 95h; repair 5h",
    "priority 1; part spare; life 1y; repair 1h; part valve; life 100h; repair 2h",
    "group fans needs any of a b spare; system needs all of fans valve",
  ])
  expect tally.outages.downtime == 2 * hour and tally.parts.all(part => part.interruptions == 0)
}

test "random systems with graces have the hour-by-hour history too" {
  var rng = random.new(each(0..2000))
  var system = hourly.random_system(edit rng)
  system.add_graces(edit rng)
  if each(false, true) {
    system.interrupts = rng.chance(0.5)
    system.add_priorities(edit rng)
  }

  (_, tally) = run_for(150, [system.model_file()])
  expect_same_history(tally, system.history(150), hour)
}

// The crew mends a from hour 40 to 60 while b waits, and the pump comes due at 50.
const busy_site =
  "crews 1; part a b; life 40h; repair 20h; priority 1; part c; life 1y; repair 1h; "
    + "part pump; life 1y; repair 1h; maintenance every 50h takes 4h grace 10h; priority 9; "
    + "group fans needs any of a b c; system needs all of fans pumps"

// How long each part has had a crew, in hours.
fn hours_with_crew(hours: Int, lines: [Str]) -> List<Int> {
  run_for(hours, lines).1.parts.map(part => part.time_with_crew / hour)
}

test "maintenance gives way until the instant that its grace runs out, and never takes a job's crew" {
  spare = "part spare; life 1y; repair 1h; group pumps needs any of pump spare"
  late = busy_site.replace("grace 10h", each("grace 1h", "grace 10h"))
  expect hours_with_crew(66, [late, spare]) == [20, 2, 0, 4, 0]
  not_yet = busy_site.replace("grace 10h", "grace 36000.001s")
  expect hours_with_crew(66, [not_yet, spare]) == [20, 6, 0, 0, 0]
}

test "late maintenance waits for its backup, and no crew is held for it" {
  // The spare fails at hour 55, and is mended after b, from 80 to 81.
  spare = "part spare; life 55h; repair 1h; group pumps needs any of pump spare"
  expect hours_with_crew(83, [busy_site, spare]) == [20, 20, 0, 2, 1]
  expect causes(100, [busy_site, spare]).is_empty()
}

test "late maintenance doesn't start while the system is down" {
  // The valve fails at hour 55, and is mended after b, from 80 to 81.
  rest = "part spare; life 1y; repair 1h; part valve; life 55h; repair 1h"
  groups = "group pair needs any of pump spare; group pumps needs all of pair valve"
  expect hours_with_crew(83, [busy_site, rest, groups]) == [20, 20, 0, 2, 0, 1]
}

test "late maintenance goes ahead of a standby that has just failed to start for it" {
  expect hours_with_crew(62, [
    busy_site,
    "part first; life 1y; repair 1h; start fails 100%; priority 1; part second; life 1y; repair 1h",
    "group pumps needs any of pump standby first second",
  ]) == [20, 0, 0, 2, 0, 0]
}

test "the longest grace after the longest interval doesn't overflow" {
  text = """
    crews 1
    part a b
    life 95000000y
    repair 1h
    maintenance every 100000000y takes 1h grace 100000000y
    system needs any of a b
    """
  var seeds = random.new(1)
  tally = simulate_run(parser.parse(text), max_span, edit seeds)
  expect tally.parts.map(part => (part.failures, part.maintenance_started)) == [(1, 0), (1, 0)]
}

// These have parts in several of an agenda's blocks, and changes that reach few of their groups.
test "larger random systems have the hour-by-hour history too" {
  var rng = random.new(each(0..100))
  var system = hourly.random_system(edit rng, most_parts: 50, most_groups: 15)
  system.crews = rng.between(1, system.parts.size)
  system.interrupts = rng.chance(0.5)
  system.add_priorities(edit rng)
  system.add_graces(edit rng)
  (_, tally) = run_for(60, [system.model_file()])
  expect_same_history(tally, system.history(60), hour)
}

test "nothing of one run is left over for the next" {
  var rng = random.new(each(0..300))
  var system = hourly.random_system(edit rng)
  system.add_graces(edit rng)
  model = parser.parse(system.model_file_with_luck())
  var run = Run(model, max_named_parts)
  for seed in 0..5 {
    var seeds = random.new(seed), same_seeds = random.new(seed)
    run.simulate(50 * hour, edit seeds)
    expect run.tally == simulate_run(model, 50 * hour, edit same_seeds)
  }
}
