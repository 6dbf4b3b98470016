// Whole histories of random systems, most of them compared with the hourly simulator's.
import random
import ./hourly
import ./outages { max_named_parts }
import ./parser
import ./simulation { Run, run_for, simulate_run }
import ./spans { hour }
import ./tally { Tally }

// `step` is the time that each of the plain simulator's hours stands for.
fn expect_same_history(tally: Tally, expected: hourly.History, step: Int) {
  expect tally.outages.count == expected.outage_lengths.size
  lengths = expected.outage_lengths.sorted()
  expect tally.outages.lengths.percentile(100) == lengths.last().map(steps => steps * step)
  expect tally.outages.lengths.percentile(50)
    == lengths.get((lengths.size - 1) / 2).map(steps => steps * step)

  expect tally.outages.costs.size == expected.charges.size
  for cause, cost in tally.outages.costs {
    expect expected.charges.get(cause.map(each => "{each.part} {each.reason.name}").join(", "))
      == hourly.Charge {
        outages_begun: cost.outages_begun,
        downtime: cost.downtime / step,
        crew_wait: cost.crew_wait / step,
      }
  }

  for at, part in tally.parts {
    counts = [
      "failed", "failed_to_start", "maintenance", "postponed", "interrupted", "with a crew",
      "waiting",
    ].map(what => expected.counts.get("{at} {what}") else 0)
    expect counts == [
      part.failures,
      part.failed_starts,
      part.maintenance_started,
      part.maintenance_postponed,
      part.interruptions,
      part.time_with_crew / step,
      part.time_waiting / step,
    ]
  }
}

test "random systems have the same history as when they're simulated hour by hour" {
  var rng = random.new(each(0..2000))
  system = hourly.random_system(edit rng)
  (_, tally) = run_for(150, [system.model_file()])
  expect_same_history(tally, system.history(150), hour)
}

test "they have that history too when their events are only milliseconds apart" {
  var rng = random.new(each(0..500))
  system = hourly.random_system(edit rng)
  tally = simulate_run(parser.parse(system.model_file(step: :millisecond)), 150, edit rng)
  expect_same_history(tally, system.history(150), 1)
}

test "random systems with priorities and interruptions have the hour-by-hour history too" {
  var rng = random.new(each(0..2000))
  var system = hourly.random_system(edit rng)
  system.interrupts = each(false, true)
  system.add_priorities(edit rng)
  (_, tally) = run_for(150, [system.model_file()])
  expect_same_history(tally, system.history(150), hour)
}

test "random systems with graces have the hour-by-hour history too" {
  var rng = random.new(each(0..2000))
  var system = hourly.random_system(edit rng)
  system.add_graces(edit rng)
  if each(false, true) {
    system.interrupts = rng.chance(0.5)
    system.add_priorities(edit rng)
  }

  (_, tally) = run_for(150, [system.model_file()])
  expect_same_history(tally, system.history(150), hour)
}

// These have parts in several of an agenda's blocks, and changes that reach few of their groups.
test "larger random systems have the hour-by-hour history too" {
  var rng = random.new(each(0..100))
  var system = hourly.random_system(edit rng, most_parts: 50, most_groups: 15)
  system.crews = rng.between(1, system.parts.size)
  system.interrupts = rng.chance(0.5)
  system.add_priorities(edit rng)
  system.add_graces(edit rng)
  (_, tally) = run_for(60, [system.model_file()])
  expect_same_history(tally, system.history(60), hour)
}

test "an outage is cut short exactly if a longer run would have made it longer" {
  var rng = random.new(each(0..500))
  system = hourly.random_system(edit rng)
  (_, tally) = run_for(40, [system.model_file()])
  lengths = system.history(40).outage_lengths
  is_cut_short = system.history(41).outage_lengths.first_items(lengths.size) != lengths
  expect tally.outages_cut_short == if is_cut_short { 1 } else { 0 }
}

test "with random times and starts, no outage is down to maintenance alone" {
  var rng = random.new(each(0..500))
  system = hourly.random_system(edit rng)
  (_, tally) = run_for(1000, [system.model_file_with_luck()])
  for cause, _ in tally.outages.costs { expect cause.any(each => each.reason is not :maintenance) }
  expect tally.parts.sum(part => part.time_with_crew) <= system.crews * 1000 * hour
}

test "nothing of one run is left over for the next" {
  var rng = random.new(each(0..300))
  var system = hourly.random_system(edit rng)
  system.add_graces(edit rng)
  model = parser.parse(system.model_file_with_luck())
  var run = Run(model, max_named_parts)
  for seed in 0..5 {
    var seeds = random.new(seed), same_seeds = random.new(seed)
    run.simulate(50 * hour, edit seeds)
    expect run.tally == simulate_run(model, 50 * hour, edit same_seeds)
  }
}
