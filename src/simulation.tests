// Histories with fixed times, which were worked out by hand. Most are beside the step that they
// test, in simulation/, and use the helpers here. Random systems are in histories.tests.
import ./outages { max_named_parts }
import ./parser
import ./spans { hour }

pub fn simulate_run(model: Model, horizon: Span, edit seeds: Rng) -> Tally {
  var run = Run(model, max_named_parts)
  run.simulate(horizon, edit seeds)
  run.tally
}

pub fn run_for(hours: Int, lines: [Str]) -> (Model, Tally) {
  model = parser.parse_lines(lines)
  var seeds = random.new(1)
  tally = simulate_run(model, hours * hour, edit seeds)
  (model, tally)
}

fn describe(model: Model, culprit: Culprit) -> Text {
  name = model.parts[culprit.part].name
  if culprit.reason is :failed { name } else { "{name}({culprit.reason.name})" }
}

// Describes each cause, in the order that they first arose.
fn causes(hours: Int, lines: [Str]) -> List<Text> {
  (model, tally) = run_for(hours, lines)
  tally.outages.costs.map((cause, cost) => {
    names = cause.map(culprit => describe(model, culprit)).join("+")
    "{names}: {cost.outages_begun} begun, {cost.downtime / hour}h, {cost.crew_wait / hour}h waiting"
  })
}

test "a failure at the instant of a repair's end makes no break" {
  parts = "crews 1; part a; life 100h; repair 5h; part b; life 105h; repair 2h"
  expect causes(150, [parts, "system needs any of a b"]).is_empty()
  expect causes(150, [parts, "system needs all of a b"])
    == ["a: 1 begun, 5h, 0h waiting", "b: 0 begun, 2h, 0h waiting"]
}

test "a part in two groups fails once, and is repaired once" {
  expect causes(150, [
    "crews 1; part supply; life 100h; repair 3h; part a b; life 1y; repair 1h",
    "group left needs all of supply a; group right needs all of supply b",
    "system needs any of left right",
  ]) == ["supply: 1 begun, 3h, 0h waiting"]
}
