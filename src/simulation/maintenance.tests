import ../parser
import ../spans { hour, max_span }

test "maintenance renews a part, so one that's maintained in time never fails" {
  pair = "crews 1; system needs any of a b; part a b; life 100h; repair 10h"
  expect causes(150, [pair]) == ["a+b: 1 begun, 10h, 10h waiting"]
  expect causes(5000, [pair, "maintenance every 90h takes 2h"]).is_empty()
}

test "two parts that back each other up are maintained in turn, however many crews there are" {
  expect causes(5000, [
    "crews 9; part a b; life 1y; repair 1h; maintenance every 9h takes 5h; system needs any of a b",
  ]).is_empty()
}

test "a part with no backup is never maintained" {
  expect causes(150, [
    "crews 1; part a; life 100h; repair 3h; maintenance every 9h takes 1h; system needs all of a",
  ]) == ["a: 1 begun, 3h, 0h waiting"]
}

test "postponed maintenance starts once the backup is mended, and a failure during it is an outage" {
  // Part b is out from hour 40 to 70, and fails again at 110, when a has 10 hours to go.
  expect causes(130, [
    "crews 2; part a; life 1y; repair 1h; maintenance every 50h takes 50h",
    "part b; life 40h; repair 30h; system needs any of a b",
  ]) == ["a(maintenance)+b: 1 begun, 10h, 0h waiting"]
}

test "a standby that fails to start postpones maintenance, and causes no outage" {
  expect causes(5000, [
    "crews {each(1, 2)}; part a; life 1y; repair 1h; maintenance every 50h takes 5h",
    "part b; life 1y; repair 7h; start fails 100%; system needs any of a standby b",
  ]).is_empty()
}

test "maintenance keeps its crew, but a repair gets one first" {
  fans = "crews 1; part a; life 1y; repair 1h; maintenance every 50h takes 8h; part b; life 1y; repair 1h"
  groups = "group fans needs any of a b; system needs all of fans valve"
  expect causes(90, [fans, groups, "part valve; life 52h; repair 1h"])
    == ["valve: 1 begun, 7h, 6h waiting"]
  expect causes(90, [fans, groups, "part valve; life 50h; repair 1h"])
    == ["valve: 1 begun, 1h, 0h waiting"]
}

test "maintenance keeps its crew when standbys fail to start later in the same instant" {
  // At hour 50, a's maintenance starts, and then both of the standbys for b fail.
  (_, tally) = run_for(54, [
    "crews 2; part a; life 1y; repair 1h; maintenance every 50h takes 4h; priority 9",
    "part b; life 1y; repair 1h; maintenance every 50h takes 4h; part spare; life 1y; repair 1h",
    "part first; life 1y; repair 9h; start fails 100%; priority 2",
    "part second; life 1y; repair 9h; start fails 100%; priority 1",
    "group left needs any of a spare; group pair needs all of first second",
    "group right needs any of b standby pair; system needs all of left right",
  ])
  expect tally.parts.map(part => part.time_with_crew / hour) == [4, 0, 0, 0, 4]
}

// The crew mends a from hour 40 to 60 while b waits, and the pump comes due at 50.
const busy_site =
  "crews 1; part a b; life 40h; repair 20h; priority 1; part c; life 1y; repair 1h; "
    + "part pump; life 1y; repair 1h; maintenance every 50h takes 4h grace 10h; priority 9; "
    + "group fans needs any of a b c; system needs all of fans pumps"

// How long each part has had a crew, in hours.
fn hours_with_crew(hours: Int, lines: [Str]) -> List<Int> {
  run_for(hours, lines).1.parts.map(part => part.time_with_crew / hour)
}

test "maintenance gives way until the instant that its grace runs out, and never takes a job's crew" {
  spare = "part spare; life 1y; repair 1h; group pumps needs any of pump spare"
  late = busy_site.replace("grace 10h", each("grace 1h", "grace 10h"))
  expect hours_with_crew(66, [late, spare]) == [20, 2, 0, 4, 0]
  not_yet = busy_site.replace("grace 10h", "grace 36000.001s")
  expect hours_with_crew(66, [not_yet, spare]) == [20, 6, 0, 0, 0]
}

test "late maintenance waits for its backup, and no crew is held for it" {
  // The spare fails at hour 55, and is mended after b, from 80 to 81.
  spare = "part spare; life 55h; repair 1h; group pumps needs any of pump spare"
  expect hours_with_crew(83, [busy_site, spare]) == [20, 20, 0, 2, 1]
  expect causes(100, [busy_site, spare]).is_empty()
}

test "late maintenance doesn't start while the system is down" {
  // The valve fails at hour 55, and is mended after b, from 80 to 81.
  rest = "part spare; life 1y; repair 1h; part valve; life 55h; repair 1h"
  groups = "group pair needs any of pump spare; group pumps needs all of pair valve"
  expect hours_with_crew(83, [busy_site, rest, groups]) == [20, 20, 0, 2, 0, 1]
}

test "late maintenance goes ahead of a standby that has just failed to start for it" {
  expect hours_with_crew(62, [
    busy_site,
    "part first; life 1y; repair 1h; start fails 100%; priority 1; part second; life 1y; repair 1h",
    "group pumps needs any of pump standby first second",
  ]) == [20, 0, 0, 2, 0, 0]
}

test "the longest grace after the longest interval doesn't overflow" {
  text = """
    crews 1
    part a b
    life 95000000y
    repair 1h
    maintenance every 100000000y takes 1h grace 100000000y
    system needs any of a b
    """
  var seeds = random.new(1)
  tally = simulate_run(parser.parse(text), max_span, edit seeds)
  expect tally.parts.map(part => (part.failures, part.maintenance_started)) == [(1, 0), (1, 0)]
}
