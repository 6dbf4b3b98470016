import ../spans { hour }

test "two pumps wait for the same mechanic" {
  pumps = "part a; life 100h; repair 5h; part b; life 102h; repair 1h; system needs any of a b"
  expect causes(150, ["crews 1", pumps]) == ["a+b: 1 begun, 3h, 3h waiting"]
  expect causes(150, ["crews 2", pumps]) == ["a+b: 1 begun, 1h, 0h waiting"]
}

test "a job that's interrupted again and again ends after exactly its own length of work" {
  // The fan fails at hour 101. The valve takes the crew for the last 2 hours of every 10, so the
  // fan's 30 hours of work are done at 137.
  lines = [
    "crews 1; interrupt for outages; part fan; life 101h; repair 30h; priority 1",
    "part spare; life 1y; repair 1h; part valve; life 8h; repair 2h; priority 9",
    "group fans needs any of fan spare; system needs all of fans valve",
  ]
  expect run_for(136, lines).1.parts[0].time_with_crew == 29 * hour
  fan = run_for(each(137, 200), lines).1.parts[0]
  expect (fan.time_with_crew, fan.time_waiting, fan.interruptions) == (30 * hour, 6 * hour, 3)
}

test "a crew that comes free as an outage begins goes to it, and nothing is interrupted" {
  // At hour 100, a is mended with b waiting, and the valve fails.
  (_, tally) = run_for(120, [
    "crews 1; interrupt for outages; part a; life 90h; repair 10h; part b; life 95h; repair 5h",
    "priority 1; part spare; life 1y; repair 1h; part valve; life 100h; repair 2h",
    "group fans needs any of a b spare; system needs all of fans valve",
  ])
  expect tally.outages.downtime == 2 * hour and tally.parts.all(part => part.interruptions == 0)
}
