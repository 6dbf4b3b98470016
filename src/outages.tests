fn failure_of(parts: [Size]) -> Cause { parts.map(part => Culprit { part, reason: :failed }) }

fn two_outages() -> Outages {
  var outages = Outages(max_named_parts)
  outages.record_down(5, failure_of([0]), true)
  outages.record_down(1, failure_of([0]), false)
  outages.record_down(7, failure_of([1, 2]), false)
  outages.close()
  outages.close()
  outages.record_down(2, failure_of([1, 2]), true)
  outages.close()
  outages
}

test "an outage is counted for the cause that began it, and its time is split among its causes" {
  outages = two_outages()
  expect outages.count == 2 and outages.downtime == 15
  expect outages.costs.get(failure_of([0])) == Cost { outages_begun: 1, downtime: 6, crew_wait: 5 }
  expect outages.costs.get(failure_of([1, 2]))
    == Cost { outages_begun: 1, downtime: 9, crew_wait: 2 }
}

test "runs add up, cause by cause" {
  var outages = two_outages()
  outages.merge(two_outages())
  expect outages.count == 4 and outages.downtime == 30
  expect outages.costs.get(failure_of([0]))
    == Cost { outages_begun: 2, downtime: 12, crew_wait: 10 }
}

test "an outage's length runs across all of its causes" {
  lengths = two_outages().lengths
  expect lengths.percentile(50) == 2 and lengths.percentile(100) == 13
}

test "a ledger takes sets up to its limit, and a set that it has for as long as it's blamed" {
  var outages = Outages(limit: 3)
  for parts in [failure_of([0, 1]), failure_of([0]), failure_of([0, 1])] {
    outages.record_down(1, parts, false)
  }

  expect outages.record_down(1, failure_of([1]), false) fails TooManySets {}
  expect outages.costs.size == 2 and outages.downtime == 3
}
