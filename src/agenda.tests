import random

fn expect_same_as_search(size: Size) {
  var rng = random.new(1)
  var times = List.filled(size, no_time), agenda = Agenda(size)
  for _ in 0..2000 {
    part = rng.below(size)
    times[part] = if rng.chance(0.3) { no_time } else { rng.below(3 * size) }
    agenda.set(part, times[part])
    if rng.chance(0.5) { expect agenda.earliest() == times.min() }
    now = rng.below(8)
    from = rng.below(size + 1)
    expect agenda.first_due(now, from)
      == times[from..].find_where(time => time <= now).map(at => from + at)
  }
}

test "the earliest time, and the parts that are due, are those that a search would find" {
  expect_same_as_search(each(1, 2, 4 * block_size, 100))
}

test "they are too if the last block is full, is one part short, or has just one part" {
  expect_same_as_search(each(1, 2) * block_size + each(0, -1, 1))
}
