import random

test "the earliest time, and the first part that has it, are those that a search would find" {
  var rng = random.new(1)
  size = each(1..20)
  var agenda = Agenda(size), times = List.filled(size, no_time)
  for _ in 0..200 {
    part = rng.below(size)
    times[part] = if rng.chance(0.3) { no_time } else { rng.below(8) }
    agenda.set(part, times[part])
    earliest = times.min() else panic("there's a part")
    expect agenda.earliest() == earliest and agenda.time_of(part) == times[part]
    expect agenda.first_due(3) == if earliest <= 3 { times.find(earliest) } else { none }
  }
}
