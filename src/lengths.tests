import random

fn lengths_of(all: [Int]) -> Lengths {
  var lengths = Lengths()
  for length in all { lengths.add(length) }
  lengths
}

test "percentiles of a few outages" {
  lengths = lengths_of([40, 10, 30, 20])
  expect [1, 25, 26, 50, 99, 100].map(percent => lengths.percentile(percent) else 0)
    == [10, 10, 20, 20, 40, 40]
  expect Lengths().percentile(50) is none
}

test "percentiles are just above those of the sorted list, and the longest is exact" {
  var rng = random.new(each(0..20))
  all = List.filled_by(5000, _ => 1 + rng.below(1 << rng.between(1, 40)))
  var lengths = lengths_of(all[..2000])
  lengths.merge(lengths_of(all[2000..]))
  in_order = all.sorted()
  for percent in 1..=100 {
    exact = in_order[50 * percent - 1]
    expect lengths.percentile(percent) is some(found) and exact <= found <= exact + exact / 1000
  }

  expect lengths.percentile(100) == in_order.last()
}
