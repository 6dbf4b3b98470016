fn read(text: Str) -> Distribution? { parse(text.words().list()) }

// Checks the mean and the standard deviation of many draws, in hours, to within 1%.
fn expect_moments(text: Str, mean: F64, deviation: F64) {
  distribution = read(text) else panic("the test's distribution is valid")
  var rng = random.new(1)
  hours = List.filled_by(200_000, _ => F64(distribution.draw(edit rng)) / F64(spans.hour))
  drawn_mean = hours.sum() / F64(hours.size)
  variance = hours.sum(each => (each - drawn_mean).powi(2)) / F64(hours.size)
  expect (drawn_mean - mean).abs() <= 0.01 * mean
  expect (variance.sqrt() - deviation).abs() <= 0.01 * deviation
}

test "draws have the textbook mean and spread" {
  expect_moments("8h", 8.0, 0.0)
  expect_moments("uniform 2h to 6h", 4.0, 1.1547)
  expect_moments("uniform 2h to 2h", 2.0, 0.0)
  expect_moments("exponential mean 100h", 100.0, 100.0)
  expect_moments("weibull shape 2 scale 100h", 88.623, 46.325)
  expect_moments("lognormal median 10h sigma 0.5", 11.331, 6.039)
}

test "a distribution that makes no sense is refused" {
  expect read(
    each(
      "",
      "8",
      "exponential 8h",
      "uniform 6h to 2h",
      "weibull shape 0 scale 8h",
      "weibull shape nan scale 8h",
      "weibull shape inf scale 8h",
      "lognormal median 8h sigma 1e999",
      "lognormal median 8h sigma -1",
      "normal mean 8h",
    )
  ) is none
}

test "extreme shapes still give times that can be simulated" {
  distribution = read(
    each(
      "weibull shape 1e-320 scale 1e8y",
      "weibull shape 1e300 scale 0.001s",
      "lognormal median 1h sigma 1e308",
    )
  ) else panic("the test's distribution is valid")
  var rng = random.new(1)
  for _ in 0..1000 { expect 1 <= distribution.draw(edit rng) <= max_span }
}

test "a draw that's too long to hold still outlasts every run" {
  var rng = random.new(1)
  draws = List.filled_by(100, _ => Distribution.exponential(max_span).draw(edit rng))
  expect draws.max() == max_span
}
