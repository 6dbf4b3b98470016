test "each unit is read" {
  expect parse("0.25s") == 250
  expect parse("90min") == 5_400_000
  expect parse("8h") == 28_800_000
  expect parse("2d") == 172_800_000
  expect parse("1w") == 604_800_000
  expect parse("1.5y") == 47_304_000_000
  expect parse("1e6h") == 3_600_000_000_000
}

test "a time needs a unit, and a length that can be simulated" {
  expect parse(each("", "8", "h", "6m", "5ms", "0h", "-1h", "0.0001s", "nanh", "infh", "2e8y"))
    is none
  expect parse("1e8y") == max_span
}

test "a time is rounded to the nearest millisecond" {
  expect parse("0.0014s") == 1
  expect parse("0.0016s") == 2
  expect parse("1.001s") == 1001  // As floats, 1.001 times 1,000 is just under this.
}

test "numbers keep three digits" {
  expect three_digits(0.0) == "0"
  expect three_digits(0.0012345) == "0.00123"
  expect three_digits(9.999) == "10.0"
  expect three_digits(12345.6) == "12346"
}

test "times are written in a unit that suits them" {
  expect format(0.0) == "0"
  expect format(1500.0) == "1.50 s"
  expect format(F64(20 * minute)) == "20.0 min"
  expect format(F64(3 * day)) == "72.0 h"
  expect format(F64(200 * day)) == "200 d"
  expect format(F64(2 * year)) == "2.00 y"
}
