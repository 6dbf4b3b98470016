test "a lone part is down for each of its repairs, and the last is cut off by the end of the run" {
  lone = "crews 1; part a; life 10h; repair 4h; system needs all of a"
  expect causes(10, [lone]).is_empty()
  expect causes(28, [lone]) == ["a: 2 begun, 8h, 0h waiting"]
  expect causes(39, [lone]) == ["a: 3 begun, 9h, 0h waiting"]
}

test "an outage that ends just as its run does isn't cut short" {
  lone = "crews 1; part a; life 364d; repair 1d; system needs all of a"
  expect run_for(365 * 24 - 1, [lone]).1.outages_cut_short == 1
  expect run_for(365 * 24, [lone]).1.outages_cut_short == 0
}
