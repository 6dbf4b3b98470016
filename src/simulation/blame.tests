test "overlapping failures are one outage, and the blame passes on when the first is mended" {
  parts = "part a; life 100h; repair 5h; part b; life 102h; repair 9h; system needs all of a b"
  expect causes(150, ["crews 2", parts])
    == ["a: 1 begun, 5h, 0h waiting", "b: 0 begun, 6h, 0h waiting"]
}

test "a bystander isn't blamed, though it holds the only crew" {
  expect causes(150, [
    "crews 1; part fan; life 90h; repair 20h; part spare; life 1y; repair 1h",
    "part valve; life 100h; repair 1h",
    "group fans needs any of fan spare; system needs all of fans valve",
  ]) == ["valve: 1 begun, 11h, 10h waiting"]
}
