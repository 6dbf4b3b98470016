test "a standby wears only while it runs, and keeps that wear" {
  // It runs from hour 100 to 110 and from 210, so it fails at 215.
  expect causes(300, [
    "crews 2; part a; life 100h; repair 10h; part b; life 15h; repair 30h",
    "system needs any of a standby b",
  ]) == ["a+b: 1 begun, 5h, 0h waiting"]
}

test "a standby that fails to start needs a repair, and the next is tried" {
  parts = "part a; life 100h; repair 10h; part b; life 1y; repair 2h; start fails 100%"
  expect causes(150, ["crews 1", parts, "system needs any of a standby b"])
    == ["a+b(failed_to_start): 1 begun, 10h, 10h waiting"]
  expect causes(150, ["crews 2", parts, "system needs any of a standby b"])
    == ["a+b(failed_to_start): 1 begun, 2h, 0h waiting"]
  expect causes(150, [
    "crews 1",
    parts,
    "part c; life 1y; repair 1h; system needs any of a standby b c",
  ]).is_empty()
}

test "a standby that's already running for another group doesn't have to start again" {
  // The spare fails to start for a at hour 100, and has been running since 102 when b fails.
  expect causes(150, [
    "crews 3; part a; life 100h; repair 20h; part b; life 110h; repair 20h",
    "part spare; life 1y; repair 2h; start fails 100%; system needs all of left right",
    "group left needs any of a standby spare; group right needs any of b standby spare",
  ]) == ["a+spare(failed_to_start): 1 begun, 2h, 0h waiting"]
}
