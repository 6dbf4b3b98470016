import ./structure { Group, Structure }

// A bank of 100 parts, which can spare one.
fn bank() -> Plant {
  members: List<Size> = List.filled_by(100, part => part)
  Plant(
    Structure { part_count: 100, groups: [Group { need: 99, members }] },
    2,
    List.filled(100, 5),
  )
}

test "one wasted try isn't worth a search of a large system, but many are" {
  var plant = bank(), needed = NeededParts()
  plant.break_down(0, :failed, 5)
  needed.note_wasted_try(plant)
  expect not needed.has(99)
  for _ in 0..20 { needed.note_wasted_try(plant) }
  expect needed.has(99)
}

test "a part with a backup isn't needed, until the backup goes out" {
  var plant = bank(), needed = NeededParts()
  for _ in 0..20 { needed.note_wasted_try(plant) }
  expect not needed.has(99)
  plant.break_down(0, :failed, 5)
  for _ in 0..20 { needed.note_wasted_try(plant) }
  expect needed.has(99)
}
