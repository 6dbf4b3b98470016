import random
import ./hourly
import ./parser
import ./structure { Group }

test "after any changes, the system is up just if working it out afresh says so" {
  var rng = random.new(each(0..300))
  structure = parser.parse(hourly.random_system(edit rng).model_file()).structure
  var health = Health(Frozen.of(structure)), is_sound = List.filled(structure.part_count, true)
  for _ in 0..50 {
    part = rng.below(is_sound.size)
    is_sound[part] = rng.chance(0.6)
    health.set(part, is_sound[part])
    expect health.is_up() == structure.is_up(is_sound)
  }
}

// Parts 1 and 2 are pumps on separate lines, which both draw on part 0.
fn clear_shared_supply(out: [Size]) -> List<Bool> {
  var health = Health(Frozen.of(Structure {
    part_count: 3,
    groups: [
      Group { need: 2, members: [0, 1] },
      Group { need: 2, members: [0, 2] },
      Group { need: 1, members: [3, 4] },
    ],
  }))

  for part in out { health.set(part, false) }
  health.clear_bystanders(out)
}

test "a failed part that makes no difference is cleared" {
  expect clear_shared_supply([1, 0]) == [false, true, true]
}

test "of two sets that would each do, the one that failed first keeps the blame" {
  expect clear_shared_supply([1, 2, 0]) == [true, false, false]
  expect clear_shared_supply([1, 0, 2]) == [false, true, true]
}
