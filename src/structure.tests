fn one_group(need: Size) -> Structure {
  Structure { part_count: 3, groups: [Group { need, members: [0, 1, 2] }] }
}

test "a group needs all, any or some of its members" (a: Bool, b: Bool, c: Bool) {
  expect one_group(3).is_up([a, b, c]) == (a and b and c)
  expect one_group(1).is_up([a, b, c]) == (a or b or c)
  expect one_group(2).is_up([a, b, c]) == ((a and b) or (a and c) or (b and c))
}

// Parts 1 and 2 are pumps on separate lines, which both draw on part 0.
fn shared_supply() -> Structure {
  Structure {
    part_count: 3,
    groups: [
      Group { need: 2, members: [0, 1] },
      Group { need: 2, members: [0, 2] },
      Group { need: 1, members: [3, 4] },
    ],
  }
}

test "a part in two groups fails in both" (supply: Bool, left: Bool, right: Bool) {
  expect shared_supply().is_up([supply, left, right]) == (supply and (left or right))
}

test "a failed part that makes no difference is cleared" {
  expect shared_supply().clear_bystanders([false, false, true], [1, 0]) == [false, true, true]
}

test "of two sets that would each do, the one that failed first keeps the blame" {
  all_out = [false, false, false]
  expect shared_supply().clear_bystanders(all_out, [1, 2, 0]) == [true, false, false]
  expect shared_supply().clear_bystanders(all_out, [1, 0, 2]) == [false, true, true]
}

test "standbys are called on in order, and only as many as it takes" {
  bank = Structure {
    part_count: 4,
    groups: [Group { need: 2, members: [0, 1, 2, 3], standby_count: 2 }],
  }

  expect bank.parts_to_run([true, true, true, true]) == [true, true, false, false]
  expect bank.parts_to_run([false, true, true, true]) == [false, true, true, false]
  expect bank.parts_to_run([false, true, false, true]) == [false, true, false, true]
  expect bank.parts_to_run([false, false, true, true]) == [false, false, true, true]
}

test "a standby group runs only if it's called on and whole, but a part on duty elsewhere runs anyway" {
  // Part 0 is backed up by parts 1 and 2 together, and the system needs part 2 as well.
  backed_up = Structure {
    part_count: 3,
    groups: [
      Group { need: 2, members: [1, 2] },
      Group { need: 1, members: [0, 3], standby_count: 1 },
      Group { need: 2, members: [4, 2] },
    ],
  }

  expect backed_up.parts_to_run([true, true, true]) == [true, false, true]
  expect backed_up.parts_to_run([false, true, true]) == [false, true, true]
  expect backed_up.parts_to_run([false, true, false]) == [false, false, false]
}

test "the parts of a group with no member to spare are found to be needed" {
  expect one_group(2).needed_parts([true, true, true]) == [false, false, false]
  expect one_group(2).needed_parts([true, false, true]) == [true, false, true]
  expect one_group(2).needed_parts([true, false, false]) == [true, true, true]
  expect shared_supply().needed_parts([true, false, true]) == [true, false, true]
}
