fn one_group(need: Size) -> Structure {
  Structure { part_count: 3, groups: [Group { need, members: [0, 1, 2] }] }
}

test "a group needs all, any or some of its members" (a: Bool, b: Bool, c: Bool) {
  expect one_group(3).is_up([a, b, c]) == (a and b and c)
  expect one_group(1).is_up([a, b, c]) == (a or b or c)
  expect one_group(2).is_up([a, b, c]) == ((a and b) or (a and c) or (b and c))
}

// Parts 1 and 2 are pumps on separate lines, which both draw on part 0.
fn shared_supply() -> Structure {
  Structure {
    part_count: 3,
    groups: [
      Group { need: 2, members: [0, 1] },
      Group { need: 2, members: [0, 2] },
      Group { need: 1, members: [3, 4] },
    ],
  }
}

test "a part in two groups fails in both" (supply: Bool, left: Bool, right: Bool) {
  expect shared_supply().is_up([supply, left, right]) == (supply and (left or right))
}

test "a failed part that makes no difference is cleared" {
  expect shared_supply().clear_bystanders([false, false, true], [1, 0]) == [false, true, true]
}

test "of two sets that would each do, the one that failed first keeps the blame" {
  all_out = [false, false, false]
  expect shared_supply().clear_bystanders(all_out, [1, 2, 0]) == [true, false, false]
  expect shared_supply().clear_bystanders(all_out, [1, 0, 2]) == [false, true, true]
}
