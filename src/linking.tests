// The parts are on line 1, and each group, given as its name and its members, is on the next line.
fn link_all(parts: Str, groups: [Str]) -> Structure {
  named_groups = List.filled_by(groups.size, at => {
    names: List<Text> = groups[at].words().map(name => copy name)
    NamedGroup { line: at + 2, name: names[0], need: names.size - 1, members: names[1..] }
  })

  link(parts.words().map(name => NamedPart { line: 1, name }), named_groups)
}

fn mistake(parts: Str, groups: [Str]) -> Text {
  _ = link_all(parts, groups) catch e { return "{e.line else 0}: {e.message}" }
  "none"
}

test "groups come in any order, and a part that two of them name is one node" {
  expect link_all("a b", ["system outer a", "outer inner b", "inner a"]) == Structure {
    part_count: 2,
    groups: [
      Group { need: 1, members: [0] },
      Group { need: 2, members: [2, 1] },
      Group { need: 2, members: [3, 0] },
    ],
  }
}

test "names have to be defined once, and used" {
  expect mistake("a a", ["system a"]) == "1: 'a' is already defined on line 1"
  expect mistake("a", ["system a", "a a"]) == "3: 'a' is already defined on line 1"
  expect mistake("a", ["system a", "system a"]) == "3: 'system' is already defined on line 2"
  expect mistake("a", ["system a b"]) == "2: no part or group is named 'b'"
  expect mistake("a", ["system a a"]) == "2: 'a' is named twice in one group"
  expect mistake("a b", ["system a"]) == "1: 'b' isn't in the system or in any group"
  expect mistake("a", ["system a", "g a"]) == "3: 'g' isn't in the system or in any group"
  expect mistake("a", ["g a"]) == "0: there's no line such as 'system needs all of pumps power'"
}

test "a group can't contain itself" {
  expect mistake("a", ["system a system"]) == "2: 'system' contains itself"
  expect mistake("a", ["system g", "g h", "h a g"]) == "3: 'g' contains itself"
  expect mistake("a", ["system a", "g h", "h g"]) == "3: 'g' contains itself"
}

test "shared standbys on one line are in the order that they're written there" {
  parts = ["z", "y", "x"].map(name => NamedPart { line: 1, name })
  groups = [2, 3].map(line => NamedGroup {
    line,
    name: "g{line}",
    need: 1,
    members: ["x", "y", "z"],
    standby_count: 2,
  })

  expect shared_standbys(parts, groups).map(shared => shared.name) == ["z", "y"]
}
