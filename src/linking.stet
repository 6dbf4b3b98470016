// Turns groups that name their members into a Structure, and refuses those that make no sense.
import graph
import ./model { Mistake, SharedStandby }
import ./structure { Group, Structure }

// The name of the outermost group.
pub const system_name = "system"

pub data NamedPart { line: Int, name: Text }

pub data NamedGroup {
  line: Int,
  name: Text,
  need: Size,
  members: List<Text>,
  standby_count: Size = 0,
}

fn names_with_lines(parts: [NamedPart], groups: [NamedGroup]) -> List<(Int, Text)> {
  parts.map(part => (part.line, part.name)) + groups.map(group => (group.line, group.name))
}

// Returns the line on which each name is defined.
fn definitions(parts: [NamedPart], groups: [NamedGroup]) -> Map<Text, Int> {
  var lines = Map<Text, Int>()
  for (line, name) in names_with_lines(parts, groups).sorted() {
    if lines.get(name) is some(earlier) {
      fail Mistake { line, message: "'{name}' is already defined on line {earlier}" }
    }

    lines[name] = line
  }

  lines
}

// Returns every name that's in a group.
fn checked_members(groups: [NamedGroup], lines: Map<Text, Int>) -> Set<Text> {
  var used = Set<Text>()
  for group in groups {
    var seen = Set<Text>()
    for name in group.members {
      if not lines.has(name) {
        fail Mistake { line: group.line, message: "no part or group is named '{name}'" }
      }

      // It would count twice toward the group's need, as if it were its own backup.
      if seen.has(name) {
        fail Mistake { line: group.line, message: "'{name}' is named twice in one group" }
      }

      seen.add(name)
    }

    used.add_all(seen)
  }

  used
}

// Puts each group after the groups that are its members.
fn innermost_first(groups: [NamedGroup]) -> List<NamedGroup> {
  positions = Map.of_pairs(List.filled_by(groups.size, at => (groups[at].name, at)))
  var edges = List<(Int, Int)>()
  for at, group in groups {
    for name in group.members {
      if positions.get(name) is some(member) { edges.push((at, member)) }
    }
  }

  match graph.dependency_order(List.filled_by(groups.size, at => at), edges) {
    :sorted(order) => order.map(at => groups[at])
    :cycle(cycle) => {
      group = groups[cycle[0]]
      fail Mistake { line: group.line, message: "'{group.name}' contains itself" }
    }
  }
}

pub fn link(parts: [NamedPart], groups: [NamedGroup]) -> Structure {
  lines = definitions(parts, groups)
  if not lines.has(system_name) {
    fail Mistake { message: "there's no line such as 'system needs all of pumps power'" }
  }

  // Whatever was left out by mistake would make the system look better than it is.
  used = checked_members(groups, lines)
  for name, line in lines {
    if name != system_name and not used.has(name) {
      fail Mistake { line, message: "'{name}' isn't in the system or in any group" }
    }
  }

  // Everything else is inside the system, so that comes last.
  ordered = innermost_first(groups)
  var nodes = Map<Text, Size>()
  for name in parts.map(part => part.name) + ordered.map(group => group.name) {
    nodes[name] = nodes.size
  }

  Structure {
    part_count: parts.size,
    groups: ordered.map(group => Group {
      need: group.need,
      members: group.members.map(name => nodes.get(name) else panic("the members were checked")),
      standby_count: group.standby_count,
    }),
  }
}

pub fn shared_standbys(parts: [NamedPart], groups: [NamedGroup]) -> List<SharedStandby> {
  var group_counts = Map<Text, Int>()
  for group in groups {
    for name in group.members.last_items(group.standby_count) { group_counts.increment(name) }
  }

  // The sort is stable, so the parts on one line keep their order.
  defined = names_with_lines(parts, groups).sorted_by(((line, _)) => line)
  defined.filter_map(((_, name)) => {
    group_count = try group_counts.get(name)
    if group_count >= 2 { SharedStandby { name, group_count } } else { none }
  })
}
