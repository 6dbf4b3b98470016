// Facts that the proofs in roster.stet rely on.
part of roster

spec fn Calls.count_on(self, node: Int, group: Group) -> Int {
  @standbys.count(each => each == node)
    + if @is_in_use { group.on_duty().count(each => each == node) } else { 0 }
}

// How many calls the first `depth` groups make on a node.
spec fn calls_on(node: Int, groups: [Group], calls: [Calls], depth: Int) -> Int {
  claim result >= 0

  if not 0 < depth <= min(groups.size, calls.size) { return 0 }
  calls_on(node, groups, calls, depth - 1) + calls[depth - 1].count_on(node, groups[depth - 1])
}

proof fn one_group_changed(
  node: Int,
  groups: [Group],
  before: [Calls],
  after: [Calls],
  at: Int,
  depth: Int,
) {
  require 0 <= at < groups.size and 0 <= depth <= groups.size
  require groups.size == before.size == after.size
  require every other in 0..groups.size { other == at or before[other] == after[other] }
  claim calls_on(node, groups, after, depth)
    == calls_on(node, groups, before, depth)
      + if at < depth {
        after[at].count_on(node, groups[at]) - before[at].count_on(node, groups[at])
      } else {
        0
      }

  if depth > 0 {
    one_group_changed(node, groups, before, after, at, depth - 1)
  }
}

proof fn each_call_counts(node: Int, groups: [Group], calls: [Calls], at: Int, depth: Int) {
  require 0 <= at < depth <= groups.size == calls.size
  claim calls_on(node, groups, calls, depth) >= calls[at].count_on(node, groups[at])

  if at < depth - 1 { each_call_counts(node, groups, calls, at, depth - 1) }
}

// Only a group's own members matter to it.
proof fn stays_covered(group: Group, before: [Bool], after: [Bool], chosen: [Size]) {
  claim if group.members.all(member => before.get(member) == after.get(member)) {
    is_covered(group, before, chosen) == is_covered(group, after, chosen)
  }
}

spec fn Roster.is_called(self) -> [Bool] { @demand.callers.map(count => count > 0) }

proof fn Roster.serves_group(self, at: Int) {
  spec groups = @health.structure.groups
  spec node = @demand.part_count + at

  require 0 <= at < groups.size and not @demand.is_stale[at]
  require @demand.callers[node] > 0 and @health.working[node]

  claim groups[at].is_served(@health.working, @is_called())

  prove every member in groups[at].members {
    if groups[at].on_duty().has(member) or @calls[at].standbys.has(member) {
      @is_called().get(member) == true
    }
  } by {
    each_call_counts(member, groups, @calls, at, groups.size)
  }
}

// Once no group is stale, the parts that are wanted are enough for a system that's up.
proof fn Roster.wants_enough(self) {
  spec system = @health.structure

  require not @demand.is_stale.has(true)

  claim if system.works(@health.sound()) { system.works(@wanted()) }

  @health.is_exact()
  prove every at, group in system.groups {
    if @is_called()[system.part_count + at] and @health.working[system.part_count + at] {
      group.is_served(@health.working, @is_called())
    }
  } by {
    @serves_group(at)
  }

  system.called_nodes_work(@health.sound(), @is_called(), @wanted(), system.groups.size)
}
