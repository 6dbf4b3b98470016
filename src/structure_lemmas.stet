// Facts for the structure module's own proofs. Those that other modules rely on, as the roster
// does, are in structure.stet.
part of structure

// Having more sound parts never stops a node from working.
proof fn Structure.repairs_never_hurt(self, fewer: [Bool], more: [Bool], depth: Int) {
  require fewer.size == more.size and 0 <= depth <= @groups.size
  require every part, is_sound in fewer {
    if is_sound { more[part] }
  }

  claim every node, is_working in @working(fewer, depth) {
    if is_working { @working(more, depth)[node] }
  }

  if depth > 0 { @repairs_never_hurt(fewer, more, depth - 1) }
}

// Going on to later groups doesn't change what's been said of a group and its members.
proof fn Structure.group_works_by_its_members(self, is_sound: [Bool], at: Int, depth: Int) {
  spec working = @working(is_sound, depth)

  require is_sound.size == @part_count and 0 <= at < depth <= @groups.size

  claim working[@part_count + at]
    == (@groups[at].members.count(member => working.get(member) == true) >= @groups[at].need)

  if at < depth - 1 { @group_works_by_its_members(is_sound, at, depth - 1) }
}

// When every part is sound, every group works.
proof fn Structure.all_nodes_work(self, is_sound: [Bool], depth: Int) {
  require is_sound.size == @part_count and is_sound.all(each => each) and 0 <= depth <= @groups.size
  claim @working(is_sound, depth).all(each => each)

  if depth > 0 { @all_nodes_work(is_sound, depth - 1) }
}

// Whether the nodes that are said to be needed all work, if the system does.
spec fn Structure.keeps_working(self, is_sound: [Bool], is_needed: [Bool]) -> Bool {
  not @works(is_sound) or every node, needed in is_needed {
    if needed { @working(is_sound, @groups.size).get(node) == true }
  }
}

// If a group that has just enough members still works with fewer parts, so does each of them.
proof fn Structure.no_member_to_spare(self, fewer: [Bool], more: [Bool], at: Int) {
  spec before = @working(more, @groups.size)
  spec after = @working(fewer, @groups.size)

  require fewer.size == more.size == @part_count and 0 <= at < @groups.size
  require every part, is_sound in fewer {
    if is_sound { more[part] }
  }

  require @groups[at].members.count(member => before.get(member) == true) == @groups[at].need

  claim every member in @groups[at].members {
    if after[@part_count + at] and before[member] { after[member] }
  }

  @repairs_never_hurt(fewer, more, @groups.size)
  @group_works_by_its_members(fewer, at, @groups.size)
}
