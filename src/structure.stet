// The nested groups of a system, and what they say about whether it's up.
//
// Parts and groups are both nodes. The parts come first, and then the groups, each after all of its
// members. The last group is the system. A part has one node however many groups name it.

// A group works while at least `need` of its members do.
pub data Group { need: Size, members: List<Size> }

pub data Structure { part_count: Size, groups: List<Group> }
  where groups.size > 0 and every at, group in groups {
    every member in group.members { member < part_count + at }
  }

// What it means for the parts, and the first `depth` groups, to work. `is_sound` says which parts
// are fit for service.
spec fn Structure.working(self, is_sound: [Bool], depth: Int) -> [Bool] {
  claim if 0 <= depth <= @groups.size { result.size == is_sound.size + depth }

  if not 0 < depth <= @groups.size { return is_sound }
  earlier = @working(is_sound, depth - 1)
  group = @groups[depth - 1]
  earlier + [group.members.count(member => earlier.get(member) == true) >= group.need]
}

pub spec fn Structure.works(self, is_sound: [Bool]) -> Bool {
  @working(is_sound, @groups.size).last() == true
}

// Says for each node whether it works.
fn Structure.working_nodes(self, is_sound: [Bool]) -> List<Bool> {
  require is_sound.size == @part_count
  claim result == @working(is_sound, @groups.size)

  var working = copy is_sound
  working.reserve(@groups.size)
  for at, group in @groups {
    invariant working == @working(is_sound, at)

    working.push(group.members.count(member => working[member]) >= group.need)
  }

  working
}

pub fn Structure.is_up(self, is_sound: [Bool]) -> Bool {
  require is_sound.size == @part_count
  claim result == @works(is_sound)

  @working_nodes(is_sound)[@part_count + @groups.size - 1]
}

// Having more sound parts never stops a node from working.
proof fn Structure.repairs_never_hurt(self, fewer: [Bool], more: [Bool], depth: Int) {
  require fewer.size == more.size and 0 <= depth <= @groups.size
  require every part, is_sound in fewer {
    if is_sound { more[part] }
  }

  claim every node, is_working in @working(fewer, depth) {
    if is_working { @working(more, depth)[node] }
  }

  if depth > 0 { @repairs_never_hurt(fewer, more, depth - 1) }
}

// Narrows the parts that are out down to a minimal cut set: one that's enough to take the system
// down, and that has no part to spare. `suspects` are the parts that are out. Where there's a
// choice, the earlier ones keep the blame. The result says for each part whether it's cleared.
pub fn Structure.clear_bystanders(self, is_sound: [Bool], suspects: [Size]) -> List<Bool> {
  require is_sound.size == @part_count
  proved require not @works(is_sound)
  proved require every part in suspects { part < @part_count }
  proved require every part in 0..@part_count { is_sound[part] or suspects.has(part) }
  claim result.size == @part_count and not @works(result)
  claim every part, is_cleared in result {
    is_cleared or (not is_sound[part] and @works(result.with_item_at(part, true)))
  }

  var is_cleared = copy is_sound
  for at, suspect in reverse suspects {
    invariant is_cleared.size == @part_count and not @works(is_cleared)
    invariant every part in 0..@part_count {
      if is_sound[part] { is_cleared[part] }
    }

    invariant every part in suspects[at..] {
      is_cleared[part] or @works(is_cleared.with_item_at(part, true))
    }

    spec before = is_cleared
    is_cleared[suspect] = true
    prove every part in 0..@part_count {
      if @works(before.with_item_at(part, true)) { @works(is_cleared.with_item_at(part, true)) }
    } by {
      @repairs_never_hurt(
        before.with_item_at(part, true),
        is_cleared.with_item_at(part, true),
        @groups.size,
      )
    }

    if @is_up(is_cleared) { is_cleared[suspect] = false }
  }

  is_cleared
}
