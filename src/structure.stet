// The nested groups of a system, and what they say about whether it's up.
//
// Parts and groups are both nodes. The parts come first, and then the groups, each after all of its
// members. The last group is the system. A part has one node however many groups name it.
part structure_plain, structure_lemmas

// A group works while at least `need` of its members do. The last `standby_count` members stand by,
// and are called on in order when the others aren't enough.
pub data Group { need: Size, members: List<Size>, standby_count: Size = 0 }

pub fn Group.standbys(self) -> [Size] { @members.last_items(@standby_count) }
pub fn Group.on_duty(self) -> [Size] { @members[..@members.size - @standbys().size] }

pub data Structure { part_count: Size, groups: List<Group> }
  where groups.size > 0 and every at, group in groups {
    group.need <= group.members.size and every member in group.members { member < part_count + at }
  }

// What it means for the parts, and the first `depth` groups, to work. `is_sound` says which parts
// are fit for service.
pub spec fn Structure.working(self, is_sound: [Bool], depth: Int) -> [Bool] {
  claim if 0 <= depth <= @groups.size { result.size == is_sound.size + depth }
  claim is_sound.is_prefix_of(result)

  if not 0 < depth <= @groups.size { return is_sound }
  earlier = @working(is_sound, depth - 1)
  group = @groups[depth - 1]
  earlier + [group.members.count(member => earlier.get(member) == true) >= group.need]
}

pub spec fn Structure.works(self, is_sound: [Bool]) -> Bool {
  @working(is_sound, @groups.size).last() == true
}

// Says for each node whether it works.
fn Structure.working_nodes(self, is_sound: [Bool]) -> List<Bool> {
  require is_sound.size == @part_count
  claim result == @working(is_sound, @groups.size)

  var working = copy is_sound
  working.reserve(@groups.size)
  for group in @groups {
    working.push(group.members.count(member => working[member]) >= group.need)
  }

  working
}

// A system works when none of its parts is out.
pub proof fn Structure.works_with_all(self, is_sound: [Bool]) {
  require is_sound.size == @part_count and is_sound.all(each => each)
  claim @works(is_sound)

  @all_nodes_work(is_sound, @groups.size)
}

// A system that works with some parts also works with more.
pub proof fn Structure.works_with_more(self, fewer: [Bool], more: [Bool]) {
  require fewer.size == more.size
  require every part, is_sound in fewer {
    if is_sound { more[part] }
  }

  claim if @works(fewer) { @works(more) }

  @repairs_never_hurt(fewer, more, @groups.size)
}

// Finds, all at once, parts that the system can't run without: those that it reaches through groups
// with no member to spare. It misses a part that's only needed because each of several alternatives
// depends on it.
pub fn Structure.needed_parts(self, is_sound: [Bool]) -> List<Bool> {
  require is_sound.size == @part_count
  claim result.size == @part_count
  claim every part, is_needed in result {
    if is_needed { not @works(is_sound.with_item_at(part, false)) }
  }

  working = @working_nodes(is_sound)
  if not working[working.size - 1] { return List.filled(@part_count, true) }

  var is_needed = List.filled(working.size, false)
  is_needed[working.size - 1] = true
  for at, group in reverse @groups {
    // Whichever part is taken out, the system only works if all that's been marked still does.
    invariant every part in 0..@part_count {
      @keeps_working(is_sound.with_item_at(part, false), is_needed)
    }

    if not is_needed[@part_count + at] { continue }
    if group.members.count(member => working[member]) != group.need { continue }

    spec before = is_needed
    for member in group.members {
      invariant every node, needed in is_needed {
        if needed { before[node] or (working[node] and group.members.has(node)) }
      }

      if working[member] { is_needed[member] = true }
    }

    prove every part in 0..@part_count {
      @keeps_working(is_sound.with_item_at(part, false), is_needed)
    } by {
      @no_member_to_spare(is_sound.with_item_at(part, false), is_sound, at)
    }
  }

  is_needed[..@part_count]
}

// Whether the members that are called on and work are enough for the group.
pub spec fn Group.is_served(self, working: [Bool], is_called: [Bool]) -> Bool {
  @members.count(member => working.get(member) == true and is_called.get(member) == true) >= @need
}

// A node that's called on and works still does when only the parts that are called on count.
pub proof fn Structure.called_nodes_work(
  self,
  is_sound: [Bool],
  is_called: [Bool],
  running: [Bool],
  depth: Int,
) {
  spec working = @working(is_sound, @groups.size)

  require is_sound.size == @part_count and running.size == @part_count
  require is_called.size == working.size and 0 <= depth <= @groups.size
  require every part, is_running in running { is_running == (is_sound[part] and is_called[part]) }
  require every at, group in @groups {
    if is_called[@part_count + at] and working[@part_count + at] {
      group.is_served(working, is_called)
    }
  }

  claim every node in 0..@part_count + depth {
    if is_called[node] and working[node] { @working(running, depth)[node] }
  }

  if depth > 0 { @called_nodes_work(is_sound, is_called, running, depth - 1) }
}
