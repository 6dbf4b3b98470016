// The nested groups of a system, and what they say about whether it's up.
//
// Parts and groups are both nodes. The parts come first, and then the groups, each after all of its
// members. The last group is the system. A part has one node however many groups name it.
part structure_lemmas

// A group works while at least `need` of its members do. The last `standby_count` members stand by,
// and are called on in order when the others aren't enough.
pub data Group { need: Size, members: List<Size>, standby_count: Size = 0 }

pub fn Group.standbys(self) -> [Size] { @members.last_items(@standby_count) }
pub fn Group.on_duty(self) -> [Size] { @members[..@members.size - @standbys().size] }

pub data Structure { part_count: Size, groups: List<Group> }
  where groups.size > 0 and every at, group in groups {
    group.need <= group.members.size and every member in group.members { member < part_count + at }
  }

// What it means for the parts, and the first `depth` groups, to work. `is_sound` says which parts
// are fit for service.
pub spec fn Structure.working(self, is_sound: [Bool], depth: Int) -> [Bool] {
  claim if 0 <= depth <= @groups.size { result.size == is_sound.size + depth }
  claim is_sound.is_prefix_of(result)

  if not 0 < depth <= @groups.size { return is_sound }
  earlier = @working(is_sound, depth - 1)
  group = @groups[depth - 1]
  earlier + [group.members.count(member => earlier.get(member) == true) >= group.need]
}

pub spec fn Structure.works(self, is_sound: [Bool]) -> Bool {
  @working(is_sound, @groups.size).last() == true
}

// Says for each node whether it works.
fn Structure.working_nodes(self, is_sound: [Bool]) -> List<Bool> {
  require is_sound.size == @part_count
  claim result == @working(is_sound, @groups.size)

  var working = copy is_sound
  working.reserve(@groups.size)
  for group in @groups {
    working.push(group.members.count(member => working[member]) >= group.need)
  }

  working
}

pub fn Structure.is_up(self, is_sound: [Bool]) -> Bool {
  require is_sound.size == @part_count
  claim result == @works(is_sound)

  @working_nodes(is_sound)[@part_count + @groups.size - 1]
}

// A system works when none of its parts is out.
pub proof fn Structure.works_with_all(self, is_sound: [Bool]) {
  require is_sound.size == @part_count and is_sound.all(each => each)
  claim @works(is_sound)

  @all_nodes_work(is_sound, @groups.size)
}

// A system that works with some parts also works with more.
pub proof fn Structure.works_with_more(self, fewer: [Bool], more: [Bool]) {
  require fewer.size == more.size
  require every part, is_sound in fewer {
    if is_sound { more[part] }
  }

  claim if @works(fewer) { @works(more) }

  @repairs_never_hurt(fewer, more, @groups.size)
}

// Finds, all at once, parts that the system can't run without: those that it reaches through groups
// with no member to spare. It misses a part that's only needed because each of several alternatives
// depends on it.
pub fn Structure.needed_parts(self, is_sound: [Bool]) -> List<Bool> {
  require is_sound.size == @part_count
  claim result.size == @part_count
  claim every part, is_needed in result {
    if is_needed { not @works(is_sound.with_item_at(part, false)) }
  }

  working = @working_nodes(is_sound)
  if not working[working.size - 1] { return List.filled(@part_count, true) }

  var is_needed = List.filled(working.size, false)
  is_needed[working.size - 1] = true
  for at, group in reverse @groups {
    // Whichever part is taken out, the system only works if all that's been marked still does.
    invariant every part in 0..@part_count {
      @keeps_working(is_sound.with_item_at(part, false), is_needed)
    }

    if not is_needed[@part_count + at] { continue }
    if group.members.count(member => working[member]) != group.need { continue }

    spec before = is_needed
    for member in group.members {
      invariant every node, needed in is_needed {
        if needed { before[node] or (working[node] and group.members.has(node)) }
      }

      if working[member] { is_needed[member] = true }
    }

    prove every part in 0..@part_count {
      @keeps_working(is_sound.with_item_at(part, false), is_needed)
    } by {
      @no_member_to_spare(is_sound.with_item_at(part, false), is_sound, at)
    }
  }

  is_needed[..@part_count]
}

// Whether the members that are called on and work are enough for the group.
pub spec fn Group.is_served(self, working: [Bool], is_called: [Bool]) -> Bool {
  @members.count(member => working.get(member) == true and is_called.get(member) == true) >= @need
}

// Calls on every duty member, and on as many working standbys as it takes.
fn Group.call_members(self, working: [Bool], edit is_called: [Bool]) {
  proved require working.size == is_called.size and @members.all(member => member < working.size)
  claim every node, was_called in old is_called {
    if was_called { is_called[node] }
  }

  claim every node, is_now_called in is_called {
    @members.has(node) or is_now_called == (old is_called)[node]
  }

  claim if @members.count(member => working.get(member) == true) >= @need {
    @is_served(working, is_called)
  }

  var serving = 0
  for at, member in @members {
    invariant serving
      <= @members[..at].count(each => working.get(each) == true and is_called.get(each) == true)
    invariant serving >= @need or serving == @members[..at].count(each => working.get(each) == true)

    is_on_duty = at < @members.size - @standby_count
    if is_on_duty or (working[member] and serving < @need) {
      is_called[member] = true
      if working[member] { serving += 1 }
    }
  }
}

// Says for each part whether it should be running: it's sound, and some group that's in use calls
// on it.
pub fn Structure.parts_to_run(self, is_sound: [Bool]) -> List<Bool> {
  require is_sound.size == @part_count
  claim result.size == @part_count
  claim every part, is_running in result { is_sound[part] or not is_running }

  // The system never counts on a part that's left idle.
  claim if @works(is_sound) { @works(result) }

  working = @working_nodes(is_sound)
  var is_called = List.filled(working.size, false)
  is_called[working.size - 1] = true
  for at, group in reverse @groups {
    invariant is_called.size == working.size and is_called[working.size - 1]
    invariant every later in at..@groups.size {
      if is_called[@part_count + later] and working[@part_count + later] {
        @groups[later].is_served(working, is_called)
      }
    }

    proof @group_works_by_its_members(is_sound, at, @groups.size)
    if is_called[@part_count + at] { group.call_members(working, edit is_called) }
  }

  running = List.filled_by(@part_count, part => is_sound[part] and is_called[part])
  proof @called_nodes_work(is_sound, is_called, running, @groups.size)
  running
}

// Narrows the parts that are out down to a minimal cut set: one that's enough to take the system
// down, and that has no part to spare. `suspects` are the parts that are out. Where there's a
// choice, the earlier ones keep the blame. The result says for each part whether it's cleared.
pub fn Structure.clear_bystanders(self, is_sound: [Bool], suspects: [Size]) -> List<Bool> {
  require is_sound.size == @part_count
  proved require not @works(is_sound)
  proved require every part in suspects { part < @part_count }
  proved require every part in 0..@part_count { is_sound[part] or suspects.has(part) }
  claim result.size == @part_count and not @works(result)
  claim every part, is_cleared in result {
    is_cleared or (not is_sound[part] and @works(result.with_item_at(part, true)))
  }

  var is_cleared = copy is_sound
  for at, suspect in reverse suspects {
    invariant is_cleared.size == @part_count and not @works(is_cleared)

    invariant every part in suspects[at..] {
      is_cleared[part] or @works(is_cleared.with_item_at(part, true))
    }

    spec before = is_cleared
    is_cleared[suspect] = true
    prove every part in 0..@part_count {
      if @works(before.with_item_at(part, true)) { @works(is_cleared.with_item_at(part, true)) }
    } by {
      @repairs_never_hurt(
        before.with_item_at(part, true),
        is_cleared.with_item_at(part, true),
        @groups.size,
      )
    }

    if @is_up(is_cleared) { is_cleared[suspect] = false }
  }

  is_cleared
}
