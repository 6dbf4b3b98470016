// Plain answers, worked out afresh from the whole system. The simulator keeps its own up to date
// instead, in Health and Roster, and the tests check those against these. So keep the two apart.
part of structure

// The model uses this to find the parts that can never be maintained.
pub fn Structure.is_up(self, is_sound: [Bool]) -> Bool {
  require is_sound.size == @part_count
  claim result == @works(is_sound)

  @working_nodes(is_sound)[@part_count + @groups.size - 1]
}

// Calls on every duty member, and on as many working standbys as it takes.
fn Group.call_members(self, working: [Bool], edit is_called: [Bool]) {
  proved require working.size == is_called.size and @members.all(member => member < working.size)
  claim every node, was_called in old is_called {
    if was_called { is_called[node] }
  }

  claim every node, is_now_called in is_called {
    @members.has(node) or is_now_called == (old is_called)[node]
  }

  claim if @members.count(member => working.get(member) == true) >= @need {
    @is_served(working, is_called)
  }

  var serving = 0
  for at, member in @members {
    invariant serving
      <= @members[..at].count(each => working.get(each) == true and is_called.get(each) == true)
    invariant serving >= @need or serving == @members[..at].count(each => working.get(each) == true)

    is_on_duty = at < @members.size - @standby_count
    if is_on_duty or (working[member] and serving < @need) {
      is_called[member] = true
      if working[member] { serving += 1 }
    }
  }
}

// Says for each part whether it should be running: it's sound, and some group that's in use calls
// on it. No run calls this, as a run has a Roster. The parser does, to see which parts stand by.
pub fn Structure.parts_to_run(self, is_sound: [Bool]) -> List<Bool> {
  require is_sound.size == @part_count
  claim result.size == @part_count
  claim every part, is_running in result { is_sound[part] or not is_running }

  // The system never counts on a part that's left idle.
  claim if @works(is_sound) { @works(result) }

  working = @working_nodes(is_sound)
  var is_called = List.filled(working.size, false)
  is_called[working.size - 1] = true
  for at, group in reverse @groups {
    invariant is_called.size == working.size and is_called[working.size - 1]
    invariant every later in at..@groups.size {
      if is_called[@part_count + later] and working[@part_count + later] {
        @groups[later].is_served(working, is_called)
      }
    }

    proof @group_works_by_its_members(is_sound, at, @groups.size)
    if is_called[@part_count + at] { group.call_members(working, edit is_called) }
  }

  running = List.filled_by(@part_count, part => is_sound[part] and is_called[part])
  proof @called_nodes_work(is_sound, is_called, running, @groups.size)
  running
}

// Narrows the parts that are out down to a minimal cut set: one that's enough to take the system
// down, and that has no part to spare. `suspects` are the parts that are out. Where there's a
// choice, the earlier ones keep the blame. The result says for each part whether it's cleared.
// Health falls back on this where following each change would be slower.
pub fn Structure.clear_bystanders(self, is_sound: [Bool], suspects: [Size]) -> List<Bool> {
  require is_sound.size == @part_count
  proved require not @works(is_sound)
  proved require every part in suspects { part < @part_count }
  proved require every part in 0..@part_count { is_sound[part] or suspects.has(part) }
  claim result.size == @part_count and not @works(result)
  claim every part, is_cleared in result {
    is_cleared or (not is_sound[part] and @works(result.with_item_at(part, true)))
  }

  var is_cleared = copy is_sound
  for at, suspect in reverse suspects {
    invariant is_cleared.size == @part_count and not @works(is_cleared)

    invariant every part in suspects[at..] {
      is_cleared[part] or @works(is_cleared.with_item_at(part, true))
    }

    spec before = is_cleared
    is_cleared[suspect] = true
    prove every part in 0..@part_count {
      if @works(before.with_item_at(part, true)) { @works(is_cleared.with_item_at(part, true)) }
    } by {
      @repairs_never_hurt(
        before.with_item_at(part, true),
        is_cleared.with_item_at(part, true),
        @groups.size,
      )
    }

    if @is_up(is_cleared) { is_cleared[suspect] = false }
  }

  is_cleared
}
