// Which parts and groups work, kept up to date as parts go out and come back. A change costs only
// as much as the groups that it reaches, however large the system is.
import ./structure { Structure }

pub type Health {
  pub readonly structure: Frozen<Structure>,
  pub readonly working: List<Bool>,         // There's one for each node.
  pub readonly working_members: List<Int>,  // There's one for each group.

  // The groups with standbys that had a member start or stop working in the latest change.
  pub readonly touched: List<Size> = [],
  pub readonly steps: Int = 0,  // This is how many counts the latest change altered.
  groups_naming: Frozen<List<List<Size>>>,  // There's a list for each node.
  pending: List<Size> = [],  // These groups are yet to start or stop working, during a change.
}
  claim @working.size == @structure.part_count + @structure.groups.size
  claim @working_members.size == @structure.groups.size
  claim is_index(@structure, @groups_naming, @structure.groups.size)
  claim @pending.is_empty() and every at in @touched { at < @structure.groups.size }
  claim every at, group in @structure.groups {
    @working_members[at] == count_working(group.members, @working)
      and @working[@structure.part_count + at] == (@working_members[at] >= group.need)
  }

pub spec fn count_working(members: [Size], working: [Bool]) -> Int {
  members.count(member => working.get(member) == true)
}

proof fn count_after_change(members: [Size], working: [Bool], node: Int) {
  require 0 <= node < working.size
  claim count_working(members, working.with_item_at(node, not working[node]))
    == count_working(members, working)
      + if working[node] {
        -members.count(member => member == node)
      } else {
        members.count(member => member == node)
      }

  if members.size > 0 {
    count_after_change(members[..members.size - 1], working, node)
  }
}

// Whether each node's list has those of the first `depth` groups that name it, as often as they do.
spec fn is_index(structure: Structure, groups_naming: [List<Size>], depth: Int) -> Bool {
  groups_naming.size == structure.part_count + structure.groups.size
    and every node, naming in groups_naming {
      naming.all(at => at < structure.groups.size) and every at, group in structure.groups {
        naming.count(each => each == at)
          == if at < depth { group.members.count(member => member == node) } else { 0 }
      }
    }
}

fn index_groups(structure: Structure) -> List<List<Size>> {
  claim is_index(structure, result, structure.groups.size)

  var groups_naming = List.filled(structure.part_count + structure.groups.size, List<Size>())
  for at, group in structure.groups {
    for done, member in group.members {
      invariant every naming in groups_naming { naming.all(each => each < structure.groups.size) }

      invariant every node, naming in groups_naming {
        every other, rival in structure.groups {
          naming.count(each => each == other)
            == if other < at {
              rival.members.count(each => each == node)
            } else if other == at {
              group.members[..done].count(each => each == node)
            } else {
              0
            }
        }
      }

      groups_naming[member].push(at)
    }
  }

  groups_naming
}

// Says for each part whether it's sound.
pub spec fn Health.sound(self) -> [Bool] { @working.first_items(@structure.part_count) }

// Every part starts out sound.
pub fn Health.new(take structure: Frozen<Structure>) -> Health {
  claim result.structure == structure and result.working.all(each => each)

  Health {
    working: List.filled(structure.part_count + structure.groups.size, true),
    working_members: structure.groups.map(group => group.members.size),
    groups_naming: Frozen.of(index_groups(structure)),
    structure,
  }
}

// The counts agree with what the groups mean.
pub proof fn Health.is_exact(self) {
  claim @working == @structure.working(@sound(), @structure.groups.size)

  @is_exact_up_to(@structure.groups.size)
}

proof fn Health.is_exact_up_to(self, depth: Int) {
  require 0 <= depth <= @structure.groups.size
  claim @working[..@structure.part_count + depth] == @structure.working(@sound(), depth)

  if depth > 0 { @is_exact_up_to(depth - 1) }
}

pub fn Health.is_up(self) -> Bool {
  claim result == @structure.works(@sound())

  proof @is_exact()
  @working[@working.size - 1]
}

pub inline fn Health.set(edit self, part: Size, is_sound: Bool) {
  require part < @structure.part_count
  claim @structure == old @structure and @sound() == (old self).sound().with_item_at(part, is_sound)
  claim every at, group in @structure.groups {
    group.standby_count == 0
      or @touched.has(at)
      or every member in group.members { @working[member] == (old @working)[member] }
  }

  @touched.clear()
  @steps = 0
  var node = part, works = is_sound
  spec part_count = @structure.part_count
  loop {
    invariant @working.size == (old @working).size
      and @working_members.size == @structure.groups.size
    invariant node < @working.size
      and if node < part_count {
        node == part and works == is_sound
      } else {
        works == (@working_members[node - part_count] >= @structure.groups[node - part_count].need)
      }

    invariant every other in 0..part_count {
      @working[other]
        == if other == part and node != part { is_sound } else { (old @working)[other] }
    }

    invariant every at, group in @structure.groups {
      @working_members[at] == count_working(group.members, @working)
    }

    invariant every at, group in @structure.groups {
      @working[part_count + at] == (@working_members[at] >= group.need)
        or @pending.has(at)
        or node == part_count + at
    }

    invariant every at, group in @structure.groups {
      group.standby_count == 0
        or @touched.has(at)
        or every member in group.members { @working[member] == (old @working)[member] }
    }

    if @working[node] != works {
      spec before = @working
      spec counts = @working_members
      spec touched = @touched
      spec naming = @groups_naming[node]
      @working[node] = works
      @steps += @groups_naming[node].size
      for done, at in @groups_naming[node] {
        invariant @working_members.size == @structure.groups.size
        invariant every each in @pending { each < @structure.groups.size }
        invariant every each in @touched { each < @structure.groups.size }
        invariant every other, count in @working_members {
          if works {
            count == counts[other] + naming[..done].count(each => each == other)
          } else {
            count == counts[other] - naming[..done].count(each => each == other)
          }
        }

        invariant every other, rival in @structure.groups {
          @working[part_count + other] == (@working_members[other] >= rival.need)
            or @pending.has(other)
        }

        invariant every other in touched { @touched.has(other) }
        invariant every other in naming[..done] {
          @structure.groups[other].standby_count == 0 or @touched.has(other)
        }

        group = @structure.groups[at]
        @working_members[at] += if works { 1 } else { -1 }
        if group.standby_count > 0 { @touched.push(at) }
        if @working[@structure.part_count + at] != (@working_members[at] >= group.need) {
          @pending.push(at)
        }
      }

      prove every at, group in @structure.groups {
        @working_members[at] == count_working(group.members, @working)
      } by {
        count_after_change(group.members, before, node)
      }

      prove every at, group in @structure.groups { naming.has(at) or not group.members.has(node) }
    }

    next = @pending.pop() else return
    node = @structure.part_count + next
    works = @working_members[next] >= @structure.groups[next].need
  }
}

// Whether this many steps cost about as much as working out the whole system afresh, which takes
// far less time for each node.
pub fn Health.is_costly(self, steps: Int) -> Bool { 8 * steps >= @working.size }

// Gives the same answer as `Structure.clear_bystanders`, but is quicker in a large system.
pub fn Health.clear_bystanders(self, suspects: [Size]) -> List<Bool> {
  proved require not @structure.works(@sound())
  proved require every part in suspects { part < @structure.part_count }
  proved require every part in 0..@structure.part_count { @working[part] or suspects.has(part) }
  claim result.size == @structure.part_count and not @structure.works(result)
  claim every part, is_cleared in result {
    is_cleared or (not @working[part] and @structure.works(result.with_item_at(part, true)))
  }

  // The system works when nothing is out, so a lone suspect is to blame.
  prove if suspects.size == 1 { @structure.works(@sound().with_item_at(suspects[0], true)) } by {
    @structure.works_with_all(@sound().with_item_at(suspects[0], true))
  }

  if suspects.size == 1 { return @working[..@structure.part_count] }

  // If the latest change reached much of the system, so will each trial.
  if @is_costly(@steps) {
    return @structure.clear_bystanders(@working[..@structure.part_count], suspects)
  }

  var trial = copy self
  for at, suspect in reverse suspects {
    invariant trial.structure == @structure and not @structure.works(trial.sound())
    invariant every part in 0..@structure.part_count { trial.working[part] or not @working[part] }
    invariant every part in suspects[at..] {
      trial.working[part] or @structure.works(trial.sound().with_item_at(part, true))
    }

    spec before = trial.sound()
    trial.set(suspect, true)
    prove every part in 0..@structure.part_count {
      if @structure.works(before.with_item_at(part, true)) {
        @structure.works(trial.sound().with_item_at(part, true))
      }
    } by {
      @structure.works_with_more(
        before.with_item_at(part, true),
        trial.sound().with_item_at(part, true),
      )
    }

    if trial.is_up() { trial.set(suspect, false) }
  }

  trial.working[..@structure.part_count]
}
