// The nested groups of a system, and what they say about whether it's up.
//
// Parts and groups are both nodes. The parts come first, and then the groups, each after all of its
// members. The last group is the system. A part has one node however many groups name it.

// A group works while at least `need` of its members do.
pub data Group { need: Size, members: List<Size> }

pub data Structure { part_count: Size, groups: List<Group> }
  where groups.size > 0 and every at, group in groups {
    every member in group.members { member < part_count + at }
  }

// What it means for the parts, and the first `depth` groups, to work. `is_sound` says which parts
// are fit for service.
spec fn Structure.working(self, is_sound: [Bool], depth: Int) -> [Bool] {
  claim if 0 <= depth <= @groups.size { result.size == is_sound.size + depth }

  if not 0 < depth <= @groups.size { return is_sound }
  earlier = @working(is_sound, depth - 1)
  group = @groups[depth - 1]
  earlier + [group.members.count(member => earlier.get(member) == true) >= group.need]
}

pub spec fn Structure.works(self, is_sound: [Bool]) -> Bool {
  @working(is_sound, @groups.size).last() == true
}

// Says for each node whether it works.
fn Structure.working_nodes(self, is_sound: [Bool]) -> List<Bool> {
  require is_sound.size == @part_count
  claim result == @working(is_sound, @groups.size)

  var working = copy is_sound
  working.reserve(@groups.size)
  for at, group in @groups {
    invariant working == @working(is_sound, at)

    working.push(group.members.count(member => working[member]) >= group.need)
  }

  working
}

pub fn Structure.is_up(self, is_sound: [Bool]) -> Bool {
  require is_sound.size == @part_count
  claim result == @works(is_sound)

  @working_nodes(is_sound)[@part_count + @groups.size - 1]
}
