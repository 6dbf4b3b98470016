// Which parts the system calls on, kept up to date as parts go out and come back. It gives the same
// answers as `Structure.parts_to_run`, but only looks at the groups that a change reaches.
// The top of simulation.stet says what "called", "in use", "wanted" and "served" mean.
part roster_lemmas

import ./demand { Demand }
import ./health { Health, count_working }
import ./structure { Group, Structure }

// What a group was calling on when it was last reviewed. If it's in use, that's every duty member
// and these standbys.
data Calls { is_in_use: Bool = false, standbys: List<Size> = [] }

pub type Roster {
  pub readonly health: Health,
  pub readonly demand: Demand,
  calls: List<Calls>,           // There's one for each group.
  spare_list: List<Size> = [],  // This only saves an allocation at each review.
}
  claim @demand.part_count == @health.structure.part_count
  claim @calls.size == @health.structure.groups.size and @demand.is_stale.size == @calls.size

  // The system is always called on, and each other node by the groups that say that they call it.
  claim every node, count in @demand.callers {
    count
      == Int(node == @demand.callers.size - 1)
        + calls_on(node, @health.structure.groups, @calls, @calls.size)
  }

  claim every at, group in @health.structure.groups {
    @demand.is_stale[at]
      or @calls[at].are_right(group, @demand.callers[@demand.part_count + at] > 0, @health.working)
  }

spec fn Calls.are_right(self, group: Group, is_called: Bool, working: [Bool]) -> Bool {
  @is_in_use == is_called
    and (not is_called or group.standby_count == 0 or is_covered(group, working, @standbys))
}

// Whether the duty members and these standbys are enough for the group, if all its members are.
spec fn is_covered(group: Group, working: [Bool], chosen: [Size]) -> Bool {
  count_working(group.members, working) < group.need
    or group.members.count(
      member => working.get(member) == true and (group.on_duty().has(member) or chosen.has(member))
    ) >= group.need
}

// Nothing is called on until the first review.
pub fn Roster.new(take health: Health) -> Roster {
  claim identical(result.health, health)

  var demand = Demand(health.structure.part_count, health.structure.groups.size)
  demand.call([health.working.size - 1])
  calls = List.filled(health.structure.groups.size, Calls {})

  Roster { health, demand, calls }
}

// Whether the part should be running, as of the latest review: it's sound, and a group calls on it.
pub fn Roster.is_wanted(self, part: Size) -> Bool {
  @health.working[part] and @demand.callers[part] > 0
}

pub spec fn Roster.wanted(self) -> [Bool] {
  range_list(0, @demand.part_count).map(part => @health.working[part] and @demand.callers[part] > 0)
}

pub fn Roster.forget_called(edit self) { @demand.forget_called() }
pub fn Roster.take_released(edit self) -> Size? { @demand.take_released() }

pub inline fn Roster.set(edit self, part: Size, is_sound: Bool) {
  require part < @demand.part_count
  claim @health.structure == old @health.structure
  claim @health.sound() == (old @health).sound().with_item_at(part, is_sound)
  claim @demand.callers == old @demand.callers and @demand.has_noted_parts(old @demand)
  claim @demand.called_parts == old @demand.called_parts
  claim if is_sound {
    @demand.callers[part] > 0 or @demand.released_parts.has(part)
  }

  @health.set(part, is_sound)
  if is_sound { @demand.note_return(part) }
  spec noted = @demand
  for done, at in @health.touched {
    invariant every other, is_stale in @demand.is_stale {
      is_stale == (noted.is_stale[other] or @health.touched[..done].has(other))
    }

    @demand.mark_stale(at)
  }

  prove every at, group in @health.structure.groups {
    @demand.is_stale[at]
      or @calls[at].are_right(group, @demand.callers[@demand.part_count + at] > 0, @health.working)
  } by {
    stays_covered(group, old @health.working, @health.working, @calls[at].standbys)
  }
}

// Lists the first standbys that work, until they make up for the duty members that don't.
fn choose_standbys(group: Group, working: [Bool], working_members: Int, edit chosen: List<Size>) {
  proved require chosen.is_empty() and working_members == count_working(group.members, working)
  claim is_covered(group, working, chosen)

  standbys = group.standbys()
  working_on_duty = working_members - standbys.count(member => working[member])
  prove group.members == group.on_duty() + standbys
  prove working_on_duty == count_working(group.on_duty(), working)
  for at, member in standbys {
    invariant chosen.size
      <= standbys[..at].count(each => working.get(each) == true and chosen.has(each))
    invariant chosen.size == count_working(standbys[..at], working)

    if working_on_duty + chosen.size >= group.need { break }
    if working[member] { chosen.push(member) }
  }

  prove chosen.size <= standbys.count(each => working.get(each) == true and chosen.has(each))
  prove working_on_duty + chosen.size >= group.need
    or working_on_duty + chosen.size == working_members
}

// Brings one group's calls up to date.
inline fn Calls.review(
  edit self,
  health: Health,
  at: Size,
  edit demand: Demand,
  edit chosen: List<Size>,
) {
  spec named = health.structure.groups[at]
  require at < health.structure.groups.size
  claim demand.follows(old demand)
  claim @are_right(named, (old demand.callers)[demand.part_count + at] > 0, health.working)
  claim every node, count in demand.callers {
    count == (old demand.callers)[node] + @count_on(node, named) - (old self).count_on(node, named)
  }

  group = health.structure.groups[at]
  is_in_use = demand.callers[demand.part_count + at] > 0
  if is_in_use != @is_in_use {
    if is_in_use { demand.call(group.on_duty()) } else { demand.release(group.on_duty()) }
    @is_in_use = is_in_use
  }

  if group.standby_count == 0 { return }

  chosen.clear()
  if is_in_use {
    choose_standbys(group, health.working, health.working_members[at], edit chosen)
  }

  // The new calls are made first, so a standby that's still wanted isn't let go in between.
  demand.call(chosen)
  demand.release(@standbys)
  swap(edit @standbys, edit chosen)
}

// Brings the calls up to date. A group comes after its members, so each is reviewed at most once.
pub fn Roster.review(edit self) {
  // The system never counts on a part that's left idle.
  claim if @health.structure.works(@health.sound()) { @health.structure.works(@wanted()) }
  claim identical(@health, old @health) and @demand.has_noted_parts(old @demand)

  while @demand.take_stale() is some(at) {
    invariant @demand.has_noted_parts(old @demand)

    spec before = @calls
    @calls[at].review(@health, at, edit @demand, edit @spare_list)
    prove every node, count in @demand.callers {
      count
        == Int(node == @demand.callers.size - 1)
          + calls_on(node, @health.structure.groups, @calls, @calls.size)
    } by {
      one_group_changed(node, @health.structure.groups, before, @calls, at, @calls.size)
    }
  }

  @demand.sort_called()
  proof @wants_enough()
}
