// Which parts the system calls on, kept up to date as parts go out and come back. A group that's in
// use calls on every duty member, and on as many working standbys as it takes.
import ./health { Health }
import ./structure { Group, Structure }

// The members that a group was calling on when it was last reviewed.
data Calls { is_in_use: Bool = false, standbys: List<Size> = [] }

// How many groups call on each node, and what's to be done about those that have gained their first
// caller or lost their last.
type Demand {
  part_count: Size,
  callers: List<Int>,
  called_parts: List<Size> = [],
  released_parts: List<Size> = [],
  is_stale: List<Bool>,  // There's one for each group, which says that it needs a review.
  stale_from: Size = 0,
  stale_to: Size = 0,
}
  claim @callers.size == @part_count + @is_stale.size and @stale_to <= @is_stale.size
  claim every part in @called_parts + @released_parts { part < @part_count }
  claim every at, is_stale in @is_stale { @stale_from <= at < @stale_to or not is_stale }

fn Demand.mark_stale(edit self, at: Size) {
  @is_stale[at] = true
  @stale_from = if @stale_from < @stale_to { min(@stale_from, at) } else { at }
  @stale_to = max(@stale_to, at + 1)
}

// Returns the outermost group that's stale, which then no longer is.
inline fn Demand.take_stale(edit self) -> Size? {
  if @stale_from >= @stale_to { return none }

  // It's usually the next one.
  var at = @stale_to - 1
  if not @is_stale[at] {
    at = @stale_from
      + (@is_stale[@stale_from..at].find_last_where(is_stale => is_stale)
        else panic("the first is stale"))
  }

  @is_stale[at] = false
  @stale_to = if at == @stale_from { 0 } else { at }
  at
}

inline fn Demand.call(edit self, nodes: [Size]) {
  for node in nodes {
    @callers[node] += 1
    if @callers[node] != 1 { continue }
    if node < @part_count { @called_parts.push(node) } else { @mark_stale(node - @part_count) }
  }
}

inline fn Demand.release(edit self, nodes: [Size]) {
  for node in nodes {
    @callers[node] -= 1
    if @callers[node] != 0 { continue }
    if node < @part_count { @released_parts.push(node) } else { @mark_stale(node - @part_count) }
  }
}

pub type Roster {
  pub readonly health: Health,
  calls: List<Calls>,  // There's one for each group.
  demand: Demand,
  spare_list: List<Size> = [],  // This only saves an allocation at each review.
}

// Nothing is called on until the first review.
pub fn Roster.new(take health: Health) -> Roster {
  group_count = health.structure.groups.size
  var demand = Demand {
    part_count: health.structure.part_count,
    callers: List.filled(health.working.size, 0),
    is_stale: List.filled(group_count, false),
  }

  demand.call([health.working.size - 1])
  Roster { health, calls: List.filled(group_count, Calls {}), demand }
}

// Whether the part should be running, as of the latest review: it's sound, and a group calls on it.
pub fn Roster.is_wanted(self, part: Size) -> Bool {
  @health.working[part] and @demand.callers[part] > 0
}

// The parts that have been called on since `forget_called`. One may be there more than once.
pub fn Roster.called_parts(self) -> [Size] { @demand.called_parts }

pub fn Roster.forget_called(edit self) { @demand.called_parts.clear() }

// Returns each part that has been let go or made sound, in turn.
pub fn Roster.take_released(edit self) -> Size? { @demand.released_parts.pop() }

pub inline fn Roster.set(edit self, part: Size, is_sound: Bool) {
  @health.set(part, is_sound)
  if is_sound and @demand.callers[part] == 0 { @demand.released_parts.push(part) }
  for at in @health.touched { @demand.mark_stale(at) }
}

// Lists the first standbys that work, until they make up for the duty members that don't.
fn choose_standbys(group: Group, working: [Bool], working_members: Int, edit chosen: List<Size>) {
  standbys = group.standbys()
  working_on_duty = working_members - standbys.count(member => working[member])
  for member in standbys {
    if working_on_duty + chosen.size >= group.need { break }
    if working[member] { chosen.push(member) }
  }
}

fn Roster.review_group(edit self, at: Size) {
  group = @health.structure.groups[at]
  edit calls = @calls[at]
  is_in_use = @demand.callers[@demand.part_count + at] > 0
  if is_in_use != calls.is_in_use {
    if is_in_use { @demand.call(group.on_duty()) } else { @demand.release(group.on_duty()) }
    calls.is_in_use = is_in_use
  }

  if group.standby_count == 0 { return }

  @spare_list.clear()
  if is_in_use {
    choose_standbys(group, @health.working, @health.working_members[at], edit @spare_list)
  }

  // The new calls are made first, so a standby that's still wanted isn't let go in between.
  @demand.call(@spare_list)
  @demand.release(calls.standbys)
  swap(edit calls.standbys, edit @spare_list)
}

// Brings the calls up to date. A group comes after its members, so each is reviewed at most once.
pub fn Roster.review(edit self) {
  while @demand.take_stale() is some(at) { @review_group(at) }
  if @demand.called_parts.size > 1 { @demand.called_parts.sort() }
}
