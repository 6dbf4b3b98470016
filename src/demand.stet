// How many groups call on each node, and which nodes have gained their first caller or lost their
// last. Such a part may have to start or stop, and such a group is stale until it's reviewed.

pub type Demand {
  pub readonly part_count: Size,
  pub readonly callers: List<Int>,
  pub readonly called_parts: List<Size> = [],  // One may be here more than once.
  pub readonly released_parts: List<Size> = [],
  pub readonly is_stale: List<Bool>,  // There's one for each group.

  // These only save searches for the stale groups.
  stale_from: Size = 0,
  stale_to: Size = 0,
}
  claim @callers.size == @part_count + @is_stale.size and @stale_to <= @is_stale.size
  claim @called_parts.all(part => part < @part_count)
  claim @released_parts.all(part => part < @part_count)
  claim every at, is_stale in @is_stale { @stale_from <= at < @stale_to or not is_stale }

pub fn Demand.new(part_count: Size, group_count: Size) -> Demand {
  Demand {
    part_count,
    callers: List.filled(part_count + group_count, 0),
    is_stale: List.filled(group_count, false),
  }
}

// Whether all that was noted then still is, and so is each node that has been called or let go
// since.
pub spec fn Demand.follows(self, earlier: Demand) -> Bool {
  @has_noted_parts(earlier) and every at, is_stale in @is_stale {
    is_stale
      or (not earlier.is_stale[at]
        and (@callers[@part_count + at] > 0) == (earlier.callers[@part_count + at] > 0))
  }
}

pub spec fn Demand.has_noted_parts(self, earlier: Demand) -> Bool {
  @part_count == earlier.part_count
    and @callers.size == earlier.callers.size
    and every part in 0..@part_count {
      if @callers[part] > 0 {
        @called_parts.has(part)
          or (earlier.callers[part] > 0 and not earlier.called_parts.has(part))
      } else {
        @released_parts.has(part)
          or (earlier.callers[part] <= 0 and not earlier.released_parts.has(part))
      }
    }
}

pub fn Demand.mark_stale(edit self, at: Size) {
  claim @is_stale == (old @is_stale).with_item_at(at, true)

  @is_stale[at] = true
  @stale_from = if @stale_from < @stale_to { min(@stale_from, at) } else { at }
  @stale_to = max(@stale_to, at + 1)
}

// Returns the outermost group that's stale, which then no longer is.
pub inline fn Demand.take_stale(edit self) -> Size? {
  claim if result is some(at) {
    at < @is_stale.size and @is_stale == (old @is_stale).with_item_at(at, false)
  } else {
    @is_stale == old @is_stale and not @is_stale.has(true)
  }

  if @stale_from >= @stale_to { return none }

  // It's usually the next one.
  var at = @stale_to - 1
  if not @is_stale[at] {
    found = @is_stale[@stale_from..at].find_last_where(is_stale => is_stale)
    at = @stale_from + (found else panic("the first is stale"))
  }

  @is_stale[at] = false
  @stale_to = if at == @stale_from { 0 } else { at }
  at
}

pub inline fn Demand.call(edit self, nodes: [Size]) {
  claim @follows(old self)
  claim every node, count in @callers {
    count == (old @callers)[node] + nodes.count(each => each == node)
  }

  for node in nodes {
    @callers[node] += 1
    if @callers[node] != 1 { continue }
    if node < @part_count { @called_parts.push(node) } else { @mark_stale(node - @part_count) }
  }
}

pub inline fn Demand.release(edit self, nodes: [Size]) {
  claim @follows(old self)
  claim every node, count in @callers {
    count == (old @callers)[node] - nodes.count(each => each == node)
  }

  for node in nodes {
    @callers[node] -= 1
    if @callers[node] != 0 { continue }
    if node < @part_count { @released_parts.push(node) } else { @mark_stale(node - @part_count) }
  }
}

// A part that comes back is running, whether or not it's called on.
pub fn Demand.note_return(edit self, part: Size) {
  require part < @part_count

  if @callers[part] <= 0 { @released_parts.push(part) }
}

pub fn Demand.sort_called(edit self) {
  claim every part in old @called_parts { @called_parts.has(part) }

  if @called_parts.size > 1 { @called_parts.sort() }
}

pub fn Demand.forget_called(edit self) { @called_parts.clear() }
pub fn Demand.take_released(edit self) -> Size? { @released_parts.pop() }
