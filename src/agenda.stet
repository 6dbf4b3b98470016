// A time for each part, with the earliest found without looking at them all.
//
// The parts are in blocks, each of which remembers its earliest time. A change only makes the block
// forget it, so a train of many parts is as cheap to start and stop as it can be.

// This is the time of a part that has none.
pub const no_time = Int.max_value()

const forgotten = Int.min_value()
const block_size = 32

pub type Agenda {
  pub readonly times: List<Int>,
  block_times: List<Int>,
  earliest_time: Int = forgotten,
}
  claim @block_times.size == @times.size.ceil_div(block_size)
  claim every part, time in @times {
    @earliest_time <= time and @block_times[part / block_size] <= time
  }

pub fn Agenda.new(part_count: Size) -> Agenda {
  Agenda {
    times: List.filled(part_count, no_time),
    block_times: List.filled(part_count.ceil_div(block_size), forgotten),
  }
}

pub fn Agenda.set(edit self, part: Size, time: Int) {
  @times[part] = time
  @block_times[part / block_size] = forgotten
  @earliest_time = forgotten
}

pub simd fn Agenda.earliest(edit self) -> Int {
  if @earliest_time != forgotten { return @earliest_time }

  var earliest = no_time
  for block, edit block_time in @block_times {
    if block_time == forgotten {
      var first = no_time
      for time in @times[block * block_size..].first_items(block_size) { first = min(first, time) }
      block_time = first
    }

    earliest = min(earliest, block_time)
  }

  @earliest_time = earliest
  earliest
}

// Returns the first part, from this one on, whose time has come.
pub inline fn Agenda.first_due(self, now: Int, from: Size) -> Size? {
  if @earliest_time > now { return none }

  var part = from
  while part < @times.size {
    end = min((part / block_size + 1) * block_size, @times.size)
    if @block_times[part / block_size] <= now
        and @times[part..end].find_where(time => time <= now) is some(at) {
      return part + at
    }

    part = end
  }

  none
}
