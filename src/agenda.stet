// A time for each part, with the earliest found without looking at them all.
//
// The parts are in blocks, each of which remembers its earliest time. A change only makes the block
// forget it, so a train of many parts is as cheap to start and stop as it can be.

// This is the time of a part that has none.
pub const no_time = Int.max_value()

const forgotten = Int.min_value()
const block_size = 16

pub type Agenda {
  pub readonly times: List<Int>,
  block_times: List<Int>,
  earliest_time: Int = forgotten,
}
  claim @block_times.size == @times.size.ceil_div(block_size)
  claim every part, time in @times {
    @earliest_time <= time and @block_times[part / block_size] <= time
  }

  claim @earliest_time == forgotten or @earliest_time == no_time or @times.has(@earliest_time)
  claim every block, time in @block_times { time == forgotten or is_in_block(@times, block, time) }

spec fn is_in_block(times: [Int], block: Int, time: Int) -> Bool {
  time == no_time
    or any part in 0..times.size { part / block_size == block and times[part] == time }
}

pub fn Agenda.new(part_count: Size) -> Agenda {
  claim result.times.size == part_count and result.times.all(time => time == no_time)

  Agenda {
    times: List.filled(part_count, no_time),
    block_times: List.filled(part_count.ceil_div(block_size), forgotten),
  }
}

pub fn Agenda.set(edit self, part: Size, time: Int) {
  claim @times == (old @times).with_item_at(part, time)

  if @times[part] == time { return }

  @times[part] = time
  @block_times[part / block_size] = forgotten
  @earliest_time = forgotten
}

pub fn Agenda.earliest(edit self) -> Int {
  claim @times == old @times
  claim @times.all(time => result <= time) and (result == no_time or @times.has(result))

  if @earliest_time != forgotten { return @earliest_time }

  var earliest = no_time
  for block, edit block_time in @block_times {
    invariant every part, time in @times {
      @block_times[part / block_size] <= time and (part / block_size >= block or earliest <= time)
    }

    if block_time == forgotten {
      var first = no_time
      for part in block * block_size..min((block + 1) * block_size, @times.size) {
        invariant every other in block * block_size..part { first <= @times[other] }

        first = min(first, @times[part])
      }

      block_time = first
    }

    earliest = min(earliest, block_time)
  }

  @earliest_time = earliest
  earliest
}

// Returns the first part, from this one on, whose time has come.
pub inline fn Agenda.first_due(self, now: Int, from: Size) -> Size? {
  claim if result is some(part) { from <= part < @times.size and @times[part] <= now }
  claim every part in from..(result else @times.size) { @times[part] > now }

  if @earliest_time > now { return none }

  var part = from
  while part < @times.size {
    invariant part >= from
      and every earlier in from..min(part, @times.size) { @times[earlier] > now }

    end = min((part / block_size + 1) * block_size, @times.size)
    if @block_times[part / block_size] <= now
        and @times[part..end].find_where(time => time <= now) is some(at) {
      return part + at
    }

    part = end
  }

  none
}
