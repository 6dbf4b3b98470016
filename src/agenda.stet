// A time for each part, with the earliest always at hand.

// This is the time of a part that has none.
pub const no_time = Int.max_value()

// It's a knockout tournament. Place 1 has the winner, places 2n and 2n + 1 play for place n, and
// the second half of the places have the parts' own times.
pub type Agenda { times: List<Int>, first_part: Size }
  claim @first_part > 0 and @times.size == 2 * @first_part
  claim every at in 1..@first_part { @times[at] == min(@times[2 * at], @times[2 * at + 1]) }

pub fn Agenda.new(part_count: Size) -> Agenda {
  var first_part = 1
  while first_part < part_count { first_part *= 2 }
  Agenda { times: List.filled(2 * first_part, no_time), first_part }
}

pub fn Agenda.time_of(self, part: Size) -> Int { @times[@first_part + part] }
pub fn Agenda.earliest(self) -> Int { @times[1] }

pub fn Agenda.set(edit self, part: Size, time: Int) {
  var at = @first_part + part, winner = time
  while @times[at] != winner {
    @times[at] = winner
    if at == 1 { break }
    at /= 2
    winner = min(@times[2 * at], @times[2 * at + 1])
  }
}

// If the earliest time has come, returns the first part that has it.
pub fn Agenda.first_due(self, now: Int) -> Size? {
  earliest = @times[1]
  if earliest > now { return none }

  var at = 1
  while at < @first_part { at = 2 * at + Int(@times[2 * at] != earliest) }
  at - @first_part
}
