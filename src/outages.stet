// The ledger of outages, and of what each set of parts has cost.
import ./lengths { Lengths }
import ./plant { Reason }
import ./structure { Structure }

pub data Culprit { part: Size, reason: Reason }

// A set of parts that are out, in the model's order.
pub type Cause = List<Culprit>

// Says for each part whether it's sound, when just these are out.
pub spec fn sound_without(structure: Structure, cause: Cause) -> [Bool] {
  range_list(0, structure.part_count).map(part => not cause.any(culprit => culprit.part == part))
}

// Whether these parts are enough to stop the system, and it would work with any one of them back.
spec fn is_minimal_cut(structure: Structure, cause: Cause) -> Bool {
  not structure.works(sound_without(structure, cause)) and every culprit in cause {
    culprit.part < structure.part_count
      and structure.works(sound_without(structure, cause).with_item_at(culprit.part, true))
  }
}

// Whether an outage may be blamed on this set. Maintenance alone never causes one.
pub spec fn can_be_blamed(structure: Structure, cause: Cause) -> Bool {
  is_minimal_cut(structure, cause) and cause.any(culprit => culprit.reason is not :maintenance)
}

pub data Cost {
  outages_begun: Int = 0,
  downtime: Int = 0,
  crew_wait: Int = 0,  // This is the downtime during which one of the parts had no crew.
}

// Every blamed set is kept, so a study is refused if they name more parts than this between them.
pub const max_named_parts = 20_000_000

pub data TooManySets {}

pub type Outages {
  pub readonly limit: Size,  // This is how many parts its sets may name between them.
  pub readonly count: Int = 0,
  pub readonly downtime: Int = 0,
  pub readonly costs: Map<Cause, Cost> = Map(),
  pub readonly is_ongoing: Bool = false,
  pub readonly lengths: Lengths = Lengths(),  // These are of the outages that are over.
  ongoing_length: Int = 0,
  named_parts: Int = 0,  // This counts a part once for each set that it's in.
}
  // Each outage, and each moment of downtime, is charged to exactly one cause.
  claim @count == @costs.values().sum(cost => cost.outages_begun)
  claim @downtime == @costs.values().sum(cost => cost.downtime)

  // The report's shares are between 0% and 100%, and none divides by zero.
  claim every _, cost in @costs { cost.is_possible() }

  // No ledger outgrows the limit, whether it's for a run, some of the runs or a whole study.
  claim @costs.keys().sum(cause => cause.size) <= @limit
  claim @named_parts == @costs.keys().sum(cause => cause.size)

pub spec fn Cost.is_possible(self) -> Bool { 0 <= @crew_wait <= @downtime and @downtime > 0 }

pub fn Outages.new(limit: Size) -> Outages { Outages { limit } }

fn Outages.charge(edit self, cause: Cause, cost: Cost) {
  proved require cost.is_possible()

  // Only a new set that would pass the limit is refused.
  claim fails
    == (not (old @costs).has(cause)
      and (old @costs).keys().sum(each => each.size) + cause.size > @limit)

  if cause.size > @limit - @named_parts and not @costs.has(cause) { fail TooManySets {} }

  set_count = @costs.size
  @count += cost.outages_begun
  @downtime += cost.downtime
  edit total = @costs.get_or_insert(cause, Cost {})
  total.outages_begun += cost.outages_begun
  total.downtime += cost.downtime
  total.crew_wait += cost.crew_wait
  if @costs.size > set_count { @named_parts += cause.size }
}

pub spec fn Outages.downtime_of(self, cause: Cause) -> Int { @costs.get(cause)?.downtime else 0 }
pub spec fn Outages.crew_wait_of(self, cause: Cause) -> Int { @costs.get(cause)?.crew_wait else 0 }

// Records a stretch of time for which the system was down.
pub fn Outages.record_down(edit self, elapsed: Int, cause: Cause, is_waiting_for_crew: Bool) {
  proved require elapsed > 0

  // Until the system is up again it's the same outage, whatever the cause is by now.
  claim if succeeds {
    @is_ongoing and @count == old @count + if old @is_ongoing { 0 } else { 1 }
  }

  claim if succeeds { @downtime == old @downtime + elapsed }
  claim if succeeds {
    @downtime_of(cause) == (old self).downtime_of(cause) + elapsed
  }

  claim if succeeds {
    @crew_wait_of(cause)
      == (old self).crew_wait_of(cause) + if is_waiting_for_crew { elapsed } else { 0 }
  }

  claim every other: Cause {
    other == cause or @costs.get(other) == (old @costs).get(other)
  }

  @charge(cause, Cost {
    outages_begun: if @is_ongoing { 0 } else { 1 },
    downtime: elapsed,
    crew_wait: if is_waiting_for_crew { elapsed } else { 0 },
  })

  @is_ongoing = true
  @ongoing_length += elapsed
}

// Ends the outage, if there is one.
pub fn Outages.close(edit self) {
  claim not @is_ongoing and @count == old @count and @downtime == old @downtime
  claim identical(@costs, old @costs)

  if @is_ongoing { @lengths.add(@ongoing_length) }
  @is_ongoing = false
  @ongoing_length = 0
}

// Adds the outages of other runs.
pub fn Outages.merge(edit self, other: Outages) {
  claim if succeeds {
    @count == old @count + other.count and @downtime == old @downtime + other.downtime
  }

  claim old @downtime <= @downtime <= old @downtime + other.downtime
  claim every cause, _ in @costs { (old @costs).has(cause) or other.costs.has(cause) }

  @lengths.merge(other.lengths)
  causes = other.costs.keys()
  costs = other.costs.values()
  for at, cost in costs {
    invariant @count == old @count + costs[..at].sum(each => each.outages_begun)
    invariant @downtime == old @downtime + costs[..at].sum(each => each.downtime)

    @charge(causes[at], cost)
  }
}
