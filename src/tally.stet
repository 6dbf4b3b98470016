// What happened in one run or more.
import ./outages { Outages }

pub data PartTally {
  failures: Int = 0,
  failed_starts: Int = 0,
  maintenance_started: Int = 0,
  maintenance_postponed: Int = 0,  // This counts the jobs that didn't start when they came due.
  time_with_crew: Int = 0,
  time_waiting: Int = 0,
}

pub data Tally {
  parts: List<PartTally>,
  outages: Outages = Outages(),
  outages_cut_short: Int = 0,  // These were still going on when their run ended.
}

pub fn Tally.new(part_count: Size) -> Tally {
  Tally { parts: List.filled(part_count, PartTally {}) }
}

fn PartTally.merge(edit self, other: PartTally) {
  @failures += other.failures
  @failed_starts += other.failed_starts
  @maintenance_started += other.maintenance_started
  @maintenance_postponed += other.maintenance_postponed
  @time_with_crew += other.time_with_crew
  @time_waiting += other.time_waiting
}

pub fn Tally.merge(edit self, other: Tally) {
  require other.parts.size == @parts.size

  for at, edit part in @parts { part.merge(other.parts[at]) }
  @outages.merge(other.outages)
  @outages_cut_short += other.outages_cut_short
}
