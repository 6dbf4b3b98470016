// What happened in one run or more.
import ./model { Model }
import ./outages { Outages, can_be_blamed }
import ./plant { Plant }

pub data PartTally {
  failures: Int = 0,
  failed_starts: Int = 0,
  maintenance_started: Int = 0,
  maintenance_postponed: Int = 0,  // This counts the jobs that didn't start when they came due.
  interruptions: Int = 0,
  time_with_crew: Int = 0,
  time_waiting: Int = 0,  // This is for repairs, and leaves out pauses in maintenance.
}

pub fn PartTally.repairs(self) -> Int { @failures + @failed_starts }

pub data Tally {
  parts: List<PartTally>,
  outages: Outages,
  outages_cut_short: Int = 0,  // These were still going on when their run ended.
}

pub fn Tally.new(part_count: Size, limit: Size) -> Tally {
  Tally { parts: List.filled(part_count, PartTally {}), outages: Outages(limit) }
}

// The time that the crews spent working, which gives the report its crew load.
pub spec fn Tally.crew_time(self) -> Int { @parts.sum(part => part.time_with_crew) }

// Whether the model could have come to this tally in this much time.
pub spec fn Tally.is_possible(self, model: Model, time: Int) -> Bool {
  @parts.size == model.parts.size
    and 0 <= @outages.downtime <= time
    and 0 <= @crew_time() <= model.crews * time
    and every cause, _ in @outages.costs { can_be_blamed(model.structure, cause) }
}

// Counts a stretch of time for each part that's out, as time with a crew or as time waiting.
pub fn Tally.add_job_time(edit self, plant: Plant, elapsed: Int) {
  proved require @parts.size == plant.is_sound.size and plant.is_fully_staffed()
  claim @parts.size == (old @parts).size
  claim every job in plant.jobs {
    before = (old @parts)[job.part]
    with_crew = if job.has_crew { elapsed } else { 0 }
    waiting = if job.reason is :maintenance { 0 } else { elapsed - with_crew }
    @parts[job.part].time_with_crew == before.time_with_crew + with_crew
      and @parts[job.part].time_waiting == before.time_waiting + waiting
  }

  claim every part, is_sound in plant.is_sound {
    if is_sound { @parts[part] == (old @parts)[part] }
  }

  claim @crew_time() == (old self).crew_time() + min(plant.crews, plant.jobs.size) * elapsed

  for done, job in plant.jobs {
    invariant @crew_time()
      == (old self).crew_time() + plant.jobs[..done].count(each => each.has_crew) * elapsed
    invariant every at, each in plant.jobs {
      before = (old @parts)[each.part]
      with_crew = if at < done and each.has_crew { elapsed } else { 0 }
      waiting = if at < done and each.reason is not :maintenance { elapsed - with_crew } else { 0 }
      @parts[each.part].time_with_crew == before.time_with_crew + with_crew
        and @parts[each.part].time_waiting == before.time_waiting + waiting
    }

    if job.has_crew {
      @parts[job.part].time_with_crew += elapsed
    } else if job.reason is not :maintenance {
      @parts[job.part].time_waiting += elapsed
    }
  }
}

fn PartTally.merge(edit self, other: PartTally) {
  @failures += other.failures
  @failed_starts += other.failed_starts
  @maintenance_started += other.maintenance_started
  @maintenance_postponed += other.maintenance_postponed
  @interruptions += other.interruptions
  @time_with_crew += other.time_with_crew
  @time_waiting += other.time_waiting
}

pub fn Tally.merge(edit self, other: Tally) {
  require other.parts.size == @parts.size
  claim @parts.size == other.parts.size
    and @crew_time() == (old self).crew_time() + other.crew_time()
  claim if succeeds {
    @outages.downtime == old @outages.downtime + other.outages.downtime
  }

  claim old @outages.downtime <= @outages.downtime <= old @outages.downtime + other.outages.downtime
  claim every cause, _ in @outages.costs {
    (old @outages.costs).has(cause) or other.outages.costs.has(cause)
  }

  for at, edit part in @parts { part.merge(other.parts[at]) }
  @outages.merge(other.outages)
  @outages_cut_short += other.outages_cut_short
}
