// Each part's two clocks: its life, which runs down while it's running, and its maintenance's date.
part of simulation

type Unit {
  rng: Rng,  // Each part has its own, so it meets the same luck if the crews are changed.
  start_failure_chance: F64,
  is_never_maintained: Bool,
  life_left: Int = 1,            // This is as of when the part last started or stopped.
  maintenance_due: Int? = none,  // This is none while the part is out of service.
}

// Repairs and maintenance both leave a part as good as new.
fn Unit.renew(edit self, part: Part, now: Int) {
  @life_left = part.life.draw(edit @rng)
  @maintenance_due = part.maintenance.map(plan => now + plan.interval)
}

fn Unit.is_due(self, now: Int) -> Bool { @maintenance_due is some(due) and due <= now }

spec fn Run.life_left(self, part: Int) -> Int {
  if @plant.is_running[part] { @wear_outs.times[part] - @now } else { @units[part].life_left }
}

// Whether every part that's running has some life left.
spec fn Run.is_nothing_worn(self) -> Bool {
  every part, is_running in @plant.is_running {
    if is_running { @life_left(part) > 0 }
  }
}

// Whether all the maintenance that has come due has left its agenda.
spec fn Run.is_nothing_newly_due(self) -> Bool { @due_dates.times.all(time => time > @now) }

spec fn Run.is_no_job_done(self) -> Bool { @plant.jobs.all(job => job.work_left > 0) }

// Whether the maintenance of each part that's still in service is due when it was.
spec fn Run.has_same_due_dates(self, earlier: Run) -> Bool {
  @units.size == earlier.units.size and every part, is_sound in @plant.is_sound {
    if is_sound {
      @units[part].maintenance_due == earlier.units[part].maintenance_due
    }
  }
}

// Whether each job that has been added since then is a repair, and no other part's date has moved.
spec fn Run.has_only_broken_down(self, earlier: Run) -> Bool {
  @has_same_due_dates(earlier) and every at, job in @plant.jobs {
    at < earlier.plant.jobs.size or job.reason is not :maintenance
  }
}

// A part that's going out of service can't wear out or come due until it's back.
inline fn Run.clear_clocks(edit self, part: Size) {
  @units[part].maintenance_due = none
  @wear_outs.set(part, no_time)
  @due_dates.set(part, no_time)
}

fn Run.break_down(edit self, part: Size, reason: Reason) {
  proved require reason is not :maintenance
  claim @plant.is_sound == (old @plant.is_sound).with_item_at(part, false)
  claim @plant.is_running == (old @plant.is_running).with_item_at(part, false)
  claim @wear_outs.times == (old @wear_outs.times).with_item_at(part, no_time)

  @clear_clocks(part)
  @plant.break_down(part, reason, @model.parts[part].repair.draw(edit @units[part].rng))
}

// If a job is done, puts its part back in service, as good as new.
fn Run.finish_job(edit self) -> Bool {
  done = @plant.finish_job() else return false
  edit unit = @units[done.part]
  unit.renew(@model.parts[done.part], @now)
  @wear_outs.set(done.part, @now + unit.life_left)
  @due_dates.set(done.part, unit.maintenance_due else no_time)
  true
}

fn Run.finish_jobs(edit self) {
  claim @is_no_job_done()
  claim @plant.structure == old @plant.structure and @plant.runs_all(old @plant.is_running)
  claim if (old self).is_nothing_worn() { @is_nothing_worn() }
  claim every job in old @plant.jobs {
    @plant.jobs.has(job)
      or (job.work_left == 0 and @plant.is_running[job.part] and @life_left(job.part) > 0)
  }

  claim every part, was_sound in old @plant.is_sound {
    if was_sound {
      @plant.is_sound[part]
        and identical(@units[part], (old @units)[part])
        and @life_left(part) == (old self).life_left(part)
    }
  }

  while @finish_job() {}
}

fn Run.fail_worn_parts(edit self) {
  // The parts that fail are just those that are running and have no life left.
  claim every part, is_sound in @plant.is_sound {
    is_worn = (old @plant.is_running)[part] and (old self).life_left(part) == 0
    is_sound == ((old @plant.is_sound)[part] and not is_worn)
      and @plant.is_running[part] == ((old @plant.is_running)[part] and not is_worn)
  }

  claim @plant.structure == old @plant.structure and (old @plant.jobs).is_prefix_of(@plant.jobs)
  claim @is_nothing_worn() and @has_only_broken_down(old self)
  claim if (old self).is_no_job_done() { @is_no_job_done() }

  var from: Size = 0
  while @wear_outs.first_due(@now, from) is some(part) {
    invariant every other, is_sound in @plant.is_sound {
      has_failed =
        other < from and (old @plant.is_running)[other] and (old self).life_left(other) == 0
      is_sound == ((old @plant.is_sound)[other] and not has_failed)
        and @plant.is_running[other] == ((old @plant.is_running)[other] and not has_failed)
        and (has_failed or @wear_outs.times[other] == (old @wear_outs.times)[other])
    }

    from = part + 1
    @break_down(part, :failed)
    @tally.parts[part].failures += 1
  }
}

// Whether no job is done, and no part wears out, in less than this time.
spec fn Run.can_wait(self, time: Int) -> Bool {
  @plant.jobs.all(job => time <= job.work_left or not job.has_crew)
    and every part, is_running in @plant.is_running {
      if is_running { time <= @life_left(part) }
    }
}

fn Run.time_to_next_event(edit self, horizon: Span) -> Int {
  // Time moves on, but not past the end of the run, of a job or of a life, or maintenance coming
  // due.
  claim if @now < horizon and @is_nothing_worn() and @is_no_job_done() and @is_nothing_newly_due() {
    result > 0
  }

  claim @wear_outs.times == old @wear_outs.times and @due_dates.times == old @due_dates.times
  claim @now + result <= horizon and @can_wait(result)
  claim every unit in @units {
    if unit.maintenance_due is some(due) and due > @now { @now + result <= due }
  }

  var wait = horizon - @now
  for job in @plant.front() {
    if job.has_crew { wait = min(wait, job.work_left) }
  }

  min(wait, min(@wear_outs.earliest(), @due_dates.earliest()) - @now)
}
