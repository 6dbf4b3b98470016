// Simulates histories of a system, each from new, by jumping from each event to the next.
import random { Rng }
import ./agenda { Agenda, no_time }
import ./model { Model, Part }
import ./outages { Cause, Culprit, can_be_blamed, sound_without }
import ./plant { Job, Plant, Reason }
import ./spans { Span, max_span }
import ./tally { Tally }

type Unit {
  rng: Rng,  // Each part has its own, so it meets the same luck if the crews are changed.
  start_failure_chance: F64,
  is_never_maintained: Bool,
  life_left: Int = 1,            // This is as of when the part last started or stopped.
  maintenance_due: Int? = none,  // This is none while the part is out of service.
}

// Repairs and maintenance both leave a part as good as new.
fn Unit.renew(edit self, part: Part, now: Int) {
  @life_left = part.life.draw(edit @rng)
  @maintenance_due = part.maintenance.map(plan => now + plan.interval)
}

// It's set up once for many runs, as that can cost more than a short run does.
pub type Run {
  pub readonly model: read Model,
  pub readonly tally: Tally,  // This is for the latest run alone.
  plant: Plant,
  units: List<Unit>,
  wear_outs: Agenda,  // This has the time at which each running part will fail.
  due_dates: Agenda,  // This has the maintenance that isn't due yet.
  overdue: List<Size> = [],  // The longest overdue is first. One that can never start is left out.
  has_grace: Bool,  // This only saves looking for late maintenance in a model that can't have any.
  now: Int where 0 <= it <= max_span = 0,
  cause: Cause? = none,  // This is what the latest outage is blamed on, while it lasts.
}
  claim @plant.structure == @model.structure and @plant.crews == @model.crews
  claim @plant.priorities == @model.parts.map(part => part.priority)
  claim @plant.can_interrupt == @model.interrupts_for_outages
  claim @has_grace == @model.parts.any(part => part.maintenance?.grace is not none)
  claim @units.size == @model.parts.size and @tally.parts.size == @model.parts.size
  claim if @cause is some(blamed) { can_be_blamed(@plant.structure, blamed) }
  claim every part, unit in @units {
    if unit.is_never_maintained { not @model.structure.works(@model.all_but(part)) }
  }

  // The agendas agree with the parts, and maintenance only leaves its agenda when it's due.
  claim @wear_outs.times.size == @units.size and @due_dates.times.size == @units.size
  claim every part, time in @wear_outs.times { @plant.is_running[part] or time == no_time }
  claim every part in @overdue { part < @units.size }
  claim every part, unit in @units {
    @due_dates.times[part] == (unit.maintenance_due else no_time)
      or (@due_dates.times[part] == no_time
        and unit.is_due(@now)
        and (unit.is_never_maintained or @overdue.has(part)))
  }

  // Time never passes the end of a life or of a job, and a part that's worn out is never left idle.
  claim every job in @plant.jobs { job.work_left >= 0 }
  claim every part, is_sound in @plant.is_sound {
    if is_sound {
      @life_left(part) >= if @plant.is_running[part] { 0 } else { 1 }
    }
  }

spec fn Run.life_left(self, part: Int) -> Int {
  if @plant.is_running[part] { @wear_outs.times[part] - @now } else { @units[part].life_left }
}

// `limit` is for each run's ledger of outages. The parts' lives aren't drawn until it's restarted.
pub fn Run.new(model: Model, limit: Size) -> Run {
  units = List.filled_by(model.parts.size, part => Unit {
    rng: random.new(0),
    start_failure_chance: model.parts[part].start_failure_chance,
    is_never_maintained: model.is_never_maintained(part),
  })

  prove every part, unit in units {
    if unit.is_never_maintained { not model.structure.works(model.all_but(part)) }
  }

  priorities = model.parts.map(part => part.priority)
  plant = Plant(model.structure, model.crews, priorities, model.interrupts_for_outages)
  has_grace = model.parts.any(part => part.maintenance?.grace is not none)
  Run {
    model,
    plant,
    units,
    wear_outs: Agenda(units.size),
    due_dates: Agenda(units.size),
    tally: Tally(units.size, limit),
    has_grace,
  }
}

// Goes back to the start of a run, with new parts and new luck.
fn Run.restart(edit self, edit seeds: Rng) {
  claim @now == 0 and @cause is none
  claim @tally.is_possible(@model, 0)
    and @tally.outages.count == 0
    and not @tally.outages.is_ongoing

  @now = 0
  @cause = none
  @overdue.clear()
  @tally = Tally(@units.size, @tally.outages.limit)
  @plant.mend_all()
  for part, edit unit in @units {
    invariant @wear_outs.times.size == @units.size and @due_dates.times.size == @units.size
    invariant every other in 0..part {
      @units[other].life_left >= 1
        and @due_dates.times[other] == (@units[other].maintenance_due else no_time)
        and @wear_outs.times[other]
          == if @plant.is_running[other] { @units[other].life_left } else { no_time }
    }

    unit.rng = random.new(seeds.next())
    unit.renew(@model.parts[part], 0)
    @wear_outs.set(part, if @plant.is_running[part] { unit.life_left } else { no_time })
    @due_dates.set(part, unit.maintenance_due else no_time)
  }
}

fn Run.break_down(edit self, part: Size, reason: Reason) {
  proved require reason is not :maintenance
  claim @plant.is_sound == (old @plant.is_sound).with_item_at(part, false)
  claim @plant.is_running == (old @plant.is_running).with_item_at(part, false)
  claim @wear_outs.times == (old @wear_outs.times).with_item_at(part, no_time)

  edit unit = @units[part]
  unit.maintenance_due = none
  @wear_outs.set(part, no_time)
  @due_dates.set(part, no_time)
  @plant.break_down(part, reason, @model.parts[part].repair.draw(edit unit.rng))
}

// Whether every part that's running has some life left.
spec fn Run.is_nothing_worn(self) -> Bool {
  every part, is_running in @plant.is_running {
    if is_running { @life_left(part) > 0 }
  }
}

// Whether all the maintenance that has come due has left its agenda.
spec fn Run.is_nothing_newly_due(self) -> Bool { @due_dates.times.all(time => time > @now) }

spec fn Run.is_no_job_done(self) -> Bool { @plant.jobs.all(job => job.work_left > 0) }

// Whether each job that has been added since then is a repair, and the maintenance of the parts
// that are still in service is due when it was.
spec fn Run.has_only_broken_down(self, earlier: Run) -> Bool {
  (every at, job in @plant.jobs {
    at < earlier.plant.jobs.size or job.reason is not :maintenance
  })
    and every part, is_sound in @plant.is_sound {
      if is_sound {
        @units[part].maintenance_due == earlier.units.get(part)?.maintenance_due
      }
    }
}

// If a job is done, puts its part back in service, as good as new.
fn Run.finish_job(edit self) -> Bool {
  done = @plant.finish_job() else return false
  edit unit = @units[done.part]
  unit.renew(@model.parts[done.part], @now)
  @wear_outs.set(done.part, @now + unit.life_left)
  @due_dates.set(done.part, unit.maintenance_due else no_time)
  true
}

fn Run.finish_jobs(edit self) {
  claim @is_no_job_done()
  claim @plant.structure == old @plant.structure and @plant.runs_all(old @plant.is_running)
  claim if (old self).is_nothing_worn() { @is_nothing_worn() }
  claim every job in old @plant.jobs {
    @plant.jobs.has(job)
      or (job.work_left == 0 and @plant.is_running[job.part] and @life_left(job.part) > 0)
  }

  claim every part, was_sound in old @plant.is_sound {
    if was_sound {
      @plant.is_sound[part]
        and identical(@units[part], (old @units)[part])
        and @life_left(part) == (old self).life_left(part)
    }
  }

  while @finish_job() {}
}

fn Run.fail_worn_parts(edit self) {
  // The parts that fail are just those that are running and have no life left.
  claim every part, is_sound in @plant.is_sound {
    is_worn = (old @plant.is_running)[part] and (old self).life_left(part) == 0
    is_sound == ((old @plant.is_sound)[part] and not is_worn)
      and @plant.is_running[part] == ((old @plant.is_running)[part] and not is_worn)
  }

  claim @plant.structure == old @plant.structure and (old @plant.jobs).is_prefix_of(@plant.jobs)
  claim @is_nothing_worn() and @has_only_broken_down(old self)
  claim if (old self).is_no_job_done() { @is_no_job_done() }

  var from: Size = 0
  while @wear_outs.first_due(@now, from) is some(part) {
    invariant every other, is_sound in @plant.is_sound {
      has_failed =
        other < from and (old @plant.is_running)[other] and (old self).life_left(other) == 0
      is_sound == ((old @plant.is_sound)[other] and not has_failed)
        and @plant.is_running[other] == ((old @plant.is_running)[other] and not has_failed)
        and (has_failed or @wear_outs.times[other] == (old @wear_outs.times)[other])
    }

    from = part + 1
    @break_down(part, :failed)
    @tally.parts[part].failures += 1
  }
}

// Tries to start each part that's wanted and idle, in the model's order, and returns whether
// they're all running.
fn Run.start_wanted(edit self, except: Size? = none) -> Bool {
  claim @plant.structure == old @plant.structure and @plant.crews == old @plant.crews
  claim @plant.runs_all(old @plant.is_running) and (old @plant.jobs).is_prefix_of(@plant.jobs)
  claim result == (@plant.jobs == old @plant.jobs)
  claim @has_only_broken_down(old self)

  // A part starts with the life that it had left.
  claim every part, is_sound in @plant.is_sound {
    not is_sound or @life_left(part) == (old self).life_left(part)
  }

  claim if result {
    @plant.is_sound == old @plant.is_sound
      and @plant.roster.wanted() == (old @plant.roster).wanted()
      and every part, is_wanted in @plant.roster.wanted() {
        @plant.is_running[part] or not is_wanted or except == part
      }
  }

  claim if (old self).is_nothing_worn() { @is_nothing_worn() }
  claim if (old self).is_no_job_done() { @is_no_job_done() }
  claim if (old self).is_nothing_newly_due() { @is_nothing_newly_due() }

  var have_all_started = true
  for at in 0..@plant.roster.demand.called_parts.size {
    invariant @plant.roster.demand.called_parts == old @plant.roster.demand.called_parts
    invariant @plant.roster.demand.callers == old @plant.roster.demand.callers
    invariant every other, time in @wear_outs.times { @plant.is_running[other] or time == no_time }
    invariant every other in @plant.roster.demand.called_parts[..at] {
      @plant.is_running[other]
        or not @plant.is_sound[other]
        or @plant.roster.demand.callers[other] <= 0
        or except == other
    }

    part = @plant.roster.demand.called_parts[at]
    if @plant.is_running[part] or not @plant.roster.is_wanted(part) or part == except { continue }

    if @units[part].rng.chance(@units[part].start_failure_chance) {
      @break_down(part, :failed_to_start)
      @tally.parts[part].failed_starts += 1
      have_all_started = false
    } else {
      @plant.start(part)
      @wear_outs.set(part, @now + @units[part].life_left)
    }
  }

  have_all_started
}

// Starts the standbys that are needed, going on to the next whenever one fails to start.
fn Run.call_standbys(edit self) {
  // If the system counts as up, enough parts are really running.
  claim if @plant.structure.works(@plant.is_sound) { @plant.structure.works(@plant.is_running) }
  claim @plant.is_served()
  claim @plant.structure == old @plant.structure and @plant.runs_all(old @plant.is_running)
  claim (old @plant.jobs).is_prefix_of(@plant.jobs) and @has_only_broken_down(old self)
  claim if (old self).is_nothing_worn() { @is_nothing_worn() }
  claim if (old self).is_no_job_done() { @is_no_job_done() }
  claim if (old self).is_nothing_newly_due() { @is_nothing_newly_due() }

  loop {
    @plant.review()
    if @start_wanted() {
      proof @plant.structure.works_with_more(@plant.roster.wanted(), @plant.is_running)
      return
    }
  }
}

// Whether the part's maintenance came due at least as long ago as its grace.
spec fn Run.is_past_grace(self, part: Int) -> Bool {
  @model.parts.get(part)?.maintenance is some(plan)
    and plan.grace is some(grace)
    and @units.get(part)?.maintenance_due is some(due)
    and due + grace <= @now
}

// Whether all the maintenance that has begun since then was either past its grace, or left a crew
// for each of the jobs that are before it in the list.
spec fn Run.has_given_way(self, earlier: Run) -> Bool {
  every at, job in @plant.jobs {
    if job.reason is :maintenance and earlier.plant.is_sound.get(job.part) == true {
      at < @plant.crews or earlier.is_past_grace(job.part)
    }
  }
}

fn Run.start_maintenance(edit self, part: Size, is_late: Bool) {
  proved require @plant.has_free_crew(is_late)
  proved require part < @units.size
    and @plant.structure.works(@plant.is_running.with_item_at(part, false))
  claim @plant.structure == old @plant.structure
  claim @plant.structure.works(@plant.is_running) and @plant.structure.works(@plant.is_sound)
  claim (old @plant.jobs).is_prefix_of(@plant.jobs)
    and @plant.jobs.size == (old @plant.jobs).size + 1
  claim @plant.jobs.last() is some(job)
    and job.part == part
    and job.reason is :maintenance
    and job.work_left > 0
  claim is_late or @plant.jobs.size <= @plant.crews
  claim every other, is_sound in @plant.is_sound {
    if is_sound {
      (old @plant.is_sound)[other]
        and @units[other].maintenance_due == (old @units)[other].maintenance_due
    }
  }

  claim if (old self).is_nothing_worn() { @is_nothing_worn() }
  claim if (old self).is_nothing_newly_due() { @is_nothing_newly_due() }

  plan = @model.parts[part].maintenance else panic("only a part with a plan comes due")
  edit unit = @units[part]
  unit.maintenance_due = none
  @wear_outs.set(part, no_time)
  @due_dates.set(part, no_time)
  @plant.start_maintenance(part, plan.duration.draw(edit unit.rng), is_late)
  @tally.parts[part].maintenance_started += 1
}

// Starts a part's maintenance if it can. Its standbys are started first, and if one fails, the part
// stays in service while that's seen to.
fn Run.try_maintenance(edit self, part: Size, is_late: Bool) {
  proved require part < @units.size

  // Not even a standby that fails to start lets maintenance take the system down.
  claim if (old @plant).structure.works((old @plant).is_running) {
    @plant.structure.works(@plant.is_sound) and @plant.structure.works(@plant.is_running)
  }

  // Nothing is touched while the system is down.
  claim if not (old @plant).structure.works((old @plant).is_sound) {
    @plant.is_untouched(old @plant)
  }

  // It's only postponed if it has no crew, or the system can't do without the part.
  claim @plant.has_job(part, :maintenance)
    or not @plant.has_free_crew(is_late)
    or not @plant.structure.works(@plant.is_sound.with_item_at(part, false))

  // Unless it's late, it leaves a crew for every other job.
  claim every at, job in @plant.jobs {
    if at >= (old @plant.jobs).size and job.reason is :maintenance {
      job.part == part and (is_late or @plant.jobs.size <= @plant.crews)
    }
  }

  claim every other, is_sound in @plant.is_sound {
    if is_sound {
      @units[other].maintenance_due == (old @units)[other].maintenance_due
    }
  }

  claim @plant.structure == old @plant.structure and @plant.jobs.size >= (old @plant.jobs).size
  claim (old @plant.jobs).is_prefix_of(@plant.jobs)
  claim if @plant.jobs.size == (old @plant.jobs).size { @plant.is_untouched(old @plant) }
  claim if (old self).is_nothing_worn() { @is_nothing_worn() }
  claim if (old self).is_no_job_done() { @is_no_job_done() }
  claim if (old self).is_nothing_newly_due() { @is_nothing_newly_due() }

  while @plant.has_free_crew(is_late) and @plant.find_cover(part) {
    invariant @has_only_broken_down(old self)
    invariant if (old @plant).structure.works((old @plant).is_running) {
      @plant.structure.works(@plant.is_running)
    }

    spec before = @plant.is_running
    have_all_started = @start_wanted(except: part)
    proof @plant.structure.works_with_more(before, @plant.is_running)
    if have_all_started {
      // The cover is enough without the part, and all of it is now running.
      proof @plant.structure.works_with_more(
        @plant.roster.wanted().with_item_at(part, false),
        @plant.is_running.with_item_at(part, false),
      )
      @start_maintenance(part, is_late)
      return
    }
  }
}

fn Unit.is_due(self, now: Int) -> Bool { @maintenance_due is some(due) and due <= now }

// Whether the part's maintenance has come due, and its grace has run out since. That instant needs
// no event of its own: a crew that's idle then is one that no job wants.
fn Run.is_late(self, part: Size) -> Bool {
  claim result == @is_past_grace(part)

  // The end of the grace may be too far off to fit in an Int.
  @has_grace
    and @model.parts[part].maintenance?.grace is some(grace)
    and @units[part].maintenance_due is some(due)
    and @now - due >= grace
}

spec fn Run.is_overdue_exact(self) -> Bool { @overdue.all(part => @units[part].is_due(@now)) }

// Brings the list of overdue parts up to date, and returns those that have just come due.
fn Run.note_due_parts(edit self) -> List<Size> {
  claim @is_overdue_exact() and @is_nothing_newly_due() and result.all(part => part < @units.size)

  @overdue.retain(part => @units[part].is_due(@now))
  var parts = List<Size>(), from: Size = 0
  while @due_dates.first_due(@now, from) is some(part) {
    invariant every other, time in @due_dates.times { other >= from or time > @now }

    from = part + 1
    parts.push(part)
    @due_dates.set(part, no_time)
    if not @units[part].is_never_maintained { @overdue.push(part) }
  }

  parts
}

// The parts whose maintenance is worth trying now: the late ones and then the rest, each with the
// longest overdue first.
fn Run.parts_due(self) -> List<Size> {
  proved require @is_overdue_exact() and @is_nothing_newly_due()
  claim every part in result {
    part < @units.size and @units[part].maintenance_due is some(due) and due <= @now
  }

  claim every part, unit in @units {
    if unit.maintenance_due is some(due)
        and due <= @now
        and @plant.can_maintain(part, @is_past_grace(part)) {
      result.has(part)
    }
  }

  claim every at, part in result {
    if @is_past_grace(part) {
      every earlier in 0..at { @is_past_grace(result[earlier]) }
    }
  }

  prove every part, unit in @units {
    if unit.is_never_maintained { not @plant.can_maintain(part, @is_past_grace(part)) }
  } by {
    @model.structure.works_with_more(
      @plant.is_sound.with_item_at(part, false),
      @model.all_but(part),
    )
  }

  var parts = copy @overdue
  if @has_grace { parts.sort_by(part => not @is_late(part)) }
  parts
}

// Starts all the maintenance that's due and can start.
fn Run.maintain_due_parts(edit self) {
  proved require @plant.is_served() and @is_overdue_exact() and @is_nothing_newly_due()

  // However many parts are due, and whichever standbys fail to start, an up system stays up.
  claim if (old @plant).structure.works((old @plant).is_sound) {
    @plant.structure.works(@plant.is_sound)
  } else {
    @plant.is_untouched(old @plant)
  }

  // No part is passed over: each that was due, and is still in service, lacks a crew or a backup.
  claim every part, unit in old @units {
    if unit.maintenance_due is some(time) and time <= @now {
      not @plant.can_maintain(part, (old self).is_past_grace(part))
    }
  }

  // Until its grace runs out, maintenance never starts with a crew that a waiting job wants.
  claim @has_given_way(old self)
  claim every part, is_sound in @plant.is_sound {
    if is_sound {
      @units[part].maintenance_due == (old @units)[part].maintenance_due
    }
  }

  claim @plant.structure == old @plant.structure and @plant.is_served()
  claim (old @plant.jobs).is_prefix_of(@plant.jobs)
  claim if (old self).is_nothing_worn() { @is_nothing_worn() }
  claim if (old self).is_no_job_done() { @is_no_job_done() }
  claim if (old self).is_nothing_newly_due() { @is_nothing_newly_due() }

  prove every part in 0..@units.size {
    if @plant.can_maintain(part, is_late: true) or @plant.can_maintain(part, is_late: false) {
      @plant.structure.works(@plant.is_sound) and not @units[part].is_never_maintained
    }
  } by {
    @model.structure.works_with_more(
      @plant.is_sound.with_item_at(part, false),
      @model.all_but(part),
    )
  }

  if @overdue.is_empty() or not @plant.is_up() or not @plant.has_free_crew(@has_grace) { return }

  var is_needed = List<Bool>(), wasted_steps = 0, jobs_at_last_search = -1
  due = @parts_due()
  for at, part in due {
    invariant every tried in due[..at] {
      not @plant.can_maintain(tried, (old self).is_past_grace(tried))
    }

    invariant every other, needed in is_needed {
      if needed {
        not @plant.can_maintain(other, (old self).is_past_grace(other))
      }
    }

    invariant @has_given_way(old self) and every other, is_sound in @plant.is_sound {
      if is_sound {
        @units[other].maintenance_due == (old @units)[other].maintenance_due
      }
    }

    // A part that was due may just have failed to start for an earlier one.
    if not @plant.is_sound[part] or is_needed.get(part) == true { continue }

    // The late parts come first, so if there's no crew for this one, there's none for the rest.
    is_late = @is_late(part)
    prove is_late == (old self).is_past_grace(part)
    if not @plant.has_free_crew(is_late) { break }

    spec before = @plant
    @try_maintenance(part, is_late)
    proof @plant.stays_blocked(before)
    prove not @plant.can_maintain(part, is_late)

    // A long backlog may have no backup. So once the tries that found none have cost about as much
    // as a look at the whole system, the other parts that have none are found together.
    if @plant.is_sound[part] and @plant.jobs.size != jobs_at_last_search {
      wasted_steps += 1 + @plant.roster.health.steps
      if @plant.roster.health.is_costly(wasted_steps) {
        is_needed = @plant.structure.needed_parts(@plant.is_sound)
        (wasted_steps, jobs_at_last_search) = (0, @plant.jobs.size)
      }
    }
  }

  spec running = @plant.is_running
  spec after_round = @plant
  prove every part in due {
    not @plant.can_maintain(part, (old self).is_past_grace(part))
  }

  proof @plant.stays_blocked(old @plant)

  @call_standbys()
  proof @plant.stays_blocked(after_round)
  proof @plant.structure.works_with_more(running, @plant.is_sound)
}

fn Run.stop_unwanted(edit self) {
  proved require @plant.runs_all(@plant.roster.wanted()) and @is_nothing_worn()
  claim @plant.is_running == (old @plant.roster).wanted() and @is_nothing_worn()
  claim @plant.jobs == old @plant.jobs and @plant.is_sound == old @plant.is_sound
  claim @plant.structure == old @plant.structure
  claim every part, unit in @units { unit.maintenance_due == (old @units)[part].maintenance_due }

  // A part keeps the life that it has left.
  claim every part in 0..@units.size { @life_left(part) == (old self).life_left(part) }

  while @plant.stop_unwanted() is some(part) {
    @units[part].life_left = @wear_outs.times[part] - @now
    @wear_outs.set(part, no_time)
  }
}

// Handles everything that happens at this instant. Nobody looks at the system in between, so if one
// part fails just as another comes back, there's no break in an outage or in service.
fn Run.handle_events(edit self) {
  // The system counts as up exactly if the parts that are left running are enough for it.
  claim @plant.structure.works(@plant.is_sound) == @plant.structure.works(@plant.is_running)

  // It takes a part that wears out to stop a running system. Maintenance and failed starts can't.
  claim if (old @plant).structure.works((old @plant).is_running) and (old self).is_nothing_worn() {
    @plant.structure.works(@plant.is_sound)
  }

  // A part that comes back isn't out again at the same instant, unless the system is up. So
  // `settle_blame` can't miss its return.
  claim if not @plant.structure.works(@plant.is_sound) {
    every job in old @plant.jobs { @plant.is_sound[job.part] or @plant.jobs.has(job) }
  }

  // A job that has work left goes on as it was.
  claim every job in old @plant.jobs { job.work_left == 0 or @plant.jobs.has(job) }

  // Maintenance gives way until its grace runs out. After that, if the system can do without the
  // part, no crew is left for `dispatch` to give to a waiting job.
  claim @has_given_way(old self)
  claim every part in 0..@units.size {
    if @is_past_grace(part) { not @plant.can_maintain(part, is_late: true) }
  }

  // Nothing that's due at this instant is left over.
  claim @is_nothing_worn() and @is_no_job_done() and @is_nothing_newly_due()

  @finish_jobs()
  @fail_worn_parts()
  spec running = @plant.is_running
  prove if (old @plant).structure.works((old @plant).is_running) and (old self).is_nothing_worn() {
    @plant.structure.works(running)
  } by {
    @plant.structure.works_with_more(old @plant.is_running, running)
  }

  @call_standbys()
  proof @plant.structure.works_with_more(running, @plant.is_sound)

  // Unless it's late, maintenance only gets a crew that none of the repairs so far will want.
  prove every part, is_sound in @plant.is_sound {
    if is_sound and (old @plant.is_sound)[part] {
      @is_past_grace(part) == (old self).is_past_grace(part)
    }
  }

  just_due = @note_due_parts()
  spec before = @plant
  @maintain_due_parts()
  prove every at, job in @plant.jobs { at < before.jobs.size or before.is_sound[job.part] }

  for part in just_due {
    if @plant.is_sound[part] { @tally.parts[part].maintenance_postponed += 1 }
  }

  // Parts are stopped last, once it's known that their replacements have started.
  @stop_unwanted()

  // Only sound parts run, so if the running ones are enough, the system counts as up.
  proof @plant.structure.works_with_more(@plant.is_running, @plant.is_sound)
}

// Whether no job is done, and no part wears out, in less than this time.
spec fn Run.can_wait(self, time: Int) -> Bool {
  @plant.jobs.all(job => time <= job.work_left or not job.has_crew)
    and every part, is_running in @plant.is_running {
      if is_running { time <= @life_left(part) }
    }
}

fn Run.time_to_next_event(edit self, horizon: Span) -> Int {
  // Time moves on, but not past the end of the run, of a job or of a life, or maintenance coming
  // due.
  claim if @now < horizon and @is_nothing_worn() and @is_no_job_done() and @is_nothing_newly_due() {
    result > 0
  }

  claim @wear_outs.times == old @wear_outs.times and @due_dates.times == old @due_dates.times
  claim @now + result <= horizon and @can_wait(result)
  claim every unit in @units {
    if unit.maintenance_due is some(due) and due > @now { @now + result <= due }
  }

  var wait = horizon - @now
  for job in @plant.front() {
    if job.has_crew { wait = min(wait, job.work_left) }
  }

  min(wait, min(@wear_outs.earliest(), @due_dates.earliest()) - @now)
}

fn find_cause(plant: Plant) -> Cause {
  proved require not plant.structure.works(plant.is_sound)
  claim can_be_blamed(plant.structure, result)
  claim every culprit in result { plant.has_job(culprit.part, culprit.reason) }

  // A set names each part once, and always in the same order, so the ledger has one entry for it.
  claim every at in 1..result.size { result[at - 1].part < result[at].part }

  jobs = plant.culprits()
  spec blamed = jobs
  cause = jobs.sorted_by(job => job.part).map(job => Culprit { part: job.part, reason: job.reason })
  proof same_parts_out(plant, blamed, cause)
  cause
}

// A cause and a list of jobs that name the same parts leave the same parts sound.
proof fn same_parts_out(plant: Plant, jobs: [Job], cause: Cause) {
  require every job in jobs { cause.any(culprit => culprit.part == job.part) }
  require every culprit in cause { jobs.any(job => job.part == culprit.part) }
  claim sound_without(plant.structure, cause) == plant.all_sound_except(jobs)
}

// Whether there's a cause just if the system is down, and its parts are all out for the reasons
// that it gives.
spec fn Run.is_blame_settled(self) -> Bool {
  if @cause is some(blamed) {
    not @plant.structure.works(@plant.is_sound)
      and blamed.all(culprit => @plant.has_job(culprit.part, culprit.reason))
  } else {
    @plant.structure.works(@plant.is_sound)
  }
}

// Decides which set, if any, is to blame until the next event.
fn Run.settle_blame(edit self) {
  spec is_down = not (old @plant).structure.works((old @plant).is_sound)
  proved require if is_down and @cause is some(blamed) {
    every culprit in blamed {
      @plant.is_sound[culprit.part] or @plant.has_job(culprit.part, culprit.reason)
    }
  }

  claim @is_blame_settled()

  // A set keeps the blame for as long as all its parts are out.
  claim if is_down
      and old @cause is some(blamed)
      and blamed.all(culprit => not @plant.is_sound[culprit.part]) {
    @cause == blamed
  }

  if @plant.is_up() {
    @cause = none
    return
  }

  // A cause keeps the blame until one of its parts is back. Searching again at each event would be
  // slow when there's a long backlog.
  if @cause is some(blamed) and blamed.all(culprit => not @plant.is_sound[culprit.part]) { return }
  @cause = find_cause(@plant)
}

spec fn Run.is_urgent(self, part: Int) -> Bool {
  @model.interrupts_for_outages
    and @cause is some(blamed)
    and blamed.any(culprit => culprit.part == part)
}

// Whether no urgent job waits while a crew works on one that isn't urgent.
spec fn Run.is_outage_served_first(self) -> Bool {
  @plant.jobs.all(job => job.has_crew or not @is_urgent(job.part))
    or @plant.jobs.all(job => @is_urgent(job.part) or not job.has_crew)
}

// Decides which jobs the crews work on until the next event.
fn Run.dispatch(edit self) {
  claim @plant.is_fully_staffed() and @is_outage_served_first()

  // Moving crews neither loses work nor does any.
  claim @plant.has_same_work(old @plant.jobs)

  // A job that gains a crew outranks all that wait, except that urgent ones go before the others.
  claim every at, job in @plant.jobs {
    if job.has_crew and not (old @plant.jobs)[at].has_crew {
      every other, rival in @plant.jobs {
        rival.has_crew
          or (@is_urgent(job.part) and not @is_urgent(rival.part))
          or @plant.outranks(at, other)
      }
    }
  }

  // A job only loses its crew to an urgent one, and only if it's the worst-ranked of the others.
  claim every at, job in @plant.jobs {
    if (old @plant.jobs)[at].has_crew and not job.has_crew {
      @model.interrupts_for_outages
        and @cause is not none
        and not @is_urgent(job.part)
        and every other, rival in @plant.jobs {
          not rival.has_crew
            or @is_urgent(rival.part)
            or ((old @plant.jobs)[other].has_crew and @plant.outranks(other, at))
        }
    }
  }

  // Each crew that's taken off a job counts as one interruption.
  claim every at, job in @plant.jobs {
    has_lost_crew = (old @plant.jobs)[at].has_crew and not job.has_crew
    @tally.parts[job.part].interruptions
      == (old @tally.parts)[job.part].interruptions + if has_lost_crew { 1 } else { 0 }
  }

  claim every part, is_sound in @plant.is_sound {
    if is_sound { @tally.parts[part] == (old @tally.parts)[part] }
  }

  claim @tally.crew_time() == (old @tally).crew_time()

  if @model.interrupts_for_outages and @cause is some(blamed) {
    var is_urgent = List.filled(@units.size, false)
    for at, culprit in blamed {
      invariant is_urgent.size == @units.size and every part, urgent in is_urgent {
        urgent == any earlier in 0..at { blamed[earlier].part == part }
      }

      is_urgent[culprit.part] = true
    }

    prove every part, urgent in is_urgent { urgent == @is_urgent(part) }
    interrupted = @plant.serve_urgent(is_urgent)
    for at, part in interrupted {
      invariant every other, counts in @tally.parts {
        counts.interruptions
          == (old @tally.parts)[other].interruptions + interrupted[..at].count_of(other)
      }

      @tally.parts[part].interruptions += 1
    }
  }

  @plant.assign_crews()
}

// Records the state that the system is in for the time until the next event.
fn Run.record(edit self, elapsed: Int) {
  spec is_down = not (old @plant).structure.works((old @plant).is_sound)
  proved require elapsed > 0 and @is_blame_settled()

  claim if succeeds {
    @tally.outages.downtime == old @tally.outages.downtime + (if is_down { elapsed } else { 0 })
      and @tally.outages.is_ongoing == is_down
      and @tally.outages.count
        == old @tally.outages.count
          + if is_down and not old @tally.outages.is_ongoing { 1 } else { 0 }
  }

  // The time is charged to a minimal cut set whose parts are all out, for the reasons that it
  // gives, even if it was found at an earlier step.
  claim (@cause is not none) == is_down
  claim if succeeds and @cause is some(blamed) {
    can_be_blamed(@plant.structure, blamed)
      and blamed.all(culprit => @plant.has_job(culprit.part, culprit.reason))
      and @tally.outages.downtime_of(blamed) == (old @tally.outages).downtime_of(blamed) + elapsed
  }

  claim every other: Cause {
    @cause == other or @tally.outages.costs.get(other) == (old @tally.outages.costs).get(other)
  }

  // It counts as a crew wait if one of those parts has no crew.
  claim if succeeds and @cause is some(blamed) {
    is_waiting = any job in @plant.jobs {
      not job.has_crew and blamed.any(culprit => culprit.part == job.part)
    }

    @tally.outages.crew_wait_of(blamed)
      == (old @tally.outages).crew_wait_of(blamed) + if is_waiting { elapsed } else { 0 }
  }

  if @cause is some(blamed) {
    is_waiting_for_crew =
      @plant.jobs.any(job => not job.has_crew and blamed.any(culprit => culprit.part == job.part))
    @tally.outages.record_down(elapsed, blamed, is_waiting_for_crew)
  } else {
    @tally.outages.close()
  }
}

fn Run.advance(edit self, elapsed: Int) {
  proved require elapsed > 0 and @can_wait(elapsed)

  // No time passes with a crew idle while a job waits, or on other work while an urgent job does.
  proved require @plant.is_fully_staffed() and @is_blame_settled() and @is_outage_served_first()
  claim @now == old @now + elapsed

  // A job comes nearer to its end by just the time for which it has a crew.
  claim @plant.jobs.size == (old @plant.jobs).size and every at, job in @plant.jobs {
    was = (old @plant.jobs)[at]
    job.part == was.part and job.work_left == was.work_left - if was.has_crew { elapsed } else { 0 }
  }

  // A part wears only while it runs.
  claim every part in 0..@units.size {
    @life_left(part)
      == (old self).life_left(part) - if @plant.is_running[part] { elapsed } else { 0 }
  }

  // A part's time with a crew is the work that was really done on it, and the rest of its time out
  // for a repair is waiting.
  claim every at, job in @plant.jobs {
    worked = (old @plant.jobs)[at].work_left - job.work_left
    waited = if job.reason is :maintenance { 0 } else { elapsed - worked }
    before = (old @tally.parts)[job.part]
    @tally.parts[job.part].time_with_crew == before.time_with_crew + worked
      and @tally.parts[job.part].time_waiting == before.time_waiting + waited
  }

  claim every part, is_sound in @plant.is_sound {
    if is_sound { @tally.parts[part] == (old @tally.parts)[part] }
  }

  claim @tally.crew_time()
    == (old @tally).crew_time() + min(@plant.crews, @plant.jobs.size) * elapsed

  @tally.add_job_time(@plant, elapsed)
  @plant.work(elapsed)
  @now += elapsed
}

// What happens at the run's last instant isn't counted, but it may end an outage just in time.
fn Run.close_last_outage(edit self) {
  claim @tally.parts == old @tally.parts and @now == old @now

  if @tally.outages.is_ongoing {
    counted = copy @tally.parts
    @handle_events()
    @tally.parts = counted
    if not @plant.is_up() { @tally.outages_cut_short += 1 }
  }

  @tally.outages.close()
}

// Simulates a run from new, and leaves what happened in `tally`. Fails if the sets that it blames
// are too many for its ledger.
pub fn Run.simulate(edit self, horizon: Span, edit seeds: Rng) {
  claim if succeeds {
    @tally.is_possible(@model, horizon) and not @tally.outages.is_ongoing
  }

  @restart(edit seeds)
  spec var time_down = 0
  spec var times_gone_down = 0
  spec var was_down = false
  while @now < horizon {
    // The ledger has all the time for which the running parts weren't enough, and one outage for
    // each unbroken stretch of it.
    invariant @tally.outages.downtime == time_down
      and @tally.outages.count == times_gone_down
      and @tally.outages.is_ongoing == was_down

    invariant @now <= horizon and @tally.is_possible(@model, @now)
    invariant @plant.structure == @model.structure and @plant.crews == @model.crews
    invariant if @cause is some(blamed) {
      every culprit in blamed { @plant.has_job(culprit.part, culprit.reason) }
    }

    @handle_events()
    @settle_blame()
    @dispatch()
    elapsed = @time_to_next_event(horizon)
    spec began = @now
    @record(elapsed)
    @advance(elapsed)

    spec is_down = not @model.structure.works(@plant.is_running)
    spec time_down += if is_down { @now - began } else { 0 }
    spec times_gone_down += if is_down and not was_down { 1 } else { 0 }
    spec was_down = is_down
  }

  @close_last_outage()

  // These steps are the rule itself, and not hints: the tally has the ledger of the whole run.
  prove @now == horizon
  prove @tally.outages.downtime == time_down and @tally.outages.count == times_gone_down
}
