// Which maintenance is due, and whether it can start.
part of simulation

// Whether the part's maintenance came due at least as long ago as its grace.
spec fn Run.is_past_grace(self, part: Int) -> Bool {
  @model.parts.get(part)?.maintenance is some(plan)
    and plan.grace is some(grace)
    and @units.get(part)?.maintenance_due is some(due)
    and due + grace <= @now
}

// Whether the part's maintenance has come due, and its grace has run out since. That instant needs
// no event of its own: a crew that's idle then is one that no job wants.
fn Run.is_late(self, part: Size) -> Bool {
  claim result == @is_past_grace(part)

  // The end of the grace may be too far off to fit in an Int.
  @has_grace
    and @model.parts[part].maintenance?.grace is some(grace)
    and @units[part].maintenance_due is some(due)
    and @now - due >= grace
}

// Whether no part is still listed as overdue after it has gone out of service or been renewed.
spec fn Run.is_all_overdue_still_due(self) -> Bool {
  @overdue.all(part => @units[part].is_due(@now))
}

// Brings the list of overdue parts up to date, and returns those that have just come due.
fn Run.note_due_parts(edit self) -> List<Size> {
  claim @is_all_overdue_still_due()
    and @is_nothing_newly_due()
    and result.all(part => part < @units.size)

  @overdue.retain(part => @units[part].is_due(@now))
  var parts = List<Size>(), from: Size = 0
  while @due_dates.first_due(@now, from) is some(part) {
    invariant every other, time in @due_dates.times { other >= from or time > @now }

    from = part + 1
    parts.push(part)
    @due_dates.set(part, no_time)
    if not @units[part].is_never_maintained { @overdue.push(part) }
  }

  parts
}

// So nothing is lost by leaving these parts out of the overdue list.
proof fn Run.never_maintained_stay_blocked(self) {
  claim every part, unit in @units {
    if unit.is_never_maintained {
      not @plant.can_maintain(part, is_late: true) and not @plant.can_maintain(part, is_late: false)
    }
  } by {
    @model.structure.works_with_more(
      @plant.is_sound.with_item_at(part, false),
      @model.all_but(part),
    )
  }
}

// The parts whose maintenance is worth trying now: the late ones and then the rest, each with the
// longest overdue first.
fn Run.parts_due(self) -> List<Size> {
  proved require @is_all_overdue_still_due() and @is_nothing_newly_due()
  claim every part in result {
    part < @units.size and @units[part].maintenance_due is some(due) and due <= @now
  }

  claim every part, unit in @units {
    if unit.maintenance_due is some(due)
        and due <= @now
        and @plant.can_maintain(part, @is_past_grace(part)) {
      result.has(part)
    }
  }

  claim every at, part in result {
    if @is_past_grace(part) {
      every earlier in 0..at { @is_past_grace(result[earlier]) }
    }
  }

  proof @never_maintained_stay_blocked()
  var parts = copy @overdue
  if @has_grace { parts.sort_by(part => not @is_late(part)) }
  parts
}

// Whether all the maintenance that has begun since then was either past its grace, or left a crew
// for each of the jobs that are before it in the list.
spec fn Run.has_given_way(self, earlier: Run) -> Bool {
  every at, job in @plant.jobs {
    if job.reason is :maintenance and earlier.plant.is_sound.get(job.part) == true {
      at < @plant.crews or earlier.is_past_grace(job.part)
    }
  }
}

fn Run.start_maintenance(edit self, part: Size, is_late: Bool) {
  proved require @plant.has_free_crew(is_late)
  proved require part < @units.size
    and @plant.structure.works(@plant.is_running.with_item_at(part, false))
  claim @plant.structure == old @plant.structure
  claim @plant.structure.works(@plant.is_running) and @plant.structure.works(@plant.is_sound)
  claim (old @plant.jobs).is_prefix_of(@plant.jobs)
    and @plant.jobs.size == (old @plant.jobs).size + 1
  claim @plant.jobs.last() is some(job)
    and job.part == part
    and job.reason is :maintenance
    and job.work_left > 0
  claim is_late or @plant.jobs.size <= @plant.crews
  claim @plant.is_sound == (old @plant.is_sound).with_item_at(part, false)
  claim @has_same_due_dates(old self)
  claim if (old self).is_nothing_worn() { @is_nothing_worn() }
  claim if (old self).is_nothing_newly_due() { @is_nothing_newly_due() }

  plan = @model.parts[part].maintenance else panic("only a part with a plan comes due")
  @clear_clocks(part)
  @plant.start_maintenance(part, plan.duration.draw(edit @units[part].rng), is_late)
  @tally.parts[part].maintenance_started += 1
}

// Starts a part's maintenance if it can. Its standbys are started first, and if one fails, the part
// stays in service while that's seen to.
fn Run.try_maintenance(edit self, part: Size, is_late: Bool) {
  proved require part < @units.size

  // Not even a standby that fails to start lets maintenance take the system down.
  claim if (old @plant).structure.works((old @plant).is_running) {
    @plant.structure.works(@plant.is_sound) and @plant.structure.works(@plant.is_running)
  }

  // Nothing is touched while the system is down.
  claim if not (old @plant).structure.works((old @plant).is_sound) {
    @plant.is_untouched(old @plant)
  }

  // It's only postponed if it has no crew, or the system can't do without the part.
  claim @plant.has_job(part, :maintenance)
    or not @plant.has_free_crew(is_late)
    or not @plant.structure.works(@plant.is_sound.with_item_at(part, false))
  claim not @plant.can_maintain(part, is_late)

  // Unless it's late, it leaves a crew for every other job.
  claim every at, job in @plant.jobs {
    if at >= (old @plant.jobs).size and job.reason is :maintenance {
      job.part == part and (is_late or @plant.jobs.size <= @plant.crews)
    }
  }

  claim @has_same_due_dates(old self)
  claim @plant.structure == old @plant.structure and @plant.jobs.size >= (old @plant.jobs).size
  claim (old @plant.jobs).is_prefix_of(@plant.jobs)
  claim if @plant.jobs.size == (old @plant.jobs).size { @plant.is_untouched(old @plant) }
  claim if (old self).is_nothing_worn() { @is_nothing_worn() }
  claim if (old self).is_no_job_done() { @is_no_job_done() }
  claim if (old self).is_nothing_newly_due() { @is_nothing_newly_due() }

  while @plant.has_free_crew(is_late) and @plant.find_cover(part) {
    invariant @has_only_broken_down(old self)
    invariant if (old @plant).structure.works((old @plant).is_running) {
      @plant.structure.works(@plant.is_running)
    }

    spec before = @plant.is_running
    have_all_started = @start_wanted(except: part)
    proof @plant.structure.works_with_more(before, @plant.is_running)
    if have_all_started {
      // The cover is enough without the part, and all of it is now running.
      proof @plant.structure.works_with_more(
        @plant.wanted().with_item_at(part, false),
        @plant.is_running.with_item_at(part, false),
      )
      @start_maintenance(part, is_late)
      return
    }
  }
}

// Rules out most instants without looking at any part.
fn Run.might_start_maintenance(self) -> Bool {
  proved require @is_nothing_newly_due()
  claim result or every part, unit in @units {
    if unit.is_due(@now) { not @plant.can_maintain(part, @is_past_grace(part)) }
  }

  proof @never_maintained_stay_blocked()
  prove every part in 0..@units.size {
    if @plant.can_maintain(part, @is_past_grace(part)) { @plant.structure.works(@plant.is_sound) }
  } by {
    @plant.structure.works_with_more(@plant.is_sound.with_item_at(part, false), @plant.is_sound)
  }

  // Late maintenance can have any crew that other maintenance can, and more. So if the model has a
  // grace, ask as if a part were late: if that one would get no crew, none would.
  not @overdue.is_empty() and @plant.is_up() and @plant.has_free_crew(is_late: @has_grace)
}

// Tries each part that's due in its turn, until the crews run out.
fn Run.maintain_due_parts(edit self) {
  proved require @plant.is_served() and @is_all_overdue_still_due() and @is_nothing_newly_due()

  // However many parts are due, and whichever standbys fail to start, an up system stays up.
  claim if (old @plant).structure.works((old @plant).is_sound) {
    @plant.structure.works(@plant.is_sound)
  } else {
    @plant.is_untouched(old @plant)
  }

  // No part is passed over: each that was due, and is still in service, lacks a crew or a backup.
  claim every part, unit in old @units {
    if unit.maintenance_due is some(time) and time <= @now {
      not @plant.can_maintain(part, (old self).is_past_grace(part))
    }
  }

  // Until its grace runs out, maintenance never starts with a crew that a waiting job wants.
  claim @has_given_way(old self)

  claim @plant.structure == old @plant.structure and @plant.is_served()
  claim (old @plant.jobs).is_prefix_of(@plant.jobs) and @has_same_due_dates(old self)
  claim if (old self).is_nothing_worn() { @is_nothing_worn() }
  claim if (old self).is_no_job_done() { @is_no_job_done() }
  claim if (old self).is_nothing_newly_due() { @is_nothing_newly_due() }

  if not @might_start_maintenance() { return }

  var needed = NeededParts()
  due = @parts_due()
  for at, part in due {
    invariant every tried in due[..at] {
      not @plant.can_maintain(tried, (old self).is_past_grace(tried))
    }

    invariant every other in 0..@units.size {
      if needed.has(other) {
        not @plant.can_maintain(other, (old self).is_past_grace(other))
      }
    }

    invariant @has_given_way(old self) and @has_same_due_dates(old self)

    // A part that was due may just have failed to start for an earlier one.
    if not @plant.is_sound[part] or needed.has(part) { continue }

    // The late parts come first, so if there's no crew for this one, there's none for the rest.
    is_late = @is_late(part)
    prove is_late == (old self).is_past_grace(part)
    if not @plant.has_free_crew(is_late) {
      proof @plant.is_blocked_without_crew(is_late)
      break
    }

    spec before = @plant
    @try_maintenance(part, is_late)
    proof @plant.stays_blocked(before)
    if @plant.is_sound[part] { needed.note_wasted_try(@plant) }
  }

  spec running = @plant.is_running
  spec after_round = @plant
  proof @plant.stays_blocked(old @plant)

  // The last try may have called on cover that wasn't used, so the calls are reviewed again.
  @call_standbys()
  proof @plant.stays_blocked(after_round)
  proof @plant.structure.works_with_more(running, @plant.is_sound)
}
