// Starts the parts that are wanted, which may fail to start, and stops those that no longer are.
part of simulation

// Tries to start each part that's wanted and idle, in the model's order, and returns whether
// they're all running.
fn Run.start_wanted(edit self, except: Size? = none) -> Bool {
  claim @plant.structure == old @plant.structure and @plant.crews == old @plant.crews
  claim @plant.runs_all(old @plant.is_running) and (old @plant.jobs).is_prefix_of(@plant.jobs)
  claim result == (@plant.jobs == old @plant.jobs)
  claim @has_only_broken_down(old self)

  // A part starts with the life that it had left.
  claim every part, is_sound in @plant.is_sound {
    not is_sound or @life_left(part) == (old self).life_left(part)
  }

  claim if result {
    @plant.is_sound == old @plant.is_sound
      and @plant.wanted() == (old @plant).wanted()
      and every part, is_wanted in @plant.wanted() {
        @plant.is_running[part] or not is_wanted or except == part
      }
  }

  claim if (old self).is_nothing_worn() { @is_nothing_worn() }
  claim if (old self).is_no_job_done() { @is_no_job_done() }
  claim if (old self).is_nothing_newly_due() { @is_nothing_newly_due() }

  var have_all_started = true
  for at in 0..@plant.newly_called().size {
    invariant every other in @plant.newly_called()[..at] {
      @plant.is_running[other] or not @plant.wanted()[other] or except == other
    }

    part = @plant.newly_called()[at]
    if @plant.is_running[part] or not @plant.is_wanted(part) or part == except { continue }

    if @units[part].rng.chance(@units[part].start_failure_chance) {
      @break_down(part, :failed_to_start)
      @tally.parts[part].failed_starts += 1
      have_all_started = false
    } else {
      @plant.start(part)
      @wear_outs.set(part, @now + @units[part].life_left)
    }
  }

  have_all_started
}

// Starts the standbys that are needed, going on to the next whenever one fails to start.
fn Run.call_standbys(edit self) {
  // If the system counts as up, enough parts are really running.
  claim if @plant.structure.works(@plant.is_sound) { @plant.structure.works(@plant.is_running) }
  claim @plant.is_served()
  claim @plant.structure == old @plant.structure and @plant.runs_all(old @plant.is_running)
  claim (old @plant.jobs).is_prefix_of(@plant.jobs) and @has_only_broken_down(old self)
  claim if (old self).is_nothing_worn() { @is_nothing_worn() }
  claim if (old self).is_no_job_done() { @is_no_job_done() }
  claim if (old self).is_nothing_newly_due() { @is_nothing_newly_due() }

  loop {
    @plant.review()
    if @start_wanted() {
      proof @plant.structure.works_with_more(@plant.wanted(), @plant.is_running)
      return
    }
  }
}

fn Run.stop_unwanted(edit self) {
  proved require @plant.runs_all(@plant.wanted()) and @is_nothing_worn()
  claim @plant.is_running == (old @plant).wanted() and @is_nothing_worn()
  claim @plant.jobs == old @plant.jobs and @plant.is_sound == old @plant.is_sound
  claim @plant.structure == old @plant.structure
  claim every part, unit in @units { unit.maintenance_due == (old @units)[part].maintenance_due }

  // A part keeps the life that it has left.
  claim every part in 0..@units.size { @life_left(part) == (old self).life_left(part) }

  while @plant.stop_unwanted() is some(part) {
    @units[part].life_left = @wear_outs.times[part] - @now
    @wear_outs.set(part, no_time)
  }
}
