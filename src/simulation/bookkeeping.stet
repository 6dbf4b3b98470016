// Lets the time between two events pass, and enters it in the run's tally.
part of simulation

// Records the state that the system is in for the time until the next event.
fn Run.record(edit self, elapsed: Int) {
  spec is_down = not (old @plant).structure.works((old @plant).is_sound)
  proved require elapsed > 0 and @is_blame_settled()

  claim if succeeds {
    @tally.outages.downtime == old @tally.outages.downtime + (if is_down { elapsed } else { 0 })
      and @tally.outages.is_ongoing == is_down
      and @tally.outages.count
        == old @tally.outages.count
          + if is_down and not old @tally.outages.is_ongoing { 1 } else { 0 }
  }

  // The time is charged to a minimal cut set whose parts are all out, for the reasons that it
  // gives, even if it was found at an earlier step.
  claim (@cause is not none) == is_down
  claim if succeeds and @cause is some(blamed) {
    can_be_blamed(@plant.structure, blamed)
      and blamed.all(culprit => @plant.has_job(culprit.part, culprit.reason))
      and @tally.outages.downtime_of(blamed) == (old @tally.outages).downtime_of(blamed) + elapsed
  }

  claim every other: Cause {
    @cause == other or @tally.outages.costs.get(other) == (old @tally.outages.costs).get(other)
  }

  // It counts as a crew wait if one of those parts has no crew.
  claim if succeeds and @cause is some(blamed) {
    is_waiting = any job in @plant.jobs {
      not job.has_crew and blamed.any(culprit => culprit.part == job.part)
    }

    @tally.outages.crew_wait_of(blamed)
      == (old @tally.outages).crew_wait_of(blamed) + if is_waiting { elapsed } else { 0 }
  }

  if @cause is some(blamed) {
    is_waiting_for_crew =
      @plant.jobs.any(job => not job.has_crew and blamed.any(culprit => culprit.part == job.part))
    @tally.outages.record_down(elapsed, blamed, is_waiting_for_crew)
  } else {
    @tally.outages.close()
  }
}

fn Run.advance(edit self, elapsed: Int) {
  proved require elapsed > 0 and @can_wait(elapsed)

  // No time passes with a crew idle while a job waits, or on other work while an urgent job does.
  proved require @plant.is_fully_staffed() and @is_blame_settled() and @is_outage_served_first()
  claim @now == old @now + elapsed

  // A job comes nearer to its end by just the time for which it has a crew.
  claim @plant.jobs.size == (old @plant.jobs).size and every at, job in @plant.jobs {
    was = (old @plant.jobs)[at]
    job.part == was.part and job.work_left == was.work_left - if was.has_crew { elapsed } else { 0 }
  }

  // A part wears only while it runs.
  claim every part in 0..@units.size {
    @life_left(part)
      == (old self).life_left(part) - if @plant.is_running[part] { elapsed } else { 0 }
  }

  // A part's time with a crew is the work that was really done on it, and the rest of its time out
  // for a repair is waiting.
  claim every at, job in @plant.jobs {
    worked = (old @plant.jobs)[at].work_left - job.work_left
    waited = if job.reason is :maintenance { 0 } else { elapsed - worked }
    before = (old @tally.parts)[job.part]
    @tally.parts[job.part].time_with_crew == before.time_with_crew + worked
      and @tally.parts[job.part].time_waiting == before.time_waiting + waited
  }

  claim every part, is_sound in @plant.is_sound {
    if is_sound { @tally.parts[part] == (old @tally.parts)[part] }
  }

  claim @tally.crew_time()
    == (old @tally).crew_time() + min(@plant.crews, @plant.jobs.size) * elapsed

  @tally.add_job_time(@plant, elapsed)
  @plant.work(elapsed)
  @now += elapsed
}

// What happens at the run's last instant isn't counted, but it may end an outage just in time.
fn Run.close_last_outage(edit self) {
  claim @tally.parts == old @tally.parts and @now == old @now

  if @tally.outages.is_ongoing {
    counted = copy @tally.parts
    @handle_events()
    @tally.parts = counted
    if not @plant.is_up() { @tally.outages_cut_short += 1 }
  }

  @tally.outages.close()
}
