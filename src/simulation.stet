// Simulates histories of a system, each from new, by jumping from each event to the next.
//
// Six types keep track of a history. Each holds the ones that are indented below it:
//
//   Run              Time and luck: when each part fails or comes due, the blame and the tally.
//     Plant          What's really so: which parts are running or out, and which jobs have crews.
//       Roster       What should be running: it chooses each group's standbys.
//         Demand     How many groups call on each node, and which nodes that has changed for.
//         Health     Which nodes work, given the parts that are sound.
//           Structure  The groups and their members, which never change.
//
// A Run only talks to its Plant, which keeps the rest in step. These words mean one thing in all
// six:
//
//   node     It's a part or a group.
//   sound    The part is in service: it has no repair or maintenance on it.
//   works    The part is sound, or the group has as many working members as it needs.
//   called   The node is the system, or a group that's in use has it on duty or has chosen it as a
//            standby. One on duty is called even if it doesn't work.
//   in use   The group was called when it was last reviewed, so it calls on members of its own.
//   wanted   The part is called and sound, so it should be running.
//   running  The part really is running, and wearing. A wanted part may have yet to start.
//   served   A group is served if its members that are called and work are enough for it. The plant
//            is served if every wanted part is running, and they're enough for a system that's up.
//
// This file has a run's state and the order of its steps, and the steps are in simulation/.
part simulation/clocks, simulation/standbys, simulation/maintenance
part simulation/blame, simulation/crews, simulation/bookkeeping

import random { Rng }
import ./agenda { Agenda, no_time }
import ./model { Model, Part }
import ./needed { NeededParts }
import ./outages { Cause, Culprit, can_be_blamed, sound_without }
import ./plant { Job, Plant, Reason }
import ./spans { Span, max_span }
import ./tally { Tally }

// It's set up once for many runs, as that can cost more than a short run does.
pub type Run {
  pub readonly model: read Model,
  pub readonly tally: Tally,  // This is for the latest run alone.
  plant: Plant,
  units: List<Unit>,
  wear_outs: Agenda,  // This has the time at which each running part will fail.
  due_dates: Agenda,  // This has the maintenance that isn't due yet.
  overdue: List<Size> = [],  // The longest overdue is first. One that can never start is left out.
  has_grace: Bool,  // This only saves looking for late maintenance in a model that can't have any.
  now: Int where 0 <= it <= max_span = 0,
  cause: Cause? = none,  // This is what the latest outage is blamed on, while it lasts.
}
  claim @plant.structure == @model.structure and @plant.crews == @model.crews
  claim @plant.priorities == @model.parts.map(part => part.priority)
  claim @plant.can_interrupt == @model.interrupts_for_outages
  claim @has_grace == @model.parts.any(part => part.maintenance?.grace is not none)
  claim @units.size == @model.parts.size and @tally.parts.size == @model.parts.size
  claim if @cause is some(blamed) { can_be_blamed(@plant.structure, blamed) }
  claim every part, unit in @units {
    if unit.is_never_maintained { not @model.structure.works(@model.all_but(part)) }
  }

  // The agendas agree with the parts, and maintenance only leaves its agenda when it's due.
  claim @wear_outs.times.size == @units.size and @due_dates.times.size == @units.size
  claim every part, time in @wear_outs.times { @plant.is_running[part] or time == no_time }
  claim every part in @overdue { part < @units.size }
  claim every part, unit in @units {
    @due_dates.times[part] == (unit.maintenance_due else no_time)
      or (@due_dates.times[part] == no_time
        and unit.is_due(@now)
        and (unit.is_never_maintained or @overdue.has(part)))
  }

  // Time never passes the end of a life or of a job, and a part that's worn out is never left idle.
  claim every job in @plant.jobs { job.work_left >= 0 }
  claim every part, is_sound in @plant.is_sound {
    if is_sound {
      @life_left(part) >= if @plant.is_running[part] { 0 } else { 1 }
    }
  }

// `limit` is for each run's ledger of outages. The parts' lives aren't drawn until it's restarted.
pub fn Run.new(model: Model, limit: Size) -> Run {
  units = List.filled_by(model.parts.size, part => Unit {
    rng: random.new(0),
    start_failure_chance: model.parts[part].start_failure_chance,
    is_never_maintained: model.is_never_maintained(part),
  })

  prove every part, unit in units {
    if unit.is_never_maintained { not model.structure.works(model.all_but(part)) }
  }

  priorities = model.parts.map(part => part.priority)
  plant = Plant(model.structure, model.crews, priorities, model.interrupts_for_outages)
  has_grace = model.parts.any(part => part.maintenance?.grace is not none)
  Run {
    model,
    plant,
    units,
    wear_outs: Agenda(units.size),
    due_dates: Agenda(units.size),
    tally: Tally(units.size, limit),
    has_grace,
  }
}

// Goes back to the start of a run, with new parts and new luck.
fn Run.restart(edit self, edit seeds: Rng) {
  claim @now == 0 and @cause is none
  claim @tally.is_possible(@model, 0)
    and @tally.outages.count == 0
    and not @tally.outages.is_ongoing

  @now = 0
  @cause = none
  @overdue.clear()
  @tally = Tally(@units.size, @tally.outages.limit)
  @plant.mend_all()
  for part, edit unit in @units {
    invariant @wear_outs.times.size == @units.size and @due_dates.times.size == @units.size
    invariant every other in 0..part {
      @units[other].life_left >= 1
        and @due_dates.times[other] == (@units[other].maintenance_due else no_time)
        and @wear_outs.times[other]
          == if @plant.is_running[other] { @units[other].life_left } else { no_time }
    }

    unit.rng = random.new(seeds.next())
    unit.renew(@model.parts[part], 0)
    @wear_outs.set(part, if @plant.is_running[part] { unit.life_left } else { no_time })
    @due_dates.set(part, unit.maintenance_due else no_time)
  }
}

// Handles everything that happens at this instant. Nobody looks at the system in between, so if one
// part fails just as another comes back, there's no break in an outage or in service.
fn Run.handle_events(edit self) {
  // The system counts as up exactly if the parts that are left running are enough for it.
  claim @plant.structure.works(@plant.is_sound) == @plant.structure.works(@plant.is_running)

  // It takes a part that wears out to stop a running system. Maintenance and failed starts can't.
  claim if (old @plant).structure.works((old @plant).is_running) and (old self).is_nothing_worn() {
    @plant.structure.works(@plant.is_sound)
  }

  // A part that comes back isn't out again at the same instant, unless the system is up. So
  // `settle_blame` can't miss its return.
  claim if not @plant.structure.works(@plant.is_sound) {
    every job in old @plant.jobs { @plant.is_sound[job.part] or @plant.jobs.has(job) }
  }

  // A job that has work left goes on as it was.
  claim every job in old @plant.jobs { job.work_left == 0 or @plant.jobs.has(job) }

  // Maintenance gives way until its grace runs out. After that, if the system can do without the
  // part, no crew is left for `dispatch` to give to a waiting job.
  claim @has_given_way(old self)
  claim every part in 0..@units.size {
    if @is_past_grace(part) { not @plant.can_maintain(part, is_late: true) }
  }

  // Nothing that's due at this instant is left over.
  claim @is_nothing_worn() and @is_no_job_done() and @is_nothing_newly_due()

  @finish_jobs()
  @fail_worn_parts()
  spec running = @plant.is_running
  prove if (old @plant).structure.works((old @plant).is_running) and (old self).is_nothing_worn() {
    @plant.structure.works(running)
  } by {
    @plant.structure.works_with_more(old @plant.is_running, running)
  }

  @call_standbys()
  proof @plant.structure.works_with_more(running, @plant.is_sound)

  // Unless it's late, maintenance only gets a crew that none of the repairs so far will want.
  prove every part, is_sound in @plant.is_sound {
    if is_sound and (old @plant.is_sound)[part] {
      @is_past_grace(part) == (old self).is_past_grace(part)
    }
  }

  just_due = @note_due_parts()
  spec before = @plant
  @maintain_due_parts()
  prove every at, job in @plant.jobs { at < before.jobs.size or before.is_sound[job.part] }

  for part in just_due {
    if @plant.is_sound[part] { @tally.parts[part].maintenance_postponed += 1 }
  }

  // Parts are stopped last, once it's known that their replacements have started.
  @stop_unwanted()
  @plant.forget_called()

  // Only sound parts run, so if the running ones are enough, the system counts as up.
  proof @plant.structure.works_with_more(@plant.is_running, @plant.is_sound)
}

// Simulates a run from new, and leaves what happened in `tally`. Fails if the sets that it blames
// are too many for its ledger.
pub fn Run.simulate(edit self, horizon: Span, edit seeds: Rng) {
  claim if succeeds {
    @tally.is_possible(@model, horizon) and not @tally.outages.is_ongoing
  }

  @restart(edit seeds)
  spec var time_down = 0
  spec var times_gone_down = 0
  spec var was_down = false
  while @now < horizon {
    // The ledger has all the time for which the running parts weren't enough, and one outage for
    // each unbroken stretch of it.
    invariant @tally.outages.downtime == time_down
      and @tally.outages.count == times_gone_down
      and @tally.outages.is_ongoing == was_down

    invariant @now <= horizon and @tally.is_possible(@model, @now)
    invariant @plant.structure == @model.structure and @plant.crews == @model.crews
    invariant if @cause is some(blamed) {
      every culprit in blamed { @plant.has_job(culprit.part, culprit.reason) }
    }

    @handle_events()
    @settle_blame()
    @dispatch()
    elapsed = @time_to_next_event(horizon)
    spec began = @now
    @record(elapsed)
    @advance(elapsed)

    spec is_down = not @model.structure.works(@plant.is_running)
    spec time_down += if is_down { @now - began } else { 0 }
    spec times_gone_down += if is_down and not was_down { 1 } else { 0 }
    spec was_down = is_down
  }

  @close_last_outage()

  // These steps are the rule itself, and not hints: the tally has the ledger of the whole run.
  prove @now == horizon
  prove @tally.outages.downtime == time_down and @tally.outages.count == times_gone_down
}
