// Which parts are running, which are out of service, and which of those have a crew.
//
// There's one list of jobs, in the order that their parts went out of service, and each says
// whether a crew is on it.
import ./health { Health }
import ./model { Crews, Priority }
import ./roster { Roster }
import ./structure { Structure }

// Why a part is out of service.
pub type Reason = failed | failed_to_start | maintenance

pub data Job { part: Size, reason: Reason, work_left: Int, has_crew: Bool }

// Says for each part whether it would be sound if nothing had failed.
spec fn not_in_maintenance(part_count: Int, jobs: [Job]) -> [Bool] {
  range_list(0, part_count)
    .map(part => not jobs.any(job => job.part == part and job.reason is :maintenance))
}

pub type Plant {
  pub readonly structure: Frozen<Structure>,
  pub readonly crews: Crews,
  pub readonly priorities: List<Priority>,  // There's one for each part.
  pub readonly can_interrupt: Bool,
  pub readonly jobs: List<Job>,
  pub readonly is_sound: List<Bool>,
  pub readonly is_running: List<Bool>,
  roster: Roster,

  // These only save searches of the jobs.
  top_priority: Priority,
  busy_crews: Size = 0,
  front_size: Size = 0,
}
  claim @is_sound.size == @structure.part_count and @is_running.size == @is_sound.size
  claim @roster.health.structure == @structure and @roster.health.sound() == @is_sound
  claim @priorities.size == @is_sound.size and @priorities.all(each => each >= @top_priority)
  claim every part, is_running in @is_running { @is_sound[part] or not is_running }
  claim every job in @jobs { job.part < @is_sound.size }

  // A part has one state: it's sound, or else there's exactly one job on it.
  claim every part, is_sound in @is_sound {
    @jobs.count(job => job.part == part) == if is_sound { 0 } else { 1 }
  }

  claim every at, job in @jobs {
    not @is_sound[job.part] and every earlier in 0..at { @jobs[earlier].part != job.part }
  }

  // Any part that has to be started or stopped is in the roster's lists.
  claim every part, is_running in @is_running {
    if @roster.demand.callers[part] > 0 {
      is_running or not @is_sound[part] or @roster.demand.called_parts.has(part)
    } else {
      not is_running or @roster.demand.released_parts.has(part)
    }
  }

  // No job behind the front has a crew, or is done.
  claim @front_size <= @jobs.size
    and every at, job in @jobs { at < @front_size or (not job.has_crew and job.work_left > 0) }

  // Jobs in progress never outnumber the crews.
  claim @busy_crews == @jobs.count(job => job.has_crew) and @busy_crews <= @crews

  // Unless jobs can be interrupted, a part is never out for maintenance with no crew on it.
  claim every job in @jobs {
    @can_interrupt or job.has_crew or job.reason is not :maintenance
  }

  // The parts that are in maintenance are never enough to stop the system.
  claim @structure.works(not_in_maintenance(@is_sound.size, @jobs))

pub fn Plant.new(
  take structure: Structure,
  crews: Crews,
  take priorities: List<Priority>,
  can_interrupt: Bool = false,
) -> Plant {
  require priorities.size == structure.part_count
  claim result.crews == crews and result.jobs.is_empty()

  is_sound = List.filled(structure.part_count, true)
  proof structure.works_with_all(not_in_maintenance(is_sound.size, []))
  top_priority = priorities.min() else panic("a system has a part")
  shared = Frozen.of(structure)
  var roster = Roster(Health(shared))
  roster.review()
  Plant {
    structure: shared,
    is_running: List.filled_by(is_sound.size, part => roster.is_wanted(part)),
    roster,
    crews,
    priorities,
    top_priority,
    can_interrupt,
    jobs: [],
    is_sound,
  }
}

// Makes it as it was when new.
pub fn Plant.mend_all(edit self) {
  claim @jobs.is_empty() and @structure == old @structure

  for at, job in @jobs {
    invariant @roster.health.structure == @structure and @roster.health.sound() == @is_sound
    invariant every part, is_sound in @is_sound {
      is_sound or @jobs[at..].any(each => each.part == part)
    }

    @is_sound[job.part] = true
    @roster.set(job.part, true)
  }

  @jobs.clear()
  proof @structure.works_with_all(not_in_maintenance(@is_sound.size, []))
  @busy_crews = 0
  @front_size = 0
  @roster.review()
  for part, edit is_running in @is_running { is_running = @roster.is_wanted(part) }
}

pub fn Plant.is_up(self) -> Bool {
  claim result == @structure.works(@is_sound)

  @roster.health.is_up()
}

pub spec fn Plant.has_job(self, part: Int, reason: Reason) -> Bool {
  @jobs.any(job => job.part == part and job.reason == reason)
}

// Says for each part whether it should be running, as of the latest review.
pub spec fn Plant.wanted(self) -> [Bool] { @roster.wanted() }

pub fn Plant.is_wanted(self, part: Size) -> Bool { @roster.is_wanted(part) }

// The parts that have been called on since `forget_called`. After a review they're in the model's
// order, and include every part that's wanted and idle.
pub fn Plant.newly_called(self) -> [Size] { @roster.demand.called_parts }

// Whether no part has been called on or let go since then.
pub spec fn Plant.has_same_calls(self, earlier: Plant) -> Bool {
  @roster.demand.callers == earlier.roster.demand.callers
    and @roster.demand.called_parts == earlier.roster.demand.called_parts
}

pub spec fn Plant.runs_all(self, is_wanted: [Bool]) -> Bool {
  is_wanted.size == @is_running.size and every part, wanted in is_wanted {
    if wanted { @is_running[part] }
  }
}

// Whether the parts that are wanted are all running, and are enough for the system if it's up.
pub spec fn Plant.is_served(self) -> Bool {
  @runs_all(@wanted()) and (@structure.works(@wanted()) or not @structure.works(@is_sound))
}

// Whether the parts and the jobs are just as they were.
pub spec fn Plant.is_untouched(self, earlier: Plant) -> Bool {
  @jobs == earlier.jobs and @is_sound == earlier.is_sound and @is_running == earlier.is_running
}

// The oldest jobs, which include all that have a crew. Looking only at these saves a search of the
// whole backlog at each event.
pub fn Plant.front(self) -> [Job] {
  claim result.is_prefix_of(@jobs)
  claim every at, job in @jobs { at < result.size or not job.has_crew }

  @jobs[..@front_size]
}

// Whether every crew has a job, or else every job has a crew.
pub spec fn Plant.is_fully_staffed(self) -> Bool {
  @jobs.count(job => job.has_crew) == min(@crews, @jobs.size)
}

// Whether the jobs are just as they were, with the same work left, apart from which have crews.
pub spec fn Plant.has_same_work(self, earlier: [Job]) -> Bool {
  @jobs.size == earlier.size and every at, job in @jobs {
    job.part == earlier[at].part
      and job.reason == earlier[at].reason
      and job.work_left == earlier[at].work_left
  }
}

// Whether the job at one place in the list ranks above the job at another.
pub spec fn Plant.outranks(self, at: Int, other: Int) -> Bool {
  @jobs.get(at) is some(job)
    and @jobs.get(other) is some(rival)
    and @priorities.get(job.part) is some(priority)
    and @priorities.get(rival.part) is some(rival_priority)
    and (priority < rival_priority or (priority == rival_priority and at < other))
}

// Whether each job that has gained a crew is urgent, and outranks the urgent jobs that still wait.
spec fn Plant.has_given_by_rank(self, earlier: [Job], is_urgent: [Bool]) -> Bool {
  @jobs.size == earlier.size and every at, job in @jobs {
    if job.has_crew and not earlier[at].has_crew {
      is_urgent.get(job.part) == true and every other, rival in @jobs {
        rival.has_crew or is_urgent.get(rival.part) != true or @outranks(at, other)
      }
    }
  }
}

// Whether a job has only lost its crew when none was free, and only if it isn't urgent and is
// outranked by the other such jobs that have kept theirs.
spec fn Plant.has_taken_by_rank(self, earlier: [Job], is_urgent: [Bool]) -> Bool {
  @jobs.size == earlier.size and every at, job in @jobs {
    if earlier[at].has_crew and not job.has_crew {
      @busy_crews == @crews and is_urgent.get(job.part) != true and every other, rival in @jobs {
        not rival.has_crew or is_urgent.get(rival.part) == true or @outranks(other, at)
      }
    }
  }
}

// Returns the place of the best-ranked job that's wanted.
fn Plant.find_best(self, is_wanted: fn(Job) -> Bool) -> Size? {
  claim if result is some(best) {
    best < @jobs.size
      and is_wanted(@jobs[best])
      and every at, job in @jobs { at == best or @outranks(best, at) or not is_wanted(job) }
  } else {
    not @jobs.any(job => is_wanted(job))
  }

  var best: Size? = none
  for at, job in @jobs {
    invariant if best is some(found) {
      found < at and is_wanted(@jobs[found]) and every other in 0..at {
        other == found or @outranks(found, other) or not is_wanted(@jobs[other])
      }
    } else {
      every other in 0..at { not is_wanted(@jobs[other]) }
    }

    invariant if best is some(found) { @priorities[@jobs[found].part] > @top_priority }

    if not is_wanted(job) { continue }
    if @priorities[job.part] == @top_priority { return at }  // No later job can outrank it.
    if best is some(other) and @priorities[@jobs[other].part] <= @priorities[job.part] { continue }
    best = at
  }

  best
}

// Returns the place of the worst-ranked job that's wanted.
fn Plant.find_worst(self, is_wanted: fn(Job) -> Bool) -> Size? {
  claim if result is some(worst) {
    worst < @jobs.size
      and is_wanted(@jobs[worst])
      and every at, job in @jobs { at == worst or @outranks(at, worst) or not is_wanted(job) }
  } else {
    not @jobs.any(job => is_wanted(job))
  }

  var worst: Size? = none
  for at, job in @jobs {
    invariant if worst is some(found) {
      found < at and is_wanted(@jobs[found]) and every other in 0..at {
        other == found or @outranks(other, found) or not is_wanted(@jobs[other])
      }
    } else {
      every other in 0..at { not is_wanted(@jobs[other]) }
    }

    if not is_wanted(job) { continue }
    if worst is some(other) and @priorities[@jobs[other].part] > @priorities[job.part] { continue }
    worst = at
  }

  worst
}

fn Plant.give_crew(edit self, at: Size) {
  require at < @jobs.size
  proved require not @jobs[at].has_crew and @busy_crews < @crews
  claim @jobs == (old @jobs).with_item_at(at, Job { ..(old @jobs)[at], has_crew: true })
  claim @busy_crews == old @busy_crews + 1

  @jobs[at].has_crew = true
  @busy_crews += 1
  @front_size = max(@front_size, at + 1)
}

fn Plant.take_crew(edit self, at: Size) {
  require at < @jobs.size
  proved require @jobs[at].has_crew and @can_interrupt
  claim @jobs == (old @jobs).with_item_at(at, Job { ..(old @jobs)[at], has_crew: false })
  claim @busy_crews == old @busy_crews - 1

  @jobs[at].has_crew = false
  @busy_crews -= 1
}

// Finds crews for the jobs on the urgent parts, in order of rank. Each takes a free crew, or else
// that of the worst-ranked job that isn't urgent. Returns the parts whose jobs were interrupted.
pub fn Plant.serve_urgent(edit self, is_urgent: [Bool]) -> List<Size> {
  require is_urgent.size == @is_sound.size
  proved require @can_interrupt
  claim @has_same_work(old @jobs)

  // An urgent job only waits if every crew is on an urgent job.
  claim if @jobs.any(job => is_urgent[job.part] and not job.has_crew) {
    @jobs.count(job => job.has_crew) == @crews
      and @jobs.all(job => is_urgent[job.part] or not job.has_crew)
  }

  claim @has_given_by_rank(old @jobs, is_urgent) and @has_taken_by_rank(old @jobs, is_urgent)
  claim every at, job in @jobs {
    result.count_of(job.part) == if (old @jobs)[at].has_crew and not job.has_crew { 1 } else { 0 }
  }

  claim every part in result { part < @is_sound.size and not @is_sound[part] }

  var interrupted = List<Size>()
  while @find_best(job => is_urgent[job.part] and not job.has_crew) is some(best) {
    if @busy_crews == @crews {
      worst = @find_worst(job => job.has_crew and not is_urgent[job.part]) else break
      @take_crew(worst)
      interrupted.push(@jobs[worst].part)
    }

    @give_crew(best)
  }

  interrupted
}

// Whether no job has lost its crew, and each that has gained one outranks all that still wait.
spec fn Plant.has_assigned_by_rank(self, earlier: [Job]) -> Bool {
  @jobs.size == earlier.size and every at, job in @jobs {
    if earlier[at].has_crew {
      job.has_crew
    } else if job.has_crew {
      every other, rival in @jobs { rival.has_crew or @outranks(at, other) }
    }
  }
}

// Gives each free crew the best-ranked job that's waiting.
pub fn Plant.assign_crews(edit self) {
  claim @is_fully_staffed() and @has_same_work(old @jobs)
  claim @has_assigned_by_rank(old @jobs)
  claim if (old self).is_fully_staffed() { @jobs == old @jobs }

  while @busy_crews < min(@crews, @jobs.size)
      and @find_best(job => not job.has_crew) is some(best) {
    invariant @has_same_work(old @jobs) and @has_assigned_by_rank(old @jobs)
    invariant if (old self).is_fully_staffed() { @jobs == old @jobs }

    // The jobs of one priority are served in one pass, as thousands of crews may be free at once.
    priority = @priorities[@jobs[best].part]
    for at in best..@jobs.size {
      invariant every other, job in @jobs {
        job.has_crew
          or @priorities[job.part] > priority
          or (@priorities[job.part] == priority and other >= at)
      }

      if @busy_crews == @crews { break }
      if not @jobs[at].has_crew and @priorities[@jobs[at].part] == priority { @give_crew(at) }
    }
  }
}

// Takes the job's part out of service. Maintenance begins with a crew, and a repair without one.
inline fn Plant.take_out(edit self, job: Job) {
  proved require job.part < @is_sound.size and @is_sound[job.part]
  proved require if job.reason is :maintenance {
    job.has_crew
      and @busy_crews < @crews
      and @structure.works(@is_sound.with_item_at(job.part, false))
  } else {
    not job.has_crew and job.work_left > 0
  }

  @is_sound[job.part] = false
  @roster.set(job.part, false)
  @is_running[job.part] = false
  @jobs.push(job)
  if job.has_crew {
    @busy_crews += 1
    @front_size = @jobs.size
    proof @structure.works_with_more(@is_sound, not_in_maintenance(@is_sound.size, @jobs))
  }
}

// The repair waits until crews are next assigned.
pub fn Plant.break_down(edit self, part: Size, reason: Reason, repair_time: Int) {
  require part < @is_sound.size and @is_sound[part] and repair_time > 0
  proved require reason is not :maintenance
  claim @jobs == old @jobs + [Job { part, reason, work_left: repair_time, has_crew: false }]
  claim @has_same_calls(old self)

  @take_out(Job { part, reason, work_left: repair_time, has_crew: false })
}

pub fn Plant.start(edit self, part: Size) {
  require part < @is_sound.size and @is_sound[part]
  proved require @roster.demand.callers[part] > 0

  @is_running[part] = true
}

// Works out which parts should be running.
pub fn Plant.review(edit self) {
  claim if @structure.works(@is_sound) { @structure.works(@wanted()) }

  @roster.review()
}

// If a part is running that no group calls on, stops it and returns it.
pub fn Plant.stop_unwanted(edit self) -> Size? {
  proved require @runs_all(@wanted())
  claim @wanted() == (old self).wanted()
  claim if result is some(part) {
    part < @is_running.size
      and (old @is_running)[part]
      and not @wanted()[part]
      and @is_running == (old @is_running).with_item_at(part, false)
  } else {
    @is_running == old @is_running and @is_running == @wanted()
  }

  while @roster.take_released() is some(part) {
    invariant @roster.health == old @roster.health
      and @roster.demand.callers == old @roster.demand.callers
    invariant @roster.demand.called_parts == old @roster.demand.called_parts
    invariant every other, is_running in @is_running {
      @roster.demand.callers[other] > 0
        or not is_running
        or @roster.demand.released_parts.has(other)
    }

    if @is_running[part] and not @roster.is_wanted(part) {
      @is_running[part] = false
      return part
    }
  }

  none
}

// Empties `newly_called`, once none of its parts is left to start.
pub fn Plant.forget_called(edit self) {
  proved require @runs_all(@wanted())

  @roster.forget_called()
}

// Whether maintenance can have a crew. It needs one that no job has, and unless it's late, that no
// job wants either.
pub fn Plant.has_free_crew(self, is_late: Bool) -> Bool {
  if is_late { @busy_crews < @crews } else { @jobs.size < @crews }
}

// Whether the part is in service, a crew is free for it, and the system can run without it.
pub spec fn Plant.can_maintain(self, part: Int, is_late: Bool) -> Bool {
  @is_sound.get(part) == true
    and @jobs.count(job => job.has_crew or not is_late) < @crews
    and @structure.works(@is_sound.with_item_at(part, false))
}

// If there's no crew for late maintenance, there's none for any.
pub proof fn Plant.is_blocked_without_crew(self, is_late: Bool) {
  require not @has_free_crew(is_late)
  claim every part: Int { not @can_maintain(part, is_late: false) }
  claim every part: Int { not is_late or not @can_maintain(part, is_late: true) }
}

// Taking more parts out never makes room for another part's maintenance.
pub proof fn Plant.stays_blocked(self, earlier: Plant) {
  require @structure == earlier.structure and @crews == earlier.crews
  require earlier.jobs.is_prefix_of(@jobs)
  claim every part: Int, is_late: Bool {
    earlier.can_maintain(part, is_late) or not @can_maintain(part, is_late)
  }

  prove every part in 0..@is_sound.size {
    every is_late: Bool {
      earlier.can_maintain(part, is_late) or not @can_maintain(part, is_late)
    }
  } by {
    @structure.works_with_more(
      @is_sound.with_item_at(part, false),
      earlier.is_sound.with_item_at(part, false),
    )
  }
}

// Returns whether the system can run without the part. If so, it works out which of the others
// should be running then.
pub fn Plant.find_cover(edit self, part: Size) -> Bool {
  require part < @is_sound.size and @is_sound[part]
  claim result == @structure.works(@is_sound.with_item_at(part, false))
  claim if result { @structure.works(@wanted().with_item_at(part, false)) }

  @roster.set(part, false)
  has_cover = @roster.health.is_up()
  if has_cover { @roster.review() }
  spec cover = @wanted()
  @roster.set(part, true)
  prove @wanted().with_item_at(part, false) == cover
  has_cover
}

// What it cost to follow the latest part out or back, in the steps that `is_costly` takes.
pub fn Plant.latest_steps(self) -> Int { @roster.health.steps }

// Whether this many steps cost about as much as a look at the whole system.
pub fn Plant.is_costly(self, steps: Int) -> Bool { @roster.health.is_costly(steps) }

// This is the only way into maintenance. It's not enough for a standby to be sound, since it may
// fail to start: the system has to work on the other parts that are already running.
pub fn Plant.start_maintenance(edit self, part: Size, duration: Int, is_late: Bool) {
  require part < @is_sound.size and @is_sound[part]
  proved require @has_free_crew(is_late)
  proved require @structure.works(@is_running.with_item_at(part, false))
  claim @structure.works(@is_running) and @structure.works(@is_sound)
  claim @jobs
    == old @jobs + [Job { part, reason: :maintenance, work_left: duration, has_crew: true }]
  claim is_late or @jobs.size <= @crews
  claim @is_running == (old @is_running).with_item_at(part, false)

  proof @structure.works_with_more(
    @is_running.with_item_at(part, false),
    @is_sound.with_item_at(part, false),
  )
  @take_out(Job { part, reason: :maintenance, work_left: duration, has_crew: true })
}

// Lets the crews work for a while. Nothing else brings a job nearer to its end.
pub fn Plant.work(edit self, elapsed: Int) {
  require elapsed > 0
  proved require @is_fully_staffed()
  claim @jobs.size == (old @jobs).size
  claim every at, job in @jobs {
    job.work_left == (old @jobs)[at].work_left - if job.has_crew { elapsed } else { 0 }
  }

  // No more gets done than the crews can do, and no crew is idle while a job waits.
  claim (old @jobs).sum(job => job.work_left) - @jobs.sum(job => job.work_left)
    == min(@crews, @jobs.size) * elapsed

  // The work is done on just the jobs that are reported to be in progress.
  claim every at, job in @jobs {
    was = (old @jobs)[at]
    job.part == was.part
      and job.reason == was.reason
      and job.has_crew == was.has_crew
      and (job.work_left < was.work_left) == was.has_crew
  }

  proof count_join(@jobs[..@front_size], @jobs[@front_size..], job => job.has_crew)
  prove @jobs[..@front_size].count(job => job.has_crew) == @busy_crews
  for at in 0..@front_size {
    invariant (old @jobs).sum(job => job.work_left) - @jobs.sum(job => job.work_left)
      == (old @jobs)[..at].count(job => job.has_crew) * elapsed

    if @jobs[at].has_crew { @jobs[at].work_left -= elapsed }
  }
}

// If a job is done, puts its part back in service and returns it. The crew hands the part back
// running, so it needn't be started if it's wanted at once.
pub fn Plant.finish_job(edit self) -> Job? {
  claim (result is none) == (old @jobs).all(job => job.work_left > 0)
  claim if result is some(done) {
    done.work_left <= 0
      and @is_sound == (old @is_sound).with_item_at(done.part, true)
      and @is_running == (old @is_running).with_item_at(done.part, true)
  } else {
    @is_sound == old @is_sound and @is_running == old @is_running
  }

  // The other jobs keep their order, their crews and the work that they have left.
  claim if (old @jobs).find_last_where(job => job.work_left <= 0) is some(at) {
    @jobs == (old @jobs).without(at)
  } else {
    @jobs == old @jobs
  }

  // Taking the last moves the fewest, when many end at once.
  place = try @front().find_last_where(job => job.work_left <= 0)
  done = @jobs.remove(place)
  if done.has_crew { @busy_crews -= 1 }
  @front_size -= 1
  @is_sound[done.part] = true
  @roster.set(done.part, true)
  @is_running[done.part] = true
  proof @structure.works_with_more(
    not_in_maintenance(@is_sound.size, old @jobs),
    not_in_maintenance(@is_sound.size, @jobs),
  )
  done
}

// Returns the jobs on a set of parts that keeps the system down, with no bystander among them.
pub fn Plant.culprits(self) -> List<Job> {
  proved require not @structure.works(@is_sound)
  claim every job in result { @jobs.has(job) }
  claim result.all_distinct(job => job.part)
  claim not @structure.works(@all_sound_except(result))
  claim every job in result {
    @structure.works(@all_sound_except(result).with_item_at(job.part, true))
  }

  claim result.any(job => job.reason is not :maintenance)

  is_cleared = @roster.health.clear_bystanders(@jobs.map(job => job.part))
  blamed = @jobs.filter(job => not is_cleared[job.part])
  prove @all_sound_except(blamed) == is_cleared
  prove if blamed.all(job => job.reason is :maintenance) { @structure.works(is_cleared) } by {
    @structure.works_with_more(not_in_maintenance(@is_sound.size, @jobs), is_cleared)
  }

  blamed
}

pub spec fn Plant.all_sound_except(self, jobs: [Job]) -> [Bool] {
  range_list(0, @is_sound.size).map(part => not jobs.any(job => job.part == part))
}
