// Simulates one history of a system, from new, by jumping from each event to the next.
import random { Rng }
import ./model { Model }
import ./outages { Cause, Culprit, Outages }
import ./plant { Plant, Reason }
import ./spans { Span }

// What happened in one run or more.
pub data Tally { outages: Outages = Outages() }

pub fn Tally.merge(edit self, other: Tally) { @outages.merge(other.outages) }

type Unit {
  rng: Rng,  // Each part has its own, so it meets the same luck if the crews are changed.
  life_left: Int,
  is_running: Bool = true,
}

type Run {
  model: read Model,
  plant: Plant,
  units: List<Unit>,
  now: Int = 0,
  cause: Cause? = none,  // This is what the latest outage is blamed on, while it lasts.
  tally: Tally = Tally {},
}

fn Run.new(model: Model, edit seeds: Rng) -> Run {
  units = model.parts.map(part => {
    var rng = random.new(seeds.next())
    life_left = part.life.draw(edit rng)
    Unit { rng, life_left }
  })

  Run { model, plant: Plant(model.structure, model.crews), units }
}

fn Run.break_down(edit self, part: Size, reason: Reason) {
  edit unit = @units[part]
  unit.is_running = false
  @plant.break_down(part, reason, @model.parts[part].repair.draw(edit unit.rng))
}

// A crew hands its part back running, so the part needn't be started if it's wanted at once.
fn Run.finish_jobs(edit self) {
  while @plant.finish_job() is some(done) {
    edit unit = @units[done.part]
    unit.life_left = @model.parts[done.part].life.draw(edit unit.rng)
    unit.is_running = true
  }
}

fn Run.fail_worn_parts(edit self) {
  for part in 0..@units.size {
    if @units[part].is_running and @units[part].life_left == 0 { @break_down(part, :failed) }
  }
}

// Tries to start each of these parts that's idle, and returns whether they're all running.
fn Run.start(edit self, is_wanted: [Bool]) -> Bool {
  var have_all_started = true
  for part in 0..@units.size {
    if not is_wanted[part] or @units[part].is_running { continue }

    if @units[part].rng.chance(@model.parts[part].start_failure_chance) {
      @break_down(part, :failed_to_start)
      have_all_started = false
    } else {
      @units[part].is_running = true
    }
  }

  have_all_started
}

// Starts the standbys that are needed, going on to the next whenever one fails to start. Returns
// the parts that should now be running.
fn Run.call_standbys(edit self) -> List<Bool> {
  loop {
    is_wanted = @plant.structure.parts_to_run(@plant.is_sound)
    if @start(is_wanted) { return is_wanted }
  }
}

// Handles everything that happens at this instant. Nobody looks at the system in between, so if one
// part fails just as another comes back, there's no break in an outage or in service.
fn Run.handle_events(edit self) {
  @finish_jobs()
  @fail_worn_parts()
  is_wanted = @call_standbys()

  // Parts are stopped last, once it's known that their replacements have started.
  for part, edit unit in @units { unit.is_running = is_wanted[part] }
}

fn Run.time_to_next_event(self, horizon: Span) -> Int {
  var wait = horizon - @now
  for job in @plant.jobs_in_progress() { wait = min(wait, job.work_left) }
  for unit in @units {
    if unit.is_running { wait = min(wait, unit.life_left) }
  }

  wait
}

fn find_cause(plant: Plant) -> Cause {
  proved require not plant.structure.works(plant.is_sound)

  plant.culprits()
    .sorted_by(job => job.part)
    .map(job => Culprit { part: job.part, reason: job.reason })
}

// Records the state that the system is in for the time until the next event.
fn Run.record(edit self, elapsed: Int) {
  spec is_down = not (old @plant).structure.works((old @plant).is_sound)
  claim @tally.outages.downtime == old @tally.outages.downtime + if is_down { elapsed } else { 0 }
  claim @tally.outages.is_ongoing == is_down
  claim @tally.outages.count
    == old @tally.outages.count + if is_down and not old @tally.outages.is_ongoing { 1 } else { 0 }

  if @plant.is_up() {
    @cause = none
    @tally.outages.close()
    return
  }

  // A cause keeps the blame until one of its parts is back.
  if @cause is some(blamed) and blamed.any(culprit => @plant.is_sound[culprit.part]) {
    @cause = none
  }

  cause = @cause else find_cause(@plant)
  is_waiting_for_crew =
    @plant.waiting_jobs().any(job => cause.any(culprit => culprit.part == job.part))
  @tally.outages.record_down(elapsed, cause, is_waiting_for_crew)
  @cause = cause
}

fn Run.advance(edit self, elapsed: Int) {
  @plant.work(elapsed)
  for edit unit in @units {
    if unit.is_running { unit.life_left -= elapsed }
  }

  @now += elapsed
}

pub fn simulate_run(model: Model, horizon: Span, edit seeds: Rng) -> Tally {
  var run = Run(model, edit seeds)
  while run.now < horizon {
    run.handle_events()
    elapsed = run.time_to_next_event(horizon)
    run.record(elapsed)
    run.advance(elapsed)
  }

  run.tally.outages.close()
  run.tally
}
