// Simulates one history of a system, from new, by jumping from each event to the next.
import random { Rng }
import ./model { Model }
import ./outages { Cause, Outages }
import ./plant { Plant }
import ./spans { Span }

// What happened in one run or more.
pub data Tally { outages: Outages = Outages() }

pub fn Tally.merge(edit self, other: Tally) { @outages.merge(other.outages) }

// Each part has its own random numbers, so it meets the same luck if the crews are changed.
type Unit { rng: Rng, life_left: Int }

type Run {
  model: read Model,
  plant: Plant,
  units: List<Unit>,
  now: Int = 0,
  cause: Cause? = none,  // This is what the latest outage is blamed on, while it lasts.
  tally: Tally = Tally {},
}

fn Run.new(model: Model, edit seeds: Rng) -> Run {
  units = model.parts.map(part => {
    var rng = random.new(seeds.next())
    life_left = part.life.draw(edit rng)
    Unit { rng, life_left }
  })

  Run { model, plant: Plant(model.structure, model.crews), units }
}

fn Run.break_down(edit self, part: Size) {
  @plant.break_down(part, @model.parts[part].repair.draw(edit @units[part].rng))
}

// Handles everything that happens at this instant. Nobody looks at the system in between, so if one
// part fails just as another comes back, there's no break in an outage or in service.
fn Run.handle_events(edit self) {
  while @plant.finish_job() is some(done) {
    edit unit = @units[done.part]
    unit.life_left = @model.parts[done.part].life.draw(edit unit.rng)
  }

  for part in 0..@units.size {
    if @plant.is_sound[part] and @units[part].life_left == 0 { @break_down(part) }
  }
}

fn Run.time_to_next_event(self, horizon: Span) -> Int {
  var wait = horizon - @now
  for job in @plant.jobs_in_progress() { wait = min(wait, job.work_left) }
  for part, unit in @units {
    if @plant.is_sound[part] { wait = min(wait, unit.life_left) }
  }

  wait
}

// Records the state that the system is in for the time until the next event.
fn Run.record(edit self, elapsed: Int) {
  spec is_down = not (old @plant).structure.works((old @plant).is_sound)
  claim @tally.outages.downtime == old @tally.outages.downtime + if is_down { elapsed } else { 0 }
  claim @tally.outages.is_ongoing == is_down
  claim @tally.outages.count
    == old @tally.outages.count + if is_down and not old @tally.outages.is_ongoing { 1 } else { 0 }

  if @plant.is_up() {
    @cause = none
    @tally.outages.close()
    return
  }

  // A cause keeps the blame until one of its parts is back.
  if @cause is some(blamed) and blamed.any(part => @plant.is_sound[part]) { @cause = none }
  cause = @cause else @plant.culprits().map(job => job.part).sorted()
  is_waiting_for_crew = @plant.waiting_jobs().any(job => cause.has(job.part))
  @tally.outages.record_down(elapsed, cause, is_waiting_for_crew)
  @cause = cause
}

fn Run.advance(edit self, elapsed: Int) {
  @plant.work(elapsed)
  for part, edit unit in @units {
    if @plant.is_sound[part] { unit.life_left -= elapsed }
  }

  @now += elapsed
}

pub fn simulate_run(model: Model, horizon: Span, edit seeds: Rng) -> Tally {
  var run = Run(model, edit seeds)
  while run.now < horizon {
    run.handle_events()
    elapsed = run.time_to_next_event(horizon)
    run.record(elapsed)
    run.advance(elapsed)
  }

  run.tally.outages.close()
  run.tally
}
