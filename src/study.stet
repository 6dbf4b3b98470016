// Simulates many independent histories, and estimates the availability from them.
import cores
import random
import ./model { Model }
import ./simulation { Run }
import ./spans { max_years, year }
import ./tally { Tally }

pub type Count = Int where 1 <= it <= max_years

// The limit keeps every total of time inside an Int.
pub data Plan { years: Count, runs: Count, seed: Int } where years * runs <= max_years

pub data Study {
  plan: Plan,
  tally: Tally,
  runs_with_outages: Int = 0,
  squared_downtime: i128 = 0,  // This is the sum of the square of each run's downtime.
}

// With fewer, the mean of the runs is too far from normal for an interval to be trusted.
pub const min_runs_with_outages = 30

const z_for_95_percent = 1.96
const max_batches = 64

fn Study.add_run(edit self, run: Tally) {
  @tally.merge(run)
  if run.outages.count > 0 { @runs_with_outages += 1 }
  @squared_downtime += i128(run.outages.downtime) * run.outages.downtime
}

fn Study.merge(edit self, other: Study) {
  @tally.merge(other.tally)
  @runs_with_outages += other.runs_with_outages
  @squared_downtime += other.squared_downtime
}

// Some of a study's runs. A proof knows no more of a fold's total than its type says, so a batch
// says what it's a batch of.
type Batch { model: Frozen<Model>, runs: Int, study: Study }
  claim @study.tally.is_possible(@model, @runs * @study.plan.years * year)

fn Batch.check_is_of(self, model: Model, plan: Plan) {
  if @model.structure != model.structure or @model.crews != model.crews or @study.plan != plan {
    panic("the batches are all of one study")
  }
}

fn Batch.merge(edit self, other: Batch) uses nothing {
  other.check_is_of(@model, @study.plan)
  @runs += other.runs
  @study.merge(other.study)
}

// No batch is empty, since only a few may be started ahead of the oldest that's still running.
fn Plan.batch_count(self) -> Int { min(@runs, max_batches) }
fn Plan.batch_start(self, batch: Int) -> Int { @runs * batch / @batch_count() }

// Each run's random numbers depend only on the seed and its position, and not on which core has it.
fn simulate_batch(model: Frozen<Model>, plan: Plan, first: Int, end: Int, limit: Size) -> Batch
    uses nothing {
  proved require first <= end

  var run = Run(model, limit)
  var study = Study { plan, tally: Tally(model.parts.size, limit) }
  for index in first..end {
    invariant study.tally.is_possible(model, (index - first) * plan.years * year)

    var seeds = random.stream(plan.seed, index)
    run.simulate(plan.years * year, edit seeds)
    study.add_run(run.tally)
  }

  Batch { model, runs: end - first, study }
}

// Fails if the sets that the study blames name more than `limit` parts. Those of a run or a batch
// are among them, so it makes no difference to the outcome which ledger is the first to fill.
//
// `tasks` is how it reaches the cores. That would also allow sleeping, so the work that the cores
// are given, in `simulate_batch` and `Batch.merge`, uses nothing at all.
pub fn simulate(model: Model, plan: Plan, limit: Size) -> Study uses tasks {
  claim if succeeds {
    result.plan == plan and result.tally.is_possible(model, plan.total_time())
  }

  // Each batch is added as soon as its turn comes, so only a few ledgers are held at once.
  shared = Frozen.of(model)
  all = cores.fold(
    List.filled_by(plan.batch_count(), batch => batch),
    :in_order,
    Batch { model: shared, runs: 0, study: Study { plan, tally: Tally(model.parts.size, limit) } },
    batch => simulate_batch(
      shared,
      plan,
      plan.batch_start(batch),
      plan.batch_start(batch + 1),
      limit,
    ),
    (edit earlier, take later) => earlier.merge(later),
  )

  all.check_is_of(model, plan)
  if all.runs != plan.runs { panic("each run is in one batch") }
  all.study
}

pub fn Plan.total_years(self) -> Int { @years * @runs }
pub fn Plan.total_time(self) -> Int { @total_years() * year }

// The fraction of the time that the system was down.
pub fn Study.unavailability(self) -> F64 { F64(@tally.outages.downtime) / F64(@plan.total_time()) }

// Half the width of a 95% confidence interval for the unavailability. It comes from the spread
// between runs, since those are independent and the outages within a run aren't.
pub fn Study.margin(self) -> F64? {
  if @runs_with_outages < min_runs_with_outages { return none }

  // Subtracting whole numbers avoids the cancellation that floats would suffer.
  downtime = i128(@tally.outages.downtime)
  squared_deviations = @squared_downtime - downtime * downtime / @plan.runs
  variance = F64(squared_deviations) / F64(@plan.runs - 1)
  z_for_95_percent * (variance / F64(@plan.runs)).sqrt() / F64(@plan.years * year)
}
