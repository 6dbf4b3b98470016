// Simulates many independent histories, and estimates the availability from them.
import parallel
import random
import ./model { Model }
import ./simulation
import ./spans { max_years, year }
import ./tally { Tally }

pub type Count = Int where 1 <= it <= max_years

// The limit keeps every total of time inside an Int.
pub data Plan { years: Count, runs: Count, seed: Int } where years * runs <= max_years

pub data Study {
  plan: Plan,
  tally: Tally,
  runs_with_outages: Int = 0,
  squared_downtime: i128 = 0,  // This is the sum of the square of each run's downtime.
}

// With fewer, the mean of the runs is too far from normal for an interval to be trusted.
pub const min_runs_with_outages = 30

const z_for_95_percent = 1.96
const batches = 64

fn Study.add_run(edit self, run: Tally) {
  @tally.merge(run)
  if run.outages.count > 0 { @runs_with_outages += 1 }
  @squared_downtime += i128(run.outages.downtime) * run.outages.downtime
}

fn Study.merge(edit self, other: Study) {
  @tally.merge(other.tally)
  @runs_with_outages += other.runs_with_outages
  @squared_downtime += other.squared_downtime
}

fn Plan.batch_start(self, batch: Int) -> Int { @runs * batch / batches }

// Each run's random numbers depend only on the seed and its position, and not on which core has it.
fn simulate_batch(model: Model, plan: Plan, first: Int, end: Int) -> Study {
  proved require first <= end
  claim result.tally.is_possible(model, (end - first) * plan.years * year)

  var study = Study { plan, tally: Tally(model.parts.size) }
  for index in first..end {
    invariant study.tally.is_possible(model, (index - first) * plan.years * year)

    var seeds = random.stream(plan.seed, index)
    study.add_run(simulation.simulate_run(model, plan.years * year, edit seeds))
  }

  study
}

pub fn simulate(model: Model, plan: Plan) -> Study uses nothing {
  claim result.plan == plan and result.tally.is_possible(model, plan.total_time())

  studies = parallel.filled_by(batches, batch => {
    simulate_batch(model, plan, plan.batch_start(batch), plan.batch_start(batch + 1))
  })

  var study = Study { plan, tally: Tally(model.parts.size) }
  for batch, later in take studies {
    invariant study.tally.is_possible(model, plan.batch_start(batch) * plan.years * year)

    study.merge(later)
  }

  study
}

pub fn Plan.total_years(self) -> Int { @years * @runs }
pub fn Plan.total_time(self) -> Int { @total_years() * year }

// The fraction of the time that the system was down.
pub fn Study.unavailability(self) -> F64 { F64(@tally.outages.downtime) / F64(@plan.total_time()) }

// Half the width of a 95% confidence interval for the unavailability. It comes from the spread
// between runs, since those are independent and the outages within a run aren't.
pub fn Study.margin(self) -> F64? {
  if @runs_with_outages < min_runs_with_outages { return none }

  // Subtracting whole numbers avoids the cancellation that floats would suffer.
  downtime = i128(@tally.outages.downtime)
  squared_deviations = @squared_downtime - downtime * downtime / @plan.runs
  variance = F64(squared_deviations) / F64(@plan.runs - 1)
  z_for_95_percent * (variance / F64(@plan.runs)).sqrt() / F64(@plan.years * year)
}
