// The figures that a report gives, in the units that it gives them.
import ./model { Model }
import ./outages { Cause, Cost, Outages }
import ./plant { Reason }
import ./spans { hour }
import ./study { Study }

pub data Interval { low: F64, high: F64 }

pub data OutageHours { mean: F64, median: F64, p90: F64, p99: F64, longest: F64 }

pub data PartOut { name: Text, reason: Reason }

pub data CauseSummary {
  parts: List<PartOut>,
  share_of_downtime: F64,
  downtime_hours_per_year: F64,
  outages_begun: Int,
  share_waiting_for_crew: F64,
}

pub data Summary {
  runs: Int,
  years: Int,
  seed: Int,
  crews: Int,
  availability: F64,
  confidence_interval: Interval?,
  downtime_hours_per_year: F64,
  outages: Int,
  outages_per_year: F64,
  outages_cut_short: Int,
  outage_hours: OutageHours?,
  causes: List<CauseSummary>,  // The costliest comes first.
}

fn hours(time: Int) -> F64 { F64(time) / F64(hour) }
fn per_year(amount: F64, study: Study) -> F64 { amount / F64(study.plan.total_years()) }

fn outage_hours(ledger: Outages) -> OutageHours? {
  OutageHours {
    median: hours(try ledger.lengths.percentile(50)),
    p90: hours(try ledger.lengths.percentile(90)),
    p99: hours(try ledger.lengths.percentile(99)),
    longest: hours(try ledger.lengths.percentile(100)),
    mean: hours(ledger.downtime) / F64(ledger.count),
  }
}

fn summarize_cause(model: Model, study: Study, cause: Cause, cost: Cost) -> CauseSummary {
  CauseSummary {
    parts: cause.map(culprit => PartOut {
      name: model.parts[culprit.part].name,
      reason: culprit.reason,
    }),
    share_of_downtime: F64(cost.downtime) / F64(study.tally.outages.downtime),
    downtime_hours_per_year: per_year(hours(cost.downtime), study),
    outages_begun: cost.outages_begun,
    share_waiting_for_crew: F64(cost.crew_wait) / F64(cost.downtime),
  }
}

pub fn summarize(model: Model, study: Study) -> Summary {
  ledger = study.tally.outages
  availability = 1.0 - study.unavailability()
  ranked = ledger.costs.entry_list().sorted_by(entry => -entry.value.downtime)
  Summary {
    runs: study.plan.runs,
    years: study.plan.years,
    seed: study.plan.seed,
    crews: model.crews,
    availability,
    confidence_interval: study.margin().map(margin => Interval {
      low: max(availability - margin, 0.0),
      high: min(availability + margin, 1.0),
    }),
    downtime_hours_per_year: per_year(hours(ledger.downtime), study),
    outages: ledger.count,
    outages_per_year: per_year(F64(ledger.count), study),
    outages_cut_short: study.tally.outages_cut_short,
    outage_hours: outage_hours(ledger),
    causes: ranked.map(entry => summarize_cause(model, study, entry.key, entry.value)),
  }
}
