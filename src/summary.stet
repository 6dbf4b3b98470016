// The figures that a report gives, in the units that it gives them.
import json { Json }
import ./model { Model }
import ./outages { Cause, Cost, Outages }
import ./plant { Reason }
import ./spans { hour }
import ./study { Study }
import ./tally { PartTally }

pub data Interval { low: F64, high: F64 }

pub data OutageHours { mean: F64, median: F64, p90: F64, p99: F64, longest: F64 }

pub data PartOut { name: Text, reason: Reason }

pub data CauseSummary {
  parts: List<PartOut>,
  share_of_downtime: F64,
  downtime_hours_per_year: F64,
  outages_begun: Int,
  share_waiting_for_crew: F64,
}

pub data PartSummary {
  name: Text,
  failures_per_year: F64,
  failed_starts_per_year: F64,
  mean_crew_wait_hours: F64?,  // This is none if the part never needed a repair.
  maintenance: MaintenanceSummary?,
  interruptions_per_year: F64? = none,  // This is none unless the model interrupts for outages.
}

pub data MaintenanceSummary { started_per_year: F64, postponed_per_year: F64, is_impossible: Bool }

pub data Summary {
  runs: Int,
  years: Int,
  seed: Int,
  crews: Int,
  availability: F64,
  confidence_interval: Interval?,
  downtime_hours_per_year: F64,
  outages: Int,
  outages_per_year: F64,
  outages_cut_short: Int,
  outage_hours: OutageHours?,
  causes: List<CauseSummary>,  // The costliest comes first.
  crew_load: F64,              // This is the fraction of the crews' time that they spent working.
  parts: List<PartSummary>,
}

Summary is Json

fn hours(time: Int) -> F64 { F64(time) / F64(hour) }
fn per_year(amount: F64, study: Study) -> F64 { amount / F64(study.plan.total_years()) }

fn outage_hours(ledger: Outages) -> OutageHours? {
  OutageHours {
    median: hours(try ledger.lengths.percentile(50)),
    p90: hours(try ledger.lengths.percentile(90)),
    p99: hours(try ledger.lengths.percentile(99)),
    longest: hours(try ledger.lengths.percentile(100)),
    mean: hours(ledger.downtime) / F64(ledger.count),
  }
}

fn summarize_cause(model: Model, study: Study, cause: Cause, cost: Cost) -> CauseSummary {
  CauseSummary {
    parts: cause.map(culprit => PartOut {
      name: model.parts[culprit.part].name,
      reason: culprit.reason,
    }),
    share_of_downtime: F64(cost.downtime) / F64(study.tally.outages.downtime),
    downtime_hours_per_year: per_year(hours(cost.downtime), study),
    outages_begun: cost.outages_begun,
    share_waiting_for_crew: F64(cost.crew_wait) / F64(cost.downtime),
  }
}

pub fn mean_crew_wait_hours(part: PartTally) -> F64 {
  proved require part.repairs() > 0

  hours(part.time_waiting) / F64(part.repairs())
}

fn summarize_part(model: Model, study: Study, part: Size) -> PartSummary {
  tally = study.tally.parts[part]
  PartSummary {
    name: model.parts[part].name,
    failures_per_year: per_year(F64(tally.failures), study),
    failed_starts_per_year: per_year(F64(tally.failed_starts), study),
    mean_crew_wait_hours: if tally.repairs() > 0 { mean_crew_wait_hours(tally) } else { none },
    maintenance: model.parts[part].maintenance.map(_ => MaintenanceSummary {
      started_per_year: per_year(F64(tally.maintenance_started), study),
      postponed_per_year: per_year(F64(tally.maintenance_postponed), study),
      is_impossible: model.is_never_maintained(part),
    }),
    interruptions_per_year: if model.interrupts_for_outages {
      per_year(F64(tally.interruptions), study)
    } else {
      none
    },
  }
}

fn crew_load(model: Model, study: Study) -> F64 {
  work = study.tally.parts.sum(part => F64(part.time_with_crew))
  work / F64(model.crews) / F64(study.plan.total_time())
}

pub fn summarize(model: Model, study: Study) -> Summary uses nothing {
  ledger = study.tally.outages
  availability = 1.0 - study.unavailability()
  ranked = ledger.costs.entry_list().sorted_by(entry => -entry.value.downtime)
  Summary {
    runs: study.plan.runs,
    years: study.plan.years,
    seed: study.plan.seed,
    crews: model.crews,
    availability,
    confidence_interval: study.margin().map(margin => Interval {
      low: max(availability - margin, 0.0),
      high: min(availability + margin, 1.0),
    }),
    downtime_hours_per_year: per_year(hours(ledger.downtime), study),
    outages: ledger.count,
    outages_per_year: per_year(F64(ledger.count), study),
    outages_cut_short: study.tally.outages_cut_short,
    outage_hours: outage_hours(ledger),
    causes: ranked.map(entry => summarize_cause(model, study, entry.key, entry.value)),
    crew_load: crew_load(model, study),
    parts: List.filled_by(model.parts.size, part => summarize_part(model, study, part)),
  }
}
