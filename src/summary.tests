// The figures of a made-up study, worked out by hand. No two inputs are alike, so a figure that's
// taken from the wrong one comes out wrong.
import ./outages { Culprit, max_named_parts }
import ./parser
import ./spans { year }
import ./study { Plan }
import ./tally { PartTally, Tally }

fn pumps_and_valve() -> Model {
  parser.parse("""
    crews 4
    part duty
      life 1y
      repair 1h
      maintenance every 30d takes 1h
    part spare
      life 1y
      repair 1h
    part valve
      life 1y
      repair 1h
      maintenance every 30d takes 1h
    group pumps needs any of duty standby spare
    system needs all of pumps valve
    """)
}

fn valve_failed() -> Cause { [Culprit { part: 2, reason: :failed }] }

fn no_pump() -> Cause {
  [Culprit { part: 0, reason: :maintenance }, Culprit { part: 1, reason: :failed_to_start }]
}

// This covers 10 years, or 87,600 hours. Its 100 outages last from 1 to 100 hours, which makes
// 5,050. The valve is to blame for the first 60, and the last 10 wait for a crew.
fn sample_study() -> Study {
  var ledger = Outages(max_named_parts)
  for length in 1..=100 {
    ledger.record_down(
      length * hour,
      if length <= 60 { valve_failed() } else { no_pump() },
      length > 90,
    )
    ledger.close()
  }

  parts: List<PartTally> = [
    PartTally { maintenance_started: 110, maintenance_postponed: 7, time_with_crew: 760 * hour },
    PartTally {
      failures: 15,
      failed_starts: 45,
      time_with_crew: 3000 * hour,
      time_waiting: 1200 * hour,
    },
    PartTally { failures: 65, maintenance_postponed: 50, time_with_crew: 5000 * hour },
  ]
  Study {
    plan: Plan { years: 2, runs: 5, seed: 9 },
    tally: Tally { parts, outages: ledger, outages_cut_short: 3 },
    runs_with_outages: 5,
  }
}

fn sample() -> Summary { summarize(pumps_and_valve(), sample_study()) }

test "the totals are over all the years of all the runs" {
  figures = sample()
  expect (figures.runs, figures.years, figures.seed, figures.crews) == (5, 2, 9, 4)
  expect figures.availability == 1.0 - 5050.0 / 87_600.0
  expect figures.downtime_hours_per_year == 505.0
  expect (figures.outages, figures.outages_per_year, figures.outages_cut_short) == (100, 10.0, 3)
}

test "the crew load is a share of all the crews' time" {
  // Four crews did 8,760 hours of work, in 87,600 hours each.
  expect sample().crew_load == 0.025
}

test "each percentile of the outages' lengths is the one that it's called" {
  expect sample().outage_hours
    == OutageHours { mean: 50.5, median: 50.0, p90: 90.0, p99: 99.0, longest: 100.0 }
}

test "the sets are ranked by their downtime, and not by their outages or by which came first" {
  expect sample().causes == [
    CauseSummary {
      parts: [
        PartOut { name: "duty", reason: :maintenance },
        PartOut { name: "spare", reason: :failed_to_start },
      ],
      share_of_downtime: 3220.0 / 5050.0,
      downtime_hours_per_year: 322.0,
      outages_begun: 40,
      share_waiting_for_crew: 955.0 / 3220.0,
    },
    CauseSummary {
      parts: [PartOut { name: "valve", reason: :failed }],
      share_of_downtime: 1830.0 / 5050.0,
      downtime_hours_per_year: 183.0,
      outages_begun: 60,
      share_waiting_for_crew: 0.0,
    },
  ]
}

test "a part's mean crew wait is over its failures and its failed starts" {
  expect sample().parts[1] == PartSummary {
    name: "spare",
    failures_per_year: 1.5,
    failed_starts_per_year: 4.5,
    mean_crew_wait_hours: 20.0,
    maintenance: none,
  }
}

test "a part has a mean crew wait if it needed any repair, but not for maintenance" {
  var study = sample_study()
  study.tally.parts[1].failures = 0
  expect summarize(pumps_and_valve(), study).parts.map(part => part.mean_crew_wait_hours)
    == [none, 1200.0 / 45.0, 0.0]
}

test "maintenance is counted by the year" {
  expect sample().parts.map(part => part.maintenance) == [
    MaintenanceSummary { started_per_year: 11.0, postponed_per_year: 0.7, is_impossible: false },
    none,
    MaintenanceSummary { started_per_year: 0.0, postponed_per_year: 5.0, is_impossible: true },
  ]
}

test "interruptions are counted by the year, if the model has them" {
  var model = pumps_and_valve(), study = sample_study()
  model.interrupts_for_outages = true
  study.tally.parts[1].interruptions = 35
  expect summarize(model, study).parts.map(part => part.interruptions_per_year) == [0.0, 3.5, 0.0]
}

// The interval, to six places, for runs of two years that were down for these shares of their time.
fn interval_for(shares: [F64]) -> Text {
  var study = Study {
    plan: Plan { years: 2, runs: shares.size, seed: 1 },
    tally: Tally(3, max_named_parts),
  }

  for share in shares.filter(each => each > 0.0) {
    downtime = (share * F64(2 * year)).round().to_int() else panic("a share is at most 1")
    study.tally.outages.record_down(downtime, valve_failed(), false)
    study.tally.outages.close()
    study.runs_with_outages += 1
    study.squared_downtime += i128(downtime) * downtime
  }

  interval = summarize(pumps_and_valve(), study).confidence_interval else return "none"
  "{interval.low.to_fixed(6)} to {interval.high.to_fixed(6)}"
}

test "the interval is 1.96 standard errors to each side of the estimate" {
  // The mean is 0.2, and the standard error is 0.1 / sqrt(49).
  expect interval_for(List.filled(25, 0.1) + List.filled(25, 0.3)) == "0.772000 to 0.828000"

  // Runs with no outage count too, so the mean is 0.16 and the standard error is 0.08 / 7.
  expect interval_for(List.filled(40, 0.2) + List.filled(10, 0.0)) == "0.817600 to 0.862400"
}

test "the interval stops at 0% and at 100%" {
  // One run in 50 is unlike the others, so the mean is one standard error from the end.
  expect interval_for(List.filled(49, 1e-10) + [0.5]) == "0.970400 to 1.000000"
  expect interval_for(List.filled(49, 1.0) + [0.5]) == "0.000000 to 0.029600"
}

test "it's the runs with an outage that have to number 30" {
  expect interval_for(List.filled(29, 0.1) + List.filled(100, 0.0)) == "none"
  expect interval_for(List.filled(30, 0.1)) == "0.900000 to 0.900000"
}

test "a study with no outage has no lengths and no sets" {
  quiet = Study { plan: Plan { years: 2, runs: 50, seed: 1 }, tally: Tally(3, max_named_parts) }
  figures = summarize(pumps_and_valve(), quiet)
  expect figures.availability == 1.0 and figures.confidence_interval is none
  expect figures.outage_hours is none and figures.causes.is_empty()
}
