import ./summary { CauseSummary, Interval, MaintenanceSummary }

test "many nines aren't rounded up to 100%" {
  shown = [0.0, 0.5, 0.97123, 0.99871234, 0.99999999712, 1.0].map(
    availability => percent(availability, availability_places(availability))
  )
  expect shown == ["0.0%", "50.0%", "97.12%", "99.871%", "99.999999712%", "100%"]
}

fn cause(take parts: List<PartOut>, share: F64, outages: Int, waiting: F64) -> CauseSummary {
  CauseSummary {
    parts,
    share_of_downtime: share,
    downtime_hours_per_year: share * 80.0,
    outages_begun: outages,
    share_waiting_for_crew: waiting,
  }
}

// No two figures are alike, so one that's printed in another's place shows.
fn sample() -> Summary {
  duty = PartOut { name: "duty", reason: :failed }
  spare = PartOut { name: "spare", reason: :failed_to_start }
  Summary {
    runs: 2000,
    years: 3,
    seed: -4,
    crews: 2,
    availability: 0.99087,
    confidence_interval: Interval { low: 0.99012, high: 0.99162 },
    downtime_hours_per_year: 80.0,
    outages: 4500,
    outages_per_year: 0.75,
    outages_cut_short: 1,
    outage_hours: OutageHours { mean: 7.0, median: 0.5, p90: 19.0, p99: 120.0, longest: 9636.0 },
    causes: [
      cause(
        [
          PartOut { name: "duty", reason: :maintenance },
          PartOut { name: "spare", reason: :failed },
        ],
        0.6,
        1200,
        0.25,
      ),
      cause([duty, spare], 0.3, 2100, 0.5),
      cause([PartOut { name: "valve", reason: :failed }], 0.1, 1200, 0.0),
    ],
    crew_load: 0.125,
    parts: [
      PartSummary {
        name: "duty",
        failures_per_year: 1.25,
        failed_starts_per_year: 0.0,
        mean_crew_wait_hours: none,
        maintenance: MaintenanceSummary {
          started_per_year: 11.0,
          postponed_per_year: 0.7,
          is_impossible: false,
        },
      },
      PartSummary {
        name: "spare",
        failures_per_year: 0.02,
        failed_starts_per_year: 4.5,
        mean_crew_wait_hours: 2.5,
        maintenance: none,
      },
    ],
  }
}

test "each figure is printed in its own place" {
  expect render(sample(), 3, Warnings {}) == """
    Simulated 2,000 runs of 3 years with 2 crews (seed -4).

    Availability  99.087% (95% confidence: 99.012% to 99.162%)
    Downtime      80.0 h a year
    Outages       0.750 a year (4,500 in all)
    Crew load     12.5%

    Outage lengths
      Mean    Median  90% within  99% within  Longest
    7.00 h  30.0 min      19.0 h      5.00 d   1.10 y
    1 outage was cut short by the end of a run.

    Costliest sets of failed parts
    Share  Down a year  Outages  Crew wait  Parts
    60.0%       48.0 h    1,200        25%  duty (in maintenance) + spare
    30.0%       24.0 h    2,100        50%  duty + spare (failed to start)
    10.0%       8.00 h    1,200         0%  valve

    Parts (counts are per year)
    Part   Failures  Failed starts  Maintained  Postponed  Mean crew wait
    duty       1.25              0        11.0      0.700               -
    spare    0.0200           4.50           -          -          2.50 h

    """
}

test "the last row adds up all the sets that aren't listed" {
  expect render(sample(), 1, Warnings {})
    .contains("\n40.0%       32.0 h    3,300             (2 other sets)\n")
  expect render(sample(), 0, Warnings {})
    .contains("\n100.0%       80.0 h    4,500             (3 other sets)\n")
}

test "a starved repair is named under the crew load, and the other warnings come last" {
  text = render(sample(), 3, Warnings {
    starved: StarvedRepair { name: "spare", mean_crew_wait_hours: 2400.0 },
    never_maintained: ["valve", "tank"],
    shared_standbys: [SharedStandby { name: "diesel", group_count: 3 }],
  })

  expect text.contains("12.5%\nRepairs of spare wait 100 d for a crew on average, so ")
  expect text.ends_with("""
    2.50 h
    valve is never maintained, as the system can't run without it.
    tank is never maintained, as the system can't run without it.
    diesel stands by in 3 groups, and is assumed to cover them all at once.

    """)
}
