// Lays a summary out for a person to read.
import unicode
import ./model { SharedStandby }
import ./spans { three_digits }
import ./study { min_runs_with_outages }
import ./summary { OutageHours, PartOut, PartSummary, Summary }
import ./warnings { StarvedRepair, Warnings }

fn time(hours: F64) -> Text { spans.format(hours * F64(spans.hour)) }
fn percent(fraction: F64, places: Int = 1) -> Text { "{(100.0 * fraction).to_fixed(places)}%" }

// Returns enough decimal places to show three digits of the unavailability, so that many nines are
// never rounded up to 100%. A float has no more to give after 13.
fn availability_places(availability: F64) -> Int {
  if availability == 1.0 { return 0 }

  var places = 1
  while (1.0 - availability) * 10.0.powi(places) < 1.0 and places < 13 { places += 1 }
  places
}

fn availability_line(summary: Summary) -> Text {
  places = availability_places(summary.availability)
  certainty = if summary.confidence_interval is some(interval) {
    "95% confidence: {percent(interval.low, places)} to {percent(interval.high, places)}"
  } else {
    "rough, as fewer than {min_runs_with_outages} runs had an outage; try more --runs"
  }

  "{percent(summary.availability, places)} ({certainty})"
}

fn heading(summary: Summary) -> Text {
  runs = summary.runs.with_noun("run", "runs")
  years = summary.years.with_noun("year", "years")
  crews = summary.crews.with_noun("crew", "crews")
  "Simulated {runs} of {years} with {crews} (seed {summary.seed}).\n"
}

fn overview(summary: Summary) -> Text {
  outages =
    "{three_digits(summary.outages_per_year)} a year ({summary.outages.with_commas()} in all)"
  unicode.format_table(
    [
      ["Availability", availability_line(summary)],
      ["Downtime", "{time(summary.downtime_hours_per_year)} a year"],
      ["Outages", outages],
      ["Crew load", "{three_digits(100.0 * summary.crew_load)}%"],
    ],
    [],
  )
}

fn length_table(lengths: OutageHours, cut_short: Int) -> Text {
  figures = [lengths.mean, lengths.median, lengths.p90, lengths.p99, lengths.longest]
  var text = "Outage lengths\n" + unicode.format_table(
    [["Mean", "Median", "90% within", "99% within", "Longest"], figures.map(time)],
    List.filled(figures.size, unicode.Align.right),
  )
  if cut_short > 0 {
    text += "{cut_short.with_noun("outage was", "outages were")} cut short by the end of a run.\n"
  }

  text
}

fn describe(part: PartOut) -> Text {
  match part.reason {
    :failed => part.name
    :failed_to_start => "{part.name} (failed to start)"
    :maintenance => "{part.name} (in maintenance)"
  }
}

fn cause_table(summary: Summary, top: Size) -> Text {
  var rows: List<List<Text>> = [["Share", "Down a year", "Outages", "Crew wait", "Parts"]]
  listed = summary.causes.first_items(top)
  for cause in listed {
    rows.push([
      percent(cause.share_of_downtime),
      time(cause.downtime_hours_per_year),
      cause.outages_begun.with_commas(),
      percent(cause.share_waiting_for_crew, 0),
      cause.parts.map(describe).join(" + "),
    ])
  }

  rest = summary.causes[listed.size..]
  if not rest.is_empty() {
    rows.push([
      percent(rest.sum(cause => cause.share_of_downtime)),
      time(rest.sum(cause => cause.downtime_hours_per_year)),
      rest.sum(cause => cause.outages_begun).with_commas(),
      "",
      "({rest.size.with_noun("other set", "other sets")})",
    ])
  }

  "Costliest sets of failed parts\n" + unicode.format_table(rows, [:right, :right, :right, :right])
}

fn part_table(parts: [PartSummary]) -> Text {
  var rows: List<List<Text>> = [
    ["Part", "Failures", "Failed starts", "Maintained", "Postponed", "Mean crew wait"],
  ]
  if parts.any(part => part.interruptions_per_year is not none) { rows[0].push("Interrupted") }
  for part in parts {
    var row: List<Text> = [
      part.name,
      three_digits(part.failures_per_year),
      three_digits(part.failed_starts_per_year),
      part.maintenance.map(plan => three_digits(plan.started_per_year)) else "-",
      part.maintenance.map(plan => three_digits(plan.postponed_per_year)) else "-",
      part.mean_crew_wait_hours.map(time) else "-",
    ]
    if part.interruptions_per_year is some(count) { row.push(three_digits(count)) }
    rows.push(row)
  }

  "Parts (counts are per year)\n"
    + unicode.format_table(rows, [:left, :right, :right, :right, :right, :right, :right])
}

fn starved_line(part: StarvedRepair) -> Text {
  wait = time(part.mean_crew_wait_hours)
  "Repairs of {part.name} wait {wait} for a crew on average, so these figures may depend on --years.\n"
}

fn never_maintained_line(name: Text) -> Text {
  "{name} is never maintained, as the system can't run without it.\n"
}

fn shared_standby_line(shared: SharedStandby) -> Text {
  groups = shared.group_count.with_noun("group", "groups")
  "{shared.name} stands by in {groups}, and is assumed to cover them all at once.\n"
}

// `top` is the number of causes to list.
pub fn render(summary: Summary, top: Size, warnings: Warnings) -> Text uses nothing {
  starved = warnings.starved.map(starved_line) else ""
  var sections: List<Text> = [heading(summary), overview(summary) + starved]
  if summary.outage_hours is some(lengths) {
    sections.push(length_table(lengths, summary.outages_cut_short))
    sections.push(cause_table(summary, top))
  }

  closing_lines = warnings.never_maintained.map(never_maintained_line)
    + warnings.shared_standbys.map(shared_standby_line)
  sections.push(part_table(summary.parts) + closing_lines.join(""))
  sections.join("\n")
}
