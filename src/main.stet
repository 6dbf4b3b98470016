// The command: it reads a model, simulates it and prints a report.
import cli
import io
import json
import system
import ./model { Crews, Model }
import ./outages { TooManySets, max_named_parts }
import ./parser
import ./report
import ./spans { max_years }
import ./study { Count, Plan }
import ./summary
import ./warnings

// Estimates a system's availability, and finds the failures that cost the most downtime.
data Options {
  model: cli.FileOrDash,  // the system's description, or - for standard input
  years: Count = 10,      // the length of each run, which starts with new parts
  runs: Count = 1000,     // how many independent runs to simulate
  crews: Crews?,          // use this many crews, whatever the model says
  first_come: Bool,       // ignore the model's priority and interrupt lines
  seed: Int = 1,          // another seed gives other random numbers
  top: Size = 10,         // how many sets of failed parts to list
  json: Bool,             // print JSON, with every set of failed parts
} where years * runs <= max_years, "--years times --runs can be at most 100,000,000"

Options is cli.Cli { model as "MODEL" }

table Exit      | code: u8 {
  invalid_model | 1
  unreadable    | 2
  too_large     | 2
  output_lost   | 3
}

data Failure { exit: Exit, message: Text }

fn read_model(file: cli.FileOrDash) -> Model {
  contents = io.reader_or_stdin(file.path()).read_all() catch e {
    fail Failure { exit: :unreadable, message: "{e}" }
  }

  name = if file.path() is none { "standard input" } else { file.text() }
  text = contents.utf8() else fail Failure { exit: :invalid_model, message: "{name}: not UTF-8" }
  parser.parse(text) catch mistake {
    place = if mistake.line is some(line) { "{name}:{line}" } else { "{name}" }
    fail Failure { exit: :invalid_model, message: "{place}: {mistake.message}" }
  }
}

fn run(options: Options) {
  var model = read_model(options.model)
  if options.crews is some(crews) { model.crews = crews }
  if options.first_come { model.serve_first_come() }

  plan = Plan { years: options.years, runs: options.runs, seed: options.seed }
  outcome = study.simulate(model, plan, max_named_parts) catch TooManySets(_) {
    fail Failure {
      exit: :too_large,
      message: "the sets that this study blames name over {max_named_parts.with_commas()} parts between them, which is too many to keep; use fewer --runs or --years",
    }
  }

  figures = summary.summarize(model, outcome)
  text = if options.json {
    json.pretty(json.encode(figures)) + "\n"
  } else {
    report.render(figures, options.top, warnings.find(model, outcome.tally, figures))
  }

  io.with_stdout(print => print(text)) catch e {
    fail Failure { exit: :output_lost, message: "the report is incomplete: {e}" }
  }
}

fn main() -> u8 {
  options = cli.read<Options>("uptime") catch e { return cli.report(e) }
  run(options) catch failure {
    return io.report(failure.exit.code, "uptime: {system.unquoted_line(failure.message)}")
  }

  0
}
