// cablesim [SCENARIO]
//
// Simulates the stations that a scenario file describes, and prints a report, or for several runs a
// table.
import cli
import io
import system
import ./input/settings { Mistake }
import ./input/sweep { Sweep }
import ./network/scenario { Scenario }
import ./output/report
import ./output/series { RunCount, Seeds }
import ./output/sweep_csv
import ./output/sweep_table
import ./simulate

// The exit code after `| head`, which buffered output gets by itself.
const reader_has_gone = 141

// Simulates stations that contend for one cable, and finds collisions that go unnoticed.
data Options {
  file: cli.FileOrDash?,  // the scenario, which is otherwise read from standard input
  seed: Int = 1,  // chooses the random backoffs and offers
  runs: RunCount = 1,  // run each point of the scenario with this many seeds, from --seed up
  csv: Bool,  // print a line for each run, for a spreadsheet
  trace: Bool,  // first print a line for each attempt to send a frame, in the order that they end
}
  where series.fit(seed, runs), "--runs goes past the largest seed",
    not trace or (runs == 1 and not csv), "--trace needs a single run, without --csv"

Options is cli.Cli { file as "SCENARIO" }

fn read_text(path: Path?) -> Text {
  io.reader_or_stdin(path).read_all().into_text()
    else fail Mistake { line: none, message: "the scenario isn't UTF-8 text" }
}

fn refuse(exit_code: u8, message: Str) -> u8 {
  io.report(exit_code, "cablesim: {system.unquoted_line(message)}")
}

fn refuse_mistake(mistake: Mistake) -> u8 {
  refuse(1, "{mistake.line.map(n => "line {n}: ") else ""}{mistake.message}")
}

fn print_report(scenario: Scenario, options: Options, print: fn([u8]) fails io.Error) {
  results = if options.trace {
    simulate.measure_with_trace(
      scenario,
      options.seed,
      attempt => print("{report.describe(scenario, attempt)}\n"),
    )
  } else {
    simulate.measure(scenario, options.seed)
  }

  if options.trace { print("\n") }
  print(report.summary(scenario, results))
}

fn print_results(edit sweep: Sweep, options: Options) {
  seeds = Seeds { first: options.seed, count: options.runs }
  if options.csv {
    // These lines aren't buffered, so that a sweep that's stopped keeps the runs that had ended.
    sweep_csv.write(edit sweep, seeds, line => io.write_stdout(line))
  } else if sweep.point_count > 1 or seeds.count > 1 {
    io.with_stdout(print => print(sweep_table.text(edit sweep, seeds)))
  } else {
    io.with_stdout(print => print_report(sweep.first, options, print))
  }
}

fn main() -> u8 {
  options = cli.read<Options>("cablesim") catch e { return cli.report(e) }
  text = read_text(options.file?.path()) catch e {
    return match e {
      Mistake(mistake) => refuse_mistake(mistake)
      io.Error(error) => refuse(2, "{error}")
    }
  }

  var sweep = Sweep.read(text) catch mistake { return refuse_mistake(mistake) }
  if options.trace and sweep.point_count > 1 {
    return refuse(2, "--trace needs a single run, but the scenario has {sweep.point_count} points")
  }

  print_results(edit sweep, options) catch e {
    if e.reason is :closed { return reader_has_gone }
    return refuse(3, "the output is incomplete: {e}")
  }

  0
}
