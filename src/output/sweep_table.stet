// The table that sums up several runs.
import unicode
import ../input/sweep { Point, Sweep }
import ../input/units { Kind }
import ../network/blind_spots
import ../network/scenario { Scenario }
import ./report { bits_per_second, brief, mean_delay, names_where }
import ./series { Seeds, Series }

const columns: List<Text> = [
  "Offered", "Delivered", "Abandoned", "Lost", "Waiting", "Collisions", "Undetected", "Throughput",
  "Lowest", "Highest", "Mean delay", "Longest stall", "Blind spots",
]

// Runs each point with each seed, and returns all that's to be printed.
pub fn text(edit sweep: Sweep, seeds: Seeds) -> Text {
  var results = Table { names: sweep.names(), seeds }
  sweep.each_point((point, scenario) => results.run(point, scenario))
  results.text()
}

type Table { names: List<Text>, seeds: Seeds, rows: List<List<Text>> = [], warnings: Text = "" }

fn Table.run(edit self, point: Point, scenario: Scenario) {
  runs = series.measure(scenario, @seeds)
  @rows.push(point.choices.map(choice => "{choice.value}") + figures(scenario, runs, @seeds))
  @warnings.add(warning("Starved", point, scenario, runs.was_starved))
  @warnings.add(warning("Nothing delivered", point, scenario, runs.had_nothing_delivered))
}

fn Table.text(self) -> Text {
  alignments =
    List.filled(@names.size, unicode.Align.left) + List.filled(columns.size, unicode.Align.right)
  "Points: {@rows.size}. Runs of each: {@seeds.count}, from seed {@seeds.first}. "
    + "Counts are totals over the runs.\n\n"
    + unicode.format_table([@names + columns] + @rows, alignments)
    + if @warnings.is_empty() { "" } else { "\n{@warnings}" }
}

// Returns a cell for each of `columns`.
fn figures(scenario: Scenario, runs: Series, seeds: Seeds) -> List<Text> {
  lowest = bits_per_second(runs.fewest_bits, scenario.measured_time())
  highest = bits_per_second(runs.most_bits, scenario.measured_time())

  // Dividing the total can round the other way, and so print a mean that none of equal runs had.
  mean = if lowest == highest {
    lowest
  } else {
    bits_per_second(runs.totals.delivered_bits, i128(scenario.measured_time()) * seeds.count)
  }

  var cells = runs.totals.count_cells()
  cells.push("{runs.totals.undetected()}")
  for rate in [mean, lowest, highest] { cells.push(Kind.rate.rounded(rate)) }
  cells.push(mean_delay(runs.totals))
  cells.push(brief(runs.totals.longest_stall))
  cells.push("{blind_spots.count(scenario)}")
  cells
}

// Returns a line that names the marked stations, or nothing if there are none.
fn warning(harm: Str, point: Point, scenario: Scenario, marks: [Bool]) -> Text {
  names = names_where(scenario, marks, is_marked => is_marked)
  if names.is_empty() { return "" }
  "{harm}{point.label().map(label => " {label}") else ""}: {names.join(", ")}.\n"
}
