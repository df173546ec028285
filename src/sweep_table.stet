// The table that sums up several runs.
import unicode
import ./blind_spots
import ./report { bits_per_second, brief, mean_delay, names_where }
import ./scenario { Scenario }
import ./series { Seeds, Series }
import ./units { Kind }

const columns: List<Text> = [
  "Offered", "Delivered", "Abandoned", "Lost", "Waiting", "Collisions", "Undetected", "Throughput",
  "Lowest", "Highest", "Mean delay", "Longest stall", "Blind spots",
]

// Runs the scenario with each seed, and returns all that's to be printed.
pub fn text(scenario: Scenario, seeds: Seeds) -> Text {
  runs = series.measure(scenario, seeds)
  var paragraphs = List<Text>()
  paragraphs.push(
    "Points: 1. Runs of each: {seeds.count}, from seed {seeds.first}. "
      + "Counts are totals over the runs.\n"
  )

  rows = [columns, figures(scenario, runs, seeds)]
  paragraphs.push(unicode.format_table(rows, List.filled(columns.size, unicode.Align.right)))
  warnings = warning("Starved", scenario, runs.was_starved)
    + warning("Nothing delivered", scenario, runs.had_nothing_delivered)
  if not warnings.is_empty() { paragraphs.push(warnings) }
  paragraphs.join("\n")
}

// Returns a cell for each of `columns`.
fn figures(scenario: Scenario, runs: Series, seeds: Seeds) -> List<Text> {
  lowest = bits_per_second(runs.fewest_bits, scenario.duration)
  highest = bits_per_second(runs.most_bits, scenario.duration)

  // Dividing the total can round the other way, and so print a mean that none of equal runs had.
  mean = if lowest == highest {
    lowest
  } else {
    bits_per_second(runs.totals.delivered_bits, i128(scenario.duration) * seeds.count)
  }

  var cells = runs.totals.count_cells()
  cells.push("{runs.totals.undetected()}")
  for rate in [mean, lowest, highest] { cells.push(Kind.rate.rounded(rate)) }
  cells.push(mean_delay(runs.totals))
  cells.push(brief(runs.totals.longest_stall))
  cells.push("{blind_spots.count(scenario)}")
  cells
}

// Returns a line that names the marked stations, or nothing if there are none.
fn warning(label: Str, scenario: Scenario, marks: [Bool]) -> Text {
  names = names_where(scenario, marks, is_marked => is_marked)
  if names.is_empty() { "" } else { "{label}: {names.join(", ")}.\n" }
}
