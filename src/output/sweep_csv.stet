// A line for each run, for a spreadsheet.
import csv
import ../counting/outcome { Outcome }
import ../counting/totals { Totals }
import ../input/sweep { Sweep }
import ../input/units { Amount, Kind }
import ../network/blind_spots
import ../network/scenario { Scenario }
import ../network/signals { Length, second }
import ../simulate
import ./report { names_where }
import ./series { Seeds }

const columns: List<Text> = [
  "seed", "offered", "delivered", "abandoned", "lost", "waiting", "collisions", "undetected",
  "throughput_bps", "mean_delay_s", "longest_stall_s", "blind_spots", "starved",
  "nothing_delivered",
]

// Runs each point with each seed, and passes on each line as soon as it's known.
pub fn write<E>(edit sweep: Sweep, seeds: Seeds, print: fn([u8]) fails E) {
  print(line(sweep.names() + columns))
  sweep.each_point((point, scenario) => {
    values = point.choices.map(choice => units.as_plain_number(choice.value) else "{choice.value}")
    spots = blind_spots.count(scenario)
    for run in 0..seeds.count {
      seed = seeds.first + run
      outcomes = simulate.measure(scenario, seed).outcomes
      print(line(copy values + figures(scenario, seed, outcomes, spots)))
    }
  })
}

fn line(fields: [Text]) -> Text {
  var text = ""
  csv.add_exact_row(edit text, fields, ',', line_ending: :lf)
  text
}

// Returns a field for each of `columns`.
fn figures(scenario: Scenario, seed: Int, outcomes: [Outcome], spots: Int) -> List<Text> {
  totals = Totals.of(outcomes)
  var fields: List<Text> = ["{seed}"]
  fields.append(totals.count_cells())
  fields.append([
    "{totals.undetected()}",
    "{throughput(totals.delivered_bits, scenario.measured_time())}",
    mean_delay(totals).map(delay => Kind.time.plain_number(Amount(delay))) else "",
    Kind.time.plain_number(totals.longest_stall),
    "{spots}",
    names_where(scenario, outcomes, outcome => outcome.is_starved(scenario)).join(" "),
    names_where(scenario, outcomes, outcome => outcome.has_nothing_delivered()).join(" "),
  ])

  fields
}

// Says whether `rounded` is the whole number nearest to a fraction, with halves going up.
spec fn is_nearest(rounded: Int, numerator: Int, denominator: Int) -> Bool {
  -denominator < 2 * (rounded * denominator - numerator) <= denominator
}

// Returns bits per second.
fn throughput(bits: i128, time: Length) -> i128 {
  claim if bits >= 0 { is_nearest(result, bits * second, time) }

  bits.mul_div(second, time, :half_up) else panic("frames arrive no faster than they're sent")
}

// Returns picoseconds.
fn mean_delay(totals: Totals) -> i128? {
  claim (result is none) == (totals.delivered == 0)
  claim if result is some(delay) and totals.delivered > 0 and totals.total_delay >= 0 {
    is_nearest(delay, totals.total_delay, totals.delivered)
  }

  if totals.delivered == 0 { return none }
  totals.total_delay.div_round(totals.delivered, :half_up) else panic("a count isn't negative")
}
