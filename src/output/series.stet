// Runs one scenario with a series of seeds, and sums up the runs.
import ../counting/outcome { Outcome }
import ../counting/totals { Totals }
import ../network/scenario { Scenario }
import ../simulate

pub type RunCount = Int where 1 <= it <= 10_000

// Consecutive seeds.
pub data Seeds { first: Int, count: RunCount } where fit(first, count)

// Says whether the last of these seeds is still an Int.
pub fn fit(first: Int, count: RunCount) -> Bool { first <= Int.max_value() - (count - 1) }

pub data Series {
  totals: Totals,

  // These are the bits that single runs delivered.
  fewest_bits: i128,
  most_bits: i128,

  // These say, for each station, whether that was so in any run.
  was_starved: List<Bool>,
  had_nothing_delivered: List<Bool>,
}

// Says whether the series marks each station that this run starved, or delivered nothing from,
// either after the warm-up or with it.
spec fn Series.shows(self, outcomes: [Outcome], scenario: Scenario) -> Bool {
  every id, outcome in outcomes {
    (if outcome.longest_stall >= scenario.starvation { @was_starved.get(id) == true })
      and if outcome.must_be_named() { @had_nothing_delivered.get(id) == true }
  }
}

pub fn measure(scenario: Scenario, seeds: Seeds) -> Series {
  // Rules 7 and 8.
  claim every run in 0..seeds.count {
    result.shows(simulate.measure(scenario, seeds.first + run).outcomes, scenario)
  }

  var series = Series {
    totals: Totals.of([]),
    fewest_bits: i128.max_value(),
    most_bits: 0,
    was_starved: List.filled(scenario.stations.size, false),
    had_nothing_delivered: List.filled(scenario.stations.size, false),
  }

  for run in 0..seeds.count {
    series.add(simulate.measure(scenario, seeds.first + run).outcomes, scenario)
  }

  series
}

fn Series.add(edit self, outcomes: [Outcome], scenario: Scenario) {
  claim @shows(outcomes, scenario)
  claim every id, was in old @was_starved {
    if was { @was_starved.get(id) == true }
  }

  claim every id, had in old @had_nothing_delivered {
    if had { @had_nothing_delivered.get(id) == true }
  }

  @totals.add(outcomes)
  bits = Totals.of(outcomes).delivered_bits
  @fewest_bits = min(@fewest_bits, bits)
  @most_bits = max(@most_bits, bits)
  for id, outcome in outcomes {
    if outcome.is_starved(scenario) { @was_starved[id] = true }
    if outcome.has_nothing_delivered() { @had_nothing_delivered[id] = true }
  }
}
