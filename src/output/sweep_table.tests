import ../input/parser
import ../network/signals { second }
import ../testing/edge_model
import ../testing/random_scenarios { random_scenario }
import ./series { RunCount }

fn table_of(scenario: Scenario, seeds: Seeds) -> Text {
  var results = Table { names: [], seeds }
  results.run(Point { choices: [] }, scenario)
  results.text()
}

fn only_row(printed: Str) -> List<Text> { printed.lines()[3].words().map(word => "{word}") }

type FewRuns = RunCount where it <= 4

test "a row and its names sum up the model's separate runs" (seed: i32, count: FewRuns) {
  given = random_scenario(seed)
  warmup = given.duration * each(0, 2) / 3
  time = given.duration - warmup
  scenario = Scenario { ..given, warmup, starvation: 40 }
  runs = List.filled_by(count, run => edge_model.results(scenario, Int(seed) + run).outcomes)
  all = runs.flatten()
  delivered = all.sum(each => each.counts.delivered)
  lost = all.sum(each => each.counts.lost)
  bits = runs.map(run => run.sum(each => Int(each.counts.delivered_bits))).sorted()
  delay = all.sum(each => Int(each.counts.total_delay))
  spots = blind_spots.find(scenario).filter(spot => spot is not none).size
  expected: List<Text> = [
    "{all.sum(each => Int(each.offered))}",
    "{delivered}",
    "{all.sum(each => each.counts.abandoned)}",
    "{lost}",
    "{all.sum(each => Int(each.waiting))}",
    "{all.sum(each => each.counts.collisions)}",
    "{lost + all.sum(each => each.counts.crossed)}",
    Kind.rate.rounded(F64(bits.sum() * second) / F64(count * time)),
    Kind.rate.rounded(F64(bits[0] * second) / F64(time)),
    Kind.rate.rounded(F64(bits[count - 1] * second) / F64(time)),
    if delivered == 0 { "-" } else { Kind.time.rounded(F64(delay) / F64(delivered)) },
    Kind.time.rounded(F64(all.map(each => each.longest_stall).sorted()[all.size - 1])),
    "{spots}",
  ]

  // Starvation goes by the whole run, and having nothing delivered by that and by what's left.
  whole_runs = List.filled_by(count, run => edge_model.results(given, Int(seed) + run).outcomes)
  var starved = List<Text>(), shut_out = List<Text>(), below = List<Text>()
  for id in 0..scenario.stations.size {
    if whole_runs.any(run => run[id].longest_stall >= 40) { starved.push("s{id}") }
    if (whole_runs + runs).any(run => run[id].offered > 0 and run[id].counts.delivered == 0) {
      shut_out.push("s{id}")
    }
  }

  if starved.size + shut_out.size > 0 { below.push("") }
  if starved.size > 0 { below.push("Starved: {starved.join(", ")}.") }
  if shut_out.size > 0 { below.push("Nothing delivered: {shut_out.join(", ")}.") }

  printed = table_of(scenario, Seeds { first: seed, count })
  expect only_row(printed) == expected
  expect printed.lines()[4..].map(line => "{line}") == below
  expect spots > 0 or lost == 0
}

// This is 9.8385Mbps, which is halfway between two figures that could be printed.
test "runs that are all alike have their own throughput as the mean" {
  scenario = parser.parse(
    "cable 0\nduration 10s\nstation A at 0\nstation B at 0\nsend 98385000bits from A to B"
  )

  row = only_row(table_of(scenario, Seeds { first: 1, count: 3 }))
  expect row[7] == row[8] and row[8] == row[9]
}
