import ../simulate
import ../testing/edge_model
import ../testing/layouts { layout, one_frame }
import ../testing/random_scenarios { random_scenario, some_warmups }

// Returns the report's lines from the one on starvation up to the one on undetected collisions.
fn starvation_lines(scenario: Scenario, seed: Int = 1) -> List<Text> {
  report = summary(scenario, simulate.measure(scenario, seed))
  lines = report.lines()
  from = lines.find_where(line => line.starts_with("Starvation")) else panic("every report has it")
  to = lines.find_where(line => line.starts_with("Undetected")) else panic("every report has it")
  lines[from..to].map(line => "{line}")
}

test "just the stations that the model shuts out are named" (seed: Int) {
  scenario = random_scenario(seed)
  outcomes = edge_model.results(scenario, seed).outcomes

  // Each station is tried just at the setting, and just short of it.
  for limit in outcomes.flat_map(each => [max(each.longest_stall, 1), each.longest_stall + 1]) {
    var starved = List<Text>(), undelivered = List<Text>()
    for id, outcome in outcomes {
      if outcome.longest_stall >= limit { starved.push("s{id}") }
      failed = outcome.waiting + outcome.counts.lost + outcome.counts.abandoned
      if failed > 0 and failed == outcome.offered { undelivered.push("s{id}") }
    }

    lines = starvation_lines(Scenario { ..scenario, starvation: limit }, seed)
    who: Text = if starved.is_empty() { "no station" } else { starved.join(", ") }
    expect lines[0].starts_with("Starvation: {who} went ")
    if undelivered.is_empty() {
      expect lines.size == 1
    } else {
      expect lines[1..] == ["  Nothing was delivered from {undelivered.join(", ")}."]
    }
  }
}

// Returns the names in a report's rows that have frames offered and none delivered.
fn rows_with_no_delivery(report: Str) -> List<Text> {
  rows = report.lines()[3..].map(line => line.words().list())
  total = rows.find_where(row => row.first() == "(all)") else panic("every report has it")
  rows[..total].filter(row => row[1] != "0" and row[2] == "0").map(row => "{row[0]}")
}

test "a station is named just if its row has no delivery, with the warm-up or without" (seed: Int) {
  whole = random_scenario(seed)
  throughout = rows_with_no_delivery(summary(whole, edge_model.results(whole, seed)))
  for warmup in some_warmups(whole, seed) {
    scenario = Scenario { ..whole, warmup }
    afterwards = rows_with_no_delivery(summary(scenario, simulate.measure(scenario, seed)))
    names = whole.stations
      .map(station => station.name)
      .filter(name => afterwards.has(name) or throughout.has(name))

    lines = starvation_lines(scenario, seed)
    if names.is_empty() {
      expect lines.size == 1
    } else {
      expect lines[1..] == ["  Nothing was delivered from {names.join(", ")}."]
    }
  }
}

test "a station whose frames are all waiting is named, and one that was offered none isn't" {
  flows = [one_frame(1, 0, 20, 400), one_frame(0, 1, 50_000, 0), one_frame(2, 0, 20, 10_000)]
  expect starvation_lines(layout([100, 0, 50], flows, duration: 10_000)) == [
    "Starvation: no station went 1s or more with frames to send and none getting through.",
    "  Nothing was delivered from at-100, at-0.",
  ]
}
