// Puts a run's results into words.
import unicode
import ../counting/outcome { Outcome, Results }
import ../counting/totals { Totals }
import ../input/units { Kind, exact_size, exact_time }
import ../network/attempt { Attempt }
import ../network/blind_spots
import ../network/scenario { Scenario }
import ../network/signals { second }
import ../network/traffic { Flow }

pub fn summary(scenario: Scenario, results: Results) -> Text {
  paragraphs = [
    heading(scenario),
    station_table(scenario, results.outcomes),
    throughput(scenario, results.outcomes)
      + starvation(scenario, results.outcomes)
      + nothing_delivered(scenario, results.outcomes)
      + undetected_collisions(scenario, results),
    layout_warnings(scenario),
  ]

  paragraphs.join("\n")
}

pub fn brief(time: Int) -> Text { Kind.time.rounded(F64(time)) }

fn heading(scenario: Scenario) -> Text {
  var text = "Simulated {brief(scenario.duration)} at {Kind.rate.rounded(F64(scenario.rate))}"
  if scenario.warmup > 0 { text.add(", leaving out the first {brief(scenario.warmup)}") }
  text + ". The longest round trip between stations is {brief(2 * scenario.span())}.\n"
}

fn station_table(scenario: Scenario, outcomes: [Outcome]) -> Text {
  var rows: List<List<Text>> = [
    [
      "Station", "Offered", "Delivered", "Abandoned", "Lost", "Waiting", "Collisions", "Throughput",
      "Mean delay", "Longest stall",
    ],
  ]
  for id, station in scenario.stations {
    rows.push(row(station.name, outcomes[id..id + 1], scenario))
  }

  rows.push(row("(all)", outcomes, scenario))

  unicode.format_table(rows, List.filled_by(rows[0].size, column => {
    if column == 0 { unicode.Align.left } else { :right }
  }))
}

// Returns a row that covers some stations together.
fn row(label: Str, outcomes: [Outcome], scenario: Scenario) -> List<Text> {
  totals = Totals.of(outcomes)
  rate = Kind.rate.rounded(bits_per_second(totals.delivered_bits, scenario.measured_time()))
  var cells: List<Text> = [label]
  cells.append(totals.count_cells())
  cells.append([rate, mean_delay(totals), brief(totals.longest_stall)])
  cells
}

pub fn mean_delay(totals: Totals) -> Text {
  if totals.delivered == 0 { return "-" }
  Kind.time.rounded(F64(totals.total_delay) / F64(totals.delivered))
}

pub fn bits_per_second(bits: i128, time: i128) -> F64 { F64(bits) * F64(second) / F64(time) }

fn throughput(scenario: Scenario, outcomes: [Outcome]) -> Text {
  rate = bits_per_second(Totals.of(outcomes).delivered_bits, scenario.measured_time())
  percent = 100.0 * rate / F64(scenario.rate)
  "Throughput: {Kind.rate.rounded(rate)}, or {percent.to_fixed(1)}% of the bit rate.\n"
}

// Returns the names of the stations whose items pass a test, in the scenario's order.
pub fn names_where<T>(scenario: Scenario, items: [T], is_named: fn(T) -> Bool) -> List<Str> {
  var names = List<Str>()
  for id, item in items {
    if is_named(item) { names.push(scenario.name(id)) }
  }

  names
}

fn starvation(scenario: Scenario, outcomes: [Outcome]) -> Text {
  starved = names_where(scenario, outcomes, outcome => outcome.is_starved(scenario))
  who: Text = if starved.is_empty() { "no station" } else { starved.join(", ") }
  "Starvation: {who} went {brief(scenario.starvation)} or more with frames to send and none getting through.\n"
}

fn nothing_delivered(scenario: Scenario, outcomes: [Outcome]) -> Text {
  names = names_where(scenario, outcomes, outcome => outcome.has_nothing_delivered())
  if names.is_empty() { "" } else { "  Nothing was delivered from {names.join(", ")}.\n" }
}

fn undetected_collisions(scenario: Scenario, results: Results) -> Text {
  totals = Totals.of(results.outcomes)
  if totals.undetected() == 0 { return "Undetected collisions: none.\n" }

  var text = "Undetected collisions: {totals.undetected()}, "
    + "of which {totals.lost} silently lost the frame and {totals.crossed} left it intact.\n"
  if results.first_loss is some(attempt) {
    text.add("  First loss: {describe(scenario, attempt)}\n")
  }

  text
}

fn layout_warnings(scenario: Scenario) -> Text {
  var warnings = ""
  for index, found in blind_spots.find(scenario) {
    spot = found else continue
    flow = scenario.flows[index]
    harm = if spot.can_lose { "can be silently lost" } else { "can collide unnoticed, but arrives" }
    round_trip = 2 * scenario.travel_time(flow.sender, spot.rival)
    warnings.add("  {describe_flow(scenario, flow)} {harm}: it's sent in {brief(flow.length)}, ")
    warnings.add("and the round trip to {scenario.name(spot.rival)} is {brief(round_trip)}.\n")
  }

  if warnings.is_empty() {
    return "Blind spots: none. Every sender hears all of its collisions.\n"
  }

  "Blind spots: frames of at least {blind_spots.safe_frame_bytes(scenario)}B would have none.\n{warnings}"
}

fn describe_flow(scenario: Scenario, flow: Flow) -> Text {
  "{exact_size(flow.bits)} from {scenario.name(flow.sender)} to {scenario.name(flow.receiver)}"
}

// Returns one line that says what was sent, when, and what came of it.
pub fn describe(scenario: Scenario, attempt: Attempt) -> Text {
  flow = scenario.flows[attempt.frame.flow]
  signal = attempt.signal
  heard = "heard a collision at {exact_time(signal.frame_stop)}"
  jam = "{heard}, jammed until {exact_time(signal.end)}"
  ending = match attempt.fate {
    :delivered => "delivered"
    :crossed => "delivered, though it crossed another signal unnoticed"
    :lost(other) => "silently lost, garbled by {scenario.name(other)}"
    :collided(wait) =>
      "{jam}, backed off {(wait / scenario.backoff.slot).with_noun("slot", "slots")}"
    :abandoned => "{jam}, abandoned"
    :in_flight => "still on its way"
    :unfinished => "still being sent"
    :jamming => "{heard}, still jamming"
  }

  "at {exact_time(signal.start)}, {describe_flow(scenario, flow)}, try {attempt.number}: {ending}"
}
