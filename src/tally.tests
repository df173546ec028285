import ./layouts { layout, one_frame }
import ./model { Model, random_scenario }
import ./traffic { Flow }

fn outcomes_of(scenario: Scenario, seed: Int = 1) -> List<Outcome> {
  measure(scenario, seed, _ => {}).outcomes
}

test "frames that are queued, being sent or on their way are all still waiting" {
  burst = Flow { ..one_frame(0, 1, 20, 0), count: 10 }
  expect outcomes_of(layout([0, 100], [burst], duration: 160))[0] == Outcome {
    offered: 10,
    waiting: 8,
    counts: Counts { delivered: 2, in_flight: 4, delivered_bits: 40, total_delay: 120 + 145 },
    longest_stall: 5,
  }
}

test "a station that never gets to send is stalled until the run ends" {
  flows = [one_frame(0, 1, 50_000, 0), one_frame(1, 0, 20, 400)]
  expect outcomes_of(layout([0, 100], flows)).map(outcome => outcome.longest_stall) == [0, 9600]
}

test "having nothing to send isn't a stall" {
  flows = [one_frame(0, 1, 20, 1000), one_frame(0, 1, 20, 9000)]
  expect outcomes_of(layout([0, 100], flows)).map(outcome => outcome.longest_stall) == [0, 0]
}

// Looks at each picosecond in turn. `sent` has the station's attempts, and `offers` its offers'
// times.
fn plain_longest_stall(sent: [Attempt], offers: [Int], duration: Int) -> Int {
  var stall = 0, longest = 0
  for now in 0..duration {
    left = sent.count(each => each.signal.end <= now and each.fate is not :collided(_))
    has_frame = offers.count(time => time <= now) > left
    is_getting_through = sent.any(each => {
      each.signal.start <= now < each.signal.end
        and each.fate is :delivered | :crossed | :in_flight | :unfinished
    })

    stall = if has_frame and not is_getting_through { stall + 1 } else { 0 }
    longest = max(longest, stall)
  }

  longest
}

test "each station's numbers are as the model has them" (seed: Int) {
  scenario = random_scenario(seed)
  plain = Model.run(scenario, seed)
  results = measure(scenario, seed, _ => {})
  expect results.first_loss == plain.attempts().first_where(each => each.fate is :lost(_))

  for id, outcome in results.outcomes {
    sent = plain.attempts().filter(each => each.signal.sender == id)
    delivered = sent.filter(each => each.fate is :delivered | :crossed)
    counts = outcome.counts
    expect outcome.offered == plain.offer_times(id).size
    expect outcome.waiting == plain.queue_size(id) + sent.count(each => each.fate is :in_flight)
    expect counts.delivered == delivered.size
    expect counts.abandoned == sent.count(each => each.fate is :abandoned)
    expect counts.lost == sent.count(each => each.fate is :lost(_))
    expect counts.crossed == sent.count(each => each.fate is :crossed)
    expect counts.collisions == sent.count(each => each.fate is :collided(_) | :abandoned)
    expect counts.delivered_bits == delivered.sum(each => Int(scenario.flows[each.frame.flow].bits))
    expect outcome.longest_stall
      == plain_longest_stall(sent, plain.offer_times(id), scenario.duration)
  }
}
