import random
import ../simulate
import ../testing/cell_model { CellModel }
import ../testing/layouts { attempts_of, layout, one_frame }
import ../testing/random_scenarios { random_scenario }

fn outcomes_of(scenario: Scenario, seed: Int = 1) -> List<Outcome> {
  simulate.measure_with_trace(scenario, seed, _ => {}).outcomes
}

test "frames that are queued, being sent or on their way are all still waiting" {
  ten_frames = Flow { ..one_frame(0, 1, 20, 0), count: 10 }
  expect outcomes_of(layout([0, 100], [ten_frames], duration: 160))[0] == Outcome {
    offered: 10,
    waiting: 8,
    counts: Counts { delivered: 2, in_flight: 4, delivered_bits: 40, total_delay: 120 + 145 },
    longest_stall: 5,
  }
}

test "a station that never gets to send is stalled until the run ends" {
  flows = [one_frame(0, 1, 50_000, 0), one_frame(1, 0, 20, 400)]
  expect outcomes_of(layout([0, 100], flows)).map(outcome => outcome.longest_stall) == [0, 9600]
}

test "having nothing to send isn't a stall" {
  flows = [one_frame(0, 1, 20, 1000), one_frame(0, 1, 20, 9000)]
  expect outcomes_of(layout([0, 100], flows)).map(outcome => outcome.longest_stall) == [0, 0]
}

// Looks at each picosecond in turn. `sent` has the station's attempts, and `offers` its offers'
// times.
fn plain_longest_stall(sent: [Attempt], offers: [Int], duration: Int) -> Int {
  var stall = 0, longest = 0
  for now in 0..duration {
    left = sent.count(each => each.signal.end <= now and each.fate is not :collided(_))
    has_frame = offers.count(time => time <= now) > left
    is_getting_through = sent.any(each => {
      each.signal.start <= now < each.signal.end
        and each.fate is :delivered | :crossed | :in_flight | :unfinished
    })

    stall = if is_getting_through { 0 } else { stall + Int(has_frame) }
    longest = max(longest, stall)
  }

  longest
}

test "each station's numbers are as the model has them" (seed: Int) {
  scenario = random_scenario(seed)
  plain = CellModel.run(scenario, seed)
  results = simulate.measure_with_trace(scenario, seed, _ => {})
  expect results.first_loss == plain.attempts().first_where(each => each.fate is :lost(_))

  for id, outcome in results.outcomes {
    sent = plain.attempts().filter(each => each.signal.sender == id)
    delivered = sent.filter(each => each.fate is :delivered | :crossed)
    counts = outcome.counts
    expect outcome.offered == plain.offer_times(id).size
    expect outcome.waiting == plain.queue_size(id) + sent.count(each => each.fate is :in_flight)
    expect counts.delivered == delivered.size
    expect counts.abandoned == sent.count(each => each.fate is :abandoned)
    expect counts.lost == sent.count(each => each.fate is :lost(_))
    expect counts.crossed == sent.count(each => each.fate is :crossed)
    expect counts.collisions
      == sent.count(each => each.fate is :collided(_) | :jamming | :abandoned)
    expect counts.delivered_bits == delivered.sum(each => Int(scenario.flows[each.frame.flow].bits))
    expect outcome.longest_stall
      == plain_longest_stall(sent, plain.offer_times(id), scenario.duration)
  }
}

// This needs no model of the queue, as a station that's sending must have a frame.
test "no stall is shorter than the time spent sending in vain" (seed: Int) {
  scenario = random_scenario(seed)
  outcomes = simulate.measure(scenario, seed).outcomes
  var wasted = List.filled(outcomes.size, 0)
  for attempt in attempts_of(scenario, seed) {
    signal = attempt.signal
    if attempt.fate is :lost(_) | :collided(_) | :abandoned {
      wasted[signal.sender] += signal.end - signal.start
    } else {
      wasted[signal.sender] = 0
    }

    expect outcomes[signal.sender].longest_stall >= wasted[signal.sender]
  }
}

// This takes what happened from the signals of a run that went on, so it needs no rule of its own
// for the ones that the end cuts off.
test "a run that's stopped early reports all that had happened by then" (seed: Int) {
  whole = random_scenario(seed)
  longer = CellModel.run(whole, seed)
  var rng = random.new(seed)
  for _ in 0..5 {
    cut = rng.between(1, whole.duration)

    // The shorter run wouldn't offer that frame, so it would be a different run.
    if whole.flows.any(flow => longer.offer_times(flow.sender).has(cut)) { continue }

    stopped = Scenario { ..whole, duration: cut }
    outcomes = outcomes_of(stopped, seed)
    expect simulate.measure(stopped, seed).outcomes == outcomes
    for id, outcome in outcomes {
      sent = longer.attempts().filter(each => each.signal.sender == id)
      arrived = sent.filter(each => has_arrived(whole, each, cut))
      expect outcome.counts.collisions == sent.count(each => has_collided(each, cut))
      expect outcome.counts.lost == arrived.count(each => each.fate is :lost(_))
      expect outcome.counts.delivered == arrived.count(each => each.fate is :delivered | :crossed)
      expect outcome.counts.abandoned
        == sent.count(each => each.fate is :abandoned and each.signal.end <= cut)

      // Only an attempt whose fate is still open gets the benefit of the doubt.
      known = sent.map(each => {
        is_known = has_collided(each, cut) or has_arrived(whole, each, cut)
        if is_known { each } else { Attempt { ..each, fate: :in_flight } }
      })

      expect outcome.longest_stall == plain_longest_stall(known, longer.offer_times(id), cut)
    }
  }
}

fn has_collided(attempt: Attempt, by: Int) -> Bool {
  attempt.signal.is_jammed() and attempt.signal.frame_stop <= by
}

fn has_arrived(scenario: Scenario, attempt: Attempt, by: Int) -> Bool {
  flow = scenario.flows[attempt.frame.flow]
  attempt.signal.end + scenario.travel_time(flow.sender, flow.receiver) <= by
}
