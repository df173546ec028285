import ../network/backoff { Backoff }
import ../network/traffic { Flow }
import ../simulate
import ../testing/layouts { attempts_of, layout, one_frame }
import ../testing/random_scenarios { random_scenario, some_warmups }
import ./outcome { Results }

fn results_after(warmup: Span, given: Scenario, seed: Int = 1) -> Results {
  simulate.measure_with_trace(Scenario { ..given, warmup }, seed, _ => {})
}

// The frame is offered at 10, is sent by 30 and has arrived at 130.
fn one_delivery(warmup: Span) -> (i128, Int, i128, i128) {
  outcome = results_after(warmup, layout([0, 100], [one_frame(0, 1, 20, 10)])).outcomes[0]
  counts = outcome.counts
  (outcome.offered, counts.delivered, counts.delivered_bits, counts.total_delay)
}

test one_delivery {
  10  => (1, 1, 20, 120)
  30  => (1, 1, 20, 120)
  129 => (1, 1, 20, 120)
  130 => (0, 0, 0, 0)
}

// The second station hears a collision at 100, and gives up when its jam ends at 104.
fn one_abandonment(warmup: Span) -> (i128, Int, Int) {
  given = Scenario {
    ..layout([0, 100], [one_frame(0, 1, 300, 0), one_frame(1, 0, 300, 70)]),
    backoff: Backoff { slot: 1, max_doublings: 0, max_attempts: 1 },
  }

  outcome = results_after(warmup, given).outcomes[1]
  (outcome.offered, outcome.counts.abandoned, outcome.counts.collisions)
}

test one_abandonment {
  100 => (1, 1, 1)
  101 => (1, 1, 0)
  103 => (1, 1, 0)
  104 => (0, 0, 0)
}

test "frames that are offered as the warm-up ends, and collide at once, keep their collisions" {
  warmup = each(0, 50)
  given = layout([0, 0], [one_frame(0, 1, 20, warmup), one_frame(1, 0, 20, warmup)])
  expect results_after(warmup, given) == results_after(0, given)
}

test "a lost frame is the first loss until its last bit has arrived" {
  given = layout([0, 100], [one_frame(0, 1, 20, 0), one_frame(1, 0, 20, 90)])
  expect results_after(119, given).first_loss?.signal.start == 0
  expect results_after(120, given).first_loss is none
}

test "a frame that's only crossed after it has arrived is left out with its crossing" {
  given = layout([0, 1, 100], [one_frame(0, 1, 20, 0), one_frame(2, 1, 5, 90)])
  expect results_after(20, given).outcomes[0].counts.crossed == 1
  expect results_after(21, given).outcomes[0].counts == Counts {}
}

test "a queue from the warm-up is still offered and waiting after it" {
  ten_frames = Flow { ..one_frame(0, 1, 20, 0), count: 10 }
  outcome = results_after(159, layout([0, 100], [ten_frames], duration: 160)).outcomes[0]
  expect (outcome.offered, outcome.waiting, outcome.counts.delivered) == (8, 8, 0)
}

// Returns the figures that a warm-up mustn't change.
fn whole_run(outcome: Outcome) -> (i128, Int) { (outcome.waiting, outcome.longest_stall) }

test "a warm-up changes no attempt and no stall, and hides no station" (seed: Int) {
  given = random_scenario(seed)
  for warmup in some_warmups(given, seed) {
    expect attempts_of(Scenario { ..given, warmup }, seed) == attempts_of(given, seed)
    whole = results_after(0, given, seed).outcomes
    for id, left in results_after(warmup, given, seed).outcomes {
      expect whole_run(left) == whole_run(whole[id])
      expect left.has_nothing_delivered()
        == (whole[id].has_nothing_delivered() or (left.offered > 0 and left.counts.delivered == 0))
    }
  }
}
