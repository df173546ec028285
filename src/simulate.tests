import random
import ./input/parser
import ./network/signals { Place }
import ./network/traffic { Flow }
import ./testing/edge_model
import ./testing/layouts { layout, one_frame }
import ./testing/random_scenarios {
  bursty_scenario, extreme_scenario, extreme_times, larger_scenario, quiet_crowd, random_scenario,
  some_warmups,
}

const endless = Int.max_value()

// Compares every way of running a scenario with the edge model. The fast simulator is tried with
// each capacity that it uses, even on a scenario that doesn't suit it.
fn expect_edge_model_results(given: Scenario, seed: Int) {
  expected = edge_model.results(given, seed)
  expect measure_with_trace(given, seed, _ => {}) == expected
  expect plain.measure(given, seed) == expected
  expect fast.measure_with_capacity<1024>(given, seed, endless) == expected
  if given.stations.size <= 64 {
    expect fast.measure_with_capacity<64>(given, seed, endless) == expected
  }

  // With less capacity, the lineup's ticks can be finer, so the smallest times reach the short cuts
  // too.
  if given.stations.size <= 8 {
    expect fast.measure_with_capacity<8>(given, seed, endless) == expected
  }
}

test "both simulators agree with the edge model on the cell model's scenarios" (seed: Int) {
  expect_edge_model_results(random_scenario(seed), seed)
}

test "both simulators agree with the edge model on larger scenarios" (seed: Int) {
  set_time_limit(120s)
  expect_edge_model_results(larger_scenario(seed), seed)
}

test "both simulators agree with the edge model after a warm-up" (seed: Int) {
  given = random_scenario(seed)
  for warmup in some_warmups(given, seed) {
    expect_edge_model_results(Scenario { ..given, warmup }, seed)
  }
}

test "both simulators agree with the edge model after a larger scenario's warm-up" (seed: Int) {
  set_time_limit(120s)
  given = larger_scenario(seed)
  var rng = random.new(seed)
  warmup = rng.choice(some_warmups(given, seed)) else 0
  expect_edge_model_results(Scenario { ..given, warmup }, seed)
}

test "a warm-up can end at any moment of a nonstop burst" {
  nonstop = Flow { ..one_frame(0, 1, 7, 3), pace: :nonstop, count: each(9, 99) }
  given = layout([0, each(0, 30)], List.filled(each(1, 2), nonstop), duration: 200)
  for warmup in 0..200 { expect_edge_model_results(Scenario { ..given, warmup }, 1) }
}

test "both simulators agree with the edge model where there are bursts" (seed: Int) {
  set_time_limit(120s)
  given = bursty_scenario(seed)
  expect_edge_model_results(given, seed)
  var rng = random.new(seed)
  warmup = rng.choice(some_warmups(given, seed)) else 0
  expect_edge_model_results(Scenario { ..given, warmup }, seed)
}

test "another station can become ready at any moment of a burst" {
  set_time_limit(120s)
  nonstop = Flow { ..one_frame(0, 1, 3, 0), pace: :nonstop, count: 99 }
  others = each(List<Flow>(), [Flow { ..nonstop, length: 2 }])
  gap = each(0, 2)
  for from in 150..190 {
    flows = [nonstop, one_frame(1, 0, 3, from)] + others
    expect_edge_model_results(Scenario { ..layout([0, 12], flows, duration: 185), gap }, 1)
  }
}

test "both simulators agree with the edge model on many of both" {
  set_time_limit(120s)
  for seed in 0..400 { expect_edge_model_results(random_scenario(seed), seed) }
  for seed in 0..30 { expect_edge_model_results(larger_scenario(seed), seed) }
}

test "both simulators agree with the edge model when times are at their limits" (seed: Int) {
  var rng = random.new(seed)
  extreme = extreme_scenario(edit rng)
  expect_edge_model_results(extreme, seed)
  expect_edge_model_results(
    Scenario { ..extreme, warmup: min(extreme_times[rng.below(5)], extreme.duration - 1) },
    seed,
  )
}

test "the results are the same on both sides of each limit on the stations" {
  set_time_limit(120s)
  count = each(0, 64, 65, 1024, 1025)
  senders = List.filled_by(min(count, 20), n => count - 1 - 3 * n)
  flows = senders.map(sender => Flow { ..one_frame(sender, 0, 300, 0), pace: :nonstop, count: 3 })
  crowd = layout(List.filled_by(count, id => Place(id % 200)), flows)
  expect measure(crowd, 1) == measure_with_trace(crowd, 1, _ => {})
  expect measure(crowd, 1) == edge_model.results(crowd, 1)
}

test "on a long cable, the fast simulator gives up just if it holds many signals" {
  set_time_limit(120s)
  (period, is_light) = each((100_000, true), (30, false))
  flows = List.filled_by(4, id => {
    Flow { ..one_frame(id, 3 - id, 5, 0), pace: :poisson(period), count: 3000 }
  })

  given = layout([0, 1000, 2000, 3000], flows, duration: 2000 * period)
  expect (try_fast(given, 1) is not none) == is_light
  expect measure(given, 1) == measure_with_trace(given, 1, _ => {})
}

test "a nonstop station's stall is cut short if the run ends within its first gap" {
  nonstop = Flow { ..one_frame(0, 1, 300, 0), pace: :nonstop, count: 9 }
  short_run = Scenario { ..layout([0, 0], [nonstop], duration: 320), gap: 50 }
  expect measure(short_run, 1).outcomes[0].longest_stall == 20
}

// The front holds 64 stations, so the 65th's time is the lineup's horizon.
test "a station that's ready at the horizon, just as an edge reaches it, collides" {
  var text = "cable 2.5km\nduration 100ms\n"
  for i in 0..64 {
    text.add("station s{i} at 0\nsend 64B from s{i} to far at {i}ms\n")
  }

  text.add("station far at 2.5km\nsend 64B from far to s0 at 63012.5us\n")
  given = parser.parse(text)
  outcomes = measure(given, 1).outcomes
  expect outcomes[63].counts.collisions > 0 and outcomes[64].counts.collisions > 0
  expect_edge_model_results(given, 1)
}

// A key has 32 bits, so the horizon is also where the keys run out.
test "stations that are ready around the last key are still played in order" {
  capacity = each(64, 1024)
  last_key = (1 << 32) - 2 * capacity
  late = last_key + each(-1, 0, 1)
  early = late - 100 - each(-1, 0, 1)
  flows = [one_frame(0, 1, 300, 0), one_frame(1, 2, 300, early), one_frame(2, 0, 300, late)]
  expect_edge_model_results(layout([50, 0, 100], flows, duration: 1 << 33), 1)
}

test "both simulators agree with the edge model on a quiet crowd" (seed: Int) {
  set_time_limit(120s)
  expect_edge_model_results(quiet_crowd(seed), seed)
}
