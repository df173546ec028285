import random
import ./input/parser
import ./network/backoff { Backoff }
import ./network/blind_spots
import ./network/scenario { Station }
import ./network/signals { Place, max_span }
import ./network/traffic { Flow, Pace }
import ./testing/cell_model { random_scenario, some_warmups }
import ./testing/edge_model
import ./testing/layouts { layout, one_frame }

const endless = Int.max_value()

// Rounds are tried in each room that `measure` uses, even on a scenario that doesn't suit them.
fn expect_agreement(given: Scenario, seed: Int) {
  expected = edge_model.results(given, seed)
  expect measure_with_trace(given, seed, _ => {}) == expected
  expect plain.measure(given, seed) == expected
  expect fast.measure_with_room<1024>(given, seed, endless) == expected
  if given.stations.size <= 64 {
    expect fast.measure_with_room<64>(given, seed, endless) == expected
  }

  // With less room, the lineup's ticks can be finer, so the smallest times reach the short cuts
  // too.
  if given.stations.size <= 8 {
    expect fast.measure_with_room<8>(given, seed, endless) == expected
  }
}

test "both simulators agree with the edge model on the cell model's scenarios" (seed: Int) {
  expect_agreement(random_scenario(seed), seed)
}

// Makes a scenario that's longer than the model could follow, at any scale of time, with up to more
// stations than the lineup's front holds. A coarse grid brings ties, and a fine one near ties.
fn larger_scenario(seed: Int) -> Scenario {
  var rng = random.new(seed)
  unit = [1, 1, 1000, 1_000_000, max_span / 4000][rng.below(5)]
  grid = [unit, 1][rng.below(2)]
  span = [0, 3, 12, 50, 400][rng.below(5)]
  count = [2, 3, 6, 12, 20, 70][rng.below(6)]
  stations = List.filled_by(count, id => {
    Station { name: "s{id}", place: (7 * unit + rng.below(span * unit + 1)) / grid * grid }
  })

  longest = [5, 60, 300][rng.below(3)]
  load = [1, 3, 10][rng.below(3)]
  flows = List.filled_by(rng.between(1, 2 * count), _ => {
    sender = rng.below(count)
    period = rng.between(1, min(load * count * longest, 4000)) * unit
    length = rng.between(unit, longest * unit) / grid * grid
    Flow {
      sender,
      receiver: (sender + rng.between(1, count - 1)) % count,
      bits: rng.between(1, 999),
      length,
      from: rng.below(2) * rng.below(2000) * unit,
      pace: [Pace.at_once, :periodic(period), :poisson(period), :nonstop][rng.below(4)],
      count: [1, 5, 40, Int.max_value()][rng.below(4)],
    }
  })

  Scenario {
    stations,
    flows,
    duration: rng.between(1, 4000) * unit,
    gap: rng.below(12) * rng.below(2) * unit,
    jam: rng.between(1, [4, 40][rng.below(2)]) * unit,
    backoff: Backoff {
      slot: rng.between(1, 60) * unit,
      max_doublings: rng.below(7),
      max_attempts: [1, 3, 16][rng.below(3)],
    },
  }
}

test "both simulators agree with the edge model on larger scenarios" (seed: Int) {
  set_time_limit(120s)
  expect_agreement(larger_scenario(seed), seed)
}

test "both simulators agree with the edge model after a warm-up" (seed: Int) {
  given = random_scenario(seed)
  for warmup in some_warmups(given, seed) { expect_agreement(Scenario { ..given, warmup }, seed) }
}

test "both simulators agree with the edge model after a larger scenario's warm-up" (seed: Int) {
  set_time_limit(120s)
  given = larger_scenario(seed)
  var rng = random.new(seed)
  warmup = rng.choice(some_warmups(given, seed)) else 0
  expect_agreement(Scenario { ..given, warmup }, seed)
}

test "a warm-up can end at any moment of a nonstop burst" {
  nonstop = Flow { ..one_frame(0, 1, 7, 3), pace: :nonstop, count: each(9, 99) }
  given = layout([0, each(0, 30)], List.filled(each(1, 2), nonstop), duration: 200)
  for warmup in 0..200 { expect_agreement(Scenario { ..given, warmup }, 1) }
}

// One station sends nonstop, with up to four more flows, and others send now and then. So there are
// bursts, which end at an offer, at a count, at another station's start or with the run.
fn bursty_scenario(seed: Int) -> Scenario {
  var rng = random.new(seed)
  span = [0, 3, 40, 400, 3000][rng.below(5)]
  places = List.filled_by(3, _ => Place(rng.below(3) * span))
  duration = rng.between(1, 2500)
  flows = List.filled_by(rng.between(1, 5), index => {
    sender = if index == 0 or rng.below(3) > 0 { 0 } else { rng.between(1, 2) }
    period = rng.between(50, 1500)
    paces = [Pace.nonstop, :nonstop, :at_once, :periodic(period), :poisson(period)]
    pace = if index == 0 { Pace.nonstop } else { paces[rng.below(5)] }
    length = [rng.between(1, 9), rng.between(1, 9), rng.between(1, 900)][rng.below(3)]
    Flow {
      ..one_frame(sender, (sender + rng.between(1, 2)) % 3, length, rng.below(2) * rng.below(2600)),
      pace,
      count: if pace is :at_once { 2 } else { [3, 30, 9999, 9999][rng.below(4)] },
    }
  })

  Scenario { ..layout(places, flows, duration), gap: rng.below(3) * 2 }
}

test "both simulators agree with the edge model where there are bursts" (seed: Int) {
  set_time_limit(120s)
  given = bursty_scenario(seed)
  expect_agreement(given, seed)
  var rng = random.new(seed)
  warmup = rng.choice(some_warmups(given, seed)) else 0
  expect_agreement(Scenario { ..given, warmup }, seed)
}

test "another station can become ready at any moment of a burst" {
  set_time_limit(120s)
  nonstop = Flow { ..one_frame(0, 1, 3, 0), pace: :nonstop, count: 99 }
  others = each(List<Flow>(), [Flow { ..nonstop, length: 2 }])
  gap = each(0, 2)
  for from in 150..190 {
    flows = [nonstop, one_frame(1, 0, 3, from)] + others
    expect_agreement(Scenario { ..layout([0, 12], flows, duration: 185), gap }, 1)
  }
}

test "both simulators agree with the edge model on many of both" {
  set_time_limit(120s)
  for seed in 0..400 { expect_agreement(random_scenario(seed), seed) }
  for seed in 0..30 { expect_agreement(larger_scenario(seed), seed) }
}

test "both simulators agree with the edge model when times are at their limits" (seed: Int) {
  var rng = random.new(seed)
  times = [1, max_span / 50, max_span / 3, max_span - 1, max_span]
  places = List.filled_by(3, _ => Place(times[rng.below(5)] * rng.below(2)))
  flows = List.filled_by(4, index => Flow {
    ..one_frame(
      index % 3,
      (index + 1) % 3,
      times[rng.below(5)],
      times[rng.below(5)] * rng.below(2),
    ),
    pace: [Pace.at_once, :nonstop, :poisson(times[rng.below(5)])][rng.below(3)],
    count: 5,
  })

  extreme = Scenario {
    ..layout(places, flows, duration: times[rng.between(2, 4)]),
    gap: times[rng.below(5)] * rng.below(2),
    jam: times[rng.below(5)],
    backoff: Backoff { slot: times[rng.below(5)], max_doublings: 1, max_attempts: 3 },
  }

  expect_agreement(extreme, seed)
  expect_agreement(
    Scenario { ..extreme, warmup: min(times[rng.below(5)], extreme.duration - 1) },
    seed,
  )
}

test "the results are the same on both sides of each limit on the stations" {
  set_time_limit(120s)
  count = each(0, 64, 65, 1024, 1025)
  senders = List.filled_by(min(count, 20), n => count - 1 - 3 * n)
  flows = senders.map(sender => Flow { ..one_frame(sender, 0, 300, 0), pace: :nonstop, count: 3 })
  crowd = layout(List.filled_by(count, id => Place(id % 200)), flows)
  expect measure(crowd, 1) == measure_with_trace(crowd, 1, _ => {})
  expect measure(crowd, 1) == edge_model.results(crowd, 1)
}

test "on a long cable, rounds give up just if it holds many signals" {
  set_time_limit(120s)
  (period, is_light) = each((100_000, true), (30, false))
  flows = List.filled_by(4, id => {
    Flow { ..one_frame(id, 3 - id, 5, 0), pace: :poisson(period), count: 3000 }
  })

  given = layout([0, 1000, 2000, 3000], flows, duration: 2000 * period)
  expect (try_fast(given, 1) is not none) == is_light
  expect measure(given, 1) == measure_with_trace(given, 1, _ => {})
}

test "a nonstop station's stall is cut short if the run ends within its first gap" {
  nonstop = Flow { ..one_frame(0, 1, 300, 0), pace: :nonstop, count: 9 }
  short_run = Scenario { ..layout([0, 0], [nonstop], duration: 320), gap: 50 }
  expect measure(short_run, 1).outcomes[0].longest_stall == 20
}

// The front holds 64 stations, so the 65th's time is the lineup's horizon.
test "a station that's ready at the horizon, just as an edge reaches it, collides" {
  var text = "cable 2.5km\nduration 100ms\n"
  for i in 0..64 {
    text.add("station s{i} at 0\nsend 64B from s{i} to far at {i}ms\n")
  }

  text.add("station far at 2.5km\nsend 64B from far to s0 at 63012.5us\n")
  given = parser.parse(text)
  outcomes = measure(given, 1).outcomes
  expect outcomes[63].counts.collisions > 0 and outcomes[64].counts.collisions > 0
  expect_agreement(given, 1)
}

// A key has 32 bits, so the horizon is also where the keys run out.
test "stations that are ready around the last key are still played in order" {
  room = each(64, 1024)
  last_key = (1 << 32) - 2 * room
  late = last_key + each(-1, 0, 1)
  early = late - 100 - each(-1, 0, 1)
  flows = [one_frame(0, 1, 300, 0), one_frame(1, 2, 300, early), one_frame(2, 0, 300, late)]
  expect_agreement(layout([50, 0, 100], flows, duration: 1 << 33), 1)
}

// More stations than the front holds send now and then, at times and places on a grid, so that an
// edge often reaches a station just as it's ready.
fn quiet_crowd(seed: Int) -> Scenario {
  var rng = random.new(seed)
  unit = [1, 1000, 1 << 30][rng.below(3)]
  count = [64, 65, 66, 130][rng.below(4)]
  places = List.filled_by(count, _ => Place(rng.below(3) * unit))
  var flows = List<Flow>(), time = 0
  for sender in 0..count {
    time += [0, 1, 2, 2, 30, 30][rng.below(6)] * unit
    flows.push(Flow {
      ..one_frame(sender, (sender + 1) % count, [1, 5][rng.below(2)] * unit, time),
      pace: [Pace.nonstop, :periodic(30 * unit), :periodic(600 * unit)][rng.below(3)],
      count: [1, 1, 1, 6][rng.below(4)],
    })
  }

  Scenario {
    ..layout(places, flows, duration: time + 600 * unit),
    gap: rng.below(2) * unit,
    jam: unit,
    backoff: Backoff { slot: 4 * unit, max_doublings: 3, max_attempts: 5 },
  }
}

test "both simulators agree with the edge model on a quiet crowd" (seed: Int) {
  set_time_limit(120s)
  expect_agreement(quiet_crowd(seed), seed)
}

test "rounds lose no frame, and miss no collision, that wasn't warned of" (seed: Int) {
  set_time_limit(120s)
  for given in [random_scenario(seed), larger_scenario(seed)] {
    spots = blind_spots.find(given)
    var can_lose = Set<Int>(), can_cross = Set<Int>()
    for index, flow in given.flows {
      spot = spots[index] else continue
      can_cross.add(flow.sender)
      if spot.can_lose { can_lose.add(flow.sender) }
    }

    for id, outcome in measure(given, seed).outcomes {
      expect outcome.counts.lost == 0 or can_lose.has(id)
      expect outcome.counts.crossed == 0 or can_cross.has(id)
    }
  }
}
