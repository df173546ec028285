// The scenarios that the tests draw from a seed.
import random
import ../network/backoff { Backoff }
import ../network/scenario { Scenario, Station }
import ../network/signals { Place, Span, max_span }
import ../network/traffic { Flow, Pace }
import ./layouts { attempts_of, layout, one_frame }

// `random_scenario` puts its stations before this place, so that the cell model can follow it.
pub const small_cable = 25

// Makes a busy scenario with many ties, whose frames are often shorter than the cable.
pub fn random_scenario(seed: Int) -> Scenario {
  var rng = random.new(seed)
  grid = [1, 1, 4, 12][rng.below(4)]
  stations = List.filled_by(rng.between(2, 6), id => {
    Station { name: "s{id}", place: rng.below(small_cable) / grid * grid }
  })

  longest = [4, 20, 70][rng.below(3)]
  flows = List.filled_by(rng.between(1, 7), _ => {
    sender = rng.below(stations.size)
    period = rng.between(1, 90)
    length = rng.between(2, longest)
    Flow {
      sender,
      receiver: (sender + rng.between(1, stations.size - 1)) % stations.size,
      bits: length,
      length,
      from: rng.below(2) * rng.below(60),
      pace: [Pace.at_once, :periodic(period), :poisson(period), :nonstop][rng.below(4)],
      count: rng.between(1, 12),
    }
  })

  Scenario {
    stations,
    flows,
    duration: rng.between(1, 400),
    gap: rng.below(2) * rng.below(12),
    jam: rng.between(1, [3, 60][rng.below(2)]),
    backoff: Backoff {
      slot: rng.between(1, 30),
      max_doublings: rng.below(4),
      max_attempts: rng.between(1, 5),
    },
  }
}

// Makes a scenario that's longer than the cell model could follow, at any scale of time, with up to
// more stations than the lineup's front holds. A coarse grid brings ties, and a fine one near ties.
pub fn larger_scenario(seed: Int) -> Scenario {
  var rng = random.new(seed)
  unit = [1, 1, 1000, 1_000_000, max_span / 4000][rng.below(5)]
  grid = [unit, 1][rng.below(2)]
  span = [0, 3, 12, 50, 400][rng.below(5)]
  count = [2, 3, 6, 12, 20, 70][rng.below(6)]
  stations = List.filled_by(count, id => {
    Station { name: "s{id}", place: (7 * unit + rng.below(span * unit + 1)) / grid * grid }
  })

  longest = [5, 60, 300][rng.below(3)]
  load = [1, 3, 10][rng.below(3)]
  flows = List.filled_by(rng.between(1, 2 * count), _ => {
    sender = rng.below(count)
    period = rng.between(1, min(load * count * longest, 4000)) * unit
    length = rng.between(unit, longest * unit) / grid * grid
    Flow {
      sender,
      receiver: (sender + rng.between(1, count - 1)) % count,
      bits: rng.between(1, 999),
      length,
      from: rng.below(2) * rng.below(2000) * unit,
      pace: [Pace.at_once, :periodic(period), :poisson(period), :nonstop][rng.below(4)],
      count: [1, 5, 40, Int.max_value()][rng.below(4)],
    }
  })

  Scenario {
    stations,
    flows,
    duration: rng.between(1, 4000) * unit,
    gap: rng.below(12) * rng.below(2) * unit,
    jam: rng.between(1, [4, 40][rng.below(2)]) * unit,
    backoff: Backoff {
      slot: rng.between(1, 60) * unit,
      max_doublings: rng.below(7),
      max_attempts: [1, 3, 16][rng.below(3)],
    },
  }
}

// One station sends nonstop, with up to four more flows, and others send now and then. So there are
// bursts, which end at an offer, at a count, at another station's start or with the run.
pub fn bursty_scenario(seed: Int) -> Scenario {
  var rng = random.new(seed)
  span = [0, 3, 40, 400, 3000][rng.below(5)]
  places = List.filled_by(3, _ => Place(rng.below(3) * span))
  duration = rng.between(1, 2500)
  flows = List.filled_by(rng.between(1, 5), index => {
    sender = if index == 0 or rng.below(3) > 0 { 0 } else { rng.between(1, 2) }
    period = rng.between(50, 1500)
    paces = [Pace.nonstop, :nonstop, :at_once, :periodic(period), :poisson(period)]
    pace = if index == 0 { Pace.nonstop } else { paces[rng.below(5)] }
    length = [rng.between(1, 9), rng.between(1, 9), rng.between(1, 900)][rng.below(3)]
    Flow {
      ..one_frame(sender, (sender + rng.between(1, 2)) % 3, length, rng.below(2) * rng.below(2600)),
      pace,
      count: if pace is :at_once { 2 } else { [3, 30, 9999, 9999][rng.below(4)] },
    }
  })

  Scenario { ..layout(places, flows, duration), gap: rng.below(3) * 2 }
}

// More stations than the front holds send now and then, at times and places on a grid, so that an
// edge often reaches a station just as it's ready.
pub fn quiet_crowd(seed: Int) -> Scenario {
  var rng = random.new(seed)
  unit = [1, 1000, 1 << 30][rng.below(3)]
  count = [64, 65, 66, 130][rng.below(4)]
  places = List.filled_by(count, _ => Place(rng.below(3) * unit))
  var flows = List<Flow>(), time = 0
  for sender in 0..count {
    time += [0, 1, 2, 2, 30, 30][rng.below(6)] * unit
    flows.push(Flow {
      ..one_frame(sender, (sender + 1) % count, [1, 5][rng.below(2)] * unit, time),
      pace: [Pace.nonstop, :periodic(30 * unit), :periodic(600 * unit)][rng.below(3)],
      count: [1, 1, 1, 6][rng.below(4)],
    })
  }

  Scenario {
    ..layout(places, flows, duration: time + 600 * unit),
    gap: rng.below(2) * unit,
    jam: unit,
    backoff: Backoff { slot: 4 * unit, max_doublings: 3, max_attempts: 5 },
  }
}

pub const extreme_times = [1, max_span / 50, max_span / 3, max_span - 1, max_span]

// Makes a scenario whose times are at or near their limits.
pub fn extreme_scenario(edit rng: random.Rng) -> Scenario {
  times = extreme_times
  places = List.filled_by(3, _ => Place(times[rng.below(5)] * rng.below(2)))
  flows = List.filled_by(4, index => Flow {
    ..one_frame(
      index % 3,
      (index + 1) % 3,
      times[rng.below(5)],
      times[rng.below(5)] * rng.below(2),
    ),
    pace: [Pace.at_once, :nonstop, :poisson(times[rng.below(5)])][rng.below(3)],
    count: 5,
  })

  Scenario {
    ..layout(places, flows, duration: times[rng.between(2, 4)]),
    gap: times[rng.below(5)] * rng.below(2),
    jam: times[rng.below(5)],
    backoff: Backoff { slot: times[rng.below(5)], max_doublings: 1, max_attempts: 3 },
  }
}

// Returns a warm-up of any length, and some that end just as something happens, or a picosecond
// off.
pub fn some_warmups(scenario: Scenario, seed: Int) -> List<Span> {
  var rng = random.new(seed), times: List<Int> = [rng.below(scenario.duration)]
  attempts = attempts_of(scenario, seed)
  if rng.choice(attempts) is some(attempt) {
    flow = scenario.flows[attempt.frame.flow]
    signal = attempt.signal
    arrival = signal.end + scenario.travel_time(flow.sender, flow.receiver)
    for time in [signal.frame_stop, if signal.is_jammed() { signal.end } else { arrival }] {
      times.push(time + rng.between(-1, 1))
    }
  }

  times.filter(time => 0 < time < scenario.duration).map(time => Span(time))
}
