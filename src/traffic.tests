import ./signals { max_span }

fn flow(pace: Pace, from: Span = 0, count: Count = Int.max_value()) -> Flow {
  Flow { sender: 0, receiver: 1, bits: 8, length: 8, from, pace, count }
}

// Removes each frame 3 ps after it's offered, and returns each one's flow and time.
fn drain(flows: [Flow], duration: Span, seed: Int = 1) -> List<(Int, Int)> {
  var queue = copy queues(flows, 2, duration, seed)[0], offers = List<(Int, Int)>()
  while queue.first() is some(frame) {
    offers.push((frame.flow, frame.offered_at))
    queue.remove_first(frame.offered_at + 3)
  }

  expect queue.departures() == offers.size and queue.backlog() == 0
  offers
}

test "each pace offers its frames until its count or the run's end" {
  expect drain([flow(:at_once, from: 5, count: 2)], 30) == [(0, 5), (0, 5)]
  expect drain([flow(:at_once, from: 30, count: 2)], 30).is_empty()
  expect drain([flow(:periodic(10))], 30) == [(0, 0), (0, 10), (0, 20)]
  expect drain([flow(:periodic(10), from: 1, count: 2)], 30) == [(0, 1), (0, 11)]
  expect drain([flow(:nonstop, from: 21)], 30) == [(0, 21), (0, 24), (0, 27)]
}

test "a station's flows are merged, oldest first" {
  other_station = Flow { ..flow(:nonstop), sender: 1, receiver: 0 }
  expect drain([flow(:periodic(10)), other_station, flow(:periodic(5))], 15)
    == [(0, 0), (2, 0), (2, 5), (0, 10), (2, 10)]
}

test "Poisson waits have the right mean, and the right share of long ones" {
  times = drain([flow(:poisson(1000))], 10_000_000).map(offer => offer.1)
  var long_waits = 0
  for i in 1..times.size { long_waits += Int(times[i] - times[i - 1] > 1000) }

  // The expected counts are 10,000 and 10,000 / e, give or take 100 and 60.
  expect 9700 < times.size < 10_300
  expect 3500 < long_waits < 3860
}

type Period = Int where 1 <= it <= 40

test "the backlog is the number of frames that draining the queue finds" (
  period: Period,
  from: u8,
  count: Period,
  duration: u8,
  seed: Int,
) {
  for pace in [Pace.at_once, :periodic(period), :poisson(period)] {
    flows = [flow(pace, from, count)]
    expect queues(flows, 2, duration, seed)[0].backlog() == drain(flows, duration, seed).size
  }
}

test "a backlog can be too large for an Int" {
  flows = [flow(:at_once), flow(:at_once), flow(:periodic(1)), flow(:nonstop)]
  expect queues(flows, 2, max_span, 1)[0].backlog() == 2 * i128(Int.max_value()) + max_span + 1
}
