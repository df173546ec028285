fn flow(pace: Pace, from: Span = 0, count: Count = Int.max_value()) -> Flow {
  Flow { sender: 0, receiver: 1, bits: 8, length: 8, from, pace, count }
}

// Removes each frame 3 ps after it's offered, and returns each one's flow and time.
fn drain(flows: [Flow], duration: Span, seed: Int = 1) -> List<(Int, Int)> {
  var queue = copy queues(flows, 2, duration, seed)[0], offers = List<(Int, Int)>()
  while queue.first() is some(frame) {
    offers.push((frame.flow, frame.offered_at))
    queue.remove_first(min(frame.offered_at + 3, max_span))
  }

  expect queue.departures() == offers.size and queue.backlog() == 0
  offers
}

test "each pace offers its frames until its count or the run's end" {
  expect drain([flow(:at_once, from: 5, count: 2)], 30) == [(0, 5), (0, 5)]
  expect drain([flow(:at_once, from: 30, count: 2)], 30).is_empty()
  expect drain([flow(:periodic(10))], 30) == [(0, 0), (0, 10), (0, 20)]
  expect drain([flow(:periodic(10), from: 1, count: 2)], 30) == [(0, 1), (0, 11)]
  expect drain([flow(:nonstop, from: 21)], 30) == [(0, 21), (0, 24), (0, 27)]
}

test "a station's flows are merged, oldest first" {
  other_station = Flow { ..flow(:nonstop), sender: 1, receiver: 0 }
  expect drain([flow(:periodic(10)), other_station, flow(:periodic(5))], 15)
    == [(0, 0), (2, 0), (2, 5), (0, 10), (2, 10)]
}

test "Poisson waits have the right mean, and the right share of long ones" {
  times = drain([flow(:poisson(1000))], 10_000_000).map(offer => offer.1)
  var long_waits = 0
  for i in 1..times.size { long_waits += Int(times[i] - times[i - 1] > 1000) }

  // The expected counts are 10,000 and 10,000 / e, give or take 100 and 60.
  expect 9700 < times.size < 10_300
  expect 3500 < long_waits < 3860
}

type Period = Int where 1 <= it <= 40

test "the backlog is the number of frames that draining the queue finds" (
  period: Period,
  from: u8,
  count: Period,
  duration: u8,
  seed: Int,
) {
  for pace in [Pace.at_once, :periodic(period), :poisson(period)] {
    flows = [flow(pace, from, count)]
    expect queues(flows, 2, duration, seed)[0].backlog() == drain(flows, duration, seed).size
  }
}

test "a backlog can be too large for an Int" {
  flows = [flow(:at_once), flow(:at_once), flow(:periodic(1)), flow(:nonstop)]
  expect queues(flows, 2, max_span, 1)[0].backlog() == 2 * i128(Int.max_value()) + max_span + 1
}

// Returns a flow's offers, one draw at a time, with the flow's index beside each.
fn plain_offers(index: Size, planned: Flow, duration: Span, seed: Int) -> List<(Int, Int)> {
  var rng = random.stream(seed, 2 * index + 1), time = i128(planned.from)
  var offers = List<(Int, Int)>()
  for n in 0..planned.count {
    match planned.pace {
      :at_once | :nonstop => {}
      :periodic(period) => if n > 0 { time += period }
      :poisson(mean) =>
        time += (-F64(mean) * (1.0 - rng.float()).ln()).round().to_int() else Int.max_value()
    }

    if time >= duration { break }
    offers.push((index, Int(time)))
  }

  offers
}

test "offers are the same as if each were drawn alone, and sorted" (seed: Int) {
  var rng = random.new(seed)
  unit = [1, 1000, 10_000_000_000, max_span / 400][rng.below(4)]
  duration = rng.between(1, 400) * unit
  flows = List.filled_by(rng.between(1, 4), _ => {
    period = rng.between(1, [3, 400][rng.below(2)]) * unit
    pace = [Pace.at_once, :periodic(period), :poisson(period), :poisson(period)][rng.below(4)]
    flow(pace, rng.below(3) * unit, [1, 31, 32, 33, 64, 300][rng.below(6)])
  })

  var expected = List<(Int, Int)>()
  for index, planned in flows {
    expected.append(plain_offers(index, planned, duration, seed))
  }

  expect drain(flows, duration, seed) == expected.sorted_by(offer => offer.1)
  expect queues(flows, 2, duration, seed)[0].backlog() == expected.size
}

fn cycle_of(burst: Burst) -> List<CycleFrame> { [burst.first] + copy burst.rest }

// Takes a burst even if it's too short to be worth looking for.
fn any_burst(edit queue: Queue, room: Room) -> Burst? {
  match queue.mix {
    :no_nonstop => none
    :one_nonstop_alone => queue.take_burst(room)
    :nonstop_among_others => queue.find_burst(room)
  }
}

// Sends each frame as soon as a gap of 2 allows, and returns each one's flow, offer and start.
fn send_all(flows: [Flow], duration: Span, seed: Int, burst_room: Int) -> List<(Int, Int, Int)> {
  var queue = copy queues(flows, 2, duration, seed)[0], sent = List<(Int, Int, Int)>(), ready = 0
  while queue.first() is some(frame) and max(ready, frame.offered_at) < duration {
    start = max(ready, frame.offered_at)
    until = min(start + burst_room, duration - 1)
    room = Room { start, gap: 2, start_limit: until + 1, end_limit: until + 1 }
    if any_burst(edit queue, room) is some(burst) {
      expect burst.end <= until
      for nth in 1..=burst.cycles {
        for each in cycle_of(burst) {
          offered_at = if nth == 1 { Int(each.offered_at) } else { burst.end_of(each, nth - 1) }
          sent.push((each.flow, offered_at, each.start + (nth - 1) * burst.period))
        }
      }

      ready = burst.end + 2
    } else {
      sent.push((frame.flow, frame.offered_at, start))
      ready = start + queue.length + 2
      queue.remove_first(ready - 2)
    }
  }

  expect queue.departures() == sent.size
  sent
}

test "bursts have just the frames that would be sent one at a time" (seed: Int) {
  var rng = random.new(seed)
  flows = List.filled_by(rng.between(1, 5), _ => {
    period = rng.between(20, 300)
    pace = [Pace.at_once, :periodic(period), :poisson(period), :nonstop][min(rng.below(6), 3)]
    Flow {
      ..flow(pace, rng.below(2) * rng.below(200), [1, 2, 9, 999][rng.below(4)]),
      length: rng.between(1, 4),
    }
  })

  duration = rng.between(1, 600)
  expect send_all(flows, duration, seed, burst_room: each(9, 70, 600))
    == send_all(flows, duration, seed, burst_room: 0)
}

test "two nonstop flows alternate until another frame is offered" {
  flows = [flow(:nonstop), flow(:at_once, from: 1000, count: 1), flow(:nonstop)]
  var queue = copy queues(flows, 2, 5000, 1)[0]
  burst = queue.take_burst(Room { start: 0, gap: 2, start_limit: 5000, end_limit: 5000 })
    else panic("there's room")
  expect cycle_of(burst).map(frame => frame.flow) == [0, 2]
    and burst.cycles == 50
    and burst.end == 998
}

// The frames start at 0, 10, 20 and so on, and each ends 8 later.
fn lone_burst_frames(start_limit: Span, end_limit: Span) -> Int? {
  var queue = copy queues([flow(:nonstop, count: 6)], 2, 5000, 1)[0]
  queue.take_burst(Room { start: 0, gap: 2, start_limit, end_limit })?.frames()
}

test lone_burst_frames {
  0, 999   => none
  999, 8   => none
  1, 9     => 1
  20, 999  => 2
  21, 999  => 3
  999, 28  => 2
  999, 29  => 3
  999, 999 => 5
}
