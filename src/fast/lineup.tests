import random

const room = 256

// Checks the front's bounds and the horizon against every station's time.
fn expect_order(lineup: Lineup<room>, times: [Int], tick: Int) {
  var rest = copy times
  expect times.all(time => time >= lineup.floor())
  for rank in 0..row_size {
    expect rest.all(time => time >= min(lineup.bound(rank), lineup.horizon))
    if not lineup.has(rank) { break }
    id = lineup.id(rank)
    expect lineup.ready_at(id) == rest[id]
    expect 0 <= rest[id] - lineup.bound(rank) < tick
    rest[id] = never_time
  }
}

test "stations come out by their times, however many there are and however far apart" (seed: Int) {
  var rng = random.new(seed)
  count = [1, 2, 17, 64, 65, 150][rng.below(6)]
  precision = [1, 5000, 1 << 40][rng.below(3)]
  tick = max(precision, room)
  spread = [1, 40, 20_000, 1 << 31, 1 << 50][rng.below(5)]
  var times = List.filled_by(count, _ => rng.below(spread))
  var lineup = Lineup.new<room>(count, precision)
  for id, time in times { lineup.add(id, time) }

  for _ in 0..60 {
    if not lineup.has(0) or rng.below(8) == 0 { expect lineup.refill(signals.max_span) }
    expect_order(lineup, times, tick)
    first = lineup.id(0)
    if rng.below(2) == 0 {
      times[first] += rng.below(spread)
      lineup.delay_first(first, times[first])
      continue
    }

    var taken = List<Int>()
    if lineup.has(1) and rng.below(3) == 0 {
      taken = [first, lineup.id(1)]
      lineup.take_pair()
    } else {
      limit = times[first] + rng.below(spread) / [1, 50][rng.below(2)]
      while lineup.take_next(taken.size, limit) is some(id) {
        expect lineup.ready_at(id) == times[id] < limit + tick
        taken.push(id)
      }

      for id, time in times { expect taken.count(each => each == id) == 1 or time > limit }
    }

    for id in taken {
      times[id] += rng.below(spread)
      lineup.put_back(id, times[id])
    }
  }
}

test "there's nothing to refill with once every station is ready too late" {
  var lineup = Lineup.new<2>(2, 1)
  lineup.add(0, 11)
  lineup.add(1, never_time)
  expect not lineup.refill(10) and lineup.refill(11)
  expect lineup.id(0) == 0 and not lineup.has(1)
}
