import ../network/backoff { Backoff }
import ../testing/layouts { attempts_of, layout, one_frame }

// Returns each attempt's sender, start, end and fate.
fn history(scenario: Scenario) -> List<(Int, Int, Int, Fate)> {
  attempts_of(scenario)
    .map(each => (each.signal.sender, each.signal.start, each.signal.end, each.fate))
}

test "a station waits until a frame and the gap have passed it" {
  expect history(layout([0, 100], [one_frame(0, 1, 300, 0), one_frame(1, 0, 300, 101)]))
    == [(0, 0, 300, :delivered), (1, 405, 705, :delivered)]
}

test "stations that collide jam, back off, and get through in the end" {
  attempts = history(layout([0, 100], [one_frame(0, 1, 300, 0), one_frame(1, 0, 300, 70)]))
  expect attempts[0] is (1, 70, 104, :collided(_)) and attempts[1] is (0, 0, 174, :collided(_))
  expect attempts.filter(each => each.3 == :delivered).map(each => each.0).sorted() == [0, 1]
}

test "a waiting station starts sooner if a collision cuts the frame short" {
  flows = [one_frame(0, 1, 900, 0), one_frame(1, 0, 900, 70), one_frame(2, 0, 900, 20)]
  once = Backoff { slot: 1, max_doublings: 0, max_attempts: 1 }
  expect history(Scenario { ..layout([0, 100, 10], flows), backoff: once })
    == [(1, 70, 104, :abandoned), (0, 0, 174, :abandoned), (2, 199, 1099, :delivered)]
}

test "a short frame is silently lost" {
  attempts = history(layout([0, 100], [one_frame(0, 1, 20, 0), one_frame(1, 0, 20, 90)]))
  expect attempts[0] == (0, 0, 20, :lost(1))
}

test "short frames that cross in the middle are both delivered" {
  expect history(layout([0, 100], [one_frame(0, 1, 20, 0), one_frame(1, 0, 20, 0)]))
    == [(0, 0, 20, :crossed), (1, 0, 20, :crossed)]
}

test "the same frames are both lost to a receiver in the middle" {
  expect history(layout([0, 100, 50], [one_frame(0, 2, 20, 0), one_frame(1, 2, 20, 0)]))
    == [(0, 0, 20, :lost(1)), (1, 0, 20, :lost(0))]
}

test "a frame is delivered only when its tail has arrived" {
  flows = [one_frame(0, 1, 20, 0)]
  expect history(layout([0, 100], flows, duration: 19)) == [(0, 0, 20, :unfinished)]
  expect history(layout([0, 100], flows, duration: 20)) == [(0, 0, 20, :in_flight)]
  expect history(layout([0, 100], flows, duration: 119)) == [(0, 0, 20, :in_flight)]
  expect history(layout([0, 100], flows, duration: 120)) == [(0, 0, 20, :delivered)]
}

test "quiet time costs nothing" {
  late = signals.max_span - 1000
  expect history(layout([0, 100], [one_frame(0, 1, 20, late)], duration: signals.max_span))
    == [(0, late, late + 20, :delivered)]
}
