fn new_cable() -> Cable { Cable.new(span: 100, gap: 5, jam: 4) }

// Starts a frame, and returns the sender and the end of each signal that was reported.
fn Cable.start(
  edit self,
  sender: StationId,
  place: Place,
  now: Span,
  length: Length,
) -> ignorable List<(Int, Int)> {
  var ends = List<(Int, Int)>()
  heard = @try_start(sender, place, now, length, signal => ends.push((signal.sender, signal.end)))
  expect heard is none
  ends
}

test "a station that hears a signal doesn't start" {
  var cable = new_cable()
  expect cable.start(0, 0, 0, 300) == [(0, 300)]
  expect cable.try_start(1, 100, 101, 300, _ => {})?.sender == 0
  expect cable.try_start(1, 100, 404, 300, _ => {})?.sender == 0
  expect cable.start(1, 100, 405, 300) == [(1, 705)]
}

test "each sender jams when the other's edge reaches it" {
  var cable = new_cable()
  cable.start(0, 0, 0, 300)
  expect cable.start(1, 100, 70, 300) == [(0, 174), (1, 104)]
}

test "a later start nearby can be heard sooner than an earlier one far away" {
  var cable = new_cable()
  cable.start(0, 0, 0, 300)
  cable.start(1, 100, 1, 300)
  expect cable.start(2, 10, 2, 300) == [(0, 16), (1, 96), (2, 14)]
}

test "stations in one place that start together collide" {
  var cable = new_cable()
  cable.start(0, 50, 7, 300)
  expect cable.start(1, 50, 7, 300) == [(0, 11), (1, 11)]
}

test "a short frame is garbled at the far end, and its sender never hears of it" {
  var cable = new_cable()
  cable.start(0, 0, 0, 20)
  expect cable.start(1, 100, 90, 20) == [(1, 104)]

  frame = cable.lanes[0].latest
  expect not frame.is_jammed() and cable.is_met(frame)
  expect cable.garbler(frame, 100) == 1 and cable.garbler(frame, 50) is none
}

test "a station's signals are forgotten two spans and a gap after its last one ends" {
  now = each(224, 225)
  var cable = new_cable()
  cable.start(0, 0, 0, 20)
  cable.start(1, 100, now, 20)
  expect cable.lanes.size == if now == 224 { 2 } else { 1 }
}

test "a station that never stops has only its recent signals remembered" {
  var cable = new_cable()
  for now in 0..10_000 by 10 { cable.start(0, 0, now, 5) }
  expect 20 <= cable.lanes[0].earlier.size <= 42
}
