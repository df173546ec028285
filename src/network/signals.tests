fn frame(place: Place, start: Span, end: Time) -> Signal {
  Signal { sender: 0, place, start, frame_stop: end, end }
}

test "a signal holds a station back from just after it arrives until a gap after it has passed" {
  signal = frame(100, 10, 30)
  for place in [60, 140] {
    expect not signal.holds_back(place, 50, 5)
    expect signal.holds_back(place, 51, 5)
    expect signal.holds_back(place, 74, 5)
    expect not signal.holds_back(place, 75, 5)
  }
}

test "short frames from opposite ends overlap only in the middle" {
  left = frame(0, 0, 10)
  right = frame(100, 0, 10)
  expect left.meets(right)
  expect left.overlaps_at(right, 46) and left.overlaps_at(right, 54)
  expect not left.overlaps_at(right, 45) and not left.overlaps_at(right, 55)
}

test "a signal that follows right behind another never meets it" {
  expect not frame(0, 0, 10).meets(frame(100, 110, 120))
  expect frame(0, 0, 10).meets(frame(100, 109, 120))
}

test "a sender jams from the first edge that it hears during its frame" {
  var signal = frame(0, 10, 50)
  expect not signal.hear(9, 4) and not signal.hear(50, 4) and not signal.is_jammed()
  expect signal.hear(49, 4) and signal.end == 53
  expect signal.hear(10, 4) and signal.end == 14
  expect not signal.hear(12, 4) and signal.end == 14 and signal.is_jammed()
}
