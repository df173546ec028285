fn new_trail() -> Trail { Trail.new(2, left: 0, span: 100, gap: 5, few: each(0, 2)) }

fn frame_at(start: Span, length: Span) -> Signal {
  Signal { sender: 0, place: 0, start, frame_stop: start + length, end: start + length }
}

test "a station's signals are forgotten two spans and a gap after its last one ends" {
  now = each(224, 225)
  var trail = new_trail()
  trail.advance(25)
  trail.add(frame_at(0, 20))
  trail.advance(now)
  expect trail.logs.size == if now == 224 { 1 } else { 0 }
}

test "a station that never stops has only its recent signals remembered" {
  var trail = new_trail()
  for start in 0..10_000 by 10 {
    trail.advance(start + 10)
    trail.add(frame_at(start, 5))
  }

  expect 20 <= trail.logs[0].earlier.size <= 42
}
