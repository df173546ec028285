const backoff = Backoff { slot: 10, max_doublings: 3, max_attempts: 6 }

// Returns the different waits that come up in many draws.
fn waits_after(collisions: Count) -> List<Int> {
  var rng = random.new(1), waits = Set<Int>()
  for _ in 0..200 {
    if backoff.wait(collisions, edit rng) is some(wait) { waits.add(wait) }
  }

  waits.keys().sorted()
}

test "the choice of waits doubles up to its limit, and then the frame is abandoned" {
  expect waits_after(1) == [0, 10]
  expect waits_after(2) == [0, 10, 20, 30]
  expect waits_after(3) == [0, 10, 20, 30, 40, 50, 60, 70]
  expect waits_after(5) == waits_after(3)
  expect waits_after(6).is_empty()
}

test can_wait {
  max_span, 1 => true
  max_span, 2 => false
  1, 59       => true
  2, 59       => false
}
