type Moment = Int where 0 <= it <= 40  // With so few, stretches often touch and overlap.
type Width = Int where 1 <= it <= 9

test "a tape is busy just when a stretch is, and otherwise finds the next" (
  steps: List<(Moment, Width)>,
) {
  var tape = Tape.new(0), all = List<Stretch>()
  for past, (offset, width) in steps {
    tape.pass(past)
    if past % 3 == 0 { tape.tidy() }
    all.push(Stretch { from: past + offset - 5, until: past + offset - 5 + width })
    tape.add(all[past])

    for time in past..past + 50 {
      next = tape.next(time)
      if all.any(each => each.from < time < each.until) {
        var until = time
        while all.any(each => each.from < until < each.until) { until += 1 }
        expect next.from < time and next.until == until
      } else {
        coming = all.map(each => each.from).filter(from => from >= time)
        expect next.from == (coming.min() else no_stretch.from)
      }
    }
  }
}

test "stretches that have passed take no room" {
  var tape = Tape.new(0)
  for time in 0..1000 by 10 { tape.add(Stretch { from: time, until: time + 10 }) }
  tape.pass(975)
  tape.tidy()
  expect tape.stretches.size == 3
}
