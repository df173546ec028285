type StationCount = Int where 1 <= it <= 20
type Due = Int where 0 <= it <= 3  // With so few, there are many ties.

test "the first timer is the earliest, and then the one with the lowest id" (
  count: StationCount,
  steps: List<(u8, Due?)>,
) {
  var timers = Timers.new(count), model = List.filled(count, off)
  expect timers.first().due == off
  for (choice, due) in steps {
    station = Int(choice) % count
    model[station] = due else off
    timers.set(station, model[station])

    earliest = model.min() else off
    expect timers.first().due == earliest
    others = copy model[..station] + copy model[station + 1..]
    expect timers.first_except(station) == (others.min() else off)
    if earliest != off { expect timers.first().id == model.find(earliest) }
  }
}
