import random

fn new_cable(places: [Place] = [0, 100, 10]) -> Cable {
  Cable.new(places, gap: 5, jam: 4, few_logs: each(0, 1, 3))
}

// Starts a frame, and returns the sender and the end of each signal that was reported.
fn Cable.send(edit self, sender: StationId, now: Span, length: Length) -> ignorable List<(
  Int,
  Int,
)> {
  var ends = List<(Int, Int)>()
  heard = @try_start(sender, now, length, signal => ends.push((signal.sender, signal.end)))
  expect heard is none
  ends
}

test "a station that hears a signal doesn't start" {
  var cable = new_cable()
  expect cable.send(0, 0, 300) == [(0, 300)]
  expect cable.try_start(1, 101, 300, _ => {}) == :behind(0)
  expect cable.try_start(1, 404, 300, _ => {}) == :until(405)
  expect cable.send(1, 405, 300) == [(1, 705)]
}

test "each sender jams when the other's edge reaches it" {
  var cable = new_cable()
  cable.send(0, 0, 300)
  expect cable.send(1, 70, 300) == [(0, 174), (1, 104)]
}

test "a later start nearby can be heard sooner than an earlier one far away" {
  var cable = new_cable()
  cable.send(0, 0, 300)
  cable.send(1, 1, 300)
  expect cable.send(2, 2, 300) == [(0, 16), (1, 96), (2, 14)]
}

test "stations in one place that start together collide" {
  var cable = new_cable([50, 50])
  cable.send(0, 7, 300)
  expect cable.send(1, 7, 300) == [(0, 11), (1, 11)]
}

test "a short frame is garbled at the far end, and its sender never hears of it" {
  var cable = new_cable()
  cable.send(0, 0, 20)
  expect cable.send(1, 90, 20) == [(1, 104)]

  frame = Signal { sender: 0, place: 0, start: 0, frame_stop: 20, end: 20 }
  expect not frame.is_jammed() and cable.is_met(frame)
  expect cable.garbler(frame, 100) == 1 and cable.garbler(frame, 50) is none
}

test "a station that's held back is told of the first lull in the signals that have ended" {
  var cable = new_cable([0, 50, 100])
  cable.send(0, 0, 20)
  cable.send(2, 10, 20)
  expect cable.try_start(1, 51, 20, _ => {}) == :until(85)
}

// The models check whole runs, but few of those have enough senders at once for tapes.
test "a cable does the same with tapes as without, and when it takes them up and drops them" (
  seed: Int,
) {
  var rng = random.new(seed), now: Span = 0
  places = List.filled_by(8, _ => Place(rng.below(11) * 10))
  gap = rng.below(2) * 5
  var cables = [8, 0, 3].map(few => Cable.new(places, gap, jam: 5, few))
  for _ in 0..300 {
    now += [0, 1, 5, 5, 10, rng.below(8) / 7 * 400][rng.below(6)]
    (sender, length) = (rng.below(8), [1, 5, 40][rng.below(3)])
    if cables[0].stations[sender].started_at == now { continue }  // `try_start` rules that out.
    var answers = List<(Wait?, List<Signal>)>()
    for edit cable in cables {
      var ends = List<Signal>()
      wait = cable.try_start(sender, now, length, signal => ends.push(signal))
      answers.push((wait, ends))
    }

    expect answers[1] == answers[0] and answers[2] == answers[0]
  }
}
