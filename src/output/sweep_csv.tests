import ../counting/counts { Counts }

fn lines_of(text: Str, seeds: Seeds = Seeds { first: 1, count: 1 }) -> List<Text> {
  var sweep = Sweep.read(text), lines = List<Text>()
  write(edit sweep, seeds, bytes => lines.push(bytes.utf8_lossy()))
  lines
}

fn busy(length: Str, pace: Str) -> Text {
  """
    cable {length}
    duration 2ms
    starvation 300us
    station A at 0
    station B at 40%
    station C at 100%
    send 64B from A to C {pace} 200us
    send 100B from B to A nonstop
    send 64B from C to B poisson 500us
    """
}

test "each line is what its scenario and seed give alone" (seed: i32) {
  var expected = List<Text>()
  for (length, meters) in [("20km", 20_000), ("500m", 500)] {
    for pace in ["poisson", "every"] {
      for run in 0..2 {
        alone = lines_of(busy(length, pace), Seeds { first: Int(seed) + run, count: 1 })
        expected.push("{meters},{pace},{alone[1]}")
      }
    }
  }

  text = "vary length 20km 500m\nvary pace poisson every\n" + busy("$length", "$pace")
  expect lines_of(text, Seeds { first: seed, count: 2 })[1..] == expected
}

test throughput {
  1, 2 * second     => 1
  1, 2 * second + 1 => 0
  5, 2 * second     => 3
  0, 1              => 0
}

test "a throughput is exact even if its bits times a second are too many for an i128" {
  rate = i128(Int.max_value()) * 1000
  expect throughput(rate * 240 * 3600, signals.max_span) == rate
}

fn delay_of(total_delay: Int, delivered: Int) -> i128? {
  counts = Counts { delivered, total_delay }
  mean_delay(Totals.of([Outcome { offered: delivered, waiting: 0, counts, longest_stall: 0 }]))
}

test delay_of {
  5, 2 => 3
  7, 3 => 2
  8, 3 => 3
  0, 0 => none
}
