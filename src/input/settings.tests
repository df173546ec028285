fn read(text: Str) -> Settings { Settings.read(read_lines(text)) }

fn mistake_in(text: Str) -> (Int?, Text) {
  _ = read(text) catch e { return (e.line, e.message) }
  (none, "no mistake")
}

test "comments, blank lines and a byte-order mark are skipped" {
  expect read_lines("\u{feff}# top\r\n\r\n  cable\t5m# the lab\r\n")
    == [Line { number: 3, words: ["cable", "5m"] }]
}

test "a setting is given or has its default" {
  settings = read("duration 1s\nstation A at 0\ncable 1km\ngap 0")
  expect settings.get(:gap) == 0 and settings.line(:gap) == 4
  expect settings.get(:jam) == 32 and settings.line(:jam) is none
  expect settings.send_time(512) == 51_200_000
  expect settings.travel_time(settings.get(:cable)) == 5_000_000
}

test "sending is rounded up, and travel to the nearest picosecond" {
  settings = read("duration 1s\ncable 1km\nrate 3Mbps\nspeed 300m/us")
  expect settings.send_time(1) == 333_334
  expect settings.travel_time(1000) == 3 and settings.travel_time(2000) == 7
}

test mistake_in {
  "cable 1m"           => (none, "a 'duration' line is needed, with {Kind.time.example}")
  "cable 1m\ncable 1m" => (2, "cable is set twice")
  "rate 10 Mbps"       => (1, "rate takes a bit rate, such as 10Mbps (bps, kbps, Mbps or Gbps)")
  "attempts many"      => (1, "expected a whole number, but found 'many'")
  "rate 0bps"          => (1, "expected more than 0, but found '0bps'")
  "jam 0.5bits"        => (1, "0.5bits isn't a whole number of bits")
  "duration 9999h"     => (1, "9999h is too large")
}
