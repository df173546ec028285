const us = 1_000_000
const two_stations = "cable 1km\nduration 1s\nstation A at 0\nstation B at 1km\n"
const too_long = "is more than 240h, the longest time that can be simulated"

test "a scenario with every kind of line" {
  scenario = parse("""
    send 64B from A to B  # before its stations
    cable 2km
    speed 100m/us
    rate 1Mbps
    slot 100bits
    gap 1B
    jam 3bits
    attempts 4
    doublings 2
    starvation 5ms
    warmup 30us
    duration 2ms
    station B at 2km
    station A at 150m
    send 1kB from B to A count 3 at 7us
    send 5bits from B to A every 1ms
    send 5bits from A to B poisson 2ms count 9
    send 5bits from A to B nonstop at 1us
    """)

  endless = Int.max_value()
  short = Flow { sender: 1, receiver: 0, bits: 5, length: 5 * us, count: endless }
  expect scenario == Scenario {
    stations: [Station { name: "B", place: 20 * us }, Station { name: "A", place: 1_500_000 }],
    flows: [
      Flow { sender: 1, receiver: 0, bits: 512, length: 512 * us },
      Flow { sender: 0, receiver: 1, bits: 8000, length: 8000 * us, from: 7 * us, count: 3 },
      Flow { ..short, sender: 0, receiver: 1, pace: :periodic(1000 * us) },
      Flow { ..short, pace: :poisson(2000 * us), count: 9 },
      Flow { ..short, pace: :nonstop, from: us },
    ],
    duration: 2000 * us,
    warmup: 30 * us,
    rate: 1_000_000,
    starvation: 5000 * us,
    gap: 8 * us,
    jam: 3 * us,
    backoff: Backoff { slot: 100 * us, max_doublings: 2, max_attempts: 4 },
  }
}

// Returns what's wrong with a line that's added to a good scenario.
fn mistake_in(line: Str) -> Text {
  _ = parse(two_stations + line) catch e {
    expect e.line == 5
    return e.message
  }

  "no mistake"
}

test mistake_in {
  "station C"                             => "expected 'station NAME at DISTANCE'"
  "station A at 5m"                       => "there's already a station A"
  "station C at 1000.001m"                => "1000.001m is past the end of the cable"
  "station C at 100.000001%"              => "100.000001% is past the end of the cable"
  "station C at 99999999999999%"          => "99999999999999% is past the end of the cable"
  "station C\u{1b} at 0"                  => "a station's name can't have control characters"
  "station Zoë at 1km"                    => "no mistake"
  "send 64B from A to C"                  => "there's no station C"
  "send 64B from C to A"                  => "there's no station C"
  "send 64B from A to A"                  => "A can't send to itself"
  "send 0B from A to B"                   => "expected more than 0, but found '0B'"
  "send 1B from A to B every 0"           => "expected more than 0, but found '0'"
  "send 1B from A to B count 0"           => "expected more than 0, but found '0'"
  "send 64B to B"                         => send_usage
  "send 64B from A to B at"               => send_usage
  "send 64B from A to B at 1s at 2s"      => send_usage
  "send 64B from A to B every 1s nonstop" => send_usage
  "send 1B from A to B at 240h"           => "no mistake"
  "send 1B from A to B at 241h"           => "241h {too_long}"
  "send 9999999999kB from A to B"         => "sending 9999999999kB {too_long}"
  "jam 9999999999kB"                      => "jam {too_long}"
  "warmup 0"                              => "no mistake"
  "warmup 0.999999999999s"                => "no mistake"
  "warmup 1s"                             => "warmup has to be shorter than duration"
  "warmup 241h"                           => "warmup has to be shorter than duration"
  "warmup 64B"                            => "expected {Kind.time.example}, but found '64B'"
  "doublings 33\nattempts 99"             => "no mistake"
  "doublings 34\nattempts 99"             => "the longest backoff {too_long}"
  "doublings 64\nattempts 99"             => "the longest backoff {too_long}"
  "slot 9999999kB"                        => "the longest backoff {too_long}"
}

// At this speed, a micrometer takes a picosecond.
fn place_at(cable: Str, position: Str) -> Int {
  parse("cable {cable}\nspeed 1000km/s\nduration 1s\nstation A at {position}").stations[0].place
}

test place_at {
  "20km", "0%"           => 0
  "20km", "100%"         => 20_000_000_000
  "20km", "100.000000%"  => 20_000_000_000
  "20km", "33.333333%"   => 6_666_666_600
  "1m", "0.000199%"      => 1
  "1m", "99.999999%"     => 999_999
  "0", "50%"             => 0
  "800000000km", "12.5%" => 100_000_000_000_000_000
}

test "a percentage over 100 is refused, even where it would round down onto the cable" {
  expect place_at(each("0", "1mm"), "100.000001%") fails settings.Mistake { .. }
}

test "a percentage is a plain number with up to six decimals" {
  word = each("%", "-1%", "+1%", ".5%", "5.%", "5%%", "5m%", "33.3333333%", "50.0000000%")
  expect mistake_in("station C at {word}")
    == "expected 0% to 100%, with up to six decimals, but found '{word}'"
}

// With 16 attempts, no wait is over 2^15 - 1 slots, which is under 2s.
test "doublings that the attempts never reach aren't held against a scenario" {
  expect mistake_in("doublings {each(34, 64, 1000)}") == "no mistake"
}

type Small = Int where 0 <= it <= 70

// At this rate, a bit takes a picosecond.
test "backoff settings are refused just if a wait could be too long, and else are kept" (
  slot_power: Small,
  doublings: Small,
  retries: Small,
) {
  slot = 2.pow(slot_power % 60)
  text = "{two_stations}rate 1000Gbps\nslot {slot}bits\n"
    + "doublings {doublings}\nattempts {retries + 1}"

  // Follow a frame that collides every time, and always draws the longest wait.
  var longest: List<Int> = [0]
  for collisions in 1..=retries {
    last = longest[collisions - 1]
    longest.push(if collisions <= doublings { 2 * last + slot } else { last })
    if longest[collisions] > signals.max_span {
      expect parse(text) fails settings.Mistake { .. }
      return
    }
  }

  rules = parse(text).backoff
  expect rules.max_attempts == retries + 1
  for collisions in 1..=retries {
    expect (2.pow(min(collisions, rules.max_doublings)) - 1) * rules.slot == longest[collisions]
  }
}

test "a misspelled line is refused, with the words that it could begin with" {
  expect mistake_in("sation C at 0")
    .starts_with("'sation' isn't station, send or a setting (cable, ")
}
