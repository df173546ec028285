// Small scenarios for the other tests, with times of a few picoseconds.
import ../network/attempt { Attempt }
import ../network/backoff { Backoff }
import ../network/scenario { Scenario, Station }
import ../network/signals { Length, Place, Span, StationId }
import ../network/traffic { Flow }
import ../simulate

pub fn layout(places: [Place], flows: [Flow], duration: Length = 10_000) -> Scenario {
  Scenario {
    stations: places.map(place => Station { name: "at-{place}", place }),
    flows,
    duration,
    gap: 5,
    jam: 4,
    backoff: Backoff { slot: 300, max_doublings: 3, max_attempts: 8 },
  }
}

pub fn one_frame(sender: StationId, receiver: StationId, length: Length, from: Span) -> Flow {
  Flow { sender, receiver, bits: length, length, from }
}

pub fn attempts_of(scenario: Scenario, seed: Int = 1) -> List<Attempt> {
  var attempts = List<Attempt>()
  _ = simulate.measure_with_trace(scenario, seed, attempt => attempts.push(attempt))
  attempts
}
