// What's to be simulated.
import ./backoff { Backoff }
import ./signals { Length, Place, Span, StationId, delay, second }
import ./traffic { Count, Flow }

pub data Station { name: Text, place: Place }

pub data Scenario {
  stations: List<Station>,
  flows: List<Flow>,
  duration: Length,
  warmup: Span = 0,             // how much of the run's start the report leaves out
  rate: Count = second,         // in bits per second
  starvation: Length = second,  // a station that's stalled for this long is starved
  gap: Span,                    // how long the cable has to be quiet before a station starts
  jam: Length,
  backoff: Backoff,
}
  where flows.all(flow => flow.sender < stations.size and flow.receiver < stations.size),
    warmup < duration

// Returns the time that's left after the warm-up, which throughput is measured over.
pub fn Scenario.measured_time(self) -> Length { @duration - @warmup }

pub fn Scenario.name(self, station: StationId) -> Str { @stations[station].name }

pub fn Scenario.place(self, station: StationId) -> Place { @stations[station].place }

pub spec fn Scenario.place_or_zero(self, station: Int) -> Place {
  if 0 <= station < @stations.size { @stations[station].place } else { 0 }
}

// Returns how long a flow's frames take to reach their receiver. Claims use this in place of
// `travel_time`, so that they don't lean on the code that they check.
pub spec fn Scenario.trip(self, flow: Int) -> Int {
  if not 0 <= flow < @flows.size { return 0 }
  (@place_or_zero(@flows[flow].sender) - @place_or_zero(@flows[flow].receiver)).abs()
}

// Returns how long a signal takes from one station to another.
pub fn Scenario.travel_time(self, from: StationId, to: StationId) -> Span {
  delay(@place(from), @place(to))
}

// Returns how long a signal takes between the two outermost stations.
pub fn Scenario.span(self) -> Span {
  claim every a in @stations {
    every b in @stations { delay(a.place, b.place) <= result }
  }

  left = @stations.min_by(station => station.place) else return 0
  right = @stations.max_by(station => station.place) else return 0
  delay(left.place, right.place)
}

// Returns the least time from one of a station's starts to its next.
pub fn Scenario.closest_starts(self) -> Int {
  shortest_frame = @flows.min_by(flow => flow.length)?.length else @jam
  min(shortest_frame, @jam) + @gap
}
