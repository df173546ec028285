// Counts what happened during the warm-up, so that the report can leave it out.
//
// The tallies still cover the whole run, as the stalls do.
import ../network/attempt { Attempt }
import ../network/burst { Burst }
import ../network/scenario { Scenario }
import ../network/signals { Span, StationId, Time }
import ../network/traffic { Frame }
import ./counts { Counts, burst_arrivals }
import ./outcome { Outcome }

pub type Warmup {
  pub readonly end: Span,
  counts: List<Counts>,  // one for each station, or none if there's no warm-up
}

pub fn Warmup.new(scenario: Scenario) -> Warmup {
  if scenario.warmup == 0 { return Warmup { end: 0, counts: [] } }
  Warmup { end: scenario.warmup, counts: List.filled(scenario.stations.size, Counts {}) }
}

// Returns what's left of a station's outcome for the whole run.
pub inline fn Warmup.leave_out(self, station: StationId, whole: Outcome) -> Outcome {
  if @end == 0 { whole } else { whole.without(@counts[station]) }
}

// Says whether, by the warm-up's end, the attempt's frame had reached its receiver or been
// abandoned.
pub fn Warmup.has_frame(self, attempt: Attempt, scenario: Scenario) -> Bool {
  match attempt.fate {
    :delivered | :crossed | :lost(_) => {
      flow = scenario.flows[attempt.frame.flow]
      attempt.signal.end + scenario.travel_time(flow.sender, flow.receiver) <= @end
    }
    :abandoned => attempt.signal.end <= @end
    :collided(_) | :jamming | :in_flight | :unfinished => false
  }
}

// Says whether each count has gone up just if the attempt has that to add by `end`.
spec fn has_counted(
  counts: Counts,
  before: Counts,
  attempt: Attempt,
  end: Int,
  scenario: Scenario,
) -> Bool {
  (signal, fate) = (attempt.signal, attempt.fate)
  has_arrived = signal.end + scenario.trip(attempt.frame.flow) <= end
  has_heard = signal.frame_stop < end and fate is :collided(_) | :jamming | :abandoned
  counts.delivered == before.delivered + Int(has_arrived and fate is :delivered | :crossed)
    and counts.crossed == before.crossed + Int(has_arrived and fate is :crossed)
    and counts.lost == before.lost + Int(has_arrived and fate is :lost(_))
    and counts.abandoned == before.abandoned + Int(signal.end <= end and fate is :abandoned)
    and (not signal.is_jammed() or counts.collisions == before.collisions + Int(has_heard))
}

// Counts as much of an attempt as belongs to the warm-up.
pub inline fn Warmup.add(edit self, attempt: Attempt, scenario: Scenario) {
  spec id = attempt.signal.sender
  claim if id < @counts.size and attempt.frame.flow < scenario.flows.size {
    has_counted(@counts[id], (old @counts)[id], attempt, @end, scenario)
  }

  // Nothing is left out of an attempt that starts after the warm-up, nor of any if there's none.
  claim if attempt.signal.start >= @end { self == old self }

  signal = attempt.signal
  if signal.start >= @end { return }  // This keeps the rest of the run quick.

  if @has_frame(attempt, scenario) {
    @counts[signal.sender].add(attempt, scenario)
  } else if attempt.fate is :collided(_) | :jamming | :abandoned {
    @add_collision(signal.sender, heard_at: signal.frame_stop)
  }
}

// Counts a collision, if it was heard during the warm-up.
pub inline fn Warmup.add_collision(edit self, station: StationId, heard_at: Int) {
  if heard_at < @end { @counts[station].collisions += 1 }
}

// Counts a frame that met no other signal and ended at `end`, if it arrived during the warm-up.
pub fn Warmup.add_delivery(edit self, frame: Frame, end: Time, scenario: Scenario) {
  require frame.flow < scenario.flows.size
  spec id = scenario.flows[frame.flow].sender
  claim if id < @counts.size {
    @counts[id].has_delivered((old @counts)[id], Int(end + scenario.trip(frame.flow) <= @end))
  }

  flow = scenario.flows[frame.flow]
  if end + scenario.travel_time(flow.sender, flow.receiver) > @end { return }
  @counts[flow.sender].add_deliveries(flow, 1, waited: end - frame.offered_at, scenario)
}

// Counts those of a burst's frames that arrived during the warm-up.
pub inline fn Warmup.add_burst(edit self, sender: StationId, burst: Burst, scenario: Scenario) {
  claim if sender < @counts.size and burst.first.start < @end {
    @counts[sender].has_delivered((old @counts)[sender], burst_arrivals(burst, @end, scenario))
  }

  claim if burst.first.start >= @end { self == old self }

  if burst.first.start < @end { @counts[sender].add_burst(burst, @end, scenario) }
}
