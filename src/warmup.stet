// Counts what happened during the warm-up, so that the report can leave it out.
//
// The tallies still cover the whole run, as the stalls and the stations that are named do.
import hint
import ./scenario { Scenario }
import ./signals { Span, StationId }
import ./simulation { Attempt }
import ./tally { Counts }

pub type Warmup {
  pub readonly end: Span,
  pub readonly counts: List<Counts>,  // one for each station
}

pub fn Warmup.new(scenario: Scenario) -> Warmup {
  Warmup { end: scenario.warmup, counts: List.filled(scenario.stations.size, Counts {}) }
}

// Says whether the attempt was its frame's last, and the frame had gone when the warm-up ended.
pub fn Warmup.has_frame(self, attempt: Attempt, scenario: Scenario) -> Bool {
  match attempt.fate {
    :delivered | :crossed | :lost(_) => {
      flow = scenario.flows[attempt.frame.flow]
      attempt.signal.end + scenario.travel_time(flow.sender, flow.receiver) <= @end
    }
    :abandoned => attempt.signal.end <= @end
    :collided(_) | :jamming | :in_flight | :unfinished => false
  }
}

// Counts as much of an attempt as belongs to the warm-up.
pub inline fn Warmup.add(edit self, attempt: Attempt, scenario: Scenario) {
  signal = attempt.signal
  if signal.start >= @end { return }  // This is all that a run with no warm-up pays for.

  if @has_frame(attempt, scenario) {
    @counts[signal.sender].add(attempt, scenario)
  } else if attempt.fate is :collided(_) | :jamming | :abandoned {
    @add_collision(signal.sender, heard_at: signal.frame_stop)
  }
}

// Counts a collision, if it was heard during the warm-up.
pub inline fn Warmup.add_collision(edit self, station: StationId, heard_at: Int) {
  if heard_at < @end {
    hint.cold_path()
    @counts[station].collisions += 1
  }
}

// Counts those of some delivered frames that arrived during the warm-up. The first was offered at
// `from`, and each of the others as the one before it ended. Each ended `turn` after its offer.
pub fn Warmup.add_deliveries(
  edit self,
  flow_index: Size,
  frames: Size,
  from: Int,
  turn: Int,
  scenario: Scenario,
) {
  require turn > 0

  flow = scenario.flows[flow_index]
  travel = scenario.travel_time(flow.sender, flow.receiver)
  arrived = min(max(@end - travel - from, 0) / turn, frames)
  edit counts = @counts[flow.sender]
  counts.delivered += arrived
  counts.delivered_bits += i128(arrived) * flow.bits
  counts.total_delay += i128(arrived) * (turn + travel)
}
