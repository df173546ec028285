// Counts what happened during the warm-up, so that the report can leave it out.
//
// The tallies still cover the whole run, as the stalls and the stations that are named do.
import ./scenario { Scenario }
import ./signals { Span, StationId }
import ./simulation { Attempt }
import ./tally { Counts }

pub type Warmup {
  end: Span,
  pub readonly counts: List<Counts>,  // one for each station
}

pub fn Warmup.new(scenario: Scenario) -> Warmup {
  Warmup { end: scenario.warmup, counts: List.filled(scenario.stations.size, Counts {}) }
}

// Says whether the attempt was its frame's last, and the frame had gone when the warm-up ended.
pub fn Warmup.has_frame(self, attempt: Attempt, scenario: Scenario) -> Bool {
  match attempt.fate {
    :delivered | :crossed | :lost(_) => {
      flow = scenario.flows[attempt.frame.flow]
      attempt.signal.end + scenario.travel_time(flow.sender, flow.receiver) <= @end
    }
    :abandoned => attempt.signal.end <= @end
    :collided(_) | :jamming | :in_flight | :unfinished => false
  }
}

// Counts as much of an attempt as belongs to the warm-up.
pub fn Warmup.add(edit self, attempt: Attempt, scenario: Scenario) {
  signal = attempt.signal
  if @has_frame(attempt, scenario) {
    @counts[signal.sender].add(attempt, scenario)
  } else if attempt.fate is :collided(_) | :jamming | :abandoned {
    @add_collision(signal.sender, heard_at: signal.frame_stop)
  }
}

// Counts a collision, if it was heard during the warm-up.
pub inline fn Warmup.add_collision(edit self, station: StationId, heard_at: Int) {
  if heard_at < @end { @counts[station].collisions += 1 }
}
