// How many of a station's frames met each fate, in a whole run or in its warm-up.
import ../network/attempt { Attempt, Fate }
import ../network/burst { Burst, CycleFrame }
import ../network/scenario { Scenario }
import ../network/signals { Span }
import ../network/traffic { Flow }

pub data Counts {
  delivered: Int = 0,
  abandoned: Int = 0,
  lost: Int = 0,
  in_flight: Int = 0,
  crossed: Int = 0,     // These are among the delivered.
  collisions: Int = 0,  // attempts in which the sender heard one
  delivered_bits: i128 = 0,
  total_delay: i128 = 0,  // from each delivered frame's offer until its tail reached the receiver
}

// Returns how many frames have left the station.
pub spec fn Counts.departures(self) -> Int { @delivered + @abandoned + @lost + @in_flight }

// Says whether each count has gone up just if it's the one for this fate. So a frame is counted
// once, by the attempt with which it leaves its sender.
pub spec fn Counts.has_counted(self, before: Counts, fate: Fate) -> Bool {
  @delivered == before.delivered + Int(fate is :delivered | :crossed)
    and @crossed == before.crossed + Int(fate is :crossed)
    and @lost == before.lost + Int(fate is :lost(_))
    and @abandoned == before.abandoned + Int(fate is :abandoned)
    and @in_flight == before.in_flight + Int(fate is :in_flight)
    and @collisions == before.collisions + Int(fate is :collided(_) | :jamming | :abandoned)
}

pub fn Counts.add(edit self, attempt: Attempt, scenario: Scenario) {
  claim @has_counted(old self, attempt.fate)

  match attempt.fate {
    :delivered | :crossed => {
      flow = scenario.flows[attempt.frame.flow]
      arrived_at = attempt.signal.end + scenario.travel_time(flow.sender, flow.receiver)
      @delivered += 1
      @crossed += Int(attempt.fate is :crossed)
      @delivered_bits += flow.bits
      @total_delay += arrived_at - attempt.frame.offered_at
    }
    :lost(_) => @lost += 1
    :collided(_) | :jamming => @collisions += 1
    :abandoned => {
      @collisions += 1
      @abandoned += 1
    }
    :in_flight => @in_flight += 1
    :unfinished => {}
  }
}

// Returns how many times a frame of the cycle has reached its receiver by `time`.
spec fn arrivals(burst: Burst, frame: CycleFrame, time: Span, scenario: Scenario) -> Int {
  burst.ended_by(frame, time - scenario.trip(frame.flow))
}

// Counts some of a flow's frames as delivered. `waited` is the time from offer to end, for them
// all.
pub inline fn Counts.add_deliveries(
  edit self,
  flow: Flow,
  frames: Int,
  waited: Int,
  scenario: Scenario,
) {
  @delivered += frames
  @delivered_bits += i128(frames) * flow.bits
  @total_delay += i128(frames) * scenario.travel_time(flow.sender, flow.receiver) + waited
}

// Returns how many of a burst's frames have reached their receiver by `time`.
pub spec fn burst_arrivals(burst: Burst, time: Span, scenario: Scenario) -> Int {
  arrivals(burst, burst.first, time, scenario)
    + burst.rest.sum(frame => arrivals(burst, frame, time, scenario))
}

// Counts those, and returns how many that is.
pub fn Counts.add_burst(edit self, burst: Burst, time: Span, scenario: Scenario) -> ignorable Int {
  claim result == burst_arrivals(burst, time, scenario) and @has_delivered(old self, result)

  var total = @add_arrivals(burst, burst.first, time, scenario)
  for frame in burst.rest { total += @add_arrivals(burst, frame, time, scenario) }
  total
}

inline fn Counts.add_arrivals(
  edit self,
  burst: Burst,
  frame: CycleFrame,
  time: Span,
  scenario: Scenario,
) -> Int {
  claim result == arrivals(burst, frame, time, scenario) and @has_delivered(old self, result)

  flow = scenario.flows[frame.flow]
  arrived = burst.ended_by(frame, time - scenario.travel_time(flow.sender, flow.receiver))
  if arrived == 0 { return 0 }

  // Each frame was offered as the one before it ended, so their waits follow one another.
  @add_deliveries(flow, arrived, burst.end_of(frame, arrived) - frame.offered_at, scenario)
  arrived
}

// Says whether this many more frames have been delivered, and no other count of frames has changed.
pub spec fn Counts.has_delivered(self, before: Counts, frames: Int) -> Bool {
  @delivered == before.delivered + frames
    and (@abandoned, @lost, @in_flight, @crossed, @collisions)
      == (before.abandoned, before.lost, before.in_flight, before.crossed, before.collisions)
}
