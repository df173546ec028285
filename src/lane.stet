// One station's recent signals. They follow one another, so of all that a long cable holds, a
// search finds the only one that a question depends on.
import ./signals { Length, Place, Signal, Span, Time, delay }

// Most questions are about the latest signal, so it's kept out of the list.
pub type Lane { pub readonly earlier: List<Signal> = [], pub readonly latest: Signal }
  claim every signal in @earlier { signal.sender == @latest.sender }
  claim every signal in @earlier {
    signal.place == @latest.place and signal.end <= @latest.start
  }
  claim every i in 0..@earlier.size {
    every j in i + 1..@earlier.size { @earlier[i].end <= @earlier[j].start }
  }

pub fn Lane.new(latest: Signal) -> Lane { Lane { latest } }

pub spec fn Lane.has_any(self, test: fn(Signal) -> Bool) -> Bool {
  test(@latest) or any signal in @earlier { test(signal) }
}

pub spec fn Lane.has(self, signal: Signal) -> Bool { @latest == signal or @earlier.has(signal) }

// Adds the station's next signal. Those that ended by `horizon` may be forgotten.
pub fn Lane.push(edit self, signal: Signal, horizon: Int) {
  require signal.sender == @latest.sender, signal.place == @latest.place
  require signal.start >= @latest.end
  claim @latest == signal and @earlier.has(old @latest)
  claim every kept in old @earlier { kept.end <= horizon or @earlier.has(kept) }
  claim every kept in @earlier { kept == old @latest or (old @earlier).has(kept) }

  // Waiting until half can go means that each signal is moved about once.
  half = @earlier.size / 2
  if half >= 4 and @earlier[half].end <= horizon { @earlier.remove_range(0, half) }
  @earlier.push(@latest)
  @latest = signal
}

// Only the latest signal can still be going out, so only it can be cut short.
pub fn Lane.hear(edit self, arrival: Time, jam: Length) -> Bool { @latest.hear(arrival, jam) }

// Returns the signal that holds back a station at `place`. Of several, it's the last.
pub fn Lane.holding_back(self, place: Place, now: Span, gap: Span) -> Signal? {
  claim (result is not none) == @has_any(signal => signal.holds_back(place, now, gap))

  signal = try @last_before(now - delay(@latest.place, place))
  if signal.holds_back(place, now, gap) { signal } else { none }
}

pub fn Lane.overlaps_at(self, frame: Signal, place: Place) -> Bool {
  claim result == @has_any(signal => frame.overlaps_at(signal, place))

  tail_arrives = frame.end + delay(frame.place, place)
  signal = @last_before(tail_arrives - delay(@latest.place, place)) else return false
  frame.overlaps_at(signal, place)
}

pub fn Lane.meets(self, frame: Signal) -> Bool {
  claim result == @has_any(signal => frame.meets(signal))

  signal = @last_before(frame.end + delay(frame.place, @latest.place)) else return false
  frame.meets(signal)
}

// Returns when the next front edge reaches `place`, counting one that does at `now`.
pub fn Lane.next_arrival(self, place: Place, now: Span) -> Time? {
  spec trip = delay(@latest.place, place)
  claim if result is some(arrival) {
    arrival >= now
      and @has_any(signal => signal.start + trip == arrival)
      and not @has_any(signal => now <= signal.start + trip < arrival)
  } else {
    not @has_any(signal => signal.start + trip >= now)
  }

  travel = delay(@latest.place, place)
  if @latest.start + travel < now { return none }
  next = @earlier.get(@count_before(now - travel)) else @latest
  next.start + travel
}

inline fn Lane.last_before(self, time: Int) -> Signal? {
  if @latest.start < time { @latest } else { @earlier.get(@count_before(time) - 1) }
}

// Returns how many of the earlier signals started before `time`.
fn Lane.count_before(self, time: Int) -> Size {
  claim result <= @earlier.size
  claim every i in 0..@earlier.size { (i < result) == (@earlier[i].start < time) }

  @earlier.partition_point(signal => signal.start < time)
}
