// One station's recent signals. They follow one another, so of all that a long cable holds, a
// search finds the only one that a question depends on.
import ../network/signals { Place, Signal, delay }

// Most questions are about the latest signal, so it's kept out of the list.
pub type SenderLog { pub readonly earlier: List<Signal> = [], pub readonly latest: Signal }
  claim every signal in @earlier { signal.sender == @latest.sender }
  claim every signal in @earlier {
    signal.place == @latest.place and signal.end <= @latest.start
  }
  claim every i in 0..@earlier.size {
    every j in i + 1..@earlier.size { @earlier[i].end <= @earlier[j].start }
  }

pub fn SenderLog.new(latest: Signal) -> SenderLog { SenderLog { latest } }

pub spec fn SenderLog.has_any(self, test: fn(Signal) -> Bool) -> Bool {
  test(@latest) or any signal in @earlier { test(signal) }
}

pub spec fn SenderLog.has(self, signal: Signal) -> Bool {
  @latest == signal or @earlier.has(signal)
}

// Adds the station's next signal. Those that ended by `forgettable` may be forgotten.
pub fn SenderLog.push(edit self, signal: Signal, forgettable: Int) {
  require signal.sender == @latest.sender, signal.place == @latest.place
  require signal.start >= @latest.end
  claim @latest == signal and @earlier.has(old @latest)
  claim every kept in old @earlier { kept.end <= forgettable or @earlier.has(kept) }
  claim every kept in @earlier { kept == old @latest or (old @earlier).has(kept) }

  // Waiting until half can go means that each signal is moved about once.
  half = @earlier.size / 2
  if half >= 4 and @earlier[half].end <= forgettable { @earlier.remove_range(0, half) }
  @earlier.push(@latest)
  @latest = signal
}

pub inline fn SenderLog.first_ending_after(self, time: Int) -> Signal? {
  claim if result is some(first) {
    @has(first)
      and first.end > time
      and not @has_any(signal => signal.end > time and signal.start < first.start)
  } else {
    not @has_any(signal => signal.end > time)
  }

  if @latest.end <= time { return none }
  @earlier.get(@earlier.partition_point(signal => signal.end <= time)) else @latest
}

pub fn SenderLog.overlaps_at(self, frame: Signal, place: Place) -> Bool {
  claim result == @has_any(signal => frame.overlaps_at(signal, place))

  tail_arrives = frame.end + delay(frame.place, place)
  signal = @last_before(tail_arrives - delay(@latest.place, place)) else return false
  frame.overlaps_at(signal, place)
}

pub fn SenderLog.meets(self, frame: Signal) -> Bool {
  claim result == @has_any(signal => frame.meets(signal))

  signal = @last_before(frame.end + delay(frame.place, @latest.place)) else return false
  frame.meets(signal)
}

inline fn SenderLog.last_before(self, time: Int) -> Signal? {
  if @latest.start < time { @latest } else { @earlier.get(@count_before(time) - 1) }
}

// Returns how many of the earlier signals started before `time`.
fn SenderLog.count_before(self, time: Int) -> Size {
  claim result <= @earlier.size
  claim every i in 0..@earlier.size { (i < result) == (@earlier[i].start < time) }

  @earlier.partition_point(signal => signal.start < time)
}
