// How long a station goes without getting a frame through.
import ../network/attempt { Attempt }
import ../network/burst { Burst }
import ../network/signals { Start, Time }

// A stall is all the time that a station has frames, between one that gets through and the next. So
// abandoning or losing a frame doesn't end a stall, and an empty queue only pauses it.
pub type Stalls {
  since: Start = 0,  // when the current stall began, plus all the time that it's been paused
  last_departure: Time = 0,
  pub readonly longest: Int = 0,
}

pub fn Stalls.new() -> Stalls { Stalls {} }

// Returns how long the current stall had lasted when the last frame left.
spec fn Stalls.so_far(self) -> Int { @last_departure - @since }

// Returns how long it has lasted at `now`, which adds just the time for which the next frame has
// been first in the queue.
pub spec fn Stalls.length_at(self, now: Int, offered_at: Int) -> Int {
  @so_far() + now - max(offered_at, @last_departure)
}

// Says whether the stall ended at the start of an attempt that got through.
pub spec fn Stalls.has_ended(self, before: Stalls, offered_at: Int, start: Int, end: Int) -> Bool {
  @longest == max(before.longest, before.length_at(start, offered_at))
    and @so_far() == 0
    and @last_departure == end
}

// Says whether the stall ended if the attempt got through, and otherwise went on.
pub spec fn Stalls.has_counted(self, before: Stalls, attempt: Attempt) -> Bool {
  (offered_at, signal) = (attempt.frame.offered_at, attempt.signal)
  match attempt.fate {
    :collided(_) | :jamming => self == before
    :abandoned | :lost(_) => @so_far() == before.length_at(signal.end, offered_at)
      and @longest == max(before.longest, @so_far())
      and @last_departure == signal.end
    :delivered | :crossed | :in_flight | :unfinished =>
      @has_ended(before, offered_at, signal.start, signal.end)
  }
}

// Says whether the stall ended at the start of a burst, and each later frame's lasted for a gap.
pub spec fn Stalls.has_counted_burst(self, before: Stalls, burst: Burst) -> Bool {
  at_first = max(before.longest, before.length_at(burst.first.start, burst.first.offered_at))
  @longest == (if burst.size() > 1 { max(at_first, burst.gap) } else { at_first })
    and @so_far() == 0
    and @last_departure == burst.end
}

// Lengthens the stall by the time for which a frame has been first in the queue.
pub fn Stalls.wait_with(edit self, offered_at: Start, until: Time) {
  idle = max(offered_at - @last_departure, 0)
  @since += idle
  @longest = max(@longest, until - @since)
}

// Ends the stall, for a frame that gets through from `start` to `end`.
pub inline fn Stalls.end(edit self, offered_at: Start, start: Time, end: Time) {
  @wait_with(offered_at, until: start)
  @since = end
  @last_departure = end
}

pub fn Stalls.add(edit self, attempt: Attempt) {
  (offered_at, signal) = (attempt.frame.offered_at, attempt.signal)
  match attempt.fate {
    :collided(_) | :jamming => {}
    :abandoned | :lost(_) => {
      @wait_with(offered_at, until: signal.end)
      @last_departure = signal.end
    }
    :delivered | :crossed | :in_flight | :unfinished => @end(offered_at, signal.start, signal.end)
  }
}

pub inline fn Stalls.add_burst(edit self, burst: Burst) {
  @end(burst.first.offered_at, burst.first.start, burst.end)

  // Any later frames each stall for just a gap.
  if burst.end > burst.first.end { @longest = max(@longest, burst.gap) }
}
