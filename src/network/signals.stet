// Signals on a cable, and where and when they overlap.
//
// Time is counted in picoseconds. So is a place on the cable, as the time that a signal takes to
// get there from the left end, which makes every delay an exact difference of two integers.

pub const second = 1_000_000_000_000

// Ten days. An Int holds the sum of ten such lengths of time, which is more than a run ever needs.
pub const max_span = 240 * 3600 * second

pub type Span = Int where 0 <= it <= max_span
pub type Length = Int where 1 <= it <= max_span
pub type Place = Span

// A run lasts for a Span, but a frame and its jam can be due to end after the run does.
pub type Time = Int where 0 <= it <= 3 * max_span

// When a station might start. A signal can hold it back until a span and a gap after its end.
pub type Start = Int where 0 <= it <= never_time

// This is after the end of every run.
pub const never_time = 5 * max_span

// A station's index in its scenario.
pub type StationId = Size

// One unbroken transmission. It carries a frame from `start` to `frame_stop`, and then, if its
// sender heard a collision, a jam until `end`.
pub data Signal { sender: StationId, place: Place, start: Span, frame_stop: Time, end: Time }
  where start <= frame_stop <= end and start < end

pub fn delay(from: Place, to: Place) -> Span {
  claim result == max(from, to) - min(from, to)

  (from - to).abs()
}

pub fn Signal.is_jammed(self) -> Bool { @end > @frame_stop }

// Says whether the signal is at `place` during the picosecond that begins at `time`.
pub spec fn Signal.is_at(self, place: Place, time: Int) -> Bool {
  @start <= time - delay(@place, place) < @end
}

// Returns when the signal's front edge reaches `place`.
pub spec fn Signal.reaches(self, place: Int) -> Int { @start + (@place - place).abs() }

// Returns when the signal and the gap after it have passed `place`.
pub spec fn Signal.clears(self, place: Int, gap: Int) -> Int { @end + gap + (@place - place).abs() }

// Says whether a station at `place` hears the signal at `now`, or did less than `gap` ago. A front
// edge that arrives at exactly `now` hasn't been heard yet (see README.md).
pub fn Signal.holds_back(self, place: Place, now: Time, gap: Span) -> Bool {
  spec is_passing = @is_at(place, now - 1) and @is_at(place, now)
  claim result == (is_passing or any time in now - gap..now { @is_at(place, time) })

  travel = delay(@place, place)
  spec last_heard = min(now, @end + travel) - 1
  prove if @start + travel < now { @is_at(place, last_heard) }
  @start + travel < now < @end + travel + gap
}

pub fn Signal.overlaps_at(self, other: Signal, place: Place) -> Bool {
  claim result == any time: Int { @is_at(place, time) and other.is_at(place, time) }

  mine = delay(@place, place)
  theirs = delay(other.place, place)
  spec first = max(@start + mine, other.start + theirs)
  overlaps = @start + mine < other.end + theirs and other.start + theirs < @end + mine
  prove if overlaps { @is_at(place, first) and other.is_at(place, first) }
  overlaps
}

// Says whether the two signals overlap anywhere on the cable.
pub fn Signal.meets(self, other: Signal) -> Bool {
  claim every place: Place {
    if @overlaps_at(other, place) { result }
  }

  travel = delay(@place, other.place)
  @start < other.end + travel and other.start < @end + travel
}

// Takes account of another signal's front edge, which reaches the sender at `arrival`. If the frame
// is still going out then, the sender drops it and jams. Returns whether that changed anything.
pub fn Signal.hear(edit self, arrival: Time, jam: Length) -> ignorable Bool {
  require arrival <= 2 * max_span
  claim result == (@start <= arrival < old @frame_stop)
  claim self
    == if result {
      Signal { ..old self, frame_stop: arrival, end: arrival + jam }
    } else {
      old self
    }

  if not @start <= arrival < @frame_stop { return false }
  self = Signal { ..self, frame_stop: arrival, end: arrival + jam }
  true
}
