// The signals that are on the cable, or were a moment ago.
//
// No edge is followed from station to station. A signal's place and times say when it passes any
// point, so each question looks once at each station that has sent lately, and at no other.
import ./lane { Lane }
import ./signals { Length, Place, Signal, Span, StationId, Time, delay }

pub type Cable {
  pub readonly span: Span,  // No two stations are further apart than this.
  gap: Span,
  jam: Length,
  lanes: List<Lane> = [],
}

pub fn Cable.new(span: Span, gap: Span, jam: Length) -> Cable { Cable { span, gap, jam } }

spec fn Cable.is_quiet(self, place: Place, now: Span) -> Bool {
  every lane in @lanes {
    not lane.has_any(signal => signal.holds_back(place, now, @gap))
  }
}

// Returns the signal that, as things stand, will hold back a station at `place` for longest, or
// none if the station may start.
fn Cable.listen(self, place: Place, now: Span) -> Signal? {
  claim (result is none) == @is_quiet(place, now)

  var longest: Signal? = none, passed_at = 0
  for lane in @lanes {
    invariant longest is not none or passed_at == 0

    signal = lane.holding_back(place, now, @gap) else continue
    passes_at = signal.end + delay(signal.place, place)
    if passes_at > passed_at {
      longest = signal
      passed_at = passes_at
    }
  }

  longest
}

// Starts a frame and returns none, or else returns the signal that holds the station back. Each
// call's `now` has to be no earlier than the last one's. By then, the caller has to have asked all
// that it wants to about any frame that ended a whole span ago, as old signals are forgotten here.
//
// Collisions are worked out now, ahead of the edges that cause them. `on_end_set` gets the new
// signal, and each other one whose end has moved because its sender will hear the new one. So a
// signal's end isn't final until that time comes.
pub fn Cable.try_start(
  edit self,
  sender: StationId,
  place: Place,
  now: Span,
  length: Length,
  on_end_set: fn(Signal),
) -> Signal? {
  // No station starts while it hears a signal, and none is held back for nothing.
  claim (result is none) == (old self).is_quiet(place, now)
  claim if result is not none { identical(self, old self) }

  if @listen(place, now) is some(heard) { return heard }

  var sent = Signal { sender, place, start: now, frame_stop: now + length, end: now + length }
  for edit lane in @lanes {
    if lane.next_arrival(place, now) is some(arrival) { sent.hear(arrival, @jam) }
    if lane.hear(now + delay(lane.latest.place, place), @jam) { on_end_set(lane.latest) }
  }

  @add(sent)
  on_end_set(sent)
  none
}

fn Cable.add(edit self, sent: Signal) {
  forgettable = horizon(sent.start, @span, @gap)
  if edit @lanes.first_where(lane => lane.latest.sender == sent.sender) is some(own) {
    own.push(sent, forgettable)
  } else {
    @lanes.push(Lane.new(sent))
  }

  @lanes.retain(lane => lane.latest.end > forgettable)
}

// Returns a station whose signal overlaps `frame` at `place`, or none if it arrives there intact.
// Of several, it's the one with the lowest id.
pub fn Cable.garbler(self, frame: Signal, place: Place) -> StationId? {
  claim (result is none) == every lane in @lanes {
    lane.latest.sender == frame.sender or not lane.has_any(other => frame.overlaps_at(other, place))
  }

  var lowest: StationId? = none
  for lane in @lanes {
    other = lane.latest.sender
    if other != frame.sender and lane.overlaps_at(frame, place) {
      lowest = min(other, lowest else other)
    }
  }

  lowest
}

// Says whether another station's signal overlaps `frame` anywhere.
pub fn Cable.is_met(self, frame: Signal) -> Bool {
  claim every place: Place {
    if @garbler(frame, place) is not none { result }
  }

  @lanes.any(lane => lane.latest.sender != frame.sender and lane.meets(frame))
}

// A signal that ended by this time no longer matters.
fn horizon(now: Span, span: Span, gap: Span) -> Int { now - 2 * span - gap }

// Why two spans and a gap are long enough to remember a signal.
pub proof fn forgetting_is_safe(gone: Signal, now: Span, span: Span, gap: Span) {
  require gone.end <= horizon(now, span, gap)

  // No station can hear it any more.
  claim every place: Place, later: Time {
    if delay(gone.place, place) <= span and later >= now { not gone.holds_back(place, later, gap) }
  }

  // If it met a frame whose sender never heard it, that frame ended at least a span ago.
  claim every frame: Signal {
    travel = delay(gone.place, frame.place)
    if travel <= span and gone.meets(frame) and gone.start + travel >= frame.end {
      frame.end + span <= now
    }
  }
}
