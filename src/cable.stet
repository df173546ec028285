// The signals that are on the cable, or were a moment ago.
//
// No edge is followed from station to station. A signal's place and times say when it passes any
// point, so each question is one scan of a short list, however many stations are listening.
import ./signals { Length, Place, Signal, Span, StationId, Time, delay }

pub type Cable {
  pub readonly span: Span,  // No two stations are further apart than this.
  pub readonly gap: Span,
  pub readonly jam: Length,
  pub readonly last_start: Span = 0,
  pub readonly signals: List<Signal> = [],
}
  claim every signal in @signals { signal.start <= @last_start }

  // No station started while it heard a signal, or within the gap after one.
  claim every heard in @signals {
    every sent in @signals { not heard.holds_back(sent.place, sent.start, @gap) }
  }

pub fn Cable.new(span: Span, gap: Span, jam: Length) -> Cable { Cable { span, gap, jam } }

// Returns the signal that, as things stand, will hold back a station at `place` for longest, or
// none if the station may start.
pub fn Cable.listen(self, place: Place, now: Span) -> Signal? {
  claim (result is none) == every signal in @signals { not signal.holds_back(place, now, @gap) }
  claim if result is some(heard) { @signals.has(heard) and heard.holds_back(place, now, @gap) }

  var longest: Signal? = none, passed_at = 0
  for signal in @signals {
    invariant longest is not none or passed_at == 0

    passes_at = signal.end + delay(signal.place, place)
    if signal.holds_back(place, now, @gap) and passes_at > passed_at {
      longest = signal
      passed_at = passes_at
    }
  }

  longest
}

// Starts a frame and returns none, or else returns the signal that holds the station back.
//
// Collisions are worked out now, ahead of the edges that cause them. `on_end_set` gets the new
// signal, and each other one whose end has moved because its sender will hear the new one. So a
// signal's end isn't final until that time comes.
pub fn Cable.try_start(
  edit self,
  sender: StationId,
  place: Place,
  now: Span,
  length: Length,
  on_end_set: fn(Signal),
) -> Signal? {
  require now >= @last_start
  claim (result is none) == every signal in old @signals { not signal.holds_back(place, now, @gap) }

  if @listen(place, now) is some(heard) { return heard }

  var sent = Signal { sender, place, start: now, frame_stop: now + length, end: now + length }
  for edit other in @signals {
    travel = delay(other.place, place)
    sent.hear(other.start + travel, @jam)
    if other.hear(now + travel, @jam) { on_end_set(other) }
  }

  @signals.push(sent)
  @last_start = now
  on_end_set(sent)
  none
}

// Returns the sender of a signal that overlaps `frame` at `place`, or none if it arrives there
// intact. Of several, it's the one that started first.
pub fn Cable.garbler(self, frame: Signal, place: Place) -> StationId? {
  claim (result is none) == every other in @signals {
    other.sender == frame.sender or not frame.overlaps_at(other, place)
  }

  // A station's own signals follow one another, so they can't overlap.
  @signals.first_where(
    other => other.sender != frame.sender and frame.overlaps_at(other, place)
  )?.sender
}

// Says whether another station's signal overlaps `frame` anywhere.
pub fn Cable.is_met(self, frame: Signal) -> Bool {
  @signals.any(other => other.sender != frame.sender and frame.meets(other))
}

// Drops the signals that no longer matter. By now, the caller has to have asked all that it wants
// to about any frame that ended a whole span ago.
pub fn Cable.forget(edit self, now: Span) {
  claim @signals == (old @signals).filter(signal => still_matters(signal, now, @span, @gap))

  span = @span
  gap = @gap
  @signals.retain(signal => still_matters(signal, now, span, gap))
}

fn still_matters(signal: Signal, now: Span, span: Span, gap: Span) -> Bool {
  now < signal.end + 2 * span + gap
}

// Why two spans and a gap are long enough to remember a signal.
pub proof fn forgetting_is_safe(gone: Signal, now: Span, span: Span, gap: Span) {
  require not still_matters(gone, now, span, gap)

  // No station can hear it any more.
  claim every place: Place, later: Time {
    if delay(gone.place, place) <= span and later >= now { not gone.holds_back(place, later, gap) }
  }

  // If it met a frame whose sender never heard it, that frame ended at least a span ago.
  claim every frame: Signal {
    travel = delay(gone.place, frame.place)
    if travel <= span and gone.meets(frame) and gone.start + travel >= frame.end {
      frame.end + span <= now
    }
  }
}
