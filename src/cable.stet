// The signals that are on the cable, or were a moment ago.
//
// No edge is followed from station to station. A signal's place and times say when it passes any
// point, so each question looks once at each station that has sent lately, and at no other.
part cable_proofs

import ./lane { Lane }
import ./laws { all_jammed, all_listened, is_intact, misses }
import ./signals { Length, Place, Signal, Span, StationId, Time, delay }

pub type Cable {
  left: Place,
  pub readonly span: Span,  // Every station is within this of `left`, and not before it.
  gap: Span,
  jam: Length,
  lanes: List<Lane> = [],
  now: Span = 0,  // when the latest signal started

  // Every signal that was ever sent, with its end as things stand.
  sent: ProofOnly<List<Signal>> = proof_only([]),
}
  claim all_listened(@sent, @gap) and all_jammed(@sent, @jam)
  claim every signal in @sent {
    signal.start <= @now and @left <= signal.place <= @left + @span
  }

  // The lanes have those signals, apart from some that are too old to matter.
  claim are_remembered(@sent, @lanes, horizon(@now, @span, @gap))
  claim have_own_senders(@lanes)

spec fn remembers(lanes: [Lane], signal: Signal) -> Bool {
  opaque
  any lane in lanes { lane.has(signal) }
}

spec fn are_remembered(sent: [Signal], lanes: [Lane], forgettable: Int) -> Bool {
  (every signal in sent { signal.end <= forgettable or remembers(lanes, signal) })
    and every signal: Signal { not remembers(lanes, signal) or sent.has(signal) }
}

spec fn have_own_senders(lanes: [Lane]) -> Bool {
  every j in 0..lanes.size {
    every i in 0..j { lanes[i].latest.sender != lanes[j].latest.sender }
  }
}

pub fn Cable.new(span: Span, gap: Span, jam: Length, left: Place = 0) -> Cable {
  Cable { left, span, gap, jam }
}

spec fn Cable.is_quiet(self, place: Place, now: Span) -> Bool {
  every lane in @lanes {
    not lane.has_any(signal => signal.holds_back(place, now, @gap))
  }
}

// Returns the signal that, as things stand, will hold back a station at `place` for longest, or
// none if the station may start.
fn Cable.listen(self, place: Place, now: Span) -> Signal? {
  claim (result is none) == @is_quiet(place, now)

  var longest: Signal? = none, passed_at = 0
  for lane in @lanes {
    invariant longest is not none or passed_at == 0

    signal = lane.holding_back(place, now, @gap) else continue
    passes_at = signal.end + delay(signal.place, place)
    if passes_at > passed_at {
      longest = signal
      passed_at = passes_at
    }
  }

  longest
}

// Starts a frame and returns none, or else returns the signal that holds the station back. By
// `now`, the caller has to have asked all that it wants to about any frame that ended a whole span
// ago, as old signals are forgotten here.
//
// Collisions are worked out now, ahead of the edges that cause them. `on_end_set` gets the new
// signal, and each other one whose end has moved because its sender will hear the new one. So a
// signal's end isn't final until that time comes.
pub fn Cable.try_start(
  edit self,
  sender: StationId,
  place: Place,
  now: Span,
  length: Length,
  on_end_set: fn(Signal),
) -> Signal? {
  require now >= @now and @left <= place <= @left + @span

  // No station starts while it hears a signal, and none is held back for nothing.
  claim (result is none) == (old self).is_quiet(place, now)
  claim (result is none) == laws.is_quiet(old @sent, place, now, @gap)
  claim if result is not none { identical(self, old self) }

  // The new signal is kept, and the others change only by hearing it.
  claim if result is none {
    @sent.last() is some(sent)
      and (sent.sender, sent.place, sent.start) == (sender, place, now)
      and (if sent.is_jammed() { sent.frame_stop < now + length } else { sent.end == now + length })
      and @sent == after_start(old @sent, sent, @jam)
  }

  // Nothing more can happen to a frame that has arrived.
  claim every frame: Signal, receiver: Place {
    if frame.end + delay(frame.place, receiver) <= now {
      is_intact(@sent, frame, receiver) == is_intact(old @sent, frame, receiver)
    }
  }

  proof lanes_hear_all(self, place, now)
  if @listen(place, now) is some(heard) { return heard }

  spec before = self
  var sent = Signal { sender, place, start: now, frame_stop: now + length, end: now + length }
  collide(edit @lanes, edit sent, @jam, on_end_set)
  spec collided = @lanes
  add(edit @lanes, sent, horizon(now, @span, @gap))
  @now = now
  @sent = proof_only(after_start(@sent, sent, @jam))
  proof {
    start_is_remembered(before, sent, collided, @lanes)
    start_is_lawful(before, sent, collided)
  }

  on_end_set(sent)
  none
}

// Returns a signal as it will be once its sender has heard `other`.
spec fn on_hearing(signal: Signal, other: Signal, jam: Length) -> Signal {
  arrival = other.reaches(signal.place)
  if not signal.start <= arrival < signal.frame_stop { return signal }
  Signal { ..signal, frame_stop: arrival, end: arrival + jam }
}

spec fn after_start(sent: [Signal], new: Signal, jam: Length) -> [Signal] {
  sent.map(signal => on_hearing(signal, new, jam)) + [new]
}

// Has the new signal and each station's latest one hear each other.
fn collide(edit lanes: List<Lane>, edit sent: Signal, jam: Length, on_end_set: fn(Signal)) {
  proved require not sent.is_jammed()
  claim have_heard(old lanes, lanes, sent, jam) and is_cut_by(old lanes, sent, jam)
  claim sent == Signal { ..old sent, frame_stop: sent.frame_stop, end: sent.end }
  claim if sent.is_jammed() { sent.frame_stop < (old sent).end } else { sent == old sent }

  (place, now) = (sent.place, sent.start)
  for index in 0..lanes.size {
    invariant (sent.sender, sent.place, sent.start) == ((old sent).sender, place, now)
    invariant if sent.is_jammed() { sent.frame_stop < (old sent).end } else { sent == old sent }

    invariant not sent.is_jammed()
      or (sent.end == sent.frame_stop + jam and any lane in old lanes {
        lane.has_any(other => other.reaches(place) == sent.frame_stop)
      })

    edit lane = lanes[index]
    if lane.next_arrival(place, now) is some(arrival) { sent.hear(arrival, jam) }
    if lane.hear(now + delay(lane.latest.place, place), jam) { on_end_set(lane.latest) }
  }
}

fn add(edit lanes: List<Lane>, sent: Signal, forgettable: Int) {
  proved require have_own_senders(lanes)
  claim have_own_senders(lanes) and follows_own(old lanes, sent)
  claim has_added(old lanes, lanes, sent, forgettable)

  if lanes.find_where(lane => lane.latest.sender == sent.sender) is some(own) {
    lanes[own].push(sent, forgettable)
  } else {
    lanes.push(Lane.new(sent))
  }

  spec grown = lanes
  prove have_own_senders(grown) and remembers(grown, sent)

  lanes.retain(lane => lane.latest.end > forgettable)
  prove every signal: Signal {
    not remembers(grown, signal) or signal.end <= forgettable or remembers(lanes, signal)
  }
}

// Says whether the lanes have gained just `sent`, and lost only signals that ended by
// `forgettable`.
spec fn has_added(before: [Lane], lanes: [Lane], sent: Signal, forgettable: Int) -> Bool {
  every signal: Signal {
    if signal == sent or remembers(before, signal) {
      signal.end <= forgettable or remembers(lanes, signal)
    } else {
      not remembers(lanes, signal)
    }
  }
}

// Returns a station whose signal overlaps `frame` at `place`, or none if it arrives there intact.
// Of several, it's the one with the lowest id.
pub fn Cable.garbler(self, frame: Signal, place: Place) -> StationId? {
  claim (result is none) == every lane in @lanes {
    lane.latest.sender == frame.sender or not lane.has_any(other => frame.overlaps_at(other, place))
  }

  // Nothing that has been forgotten would change the answer.
  claim if @sent.has(frame) and not frame.is_jammed() and frame.end + @span >= @now {
    (result is none) == is_intact(@sent, frame, place)
  }

  proof lanes_have_every_garbler(self, frame, place)
  var lowest: StationId? = none
  for lane in @lanes {
    other = lane.latest.sender
    if other != frame.sender and lane.overlaps_at(frame, place) {
      lowest = min(other, lowest else other)
    }
  }

  lowest
}

// Says whether another station's signal overlaps `frame` anywhere.
pub fn Cable.is_met(self, frame: Signal) -> Bool {
  require frame.end + @span >= @now
  claim every place: Place {
    if @garbler(frame, place) is not none { result }
  }

  @lanes.any(lane => lane.latest.sender != frame.sender and lane.meets(frame))
}

// A signal that ended by this time no longer matters.
fn horizon(now: Span, span: Span, gap: Span) -> Int { now - 2 * span - gap }

// Why two spans and a gap are long enough to remember a signal.
pub proof fn forgetting_is_safe(gone: Signal, now: Span, span: Span, gap: Span) {
  require gone.end <= horizon(now, span, gap)

  // No station can hear it any more.
  claim every place: Place, later: Time {
    if delay(gone.place, place) <= span and later >= now { not gone.holds_back(place, later, gap) }
  }

  // If it met a frame whose sender never heard it, that frame ended at least a span ago.
  claim every frame: Signal {
    travel = delay(gone.place, frame.place)
    if travel <= span and gone.meets(frame) and gone.start + travel >= frame.end {
      frame.end + span <= now
    }
  }
}
