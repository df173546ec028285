// When some signals will have passed each place.
//
// Everything travels at one speed, so an edge that's going right is known by when it would have
// passed place 0, and so is one that's going left. However many signals there are, only the last
// edge each way matters.
import ./signals { Place, Signal, Span, Start, delay, max_span }

// When a sender's own place is quiet again, which is a gap after its signal ends.
pub type QuietAt = Int where 0 <= it <= 4 * max_span

pub type Rightward = Int where -max_span <= it <= 4 * max_span
pub type Leftward = Int where 0 <= it <= 5 * max_span

pub data Wake { rightward: Rightward = -max_span, leftward: Leftward = 0 }

// This follows every signal.
pub const last_wake = Wake { rightward: 4 * max_span, leftward: 5 * max_span }

pub inline fn Wake.of(place: Place, quiet_at: QuietAt) -> Wake {
  claim every other: Place { result.passes(other) == quiet_at + delay(place, other) }

  Wake { rightward: quiet_at - place, leftward: quiet_at + place }
}

pub inline fn Wake.add(edit self, other: Wake) {
  claim every place: Place {
    @passes(place) == max((old self).passes(place), other.passes(place))
  }

  @rightward = max(@rightward, other.rightward)
  @leftward = max(@leftward, other.leftward)
}

pub inline fn Wake.passes(self, place: Place) -> Int { max(@rightward + place, @leftward - place) }

// Says whether a station that waits for the wake has waited for the signal too.
pub spec fn Wake.covers(self, signal: Signal, gap: Int) -> Bool {
  @rightward >= signal.end + gap - signal.place and @leftward >= signal.end + gap + signal.place
}

// Says whether a signal's front edge is ahead of the wake both ways, so that a station that waits
// for the wake will have heard that signal.
pub inline fn Wake.follows(self, place: Place, start: Start) -> Bool {
  claim every other: Place {
    if result { start + delay(place, other) < @passes(other) }
  }

  (start - place < @rightward) & (start + place < @leftward)
}

// Why a wake is all that needs remembering of a signal, once its front edge has come.
pub proof fn wake_is_enough(signal: Signal, gap: Span, place: Place, now: Span) {
  require signal.start + delay(signal.place, place) < now
  claim signal.holds_back(place, now, gap)
    == (now < Wake.of(signal.place, signal.end + gap).passes(place))
}
