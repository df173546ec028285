// What has to be true of all the signals that were ever sent in a run. Both simulators are proved
// against these. The rules' numbers are those in NOTES.md.
import ./signals { Place, Signal, Span }

// Rule 1: no other station's signal overlaps the frame at `receiver`.
pub spec fn is_intact(sent: [Signal], frame: Signal, receiver: Place) -> Bool {
  every other in sent {
    other.sender == frame.sender or not frame.overlaps_at(other, receiver)
  }
}

pub spec fn is_quiet(sent: [Signal], place: Place, now: Span, gap: Span) -> Bool {
  every signal in sent { not signal.holds_back(place, now, gap) }
}

// Rule 2: no station started while it heard a signal, or within the gap after one.
pub spec fn all_listened(sent: [Signal], gap: Span) -> Bool {
  opaque
  every signal in sent { is_quiet(sent, signal.place, signal.start, gap) }
}

// Says whether another station's edge reached a sender, which went on with its frame.
pub spec fn misses(signal: Signal, other: Signal) -> Bool {
  other.sender != signal.sender and signal.start <= other.reaches(signal.place) < signal.frame_stop
}

// Rule 4: each frame stopped at the first edge that reached its sender, if one did in time. Only
// such a frame was followed by a jam, and that had its full length.
pub spec fn all_jammed(sent: [Signal], jam: Int) -> Bool {
  opaque
  every signal in sent {
    (every other in sent { not misses(signal, other) })
      and if signal.is_jammed() {
        signal.end == signal.frame_stop + jam and any other in sent {
          other.sender != signal.sender and other.reaches(signal.place) == signal.frame_stop
        }
      }
  }
}
