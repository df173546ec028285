// A station's try at sending a frame, and what came of it.
import ./signals { Signal, Span, StationId }
import ./traffic { Count, Frame }

pub type Fate =
  | delivered
  | crossed                      // delivered, though it met another signal away from the receiver
  | lost(garbled_by: StationId)  // overlapped at the receiver, and the sender never knew
  | collided(backoff: Span)
  | abandoned
  | in_flight   // sent, but the run ended before it had all arrived
  | unfinished  // the run ended while the frame was going out
  | jamming     // the run ended after its sender heard a collision, and before the jam was over

// One try at sending a frame. A frame's first has the number 1.
pub data Attempt { frame: Frame, number: Count, signal: Signal, fate: Fate }

// Returns the fate of a signal that outlasts the run. Its `frame_stop` may be for an edge that
// hasn't arrived yet.
pub fn fate_if_cut_off(signal: Signal, duration: Span) -> Fate {
  if signal.frame_stop <= duration { :jamming } else { :unfinished }
}
