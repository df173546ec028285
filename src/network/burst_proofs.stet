// The signals that a burst stands for, which both simulators hold to the laws. Nothing here runs.
import ./burst { Burst }
import ./signals { Place, Signal, Span, StationId }

// Says whether these are whole frames from one station, with just a gap between each and the next.
pub spec fn are_back_to_back(frames: [Signal], sender: StationId, place: Place, gap: Span) -> Bool {
  not frames.is_empty()
    and (every frame in frames {
      frame.sender == sender and frame.place == place and not frame.is_jammed()
    })
    and (every i in 1..frames.size { frames[i].start == frames[i - 1].end + gap })
    and every j in 0..frames.size {
      every i in 0..j { frames[i].end + gap <= frames[j].start }
    }
}

// Returns a signal for each of the burst's frames, in order.
pub spec fn signals_of(burst: Burst, sender: StationId, place: Place) -> [Signal] {
  opaque

  claim are_back_to_back(result, sender, place, burst.gap)
  claim result.size == burst.size()
  claim result[0].start == burst.first.start and ends_with_burst(result, burst)
  claim every frame in result { burst.first.start <= frame.start and frame.end <= burst.end }

  signals_from(burst, sender, place, 0, 0, burst.cycles - 1)
}

pub spec fn ends_with_burst(frames: [Signal], burst: Burst) -> Bool {
  frames.last() is some(last) and last.start == burst.last_start() and last.end == burst.end
}

// The same from the frame at `index`, in a cycle that's `shift` later than the first, and that
// `more` cycles follow.
spec fn signals_from(
  burst: Burst,
  sender: StationId,
  place: Place,
  index: Size,
  shift: Span,
  more: Int,
) -> [Signal] {
  opaque

  require index <= burst.rest.size and more >= 0
  require burst.last().end + shift + more * burst.period == burst.end
  decreases (more, burst.rest.size - index)

  claim are_back_to_back(result, sender, place, burst.gap)
  claim result.size == (more + 1) * (burst.rest.size + 1) - index
  claim result[0].start == burst.frame(index).start + shift and ends_with_burst(result, burst)

  frame = burst.frame(index)
  prove more * burst.period >= 0 and frame.end <= burst.last().end
  end = frame.end + shift
  signal = Signal { sender, place, start: frame.start + shift, frame_stop: end, end }
  if index < burst.rest.size {
    return [signal] + signals_from(burst, sender, place, index + 1, shift, more)
  }

  if more == 0 { return [signal] }
  prove burst.period + (more - 1) * burst.period == more * burst.period >= burst.period
  [signal] + signals_from(burst, sender, place, 0, shift + burst.period, more - 1)
}
