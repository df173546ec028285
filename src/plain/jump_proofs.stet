// Why the frames that are jumped over keep the laws, though the cable never holds them. Nothing
// here runs.
part of cable

// Says whether one of two signals had passed the other's sender, gap and all, when that started.
spec fn are_apart(a: Signal, b: Signal, gap: Span) -> Bool {
  a.clears(b.place, gap) <= b.start or b.clears(a.place, gap) <= a.start
}

// Says whether each jumped frame is whole, is covered by the wake, and is apart from every other
// signal.
spec fn keep_apart(jumped: [Signal], sent: [Signal], wake: Wake, gap: Span) -> Bool {
  opaque
  every frame in jumped {
    not frame.is_jammed()
      and wake.covers(frame, gap)
      and (every other in sent { are_apart(frame, other, gap) })
      and every other in jumped { other == frame or are_apart(frame, other, gap) }
  }
}

spec fn are_intact_everywhere(frames: [Signal], all: [Signal]) -> Bool {
  opaque
  every frame in frames {
    every receiver: Place { is_intact(all, frame, receiver) }
  }
}

// Signals that are apart don't hold back, cut short or garble each other.
proof fn jumps_are_lawful(jumped: [Signal], sent: [Signal], wake: Wake, gap: Span, jam: Length) {
  require keep_apart(jumped, sent, wake, gap) and all_listened(sent, gap) and all_jammed(sent, jam)
  claim all_listened(sent + jumped, gap) and all_jammed(sent + jumped, jam)
  claim are_intact_everywhere(jumped, sent + jumped)
}

proof fn jumps_spare(
  jumped: [Signal],
  sent: [Signal],
  wake: Wake,
  gap: Span,
  frame: Signal,
  receiver: Place,
) {
  require keep_apart(jumped, sent, wake, gap)
  claim if sent.has(frame) {
    is_intact(sent + jumped, frame, receiver) == is_intact(sent, frame, receiver)
  }
}

// A signal that starts after the wake is too late to move the end of one from before a burst.
proof fn start_keeps_apart(cable: Cable, new: Signal) {
  require new.start >= cable.jump_wake.passes(new.place)
  claim keep_apart(
    cable.jumped,
    after_start(cable.sent, new, cable.jam),
    cable.jump_wake,
    cable.trail.gap,
  )
}

proof fn burst_keeps_apart(
  jumped: [Signal],
  sent: [Signal],
  before: Wake,
  gap: Span,
  frames: [Signal],
  sender: StationId,
  place: Place,
  wake: Wake,
) {
  require keep_apart(jumped, sent, before, gap) and are_back_to_back(frames, sender, place, gap)
  require every frame in frames {
    frame.start >= before.passes(place)
      and wake.covers(frame, gap)
      and every other in sent { other.clears(place, gap) <= frame.start }
  }

  claim keep_apart(jumped + frames, sent, wake, gap)
}
