// Why the trail and two live signals can stand for every signal that was ever sent. Nothing here
// runs.
part of cable

spec fn are_shared_out(sent: [Signal], live: [Signal], trail: [Signal]) -> Bool {
  every signal: Signal { sent.has(signal) == (live.has(signal) or trail.has(signal)) }
}

// Says whether the signals are from different stations, in order of place, and none started after
// another had reached it.
spec fn are_abreast(live: [Signal]) -> Bool {
  every j in 0..live.size {
    every i in 0..j {
      (live[i].start - live[j].start).abs() <= live[j].place - live[i].place
        and live[i].sender != live[j].sender
    }
  }
}

// Returns a signal as it will be once its sender has heard `other`.
spec fn on_hearing(signal: Signal, other: Signal, jam: Length) -> Signal {
  arrival = other.reaches(signal.place)
  if not signal.start <= arrival < signal.frame_stop { return signal }
  Signal { ..signal, frame_stop: arrival, end: arrival + jam }
}

spec fn after_start(sent: [Signal], new: Signal, jam: Length) -> [Signal] {
  sent.map(signal => on_hearing(signal, new, jam)) + [new]
}

// Says whether a signal is a frame of this length, or one that was cut short.
spec fn is_frame_of(signal: Signal, length: Int) -> Bool {
  whole_end = signal.start + length
  if signal.is_jammed() { signal.frame_stop < whole_end } else { signal.end == whole_end }
}

// Says whether a station at `place` is held back all the way from one time until another.
spec fn is_busy(sent: [Signal], place: Place, from: Int, until: Int, gap: Int) -> Bool {
  every time in from..until {
    any signal in sent { signal.reaches(place) < time < signal.clears(place, gap) }
  }
}

// Says whether `place` is between the live signals before `at` and the rest, and the nearest of
// each aren't over.
spec fn Cable.is_between(self, at: Int, place: Place) -> Bool {
  0 <= at <= @live.size
    and (at == 0 or (@live[at - 1].place <= place and @live[at - 1].end + @trail.gap > @trail.now))
    and (at == @live.size or (@live[at].place > place and @live[at].end + @trail.gap > @trail.now))
}

// Says whether no live signal has reached `place`, and the trail is clear there until `next_edge`.
spec fn Cable.may_start(self, place: Place, next_edge: Int) -> Bool {
  next_edge >= @trail.now
    and (every signal in @live { signal.reaches(place) >= @trail.now })
    and (every signal in @trail.signals {
      signal.clears(place, @trail.gap) <= @trail.now or signal.reaches(place) >= next_edge
    })
    and (next_edge == no_stretch.from
      or any signal in @trail.signals { signal.reaches(place) == next_edge })
}

// Says whether a new signal is its station's next, and starts now.
spec fn Cable.is_next_from(self, new: Signal) -> Bool {
  new.sender < @stations.size
    and new.place == @stations[new.sender].place
    and new.start == @trail.now > @stations[new.sender].started_at
}

// Says whether a new signal starts in quiet, and stops at the first edge, if one comes in time.
spec fn Cable.is_lawful(self, new: Signal) -> Bool {
  laws.is_quiet(@sent, new.place, new.start, @trail.gap)
    and (every other in @sent { not misses(new, other) })
    and (not new.is_jammed()
      or (new.end == new.frame_stop + @jam
        and any other in @sent { other.reaches(new.place) == new.frame_stop }))
}

proof fn nearest_cut_it_short(cable: Cable, at: Size, new: Signal, next_edge: Int) {
  spec live = cable.live

  require cable.is_next_from(new) and cable.is_between(at, new.place)
  require cable.may_start(new.place, next_edge) and new.frame_stop <= next_edge
  require at == 0 or new.frame_stop <= live[at - 1].reaches(new.place)
  require at == live.size or new.frame_stop <= live[at].reaches(new.place)
  require not new.is_jammed()
    or (new.end == new.frame_stop + cable.jam
      and (new.frame_stop == next_edge
        or (at > 0 and new.frame_stop == live[at - 1].reaches(new.place))
        or (at < live.size and new.frame_stop == live[at].reaches(new.place))))

  claim cable.is_lawful(new)

  prove every other in live {
    cable.sent.has(other) and new.frame_stop <= other.reaches(new.place)
  }
}

// The others have heard one of the nearest two by the time that the new signal reaches them.
proof fn only_nearest_hear(cable: Cable, at: Size, new: Signal, collided: [Signal]) {
  spec live = cable.live

  require new.start == cable.trail.now and cable.is_between(at, new.place)
  require every other in live { other.reaches(new.place) >= new.start }
  require collided.size == live.size and every i in 0..live.size {
    collided[i]
      == if i == at - 1 or i == at { on_hearing(live[i], new, cable.jam) } else { live[i] }
  }

  claim every i in 0..live.size { collided[i] == on_hearing(live[i], new, cable.jam) }

  // The prover finds these by itself, but they're the reason.
  prove every i in 0..at - 1 { not misses(live[i], live[at - 1]) }
  prove every i in at + 1..live.size { not misses(live[i], live[at]) }
}

proof fn start_is_shared_out(
  cable: Cable,
  at: Size,
  new: Signal,
  collided: [Signal],
  live: [Signal],
) {
  require cable.is_next_from(new) and cable.is_between(at, new.place)
  require every other in cable.live { other.reaches(new.place) >= new.start }
  require collided.size == cable.live.size
    and every i in 0..collided.size { collided[i] == on_hearing(cable.live[i], new, cable.jam) }

  require live == collided[..at] + [new] + collided[at..]
  claim are_shared_out(after_start(cable.sent, new, cable.jam), live, cable.trail.signals)
  claim are_abreast(live)

  prove every signal in cable.trail.signals { on_hearing(signal, new, cable.jam) == signal }
  prove every other in cable.live { cable.sent.has(other) and other.sender != new.sender }
}

proof fn start_is_lawful(cable: Cable, new: Signal) {
  require cable.is_next_from(new) and cable.is_lawful(new)
  claim all_listened(after_start(cable.sent, new, cable.jam), cable.trail.gap)
  claim all_jammed(after_start(cable.sent, new, cable.jam), cable.jam)
}
