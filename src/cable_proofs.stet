// Why the cable's lanes can stand for every signal that was ever sent. Nothing here runs.
part of cable

spec fn has_heard(before: Lane, lane: Lane, new: Signal, jam: Length) -> Bool {
  lane.earlier == before.earlier and lane.latest == on_hearing(before.latest, new, jam)
}

spec fn have_heard(before: [Lane], lanes: [Lane], new: Signal, jam: Length) -> Bool {
  lanes.size == before.size
    and every i in 0..lanes.size { has_heard(before[i], lanes[i], new, jam) }
}

// Says whether a new signal stops at the first of the lanes' edges, if one comes in time.
spec fn is_cut_by(lanes: [Lane], new: Signal, jam: Length) -> Bool {
  (every lane in lanes {
    not lane.has_any(other => new.start <= other.reaches(new.place) < new.frame_stop)
  })
    and (not new.is_jammed()
      or (new.end == new.frame_stop + jam and any lane in lanes {
        lane.has_any(other => other.reaches(new.place) == new.frame_stop)
      }))
}

// Says whether a new signal comes after its sender's others, and from the same place.
spec fn follows_own(lanes: [Lane], new: Signal) -> Bool {
  every lane in lanes {
    lane.latest.sender != new.sender
      or (lane.latest.place == new.place and lane.latest.end <= new.start)
  }
}

proof fn lanes_were_sent(cable: Cable) {
  claim every lane in cable.lanes {
    cable.sent.has(lane.latest) and every signal in lane.earlier { cable.sent.has(signal) }
  }
}

proof fn lanes_hear_all(cable: Cable, place: Place, now: Span) {
  require now >= cable.now and cable.left <= place <= cable.left + cable.span
  claim cable.is_quiet(place, now) == laws.is_quiet(cable.sent, place, now, cable.gap)
}

proof fn lanes_have_every_garbler(cable: Cable, frame: Signal, place: Place) {
  claim if cable.sent.has(frame) and not frame.is_jammed() and frame.end + cable.span >= cable.now {
    is_intact(cable.sent, frame, place) == every lane in cable.lanes {
      lane.latest.sender == frame.sender
        or not lane.has_any(other => frame.overlaps_at(other, place))
    }
  }
}

proof fn start_is_remembered(cable: Cable, new: Signal, collided: [Lane], lanes: [Lane]) {
  require new.start >= cable.now and have_heard(cable.lanes, collided, new, cable.jam)
  require has_added(collided, lanes, new, horizon(new.start, cable.span, cable.gap))
  claim are_remembered(
    after_start(cable.sent, new, cable.jam),
    lanes,
    horizon(new.start, cable.span, cable.gap),
  )

  lanes_were_sent(cable)

  // Only a station's latest signal can still be going out.
  prove every lane in cable.lanes {
    every signal in lane.earlier { on_hearing(signal, new, cable.jam) == signal }
  }
}

proof fn start_is_lawful(cable: Cable, new: Signal, collided: [Lane]) {
  require new.start >= cable.now and cable.left <= new.place <= cable.left + cable.span
  require laws.is_quiet(cable.sent, new.place, new.start, cable.gap)
  require is_cut_by(cable.lanes, new, cable.jam)
  require have_heard(cable.lanes, collided, new, cable.jam) and follows_own(collided, new)
  claim all_listened(after_start(cable.sent, new, cable.jam), cable.gap)
  claim all_jammed(after_start(cable.sent, new, cable.jam), cable.jam)

  start_jams(cable.sent, new, cable.jam)
}

proof fn start_jams(sent: [Signal], new: Signal, jam: Length) {
  require all_jammed(sent, jam)
  require every other in sent { other.start <= new.start and not misses(new, other) }
  require every other in sent {
    other.sender != new.sender or (other.end <= new.start and other.reaches(new.place) < new.start)
  }

  require not new.is_jammed()
    or (new.end == new.frame_stop + jam
      and any other in sent { other.reaches(new.place) == new.frame_stop })
  claim all_jammed(after_start(sent, new, jam), jam)
}
