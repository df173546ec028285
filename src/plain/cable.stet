// The signals that are on the cable, or were a moment ago.
//
// A signal is live until its sender's gap is over and a station next to it listens. It then joins
// the trail. No live signal's sender had heard another when it started, so whichever is nearest to
// a station, on either side, reaches it first and hears it first. The others needn't be looked at.
//
// A burst's frames are never put on the cable. They're only kept for the proofs, which hold them to
// the same laws as the rest.
part cable_proofs, jump_proofs

import ../network/burst { Burst }
import ../network/burst_proofs { are_back_to_back }
import ../network/laws { all_jammed, all_listened, is_intact, misses }
import ../network/signals { Length, Place, Signal, Span, StationId, delay }
import ../network/wake { Wake }
import ./tape { no_stretch }
import ./trail { Trail, is_next }

type Station { place: Place, started_at: Int = -1 }

pub type Cable {
  stations: List<Station>,
  jam: Length,
  live: List<Signal> = [],  // from left to right
  trail: Trail,

  // Every signal that was ever put on the cable, with its end as things stand.
  sent: ProofOnly<List<Signal>> = proof_only([]),

  // Every frame that was jumped over, and when the last of those has passed each place.
  pub readonly jumped: ProofOnly<List<Signal>> = proof_only([]),
  pub readonly jump_wake: ProofOnly<Wake> = proof_only(Wake {}),
}
  // Rules 2 and 4 hold for all the signals together, and rule 1 for each frame that was jumped
  // over.
  claim all_listened(@signals(), @trail.gap) and all_jammed(@signals(), @jam)
  claim are_intact_everywhere(@jumped, @signals())

  claim keep_apart(@jumped, @sent, @jump_wake, @trail.gap)
  claim all_listened(@sent, @trail.gap) and all_jammed(@sent, @jam)
  claim every station in @stations { @trail.left <= station.place <= @trail.left + @trail.span }
  claim every signal in @sent {
    signal.sender < @stations.size
      and signal.place == @stations[signal.sender].place
      and signal.start <= min(@stations[signal.sender].started_at, @trail.now)
  }

  claim are_shared_out(@sent, @live, @trail.signals) and are_abreast(@live)

spec fn Cable.signals(self) -> [Signal] { @sent + @jumped }

pub spec fn Cable.gap(self) -> Span { @trail.gap }

pub spec fn Cable.place(self, id: Int) -> Place {
  if 0 <= id < @stations.size { @stations[id].place } else { 0 }
}

// Says whether every frame that was jumped over has passed a station by `time`, gap and all.
pub spec fn Cable.is_past_jumps(self, id: Int, time: Int) -> Bool {
  time >= @jump_wake.passes(@place(id))
}

// When a station that's held back should listen again. One that's `behind` a sender waits for that
// signal to be over, as a collision may yet move its end.
pub type Wait = until(Int) | behind(sender: StationId)

// `places` has each station's, and `few_logs` is the trail's `few`.
pub fn Cable.new(places: [Place], gap: Span, jam: Length, few_logs: Size = 16) -> Cable {
  claim result.gap() == gap and result.jump_wake == Wake {}
  claim every id: Size { result.place(id) == (places.get(id) else 0) }

  left = places.min() else 0
  span = (places.max() else 0) - left
  Cable {
    stations: places.map(place => Station { place }),
    jam,
    trail: Trail.new(places.size, left, span, gap, few_logs),
  }
}

// Starts a frame and returns none, or else says how long the station is held back. By `now`, the
// caller has to have asked all that it wants to about any frame that ended a whole span ago, as old
// signals are forgotten here.
//
// Collisions are worked out now, ahead of the edges that cause them. `on_end_set` gets the new
// signal, and each other one whose end has moved because its sender will hear the new one. So a
// signal's end isn't final until that time comes.
pub fn Cable.try_start(
  edit self,
  sender: StationId,
  now: Span,
  length: Length,
  on_end_set: fn(Signal),
) -> Wait? {
  require sender < @stations.size, now >= @trail.now, now > @stations[sender].started_at
  proved require @is_past_jumps(sender, now)
  spec place = (old @stations)[sender].place

  // No station starts while it hears a signal, and none is held back for nothing.
  claim (result is none) == laws.is_quiet((old self).signals(), place, now, @trail.gap)
  claim if result is not none { @sent == old @sent }
  claim if result is some(:until(time)) {
    time > now and is_busy(@sent, place, now, time, @trail.gap)
  }

  claim @gap() == (old self).gap() and every id: Size { @place(id) == (old self).place(id) }

  // The new signal is kept, and the others change only by hearing it.
  claim if result is none {
    @sent.last() is some(sent)
      and (sent.sender, sent.place, sent.start) == (sender, place, now)
      and is_frame_of(sent, length)
      and @sent == after_start(old @sent, sent, @jam)
  }

  // Nothing more can happen to a frame that has arrived.
  claim every frame: Signal, receiver: Place {
    if frame.end + delay(frame.place, receiver) <= now {
      is_intact(@sent, frame, receiver) == is_intact(old @sent, frame, receiver)
    }
  }

  @trail.advance(now)
  here = @stations[sender].place
  at = @retire_around(here)
  match @listen(at, here) {
    :held_back(wait) => wait
    :quiet(next_edge) => {
      @start(at, sender, length, next_edge, on_end_set)
      none
    }
  }
}

// Moves signals to the trail until the nearest live ones, on each side of `place`, aren't over.
// Returns the position between those two.
inline fn Cable.retire_around(edit self, place: Place) -> Size {
  claim @is_between(result, place) and @sent == old @sent
  claim @trail.now == (old @trail).now and @trail.gap == (old @trail).gap

  ended_by = @trail.now - @trail.gap
  at = @live.partition_point(signal => signal.place <= place)
  var from = at, to = at
  while from > 0 and @live[from - 1].end <= ended_by { from -= 1 }

  while to < @live.size and @live[to].end <= ended_by { to += 1 }

  for index in from..to {
    invariant @trail.signals == (old @trail).signals + @live[from..index]

    @trail.add(@live[index])
  }

  @live.remove_range(from, to)
  from
}

// `next_edge` is the first that's coming on the trail.
type Hearing = held_back(Wait) | quiet(next_edge: Int)

inline fn Cable.listen(self, at: Size, place: Place) -> Hearing {
  proved require @is_between(at, place) and @trail.left <= place <= @trail.left + @trail.span
  claim (result is :quiet(_)) == laws.is_quiet(@sent, place, @trail.now, @trail.gap)
  claim if result is :quiet(edge) { @may_start(place, edge) }
  claim if result is :held_back(:until(time)) {
    time > @trail.now and is_busy(@sent, place, @trail.now, time, @trail.gap)
  }

  (now, gap) = (@trail.now, @trail.gap)
  var time: Int = now
  for index in max(at - 1, 0)..min(at + 1, @live.size) {
    invariant time > now or every i in max(at - 1, 0)..index { @live[i].reaches(place) >= now }

    signal = @live[index]
    prove @sent.has(signal)
    if not signal.holds_back(place, now, gap) { continue }
    if signal.frame_stop > now { return :held_back(:behind(signal.sender)) }
    time = max(time, signal.end + gap + delay(signal.place, place))
  }

  var next = @trail.next(place, time)
  while next.from < time {
    invariant time >= now and is_busy(@sent, place, now, time, gap)
    invariant time > now or every signal in @live { signal.reaches(place) >= now }
    invariant is_next(next, @trail.signals, place, time, gap)

    time = next.until
    next = @trail.next(place, time)
  }

  if time > now { :held_back(:until(time)) } else { :quiet(next.from) }
}

inline fn Cable.start(
  edit self,
  at: Size,
  sender: StationId,
  length: Length,
  next_edge: Int,
  on_end_set: fn(Signal),
) {
  proved require sender < @stations.size and @trail.now > @stations[sender].started_at
  proved require @is_between(at, @stations[sender].place)
  proved require @may_start(@stations[sender].place, next_edge)
  proved require @is_past_jumps(sender, @trail.now)
  claim @trail.gap == (old @trail).gap
  claim @sent.last() is some(sent)
    and (sent.sender, sent.place, sent.start) == (sender, (old @stations)[sender].place, @trail.now)
    and is_frame_of(sent, length)
    and @sent == after_start(old @sent, sent, @jam)

  spec before = self
  (place, now) = (@stations[sender].place, @trail.now)
  var sent = Signal { sender, place, start: now, frame_stop: now + length, end: now + length }
  if next_edge < sent.end { sent.hear(next_edge, @jam) }
  if at > 0 { collide(edit @live[at - 1], edit sent, @jam, on_end_set) }
  if at < @live.size { collide(edit @live[at], edit sent, @jam, on_end_set) }
  spec collided = @live
  @live.insert(at, sent)
  @stations[sender].started_at = now
  @sent = proof_only(after_start(@sent, sent, @jam))
  proof {
    nearest_cut_it_short(before, at, sent, next_edge)
    only_nearest_hear(before, at, sent, collided)
    start_is_lawful(before, sent)
    start_is_shared_out(before, at, sent, collided, @live)
    start_keeps_apart(before, sent)
    jumps_are_lawful(@jumped, @sent, @jump_wake, @trail.gap, @jam)
  }

  on_end_set(sent)
}

// Has a live signal and the new one hear each other.
inline fn collide(edit other: Signal, edit sent: Signal, jam: Length, on_end_set: fn(Signal)) {
  claim other == on_hearing(old other, sent, jam) and sent == on_hearing(old sent, other, jam)

  travel = delay(other.place, sent.place)
  sent.hear(other.start + travel, jam)
  if other.hear(sent.start + travel, jam) { on_end_set(other) }
}

// Says whether a station that has just stopped sending, at `now`, has the cable to itself.
pub fn Cable.has_only(self, sender: StationId, now: Span) -> Bool {
  require sender < @stations.size, now >= @trail.now
  claim not result or @is_clear_at(sender, now + @trail.gap)
  claim not result or every signal in @sent {
    signal.sender == sender or signal.clears(@stations[sender].place, @trail.gap) <= now
  }

  @live.all(signal => signal.sender == sender and signal.end <= now)
    and @trail.next(@stations[sender].place, now) == no_stretch
}

// Says whether every signal on the cable has passed a station by `time`, gap and all.
pub spec fn Cable.is_clear_at(self, id: Int, time: Int) -> Bool {
  id < @stations.size and every signal in @sent { signal.clears(@place(id), @trail.gap) <= time }
}

// Takes note of a burst. Nobody may then try to start until it has passed them.
pub inline fn Cable.jump_over(edit self, sender: StationId, burst: Burst) {
  proved require burst.gap == @gap()
  proved require @is_clear_at(sender, burst.first.start)
    and @is_past_jumps(sender, burst.first.start)
  claim @jumped == old @jumped + burst_proofs.signals_of(burst, sender, @place(sender))
  claim @jump_wake == Wake.of(@place(sender), burst.end + burst.gap)

  spec place = @place(sender)
  spec frames = burst_proofs.signals_of(burst, sender, place)
  spec wake = Wake.of(place, burst.end + burst.gap)
  proof {
    burst_keeps_apart(@jumped, @sent, @jump_wake, @trail.gap, frames, sender, place, wake)
    jumps_are_lawful(@jumped + frames, @sent, wake, @trail.gap, @jam)
  }

  @jumped = proof_only(@jumped + frames)
  @jump_wake = proof_only(wake)
}

// Returns a station whose signal overlaps `frame` at `place`, or none if it arrives there intact.
// Of several, it's the one with the lowest id.
pub fn Cable.garbler(self, frame: Signal, place: Place) -> StationId? {
  claim (result is none) == (@trail.is_spared(frame, place) and is_intact(@live, frame, place))

  // Nothing that has been forgotten would change the answer.
  claim if @sent.has(frame) and not frame.is_jammed() and frame.end + @trail.span >= @trail.now {
    (result is none) == is_intact(@signals(), frame, place)
  }

  prove if @sent.has(frame) and not frame.is_jammed() { @trail.is_heard_late(frame) }
  proof jumps_spare(@jumped, @sent, @jump_wake, @trail.gap, frame, place)
  var lowest = @trail.garbler(frame, place)
  spec on_trail = lowest
  for index, other in @live {
    invariant (lowest is none) == (on_trail is none and is_intact(@live[..index], frame, place))

    if other.sender != frame.sender and frame.overlaps_at(other, place) {
      lowest = min(other.sender, lowest else other.sender)
    }
  }

  lowest
}

// Says whether another station's signal overlaps `frame` anywhere.
pub fn Cable.is_met(self, frame: Signal) -> Bool {
  require frame.end + @trail.span >= @trail.now
  claim every place: Place {
    if @garbler(frame, place) is not none { result }
  }

  @live.any(other => other.sender != frame.sender and frame.meets(other)) or @trail.meets(frame)
}
