// The signals that have left their senders, gap and all, and may still be traveling.
//
// No edge is followed from station to station. A signal's place and times say when it passes any
// point, so a question takes one search in the log of each station that has sent lately. While
// there are many of those, the signals also go on a tape each way, and listening takes two
// searches.
import ../network/laws { is_intact }
import ../network/signals { Place, Signal, Span, StationId, Time, delay }
import ./sender_log { SenderLog }
import ./tape { Stretch, Tape, is_busy, no_stretch }

pub type Trail {
  pub readonly left: Place,
  pub readonly span: Span,  // Every station is within this of `left`, and not before it.
  pub readonly gap: Span,
  pub readonly now: Span = 0,
  logs: List<SenderLog> = [],
  log_of: List<Size>,  // where each station's log is, if it has one
  tidied_at: Span = 0,
  few: Size,  // With up to this many logs, searching them is quicker than keeping tapes.
  has_tapes: Bool = false,
  rightward: Tape,
  leftward: Tape,

  // Every signal that was ever added.
  pub readonly signals: ProofOnly<List<Signal>> = proof_only([]),
}
  claim every signal in @signals {
    signal.end + @gap <= @now and @left <= signal.place <= @left + @span
  }

  // The logs have those signals, apart from some that are too old to matter.
  claim are_remembered(@signals, @logs, forgettable_by(@now, @span, @gap))

  // So do the tapes, while they're kept.
  claim @rightward.past == @now - @left - @span and @leftward.past == @now + @left
  claim are_real(@rightward, @leftward, @signals, @gap)
  claim not @has_tapes or every signal in @signals {
    signal.end <= forgettable_by(@now, @span, @gap) or is_taped(signal, @rightward, @leftward, @gap)
  }

spec fn remembers(logs: [SenderLog], signal: Signal) -> Bool {
  opaque
  any log in logs { log.has(signal) }
}

spec fn are_remembered(signals: [Signal], logs: [SenderLog], forgettable: Int) -> Bool {
  (every signal in signals { signal.end <= forgettable or remembers(logs, signal) })
    and every signal: Signal { not remembers(logs, signal) or signals.has(signal) }
}

// Returns a signal's stretch on a tape whose times are `shift` later than those at its sender.
inline fn stretch_of(signal: Signal, gap: Span, shift: Shift) -> Stretch {
  Stretch { from: signal.start + shift, until: signal.end + gap + shift }
}

type Shift = Int where -signals.max_span <= it <= signals.max_span

spec fn is_taped(signal: Signal, rightward: Tape, leftward: Tape, gap: Span) -> Bool {
  rightward.added.has(stretch_of(signal, gap, -signal.place))
    and leftward.added.has(stretch_of(signal, gap, signal.place))
}

// Says whether the tapes have only these signals.
spec fn are_real(rightward: Tape, leftward: Tape, all: [Signal], gap: Span) -> Bool {
  (every each in rightward.added {
    any signal in all { each == stretch_of(signal, gap, -signal.place) }
  })
    and every each in leftward.added {
      any signal in all { each == stretch_of(signal, gap, signal.place) }
    }
}

pub fn Trail.new(station_count: Size, left: Place, span: Span, gap: Span, few: Size) -> Trail {
  claim result.signals.is_empty() and result.now == 0
  claim result.left == left and result.span == span and result.gap == gap

  Trail {
    left,
    span,
    gap,
    log_of: List.filled(station_count, 0),
    few,
    rightward: Tape.new(-left - span),
    leftward: Tape.new(left),
  }
}

// By `now`, the caller has to have asked all that it wants to about any frame that ended a whole
// span ago, as old signals are forgotten here.
pub inline fn Trail.advance(edit self, now: Span) {
  require now >= @now
  claim @now == now and @signals == old @signals

  @now = now
  @rightward.pass(now - @left - @span)
  @leftward.pass(now + @left)
  if not @logs.is_empty() and forgettable_by(now, @span, @gap) > @tidied_at { @tidy() }
}

// This is done so seldom that it visits a log at most twice for each of its signals.
fn Trail.tidy(edit self) {
  claim @signals == old @signals

  @tidied_at = @now
  if @has_tapes {
    @rightward.tidy()
    @leftward.tidy()
  }

  forgettable = forgettable_by(@now, @span, @gap)
  @logs.retain(log => log.latest.end > forgettable)
  for index, log in @logs { @log_of[log.latest.sender] = index }
  if @logs.size <= @few / 2 { @has_tapes = false }
}

// A station's signals have to be added in order.
pub inline fn Trail.add(edit self, signal: Signal) {
  proved require signal.end + @gap <= @now and @left <= signal.place <= @left + @span
  claim @signals == old @signals + [signal]

  @signals = proof_only(@signals + [signal])
  forgettable = forgettable_by(@now, @span, @gap)
  if signal.end <= forgettable { return }
  add_to_log(edit @logs, edit @log_of, signal, forgettable)
  if @has_tapes {
    add_to_tapes(edit @rightward, edit @leftward, signal, @gap)
  } else if @logs.size > @few {
    @start_tapes()
  }
}

// Only `tidy` stops them, so this is as seldom as that.
fn Trail.start_tapes(edit self) {
  claim @signals == old @signals

  for index, log in @logs {
    invariant every i in 0..index {
      not @logs[i].has_any(signal => not is_taped(signal, @rightward, @leftward, @gap))
    }

    tape_log(edit @rightward, edit @leftward, log, @gap, proof_only(@signals))
  }

  @has_tapes = true
}

fn tape_log(
  edit rightward: Tape,
  edit leftward: Tape,
  log: SenderLog,
  gap: Span,
  all: ProofOnly<[Signal]>,
) {
  proved require are_real(rightward, leftward, all, gap)
  proved require not log.has_any(signal => not all.has(signal))
  claim are_real(rightward, leftward, all, gap)
  claim rightward.past == (old rightward).past and leftward.past == (old leftward).past
  claim every signal: Signal {
    if log.has(signal) or is_taped(signal, old rightward, old leftward, gap) {
      is_taped(signal, rightward, leftward, gap)
    }
  }

  for signal in log.earlier {
    invariant are_real(rightward, leftward, all, gap)

    add_to_tapes(edit rightward, edit leftward, signal, gap)
  }

  add_to_tapes(edit rightward, edit leftward, log.latest, gap)
}

inline fn add_to_tapes(edit rightward: Tape, edit leftward: Tape, signal: Signal, gap: Span) {
  rightward.add(stretch_of(signal, gap, -signal.place))
  leftward.add(stretch_of(signal, gap, signal.place))
}

inline fn add_to_log(
  edit logs: List<SenderLog>,
  edit log_of: List<Size>,
  added: Signal,
  forgettable: Int,
) {
  claim every signal: Signal {
    if signal == added or remembers(old logs, signal) {
      signal.end <= forgettable or remembers(logs, signal)
    } else {
      not remembers(logs, signal)
    }
  }

  own = log_of[added.sender]
  if own < logs.size and logs[own].latest.sender == added.sender {
    logs[own].push(added, forgettable)
  } else {
    log_of[added.sender] = logs.size
    logs.push(SenderLog.new(added))
  }
}

// Says whether a stretch is the first that isn't over at `time`, for a station at `place`. Either
// it holds the station back from then until it's over, or it begins with the next front edge.
pub spec fn is_next(next: Stretch, signals: [Signal], place: Place, time: Int, gap: Span) -> Bool {
  if next.from < time {
    time < next.until and every moment in time..next.until {
      any signal in signals { signal.reaches(place) < moment < signal.clears(place, gap) }
    }
  } else {
    (every signal in signals {
      signal.clears(place, gap) <= time or signal.reaches(place) >= next.from
    }) and (next == no_stretch or any signal in signals { signal.reaches(place) == next.from })
  }
}

pub inline fn Trail.next(self, place: Place, time: Int) -> Stretch {
  proved require time >= @now and @left <= place <= @left + @span
  claim is_next(result, @signals, place, time, @gap)

  if @has_tapes { @next_on_tapes(place, time) } else { @next_in_logs(place, time) }
}

// A tape also has the signals of the stations that lie further along it, but by `now` it has taken
// those past `place`.
inline fn Trail.next_on_tapes(self, place: Place, time: Int) -> Stretch {
  proved require @has_tapes and time >= @now and @left <= place <= @left + @span
  claim is_next(result, @signals, place, time, @gap)

  prove every moment: Int {
    if moment >= @now
        and (is_busy(@rightward.added, moment - place)
          or is_busy(@leftward.added, moment + place)) {
      any signal in @signals { signal.reaches(place) < moment < signal.clears(place, @gap) }
    }
  }

  from_left = shifted(@rightward.next(time - place), place)
  from_right = shifted(@leftward.next(time + place), -place)

  // A stretch that has begun holds the station back until it's over, on either tape.
  prove from_left.from >= time
    or every moment in time..from_left.until { is_busy(@rightward.added, moment - place) }
  prove from_right.from >= time
    or every moment in time..from_right.until { is_busy(@leftward.added, moment + place) }
  if from_left.from <= from_right.from { from_left } else { from_right }
}

inline fn shifted(stretch: Stretch, by: Int) -> Stretch {
  if stretch == no_stretch { return stretch }
  Stretch { from: stretch.from + by, until: stretch.until + by }
}

inline fn Trail.next_in_logs(self, place: Place, time: Int) -> Stretch {
  proved require time >= @now and @left <= place <= @left + @span
  claim is_next(result, @signals, place, time, @gap)

  var first = no_stretch
  for index, log in @logs {
    invariant first == no_stretch or any signal in @signals {
      first.from == signal.reaches(place) and first.until == signal.clears(place, @gap) > time
    }

    invariant every i in 0..index {
      not @logs[i].has_any(signal => {
        signal.clears(place, @gap) > time and signal.reaches(place) < first.from
      })
    }

    travel = delay(log.latest.place, place)
    signal = log.first_ending_after(time - travel - @gap) else continue
    if signal.start + travel < first.from {
      first = Stretch { from: signal.start + travel, until: signal.end + @gap + travel }
    }
  }

  first
}

// Returns the lowest id of a station whose signal overlaps `frame` at `place`, if any does.
pub fn Trail.garbler(self, frame: Signal, place: Place) -> StationId? {
  claim (result is none) == @is_spared(frame, place)

  // Nothing that has been forgotten would change the answer.
  claim if frame.end + @span >= @now and @is_heard_late(frame) {
    (result is none) == is_intact(@signals, frame, place)
  }

  var lowest: StationId? = none
  for log in @logs {
    other = log.latest.sender
    if lowest is some(id) and id < other { continue }
    if other != frame.sender and log.overlaps_at(frame, place) { lowest = other }
  }

  lowest
}

// Says whether no other station's signal in the logs overlaps `frame` at `place`.
pub spec fn Trail.is_spared(self, frame: Signal, place: Place) -> Bool {
  every log in @logs {
    log.latest.sender == frame.sender or not log.has_any(other => frame.overlaps_at(other, place))
  }
}

// Says whether each other station's signal that meets a frame reached its sender after it ended.
pub spec fn Trail.is_heard_late(self, frame: Signal) -> Bool {
  @left <= frame.place <= @left + @span and every other in @signals {
    other.sender == frame.sender
      or not frame.meets(other)
      or other.reaches(frame.place) >= frame.end
  }
}

// Says whether another station's signal overlaps `frame` anywhere.
pub fn Trail.meets(self, frame: Signal) -> Bool {
  require frame.end + @span >= @now
  claim every place: Place { result or @is_spared(frame, place) }

  @logs.any(log => log.latest.sender != frame.sender and log.meets(frame))
}

// A signal that ended by this time no longer matters.
fn forgettable_by(now: Span, span: Span, gap: Span) -> Int { now - 2 * span - gap }

// Why two spans and a gap are long enough to remember a signal.
pub proof fn forgetting_is_safe(gone: Signal, now: Span, span: Span, gap: Span) {
  require gone.end <= forgettable_by(now, span, gap)

  // No station can hear it any more.
  claim every place: Place, later: Time {
    if delay(gone.place, place) <= span and later >= now { not gone.holds_back(place, later, gap) }
  }

  // If it met a frame whose sender never heard it, that frame ended at least a span ago.
  claim every frame: Signal {
    travel = delay(gone.place, frame.place)
    if travel <= span and gone.meets(frame) and gone.start + travel >= frame.end {
      frame.end + span <= now
    }
  }
}
