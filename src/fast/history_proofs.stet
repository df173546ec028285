// Why the cable can be played a round at a time. Nothing here runs.
//
// A History has every signal that was ever sent. A Run keeps one for its proofs, and has to
// show that each step it takes is a round, as `is_round` defines one. The lemmas here show that
// rounds keep the laws, and that a wake and a few spreading signals can stand for all the rest.
import ../network/laws { all_jammed, all_listened, is_quiet, misses }
import ../network/scenario { Scenario }
import ../network/signals { Place, Signal, Span, Start, max_span }
import ../network/wake { Wake }
import ./group { Rules, is_clear, is_first_chance }

// No list in a program is longer.
const max_items = 1 << 48

// A time in which a station is sending, waiting out its own gap or backoff, or has no frame.
pub spec data Rest { station: Int, from: Int, until: Int }

pub spec data History {
  scenario: Scenario,
  sent: List<Signal>,
  rests: List<Rest>,
  ready: List<Start>,  // No station starts again before its time here.
}

// Each station rests until it's first offered a frame.
pub spec fn History.new(scenario: Scenario, ready: [Start]) -> History {
  opaque

  require ready.size <= max_items
  claim result.scenario == scenario and result.ready == ready and result.sent.is_empty()
  claim result.is_calm(Wake {}) by {
    prove every id in 0..ready.size {
      result.rests[id] == Rest { station: id, from: 0, until: ready[id] }
    }
  }

  rests = range_list(0, ready.size).map(id => Rest { station: id, from: 0, until: ready[id] })
  History { scenario, sent: [], rests, ready }
}

pub spec fn History.place(self, id: Int) -> Place { @scenario.place_or_zero(id) }

pub spec fn History.rules(self) -> Rules {
  Rules { gap: @scenario.gap, jam: @scenario.jam, duration: @scenario.duration }
}

// Says whether the signals so far would let a station start at this time.
pub spec fn History.may_start(self, id: Int, time: Span) -> Bool {
  opaque
  0 <= id < @ready.size
    and @ready[id] <= time <= @scenario.duration
    and is_quiet(@sent, @place(id), time, @scenario.gap)
}

// No station has let a quiet moment go by, unless it was resting.
pub spec fn History.wastes_no_time(self) -> Bool {
  opaque
  every id in 0..@ready.size {
    every time: Span {
      if time < @ready[id]
          and time <= @scenario.duration
          and is_quiet(@sent, @place(id), time, @scenario.gap) {
        any rest in @rests { rest.station == id and rest.from <= time < rest.until }
      }
    }
  }
}

// Whoever starts next, its edge will reach each sender too late to cut a frame short.
pub spec fn History.is_final(self) -> Bool {
  opaque
  every id: Size, time: Span {
    if @may_start(id, time) {
      every signal in @sent {
        time + (@place(id) - signal.place).abs() >= signal.frame_stop
      }
    }
  }
}

pub spec fn History.has_senders(self) -> Bool {
  opaque
  every signal in @sent {
    signal.sender < @ready.size
      and signal.place == @place(signal.sender)
      and signal.start < @ready[signal.sender]
  }
}

pub spec fn History.is_sound(self) -> Bool {
  @ready.size <= max_items
    and all_listened(@sent, @scenario.gap)
    and all_jammed(@sent, @scenario.jam)
    and @wastes_no_time()
    and @is_final()
    and @has_senders()
}

// Says whether no station could start before the wake has passed it anyway.
pub spec fn History.awaits(self, wake: Wake) -> Bool {
  opaque
  every id: Size, time: Span {
    if @may_start(id, time) { time >= wake.passes(@place(id)) }
  }
}

// Says whether each edge of the wake is that of a signal.
pub spec fn is_real(wake: Wake, sent: [Signal], gap: Int) -> Bool {
  opaque
  (wake.rightward == -max_span
      or any signal in sent { wake.rightward == signal.end + gap - signal.place })
    and (wake.leftward == 0
      or any signal in sent { wake.leftward == signal.end + gap + signal.place })
}

// Says whether the wake is exactly that of these signals.
pub spec fn is_whole(wake: Wake, sent: [Signal], gap: Int) -> Bool {
  opaque
  is_real(wake, sent, gap) and every signal in sent { wake.covers(signal, gap) }
}

// Says whether a wake and some spreading signals stand for all that were sent.
pub spec fn History.is_summed_up(self, wake: Wake, spreading: [Signal]) -> Bool {
  opaque
  @awaits(wake)
    and is_real(wake, @sent, @scenario.gap)
    and (every signal in spreading { @sent.has(signal) })
    and every signal in @sent { wake.covers(signal, @scenario.gap) or spreading.has(signal) }
}

// Says whether all is well, and the wake is all that there is to know of the cable.
pub spec fn History.is_calm(self, wake: Wake) -> Bool {
  @is_sound() and @awaits(wake) and is_whole(wake, @sent, @scenario.gap)
}

pub proof fn calm_is_summed_up(history: History, wake: Wake) {
  claim history.is_calm(wake) == (history.is_sound() and history.is_summed_up(wake, []))
}

// Says whether none of the new signals' senders had heard another when it started, and each stopped
// at the first edge of those or of the spreading ones.
pub spec fn are_rivals(fresh: [Signal], spreading: [Signal], jam: Int) -> Bool {
  opaque
  every signal in fresh {
    (every other in fresh {
      signal.start <= other.reaches(signal.place)
        and not misses(signal, other)
        and (other.sender != signal.sender or other == signal)
    })
      and (every other in spreading { not misses(signal, other) })
      and if signal.is_jammed() {
        signal.end == signal.frame_stop + jam
          and ((any other in spreading { other.reaches(signal.place) == signal.frame_stop })
            or any other in fresh {
              other.sender != signal.sender and other.reaches(signal.place) == signal.frame_stop
            })
      }
  }
}

// Says whether each of the new signals, with its gap, lasts until all the others have reached it.
pub spec fn leave_no_lull(fresh: [Signal], spreading: [Signal], gap: Int) -> Bool {
  opaque
  every signal in fresh {
    (every other in fresh { other.reaches(signal.place) < signal.end + gap })
      and every other in spreading { other.reaches(signal.place) < signal.end + gap }
  }
}

// Says whether the `fresh` signals can be the next to be sent, and leave the stations `ready`.
pub spec fn History.is_round(
  self,
  wake: Wake,
  spreading: [Signal],
  fresh: [Signal],
  ready: [Start],
) -> Bool {
  opaque
  ready.size == @ready.size
    and are_rivals(fresh, spreading, @scenario.jam)
    // Each sender starts at its first chance.
    and (every signal in fresh {
      signal.sender < ready.size
        and signal.place == @place(signal.sender)
        and is_first_chance(
          signal.start,
          @ready[signal.sender],
          signal.place,
          wake,
          spreading,
          @rules(),
        )
        and ready[signal.sender] > signal.start
    })
    // No other station is put off beyond its own.
    and (every id in 0..ready.size {
      ready[id] == @ready[id]
        or is_first_chance(ready[id], @ready[id], @place(id), wake, spreading, @rules())
        or any signal in fresh { signal.sender == id }
    })
    // Nobody else can start without having heard one of the new signals.
    and every id in 0..ready.size {
      earliest = max(ready[id], wake.passes(@place(id)))
      earliest > @scenario.duration or any signal in fresh { signal.reaches(@place(id)) < earliest }
    }
}

pub spec fn History.after(self, fresh: [Signal], ready: [Start]) -> History {
  History {
    scenario: @scenario,
    sent: @sent + fresh,
    rests: @rests + fresh.map(signal => rest_after(signal, ready)),
    ready,
  }
}

spec fn rest_after(signal: Signal, ready: [Start]) -> Rest {
  until = if signal.sender < ready.size { ready[signal.sender] } else { 0 }
  Rest { station: signal.sender, from: signal.start, until }
}

// Says whether `later` is this history, with more signals that nobody will start ahead of.
pub spec fn History.leads_to(self, later: History, fresh: [Signal]) -> Bool {
  opaque
  later.scenario == @scenario
    and later.sent == @sent + fresh
    and (every signal in fresh {
      @may_start(signal.sender, signal.start) and signal.place == @place(signal.sender)
    })
    and every id: Size, time: Span {
      if later.may_start(id, time) {
        @may_start(id, time)
          and any signal in fresh { time >= signal.clears(@place(id), @scenario.gap) }
      }
    }
}

// The wake and the spreading signals hold a station back exactly when all of the signals do.
proof fn clear_is_quiet(history: History, wake: Wake, spreading: [Signal], id: Size, time: Span) {
  require history.is_summed_up(wake, spreading)
  require id < history.ready.size and history.ready[id] <= time <= history.scenario.duration
  claim history.may_start(id, time)
    == is_clear(history.place(id), time, wake, spreading, history.scenario.gap)
}

pub proof fn round_is_sound(
  history: History,
  wake: Wake,
  spreading: [Signal],
  fresh: [Signal],
  ready: [Start],
) {
  require history.is_sound() and history.is_summed_up(wake, spreading)
  require history.is_round(wake, spreading, fresh, ready)
  require spreading.size <= max_items and fresh.size <= max_items and ready.size <= max_items
  claim history.after(fresh, ready).is_sound()
  claim history.leads_to(history.after(fresh, ready), fresh)

  round_wastes_no_time(history, wake, spreading, fresh, ready)
  round_listens(history, wake, spreading, fresh, ready)
  round_jams(history, wake, spreading, fresh, ready)
  round_is_final(history, wake, spreading, fresh, ready)
}

proof fn round_listens(
  history: History,
  wake: Wake,
  spreading: [Signal],
  fresh: [Signal],
  ready: [Start],
) {
  require history.is_sound() and history.is_round(wake, spreading, fresh, ready)
  require history.leads_to(history.after(fresh, ready), fresh)
  claim all_listened(history.sent + fresh, history.scenario.gap)

  gap = history.scenario.gap
  prove every signal in history.sent { is_quiet(fresh, signal.place, signal.start, gap) }
}

proof fn round_jams(
  history: History,
  wake: Wake,
  spreading: [Signal],
  fresh: [Signal],
  ready: [Start],
) {
  require history.is_sound() and history.is_summed_up(wake, spreading)
  require history.is_round(wake, spreading, fresh, ready)
  require history.leads_to(history.after(fresh, ready), fresh)
  claim all_jammed(history.sent + fresh, history.scenario.jam)

  prove every signal in fresh {
    every other in history.sent { not misses(other, signal) }
  }
}

proof fn round_is_final(
  history: History,
  wake: Wake,
  spreading: [Signal],
  fresh: [Signal],
  ready: [Start],
) {
  require history.is_final() and history.is_round(wake, spreading, fresh, ready)
  require history.leads_to(history.after(fresh, ready), fresh)
  claim history.after(fresh, ready).is_final()

  // A later start follows one of the new signals, whose own edge came soon enough.
  prove every signal in fresh {
    every other in fresh {
      other.end + (other.place - signal.place).abs() >= signal.frame_stop
    }
  }
}

proof fn round_wastes_no_time(
  history: History,
  wake: Wake,
  spreading: [Signal],
  fresh: [Signal],
  ready: [Start],
) {
  require history.wastes_no_time() and history.is_summed_up(wake, spreading)
  require history.is_round(wake, spreading, fresh, ready)
  claim history.after(fresh, ready).wastes_no_time()

  rests = history.after(fresh, ready).rests
  prove every id: Size, time: Span {
    if history.may_start(id, time) and id < ready.size and time < ready[id] {
      any rest in rests { rest.station == id and rest.from <= time < rest.until }
    }
  } by {
    clear_is_quiet(history, wake, spreading, id, time)
  }
}

// After a round with no lull, whoever starts next has waited for every signal.
pub proof fn round_ends_calm(
  history: History,
  wake: Wake,
  spreading: [Signal],
  fresh: [Signal],
  later: History,
  whole: Wake,
) {
  require history.is_summed_up(wake, spreading) and history.leads_to(later, fresh)
  require leave_no_lull(fresh, spreading, history.scenario.gap)
  require is_whole(whole, later.sent, history.scenario.gap)
  claim later.awaits(whole)
}

// Says whether whoever starts next will have waited for one of these signals.
pub spec fn History.awaits_one_of(self, fresh: [Signal]) -> Bool {
  opaque
  every id: Size, time: Span {
    if @may_start(id, time) {
      any signal in fresh { time >= signal.clears(@place(id), @scenario.gap) }
    }
  }
}

// After any round, its signals can be taken to be spreading.
pub proof fn round_spreads(
  history: History,
  wake: Wake,
  spreading: [Signal],
  fresh: [Signal],
  later: History,
) {
  require history.is_summed_up(wake, spreading) and history.leads_to(later, fresh)
  claim later.is_summed_up(wake, spreading + fresh) and later.awaits_one_of(fresh)
}

// Says whether the signals that `next` follows have been moved from `spreading` to the wake, which
// leaves `kept`.
pub spec fn are_sorted_out(
  next: Wake,
  before: Wake,
  spreading: [Signal],
  wake: Wake,
  kept: [Signal],
  gap: Span,
) -> Bool {
  wake.rightward >= before.rightward
    and wake.leftward >= before.leftward
    and (every signal in kept { spreading.has(signal) })
    and (every signal in spreading {
      if next.follows(signal.place, signal.start) {
        wake.covers(signal, gap)
      } else {
        kept.has(signal)
      }
    })
    and (wake.rightward == before.rightward or any signal in spreading {
      next.follows(signal.place, signal.start) and wake.rightward == signal.end + gap - signal.place
    })
    and (wake.leftward == before.leftward or any signal in spreading {
      next.follows(signal.place, signal.start) and wake.leftward == signal.end + gap + signal.place
    })
}

// A signal can join the wake once it's sure to reach every station before that could start.
pub proof fn sorting_out_is_safe(
  history: History,
  next: Wake,
  before: Wake,
  spreading: [Signal],
  wake: Wake,
  kept: [Signal],
) {
  require history.is_summed_up(before, spreading) and history.awaits(next)
  require are_sorted_out(next, before, spreading, wake, kept, history.scenario.gap)
  claim history.is_summed_up(wake, kept)
}
