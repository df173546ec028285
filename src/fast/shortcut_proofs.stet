// Why the rounds that small_rounds.stet plays are right. Nothing here runs.
import ../network/burst_proofs { are_back_to_back }
import ../network/signals { Length, Signal, Span, Start, StationId }
import ../network/wake { Wake }
import ./group { is_first_chance }
import ./history_proofs { History, are_rivals, is_whole, leave_no_lull }
import ./reception_proofs { go_on_alone }

// Returns when a station will start on a calm cable, unless another gets in first.
pub spec fn next_start(past: History, wake: Wake, id: Int) -> Int {
  require 0 <= id < past.ready.size

  max(past.ready[id], wake.passes(past.place(id)))
}

// Says whether a station would start at `start`, which is within the run.
pub spec fn is_due(past: History, wake: Wake, id: Int, start: Int) -> Bool {
  0 <= id < past.ready.size and start == next_start(past, wake, id) <= past.scenario.duration
}

// Says whether every station but these two will hear a signal that `id` sends at `start`, before it
// could start itself.
pub spec fn is_heard_in_time(past: History, wake: Wake, id: Int, start: Int, rival: Int) -> Bool {
  every other in 0..past.ready.size {
    other == id
      or other == rival
      or next_start(past, wake, other)
        > min(start + (past.place(id) - past.place(other)).abs(), past.scenario.duration)
  }
}

pub spec fn whole_frame(past: History, id: StationId, start: Span, length: Length) -> Signal {
  Signal {
    sender: id,
    place: past.place(id),
    start,
    frame_stop: start + length,
    end: start + length,
  }
}

// Returns the signal of a station that starts at `start`, and is cut short by `rival`'s edge.
pub spec fn cut_short(
  past: History,
  id: StationId,
  start: Span,
  rival: StationId,
  rival_start: Span,
) -> Signal {
  frame_stop = max(rival_start + (past.place(id) - past.place(rival)).abs(), start)
  Signal {
    sender: id,
    place: past.place(id),
    start,
    frame_stop,
    end: frame_stop + past.scenario.jam,
  }
}

pub spec fn wake_of(signal: Signal, gap: Span) -> Wake {
  Wake { rightward: signal.end + gap - signal.place, leftward: signal.end + gap + signal.place }
}

// Returns the history after a station has sent one whole frame, and is next ready at `ready`.
pub spec fn after_lone(
  past: History,
  wake: Wake,
  id: StationId,
  start: Span,
  length: Length,
  ready: Start,
) -> History {
  opaque

  require past.is_calm(wake) and is_due(past, wake, id, start)
  require is_heard_in_time(past, wake, id, start, id) and ready > start
  claim result.scenario == past.scenario and result.ready == past.ready.with_item_at(id, ready)
  claim result.is_calm(wake_of(whole_frame(past, id, start, length), past.scenario.gap))
  claim past.leads_to(result, [whole_frame(past, id, start, length)])
  claim go_on_alone(past.sent, result.sent)

  signal = whole_frame(past, id, start, length)
  later = past.after([signal], past.ready.with_item_at(id, ready))
  whole = wake_of(signal, past.scenario.gap)
  history_proofs.calm_is_summed_up(past, wake)
  prove is_first_chance(start, past.ready[id], signal.place, wake, [], past.rules())
  prove are_rivals([signal], [], past.scenario.jam)
    and leave_no_lull([signal], [], past.scenario.gap)
  prove past.is_round(wake, [], [signal], later.ready)
  history_proofs.round_is_sound(past, wake, [], [signal], past.ready.with_item_at(id, ready))
  prove later.sent.has(signal) and is_whole(whole, later.sent, past.scenario.gap)
  history_proofs.round_ends_calm(past, wake, [], [signal], later, whole)
  prove every other in past.sent {
    wake.covers(other, past.scenario.gap) and not other.meets(signal)
  }

  later
}

// Says whether a station is due to send the first of these frames, and nobody will get in their
// way.
spec fn are_unopposed(past: History, wake: Wake, id: StationId, frames: [Signal]) -> Bool {
  first = frames.first() else return false
  last = frames.last() else return false
  is_due(past, wake, id, first.start)
    and is_heard_in_time(past, wake, id, first.start, id)
    and last.end <= past.scenario.duration
    and (frames.size == 1 or every other in 0..past.ready.size {
      other == id
        or past.ready[other]
          > min(last.start + (past.place(id) - past.place(other)).abs(), past.scenario.duration)
    })
}

// Returns the history after a burst's frames, each of which starts as soon as the gap allows.
pub spec fn after_burst(past: History, wake: Wake, id: StationId, frames: [Signal]) -> History {
  opaque
  spec gap = past.scenario.gap
  spec last = frames[frames.size - 1]

  require past.is_calm(wake) and are_unopposed(past, wake, id, frames)
  require are_back_to_back(frames, id, past.place(id), gap)
  decreases frames.size

  claim result.sent == past.sent + frames and go_on_alone(past.sent, result.sent)
  claim result.scenario == past.scenario
  claim result.ready == past.ready.with_item_at(id, last.end + gap)
  claim result.is_calm(Wake.of(past.place(id), last.end + gap))

  first = frames[0]
  later =
    after_lone(past, wake, id, first.start, first.end - first.start, first.end + past.scenario.gap)
  if frames.size == 1 { return later }
  after_burst(later, wake_of(first, past.scenario.gap), id, frames[1..])
}

// Two stations that start before hearing each other, and both jam, make a round with no lull.
pub proof fn pair_is_a_round(
  past: History,
  wake: Wake,
  first: Signal,
  second: Signal,
  ready: [Start],
  whole: Wake,
) {
  spec (id, rival) = (first.sender, second.sender)
  spec gap = past.scenario.gap

  require past.is_calm(wake) and id != rival
  require is_due(past, wake, id, first.start) and is_due(past, wake, rival, second.start)
  require first == cut_short(past, id, first.start, rival, second.start)
  require second == cut_short(past, rival, second.start, id, first.start)
  require (first.start - second.start).abs() <= (first.place - second.place).abs()
  require is_heard_in_time(past, wake, id, first.start, rival)
  require ready.size == past.ready.size and ready[id] >= first.end and ready[rival] >= second.end
  require every other in 0..ready.size {
    other == id or other == rival or ready[other] == past.ready[other]
  }

  require whole.rightward == max(wake_of(first, gap).rightward, wake_of(second, gap).rightward)
  require whole.leftward == max(wake_of(first, gap).leftward, wake_of(second, gap).leftward)

  claim past.after([first, second], ready).is_calm(whole)
  claim past.leads_to(past.after([first, second], ready), [first, second])

  pair = [first, second]
  later = past.after(pair, ready)
  history_proofs.round_is_sound(past, wake, [], pair, ready)
  history_proofs.round_ends_calm(past, wake, [], pair, later, whole)
}
