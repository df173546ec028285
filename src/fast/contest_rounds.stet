// Plays a round of any size, by holding a contest and sending the signals that it decides on.
part of rounds

// Returns a time by which every station has heard the first in the lineup, or one that stopped it.
inline fn Run.last_chance(self) -> Int {
  id = @lineup.id(0)
  max(@lineup.ready_at(id), @whole_wake.passes(@stations[id].place)) + @stations[id].reach
}

// Plays a round of any kind, among the stations that are ready by `last_chance`.
inline fn Run.play_round(edit self, last_chance: Int) {
  proved require @is_between_rounds() and @lineup.has(0) and last_chance == @heard_by(@lineup.id(0))
  claim @is_between_rounds()

  if last_chance < @lineup.horizon {
    if last_chance < @lineup.bound(4) { return @play_few<4>(last_chance) }
    if last_chance < @lineup.bound(8) { return @play_few<8>(last_chance) }
  }

  spec leader = @lineup.id(0)
  prove @lineup.ready[leader] < never_time
  var count: Size = 0
  while @lineup.take_next(count, last_chance) is some(id) {
    invariant every index in 0..count {
      @has_entered(index) and @contest.start[index] == @lineup.ready[@contest.id[index]]
    }

    @contest.enter(count, @stations[id].entry(id, @lineup.ready_at(id)))
    count += 1
  }

  verdict = @contest.decide(count, @wake, @spreading, @rules)
  @carry_out<8>(count, count.ceil_div(8), verdict)
}

// Plays a round for which at most w stations are ready.
inline fn Run.play_few<n, has_warmup, w>(edit self, last_chance: Start) {
  proved require @lineup.has_few_ready_by(last_chance) and last_chance < @lineup.bound_at(w)
  proved require @is_between_rounds() and @lineup.has(0) and last_chance == @heard_by(@lineup.id(0))
  claim @is_between_rounds()

  count = @lineup.count_ready_by(last_chance)
  verdict = @contest.decide_few<w>(rank => {
    id = @lineup.id(rank)
    @stations[id].entry(id, @lineup.ready_at(id))
  }, count, @wake, @spreading, @rules)

  @lineup.take_few(count, last_chance)
  @carry_out<w>(count, 1, verdict)
}

// Sends the signals that the contest decided on, and puts its stations back in the lineup.
inline fn Run.carry_out<n, has_warmup, w>(edit self, count: Size, groups: Size, verdict: Verdict) {
  proved require @has_judged()
  proved require @knows_cable() and @has_contest(count, verdict) and @has_left_nobody_out()
  proved require count <= groups * w
    and every index in count..groups * w { not @contest.starts(index) }
  claim @is_between_rounds()

  spec before = self
  spec past = @history
  spec fresh = rival_proofs.signals_of(@contest, count, @spreading, @rules, count)
  @whole_wake.add(verdict.wake)
  old_attempts = @unsettled.size
  spec lone =
    range_list(0, count).find_where(index => @contest.first_edge[index % n] == group.unheard)
  spec is_lone = lone is not none

  proof if lone is some(index) { lone_sender_follows_all(self, count, verdict, fresh, index) }
  @send_all(count, proof_only(verdict), proof_only(fresh), proof_only(is_lone))
  spec noted = @unsettled
  if not @unsettled.is_empty() { @find_garblers(count, old_attempts, proof_only(fresh)) }

  @history = proof_only(past.after(fresh, @lineup.ready))
  proof {
    contest_is_a_round(before, count, verdict, fresh, @lineup.ready)
    history_proofs.round_is_sound(past, @wake, @spreading, fresh, @lineup.ready)
    reception_proofs.wake_is_out_of_reach(past, @wake, fresh, @history)
    round_is_judged(before, fresh, is_lone, noted, @unsettled, @received)
    wake_stays_whole(
      @contest, count, fresh, past.sent, before.whole_wake, verdict.wake, @whole_wake, @rules.gap,
    )
  }

  if verdict.has_lull {
    proof history_proofs.round_spreads(past, @wake, @spreading, fresh, @history)
    @settle_some<w>(groups, proof_only(fresh))
  } else {
    proof history_proofs.round_ends_calm(past, @wake, @spreading, fresh, @history, @whole_wake)
    proof history_proofs.calm_is_summed_up(@history, @whole_wake)
    @spreading.clear()
    @wake = @whole_wake
    prove every signal in @history.sent { @wake.covers(signal, @rules.gap) }
    @settle_all()
    prove are_intact(@received, @history.sent)
  }
}

inline fn Run.send_all(
  edit self,
  count: Size,
  verdict: ProofOnly<Verdict>,
  fresh: ProofOnly<[Signal]>,
  is_lone: ProofOnly<Bool>,
) {
  proved require count <= n and are_sent(@contest, count, fresh)
  proved require is_lone or every index in 0..count { @contest.first_edge[index] != group.unheard }
  claim has_noted(@scenario, fresh, is_lone, old @unsettled, @unsettled, old @received, @received)
  proved require @has_contest(count, verdict)
  claim @lineup.taken.is_empty()
  claim are_put_back(@contest, count, (old @lineup).ready, @lineup.ready)

  prove every index in 0..count {
    @has_entered(index) and @contest.is_timed(index, count, @spreading, @rules)
  }

  for index in 0..count {
    invariant @lineup.taken == (old @lineup).taken[index..]
    invariant are_put_back(@contest, index, (old @lineup).ready, @lineup.ready)

    prove @lineup.ready[@contest.id[index]] == (old @lineup).ready[@contest.id[index]]
    @send(index)
  }
}

// Sends one contender's signal, if it has one, and puts it back in the lineup.
inline fn Run.send(edit self, index: Size) {
  spec own = (old @contest).id[index]
  proved require index < n
    and @lineup.taken.first() == own
    and @contest.start[index] >= @lineup.ready[own]
  proved require @contest.first_edge[index] != group.unheard
    or @contest.end[index] > @rules.duration
    or @contest.end[index] == @contest.start[index] + @contest.length[index]
  proved require not @contest.starts(index) or @contest.start[index] < @contest.end[index]
  claim @lineup.taken == (old @lineup).taken[1..]
  claim @lineup.ready == (old @lineup).ready.with_item_at(own, @lineup.ready[own])
  claim every attempt in @unsettled {
    (old @unsettled).has(attempt) or @contest.sends(index, attempt.signal)
  }

  claim every each in @received {
    (old @received).has(each)
      or @contest.sends(index, each.frame)
      or any attempt in old @unsettled {
        arrives(attempt) and each == reception(@scenario, attempt)
      }
  }

  claim if @contest.first_edge[index] != group.unheard {
    @received == old @received
      and (@unsettled == old @unsettled
        or (@unsettled.last() is some(last)
          and @unsettled == old @unsettled + [last]
          and @contest.sends(index, last.signal)
          and last.fate is not :delivered))
  }

  claim if @contest.starts(index) {
    @lineup.ready[own] >= @contest.end[index] + @rules.gap
  } else {
    @lineup.ready[own] == @contest.start[index]
  }

  id = @contest.id[index] % n  // It's below n already, but this spares a bounds check.
  end = @contest.end[index]
  match @move_of(index, id) {
    :stay => @lineup.put_back(id, @contest.start[index])
    :retry => @back_off(id, end)
    :outlast_run => {
      @unsettled.push(@attempt(index, fate_if_cut_off(@contest.signal(index), @rules.duration)))
      @lineup.put_back(id, never_time)
    }
    :finish_frame => {
      if @is_unopposed(index) { @deliver_contender(index, id) } else { @leave_unsettled(index) }
      @stations[id].queue.remove_first(end)
      @lineup.put_back(id, max(end + @rules.gap, @stations[id].queue.oldest_at))
    }
  }
}

// What a contender does in its round.
type Move =
  | stay          // It doesn't start.
  | retry         // It jams, and backs off.
  | outlast_run   // It's still sending or jamming when the run ends.
  | finish_frame  // Its frame goes out whole, or is abandoned.

inline fn Run.move_of(self, index: Size, id: StationId) -> Move {
  if @contest.is_held_back(index) { return :stay }
  if @contest.end[index] > @rules.duration { return :outlast_run }
  if @will_retry(id, @contest.first_edge[index]) { :retry } else { :finish_frame }
}

// Says whether a contender's frame meets no other signal, and is sure to arrive within the run.
inline fn Run.is_unopposed(self, index: Size) -> Bool {
  @contest.first_edge[index] == group.unheard and @contest.end[index] < @clear_until
}

inline fn Run.deliver_contender(edit self, index: Size, id: StationId) {
  proved require index < n and @contest.start[index] < @contest.end[index]

  // Every earlier signal has passed this one's sender, so nothing more can happen to them.
  @settle_all()

  (start, end) = (@contest.start[index], @contest.end[index])
  _ = @deliver(id, start)
  spec frame = Signal { sender: id, place: @contest.place[index], start, frame_stop: end, end }
  spec receiver = receiver_of(@scenario, @stations[id].queue.flow)
  @received = proof_only(@received + [Reception { frame, receiver }])
}

fn Run.attempt(self, index: Size, fate: Fate) -> Attempt {
  claim result.fate == fate and if @contest.starts(index) { @contest.sends(index, result.signal) }

  station = @stations[@contest.id[index]]
  frame = station.queue.first() else panic("a station in the lineup has a frame")
  Attempt { frame, number: station.attempt_number, signal: @contest.signal(index), fate }
}

// Notes that a contender's frame has left it, with its fate unless another signal garbles it.
fn Run.leave_unsettled(edit self, index: Size) {
  claim @unsettled.last() is some(last)
    and @unsettled == old @unsettled + [last]
    and (not @contest.starts(index) or @contest.sends(index, last.signal))
    and (last.fate is not :delivered or @contest.first_edge[index] == group.unheard)

  signal = @contest.signal(index)
  receiver = @scenario.flows[@stations[signal.sender].queue.flow].receiver
  fate: Fate = if signal.is_jammed() {
    :abandoned
  } else if signal.end + @scenario.travel_time(signal.sender, receiver) > @rules.duration {
    :in_flight
  } else if @contest.first_edge[index] == group.unheard {
    :delivered
  } else {
    :crossed
  }

  @unsettled.push(@attempt(index, fate))
  @stations[signal.sender].count_retries()
}
