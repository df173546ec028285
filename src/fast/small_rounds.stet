// Plays the commonest rounds, of one station or two, without a contest.
part of rounds

// Plays rounds of one station, or of two that hear each other, until another kind comes. Those
// leave no lull, so with no signal spreading, the wake is all that there is to know of the cable.
inline fn Run.play_small_rounds(edit self) {
  proved require @is_between_rounds() and @spreading.is_empty()
  claim @is_between_rounds()

  limit = min(@lineup.horizon, @clear_until)
  while @lineup.first() is some(id) {
    invariant @is_calm() and limit <= @lineup.horizon

    start = max(@lineup.ready_at(id), @wake.passes(@stations[id].place))
    heard_by = start + @stations[id].reach
    if heard_by >= limit { break }

    if @lineup.bound(1) <= heard_by {
      if @lineup.bound(2) <= heard_by { break }
      rival = @lineup.id(1)
      rival_start = max(@lineup.ready_at(rival), @wake.passes(@stations[rival].place))
      travel = delay(@stations[id].place, @stations[rival].place)
      prove is_heard_in_time(@history, @wake, id, start, rival)

      // Otherwise the rival hears the first station in time, and stays where it is.
      if rival_start <= start + travel {
        if start > rival_start + travel { break }
        if not @will_retry(id, rival_start + travel - start) { break }
        if not @will_retry(rival, start + travel - rival_start) { break }
        @collide(id, start, rival, rival_start, travel)
        continue
      }
    }

    // The frame has to arrive before the run ends.
    if heard_by + @stations[id].queue.length >= @clear_until { break }
    if not @send_burst(id, start, limit) { @send_alone(id, start) }
  }

  proof history_proofs.calm_is_summed_up(@history, @wake)
  prove every signal in @history.sent { @wake.covers(signal, @rules.gap) }
  @whole_wake = @wake
}

// Has the first two stations in the lineup jam, each from when the other's edge reaches it.
inline fn Run.collide(
  edit self,
  id: StationId,
  start: Int,
  rival: StationId,
  rival_start: Int,
  travel: Span,
) {
  proved require @is_calm() and @lineup.has(1) and id == @lineup.id(0) and rival == @lineup.id(1)
  proved require is_due(@history, @wake, id, start) and is_due(@history, @wake, rival, rival_start)
  proved require travel == delay(@stations[id].place, @stations[rival].place)
  proved require (start - rival_start).abs() <= travel
  proved require is_heard_in_time(@history, @wake, id, start, rival)
  claim @is_calm() and @lineup.horizon == (old @lineup).horizon

  spec first = cut_short(@history, id, start, rival, rival_start)
  spec second = cut_short(@history, rival, rival_start, id, start)
  @lineup.take_pair()
  prove @lineup.taken[0] != @lineup.taken[1]
  end = rival_start + travel + @rules.jam
  rival_end = start + travel + @rules.jam
  @wake = Wake.of(@stations[id].place, end + @rules.gap)
  @wake.add(Wake.of(@stations[rival].place, rival_end + @rules.gap))
  @back_off(id, end)
  @back_off(rival, rival_end)

  proof shortcut_proofs.pair_is_a_round(@history, old @wake, first, second, @lineup.ready, @wake)
  prove every signal in @history.sent { (old @wake).covers(signal, @rules.gap) }

  // Both start after the wake, so they garble no frame that has been counted.
  proof reception_proofs.later_signals_spare(@received, @history.sent, [first, second])
  @history = proof_only(@history.after([first, second], @lineup.ready))
}

// Sends the frame of the first station in the lineup, which every other one will hear in time.
inline fn Run.send_alone(edit self, id: StationId, start: Span) {
  proved require @is_calm() and @lineup.has(0) and id == @lineup.id(0)
  proved require is_due(@history, @wake, id, start)
  proved require is_heard_in_time(@history, @wake, id, start, id)
  claim @is_calm() and @lineup.horizon == (old @lineup).horizon

  // It counts a delivery for each frame that it takes from the queue.
  claim if (old @stations)[id].queue.oldest_at != never_time {
    @deliveries.sum() - (old @deliveries).sum()
      == @stations[id].queue.gone() - (old @stations)[id].queue.gone()
  }

  spec length = @stations[id].queue.length
  spec sent = @history.sent
  spec receiver = receiver_of(@scenario, @stations[id].queue.flow)
  end = @deliver(id, start)
  edit station = @stations[id]
  station.queue.remove_first(end)
  ready = max(end + @rules.gap, station.queue.oldest_at)
  @history = proof_only(shortcut_proofs.after_lone(@history, @wake, id, start, length, ready))
  @received = proof_only(with_frames(@received, @history.sent, sent.size, receiver))
  @wake = Wake.of(station.place, end + @rules.gap)
  @lineup.delay_first(id, ready)
}

// A station that sends `nonstop` keeps the cable until another is ready, so this does the same for
// all of its frames until then, if it can. Says whether it did.
inline fn Run.send_burst(edit self, id: StationId, start: Span, limit: Span) -> Bool {
  proved require @is_calm() and @lineup.has(0) and id == @lineup.id(0)
  proved require is_due(@history, @wake, id, start) and limit <= @lineup.horizon
  proved require is_heard_in_time(@history, @wake, id, start, id)
  claim @is_calm() and @lineup.horizon == (old @lineup).horizon

  // It counts a delivery for each frame that it takes from the queue.
  claim @deliveries.sum() - (old @deliveries).sum()
    == @stations[id].queue.gone() - (old @stations)[id].queue.gone()
  claim result or (@history == old @history and @wake == old @wake and @lineup == old @lineup)

  edit station = @stations[id]
  if not station.queue.may_burst() { return false }

  // The first frame is heard in time, and the others have to be heard before anyone else is ready.
  room = Room {
    start,
    gap: @rules.gap,
    start_limit: max(min(@lineup.bound(1), limit) - station.reach, start + 1),
    end_limit: @clear_until,
  }

  burst = station.queue.take_burst(room) else return false

  station.count_retries()
  station.tally.add_deliveries(burst)
  count_by_flow(edit @deliveries, burst)
  if has_warmup == 1 { @early.add_burst(id, burst, @scenario) }

  spec sent = @history.sent
  spec frames = burst_proofs.signals_of(burst, id, station.place)
  @history = proof_only(shortcut_proofs.after_burst(@history, @wake, id, frames))
  spec receivers = ([burst.first] + burst.rest).map(frame => receiver_of(@scenario, frame.flow))
  @received = proof_only(reception_proofs.with_burst(@received, sent, @history.sent, receivers))
  @wake = Wake.of(station.place, burst.end + @rules.gap)
  @lineup.delay_first(id, burst.end + @rules.gap)
  true
}

inline fn count_by_flow(edit deliveries: List<Int>, burst: Burst) {
  claim deliveries.sum() == (old deliveries).sum() + burst.size()

  deliveries[burst.first.flow] += burst.cycles
  for frame in burst.rest { deliveries[frame.flow] += burst.cycles }
}
