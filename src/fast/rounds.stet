// The fast simulator, which runs a scenario a round at a time.
//
// A round is all the stations that would start before hearing any of the others. Any later signal
// follows one of theirs, and so reaches each of them too late to matter. A round's signals
// therefore have their final ends at once, and no station needs a timer for an end or to listen
// again.
//
// Rounds follow cause and effect and not the clock, so they can't give a trace.
//
// Nearly everything is inlined into `Run.play`, which keeps the lineup in vector registers. The
// rare steps are kept out of it, as they would crowd those registers out.
part round_proofs

import random
import ../counting/first_loss
import ../counting/outcome { Results }
import ../counting/tally { Tally }
import ../counting/warmup { Warmup }
import ../network/attempt { Attempt, Fate, fate_if_cut_off }
import ../network/backoff { Backoff }
import ../network/laws
import ../network/scenario { Scenario }
import ../network/signals { Place, Signal, Span, Start, StationId, Time, delay, never_time }
import ../network/traffic { Count, Queue }
import ../network/wake { Wake, last_wake }
import ./contest { Contest, Entry, Verdict }
import ./group { Rules, is_first_chance }
import ./history_proofs { History, are_sorted_out, is_whole }
import ./lineup { Lineup }
import ./reception_proofs { Reception, are_intact, with_frames }
import ./rival_proofs { are_sent }
import ./shortcut_proofs { cut_short, is_due, is_heard_in_time }

pub const max_stations = 1024

// A round looks at every signal that's still spreading. Where there are more than this on average,
// the plain simulator is faster.
const usual_spreading = 8

// Returns none if it gave up, once the rounds had had `patience` more spreading signals than usual.
pub fn measure(scenario: Scenario, seed: Int, patience: Int) -> Results? {
  if scenario.stations.size <= 64 {
    measure_with_room<64>(scenario, seed, patience)
  } else {
    measure_with_room<max_stations>(scenario, seed, patience)
  }
}

// There's room for n stations. With that fixed, an id needs no bounds check and no pointer.
pub fn measure_with_room<n>(scenario: Scenario, seed: Int, patience: Int) -> Results? {
  if scenario.warmup == 0 {
    play_and_count<n, 0>(scenario, seed, patience)
  } else {
    play_and_count<n, 1>(scenario, seed, patience)
  }
}

fn play_and_count<n, warmups>(scenario: Scenario, seed: Int, patience: Int) -> Results? {
  var run = Run.new<n, warmups>(scenario, seed)
  if not run.play(patience) { return none }
  run.settle_all()
  for edit station in run.stations { station.count_retries() }
  for index, flow in scenario.flows {
    run.stations[flow.sender].tally.add_flow(flow, run.deliveries[index], scenario)
  }

  Results {
    outcomes: List.filled_by(scenario.stations.size, id => {
      station = run.stations[id]
      run.early.leave_out(id, station.tally.outcome(station.queue, scenario.duration))
    }),
    first_loss: run.first_loss,
  }
}

// This takes 256 bytes, so that finding one needs only a shift.
type Station {
  place: Place,
  reach: Span,  // how long its signal takes to reach the furthest station
  attempt_number: Count = 1,
  rng: random.Rng,
  queue: Queue,
  tally: Tally = Tally.new(),
}

// Counts the collisions of the first frame, once it's leaving or the run is over.
inline fn Station.count_retries(edit self) {
  @tally.add_retries(@attempt_number - 1)
  @attempt_number = 1
}

inline fn Station.entry(self, id: StationId, ready: Start) -> Entry {
  Entry { id, place: @place, length: @queue.length, ready }
}

// `warmups` is 0 or 1. With 0, the hot loop is built without its checks for the warm-up.
type Run<n, warmups> {
  lineup: Lineup<n>,
  contest: Contest<n>,
  stations: [Station; n],
  scenario: read Scenario,

  // These come from the scenario, and are kept at hand.
  rules: Rules,
  backoff: Backoff,
  left_end: Place,  // the outermost stations' places
  right_end: Place,

  clear_until: Span,      // A jam that starts before this is over, everywhere, before the run is.
  deliveries: List<Int>,  // for each flow, how many frames `Tally.add_delivery` was given
  early: Warmup,

  // A signal is spreading while a station might yet start before it arrives. The others are only
  // remembered by their wake.
  spreading: List<Signal> = [],
  wake: Wake = Wake {},
  whole_wake: Wake = Wake {},  // This has the spreading ones too.

  // The spreading signals with which a frame left its sender, with their fates so far.
  unsettled: List<Attempt> = [],
  first_loss: Attempt? = none,

  history: ProofOnly<History>,
  received: ProofOnly<List<Reception>> = proof_only([]),
}
  claim @rules == Rules { gap: @scenario.gap, jam: @scenario.jam, duration: @scenario.duration }
  claim @clear_until <= @scenario.duration
  claim every id in 0..n { @stations[id].place == @scenario.place_or_zero(id) }
  claim every id in 0..n {
    if id < @scenario.stations.size {
      @left_end <= @stations[id].place <= @right_end
        and @stations[id].reach
          == max(@stations[id].place - @left_end, @right_end - @stations[id].place)
    } else {
      @lineup.ready[id] == never_time
    }
  }

fn Run.new<n, warmups>(scenario: read Scenario, seed: Int) -> Run<n, warmups> {
  claim result.is_between_rounds() and result.scenario == scenario

  count = scenario.stations.size
  span = scenario.span()
  left = scenario.stations.min_by(station => station.place)?.place else 0
  var lineup = Lineup.new<n>(count, precision: (scenario.closest_starts() + span) / 128)
  var stations = [Station { place: 0, reach: 0, rng: random.new(0), queue: Queue.empty() }; n]
  for id, queue in take traffic.queues(scenario.flows, count, scenario.duration, seed) {
    invariant lineup.is_new() and every later in id..n { lineup.ready[later] == never_time }
    invariant every each in 0..n {
      stations[each].place == if each < id { scenario.place_or_zero(each) } else { 0 }
    }

    invariant every done in 0..min(id, n) {
      stations[done].reach == max(stations[done].place - left, left + span - stations[done].place)
    }

    edit station = stations[id]
    station.place = scenario.place(id)
    station.reach = max(station.place - left, left + span - station.place)
    station.rng = random.stream(seed, 2 * id)
    lineup.add(id, queue.oldest_at)
    station.queue = queue
  }

  spec past = History.new(scenario, lineup.ready)
  Run {
    lineup,
    contest: Contest.new<n>(),
    stations,
    scenario,
    rules: Rules { gap: scenario.gap, jam: scenario.jam, duration: scenario.duration },
    left_end: left,
    right_end: left + span,
    backoff: scenario.backoff,
    clear_until: max(scenario.duration - scenario.jam - span, 0),
    deliveries: List.filled(scenario.flows.size, 0),
    early: Warmup.new(scenario),
    history: proof_only(past),
  }
}

// Gives up, and returns false, once the rounds have had `patience` more spreading signals than
// usual.
simd fn Run.play(edit self, patience: Int) -> Bool {
  proved require @is_between_rounds()
  claim are_intact(@received, @history.sent)
  claim laws.all_listened(@history.sent, @scenario.gap)
  claim laws.all_jammed(@history.sent, @scenario.jam)
  claim @history.wastes_no_time()
  claim not result or every time in @history.ready { time > @scenario.duration }

  var excess = 0
  loop {
    if @spreading.is_empty() { @play_small_rounds() } else if excess > patience { return false }

    excess += @spreading.size - usual_spreading
    var last_chance = @last_chance()
    if not @lineup.has(0) or last_chance >= @lineup.horizon {
      if not @lineup.refill(@rules.duration) { return true }
      last_chance = @last_chance()
    }

    @play_round(last_chance)
  }
}

// Plays rounds of one station, or of two that hear each other, until another kind comes. Those
// leave no lull, so with no signal spreading, the wake is all that there is to know of the cable.
inline fn Run.play_small_rounds(edit self) {
  proved require @is_between_rounds() and @spreading.is_empty()
  claim @is_between_rounds()

  limit = min(@lineup.horizon, @clear_until)
  while @lineup.first() is some(id) {
    invariant @is_calm() and limit <= @lineup.horizon

    start = max(@lineup.ready_at(id), @wake.passes(@stations[id].place))
    heard_by = start + @stations[id].reach
    if heard_by >= limit { break }

    if @lineup.bound(1) <= heard_by {
      if @lineup.bound(2) <= heard_by { break }
      rival = @lineup.id(1)
      rival_start = max(@lineup.ready_at(rival), @wake.passes(@stations[rival].place))
      travel = delay(@stations[id].place, @stations[rival].place)
      prove is_heard_in_time(@history, @wake, id, start, rival)

      // Otherwise the rival hears the first station in time, and stays where it is.
      if rival_start <= start + travel {
        if start > rival_start + travel { break }
        if not @will_retry(id, rival_start + travel - start) { break }
        if not @will_retry(rival, start + travel - rival_start) { break }
        @collide(id, start, rival, rival_start, travel)
        continue
      }
    }

    // The frame has to arrive before the run ends.
    own_limit = min(limit, @clear_until - @stations[id].queue.length)
    if heard_by >= own_limit { break }
    if not @send_burst(id, start, limit) { @send_alone(id, start, own_limit) }
  }

  proof history_proofs.calm_is_summed_up(@history, @wake)
  prove every signal in @history.sent { @wake.covers(signal, @rules.gap) }
  @whole_wake = @wake
}

// Has the first two stations in the lineup jam, each from when the other's edge reaches it.
inline fn Run.collide(
  edit self,
  id: StationId,
  start: Int,
  rival: StationId,
  rival_start: Int,
  travel: Span,
) {
  proved require @is_calm() and @lineup.has(1) and id == @lineup.id(0) and rival == @lineup.id(1)
  proved require is_due(@history, @wake, id, start) and is_due(@history, @wake, rival, rival_start)
  proved require travel == delay(@stations[id].place, @stations[rival].place)
  proved require (start - rival_start).abs() <= travel
  proved require is_heard_in_time(@history, @wake, id, start, rival)
  claim @is_calm() and @lineup.horizon == (old @lineup).horizon

  spec first = cut_short(@history, id, start, rival, rival_start)
  spec second = cut_short(@history, rival, rival_start, id, start)
  @lineup.take_pair()
  prove @lineup.taken[0] != @lineup.taken[1]
  end = rival_start + travel + @rules.jam
  rival_end = start + travel + @rules.jam
  @wake = Wake.of(@stations[id].place, end + @rules.gap)
  @wake.add(Wake.of(@stations[rival].place, rival_end + @rules.gap))
  @back_off(id, end)
  @back_off(rival, rival_end)

  proof shortcut_proofs.pair_is_a_round(@history, old @wake, first, second, @lineup.ready, @wake)
  prove every signal in @history.sent { (old @wake).covers(signal, @rules.gap) }
  proof reception_proofs.later_signals_spare(@received, @history.sent, [first, second])
  @history = proof_only(@history.after([first, second], @lineup.ready))
}

// Says whether a station jams and tries again, if it hears an edge this long after it starts.
inline fn Run.will_retry(self, id: StationId, first_edge: Int) -> Bool {
  first_edge < @stations[id].queue.length and @stations[id].attempt_number < @backoff.max_attempts
}

// Puts a station back in the lineup after a jam that ends at `end`.
inline fn Run.back_off(edit self, id: StationId, end: Time) {
  proved require @lineup.taken.first() == id and end >= @lineup.ready[id]
  claim @lineup.taken == (old @lineup).taken[1..]
  claim @lineup.ready == (old @lineup).ready.with_item_at(id, @lineup.ready[id])
  claim @lineup.ready[id] >= end + @rules.gap and @lineup.horizon == (old @lineup).horizon

  edit station = @stations[id]
  wait = @backoff.wait(station.attempt_number, edit station.rng) else panic("it has attempts left")
  station.attempt_number += 1
  if warmups > 0 { @early.add_collision(id, heard_at: end - @rules.jam) }
  @lineup.put_back(id, end + max(wait, @rules.gap))
}

// Counts a frame that meets no other signal, and returns when it ends.
inline fn Run.deliver(edit self, id: StationId, start: Span) -> Time {
  claim @deliveries.sum() == (old @deliveries).sum() + 1
  claim every each in 0..n {
    @stations[each].queue.gone() == (old @stations)[each].queue.gone()
      and @stations[each].queue.oldest_at == (old @stations)[each].queue.oldest_at
  }

  edit station = @stations[id]
  end = start + station.queue.length
  station.count_retries()
  station.tally.add_delivery(station.queue.oldest_at, start, end)
  @deliveries[station.queue.flow] += 1
  if warmups > 0 and end <= @early.end {
    offered_at = station.queue.oldest_at
    @early.add_deliveries(station.queue.flow, 1, offered_at, end - offered_at, @scenario)
  }

  end
}

// Sends the frame of the first station in the lineup, which every other one will hear in time.
inline fn Run.send_alone(edit self, id: StationId, start: Span, limit: Span) {
  proved require @is_calm() and @lineup.has(0) and id == @lineup.id(0)
  proved require is_due(@history, @wake, id, start) and limit <= min(@lineup.horizon, @clear_until)
  proved require is_heard_in_time(@history, @wake, id, start, id)
  claim @is_calm() and @lineup.horizon == (old @lineup).horizon

  // It counts a delivery for each frame that it takes from the queue.
  claim if (old @stations)[id].queue.oldest_at != never_time {
    @deliveries.sum() - (old @deliveries).sum()
      == @stations[id].queue.gone() - (old @stations)[id].queue.gone()
  }

  spec length = @stations[id].queue.length
  spec sent = @history.sent
  spec receiver = receiver_of(@scenario, @stations[id].queue.flow)
  end = @deliver(id, start)
  edit station = @stations[id]

  // A station that sends nonstop keeps the cable until another is ready, so jump to that.
  if station.queue.nonstop_frames() > 1 {
    period = station.queue.length + @rules.gap
    room = min(@lineup.bound(1), limit) - 1 - (start + station.reach)
    more = min(max(room, 0) / period, station.queue.nonstop_frames() - 2)  // The last is kept.
    last_end = end + more * period
    station.queue.skip(more + 1, last_end)
    station.tally.add_repeats(stall: @rules.gap * Int(more > 0), from: end, end: last_end)
    @deliveries[station.queue.flow] += more
    if warmups > 0 and end < @early.end {
      @early.add_deliveries(station.queue.flow, more, end, period, @scenario)
    }

    prove more >= 0 and (more == 0 or more * period <= room)
    @history = proof_only(shortcut_proofs.after_repeats(@history, @wake, id, start, length, more))
    proof reception_proofs.lone_frames_arrive(@received, sent, @history.sent, receiver)
    @received = proof_only(with_frames(@received, @history.sent, sent.size, receiver))
    @wake = Wake.of(station.place, last_end + @rules.gap)
    @lineup.delay_first(id, last_end + @rules.gap)
    return
  }

  station.queue.remove_first(end)
  ready = max(end + @rules.gap, station.queue.oldest_at)
  @history = proof_only(shortcut_proofs.after_lone(@history, @wake, id, start, length, ready))
  @received = proof_only(with_frames(@received, @history.sent, sent.size, receiver))
  @wake = Wake.of(station.place, end + @rules.gap)
  @lineup.delay_first(id, ready)
}

// Does the same for a burst of frames, if the station has a `nonstop` flow among others and there's
// room. Says whether it did.
inline fn Run.send_burst(edit self, id: StationId, start: Span, limit: Span) -> Bool {
  proved require @is_calm() and @lineup.has(0) and id == @lineup.id(0)
  proved require is_due(@history, @wake, id, start) and limit <= min(@lineup.horizon, @clear_until)
  claim @is_calm() and @lineup.horizon == (old @lineup).horizon

  // It counts each frame that it takes from the queue.
  claim @stations[id].tally.departures() - (old @stations)[id].tally.departures()
    == @stations[id].queue.gone() - (old @stations)[id].queue.gone()
  claim result or (@history == old @history and @wake == old @wake and @lineup == old @lineup)

  edit station = @stations[id]
  if not station.queue.is_mixed() { return false }
  until = min(@lineup.bound(1), limit) - 1 - station.reach
  if not station.queue.may_burst(until - start, @rules.gap) { return false }
  burst = station.queue.take_burst(start, @rules.gap, until) else return false

  station.count_retries()
  station.tally.add_burst(burst, @scenario)
  if warmups > 0 { @early.add_burst(id, burst, @scenario) }

  spec sent = @history.sent
  @history =
    proof_only(shortcut_proofs.after_burst(@history, @wake, id, burst, 0, 0, burst.cycles - 1))
  spec receivers = burst.first_cycle.map(frame => receiver_of(@scenario, frame.flow))
  @received = proof_only(reception_proofs.with_burst(@received, sent, @history.sent, receivers))
  @wake = Wake.of(station.place, burst.end + @rules.gap)
  @lineup.delay_first(id, burst.end + @rules.gap)
  true
}

// Returns a time by which every station has heard the first in the lineup, or one that stopped it.
inline fn Run.last_chance(self) -> Int {
  id = @lineup.id(0)
  max(@lineup.ready_at(id), @whole_wake.passes(@stations[id].place)) + @stations[id].reach
}

// Plays a round of any kind, among the stations that are ready by `last_chance`.
inline fn Run.play_round(edit self, last_chance: Int) {
  proved require @is_between_rounds() and @lineup.has(0) and last_chance == @heard_by(@lineup.id(0))
  claim @is_between_rounds()

  if last_chance < @lineup.horizon {
    if last_chance < @lineup.bound(4) { return @play_few<4>(last_chance) }
    if last_chance < @lineup.bound(8) { return @play_few<8>(last_chance) }
  }

  spec leader = @lineup.id(0)
  prove @lineup.ready[leader] < never_time
  var count: Size = 0
  while @lineup.take_next(count, last_chance) is some(id) {
    invariant every index in 0..count {
      @has_entered(index) and @contest.start[index] == @lineup.ready[@contest.id[index]]
    }

    @contest.enter(count, @stations[id].entry(id, @lineup.ready_at(id)))
    count += 1
  }

  verdict = @contest.decide(count, @wake, @spreading, @rules)
  @carry_out<8>(count, count.ceil_div(8), verdict)
}

// Plays a round for which at most w stations are ready.
inline fn Run.play_few<n, warmups, w>(edit self, last_chance: Start) {
  proved require @lineup.has_few_ready_by(last_chance) and last_chance < @lineup.bound_at(w)
  proved require @is_between_rounds() and @lineup.has(0) and last_chance == @heard_by(@lineup.id(0))
  claim @is_between_rounds()

  count = @lineup.count_ready_by(last_chance)
  verdict = @contest.decide_few<w>(rank => {
    id = @lineup.id(rank)
    @stations[id].entry(id, @lineup.ready_at(id))
  }, count, @wake, @spreading, @rules)

  @lineup.take_few(count, last_chance)
  @carry_out<w>(count, 1, verdict)
}

// Sends the signals that the contest decided on, and puts its stations back in the lineup.
inline fn Run.carry_out<n, warmups, w>(edit self, count: Size, groups: Size, verdict: Verdict) {
  proved require @has_judged()
  proved require @knows_cable() and @has_contest(count, verdict) and @has_left_nobody_out()
  proved require count <= groups * w
    and every index in count..groups * w { not @contest.starts(index) }
  claim @is_between_rounds()

  spec before = self
  spec past = @history
  spec fresh = rival_proofs.signals_of(@contest, count, @spreading, @rules, count)
  @whole_wake.add(verdict.wake)
  old_attempts = @unsettled.size
  spec lone =
    range_list(0, count).find_where(index => @contest.first_edge[index % n] == group.unheard)
  spec is_lone = lone is not none

  proof if lone is some(index) { lone_sender_follows_all(self, count, verdict, fresh, index) }
  @send_all(count, proof_only(verdict), proof_only(fresh), proof_only(is_lone))
  spec noted = @unsettled
  if not @unsettled.is_empty() { @find_garblers(count, old_attempts, proof_only(fresh)) }

  @history = proof_only(past.after(fresh, @lineup.ready))
  proof {
    contest_is_a_round(before, count, verdict, fresh, @lineup.ready)
    history_proofs.round_is_sound(past, @wake, @spreading, fresh, @lineup.ready)
    reception_proofs.wake_is_out_of_reach(past, @wake, fresh, @history)
    round_is_judged(before, fresh, is_lone, noted, @unsettled, @received)
    wake_stays_whole(
      @contest, count, fresh, past.sent, before.whole_wake, verdict.wake, @whole_wake, @rules.gap,
    )
  }

  if verdict.has_lull {
    proof history_proofs.round_spreads(past, @wake, @spreading, fresh, @history)
    @settle_some<w>(groups, proof_only(fresh))
  } else {
    proof history_proofs.round_ends_calm(past, @wake, @spreading, fresh, @history, @whole_wake)
    proof history_proofs.calm_is_summed_up(@history, @whole_wake)
    @spreading.clear()
    @wake = @whole_wake
    prove every signal in @history.sent { @wake.covers(signal, @rules.gap) }
    @settle_all()
    prove are_intact(@received, @history.sent)
  }
}

inline fn Run.send_all(
  edit self,
  count: Size,
  verdict: ProofOnly<Verdict>,
  fresh: ProofOnly<[Signal]>,
  is_lone: ProofOnly<Bool>,
) {
  proved require count <= n and are_sent(@contest, count, fresh)
  proved require is_lone or every index in 0..count { @contest.first_edge[index] != group.unheard }
  claim has_noted(@scenario, fresh, is_lone, old @unsettled, @unsettled, old @received, @received)
  proved require @has_contest(count, verdict)
  claim @lineup.taken.is_empty()
  claim are_put_back(@contest, count, (old @lineup).ready, @lineup.ready)

  prove every index in 0..count {
    @has_entered(index) and @contest.is_timed(index, count, @spreading, @rules)
  }

  for index in 0..count {
    invariant @lineup.taken == (old @lineup).taken[index..]
    invariant are_put_back(@contest, index, (old @lineup).ready, @lineup.ready)

    prove @lineup.ready[@contest.id[index]] == (old @lineup).ready[@contest.id[index]]
    @send(index)
  }
}

// Sends one contender's signal, if it has one, and puts it back in the lineup.
inline fn Run.send(edit self, index: Size) {
  spec own = (old @contest).id[index]
  proved require index < n
    and @lineup.taken.first() == own
    and @contest.start[index] >= @lineup.ready[own]
  proved require @contest.first_edge[index] != group.unheard
    or @contest.end[index] > @rules.duration
    or @contest.end[index] == @contest.start[index] + @contest.length[index]
  proved require not @contest.starts(index) or @contest.start[index] < @contest.end[index]
  claim @lineup.taken == (old @lineup).taken[1..]
  claim @lineup.ready == (old @lineup).ready.with_item_at(own, @lineup.ready[own])
  claim every attempt in @unsettled {
    (old @unsettled).has(attempt) or @contest.sends(index, attempt.signal)
  }

  claim every each in @received {
    (old @received).has(each)
      or @contest.sends(index, each.frame)
      or any attempt in old @unsettled {
        arrives(attempt) and each == reception(@scenario, attempt)
      }
  }

  claim if @contest.first_edge[index] != group.unheard {
    @received == old @received
      and (@unsettled == old @unsettled
        or (@unsettled.last() is some(last)
          and @unsettled == old @unsettled + [last]
          and @contest.sends(index, last.signal)
          and last.fate is not :delivered))
  }

  claim if @contest.starts(index) {
    @lineup.ready[own] >= @contest.end[index] + @rules.gap
  } else {
    @lineup.ready[own] == @contest.start[index]
  }

  id = @contest.id[index] % n  // It's below n already, but this spares a bounds check.
  first_edge = @contest.first_edge[index]
  end = @contest.end[index]
  if first_edge < 0 {
    @lineup.put_back(id, @contest.start[index])
  } else if @will_retry(id, first_edge) and end <= @rules.duration {
    @back_off(id, end)
  } else if end > @rules.duration {
    @unsettled.push(@attempt(index, fate_if_cut_off(@contest.signal(index), @rules.duration)))
    @lineup.put_back(id, never_time)
  } else {
    if first_edge == group.unheard and end < @clear_until {
      // Every earlier signal has passed this one's sender, so nothing more can happen to them.
      @settle_all()
      _ = @deliver(id, @contest.start[index])
      spec frame = Signal {
        sender: id,
        place: @contest.place[index],
        start: @contest.start[index],
        frame_stop: end,
        end,
      }

      @received = proof_only(
        @received
          + [Reception { frame, receiver: receiver_of(@scenario, @stations[id].queue.flow) }]
      )
    } else {
      @leave_unsettled(index)
    }

    @stations[id].queue.remove_first(end)
    @lineup.put_back(id, max(end + @rules.gap, @stations[id].queue.oldest_at))
  }
}

fn Run.attempt(self, index: Size, fate: Fate) -> Attempt {
  claim result.fate == fate and if @contest.starts(index) { @contest.sends(index, result.signal) }

  station = @stations[@contest.id[index]]
  frame = station.queue.first() else panic("a station in the lineup has a frame")
  Attempt { frame, number: station.attempt_number, signal: @contest.signal(index), fate }
}

// Notes that a contender's frame has left it, with its fate unless another signal garbles it.
fn Run.leave_unsettled(edit self, index: Size) {
  claim @unsettled.last() is some(last)
    and @unsettled == old @unsettled + [last]
    and (not @contest.starts(index) or @contest.sends(index, last.signal))
    and (last.fate is not :delivered or @contest.first_edge[index] == group.unheard)

  signal = @contest.signal(index)
  receiver = @scenario.flows[@stations[signal.sender].queue.flow].receiver
  fate: Fate = if signal.is_jammed() {
    :abandoned
  } else if signal.end + @scenario.travel_time(signal.sender, receiver) > @rules.duration {
    :in_flight
  } else if @contest.first_edge[index] == group.unheard {
    :delivered
  } else {
    :crossed
  }

  @unsettled.push(@attempt(index, fate))
  @stations[signal.sender].count_retries()
}

// Tries the round's signals against every unsettled frame, and the earlier ones against its frames.
fn Run.find_garblers(edit self, count: Size, old_attempts: Size, fresh: ProofOnly<[Signal]>) {
  proved require are_sent(@contest, count, fresh)
  claim @unsettled.size == (old @unsettled).size and every i in 0..@unsettled.size {
    is_same_or_lost((old @unsettled)[i], @unsettled[i])
      and is_tried(@scenario, fresh, @spreading, i >= old_attempts, @unsettled[i])
  }

  for position in 0..@unsettled.size {
    invariant every i in position..@unsettled.size { @unsettled[i] == (old @unsettled)[i] }

    edit attempt = @unsettled[position]
    if attempt.fate is not :crossed | :lost(_) { continue }
    receiver = @scenario.place(@scenario.flows[attempt.frame.flow].receiver)
    prove receiver == receiver_of(@scenario, attempt.frame.flow)
    try_contest(edit attempt, @contest, count, receiver, fresh)
    if position >= old_attempts { try_spreading(edit attempt, @spreading, receiver) }
  }
}

inline fn try_contest<n>(
  edit attempt: Attempt,
  contest: Contest<n>,
  count: Size,
  receiver: Place,
  fresh: ProofOnly<[Signal]>,
) {
  proved require are_sent(contest, count, fresh)
  claim is_same_or_lost(old attempt, attempt)
  claim attempt.fate is :lost(_) or laws.is_intact(fresh, attempt.signal, receiver)

  for index in 0..count {
    invariant attempt.fate is :lost(_) or every other in fresh {
      other.sender == attempt.signal.sender
        or not attempt.signal.overlaps_at(other, receiver)
        or every done in 0..index { not contest.sends(done, other) }
    }

    if contest.first_edge[index] >= 0 {
      note_overlap(edit attempt, contest.signal(index), receiver)
    }
  }
}

inline fn try_spreading(edit attempt: Attempt, spreading: [Signal], receiver: Place) {
  claim is_same_or_lost(old attempt, attempt)
  claim attempt.fate is :lost(_) or laws.is_intact(spreading, attempt.signal, receiver)

  for other in spreading { note_overlap(edit attempt, other, receiver) }
}

inline fn note_overlap(edit attempt: Attempt, other: Signal, receiver: Place) {
  if other.sender == attempt.signal.sender or not attempt.signal.overlaps_at(other, receiver) {
    return
  }

  attempt.fate =
    :lost(if attempt.fate is :lost(known) { min(known, other.sender) } else { other.sender })
}

// After a round with a lull, keeps just the signals that the next station to start may not have
// heard.
inline fn Run.settle_some<n, warmups, w>(edit self, groups: Size, fresh: ProofOnly<[Signal]>) {
  proved require @lineup.taken.is_empty()
    and @is_tracked()
    and are_sent(@contest, groups * w, fresh)
  proved require @history.is_summed_up(@wake, @spreading + fresh) and @history.awaits_one_of(fresh)
  proved require are_intact(@received, @history.sent)
    and every each in @received { @wake.covers(each.frame, @rules.gap) }
  proved require every attempt in @unsettled {
    (@spreading + fresh).has(attempt.signal)
      and @history.sent.has(attempt.signal)
      and attempt.fate is not :delivered
      and (not arrives(attempt) or spare(@history.sent, @scenario, attempt))
  }

  claim @history.is_summed_up(@wake, @spreading) and @has_judged()

  next = @next_wake<w>(groups, fresh)
  @sort_out<w>(groups, next, fresh)
  proof history_proofs.sorting_out_is_safe(
    @history,
    next,
    old @wake,
    old @spreading + fresh,
    @wake,
    @spreading,
  )
  if not @unsettled.is_empty() { @settle(next) }
}

// Returns a wake that the next station to start will have waited for.
inline fn Run.next_wake<n, warmups, w>(self, groups: Size, fresh: ProofOnly<[Signal]>) -> Wake {
  proved require @lineup.taken.is_empty()
    and @is_tracked()
    and are_sent(@contest, groups * w, fresh)
  proved require @history.awaits_one_of(fresh)
  claim @history.awaits(result)

  var next = @contest.first_wake<w>(groups, @rules.gap)

  // Nobody starts before being ready, either.
  floor = @lineup.floor().clamp(0, @rules.duration)
  next.add(Wake { rightward: floor - @right_end, leftward: floor + @left_end })
  prove every id: Size, time: Span {
    if @history.may_start(id, time) {
      id < min(n, @scenario.stations.size)
        and floor <= time
        and @left_end <= @history.place(id) <= @right_end
    }
  }

  next
}

// Moves the signals that `next` follows to the wake, and keeps the others as spreading.
inline fn Run.sort_out<n, warmups, w>(
  edit self,
  groups: Size,
  next: Wake,
  fresh: ProofOnly<[Signal]>,
) {
  proved require are_sent(@contest, groups * w, fresh)
  claim are_sorted_out(next, old @wake, old @spreading + fresh, @wake, @spreading, @rules.gap)

  sort_out_earlier(next, @rules.gap, edit @wake, edit @spreading)
  @contest.sort_out<w>(groups, @rules.gap, next, edit @wake, edit @spreading)
}

inline fn sort_out_earlier(next: Wake, gap: Span, edit wake: Wake, edit spreading: List<Signal>) {
  claim are_sorted_out(next, old wake, old spreading, wake, spreading, gap)

  var kept = 0
  for index in 0..spreading.size {
    invariant 0 <= kept <= index and spreading.size == (old spreading).size
    invariant every later in index..spreading.size { spreading[later] == (old spreading)[later] }

    signal = spreading[index]
    if next.follows(signal.place, signal.start) {
      wake.add(Wake.of(signal.place, signal.end + gap))
    } else {
      spreading[kept] = signal
      kept += 1
    }
  }

  spreading.truncate(kept)
}

inline fn Run.settle_all(edit self) {
  claim has_settled(@scenario, last_wake, old @unsettled, @unsettled, old @received, @received)
  claim @unsettled.is_empty()

  if not @unsettled.is_empty() { @settle(last_wake) }
}

// Counts the frames whose signals `next` follows, as no later signal can meet those.
fn Run.settle(edit self, next: Wake) {
  claim has_settled(@scenario, next, old @unsettled, @unsettled, old @received, @received)

  var open = 0
  for index in 0..@unsettled.size {
    invariant 0 <= open <= index and @unsettled.size == (old @unsettled).size
    invariant every later in index..@unsettled.size { @unsettled[later] == (old @unsettled)[later] }

    attempt = @unsettled[index]
    if next.follows(attempt.signal.place, attempt.signal.start) {
      @count(attempt)
    } else {
      @unsettled[open] = attempt
      open += 1
    }
  }

  @unsettled.truncate(open)
}

fn Run.count(edit self, attempt: Attempt) {
  claim @received
    == if arrives(attempt) {
      old @received + [reception(@scenario, attempt)]
    } else {
      old @received
    }

  @stations[attempt.signal.sender].tally.add(attempt, @scenario)
  @early.add(attempt, @scenario)
  first_loss.note(edit @first_loss, attempt, @early, @scenario)
  @received = proof_only(
    if arrives(attempt) { @received + [reception(@scenario, attempt)] } else { @received }
  )
}
