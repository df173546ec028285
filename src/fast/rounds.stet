// The fast simulator, which runs a scenario a round at a time.
//
// A round is all the stations that would start before hearing any of the others. Any later signal
// follows one of theirs, and so reaches each of them too late to matter. A round's signals
// therefore have their final ends at once, and no station needs a timer for an end or to listen
// again.
//
// Rounds follow cause and effect and not the clock, so they can't give a trace.
//
// Nearly everything is inlined into `Run.play`, which keeps the lineup in vector registers. The
// rare steps are kept out of it, as they would crowd those registers out.
//
// This file has a run's state, its main loop, and the steps that both kinds of round share.
part small_rounds, contest_rounds, garblers, settling, round_proofs

import random
import ../counting/first_loss
import ../counting/outcome { Results }
import ../counting/tally { Tally }
import ../counting/warmup { Warmup }
import ../network/attempt { Attempt, Fate, fate_if_cut_off }
import ../network/backoff { Backoff }
import ../network/burst { Burst, Room }
import ../network/burst_proofs
import ../network/laws
import ../network/scenario { Scenario }
import ../network/signals { Place, Signal, Span, Start, StationId, Time, delay, never_time }
import ../network/traffic { Count, Frame, Queue }
import ../network/wake { Wake, last_wake }
import ./contest { Contest, Entry, Verdict }
import ./group { Rules, is_first_chance }
import ./history_proofs { History, are_sorted_out, is_whole }
import ./lineup { Lineup }
import ./reception_proofs { Reception, are_intact, with_frames }
import ./rival_proofs { are_sent }
import ./shortcut_proofs { cut_short, is_due, is_heard_in_time }

pub const max_stations = 1024

// A round looks at every signal that's still spreading. Where there are more than this on average,
// the plain simulator is faster.
const usual_spreading = 8

// The lineup can't tell apart stations that are ready in one tick, and so sends them to a contest.
// With at least this many ticks in the shortest round, that's seldom needless. Finer ticks would
// use up the lineup's 32-bit keys sooner, and each time it has to be refilled.
const ticks_per_round = 128

// Returns none if it gave up, once the rounds had had `patience` more spreading signals than usual.
pub fn measure(scenario: Scenario, seed: Int, patience: Int) -> Results? {
  if scenario.stations.size <= 64 {
    measure_with_capacity<64>(scenario, seed, patience)
  } else {
    measure_with_capacity<max_stations>(scenario, seed, patience)
  }
}

// There's room for n stations. With that fixed, an id needs no bounds check and no pointer.
pub fn measure_with_capacity<n>(scenario: Scenario, seed: Int, patience: Int) -> Results? {
  if scenario.warmup == 0 {
    play_and_count<n, 0>(scenario, seed, patience)
  } else {
    play_and_count<n, 1>(scenario, seed, patience)
  }
}

fn play_and_count<n, has_warmup>(scenario: Scenario, seed: Int, patience: Int) -> Results? {
  var run = Run.new<n, has_warmup>(scenario, seed)
  if not run.play(patience) { return none }
  run.settle_all()
  for edit station in run.stations { station.count_retries() }
  for index, flow in scenario.flows {
    run.stations[flow.sender].tally.add_flow(flow, run.deliveries[index], scenario)
  }

  Results {
    outcomes: List.filled_by(scenario.stations.size, id => {
      station = run.stations[id]
      run.early.leave_out(id, station.tally.outcome(station.queue, scenario.duration))
    }),
    first_loss: run.first_loss,
  }
}

// This takes 256 bytes, so that finding one needs only a shift.
type Station {
  place: Place,
  reach: Span,  // how long its signal takes to reach the furthest station
  attempt_number: Count = 1,
  rng: random.Rng,
  queue: Queue,
  tally: Tally = Tally.new(),
}

// Counts the collisions of the first frame, once it's leaving or the run is over.
inline fn Station.count_retries(edit self) {
  @tally.add_retries(@attempt_number - 1)
  @attempt_number = 1
}

inline fn Station.entry(self, id: StationId, ready: Start) -> Entry {
  Entry { id, place: @place, length: @queue.length, ready }
}

// `has_warmup` is 1 for yes and 0 for no, as a type can't take a Bool. With 0, the hot loop is
// built without its checks for the warm-up.
type Run<n, has_warmup> {
  lineup: Lineup<n>,
  contest: Contest<n>,
  stations: [Station; n],
  scenario: read Scenario,

  // These come from the scenario, and are kept at hand.
  rules: Rules,
  backoff: Backoff,
  left_end: Place,  // the outermost stations' places
  right_end: Place,

  clear_until: Span,      // A jam that starts before this is over, everywhere, before the run is.
  deliveries: List<Int>,  // for each flow, how many frames are left for `Tally.add_flow`
  early: Warmup,

  // A signal is spreading while a station might yet start before it arrives. The others are only
  // remembered by their wake.
  spreading: List<Signal> = [],
  wake: Wake = Wake {},
  whole_wake: Wake = Wake {},  // This has the spreading ones too.

  // The spreading signals with which a frame left its sender, with their fates so far.
  unsettled: List<Attempt> = [],
  first_loss: Attempt? = none,

  history: ProofOnly<History>,
  received: ProofOnly<List<Reception>> = proof_only([]),
}
  claim @rules == Rules { gap: @scenario.gap, jam: @scenario.jam, duration: @scenario.duration }
  claim @clear_until <= @scenario.duration
  claim every id in 0..n { @stations[id].place == @scenario.place_or_zero(id) }
  claim every id in 0..n {
    if id < @scenario.stations.size {
      @left_end <= @stations[id].place <= @right_end
        and @stations[id].reach
          == max(@stations[id].place - @left_end, @right_end - @stations[id].place)
    } else {
      @lineup.ready[id] == never_time
    }
  }

fn Run.new<n, has_warmup>(scenario: read Scenario, seed: Int) -> Run<n, has_warmup> {
  claim result.is_between_rounds() and result.scenario == scenario

  count = scenario.stations.size
  span = scenario.span()
  left = scenario.stations.min_by(station => station.place)?.place else 0
  shortest_round = scenario.closest_starts() + span
  var lineup = Lineup.new<n>(count, precision: shortest_round / ticks_per_round)
  var stations = [Station { place: 0, reach: 0, rng: random.new(0), queue: Queue.empty() }; n]
  for id, queue in take traffic.queues(scenario.flows, count, scenario.duration, seed) {
    invariant lineup.is_new() and every later in id..n { lineup.ready[later] == never_time }
    invariant every each in 0..n {
      stations[each].place == if each < id { scenario.place_or_zero(each) } else { 0 }
    }

    invariant every done in 0..min(id, n) {
      stations[done].reach == max(stations[done].place - left, left + span - stations[done].place)
    }

    edit station = stations[id]
    station.place = scenario.place(id)
    station.reach = max(station.place - left, left + span - station.place)
    station.rng = random.stream(seed, 2 * id)
    lineup.add(id, queue.oldest_at)
    station.queue = queue
  }

  spec past = History.new(scenario, lineup.ready)
  Run {
    lineup,
    contest: Contest.new<n>(),
    stations,
    scenario,
    rules: Rules { gap: scenario.gap, jam: scenario.jam, duration: scenario.duration },
    left_end: left,
    right_end: left + span,
    backoff: scenario.backoff,
    clear_until: max(scenario.duration - scenario.jam - span, 0),
    deliveries: List.filled(scenario.flows.size, 0),
    early: Warmup.new(scenario),
    history: proof_only(past),
  }
}

// Gives up, and returns false, once the rounds have had `patience` more spreading signals than
// usual.
simd fn Run.play(edit self, patience: Int) -> Bool {
  proved require @is_between_rounds()
  claim are_intact(@received, @history.sent)
  claim laws.all_listened(@history.sent, @scenario.gap)
  claim laws.all_jammed(@history.sent, @scenario.jam)
  claim @history.wastes_no_time()
  claim not result or every time in @history.ready { time > @scenario.duration }

  var excess = 0
  loop {
    if @spreading.is_empty() { @play_small_rounds() } else if excess > patience { return false }

    excess += @spreading.size - usual_spreading
    var last_chance = @last_chance()
    if not @lineup.has(0) or last_chance >= @lineup.horizon {
      if not @lineup.refill(@rules.duration) { return true }
      last_chance = @last_chance()
    }

    @play_round(last_chance)
  }
}

// Says whether a station jams and tries again, if it hears an edge this long after it starts.
inline fn Run.will_retry(self, id: StationId, first_edge: Int) -> Bool {
  first_edge < @stations[id].queue.length and @stations[id].attempt_number < @backoff.max_attempts
}

// Puts a station back in the lineup after a jam that ends at `end`.
inline fn Run.back_off(edit self, id: StationId, end: Time) {
  proved require @lineup.taken.first() == id and end >= @lineup.ready[id]
  claim @lineup.taken == (old @lineup).taken[1..]
  claim @lineup.ready == (old @lineup).ready.with_item_at(id, @lineup.ready[id])
  claim @lineup.ready[id] >= end + @rules.gap and @lineup.horizon == (old @lineup).horizon

  edit station = @stations[id]
  wait = @backoff.wait(station.attempt_number, edit station.rng) else panic("it has attempts left")
  station.attempt_number += 1
  if has_warmup == 1 { @early.add_collision(id, heard_at: end - @rules.jam) }
  @lineup.put_back(id, end + max(wait, @rules.gap))
}

// Counts a frame that meets no other signal, and returns when it ends.
inline fn Run.deliver(edit self, id: StationId, start: Span) -> Time {
  claim @deliveries.sum() == (old @deliveries).sum() + 1
  claim every each in 0..n {
    @stations[each].queue.gone() == (old @stations)[each].queue.gone()
      and @stations[each].queue.oldest_at == (old @stations)[each].queue.oldest_at
  }

  edit station = @stations[id]
  end = start + station.queue.length
  station.count_retries()
  station.tally.add_delivery(station.queue.oldest_at, start, end)
  @deliveries[station.queue.flow] += 1
  if has_warmup == 1 and end <= @early.end {
    frame = Frame { flow: station.queue.flow, offered_at: station.queue.oldest_at }
    @early.add_delivery(frame, end, @scenario)
  }

  end
}
