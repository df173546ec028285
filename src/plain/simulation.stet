// The plain simulator, which runs a scenario by jumping from one station's timer to the next.
//
// A station's timer is due when its signal ends, or else when it next listens. One that's waiting
// for another's signal to end has no timer, since a collision may yet move that end.
import random
import ../counting/first_loss
import ../counting/outcome { Results }
import ../counting/tally { Tally }
import ../counting/warmup { Warmup }
import ../network/attempt { Attempt, Fate, fate_if_cut_off }
import ../network/burst { Room }
import ../network/scenario { Scenario }
import ../network/signals { Signal, Span, StationId, delay }
import ../network/timers { Timers }
import ../network/traffic { Count, Queue }
import ./cable { Cable }

type Station {
  queue: Queue,
  rng: random.Rng,
  attempt_number: Count = 1,
  signal: Signal? = none,
  waiters: List<StationId> = [],
}

type Simulation {
  scenario: read Scenario,
  stations: List<Station>,
  span: Span,  // the scenario's
  cable: Cable,
  timers: Timers,

  // Attempts that have ended, oldest first. One that its sender finished is `:in_flight` here.
  unjudged: Deque<Attempt> = Deque(),

  tallies: List<Tally>,  // one for each station
  early: Warmup,
  first_loss: Attempt? = none,
}
  claim @cable.gap() == @scenario.gap and @stations.size == @scenario.stations.size
  claim every id: Size { @cable.place(id) == @scenario.place_or_zero(id) }
  claim every a in @scenario.stations {
    every b in @scenario.stations { delay(a.place, b.place) <= @span }
  }

  // No station does anything until the frames that were jumped over have passed it.
  claim every id in 0..@stations.size {
    @timers.due(id) > @scenario.duration or @cable.is_past_jumps(id, @timers.due(id))
  }

// Jumps over the `nonstop` frames that a station sends unopposed.
pub fn measure(scenario: Scenario, seed: Int) -> Results {
  var simulation = Simulation.new(scenario, seed)
  simulation.play(takes_bursts: true, _ => {})
  simulation.results()
}

// Jumps over nothing, and passes each attempt to `watch`, in the order that they ended, and last
// those that hadn't.
pub fn measure_each_attempt<E>(
  scenario: Scenario,
  seed: Int,
  watch: fn(Attempt) fails E,
) -> Results {
  var simulation = Simulation.new(scenario, seed)
  simulation.play(takes_bursts: false, watch)
  simulation.results()
}

fn Simulation.new(scenario: read Scenario, seed: Int) -> Simulation {
  var stations = List<Station>(), clocks = Timers.new(scenario.stations.size)
  for id, queue in traffic.queues(scenario.flows, scenario.stations.size, scenario.duration, seed) {
    clocks.set(id, queue.first()?.offered_at else timers.off)

    // Offers use the odd streams.
    stations.push(Station { queue, rng: random.stream(seed, 2 * id) })
  }

  Simulation {
    scenario,
    stations,
    span: scenario.span(),
    cable: Cable.new(scenario.stations.map(station => station.place), scenario.gap, scenario.jam),
    timers: clocks,
    tallies: List.filled(scenario.stations.size, Tally.new()),
    early: Warmup.new(scenario),
  }
}

fn Simulation.play<E>(edit self, takes_bursts: Bool, watch: fn(Attempt) fails E) {
  duration = @scenario.duration
  loop {
    timer = @timers.first()
    if timer.due > duration { break }

    if @stations[timer.id].signal is some(signal) {
      @end(timer.id, timer.due, signal)
      if takes_bursts and not signal.is_jammed() { @try_burst(timer.id, timer.due, watch) }
    } else {
      // The cable forgets old signals, so this has to come first.
      @judge_ended_by(timer.due - @span, watch)
      @try_start(timer.id, timer.due)
    }
  }

  @judge_ended_by(duration, watch)
  for id in 0..@stations.size {
    signal = @stations[id].signal else continue
    @count(@stations[id].attempt(signal, fate_if_cut_off(signal, duration)), watch)
  }
}

fn Simulation.results(self) -> Results {
  Results {
    outcomes: List.filled_by(@stations.size, id => {
      @early.leave_out(id, @tallies[id].outcome(@stations[id].queue, @scenario.duration))
    }),
    first_loss: @first_loss,
  }
}

fn Simulation.try_start(edit self, id: StationId, now: Span) {
  proved require @cable.is_past_jumps(id, now)

  frame = @stations[id].queue.first() else panic("a station with no frame has no timer")
  spec before = @cable
  wait = @cable.try_start(id, now, @scenario.flows[frame.flow].length, signal => {
    // An end only moves for the new signal's edge, which travels behind any burst.
    prove signal.place == before.place(signal.sender)
      and signal.end >= now + delay(before.place(id), signal.place)
    @stations[signal.sender].signal = signal
    @timers.set(signal.sender, signal.end)
  }) else return

  match wait {
    :until(time) => @timers.set(id, time)
    :behind(sender) => {
      @stations[sender].waiters.push(id)
      @timers.set(id, timers.off)
    }
  }
}

// Ends a station's signal, whose time is up.
fn Simulation.end(edit self, id: StationId, now: Span, signal: Signal) {
  proved require @cable.is_past_jumps(id, now)

  // A signal holds each station back for a gap, so there's no point in listening sooner.
  quiet_at = now + @scenario.gap
  while @stations[id].waiters.pop() is some(waiter) {
    @timers.set(waiter, quiet_at + @scenario.travel_time(id, waiter))
  }

  edit station = @stations[id]
  fate: Fate = if not signal.is_jammed() {
    :in_flight
  } else if @scenario.backoff.wait(station.attempt_number, edit station.rng) is some(wait) {
    :collided(wait)
  } else {
    :abandoned
  }

  @unjudged.push_back(station.attempt(signal, fate))
  station.signal = none
  if fate is :collided(wait) {
    station.attempt_number += 1
    @timers.set(id, max(quiet_at, now + wait))
  } else {
    station.queue.remove_first(now)
    station.attempt_number = 1
    @timers.set(id, max(quiet_at, station.queue.first()?.offered_at else timers.off))
  }
}

// Jumps over the frames that follow one which has just ended, if no other signal is on its way to
// their sender. They're never put on the cable, so they have to have passed every station before
// another one next listens.
inline fn Simulation.try_burst<E>(edit self, id: StationId, now: Span, watch: fn(Attempt) fails E) {
  proved require @cable.is_past_jumps(id, now)

  // Each frame that it takes from the queue is among the cable's signals.
  claim @cable.jumped.size - (old @cable).jumped.size
    == @stations[id].queue.gone() - (old @stations)[id].queue.gone()

  edit queue = @stations[id].queue
  if not queue.may_burst() { return }
  (gap, duration) = (@scenario.gap, @scenario.duration)
  start = now + gap
  others_at = @timers.first_except(id)
  limit = if others_at > duration { duration } else { min(others_at - @span - gap + 1, duration) }
  if limit <= start + queue.length or not @cable.has_only(id, now) { return }

  room = Room { start, gap, start_limit: limit, end_limit: limit }
  burst = queue.take_burst(room) else return
  @cable.jump_over(id, burst)
  @timers.set(id, max(burst.end + gap, queue.oldest_at))

  // Nothing that's sent from now on can meet an earlier frame.
  @judge_ended_by(now, watch)
  @tallies[id].add_burst(burst, @scenario)
  @early.add_burst(id, burst, @scenario)
}

fn Station.attempt(self, signal: Signal, fate: Fate) -> Attempt {
  frame = @queue.first() else panic("a station that's sending has a frame")
  Attempt { frame, number: @attempt_number, signal, fate }
}

// Counts the attempts that ended by `time`. Their tails have to have passed every station, unless
// the run is over, so that nothing more can overlap them.
fn Simulation.judge_ended_by<E>(edit self, time: Int, watch: fn(Attempt) fails E) {
  while @unjudged.first() is some(attempt) and attempt.signal.end <= time {
    fate = if attempt.fate is :in_flight { @fate_at_receiver(attempt) } else { attempt.fate }
    @count(Attempt { ..attempt, fate }, watch)
    @unjudged.pop_front()
  }
}

fn Simulation.fate_at_receiver(self, attempt: Attempt) -> Fate {
  signal = attempt.signal
  place = @scenario.place(@scenario.flows[attempt.frame.flow].receiver)
  if signal.end + delay(signal.place, place) > @scenario.duration { return :in_flight }
  if not @cable.is_met(signal) { return :delivered }
  if @cable.garbler(signal, place) is some(other) { :lost(other) } else { :crossed }
}

inline fn Simulation.count<E>(edit self, attempt: Attempt, watch: fn(Attempt) fails E) {
  @tallies[attempt.signal.sender].add(attempt, @scenario)
  @early.add(attempt, @scenario)
  first_loss.note(edit @first_loss, attempt, @early, @scenario)
  watch(attempt)
}
