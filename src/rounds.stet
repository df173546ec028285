// Runs a scenario a round at a time, which gives simulation.stet's results many times sooner.
//
// A round is all the stations that would start before hearing any of the others. Any later signal
// follows one of theirs, and so reaches each of them too late to matter. A round's signals
// therefore have their final ends at once, and no station needs a timer for an end or to listen
// again.
//
// Rounds follow cause and effect and not the clock, so they can't give a trace.
import random
import ./contest { Contender, Contest, Start }
import ./lineup { Lineup }
import ./scenario { Scenario }
import ./signals { Length, Place, Signal, Span, StationId, Time, delay, max_span }
import ./simulation { Attempt, Fate }
import ./tally { Results, Tally }
import ./traffic { Count, Frame, Queue }
import ./timers

// Returns what `tally.measure` does.
pub fn measure(scenario: Scenario, seed: Int) -> Results {
  if suits(scenario) {
    measure_by_rounds(scenario, seed)
  } else {
    tally.measure(scenario, seed, _ => {})
  }
}

// A round looks at every signal that's still spreading, so where the cable holds very many from
// each station, searching its lanes is faster.
fn suits(scenario: Scenario) -> Bool {
  scenario.stations.size <= lineup.max_stations and scenario.span() / 64 <= shortest_turn(scenario)
}

// Returns the least time from one of a station's starts to its next.
fn shortest_turn(scenario: Scenario) -> Int {
  shortest_frame = scenario.flows.min_by(flow => flow.length)?.length else scenario.jam
  min(shortest_frame, scenario.jam) + scenario.gap
}

fn measure_by_rounds(scenario: Scenario, seed: Int) -> Results {
  var run = Run.new(scenario, seed)
  run.play()
  run.settle(before: timers.off)
  for index, flow in scenario.flows {
    run.stations[flow.sender].tally.add_flow(flow, run.deliveries[index], scenario)
  }

  Results {
    outcomes: run.stations.map(station => station.tally.outcome(station.queue, scenario.duration)),
    first_loss: run.first_loss,
  }
}

// When some signals and their gaps have passed. Going each way, only the last tail matters, so
// however many there are, they're two times at place 0.
type Wake { rightward: WakeTime = -max_span, leftward: WakeTime = 0 }
type WakeTime = Int where -max_span <= it <= 5 * max_span

inline fn Wake.add(edit self, place: Place, quiet_at: Int) {
  @rightward = max(@rightward, quiet_at - place)
  @leftward = max(@leftward, quiet_at + place)
}

inline fn Wake.passes(self, place: Place) -> Int { max(@rightward + place, @leftward - place) }

type Station {
  place: Place,
  reach: Span,  // how long its signal takes to reach the furthest station
  attempt_number: Count = 1,
  rng: random.Rng,
  queue: Queue,
  tally: Tally = Tally.new(),
}

type Run {
  scenario: read Scenario,
  stations: List<Station>,
  lineup: Lineup,
  contest: Contest = Contest.new(),
  clear_until: Int,  // A signal that starts before this is over, everywhere, before the run is.
  deliveries: List<Int>,  // for each flow, how many frames `Tally.add_delivery` was given

  // A signal is spreading while a station might yet start before it arrives. The others are only
  // remembered by their wake.
  spreading: List<Signal> = [],
  wake: Wake = Wake {},
  whole_wake: Wake = Wake {},  // This has the spreading ones too.

  // The spreading signals with which a frame left its sender, with their fates so far.
  unsettled: List<Attempt> = [],
  first_loss: Attempt? = none,
}

fn Run.new(scenario: read Scenario, seed: Int) -> Run {
  count = scenario.stations.size
  span = scenario.span()
  left = scenario.stations.min_by(station => station.place)?.place else 0
  var stations = List<Station>()
  var waiting = Lineup.new(count, precision: (shortest_turn(scenario) + span) / 128)
  for queue in take traffic.queues(scenario.flows, count, scenario.duration, seed) {
    id = stations.size
    place = scenario.place(id)
    waiting.add(id, queue.first()?.offered_at else timers.off)
    stations.push(Station {
      place,
      reach: max(place - left, left + span - place),
      rng: random.stream(seed, 2 * id),
      queue,
    })
  }

  longest_frame = scenario.flows.max_by(flow => flow.length)?.length else 0
  Run {
    scenario,
    stations,
    lineup: waiting,
    clear_until: scenario.duration - longest_frame - scenario.jam - span,
    deliveries: List.filled(scenario.flows.size, 0),
  }
}

simd fn Run.play(edit self) {
  loop {
    if @spreading.is_empty() { @play_small_rounds() }
    if not @lineup.has(0) or @last_chance() >= @lineup.horizon {
      if not @lineup.refill(@scenario.duration) { return }
    }

    @play_round()
  }
}

// Plays rounds of one station, or of two that hear each other, until another kind comes. Those
// leave no lull, so with no signal spreading, the wake is all that there is to know of the cable.
inline fn Run.play_small_rounds(edit self) {
  limit = min(@lineup.horizon, @clear_until)
  while @lineup.has(0) {
    id = @lineup.id(0)
    place = @stations[id].place
    start = max(@lineup.ready_at(id), @wake.passes(place))
    heard_by = start + @stations[id].reach
    if heard_by >= limit { break }

    if @lineup.bound(1) <= heard_by {
      if @lineup.bound(2) <= heard_by { break }
      rival = @lineup.id(1)
      rival_place = @stations[rival].place
      rival_start = max(@lineup.ready_at(rival), @wake.passes(rival_place))
      travel = delay(place, rival_place)
      lag = rival_start - start
      if lag <= travel {
        if lag < -travel
            or travel + lag >= @stations[id].queue.length
            or travel - lag >= @stations[rival].queue.length {
          break
        }

        if max(@stations[id].attempt_number, @stations[rival].attempt_number)
            >= @scenario.backoff.max_attempts {
          break
        }

        ready = @retry(id, rival_start + travel + @scenario.jam)
        rival_ready = @retry(rival, start + travel + @scenario.jam)
        @lineup.replace_pair(id, ready, rival, rival_ready)
        continue
      }
    }

    @send_alone(id, start, limit)
  }

  @whole_wake = @wake
}

// Backs a station off after a jam that ends at `end`, and returns when it's next ready.
inline fn Run.retry(edit self, id: StationId, end: Span) -> Int {
  edit station = @stations[id]
  wait = @scenario.backoff.wait(station.attempt_number, edit station.rng)
    else panic("it has attempts left")
  station.tally.add_retry()
  station.attempt_number += 1
  @wake.add(station.place, end + @scenario.gap)
  end + max(wait, @scenario.gap)
}

// Sends the frame of the first station in the lineup, which every other one will hear in time.
inline fn Run.send_alone(edit self, id: StationId, start: Span, limit: Int) {
  edit station = @stations[id]
  frame = station.queue.first() else panic("a station in the lineup has a frame")
  var end = start + station.queue.length
  station.tally.add_delivery(frame, start, end)
  @deliveries[frame.flow] += 1

  // A station that sends nonstop keeps the cable until another is ready, so jump to that.
  if station.queue.nonstop_frames() > 1 {
    turn = station.queue.length + @scenario.gap
    room = min(@lineup.bound(1), limit) - 1 - (start + station.reach)
    more = min(max(room, 0) / turn, station.queue.nonstop_frames() - 1)
    if more > 0 {
      last_end = end + more * turn
      station.queue.skip(more, last_end - turn)
      station.tally.add_burst(@scenario.gap, end, last_end)
      @deliveries[frame.flow] += more
      end = last_end
    }
  }

  quiet_at = end + @scenario.gap
  @wake = Wake { rightward: quiet_at - station.place, leftward: quiet_at + station.place }
  station.attempt_number = 1
  station.queue.remove_first(end)
  @lineup.replace_first(id, max(quiet_at, station.queue.oldest.due))
}

// Returns a time by which every station has heard the first in the lineup, or one that stopped it.
inline fn Run.last_chance(self) -> Int {
  id = @lineup.id(0)
  station = @stations[id]
  max(@lineup.ready_at(id), @whole_wake.passes(station.place)) + station.reach
}

inline fn Run.play_round(edit self) {
  duration = @scenario.duration
  @contest.clear()
  @lineup.take_ready_by(@last_chance(), (id, ready) => {
    place = @stations[id].place
    @contest.enter(id, place, max(ready, @wake.passes(place)))
  })

  @contest.decide(@spreading, @scenario.gap, duration)

  // Whoever starts next waits for one of this round's signals to pass. If each of those lasts until
  // all the others have reached it, there's no lull in which to start before hearing them all.
  var has_lull = false
  old_signals = @spreading.size
  old_attempts = @unsettled.size
  for index in 0..@contest.size {
    contender = @contest.get(index)
    if contender.start > duration { continue }
    if contender.first_edge < 0 {
      @lineup.add(contender.id, contender.start)
      continue
    }

    signal = @send(contender)
    has_lull |= contender.last_edge >= signal.end + @scenario.gap - signal.start
    @spreading.push(signal)
    @whole_wake.add(signal.place, signal.end + @scenario.gap)
  }

  for index, edit attempt in @unsettled {
    others = @spreading[if index < old_attempts { old_signals } else { 0 }..]
    attempt.fate = fate_among(others, attempt, @scenario)
  }

  @settle(
    before: if has_lull or @spreading.size == old_signals { @lineup.floor() } else { timers.off }
  )
}

// Sends a contender's frame, and puts the station back in the lineup.
inline fn Run.send(edit self, contender: Contender) -> Signal {
  Contender { id, place, start, first_edge, .. } = contender
  edit station = @stations[id]
  frame = station.queue.first() else panic("a station in the lineup has a frame")
  flow = @scenario.flows[frame.flow]
  is_jammed = first_edge < flow.length
  frame_stop = start + min(first_edge, flow.length)
  end = if is_jammed { frame_stop + @scenario.jam } else { frame_stop }
  signal = Signal { sender: id, place, start, frame_stop, end }
  number = station.attempt_number
  if end > @scenario.duration {
    @unsettled.push(Attempt { frame, number, signal, fate: :unfinished })
    return signal
  }

  if is_jammed and @scenario.backoff.wait(number, edit station.rng) is some(wait) {
    station.tally.add_retry()
    station.attempt_number += 1
    @lineup.add(id, end + max(wait, @scenario.gap))
    return signal
  }

  fate: Fate = if is_jammed {
    :abandoned
  } else if end + delay(place, @scenario.place(flow.receiver)) > @scenario.duration {
    :in_flight
  } else if first_edge == contest.unheard {
    :delivered
  } else {
    :crossed
  }

  @unsettled.push(Attempt { frame, number, signal, fate })
  station.attempt_number = 1
  station.queue.remove_first(end)
  @lineup.add(id, max(end + @scenario.gap, station.queue.first()?.offered_at else timers.off))
  signal
}

// Returns an attempt's fate, once some more signals are known.
fn fate_among(others: [Signal], attempt: Attempt, scenario: Scenario) -> Fate {
  var fate = attempt.fate
  if fate is not :crossed | :lost(_) { return fate }
  receiver = scenario.place(scenario.flows[attempt.frame.flow].receiver)
  for other in others {
    if other.sender != attempt.signal.sender and attempt.signal.overlaps_at(other, receiver) {
      fate = :lost(if fate is :lost(known) { min(known, other.sender) } else { other.sender })
    }
  }

  fate
}

// Forgets the signals that reached every station before a time, and counts their frames.
inline fn Run.settle(edit self, before: Int) {
  if before == timers.off {
    @spreading.clear()
    @wake = @whole_wake
  } else {
    var kept = 0
    for index in 0..@spreading.size {
      signal = @spreading[index]
      if signal.start + @stations[signal.sender].reach < before {
        @wake.add(signal.place, signal.end + @scenario.gap)
      } else {
        @spreading[kept] = signal
        kept += 1
      }
    }

    @spreading.truncate(kept)
  }

  var open = 0
  for index in 0..@unsettled.size {
    attempt = @unsettled[index]
    if attempt.signal.start + @stations[attempt.signal.sender].reach < before {
      @count(attempt)
    } else {
      @unsettled[open] = attempt
      open += 1
    }
  }

  @unsettled.truncate(open)
}

fn Run.count(edit self, attempt: Attempt) {
  signal = attempt.signal
  @stations[signal.sender].tally.add(attempt, @scenario)
  if attempt.fate is not :lost(_) { return }
  if @first_loss is some(first)
      and (first.signal.end, first.signal.sender) < (signal.end, signal.sender) {
    return
  }

  @first_loss = attempt
}
