// A second model, for scenarios that are too long or too crowded for the cell model. It delivers
// each signal's two edges to every station, and a station knows only the edges that have reached
// it. It keeps its own queues and works out its own report, so it shares nothing with the
// simulators but their types and their random streams.
import random
import ../counting/counts { Counts }
import ../counting/outcome { Outcome, Results }
import ../network/attempt { Attempt }
import ../network/scenario { Scenario }
import ../network/signals { Signal }
import ../network/traffic { Flow, Frame }

// Within one instant, things happen in this order.
type Step = stop | tail | listen | front

data Event { time: Int, step: Step, station: Int, sending: Int = 0 }

fn is_sooner(a: Event, b: Event) -> Bool { (a.time, Int(a.step)) < (b.time, Int(b.step)) }

type Sending {
  signal: Signal,
  frame: Frame,
  number: Int,
  is_retried: Bool = false,
  has_arrived: Bool = false,
  garblers: List<Int> = [],
}

type Listener {
  rng: random.Rng,
  flows: List<Int>,
  hearing: List<Int> = [],
  ready_at: Int = 0,  // when its gap and its backoff are over
  collisions: Int = 0,
  sending: Int? = none,
}

// An `at_once` flow can offer too many frames to list, so it has just one of its times.
type Offers { times: List<Int>, count: Int, gone: Int = 0 }

fn Offers.new(flow: Flow, take rng: random.Rng, duration: Int) -> Offers {
  var times = List<Int>(), time = i128(flow.from)
  while times.size < if flow.pace is :at_once | :nonstop { 1 } else { flow.count } {
    if flow.pace is :periodic(period) and not times.is_empty() { time += period }
    if flow.pace is :poisson(mean) {
      time += (-F64(mean) * (1.0 - rng.float()).ln()).round().to_int() else Int.max_value()
    }

    if time >= duration { break }
    times.push(Int(time))
  }

  Offers { count: if flow.pace is :at_once { times.size * flow.count } else { times.size }, times }
}

fn Offers.next(self) -> Int? {
  if @gone == @count { none } else { @times[min(@gone, @times.size - 1)] }
}

type EdgeModel {
  scenario: Scenario,
  stations: List<Listener>,
  offers: List<Offers>,
  sendings: List<Sending> = [],  // in the order that they started
  events: Heap<Event> = Heap(),
}

pub fn results(scenario: Scenario, seed: Int) -> Results {
  var model = EdgeModel {
    scenario,
    stations: List.filled_by(scenario.stations.size, id => Listener {
      rng: random.stream(seed, 2 * id),
      flows: List
        .filled_by(scenario.flows.size, index => Int(index))
        .filter(index => scenario.flows[index].sender == id),
    }),
    offers: List.filled_by(scenario.flows.size, index => {
      Offers.new(scenario.flows[index], random.stream(seed, 2 * index + 1), scenario.duration)
    }),
  }

  for id in 0..model.stations.size { model.plan_to_listen(id) }
  while model.events.pop(is_sooner) is some(event) and event.time <= scenario.duration {
    match event.step {
      :stop => model.stop(event)
      :tail => model.lose_tail(event)
      :listen => model.listen(event)
      :front => model.hear_front(event)
    }
  }

  attempts = List.filled_by(model.sendings.size, index => model.attempt(index))
  Results {
    outcomes: List.filled_by(model.stations.size, id => {
      model.outcome(id, attempts.filter(each => each.signal.sender == id))
    }),
    first_loss: attempts
      .filter(each => each.fate is :lost(_) and not model.came_and_went(each))
      .min_by(each => (each.signal.end, each.signal.sender)),
  }
}

fn EdgeModel.distance(self, a: Int, b: Int) -> Int {
  (@scenario.stations[a].place - @scenario.stations[b].place).abs()
}

fn EdgeModel.oldest_frame(self, id: Int) -> Frame? {
  @stations[id].flows
    .filter_map(flow => @offers[flow].next().map(offered_at => Frame { flow, offered_at }))
    .min_by(frame => (frame.offered_at, frame.flow))
}

fn EdgeModel.plan_to_listen(edit self, id: Int) {
  frame = @oldest_frame(id) else return
  time = max(frame.offered_at, @stations[id].ready_at)
  @events.push(Event { time, step: :listen, station: id }, is_sooner)
}

// Sends an edge from the event's station to every station, including that one.
fn EdgeModel.spread(edit self, from: Event, step: Step, sending: Int) {
  for station in 0..@stations.size {
    time = from.time + @distance(from.station, station)
    @events.push(Event { time, step, station, sending }, is_sooner)
  }
}

fn EdgeModel.listen(edit self, event: Event) {
  (id, now) = (event.station, event.time)
  frame = @oldest_frame(id) else return
  edit station = @stations[id]
  if station.sending is not none or not station.hearing.is_empty() { return }
  if now < station.ready_at or now < frame.offered_at { return }

  sending = @sendings.size
  station.sending = sending
  end = now + @scenario.flows[frame.flow].length
  place = @scenario.stations[id].place
  @sendings.push(Sending {
    signal: Signal { sender: id, place, start: now, frame_stop: end, end },
    frame,
    number: station.collisions + 1,
  })

  @spread(event, :front, sending)
  @events.push(Event { time: end, step: :stop, station: id, sending }, is_sooner)
}

fn EdgeModel.hear_front(edit self, event: Event) {
  edit station = @stations[event.station]
  station.hearing.push(event.sending)
  for index in station.hearing {
    if @scenario.flows[@sendings[index].frame.flow].receiver != event.station { continue }
    for other in station.hearing {
      garbler = @sendings[other].signal.sender
      if other != index { @sendings[index].garblers.push_unique(garbler) }
    }
  }

  own = station.sending else return
  signal = @sendings[own].signal
  if own == event.sending or signal.end > signal.frame_stop { return }
  end = event.time + @scenario.jam
  @sendings[own].signal = Signal { ..signal, frame_stop: event.time, end }
  @events.push(Event { time: end, step: :stop, station: event.station, sending: own }, is_sooner)
}

fn EdgeModel.stop(edit self, event: Event) {
  edit station = @stations[event.station]
  edit sending = @sendings[event.sending]
  if station.sending != event.sending or sending.signal.end != event.time { return }
  station.sending = none
  rules = @scenario.backoff
  if sending.signal.end > sending.signal.frame_stop and sending.number < rules.max_attempts {
    sending.is_retried = true
    station.collisions += 1
    slots = station.rng.below(2.pow(min(station.collisions, rules.max_doublings)))
    station.ready_at = event.time + slots * rules.slot
  } else {
    station.collisions = 0
    flow = @scenario.flows[sending.frame.flow]
    edit offers = @offers[sending.frame.flow]
    offers.gone += 1
    if flow.pace is :nonstop and offers.count < flow.count and event.time < @scenario.duration {
      offers.times.push(event.time)
      offers.count += 1
    }
  }

  @spread(event, :tail, event.sending)
}

fn EdgeModel.lose_tail(edit self, event: Event) {
  edit sending = @sendings[event.sending]
  if @scenario.flows[sending.frame.flow].receiver == event.station { sending.has_arrived = true }
  edit station = @stations[event.station]
  station.hearing.retain(index => index != event.sending)
  station.ready_at = max(station.ready_at, event.time + @scenario.gap)
  if station.hearing.is_empty() { @plan_to_listen(event.station) }
}

// Two signals meet if each started before its sender had heard the other.
fn EdgeModel.is_met(self, signal: Signal) -> Bool {
  span = @scenario.span()
  first = @sendings.partition_point(other => other.signal.start < signal.start - span)
  last = @sendings.partition_point(other => other.signal.start <= signal.start + span)
  @sendings[first..last].any(other => {
    other.signal.sender != signal.sender
      and (other.signal.start - signal.start).abs() <= @distance(other.signal.sender, signal.sender)
  })
}

// The backoff is left out, as no report has it.
fn EdgeModel.attempt(self, index: Int) -> Attempt {
  Sending { signal, frame, number, is_retried, has_arrived, garblers } = @sendings[index]
  Attempt {
    frame,
    number,
    signal,
    fate: if signal.end > @scenario.duration {
      if signal.end > signal.frame_stop { :jamming } else { :unfinished }
    } else if signal.end > signal.frame_stop {
      if is_retried { :collided(0) } else { :abandoned }
    } else if not has_arrived {
      :in_flight
    } else if garblers.min() is some(lowest) {
      :lost(lowest)
    } else if @is_met(signal) {
      :crossed
    } else {
      :delivered
    },
  }
}

// Says whether this attempt finished with its frame during the warm-up.
fn EdgeModel.came_and_went(self, attempt: Attempt) -> Bool {
  if attempt.fate is :collided(_) | :jamming | :in_flight | :unfinished { return false }
  trip = @distance(attempt.signal.sender, @scenario.flows[attempt.frame.flow].receiver)
  went_at = attempt.signal.end + if attempt.fate is :abandoned { 0 } else { trip }
  attempt.frame.offered_at < @scenario.warmup and went_at <= @scenario.warmup
}

// Counts what happened to a station either during the warm-up or after it.
fn EdgeModel.counts(self, id: Int, all_sent: [Attempt], is_early: Bool) -> Counts {
  sent = all_sent.filter(each => @came_and_went(each) == is_early)
  heard = all_sent.filter(each => (each.signal.frame_stop < @scenario.warmup) == is_early)
  var counts = Counts {
    abandoned: sent.count(each => each.fate is :abandoned),
    lost: sent.count(each => each.fate is :lost(_)),
    in_flight: sent.count(each => each.fate is :in_flight),
    crossed: sent.count(each => each.fate is :crossed),
    collisions: heard.count(each => each.fate is :collided(_) | :jamming | :abandoned),
  }

  for each in sent {
    if each.fate is not :delivered | :crossed { continue }
    flow = @scenario.flows[each.frame.flow]
    counts.delivered += 1
    counts.delivered_bits += flow.bits
    counts.total_delay += each.signal.end + @distance(id, flow.receiver) - each.frame.offered_at
  }

  counts
}

// `sent` has the station's attempts.
fn EdgeModel.outcome(self, id: Int, sent: [Attempt]) -> Outcome {
  counts = @counts(id, sent, is_early: false)
  var offered: i128 = -sent.count(each => @came_and_went(each)), waiting: i128 = counts.in_flight
  for flow in @stations[id].flows {
    offered += @offers[flow].count
    waiting += @offers[flow].count - @offers[flow].gone
  }

  left_out = @counts(id, sent, is_early: true)
  Outcome { offered, waiting, counts, longest_stall: @longest_stall(id, sent), left_out }
}

// Sweeps over the times at which the station gains or loses a frame, or a frame that gets through
// starts or ends. A frame that's behind the oldest changes nothing.
fn EdgeModel.longest_stall(self, id: Int, sent: [Attempt]) -> Int {
  var changes: List<(Int, Int, Int)> = [(@scenario.duration, 0, 1)]
  if @oldest_frame(id) is some(frame) { changes.push((frame.offered_at, 1, 0)) }
  for each in sent {
    if each.fate is not :collided(_) | :jamming | :unfinished {
      changes.extend([(each.frame.offered_at, 1, 0), (each.signal.end, -1, 0)])
    }

    if each.fate is :delivered | :crossed | :in_flight | :unfinished {
      changes.extend([(each.signal.start, 0, 1), (each.signal.end, 0, -1)])
    }
  }

  var frames = 0, getting_through = 0, last = 0, stall = 0, longest = 0
  for (time, more_frames, more_through) in changes.sorted() {
    if last < time <= @scenario.duration {
      if frames > 0 { stall += time - last }
      if getting_through > 0 { stall = 0 }
      longest = max(longest, stall)
    }

    (frames, getting_through, last) = (frames + more_frames, getting_through + more_through, time)
  }

  longest
}
