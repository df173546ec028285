// A slow, plain simulator, written from the spec's words, to check the real one against. The cable
// is a row of cells, each signal moves one cell in each picosecond, and each station knows only
// what's in its own cell. The two share nothing but their types and their random streams.
import random
import ../network/attempt { Attempt, Fate }
import ../network/scenario { Scenario }
import ../network/signals { Signal }
import ../network/traffic { Flow, Frame }
import ./layouts { attempts_of }
import ./random_scenarios { random_scenario, small_cable }

const cell_count = small_cable

type Sending {
  sender: Int,
  frame: Frame,
  number: Int,
  start: Int,
  stop: Int,
  end: Int,
  has_heard: Bool = false,
  backoff: Int? = none,
  met: Bool = false,
  garblers: List<Int> = [],
  received: Int = 0,  // how many picoseconds of it have reached the receiver
}

type ModelStation {
  rng: random.Rng,
  queue: List<Frame> = [],
  collisions: Int = 0,
  sending: Int? = none,
  retry_at: Int = 0,
  quiet_for: Int = 1000,
  was_hearing: List<Int> = [],
}

// One picosecond's worth of a signal, on its way along the cable.
type Piece { sending: Int, cell: Int, step: Int }

pub type CellModel {
  scenario: Scenario,
  stations: List<ModelStation>,
  sendings: List<Sending> = [],
  pieces: List<Piece> = [],
  offers: List<List<Int>>,  // for each flow, the times of all its offers that are known so far
}

fn planned_offers(flow: Flow, take rng: random.Rng, duration: Int) -> List<Int> {
  var times = List<Int>(), time: Int = flow.from
  for n in 0..flow.count {
    match flow.pace {
      :at_once => {}
      :periodic(period) => time = flow.from + n * period
      :poisson(mean) => {
        wait = -F64(mean) * (1.0 - rng.float()).ln()
        time += wait.round().to_int() else panic("the means here are small")
      }
      :nonstop => if n > 0 { break }
    }

    if time < duration { times.push(time) }
  }

  times
}

pub fn CellModel.run(scenario: Scenario, seed: Int) -> CellModel {
  var model = CellModel {
    scenario,
    stations: List.filled_by(scenario.stations.size, id => ModelStation {
      rng: random.stream(seed, 2 * id),
    }),
    offers: List.filled_by(scenario.flows.size, index => {
      planned_offers(scenario.flows[index], random.stream(seed, 2 * index + 1), scenario.duration)
    }),
  }

  // After the run's end, the signals travel on, only to see which of them meet.
  for now in 0..=scenario.duration + cell_count {
    if now <= scenario.duration {
      for id in 0..model.stations.size { model.finish(id, now) }
      model.offer(now)
      for id in 0..model.stations.size { model.start(id, now) }
    }

    model.transmit(now)
  }

  model
}

fn CellModel.finish(edit self, id: Int, now: Int) {
  edit station = @stations[id]
  edit sending = @sendings[station.sending else return]
  if sending.end != now { return }
  station.sending = none
  rules = @scenario.backoff
  if sending.has_heard and sending.number < rules.max_attempts {
    station.collisions += 1
    wait = station.rng.below(2.pow(min(station.collisions, rules.max_doublings))) * rules.slot
    sending.backoff = wait
    station.retry_at = now + wait
    return
  }

  station.collisions = 0
  index = station.queue.remove(0).flow
  flow = @scenario.flows[index]
  if flow.pace is :nonstop and @offers[index].size < flow.count and now < @scenario.duration {
    @offers[index].push(now)
  }
}

fn CellModel.offer(edit self, now: Int) {
  for index, times in @offers {
    for time in times {
      if time != now { continue }
      @stations[@scenario.flows[index].sender].queue.push(Frame { flow: index, offered_at: now })
    }
  }
}

fn CellModel.start(edit self, id: Int, now: Int) {
  edit station = @stations[id]
  frame = station.queue.first() else return
  if station.sending is not none or now < station.retry_at { return }
  if station.quiet_for < @scenario.gap { return }

  // Even with no gap, it can't start under a signal that it heard a moment ago and that's still
  // here.
  cell = @scenario.stations[id].place
  for heard in station.was_hearing {
    if @pieces.any(piece => piece.sending == heard and piece.cell == cell) { return }
    sending = @sendings[heard]
    if @scenario.stations[sending.sender].place == cell and now < sending.end { return }
  }

  end = now + @scenario.flows[frame.flow].length
  station.sending = @sendings.size
  @sendings.push(Sending {
    sender: id,
    frame,
    number: station.collisions + 1,
    start: now,
    stop: end,
    end,
  })
}

fn CellModel.transmit(edit self, now: Int) {
  for id, station in @stations {
    sending = station.sending else continue
    if now >= @sendings[sending].end { continue }
    for step in [-1, 1] {
      @pieces.push(Piece { sending, cell: @scenario.stations[id].place, step })
    }
  }

  var cells = List.filled(cell_count, List<Int>())
  for piece in @pieces { cells[piece.cell].push_unique(piece.sending) }
  for cell in cells {
    if cell.size > 1 {
      for index in cell { @sendings[index].met = true }
    }
  }

  if now <= @scenario.duration {
    for id in 0..@stations.size { @listen(id, cells[@scenario.stations[id].place], now) }
  }

  for edit piece in @pieces { piece.cell += piece.step }
  @pieces.retain(piece => 0 <= piece.cell < cell_count)
}

fn CellModel.listen(edit self, id: Int, here: [Int], now: Int) {
  edit station = @stations[id]
  station.quiet_for = if here.is_empty() { station.quiet_for + 1 } else { 0 }
  station.was_hearing = here

  for index in here {
    edit sending = @sendings[index]
    if @scenario.flows[sending.frame.flow].receiver != id or now == @scenario.duration { continue }
    sending.received += 1
    sending.garblers.extend(here.filter(other => other != index))
  }

  edit own = @sendings[station.sending else return]
  if here.size > 1 and not own.has_heard {
    own.has_heard = true
    own.stop = now
    own.end = now + @scenario.jam
  }
}

fn CellModel.fate(self, sending: Sending) -> Fate {
  if sending.end > @scenario.duration {
    return if sending.has_heard { :jamming } else { :unfinished }
  }

  if sending.backoff is some(wait) { return :collided(wait) }
  if sending.has_heard { return :abandoned }
  if sending.received < sending.end - sending.start { return :in_flight }
  if sending.garblers.map(other => @sendings[other].sender).min() is some(lowest) {
    return :lost(lowest)
  }

  if sending.met { :crossed } else { :delivered }
}

pub fn CellModel.attempts(self) -> List<Attempt> {
  attempts = @sendings.map(sending => Attempt {
    frame: sending.frame,
    number: sending.number,
    signal: Signal {
      sender: sending.sender,
      place: @scenario.stations[sending.sender].place,
      start: sending.start,
      frame_stop: sending.stop,
      end: sending.end,
    },
    fate: @fate(sending),
  })

  attempts.sorted_by(each => (min(each.signal.end, @scenario.duration + 1), each.signal.sender))
}

pub fn CellModel.offer_times(self, station: Int) -> List<Int> {
  var times = List<Int>()
  for index, flow in @scenario.flows {
    if flow.sender == station { times.extend(@offers[index]) }
  }

  times
}

pub fn CellModel.queue_size(self, station: Int) -> Int { @stations[station].queue.size }

// A signal that's unfinished may be due to hear an edge that the model hasn't come to.
fn as_far_as_known(attempt: Attempt) -> Attempt {
  if attempt.fate is not :unfinished { return attempt }
  next = attempt.signal.start + 1
  Attempt { ..attempt, signal: Signal { ..attempt.signal, frame_stop: next, end: next } }
}

fn expect_same_attempts(seed: Int) -> ignorable List<Attempt> {
  scenario = random_scenario(seed)
  attempts = attempts_of(scenario, seed)
  expect attempts.map(as_far_as_known)
    == CellModel.run(scenario, seed).attempts().map(as_far_as_known)
  attempts
}

test "every attempt is as the model has it" (seed: Int) { expect_same_attempts(seed) }

test "the comparison with the model sees plenty of every fate" {
  set_time_limit(120s)
  var seen = [0; 8]
  for seed in 0..500 {
    for attempt in expect_same_attempts(seed) {
      seen[
        match attempt.fate {
          :delivered => 0
          :crossed => 1
          :lost(_) => 2
          :collided(_) => 3
          :abandoned => 4
          :in_flight => 5
          :unfinished => 6
          :jamming => 7
        }
      ] += 1
    }
  }

  expect seen.all(count => count >= 50)
}
