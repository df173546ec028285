// Frames that a station sends back to back, while nothing is in its way.
//
// A `nonstop` flow offers its next frame as the last one leaves, which puts it at the back of the
// queue. So a station's `nonstop` flows take turns, and the same cycle of frames comes round again
// and again.
import ./signals { Length, Span }

// A flow's oldest frame. `flow` is an index into the scenario's flows.
pub data Head { flow: Size, offered_at: Span, length: Length }

// That frame, with when it's sent in the first cycle.
pub data Turn { flow: Size, offered_at: Span, start: Span, end: Span } where start < end

pub type Burst {
  pub readonly turns: List<Turn>,
  pub readonly gap: Span,
  pub readonly period: Int,  // how long a cycle takes, with the gap after it
  pub readonly cycles: Int,
  pub readonly end: Span,  // when the last frame ends
}
  claim not @turns.is_empty() and @cycles >= 1 and @period >= 1
  claim every i in 1..@turns.size { @turns[i].start == @turns[i - 1].end + @gap }
  claim @turns[0].start + @period == @turns[@turns.size - 1].end + @gap
  claim @end == @turns[@turns.size - 1].end + (@cycles - 1) * @period
  claim every turn in @turns { turn.end <= @turns[@turns.size - 1].end }

// Returns as many whole cycles as end by `until`, up to `most`, or none if that isn't even one.
pub fn Burst.fit(heads: [Head], start: Span, gap: Span, until: Int, most: Int) -> Burst? {
  require until <= signals.max_span
  claim if result is some(burst) {
    burst.turns.size == heads.size
      and burst.turns[0].start == start
      and burst.gap == gap
      and burst.end <= until
      and burst.cycles <= most
  }

  if heads.is_empty() or most < 1 { return none }
  var turns = List<Turn>(), next: Int = start
  for head in heads {
    end = next + head.length
    if end > until { return none }
    turns.push(Turn { flow: head.flow, offered_at: head.offered_at, start: next, end })
    next = end + gap
  }

  period = next - start
  more = min((until - (next - gap)) / period, most - 1)
  Burst { turns, gap, period, cycles: more + 1, end: next - gap + more * period }
}

pub fn Burst.frames(self) -> Int { @cycles * @turns.size }

// Returns when a turn's frame ends, the nth time that it comes round.
pub fn Burst.end_of(self, turn: Turn, nth: Int) -> Int { turn.end + (nth - 1) * @period }

// Returns how many of a turn's frames have ended by `time`.
pub fn Burst.ended_by(self, turn: Turn, time: Int) -> Int {
  claim 0 <= result <= @cycles
  claim every nth in 1..=@cycles { (nth <= result) == (turn.end + (nth - 1) * @period <= time) }

  if time < turn.end { 0 } else { min((time - turn.end) / @period + 1, @cycles) }
}
