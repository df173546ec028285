// Frames that a station sends back to back, while nothing is in its way.
//
// A `nonstop` flow offers its next frame as the last one leaves, which puts it at the back of the
// queue. So a station's `nonstop` flows send one frame each, and that cycle comes round again
// and again.
import ./signals { Length, Span }

// A flow's oldest frame. `flow` is an index into the scenario's flows.
pub data Head { flow: Size, offered_at: Span, length: Length }

// That frame, with when it's sent in the first cycle.
pub data CycleFrame { flow: Size, offered_at: Span, start: Span, end: Span } where start < end

pub type Burst {
  pub readonly first_cycle: List<CycleFrame>,
  pub readonly gap: Span,
  pub readonly period: Int,  // how long a cycle takes, with the gap after it
  pub readonly cycles: Int,
  pub readonly end: Span,  // when the last frame ends
}
  claim not @first_cycle.is_empty() and @cycles >= 1 and @period >= 1
  claim every i in 1..@first_cycle.size { @first_cycle[i].start == @first_cycle[i - 1].end + @gap }
  claim @first_cycle[0].start + @period == @first_cycle[@first_cycle.size - 1].end + @gap
  claim @end == @first_cycle[@first_cycle.size - 1].end + (@cycles - 1) * @period
  claim every frame in @first_cycle { frame.end <= @first_cycle[@first_cycle.size - 1].end }

// Returns as many whole cycles as end by `until`, up to `most`, or none if that isn't even one.
pub fn Burst.fit(heads: [Head], start: Span, gap: Span, until: Int, most: Int) -> Burst? {
  require until <= signals.max_span
  claim if result is some(burst) {
    burst.first_cycle.size == heads.size
      and burst.first_cycle[0].start == start
      and burst.gap == gap
      and burst.end <= until
      and burst.cycles <= most
  }

  if heads.is_empty() or most < 1 { return none }
  var first_cycle = List<CycleFrame>(), next: Int = start
  for head in heads {
    end = next + head.length
    if end > until { return none }
    first_cycle.push(CycleFrame { flow: head.flow, offered_at: head.offered_at, start: next, end })
    next = end + gap
  }

  period = next - start
  more = min((until - (next - gap)) / period, most - 1)
  Burst { first_cycle, gap, period, cycles: more + 1, end: next - gap + more * period }
}

pub fn Burst.frames(self) -> Int { @cycles * @first_cycle.size }

// Returns when a frame ends, the nth time that it comes round.
pub fn Burst.end_of(self, frame: CycleFrame, nth: Int) -> Int { frame.end + (nth - 1) * @period }

// Returns how many of the times that a frame comes round have ended by `time`.
pub fn Burst.ended_by(self, frame: CycleFrame, time: Int) -> Int {
  claim 0 <= result <= @cycles
  claim every nth in 1..=@cycles { (nth <= result) == (frame.end + (nth - 1) * @period <= time) }

  if time < frame.end { 0 } else { min((time - frame.end) / @period + 1, @cycles) }
}
