// One vector's worth of stations that may start, with a lane for each. Each signal is tried against
// all the lanes together.
import ../network/signals { Length, Place, Signal, Span, Start, Time, max_span, never_time }
import ../network/wake { Leftward, Rightward, Wake, last_wake }

// A time that's counted from a station's start.
pub type Offset = Int where -6 * max_span <= it <= unheard

pub const unheard = 6 * max_span

pub data Rules { gap: Span, jam: Length, duration: Span }

// The front edges of the signals that a station's own will meet reach it from `first_edge` to
// `last_edge` after its `start`. If there are none, those stay `unheard` and 0. A station whose
// `first_edge` is negative has heard another by then, and doesn't start.
pub data Group<w> {
  place: [Place; w],
  length: [Length; w],
  start: [Start; w],
  first_edge: [Offset; w],
  last_edge: [Offset; w],
  end: [Time; w],
}

// Says whether the earlier signals let a station start. `passed` is the wake of those that every
// station will have heard, and `spreading` has the rest.
pub spec fn is_clear(place: Place, time: Int, passed: Wake, spreading: [Signal], gap: Int) -> Bool {
  time >= passed.passes(place)
    and every signal in spreading { not signal.reaches(place) < time < signal.clears(place, gap) }
}

// Says whether `start` is the first time from `ready` on that's clear, or else `never_time` because
// the run has none.
pub spec fn is_first_chance(
  start: Int,
  ready: Int,
  place: Place,
  passed: Wake,
  spreading: [Signal],
  rules: Rules,
) -> Bool {
  opaque
  ready <= start
    and (start == never_time
      or (start <= rules.duration and is_clear(place, start, passed, spreading, rules.gap)))
    and every time in ready..min(start, rules.duration + 1) {
      not is_clear(place, time, passed, spreading, rules.gap)
    }
}

// Returns how long after a station's start an earlier signal reaches it, or `unheard` if it has.
pub spec fn earlier_edge(place: Int, start: Int, signal: Signal) -> Int {
  if signal.reaches(place) >= start { signal.reaches(place) - start } else { unheard }
}

// The same for a rival's signal, which is `unheard` if the rival would hear the station first.
pub spec fn rival_edge(place: Int, start: Int, rival_place: Int, rival_start: Int) -> Int {
  travel = (place - rival_place).abs()
  if rival_start <= start + travel { rival_start + travel - start } else { unheard }
}

// Says whether an edge is among those that a lane has taken account of.
pub spec fn Group.has_heard(self, k: Int, edge: Int) -> Bool {
  0 <= k < w and (edge == unheard or @first_edge[k] <= edge <= @last_edge[k])
}

// Says whether each lane has at least the edges that it had `before`, and has a last one only if it
// has a first.
pub spec fn Group.has_kept<w>(self, before: Group<w>) -> Bool {
  every k in 0..w {
    @first_edge[k] <= before.first_edge[k]
      and @last_edge[k] >= before.last_edge[k]
      and (@first_edge[k] < unheard or @last_edge[k] <= max(before.last_edge[k], 0))
  }
}

pub inline fn Group.new<w>() -> Group<w> {
  Group {
    place: [0; w],
    length: [1; w],
    start: [0; w],
    first_edge: [unheard; w],
    last_edge: [0; w],
    end: [0; w],
  }
}

// Puts off each start until the earlier signals allow it. Lanes from `count` on aren't in use.
pub inline fn Group.defer(edit self, count: Int, passed: Wake, spreading: [Signal], rules: Rules) {
  claim every k in 0..w {
    if k < count {
      is_first_chance(@start[k], (old @start)[k], @place[k], passed, spreading, rules)
    } else {
      @start[k] == never_time
    }
  }

  for k in 0..w { @start[k] = max(@start[k], passed.passes(@place[k])) }

  // Waiting for one signal can bring a station under another, so this goes on until nothing moves.
  if not spreading.is_empty() {
    while @defer_once(spreading, rules.gap) {
      invariant every k in 0..w { @start[k] >= max((old @start)[k], passed.passes(@place[k])) }
      invariant every k in 0..w {
        every time in (old @start)[k]..@start[k] {
          not is_clear(@place[k], time, passed, spreading, rules.gap)
        }
      }
    }
  }

  for k in 0..w {
    @start[k] = if (@start[k] > rules.duration) | (k >= count) { never_time } else { @start[k] }
  }
}

inline fn Group.defer_once(edit self, spreading: [Signal], gap: Span) -> Bool {
  claim every k in 0..w { @start[k] >= (old @start)[k] }
  claim every k in 0..w {
    every time in (old @start)[k]..@start[k] {
      any signal in spreading {
        signal.reaches(@place[k]) < time < signal.clears(@place[k], gap)
      }
    }
  }

  claim result or every k in 0..w {
    every signal in spreading {
      not signal.reaches(@place[k]) < @start[k] < signal.clears(@place[k], gap)
    }
  }

  before = @start
  for index, signal in spreading {
    invariant every k in 0..w { @start[k] >= before[k] }

    invariant every k in 0..w {
      if index <= 1 or @start[k] == before[k] {
        every other in spreading[..index] {
          not other.reaches(@place[k]) < @start[k] < other.clears(@place[k], gap)
        }
      }
    }

    for k in 0..w {
      travel = (@place[k] - signal.place).abs()
      passed = signal.end + gap + travel
      @start[k] = if signal.start + travel < @start[k] { max(@start[k], passed) } else { @start[k] }
    }
  }

  var moved: u32 = 0
  for k in 0..w {
    invariant moved != 0 or every done in 0..k { @start[done] == before[done] }

    moved |= if @start[k] != before[k] { u32(1) << k } else { 0 }
  }

  spreading.size > 1 and moved != 0
}

// An earlier signal that has reached a station by its start has also passed it.
pub inline fn Group.hear_earlier(edit self, spreading: [Signal]) {
  claim @has_kept(old self)
  claim every k in 0..w {
    every signal in spreading { @has_heard(k, earlier_edge(@place[k], @start[k], signal)) }
  }

  claim every k in 0..w {
    @first_edge[k] == (old @first_edge)[k]
      or any signal in spreading { @first_edge[k] == earlier_edge(@place[k], @start[k], signal) }
  }

  for signal in spreading {
    for k in 0..w {
      edge = signal.start - @start[k] + (@place[k] - signal.place).abs()
      @first_edge[k] = if edge >= 0 { min(@first_edge[k], edge) } else { @first_edge[k] }
      @last_edge[k] = max(@last_edge[k], edge)
    }
  }
}

pub inline fn Group.hear_each_other(edit self) {
  claim @has_kept(old self)
  claim every k in 0..w {
    every j in 0..w { j == k or @has_heard(k, @edge_from(k, j)) }
  }

  claim every k in 0..w {
    @first_edge[k] == (old @first_edge)[k]
      or any j in 0..w { j != k and @first_edge[k] == @edge_from(k, j) }
  }

  for rotation in 1..w {
    invariant every k in 0..w {
      every j in 0..w {
        j == k or (j - k + w) % w >= rotation or @has_heard(k, @edge_from(k, j))
      }
    }

    var place = copy @place, start = copy @start
    for k in 0..w { place[k] = @place[(k + rotation) % w] }
    for k in 0..w { start[k] = @start[(k + rotation) % w] }
    for k in 0..w { @hear(k, place[k], start[k], true) }
  }
}

pub spec fn Group.edge_from(self, k: Int, j: Int) -> Int {
  require 0 <= k < w and 0 <= j < w

  rival_edge(@place[k], @start[k], @place[j], @start[j])
}

// `own_lane` is the rival's lane, which is out of range if it's in another group.
pub inline fn Group.hear_rival(edit self, place: Place, start: Start, own_lane: Int) {
  claim @has_kept(old self)
  claim every k in 0..w {
    edge = if k == own_lane { unheard } else { rival_edge(@place[k], @start[k], place, start) }
    @has_heard(k, edge) and @first_edge[k] == min((old @first_edge)[k], edge)
  }

  for k in 0..w { @hear(k, place, start, k != own_lane) }
}

// A rival that would hear this lane's station before starting isn't heard by it. One that's held
// back by a third station is counted, but that changes no first edge, as the third's comes sooner.
inline fn Group.hear(edit self, k: Size, place: Place, start: Start, is_other: Bool) {
  travel = (@place[k] - place).abs()
  lag = start - @start[k]
  counts = (lag <= travel) & is_other
  @first_edge[k] = if counts { min(@first_edge[k], lag + travel) } else { @first_edge[k] }
  @last_edge[k] = if counts { max(@last_edge[k], lag + travel) } else { @last_edge[k] }
}

// A station sends its whole frame, unless an edge comes first, and then it jams.
pub spec fn time_sent(first_edge: Int, length: Int, jam: Int) -> Int {
  if first_edge < length { max(first_edge, 0) + jam } else { length }
}

// Works out the ends, once every signal has been heard. Those of stations that don't start mean
// nothing.
pub inline fn Group.finish(edit self, rules: Rules) {
  claim every k in 0..w {
    if @start[k] > rules.duration {
      @first_edge[k] == -1
    } else {
      @first_edge[k] == (old @first_edge)[k]
        and @end[k] == @start[k] + time_sent(@first_edge[k], @length[k], rules.jam)
    }
  }

  for k in 0..w {
    @first_edge[k] = if @start[k] > rules.duration { -1 } else { @first_edge[k] }
  }

  for k in 0..w {
    is_jammed = @first_edge[k] < @length[k]
    sent_for = if is_jammed { max(@first_edge[k], 0) + rules.jam } else { @length[k] }
    @end[k] = min(@start[k], rules.duration) + sent_for
  }
}

// Whoever starts next waits for one of the round's signals to pass. If one of those ends, with its
// gap, before every other has reached it, there's a lull in which to start without hearing them
// all.
pub inline fn Group.has_lull(self, gap: Span) -> Bool {
  claim result == any k in 0..w { @is_short(k, gap) }

  var lulls: u32 = 0
  for k in 0..w {
    is_short = (@first_edge[k] >= 0) & (@end[k] + gap - @start[k] <= @last_edge[k])
    lulls |= if is_short { u32(1) << k } else { 0 }
  }

  lulls != 0
}

pub spec fn Group.is_short(self, k: Int, gap: Int) -> Bool {
  0 <= k < w and @first_edge[k] >= 0 and @end[k] + gap - @start[k] <= @last_edge[k]
}

// Returns the wake of the signals in the lanes for which `is_in` is true.
pub inline fn Group.wake(self, gap: Span, is_in: fn(Size) -> Bool) -> Wake {
  claim every k in 0..w {
    if is_in(k) {
      result.rightward >= @end[k] + gap - @place[k] and result.leftward >= @end[k] + gap + @place[k]
    }
  }

  claim result.rightward == -max_span
    or any k in 0..w { is_in(k) and result.rightward == @end[k] + gap - @place[k] }
  claim result.leftward == 0
    or any k in 0..w { is_in(k) and result.leftward == @end[k] + gap + @place[k] }

  var rightward: Rightward = -max_span, leftward: Leftward = 0
  for k in 0..w {
    rightward = max(rightward, if is_in(k) { @end[k] + gap - @place[k] } else { -max_span })
  }

  for k in 0..w {
    leftward = max(leftward, if is_in(k) { @end[k] + gap + @place[k] } else { 0 })
  }

  Wake { rightward, leftward }
}

// Returns the latest wake that's no later, either way, than that of any signal here.
pub inline fn Group.first_wake(self, gap: Span) -> Wake {
  claim every k in 0..w {
    if @first_edge[k] >= 0 {
      result.rightward <= @end[k] + gap - @place[k] and result.leftward <= @end[k] + gap + @place[k]
    }
  }

  var rightward = last_wake.rightward, leftward = last_wake.leftward
  for k in 0..w {
    rightward = min(
      rightward,
      if @first_edge[k] >= 0 { @end[k] + gap - @place[k] } else { last_wake.rightward },
    )
  }

  for k in 0..w {
    leftward = min(
      leftward,
      if @first_edge[k] >= 0 { @end[k] + gap + @place[k] } else { last_wake.leftward },
    )
  }

  Wake { rightward, leftward }
}

pub spec fn Group.is_spreading(self, k: Int, next: Wake) -> Bool {
  0 <= k < w and @first_edge[k] >= 0 and not next.follows(@place[k], @start[k])
}

// Returns a bit for each lane whose signal `next` doesn't follow, and adds the others to `passed`.
pub inline fn Group.sort_out(self, gap: Span, next: Wake, edit passed: Wake) -> u32 {
  claim every k in 0..64 { has_bit(result, k) == @is_spreading(k, next) }
  claim passed.rightward >= (old passed).rightward and passed.leftward >= (old passed).leftward
  claim every k in 0..w {
    if @first_edge[k] >= 0 and not @is_spreading(k, next) {
      passed.rightward >= @end[k] + gap - @place[k] and passed.leftward >= @end[k] + gap + @place[k]
    }
  }

  claim passed.rightward == (old passed).rightward or any k in 0..w {
    @first_edge[k] >= 0
      and not @is_spreading(k, next)
      and passed.rightward == @end[k] + gap - @place[k]
  }

  claim passed.leftward == (old passed).leftward or any k in 0..w {
    @first_edge[k] >= 0
      and not @is_spreading(k, next)
      and passed.leftward == @end[k] + gap + @place[k]
  }

  passed.add(@wake(gap, k => (@first_edge[k] >= 0) & next.follows(@place[k], @start[k])))
  var kept: u32 = 0
  for k in 0..w {
    invariant every j in 0..64 { has_bit(kept, j) == (j < k and @is_spreading(j, next)) }

    is_kept = (@first_edge[k] >= 0) & (not next.follows(@place[k], @start[k]))
    kept |= if is_kept { u32(1) << k } else { 0 }
  }

  kept
}
