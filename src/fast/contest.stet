// Works out, for the stations in a round, which of them start and when their signals end.
import masks
import ../network/signals {
  Length, Place, Signal, Span, Start, StationId, Time, max_span, never_time,
}
import ../network/wake { Wake, last_wake }
import ./group { Group, Offset, Rules, earlier_edge, is_first_chance, rival_edge, unheard }

// Up to n contenders, where n is a multiple of 8. Each is at one index in the arrays, which mean
// what a Group's do. A function's w is the width of the groups that it works in.
pub type Contest<n> {
  pub readonly id: [StationId; n],
  pub readonly place: [Place; n],
  pub readonly length: [Length; n],
  pub readonly start: [Start; n],
  pub readonly first_edge: [Offset; n],
  pub readonly end: [Time; n],
}

pub data Entry { id: StationId, place: Place, length: Length, ready: Start }

// The wake of the new signals, and whether they leave a lull.
pub data Verdict { wake: Wake = Wake {}, has_lull: Bool = false }

// Returns when the contender at `index` would hear the one at `other`, counting from its own start.
pub spec fn Contest.edge(self, index: Int, other: Int) -> Int {
  if 0 <= index < n and 0 <= other < n and index != other {
    rival_edge(@place[index], @start[index], @place[other], @start[other])
  } else {
    unheard
  }
}

// Says whether a contender's first edge is the soonest of its rivals' and the earlier signals', and
// its end follows from that.
pub spec fn Contest.is_timed(
  self,
  index: Int,
  count: Int,
  spreading: [Signal],
  rules: Rules,
) -> Bool {
  if not 0 <= index < n { return false }
  (place, start, first_edge) = (@place[index], @start[index], @first_edge[index])
  if start > rules.duration { return start == never_time and first_edge == -1 }
  (every signal in spreading { first_edge <= earlier_edge(place, start, signal) })
    and (every other in 0..count { first_edge <= @edge(index, other) })
    and (first_edge == unheard
      or (any signal in spreading { first_edge == earlier_edge(place, start, signal) })
      or (any other in 0..count { first_edge == @edge(index, other) }))
    and @end[index] == start + group.time_sent(first_edge, @length[index], rules.jam)
}

// Says whether every edge that a contender will meet comes before its own signal and gap are over.
pub spec fn Contest.outlasts(self, index: Int, count: Int, spreading: [Signal], gap: Int) -> Bool {
  if not 0 <= index < n { return false }
  quiet_at = @end[index] + gap
  (every signal in spreading { signal.reaches(@place[index]) < quiet_at })
    and every other in 0..count {
      @edge(index, other) == unheard or @start[index] + @edge(index, other) < quiet_at
    }
}

pub spec fn Contest.starts(self, index: Int) -> Bool { 0 <= index < n and @first_edge[index] >= 0 }

// Says whether a contender doesn't start, as it would hear another first, or the run would be over.
pub inline fn Contest.is_held_back(self, index: Size) -> Bool {
  claim result == not @starts(index)

  @first_edge[index] < 0
}

// Says whether the first `count` contenders have been decided, with this verdict.
pub spec fn Contest.is_decided(
  self,
  count: Int,
  verdict: Verdict,
  spreading: [Signal],
  rules: Rules,
) -> Bool {
  opaque
  0 <= count <= n
    and (every index in 0..count { @is_timed(index, count, spreading, rules) })
    and (if verdict.has_lull {
      any index in 0..count { 0 <= @first_edge[index] < unheard }
    } else {
      every index in 0..count {
        not @starts(index) or @outlasts(index, count, spreading, rules.gap)
      }
    })
    and @has_wake(count, verdict.wake, rules.gap)
}

// Says whether `wake` is exactly that of the signals which the first `count` send.
pub spec fn Contest.has_wake(self, count: Int, wake: Wake, gap: Int) -> Bool {
  (every index in 0..count {
    if @starts(index) {
      wake.rightward >= @end[index] + gap - @place[index]
        and wake.leftward >= @end[index] + gap + @place[index]
    }
  })
    and (wake.rightward == -max_span or any index in 0..count {
      @starts(index) and wake.rightward == @end[index] + gap - @place[index]
    })
    and (wake.leftward == 0 or any index in 0..count {
      @starts(index) and wake.leftward == @end[index] + gap + @place[index]
    })
}

pub fn Contest.new<n>() -> Contest<n> {
  Contest {
    id: [0; n],
    place: [0; n],
    length: [1; n],
    start: [0; n],
    first_edge: [0; n],
    end: [0; n],
  }
}

pub inline fn Contest.enter(edit self, index: Size, entry: Entry) {
  @id[index] = entry.id
  @place[index] = entry.place
  @length[index] = entry.length
  @start[index] = entry.ready
}

// Decides among the first `count` that were entered. `passed` and `spreading` are the earlier
// signals.
pub inline fn Contest.decide(
  edit self,
  count: Size,
  passed: Wake,
  spreading: [Signal],
  rules: Rules,
) -> Verdict {
  require count <= n
  claim @is_decided(count, result, spreading, rules)
  claim every index in count..8 * count.ceil_div(8) { not @starts(index) }
  claim @place == old @place and @length == old @length
  claim every index in 0..count {
    is_first_chance(@start[index], (old @start)[index], @place[index], passed, spreading, rules)
  }

  for row in 0..count.ceil_div(8) {
    invariant every index in 0..n {
      if index >= 8 * row {
        @start[index] == (old @start)[index]
      } else if index < count {
        is_first_chance(@start[index], (old @start)[index], @place[index], passed, spreading, rules)
      } else {
        @start[index] == never_time
      }
    }

    at = 8 * row
    var lanes = @group<8>(at)
    lanes.defer(count - at, passed, spreading, rules)
    for k in 0..8 { @start[at + k] = lanes.start[k] }
  }

  var verdict = Verdict {}
  spec deferred = self

  for row in 0..count.ceil_div(8) {
    spec done = min(8 * row, count)

    invariant @place == deferred.place and @length == deferred.length and @start == deferred.start
    invariant every index in 0..done { @is_timed(index, count, spreading, rules) }
    invariant @has_wake(done, verdict.wake, rules.gap)
    invariant if verdict.has_lull {
      any index in 0..done { 0 <= @first_edge[index] < unheard }
    } else {
      every index in 0..done {
        not @starts(index) or @outlasts(index, count, spreading, rules.gap)
      }
    }

    at = 8 * row
    lanes = @time_group(at, count, spreading, rules)
    verdict.wake.add(lanes.wake(rules.gap, k => lanes.first_edge[k] >= 0))
    verdict.has_lull |= lanes.has_lull(rules.gap)
  }

  verdict
}

// Works out the edges and ends of the eight contenders from `at` on.
inline fn Contest.time_group(
  edit self,
  at: Size,
  count: Size,
  spreading: [Signal],
  rules: Rules,
) -> Group<8> {
  proved require at + 8 <= n and count <= n
  proved require every index in at..at + 8 {
    @start[index] == never_time or (index < count and @start[index] <= rules.duration)
  }

  claim @place == old @place and @length == old @length and @start == old @start
  claim every index in 0..n {
    at <= index < at + 8
      or (@first_edge[index] == (old @first_edge)[index] and @end[index] == (old @end)[index])
  }

  claim @has_group(at, result)
  claim every index in at..at + 8 { @is_timed(index, count, spreading, rules) }
  claim every index in at..at + 8 {
    if result.is_short(index - at, rules.gap) {
      @first_edge[index] < unheard
    } else {
      not @starts(index) or @outlasts(index, count, spreading, rules.gap)
    }
  }

  var lanes = @group<8>(at)
  lanes.first_edge = [unheard; 8]
  lanes.hear_earlier(spreading)
  spec earlier = lanes
  for other in 0..count {
    invariant lanes.has_kept(earlier)
    invariant every k in 0..8 {
      every rival in 0..other { lanes.has_heard(k, @edge(at + k, rival)) }
    }

    invariant every k in 0..8 {
      lanes.first_edge[k] == earlier.first_edge[k]
        or any rival in 0..other { lanes.first_edge[k] == @edge(at + k, rival) }
    }

    lanes.hear_rival(@place[other], @start[other], other - at)
  }

  lanes.finish(rules)
  @store(at, lanes)
  lanes
}

// Does what `decide` does if there are at most w, which are the first `count` of the entries. It
// has no loop whose length depends on `count`, so there's no branch to guess.
pub inline fn Contest.decide_few<n, w>(
  edit self,
  entry: fn(Size) -> Entry,
  count: Size,
  passed: Wake,
  spreading: [Signal],
  rules: Rules,
) -> Verdict {
  claim if count <= w { @is_decided(count, result, spreading, rules) }
  claim every index in count..w { not @starts(index) }
  claim every index in 0..min(count, w) {
    Entry { id, place, length, ready } = entry(index)
    @id[index] == id
      and @place[index] == place
      and @length[index] == length
      and is_first_chance(@start[index], ready, place, passed, spreading, rules)
  }

  var lanes = Group.new<w>()
  for k in 0..w { @id[k] = entry(k).id }
  for k in 0..w { lanes.place[k] = entry(k).place }
  for k in 0..w { lanes.start[k] = entry(k).ready }
  for k in 0..w { lanes.length[k] = entry(k).length }
  lanes.defer(count, passed, spreading, rules)
  lanes.hear_earlier(spreading)
  lanes.hear_each_other()
  lanes.finish(rules)
  @store(0, lanes)

  prove every k in 0..w {
    every j in 0..w { j == k or @edge(k, j) == lanes.edge_from(k, j) }
  }

  prove every k in 0..min(count, w) { @is_timed(k, min(count, w), spreading, rules) }
  prove every k in 0..min(count, w) {
    if lanes.is_short(k, rules.gap) {
      @first_edge[k] < unheard
    } else {
      not @starts(k) or @outlasts(k, min(count, w), spreading, rules.gap)
    }
  }

  Verdict {
    wake: lanes.wake(rules.gap, k => lanes.first_edge[k] >= 0),
    has_lull: lanes.has_lull(rules.gap),
  }
}

spec fn Contest.has_group<n, w>(self, at: Int, lanes: Group<w>) -> Bool {
  0 <= at <= n - w and every index in at..at + w {
    @place[index] == lanes.place[index - at]
      and @length[index] == lanes.length[index - at]
      and @start[index] == lanes.start[index - at]
      and @first_edge[index] == lanes.first_edge[index - at]
      and @end[index] == lanes.end[index - at]
  }
}

inline fn Contest.group<n, w>(self, at: Size) -> Group<w> {
  require at + w <= n
  claim @has_group(at, result) and every k in 0..w { result.last_edge[k] == 0 }

  var lanes = Group.new<w>()
  for k in 0..w { lanes.place[k] = @place[at + k] }
  for k in 0..w { lanes.length[k] = @length[at + k] }
  for k in 0..w { lanes.start[k] = @start[at + k] }
  for k in 0..w { lanes.first_edge[k] = @first_edge[at + k] }
  for k in 0..w { lanes.end[k] = @end[at + k] }
  lanes
}

inline fn Contest.store<n, w>(edit self, at: Size, lanes: Group<w>) {
  require at + w <= n
  claim @has_group(at, lanes)
  claim every index in 0..n {
    at <= index < at + w
      or (@place[index] == (old @place)[index]
        and @length[index] == (old @length)[index]
        and @start[index] == (old @start)[index]
        and @first_edge[index] == (old @first_edge)[index]
        and @end[index] == (old @end)[index])
  }

  for k in 0..w { @place[at + k] = lanes.place[k] }
  for k in 0..w { @length[at + k] = lanes.length[k] }
  for k in 0..w { @start[at + k] = lanes.start[k] }
  for k in 0..w { @first_edge[at + k] = lanes.first_edge[k] }
  for k in 0..w { @end[at + k] = lanes.end[k] }
}

pub spec fn Contest.sends(self, index: Int, signal: Signal) -> Bool {
  @starts(index)
    and signal.sender == @id[index]
    and signal.place == @place[index]
    and signal.start == @start[index]
    and signal.frame_stop == @start[index] + min(@first_edge[index], @length[index])
    and signal.end == @end[index]
}

// Returns the signal of a contender that starts.
pub inline fn Contest.signal(self, index: Size) -> Signal {
  claim if @starts(index) { @sends(index, result) }

  start = @start[index]
  frame_stop = start + min(@first_edge[index], @length[index])
  Signal { sender: @id[index], place: @place[index], start, frame_stop, end: @end[index] }
}

// Says whether a station that waits for any of the first `count`'s signals has waited for `wake`.
pub spec fn Contest.is_waited_for(self, count: Int, wake: Wake, gap: Int) -> Bool {
  every index in 0..count {
    if @starts(index) {
      wake.rightward <= @end[index] + gap - @place[index]
        and wake.leftward <= @end[index] + gap + @place[index]
    }
  }
}

// Returns a wake that every later start waits for, as it waits for one of the new signals.
pub inline fn Contest.first_wake<n, w>(self, groups: Size, gap: Span) -> Wake {
  claim @is_waited_for(groups * w, result, gap)

  var first = last_wake
  for row in 0..groups {
    next = @group<w>(row * w).first_wake(gap)
    first = Wake {
      rightward: min(first.rightward, next.rightward),
      leftward: min(first.leftward, next.leftward),
    }
  }

  first
}

pub spec fn Contest.is_followed(self, index: Int, next: Wake) -> Bool {
  @starts(index) and next.follows(@place[index], @start[index])
}

// Says whether `wake` has grown from `before` by just the signals that `next` follows, among the
// first `count`'s.
pub spec fn Contest.has_passed(
  self,
  count: Int,
  next: Wake,
  before: Wake,
  wake: Wake,
  gap: Int,
) -> Bool {
  wake.rightward >= before.rightward
    and wake.leftward >= before.leftward
    and (every index in 0..count {
      if @is_followed(index, next) {
        wake.rightward >= @end[index] + gap - @place[index]
          and wake.leftward >= @end[index] + gap + @place[index]
      }
    })
    and (wake.rightward == before.rightward or any index in 0..count {
      @is_followed(index, next) and wake.rightward == @end[index] + gap - @place[index]
    })
    and (wake.leftward == before.leftward or any index in 0..count {
      @is_followed(index, next) and wake.leftward == @end[index] + gap + @place[index]
    })
}

// Says whether `spreading` has grown from `before` by just the other signals of the first `count`.
pub spec fn Contest.has_spread(
  self,
  count: Int,
  next: Wake,
  before: [Signal],
  spreading: [Signal],
) -> Bool {
  (every signal in before { spreading.has(signal) })
    and (every signal in spreading {
      before.has(signal)
        or any index in 0..count { @sends(index, signal) and not @is_followed(index, next) }
    })
    and every index in 0..count {
      not @starts(index)
        or @is_followed(index, next)
        or any signal in spreading { @sends(index, signal) }
    }
}

// Adds each new signal to `passed` if `next` follows it, and otherwise to `spreading`.
pub inline fn Contest.sort_out<n, w>(
  self,
  groups: Size,
  gap: Span,
  next: Wake,
  edit passed: Wake,
  edit spreading: List<Signal>,
) {
  claim @has_passed(groups * w, next, old passed, passed, gap)
  claim @has_spread(groups * w, next, old spreading, spreading)

  for row in 0..groups {
    at = row * w
    var kept = u64(@group<w>(at).sort_out(gap, next, edit passed))
    spec var from = 0
    while kept != 0 {
      invariant 0 <= from <= w and @has_spread(at + from, next, old spreading, spreading)
      invariant every k in 0..64 {
        has_bit(kept, k) == (from <= k < w and @starts(at + k) and not @is_followed(at + k, next))
      }

      spreading.push(@signal(at + masks.first_set_bit(kept)))
      spec from = masks.first_set_bit(kept) + 1
      kept = masks.clear_first_set_bit(kept)
    }
  }
}
