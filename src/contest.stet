// Works out, for several stations at once, which of them start and what each then hears.
//
// Each station has a lane in a vector, and each signal is tried against all the lanes together.
import ./signals { Place, Signal, Span, StationId, max_span }

const lane_count = 8

// A signal can hold a station back until a span and a gap after its end.
pub type Start = Int where 0 <= it <= 5 * max_span

// A time counted from a contender's start.
type Offset = Int where -6 * max_span <= it <= 6 * max_span

pub const unheard = 6 * max_span

type Group {
  id: [StationId; lane_count] = [0; lane_count],
  place: [Place; lane_count] = [0; lane_count],
  start: [Start; lane_count] = [0; lane_count],
  first_edge: [Offset; lane_count] = [0; lane_count],
  last_edge: [Offset; lane_count] = [0; lane_count],
}

// A station that starts at `start`, unless `first_edge` is negative, in which case it has heard
// another contender by then. Otherwise the front edges of the signals that its own will meet reach
// it from `first_edge` to `last_edge` after it starts. If there are none, those are `unheard`
// and 0.
pub data Contender { id: StationId, place: Place, start: Start, first_edge: Int, last_edge: Int }

pub type Contest { groups: List<Group>, pub readonly size: Size = 0 }

pub fn Contest.new() -> Contest { Contest { groups: [] } }

pub inline fn Contest.clear(edit self) { @size = 0 }

pub inline fn Contest.enter(edit self, id: StationId, place: Place, earliest: Start) {
  if @size / lane_count == @groups.size { @groups.push(Group {}) }
  edit group = @groups[@size / lane_count]
  lane = @size % lane_count
  group.id[lane] = id
  group.place[lane] = place
  group.start[lane] = earliest
  @size += 1
}

pub inline fn Contest.get(self, index: Size) -> Contender {
  group = @groups[index / lane_count]
  lane = index % lane_count
  Contender {
    id: group.id[lane],
    place: group.place[lane],
    start: group.start[lane],
    first_edge: group.first_edge[lane],
    last_edge: group.last_edge[lane],
  }
}

// `spreading` has the earlier signals that a contender may not have heard yet. Nobody starts after
// `duration`.
pub inline fn Contest.decide(edit self, spreading: [Signal], gap: Span, duration: Span) {
  used = @size.ceil_div(lane_count)
  if not spreading.is_empty() {
    for edit group in @groups[..used] { group.defer(spreading, gap) }
  }

  for index in 0..used {
    var edges = Edges { place: @groups[index].place, start: @groups[index].start }
    for signal in spreading { edges.add_earlier(signal.place, signal.start) }
    for other in 0..@size {
      rival = @get(other)
      if rival.start > duration { continue }
      edges.add_rival(rival.place, rival.start, other - index * lane_count)
    }

    @groups[index].first_edge = edges.first
    @groups[index].last_edge = edges.last
  }
}

// Puts off each start until none of the signals holds it back. Waiting for one can bring a station
// under another, so this goes on until nothing moves.
inline fn Group.defer(edit self, spreading: [Signal], gap: Span) {
  var start = @start
  loop {
    before = start
    for signal in spreading {
      for k in 0..lane_count {
        travel = (@place[k] - signal.place).abs()
        passed = signal.end + gap + travel
        start[k] = if signal.start + travel < start[k] { max(start[k], passed) } else { start[k] }
      }
    }

    var moved: u32 = 0
    for k in 0..lane_count {
      moved |= if start[k] != before[k] { u32(1) << k } else { 0 }
    }

    if moved == 0 { break }
  }

  @start = start
}

type Edges {
  place: [Place; lane_count],
  start: [Start; lane_count],
  first: [Offset; lane_count] = [unheard; lane_count],
  last: [Offset; lane_count] = [0; lane_count],
}

// An earlier signal that has already reached a contender has also passed it.
inline fn Edges.add_earlier(edit self, place: Place, start: Span) {
  for k in 0..lane_count {
    edge = start - @start[k] + (@place[k] - place).abs()
    @first[k] = if edge >= 0 { min(@first[k], edge) } else { @first[k] }
    @last[k] = max(@last[k], edge)
  }
}

// A rival that would hear a contender before starting isn't heard by it. One that's held back by a
// third station is counted, but that changes no first edge, as the third's gets there sooner.
inline fn Edges.add_rival(edit self, place: Place, start: Span, own_lane: Int) {
  for k in 0..lane_count {
    travel = (@place[k] - place).abs()
    lag = start - @start[k]
    counts = (lag <= travel) & (k != own_lane)
    @first[k] = if counts { min(@first[k], lag + travel) } else { @first[k] }
    @last[k] = if counts { max(@last[k], lag + travel) } else { @last[k] }
  }
}
