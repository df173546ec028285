// The stations, in about the order in which they'll be ready to send.
//
// The soonest are in the front, which is a sorted array of 32-bit keys that fits in a few vector
// registers, so a station is put in its place without a branch. A key is a rounded-down time, and
// then an id. Stations in one tick can be out of order, so callers get exact times from `ready_at`.
// All the other stations wait in a tree.
import masks
import ./signals { Span, StationId, Start, never_time }
import ./timers { Timers }

const row_size = 16
const front_size = 4 * row_size

// These sort before and after every station's key.
const vacant = u32(0)
const no_key = u32.max_value()

type Row = [u32; row_size]
type Shift = Int where 0 <= it <= 24

// A place in the front's first row.
pub type Rank = Int where 0 <= it < row_size

// It has room for n stations, where n is a power of two. The front's stations are ready after
// `base` and up to `horizon`, and the tree's from then on.
pub type Lineup<n> {
  front: [Row; 4] = [[no_key; row_size]; 4],
  head: u32 = no_key,  // a copy of the first key, which is known a little sooner
  base: Base = 0,
  pub readonly horizon: Start = 0,
  shift: Shift,
  ready: [Start; n],
  back: Timers,
}

type Base = Int where -(1 << 40) <= it <= signals.max_span

// Makes an empty lineup, whose ticks are no longer than `precision`, or else n picoseconds.
pub fn Lineup.new<n>(station_count: Size, precision: Span) -> Lineup<n> {
  require station_count <= n, n.is_power_of_two()

  Lineup {
    shift: ((precision / n).bit_width() - 1).clamp(0, 24),
    ready: [0; n],
    back: Timers.new(station_count),
  }
}

pub inline fn Lineup.ready_at(self, id: StationId) -> Start { @ready[id] }

// Says whether the front has a station at this rank.
pub inline fn Lineup.has(self, rank: Rank) -> Bool { @front[0][rank] != no_key }

// Returns the station at rank 0.
pub inline fn Lineup.first(self) -> StationId? {
  if @head == no_key { none } else { Int(@head) % n }
}

pub inline fn Lineup.id(self, rank: Rank) -> StationId { Int(@front[0][rank]) % n }

// Returns a time before which no station in the front is ready, from this rank on.
pub inline fn Lineup.bound(self, rank: Rank) -> Int {
  @base + (Int(@front[0][rank] & ~u32(n - 1)) << @shift)
}

// Returns a time before which no station at all is ready.
pub inline fn Lineup.floor(self) -> Int { min(@bound(0), @horizon) }

// Times up to the horizon all come out below `no_key`.
inline fn Lineup.key(self, id: StationId, time: Start) -> u32 {
  (u32((time - @base) >> @shift) & ~u32(n - 1)) | u32(id)
}

// Adds a station before the first `refill`.
pub fn Lineup.add(edit self, id: StationId, time: Start) {
  require @horizon == 0

  @ready[id] = time
  @back.set(id, time)
}

// Gives a later time to the station at rank 0.
pub inline fn Lineup.delay_first(edit self, id: StationId, time: Start) {
  @ready[id] = time
  var key = no_key
  if time < @horizon { key = @key(id, time) } else { @back.set(id, time) }

  @shift_in(key)
}

// Takes out the stations at ranks 0 and 1.
pub inline fn Lineup.take_pair(edit self) {
  for k in 0..row_size {
    @front[0][k] = if k < 2 { vacant } else { @front[0][k] }
  }
}

// Takes out every station that's ready by `time`, and maybe a few more that are ready in its tick.
// They have to be put back in the same order, before anything else is asked.
pub inline fn Lineup.take_ready_by(
  edit self,
  time: Int,
  on_taken: fn(Size, StationId, Start),
) -> Size {
  var count: Size = 0
  while @take_next(count, time) is some(id) {
    on_taken(count, id, @ready[id])
    count += 1
  }

  count
}

// Returns how many stations `take_ready_by` would take, if they're all in the first row.
pub inline fn Lineup.count_ready_by(self, time: Start) -> Size {
  last_key = @key(n - 1, time)
  masks.first_set_bit(u64(masks.bitmask_x16(k => @front[0][k] > last_key)))
}

// Takes those out.
pub inline fn Lineup.take_few(edit self, time: Start) {
  last_key = @key(n - 1, time)
  for k in 0..row_size {
    @front[0][k] = if @front[0][k] <= last_key { vacant } else { @front[0][k] }
  }
}

// Takes out one more station, after `count` others, if it may be ready by `time`.
fn Lineup.take_next(edit self, count: Size, time: Int) -> StationId? {
  if count < front_size {
    key = @front[count / row_size][count % row_size]
    if key != no_key and (time >= @horizon or key <= @key(n - 1, time)) {
      @front[count / row_size][count % row_size] = vacant
      return Int(key) % n
    }
  }

  timer = @back.first()
  if timer.due > min(time, never_time - 1) { return none }
  @back.set(timer.id, timers.off)
  timer.id
}

// Puts back a station that was taken out, at a time that's no sooner than its last.
pub inline fn Lineup.put_back(edit self, id: StationId, time: Start) {
  @ready[id] = time
  var key = no_key
  if time < @horizon {
    key = @key(id, time)
  } else {
    @back.set(id, time)

    // The front's stations were taken first, so if no place is vacant, this one wasn't among them.
    if @front[0][0] != vacant { return }
  }

  @shift_in(key)
}

// Drops the first key, and adds one in its sorted place.
inline fn Lineup.shift_in(edit self, key: u32) {
  @head = min(key, @front[0][1])
  @front[0] = shifted(@front[0], @front[1][0], key)
  @front[1] = shifted(@front[1], @front[2][0], key)
  @front[2] = shifted(@front[2], @front[3][0], key)
  @front[3] = shifted(@front[3], no_key, key)
}

inline fn shifted(row: Row, after: u32, key: u32) -> Row {
  var out = [vacant; row_size]
  for k in 0..row_size {
    out[k] = min(max(row[k], key), if k < row_size - 1 { row[k + 1] } else { after })
  }

  out
}

// Moves the soonest stations to the front. Returns false if none is ready by `until`.
pub fn Lineup.refill(edit self, until: Span) -> Bool {
  for rank in 0..front_size {
    edit key = @front[rank / row_size][rank % row_size]
    if key == no_key { break }
    @back.set(Int(key) % n, @ready[Int(key) % n])
    key = no_key
  }

  @head = no_key
  if @back.first().due > until { return false }

  // The first tick is left empty, so that no key is `vacant`.
  @base = @back.first().due - (n << @shift)
  range_end = @base + ((Int(no_key) + 1 - n) << @shift)
  var keys = [no_key; front_size]
  for rank in 0..front_size {
    timer = @back.first()
    if timer.due >= min(range_end, never_time) { break }
    @back.set(timer.id, timers.off)

    // The stations in one tick come out by their times, but their keys go by id.
    key = @key(timer.id, timer.due)
    var at = rank
    while at > 0 and keys[at - 1] > key {
      keys[at] = keys[at - 1]
      at -= 1
    }

    keys[at] = key
  }

  for rank, key in keys { @front[rank / row_size][rank % row_size] = key }

  @head = keys[0]
  @horizon = min(min(range_end, never_time), @back.first().due)
  true
}
