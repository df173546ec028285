// The stations, in about the order in which they'll be ready to send.
//
// The soonest are in the front, which is a sorted array of 32-bit keys that fits in a few vector
// registers, so a station is put in its place without a branch. A key is a rounded-down time, and
// then an id. Stations in one tick can be out of order, so the front only gives lower bounds, and
// callers get exact times from `ready_at`. All the other stations wait in a tree.
import hint
import ./signals { Span, StationId }
import ./timers { Timers }

// With more, the ids would leave a key too few bits for its time.
pub const max_stations = 1 << 16

const row_size = 16
const row_count = 4
const no_key = u32.max_value()

type Row = [u32; row_size]
type IdBits = Int where 0 <= it <= 16
type TickBits = Int where 0 <= it <= 30

// A place in the front's first row.
pub type Rank = Int where 0 <= it < row_size

// The front's stations are ready from `base` up to `horizon`, and the tree's from then on.
pub type Lineup {
  front: [Row; row_count] = [[no_key; row_size]; row_count],
  base: Span = 0,
  pub readonly horizon: Int = 0,
  id_bits: IdBits,
  id_mask: u32,
  tick_bits: TickBits,
  ready: List<Int>,
  back: Timers,
}

// Makes an empty lineup, whose bounds are less than `precision` too early.
pub fn Lineup.new(station_count: Size, precision: Span) -> Lineup {
  require station_count <= max_stations

  id_bits = max(station_count - 1, 0).bit_width()
  Lineup {
    id_bits,
    id_mask: u32((1 << id_bits) - 1),
    tick_bits: (precision.bit_width() - 1).clamp(0, 30),
    ready: List.filled(station_count, timers.off),
    back: Timers.new(station_count),
  }
}

pub inline fn Lineup.ready_at(self, id: StationId) -> Int { @ready[id] }

// Says whether the front has a station at this rank.
pub inline fn Lineup.has(self, rank: Rank) -> Bool { @front[0][rank] != no_key }

pub inline fn Lineup.id(self, rank: Rank) -> StationId { Int(@front[0][rank] & @id_mask) }

// Returns a time before which no station in the front is ready, from this rank on.
pub inline fn Lineup.bound(self, rank: Rank) -> Int {
  @base + (Int(@front[0][rank] >> @id_bits) << @tick_bits)
}

// Returns a time before which no station at all is ready.
pub inline fn Lineup.floor(self) -> Int { min(@bound(0), @horizon) }

// Times that are rounded down to a key's ticks all come out below `no_key`.
inline fn Lineup.key(self, id: StationId, time: Int) -> u32 {
  u32((((time - @base) >> @tick_bits) << @id_bits) | id)
}

// Adds a station that's been taken out, or was never in. It can't be ready sooner than it last was.
// One that's ready at `timers.off` stays out.
pub inline fn Lineup.add(edit self, id: StationId, time: Int) {
  @ready[id] = time
  if time >= @horizon {
    hint.cold_path()
    @back.set(id, time)
    return
  }

  @insert(@key(id, time))
}

inline fn Lineup.insert(edit self, key: u32) {
  for row in reverse 0..row_count {
    @front[row] =
      inserted(if row == 0 { 0 } else { @front[row - 1][row_size - 1] }, @front[row], key)
  }
}

// Takes out the station at rank 0, and adds one, which may be the same.
pub inline fn Lineup.replace_first(edit self, id: StationId, time: Int) {
  @ready[id] = time
  if time < @horizon {
    @shift_in(@key(id, time))
  } else {
    hint.cold_path()
    @back.set(id, time)
    @shift_in(no_key)
  }
}

// Gives new times to the stations at ranks 0 and 1.
pub inline fn Lineup.replace_pair(
  edit self,
  id: StationId,
  time: Int,
  other: StationId,
  other_time: Int,
) {
  // The first's new key mustn't pass for the second's old one.
  for k in 0..row_size {
    @front[0][k] = if k < 2 { 0 } else { @front[0][k] }
  }

  @replace_first(id, time)
  @replace_first(other, other_time)
}

inline fn Lineup.shift_in(edit self, key: u32) {
  for row in 0..row_count {
    @front[row] =
      shifted(@front[row], if row + 1 < row_count { @front[row + 1][0] } else { no_key }, key)
  }
}

// Returns a row as it is once `key` has gone into the front, and pushed the later keys up.
inline fn inserted(before: u32, row: Row, key: u32) -> Row {
  var out = row
  for k in 0..row_size {
    out[k] = min(max(if k == 0 { before } else { row[k - 1] }, key), row[k])
  }

  out
}

// Returns a row as it is once `key` has gone into the front, and pushed the earlier keys down.
inline fn shifted(row: Row, after: u32, key: u32) -> Row {
  var out = row
  for k in 0..row_size {
    out[k] = min(max(row[k], key), if k + 1 < row_size { row[k + 1] } else { after })
  }

  out
}

// Takes out every station that's ready by `time`, and maybe a few more that are ready in its tick.
pub inline fn Lineup.take_ready_by(edit self, time: Int, on_taken: fn(StationId, Int)) {
  last_key = if time < @horizon { @key(@id_mask, time) } else { no_key - 1 }
  while @front[0][0] <= last_key {
    id = @id(0)
    on_taken(id, @ready[id])
    @shift_in(no_key)
  }

  if time < @horizon { return }
  while @back.first().due <= time {
    timer = @back.first()
    on_taken(timer.id, timer.due)
    @back.set(timer.id, timers.off)
  }
}

// Moves the soonest stations to the front. Every station that will be ready by `until` has to be in
// the lineup. Returns false if there's none.
pub simd fn Lineup.refill(edit self, until: Span) -> Bool {
  for row in @front {
    for key in row {
      if key != no_key { @back.set(Int(key & @id_mask), @ready[Int(key & @id_mask)]) }
    }
  }

  @front = [[no_key; row_size]; row_count]
  if @back.first().due > until { return false }
  @base = @back.first().due
  reach = @base + (Int(no_key >> @id_bits) << @tick_bits)
  for _ in 0..row_count * row_size {
    timer = @back.first()
    if timer.due >= reach { break }
    @back.set(timer.id, timers.off)
    @insert(@key(timer.id, timer.due))
  }

  @horizon = min(reach, @back.first().due)
  true
}
