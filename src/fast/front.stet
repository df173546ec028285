// A sorted array of 32-bit keys that fits in a few vector registers, so that a key is put in its
// place without a branch.
import masks

pub const row_size = 16
pub const front_size = 4 * row_size

// These sort before and after every other key, and are the only ones that can be there twice.
pub const vacant = u32(0)
pub const no_key = u32.max_value()

type Row = [u32; row_size]

// A place in the first row.
pub type Rank = Int where 0 <= it < row_size

pub type Front {
  rows: [Row; 4] = [[no_key; row_size]; 4],
  pub readonly head: u32 = no_key,  // a copy of the first key, which is known a little sooner
}
  claim every j in 0..front_size {
    every i in 0..j { is_before(key_in(@rows, i), key_in(@rows, j)) }
  }
  claim @rows[0][0] == vacant or @head == @rows[0][0]

pub spec fn is_before(a: u32, b: u32) -> Bool { a < b or a == vacant or b == no_key }

spec fn key_in(rows: [Row; 4], rank: Int) -> u32 {
  opaque
  if 0 <= rank < front_size { rows[rank / row_size][rank % row_size] } else { no_key }
}

pub spec fn Front.at(self, rank: Int) -> u32 { key_in(@rows, rank) }

pub spec fn Front.has(self, key: u32) -> Bool {
  any rank in 0..front_size { @at(rank) == key }
}

pub fn Front.new() -> Front {
  claim every rank in 0..front_size { result.at(rank) == no_key }

  Front {}
}

pub inline fn Front.of(keys: [u32; front_size]) -> Front {
  proved require every j in 0..front_size {
    every i in 0..j { is_before(keys[i], keys[j]) }
  }

  claim every rank in 0..front_size { result.at(rank) == keys[rank] }

  var rows = [[no_key; row_size]; 4]
  for rank, key in keys {
    invariant every done in 0..rank { rows[done / row_size][done % row_size] == keys[done] }

    rows[rank / row_size][rank % row_size] = key
  }

  Front { rows, head: keys[0] }
}

pub inline fn Front.key(self, rank: Size) -> u32 {
  require rank < front_size
  claim result == @at(rank)

  @rows[rank / row_size][rank % row_size]
}

// Returns how many of the first row's keys are no larger than `last_key`.
pub inline fn Front.count_up_to(self, last_key: u32) -> Size {
  proved require @at(row_size - 1) > last_key
  claim result < row_size
  claim every rank in 0..front_size { (rank < result) == (@at(rank) <= last_key) }

  masks.first_set_bit(u64(masks.bitmask_x16(k => @rows[0][k] > last_key)))
}

// Makes those vacant.
pub inline fn Front.vacate_up_to(edit self, last_key: u32) {
  proved require @at(row_size - 1) > last_key
  claim every rank in 0..front_size {
    @at(rank) == if (old self).at(rank) <= last_key { vacant } else { (old self).at(rank) }
  }

  for k in 0..row_size {
    @rows[0][k] = if @rows[0][k] <= last_key { vacant } else { @rows[0][k] }
  }
}

pub inline fn Front.vacate_pair(edit self) {
  claim every rank in 0..front_size {
    @at(rank) == if rank < 2 { vacant } else { (old self).at(rank) }
  }

  for k in 0..row_size {
    @rows[0][k] = if k < 2 { vacant } else { @rows[0][k] }
  }
}

// Makes one more place vacant, after `count` others.
pub inline fn Front.vacate_next(edit self, count: Size) {
  require count < front_size
  proved require every rank in 0..count { @at(rank) == vacant }
  claim every rank in 0..front_size {
    @at(rank) == if rank == count { vacant } else { (old self).at(rank) }
  }

  @rows[count / row_size][count % row_size] = vacant
}

// Drops the first key, and adds one in its sorted place.
pub inline fn Front.shift_in(edit self, key: u32) {
  proved require key != vacant and key >= @at(0)
  proved require key == no_key or every rank in 1..front_size { @at(rank) != key }
  claim @has(key)
  claim every rank in 1..front_size { @has((old self).at(rank)) }
  claim every rank in 0..front_size {
    @at(rank) == key
      or (rank > 0 and @at(rank) == (old self).at(rank))
      or (rank < front_size - 1 and @at(rank) == (old self).at(rank + 1))
  }

  claim every rank in 0..front_size {
    (@at(rank) == vacant) == (rank < front_size - 1 and (old self).at(rank + 1) == vacant)
  }

  spec before = @rows
  @head = min(key, @rows[0][1])
  @rows[0] = shifted(@rows[0], @rows[1][0], key)
  @rows[1] = shifted(@rows[1], @rows[2][0], key)
  @rows[2] = shifted(@rows[2], @rows[3][0], key)
  @rows[3] = shifted(@rows[3], no_key, key)

  prove every rank in 0..front_size {
    key_in(@rows, rank) == min(max(key_in(before, rank), key), key_in(before, rank + 1))
  }

  prove key_in(before, front_size) == no_key
  spec place = place_for(before, key, 0)
  prove key_in(@rows, place) == key
}

// Returns the first rank, from `from` on, whose next key is at least `key`.
spec fn place_for(rows: [Row; 4], key: u32, from: Int) -> Int {
  require 0 <= from < front_size
  claim from <= result < front_size
  claim result == front_size - 1 or key_in(rows, result + 1) >= key
  claim result == from or key_in(rows, result) < key
  decreases front_size - from

  is_here = from == front_size - 1 or key_in(rows, from + 1) >= key
  if is_here { from } else { place_for(rows, key, from + 1) }
}

inline fn shifted(row: Row, after: u32, key: u32) -> Row {
  claim every k in 0..row_size {
    result[k] == min(max(row[k], key), if k < row_size - 1 { row[k + 1] } else { after })
  }

  var out = [vacant; row_size]
  for k in 0..row_size {
    out[k] = min(max(row[k], key), if k < row_size - 1 { row[k + 1] } else { after })
  }

  out
}
