// Quantities as people write them, such as 2.5km and 51.2us. Each is read exactly, as a whole
// number of its kind's smallest step.
import ../network/signals { second }

const meter = 1_000_000

pub table Kind | example: Str                                      | step: Str {
  time         | "a time, such as 51.2us (ps, ns, us, ms, s, min or h)" | "picoseconds"
  distance     | "a distance, such as 500m (mm, cm, m or km)"      | "micrometers"
  speed        | "a speed, such as 200m/us (m/s, km/s, m/us or c)" | "micrometers per second"
  rate         | "a bit rate, such as 10Mbps (bps, kbps, Mbps or Gbps)" | "bits per second"
  size         | "a size, such as 64B (bits, B or kB)"             | "bits"
  number       | "a whole number"                                  | "ones"
}

// Within a kind, the units go from small to large.
table Unit | kind: Kind | symbol: Str | scale: Int {
  ps       | :time      | "ps"        | 1
  ns       | :time      | "ns"        | 1000
  us       | :time      | "us"        | 1_000_000
  ms       | :time      | "ms"        | 1_000_000_000
  s        | :time      | "s"         | second
  minute   | :time      | "min"       | 60 * second
  hour     | :time      | "h"         | 3600 * second
  mm       | :distance  | "mm"        | meter / 1000
  cm       | :distance  | "cm"        | meter / 100
  m        | :distance  | "m"         | meter
  km       | :distance  | "km"        | 1000 * meter
  m_per_s  | :speed     | "m/s"       | meter
  km_per_s | :speed     | "km/s"      | 1000 * meter
  m_per_us | :speed     | "m/us"      | 1_000_000 * meter
  light    | :speed     | "c"         | 299_792_458 * meter
  bps      | :rate      | "bps"       | 1
  kbps     | :rate      | "kbps"      | 1000
  mbps     | :rate      | "Mbps"      | 1_000_000
  gbps     | :rate      | "Gbps"      | 1_000_000_000
  bits     | :size      | "bits"      | 1
  byte     | :size      | "B"         | 8
  kb       | :size      | "kB"        | 8000
  one      | :number    | ""          | 1
}

pub type Amount = Int where it >= 0
pub type Problem = malformed | too_large | too_fine

// Reads a decimal number that's followed directly by one of the kind's units. 0 needs no unit.
pub fn Kind.read(self, word: Str) -> Amount {
  if word == "0" { return 0 }

  for unit in Unit.all {
    if unit.kind == self and word.strip_suffix(unit.symbol) is some(number) and is_decimal(number) {
      return scaled(number, unit.scale)
    }
  }

  fail Problem.malformed
}

fn is_decimal(text: Str) -> Bool {
  (whole, fraction) = text.cut('.')
  is_digits(whole) and is_digits(fraction else "0")
}

fn is_digits(text: Str) -> Bool {
  not text.is_empty() and text.bytes.all(byte => byte.is_digit())
}

fn scaled(decimal: Str, scale: Int) -> Amount {
  (whole, fraction) = decimal.cut('.')

  // From the last digit to the first. If any step leaves a remainder, so does the whole fraction.
  // `part` stays below `scale`, so an Int holds these, and divides much faster than an i128.
  var part = 0
  for digit in reverse (fraction else "").bytes {
    tenfold = part + Int(digit - '0') * scale
    if tenfold % 10 != 0 { fail Problem.too_fine }
    part = tenfold / 10
  }

  count = whole.to_int() else fail Problem.too_large
  Amount.of(i128(count) * scale + part) else fail Problem.too_large
}

// Percentages are counted in millionths of a percent.
pub const hundred_percent = 100_000_000

// Reads the number before a percent sign, which has up to six decimals.
pub fn read_percent(number: Str) -> Amount {
  if not is_decimal(number) { fail Problem.malformed }
  if (number.cut('.').1 else "").size > 6 { fail Problem.too_fine }
  scaled(number, hundred_percent / 100)
}

// Writes a time in microseconds with nothing rounded off, so that it reads back the same.
pub fn exact_time(time: Amount) -> Text { with_point(time, places: 6) + "us" }

// Writes an amount with its point moved left by some places.
fn with_point(amount: Amount, places: Int) -> Text {
  one = 10.pow(places)
  "{amount / one}.{(amount % one).zero_pad(places)}".without_trailing_zeros()
}

// Writes an amount exactly, as a number of seconds, meters, m/s, bps or bits.
pub fn Kind.plain_number(self, amount: Amount) -> Text {
  match self {
    :time => with_point(amount, places: 12)
    :distance | :speed => with_point(amount, places: 6)
    :rate | :size | :number => "{amount}"
  }
}

// Returns that number for a word that reads as a time, distance, speed, rate or size.
pub fn as_plain_number(word: Str) -> Text? {
  for kind in Kind.all {
    if kind is :number { continue }
    amount = kind.read(word) catch _ { continue }
    return kind.plain_number(amount)
  }

  none
}

// Writes an amount to about four digits, in the largest of its kind's units that it fills.
pub fn Kind.rounded(self, amount: F64) -> Text {
  if amount == 0.0 { return "0" }

  units = Unit.all.filter(unit => unit.kind == self)
  unit = units.last_where(each => F64(each.scale) <= amount) else units[0]
  count = amount / F64(unit.scale)
  places = if count < 10.0 { 3 } else if count < 100.0 { 2 } else { 1 }
  count.to_fixed(places).without_trailing_zeros() + unit.symbol
}

// Writes a size in bytes if that's a whole number, and otherwise in bits.
pub fn exact_size(bits: Amount) -> Text {
  if bits % 8 == 0 { "{bits / 8}B" } else { "{bits}bits" }
}
