test "quantities are read exactly" {
  expect Kind.time.read("51.2us") == 51_200_000
  expect Kind.time.read("1.5min") == 90 * second and Kind.time.read("2s") == 2 * second
  expect Kind.time.read("1.000000000000000000000000000000000000000000ms") == 1_000_000_000
  expect Kind.distance.read("2.5km") == Kind.distance.read("2500000mm")
  expect Kind.speed.read("200m/us") == Kind.speed.read("200000km/s")
  expect Kind.speed.read("0.77c") == 230_840_192_660_000
  expect Kind.time.read("0.99999999999999h") == 3600 * second - 36
  expect Kind.rate.read("2.94Mbps") == 2_940_000
  expect Kind.size.read("1.5kB") == 12_000 and Kind.size.read("0.125B") == 1
  expect Kind.number.read("16") == 16 and Kind.time.read("0") == 0
}

test "anything else is refused" {
  word =
    each("", "5", "us", "-5us", "+5us", ".5us", "5.us", "1.2.3us", "1e3us", "5m", "5US", "５us")
  expect Kind.time.read(word) fails :malformed
}

test "nothing is rounded off or wrapped" {
  expect Kind.time.read("0.5ps") fails :too_fine
  expect Kind.size.read("0.3B") fails :too_fine
  expect Kind.number.read("1.5") fails :too_fine
  expect Kind.time.read("9223372036854775807ps") == Int.max_value()
  expect Kind.time.read("9223372036854775808ps") fails :too_large
  expect Kind.time.read("9223372036854775807h") fails :too_large
}

test "exact times and sizes read back the same" (amount: Amount) {
  expect Kind.time.read(exact_time(amount)) == amount
  expect Kind.size.read(exact_size(amount)) == amount
}

test "amounts are written briefly" {
  expect exact_time(100_000_000) == "100us" and exact_time(1) == "0.000001us"
  expect Kind.time.rounded(51_234_567.0) == "51.23us"
  expect Kind.time.rounded(F64(5400 * second)) == "1.5h"
  expect Kind.rate.rounded(100_000.0) == "100kbps" and Kind.rate.rounded(0.25) == "0.25bps"
  expect Kind.rate.rounded(0.0) == "0"
}

test as_plain_number {
  "1ps"     => "0.000000000001"
  "51.20us" => "0.0000512"
  "240h"    => "864000"
  "0.001mm" => "0.000001"
  "2.5km"   => "2500"
  "200m/us" => "200000000"
  "0.77c"   => "230840192.66"
  "0.1Gbps" => "100000000"
  "0.1kB"   => "800"
  "0"       => "0"
  "0.0s"    => "0"
  "016"     => none
  "1.0"     => none
  "50%"     => none
  "0.5ps"   => none
  "nonstop" => none
}

test "plain numbers read back the same" (amount: Amount) {
  (kind, symbol) =
    each((Kind.time, "s"), (:distance, "m"), (:speed, "m/s"), (:rate, "bps"), (:size, "bits"))
  expect kind.read(kind.plain_number(amount) + symbol) == amount
}
