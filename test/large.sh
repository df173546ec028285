#!/bin/sh
# Runs the built program on long and large scenarios. Each takes a few seconds at most.
set -eu
. "$(dirname "$0")/helpers"

# Runs the scenario on standard input. The arguments are a title and a condition on its totals.
expect_totals() {
  timeout 50 "$PROGRAM" > out
  read_totals "$1"
  is_met=$((offered == delivered + abandoned + lost + waiting && ($2)))
  [ "$is_met" = 1 ] || { echo "$1: $row"; exit 1; }
}

# Prints stations that each send to the next.
# The arguments are: stations, meters, duration, frame size and pace.
neighbors() {
  echo "duration $3"
  stations "$1" "$2"
  sends "$1" 1 "$4" "$5"
}

neighbors 20 2500 2h 500B 'poisson 16ms' |
  expect_totals 'two hours at half load' 'offered > 8990000 && offered < 9010000 && lost == 0'

neighbors 1024 2500 20s 64B nonstop |
  expect_totals 'a full Ethernet, saturated' 'waiting >= 1024 && abandoned > 0 && lost == 0'

# One station soon captures this cable, and has a thousand frames on their way to its neighbor.
neighbors 4 36000000 5min 64B nonstop |
  expect_totals 'thousands of frames in flight' 'delivered > 4000000 && lost > 0 && waiting > 900'

awk 'BEGIN {
  print "cable 1km\nduration 1h\nstation A at 0\nstation B at 1km"
  for (i = 0; i < 200000; i++) print "send 64B from A to B at " i * 7919 % 200000 "ms"
}' | expect_totals 'a line for each frame' 'delivered == 200000'

# A lone sender's frames arrive every 60.8us, so 10,000 do in the last 608ms.
expect_totals 'a warm-up of nearly 240 hours' 'delivered == 10000 && waiting == 1' <<END
cable 1km
duration 240h
warmup 863999.392s
station A at 0
station B at 1km
send 64B from A to B nonstop
END

{ neighbors 20 2500 2h 500B 'poisson 16ms'; echo 'warmup 90min'; } |
  expect_totals 'the last quarter of two hours' 'offered > 2245000 && offered < 2255000 && lost == 0'
