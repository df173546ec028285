#!/bin/sh
# Runs the built program on long and large scenarios. Each takes a few seconds at most.
set -eu

# Runs the scenario on standard input, and checks a condition on the row for all stations.
expect_totals() {
  timeout 50 "$PROGRAM" > out
  awk -v title="$1" '
    $1 == "(all)" { offered = $2; delivered = $3; abandoned = $4; lost = $5; waiting = $6; row = $0 }
    END {
      if (row != "" && offered == delivered + abandoned + lost + waiting && ('"$2"')) exit 0
      print title ": " row
      exit 1
    }' out
}

# Prints a scenario in which evenly spaced stations each send to the next.
# The arguments are: stations, meters, duration, frame size and pace.
row_of_stations() {
  awk -v n="$1" -v meters="$2" -v duration="$3" -v size="$4" -v pace="$5" 'BEGIN {
    print "cable " meters "m\nduration " duration
    for (i = 0; i < n; i++) {
      print "station s" i " at " int(meters * i / (n - 1)) "m"
      print "send " size " from s" i " to s" (i + 1) % n " " pace
    }
  }'
}

row_of_stations 20 2500 2h 500B 'poisson 16ms' |
  expect_totals 'two hours at half load' 'offered > 8990000 && offered < 9010000 && lost == 0'

row_of_stations 1024 2500 20s 64B nonstop |
  expect_totals 'a full Ethernet, saturated' 'waiting >= 1024 && abandoned > 0 && lost == 0'

# One station soon captures this cable, and has a thousand frames on their way to its neighbor.
row_of_stations 4 36000000 5min 64B nonstop |
  expect_totals 'thousands of frames in flight' 'delivered > 4000000 && lost > 0 && waiting > 900'

awk 'BEGIN {
  print "cable 1km\nduration 1h\nstation A at 0\nstation B at 1km"
  for (i = 0; i < 200000; i++) print "send 64B from A to B at " i * 7919 % 200000 "ms"
}' | expect_totals 'a line for each frame' 'delivered == 200000'

# A lone sender's frames arrive every 60.8us, so 10,000 do in the last 608ms.
expect_totals 'a warm-up of nearly 240 hours' 'delivered == 10000 && waiting == 1' <<END
cable 1km
duration 240h
warmup 863999.392s
station A at 0
station B at 1km
send 64B from A to B nonstop
END

{ row_of_stations 20 2500 2h 500B 'poisson 16ms'; echo 'warmup 90min'; } |
  expect_totals 'the last quarter of two hours' 'offered > 2245000 && offered < 2255000 && lost == 0'
