#!/bin/sh
# A station that sends nonstop, with nobody in its way, takes next to no time for each frame.
set -eu
. "$(dirname "$0")/helpers"

# Prints two stations at the ends of a cable, where A sends nonstop to B. The arguments are: cable,
# rate, duration, frame size and any more lines.
pair() {
  printf 'cable %s\nrate %s\nduration %s\n' "$1" "$2" "$3"
  printf 'station A at 0\nstation B at 100%%\nsend %s from A to B nonstop\n' "$4"
  shift 4
  printf '%s\n' "$@"
}

# Takes the arguments of `pair`.
expect_quick() { expect_within "$*" "$(pair "$@" | time_run)" 2000; }

expect_quick 100m 1Gbps 1h 64B 'send 1500B from A to B every 1s'
expect_checksum 647674758
expect_quick 100m 1Gbps 1h 64B 'send 1B from A to B at 2h'

expect_quick 830m 1Gbps 10min 64B
expect_checksum 256988447
expect_quick 10km 100Mbps 1h 64B

back='send 1500B from B to A nonstop'
quick=$(pair 810m 1Gbps 20min 1500B "$back" | time_run)
expect_within 'each way' "$(pair 830m 1Gbps 20min 1500B "$back" | time_run)" $((3 * quick))

# That holds on any cable, whatever else the station sends, and however many others there are. The
# last cable takes longer than the run to cross.
bystanders=$(awk 'BEGIN {
  for (i = 0; i < 1100; i++) print "station s" i " at 0\nsend 64B from s" i " to A at " i "ms"
}')

for cable in 0 810m 900m 5km 100km 1600km 1700km 36000km 1000000km 1000000000km; do
  for more in \
    '' \
    'warmup 30min' \
    'send 64B from A to B' \
    'send 1500B from A to B poisson 1s' \
    'send 100B from A to B nonstop' \
    'send 100B from A to B nonstop at 1min count 1000000000
     send 1500B from A to B nonstop at 2min
     send 1B from A to B every 10s' \
    'send 300000000kB from A to B at 2h' \
    'send 64B from B to A at 2h'
  do
    expect_quick $cable 1Gbps 1h 64B "$more"
  done
done

for cable in 100m 900m 100km; do
  expect_within "1,100 more stations on $cable" \
    "$(pair $cable 1Gbps 1h 64B "$bystanders" | time_run)" 2000
done

# With a rival, the time grows little by little with the cable.
for cable in 900m 1km 1.2km; do
  expect_within "each way on $cable" "$(pair $cable 1Gbps 20min 1500B "$back" | time_run)" $((4 * quick))
done
