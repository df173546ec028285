#!/bin/sh
# A station that sends nonstop, with nobody in its way, takes next to no time for each frame.
set -eu
. "$(dirname "$0")/timing"

# Prints two stations at the ends of a cable, where A sends nonstop to B. The arguments are: cable,
# rate, duration, frame size and any more lines.
pair() {
  printf 'cable %s\nrate %s\nduration %s\n' "$1" "$2" "$3"
  printf 'station A at 0\nstation B at 100%%\nsend %s from A to B nonstop\n' "$4"
  shift 4
  printf '%s\n' "$@"
}

# Takes the arguments of `pair`.
expect_quick() { expect_within "$*" "$(pair "$@" | time_run)" 2000; }

expect_quick 100m 1Gbps 1h 64B 'send 1500B from A to B every 1s'
expect_checksum 647674758
expect_quick 100m 1Gbps 1h 64B 'send 1B from A to B at 2h'

expect_quick 830m 1Gbps 10min 64B
expect_checksum 256988447
expect_quick 10km 100Mbps 1h 64B

back='send 1500B from B to A nonstop'
quick=$(pair 810m 1Gbps 20min 1500B "$back" | time_run)
expect_within 'each way' "$(pair 830m 1Gbps 20min 1500B "$back" | time_run)" $((3 * quick))
