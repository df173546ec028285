#!/bin/sh
# Runs the three hours that the program is tuned on. Tuning must never change their reports: the
# totals and checksums here are from the simulator that takes one event at a time.
#
#     stet build && slow/hours.sh tmp/main
set -eu
program=$1

# Prints an hour in which evenly spaced stations each send to the one halfway round the list.
# The arguments are: stations, meters, and then a frame size and a pace for each flow.
hour_of() {
  awk 'BEGIN {
    n = ARGV[1]; meters = ARGV[2]
    print "cable " meters "m\nduration 1h"
    for (i = 0; i < n; i++) {
      printf "station s%d at %dmm\n", i, 1000 * meters * i / (n - 1) + 0.5
      for (a = 3; a < ARGC; a += 2) {
        print "send " ARGV[a] " from s" i " to s" (i + n / 2) % n " " ARGV[a + 1]
      }
    }
  }' "$@"
}

# Runs the scenario on standard input. The arguments are its totals and its report's checksum.
expect_report() {
  report=$("$program")
  totals=$(echo "$report" | awk '$1 == "(all)" { print $2, $3, $4, $5, $6, $7 }')
  found="$totals $(echo "$report" | cksum | cut -d ' ' -f 1)"
  [ "$found" = "$1 $2" ] || { echo "expected $1 $2, but got $found"; exit 1; }
}

hour_of 50 2500 64B 'poisson 20ms' 1500B 'poisson 100ms' |
  expect_report '10802611 10731187 71313 0 111 24034771' 2498014154

hour_of 50 10000 64B 'poisson 20ms' 1500B 'poisson 100ms' |
  expect_report '10802611 9929754 245014 627547 296 26486302' 292504761

hour_of 20 2500 64B nonstop |
  expect_report '55120328 54811873 308435 0 20 13021367' 2212722224
