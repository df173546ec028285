#!/bin/sh
# Runs the three hours that the program is tuned on. Tuning must never change their reports: the
# totals and checksums here are from the simulator that takes one event at a time.
#
#     stet build && slow/hours.sh tmp/main
set -eu
. "$(dirname "$0")/../test/helpers"
program=$(realpath "$1")
folder=$(mktemp -d)
trap 'rm -r "$folder"' EXIT
cd "$folder"

# Prints an hour in which each station sends to the one halfway round the list.
# The arguments are: stations, meters, and then a frame size and a pace for each flow.
hour_of() {
  count=$1
  echo 'duration 1h'
  stations "$count" "$2"
  shift 2
  sends "$count" $((count / 2)) "$@"
}

# Runs the scenario on standard input. The arguments are its totals and its report's checksum.
expect_report() {
  "$program" > out
  read_totals "$1"
  totals="$offered $delivered $abandoned $lost $waiting $collisions"
  [ "$totals" = "$1" ] || { echo "expected $1, but got $totals"; exit 1; }
  expect_checksum "$2"
}

hour_of 50 2500 64B 'poisson 20ms' 1500B 'poisson 100ms' |
  expect_report '10802611 10731187 71313 0 111 24034771' 2498014154

hour_of 50 10000 64B 'poisson 20ms' 1500B 'poisson 100ms' |
  expect_report '10802611 9929754 245014 627547 296 26486302' 292504761

hour_of 20 2500 64B nonstop |
  expect_report '55120328 54811873 308435 0 20 13021367' 2212722224
