#!/bin/sh
# A crowd with a short backoff takes only several times as long as a like one, whichever simulator
# each is given to.
set -eu
. "$(dirname "$0")/helpers"

# Prints stations that each send 64B nonstop to the one halfway round the list.
# The arguments are: stations, meters, rate, duration and doublings.
crowd() {
  printf 'rate %s\nduration %s\ndoublings %s\n' "$3" "$4" "$5"
  stations "$1" "$2" "$1"
  sends "$1" $(($1 / 2)) 64B nonstop
}

quick=$(crowd 200 810 1Gbps 20ms 2 | time_run)
expect_within '200 on 830m' "$(crowd 200 830 1Gbps 20ms 2 | time_run)" $((8 * quick))
expect_checksum 1815531340
expect_within '200 with a trace' "$(crowd 200 810 1Gbps 20ms 2 | time_run --trace)" $((12 * quick))

quick=$(crowd 1024 2500 10Mbps 300ms 2 | time_run)
expect_within '1,025' "$(crowd 1025 2500 10Mbps 300ms 2 | time_run)" $((8 * quick))

# On any cable, and in a crowd of any of these sizes, an attempt costs about what it does in the
# first crowd above. The arguments are those of `crowd`.
first=$(crowd 200 810 1Gbps 20ms 2 | time_run)
read_totals 'the first crowd'
attempts=$collisions
expect_usual_cost() {
  took=$(crowd "$@" | time_run)
  read_totals "$*"
  expect_within "$*" "$took" $((8 * first * (offered + collisions) / attempts + 50))
}

for meters in 900 2000 5000 20000 100000 1000000; do
  for count in 16 17 200 1000; do expect_usual_cost $count $meters 1Gbps 500us 2; done
  expect_usual_cost 1000 $meters 1Gbps 1ms 6
done

for count in 1026 2049 4097; do
  expect_usual_cost $count 2500 10Mbps 10ms 2
  expect_usual_cost $count 2500 1Gbps 1ms 2
done
