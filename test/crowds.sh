#!/bin/sh
# A crowd with a short backoff takes only several times as long as a like one, whichever simulator
# each is given to.
set -eu
. "$(dirname "$0")/timing"

quick=$(crowd 200 810m 1Gbps 20ms 2 | time_run)
expect_within '200 on 830m' "$(crowd 200 830m 1Gbps 20ms 2 | time_run)" $((8 * quick))
expect_checksum 1815531340
expect_within '200 with a trace' "$(crowd 200 810m 1Gbps 20ms 2 | time_run --trace)" $((12 * quick))

quick=$(crowd 1024 2.5km 10Mbps 300ms 2 | time_run)
expect_within '1,025' "$(crowd 1025 2.5km 10Mbps 300ms 2 | time_run)" $((8 * quick))

# On any cable, and in a crowd of any of these sizes, an attempt costs about what it does in the
# first crowd above. The arguments are those of `crowd`.
first=$(crowd 200 810m 1Gbps 20ms 2 | time_run)
attempts=$(total 7)
expect_usual_cost() {
  took=$(crowd "$@" | time_run)
  expect_within "$*" "$took" $((8 * first * ($(total 2) + $(total 7)) / attempts + 50))
}

for cable in 900m 2km 5km 20km 100km 1000km; do
  for stations in 16 17 200 1000; do expect_usual_cost $stations $cable 1Gbps 500us 2; done
  expect_usual_cost 1000 $cable 1Gbps 1ms 6
done

for stations in 1026 2049 4097; do
  expect_usual_cost $stations 2.5km 10Mbps 10ms 2
  expect_usual_cost $stations 2.5km 1Gbps 1ms 2
done
