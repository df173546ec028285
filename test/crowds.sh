#!/bin/sh
# A crowd with a short backoff takes only several times as long as a like one, whichever simulator
# each is given to.
set -eu
. "$(dirname "$0")/timing"

quick=$(crowd 200 810m 1Gbps 20ms 2 | time_run)
expect_within '200 on 830m' "$(crowd 200 830m 1Gbps 20ms 2 | time_run)" $((8 * quick))
expect_checksum 1815531340
expect_within '200 with a trace' "$(crowd 200 810m 1Gbps 20ms 2 | time_run --trace)" $((12 * quick))

quick=$(crowd 1024 2.5km 10Mbps 300ms 2 | time_run)
expect_within '1,025' "$(crowd 1025 2.5km 10Mbps 300ms 2 | time_run)" $((8 * quick))
