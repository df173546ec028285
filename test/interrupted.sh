#!/bin/sh
# Stops a sweep in the middle of a run, and checks that --csv had passed on all that came before.
set -eu

# Prints a sweep over these durations. A run of 240h takes far longer than this script waits.
sweep_of() {
  cat <<END
vary time $*
cable 100m
rate 1Gbps
duration \$time
station A at 0
station B at 100%
send 64B from A to B poisson 2us
send 64B from B to A poisson 2us
END
}

# Sends a sweep's lines to $1, and stops it once the file `got` is the same as `expected`.
expect_lines() {
  timeout 30 "$PROGRAM" scenario --csv > "$1" &
  sweep=$!
  tries=0
  until cmp -s got expected || [ $((tries += 1)) -gt 100 ]; do sleep 0.1; done
  kill "$sweep"
  wait
  cmp -s got expected || { echo "expected $(cat expected), but $1 had: $(cat got)"; exit 1; }
}

sweep_of 1ms 2ms | "$PROGRAM" --csv > finished
mkfifo pipe
for runs in '' '1ms 2ms'; do
  sweep_of $runs 240h > scenario
  head -n $((1 + $(echo $runs | wc -w))) finished > expected

  rm -f got
  expect_lines got

  rm got
  cat pipe > got &
  expect_lines pipe
done
