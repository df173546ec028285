# Helpers for the scripts that compare how long runs take. They go by the processor's time, so
# that a busy machine doesn't fail them.

# Runs the scenario on standard input with these options. Saves the report in `out`, and prints the
# milliseconds that it took.
time_run() {
  (timeout 40 "$PROGRAM" "$@" > out || echo 'the run failed, or was stopped at 40 s' >&2; times) |
    awk -F '[ms ]' 'NR == 2 { print int(1000 * (60 * ($1 + $4) + $2 + $5)) }'
}

# Prints a figure from the row for all stations in `out`. Offered is 2, and Collisions is 7.
total() { awk -v column="$1" '$1 == "(all)" { print $column }' out; }

# The arguments are: a title, the milliseconds that the run in `out` took, and the most that it may.
expect_within() {
  [ -n "$(total 2)" ] || { echo "$1: there's no report"; exit 1; }
  [ "$2" -le "$3" ] || { echo "$1: took $2 ms, where $3 ms should do"; exit 1; }
}

expect_checksum() {
  found=$(cksum < out | cut -d ' ' -f 1)
  [ "$found" = "$1" ] || { echo "expected a report with the checksum $1, but got $found"; exit 1; }
}

# Prints evenly spaced stations that each send 64B nonstop to the one halfway round the list.
# The arguments are: stations, cable, rate, duration and doublings.
crowd() {
  awk -v n="$1" -v settings="cable $2\nrate $3\nduration $4\ndoublings $5" 'BEGIN {
    print settings
    for (i = 0; i < n; i++) {
      printf "station s%d at %.6f%%\n", i, 100 * i / n
      printf "send 64B from s%d to s%d nonstop\n", i, (i + n / 2) % n
    }
  }'
}
