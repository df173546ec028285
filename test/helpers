# Helpers for the scripts here and in slow/. Each run's report is kept in the file `out`.

# Prints a cable, with stations s0, s1 and so on at even steps from its start. The arguments are:
# stations, meters, and how many steps the cable has. Without that, the last station is at its end.
stations() {
  awk -v count="$1" -v meters="$2" -v steps="${3:-$(($1 - 1))}" 'BEGIN {
    print "cable " meters "m"
    for (i = 0; i < count; i++) printf "station s%d at %.0fmm\n", i, 1000 * meters * i / steps
  }'
}

# Prints the `send` lines for those. The arguments are: stations, how far round the list each one's
# receiver is, and then a frame size and a pace for each of a station's lines.
sends() {
  awk 'BEGIN {
    count = ARGV[1]; hop = ARGV[2]
    for (i = 0; i < count; i++) {
      for (a = 3; a < ARGC; a += 2) {
        print "send " ARGV[a] " from s" i " to s" (i + hop) % count " " ARGV[a + 1]
      }
    }
  }' "$@"
}

# Sets a variable for each count in the report's row for all stations. The argument is a title.
read_totals() {
  row=$(grep '^(all) ' out) || { echo "$1: there's no report"; exit 1; }
  read -r _ offered delivered abandoned lost waiting collisions _ <<END
$row
END
}

expect_checksum() {
  found=$(cksum < out | cut -d ' ' -f 1)
  [ "$found" = "$1" ] || { echo "expected a report with the checksum $1, but got $found"; exit 1; }
}

# Runs the scenario on standard input with these options, and prints the milliseconds that it took.
# That's the processor's time, so that a busy machine doesn't fail a test.
time_run() {
  (timeout 40 "$PROGRAM" "$@" > out || echo 'the run failed, or was stopped at 40 s' >&2; times) |
    awk -F '[ms ]' 'NR == 2 { print int(1000 * (60 * ($1 + $4) + $2 + $5)) }'
}

# The arguments are: a title, the milliseconds that the last run took, and the most that it may.
expect_within() {
  read_totals "$1"
  [ "$2" -le "$3" ] || { echo "$1: took $2 ms, where $3 ms should do"; exit 1; }
}
