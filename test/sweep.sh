#!/bin/sh
# Runs the built program on the most points and the most runs. Each takes a second or so.
set -eu

# Prints a short scenario that has this many cable lengths, and this many frame sizes for each.
grid() {
  awk -v lengths="$1" -v sizes="$2" 'BEGIN {
    printf "vary length"; for (i = 1; i <= lengths; i++) printf " %dm", 30000 * i / lengths
    printf "\nvary size"; for (i = 1; i <= sizes; i++) printf " %dB", 60 + 3 * i
    print "\ncable $length\nduration 3ms\nstarvation 1ms"
    print "station A at 0\nstation B at 37.5%\nstation C at 100%"
    print "send $size from A to C poisson 400us\nsend $size from B to A poisson 400us"
    print "send $size from C to B nonstop"
  }'
}

# Checks a grid's table against the lines of its --csv. The arguments are: lengths, sizes and runs.
expect_table_sums_csv() {
  grid "$1" "$2" > scenario
  timeout 50 "$PROGRAM" scenario --runs "$3" > table
  timeout 50 "$PROGRAM" scenario --runs "$3" --csv > lines
  awk -v points=$(($1 * $2)) -v runs="$3" '
    function fail(why) { print why ": " $0; failed = 1; exit 1 }
    function note(harm, names,   list, i) {
      for (i = split(names, list, " "); i > 0; i--) unnamed[harm, point, list[i]] = 1
    }
    FILENAME == "lines" && FNR > 1 {
      split($0, field, ",")
      point = field[1] "m " field[2] / 8 "B"
      for (i = 0; i < 7; i++) total[point, i] += field[4 + i]
      note("Starved", field[15])
      note("Nothing delivered", field[16])
      line_count++
    }
    FILENAME == "table" && /^[0-9]/ {
      for (i = 0; i < 7; i++) if ($(3 + i) != total[$1 " " $2, i]) fail("not the sum of its runs")
      if ($3 != $4 + $5 + $6 + $7) fail("a frame is miscounted")
      if ($15 == 0 && $6 > 0) fail("a loss with no blind spot")
      row_count++
      lost += $6
    }
    FILENAME == "table" && /^(Starved|Nothing)/ {
      count = split($0, part, / with length=| size=|: |, |\.$/)
      for (i = 4; i < count; i++) {
        key = part[1] SUBSEP part[2] " " part[3] SUBSEP part[i]
        if (!(key in unnamed)) fail("named for no run")
        delete unnamed[key]
        name_count++
      }
    }
    END {
      if (failed) exit 1
      for (key in unnamed) fail("the table hides " key)
      if (row_count != points || line_count != points * runs) fail("rows or lines are missing")
      if (lost == 0 || name_count == 0) fail("the scenario is too tame")
    }' lines table
}

expect_table_sums_csv 100 100 3
expect_table_sums_csv 3 1 10000

# A mistake in the last point is found at once, though the first would run for a long time.
grid 100 100 | sed 's/3ms/240h/; s/ 30000m/ 0.5nm/' > scenario
code=0
timeout 50 "$PROGRAM" scenario --csv > out 2> err || code=$?
[ "$code" = 1 ] && [ ! -s out ] && grep -q '(with length=0.5nm size=63B)$' err
