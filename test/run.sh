#!/bin/sh
# Tests the exit codes of the built program, $PROGRAM. It runs in an empty folder.
set -eu

# Runs a command, saves what it prints in the files out and err, and checks its exit code.
expect_exit() {
  expected_code=$1
  shift
  code=0
  "$@" > out 2> err || code=$?
  if [ "$code" != "$expected_code" ]; then
    echo "$*: expected exit code $expected_code, but got $code: $(cat err)"
    exit 1
  fi
}

expect_text() {
  grep -qF -- "$2" "$1" || { echo "expected '$2' in $1, but got: $(cat "$1")"; exit 1; }
}

# A lone sender fits a 51.2us frame into every 60.8us.
cat > lone <<END
cable 500m
duration 1s
station A at 0
station B at 500m
send 64B from A to B nonstop
END
expect_exit 0 "$PROGRAM" lone
expect_text out 'Throughput: 8.421Mbps, or 84.2% of the bit rate.'

echo 'cable long' > wrong
expect_exit 1 "$PROGRAM" wrong
expect_text err 'line 1: expected a distance'

expect_exit 2 "$PROGRAM" missing
expect_text err 'no such file or folder'

expect_exit 0 "$PROGRAM" --help
expect_text out usage
