#!/bin/sh
# Tests the output and exit codes of the built program, $PROGRAM. It runs in an empty folder.
set -eu

# Runs a command, saves what it prints in the files out and err, and checks its exit code.
expect_exit() {
  expected_code=$1
  shift
  code=0
  "$@" > out 2> err || code=$?
  if [ "$code" != "$expected_code" ]; then
    echo "$*: expected exit code $expected_code, but got $code: $(cat err)"
    exit 1
  fi
}

expect_text() {
  grep -qF -- "$2" "$1" || { echo "expected '$2' in $1, but got: $(cat "$1")"; exit 1; }
}

echo 'Planning | mon 10:00-16:00 | optional' > calendar

echo 'Write | 1h30m | due 2027-01-11' > tasks
expect_exit 0 "$PROGRAM" tasks calendar --from 2027-01-11
expect_text out '16:00-16:40  Write       10m warm-up + 30m, done'

echo 'Write | 3h | due 2027-01-11' > tasks
expect_exit 1 "$PROGRAM" tasks calendar --from 2027-01-11
expect_text out Impossible

# This reads the real clock and time zone.
echo 'Write | 1h | due 2000-01-03' > tasks
expect_exit 1 "$PROGRAM" tasks calendar

expect_exit 2 "$PROGRAM" missing calendar
expect_text err 'no such file or folder'

expect_exit 0 "$PROGRAM" --help
for word in usage --slip firm latest 'done 1h30m'; do expect_text out "$word"; done
