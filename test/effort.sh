#!/bin/sh
# Gives the built program, $PROGRAM, weeks that it can't plan, and sees that it gives up in time.
set -eu

# Each run takes about 3 seconds of CPU time. The rest is for a slower machine.
ulimit -t 15

expect_exit() {
  code=0
  "$PROGRAM" tasks calendar --from 2027-01-01 > out || code=$?
  [ "$code" = "$1" ] || { echo "$2: expected exit code $1, but got $code"; exit 1; }
}

cat > calendar <<'END'
hours mon-fri 09:00-12:00 13:00-17:00
Standup  | mon-fri 09:45-10:00
Planning | mon 14:00-15:00
Talk     | tue,thu 15:00-16:30 | optional
Coffee   | mon,wed 16:30-17:00 | optional
END

awk 'BEGIN {
  for (month = 1; month <= 12; month++) {
    printf "project %d | %dm | due 2027-%02d-28\n", month, 7000 + 7 * month, month
  }
}' > tasks
expect_exit 1 "a project for each month"
grep -q '^Skipping these optional meetings would' out
