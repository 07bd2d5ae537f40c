#!/bin/sh
# Gives the built program, $PROGRAM, a year that's too full, and sees that it answers in time.
set -eu
. "$(dirname "$0")/year.sh"

# The same work, a little more than fits, is cut into this many tasks.
check_advice() {
  write_year 84500 "$1"
  code=0
  "$PROGRAM" tasks calendar --from 2027-01-01 > out || code=$?
  [ "$code" = 1 ] || fail "expected exit code 1 and not $code"
  grep -q '^Skipping these optional meetings would' out || fail "expected meetings to skip"

  # So many meetings can't each be tried in that time.
  [ "$(tail -2 out)" = "$(printf '\nSome of these may not be needed.')" ] ||
    fail "expected a warning after the meetings"
}

run_cases 'check_advice 4' 'check_advice 12' 'check_advice 50' 'check_advice 200' \
  'check_advice 1000'
