#!/bin/sh
# Gives the built program, $PROGRAM, a year that's too full, and sees that it answers in time.
set -eu

# Each run takes 5 to 11 seconds of CPU time, or twice that without --thorough. The rest is for a
# slower machine.
ulimit -t 50

cat > calendar <<'END'
hours mon-fri 09:00-12:00 13:00-17:00
Standup  | mon-fri 09:45-10:00
Planning | mon 14:00-15:00
Talk     | tue,thu 15:00-16:30 | optional
Coffee   | mon,wed 16:30-17:00 | optional
END

# The same work, a little more than fits, is cut into few tasks or many, of odd lengths.
check_year() {
  count=$1
  mkdir "$count"
  cd "$count"
  awk -v count="$count" 'BEGIN {
    for (i = 1; i <= count; i++) {
      month = int((12 * i + count - 1) / count)
      printf "task %d | %dm | due 2027-%02d-28\n", i, 84500 / count + i % 7, month
    }
  }' > tasks

  code=0
  "$PROGRAM" tasks ../calendar --from 2027-01-01 > out || code=$?
  if [ "$code" != 1 ] || ! grep -q '^Skipping these optional meetings would' out; then
    echo "$count tasks: expected exit code 1 and meetings to skip, but got $code: $(tail -3 out)"
    exit 1
  fi

  # So many meetings can't each be tried in that time.
  if [ "$(tail -2 out)" != "$(printf '\nSome of these may not be needed.')" ]; then
    echo "$count tasks: expected a warning after the meetings, but got: $(tail -3 out)"
    exit 1
  fi
}

runs=
for count in 4 12 50 200 1000; do
  check_year "$count" &
  runs="$runs $!"
done

status=0
for run in $runs; do wait "$run" || status=1; done
exit "$status"
