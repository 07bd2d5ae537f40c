#!/bin/sh
# Plans a whole year of tasks with the built program, $PROGRAM, and then a year with too many.
set -eu

cat > calendar <<'END'
Standup | mon-fri 09:30-09:45
Lunch   | mon-fri 12:00-13:00
Demo    | tue,thu 15:00-16:00 | optional
END

# Writes this many tasks, of 30m to 2h30m, with deadlines spread over 2027.
write_tasks() {
  awk -v count="$1" 'BEGIN {
    for (i = 0; i < count; i++) {
      printf "task %d | %dm | due 2027-%02d-28", i, 30 + i % 5 * 30, 1 + i * 12 / count
      if (i % 10 == 4) printf " | focus"
      if (i % 7 == 3) printf " | review 2h"
      if (i % 6 == 5) printf " | after task %d", i - 2
      print ""
    }
  }' > tasks
}

write_tasks 850
"$PROGRAM" tasks calendar --from 2027-01-01 > out
test "$(grep -cE ', (done|send for review)$' out)" = 850

# The same year with every task partly done, so that its rest and warm-up take as long as it did.
awk '{ sub(/m$/, "", $4); $4 = $4 + 50 "m"; print $0 " | done 1h" }' tasks > started
"$PROGRAM" started calendar --from 2027-01-01 > out
test "$(grep -cE '10m warm-up .*, (done|send for review)$' out)" = 850

write_tasks 1100
code=0
"$PROGRAM" tasks calendar --from 2027-01-01 > out || code=$?
test "$code" = 1
grep -q '^Impossible' out
