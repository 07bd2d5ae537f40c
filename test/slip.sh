#!/bin/sh
# Gives the built program, $PROGRAM, --slip and a year of tasks, and sees that it answers in time.
set -eu
. "$(dirname "$0")/year.sh"

days=730

plan() {
  "$PROGRAM" "$@" calendar --from 2027-01-01 --days "$days"
}

# Sees that deadlines move, and that writing them into the file gives the plan that was printed.
check_slip() {
  code=0
  plan --slip tasks > out || code=$?
  [ "$code" = 5 ] || fail "expected exit code 5 and not $code"

  awk 'NR == FNR { if ($2 == "was") now[$1] = $NF; next } $1 in now { $6 = now[$1] } 1' \
    out tasks > written
  plan written > followed || fail "expected deadlines that give a plan"
  sed -n '/^[A-Z][a-z][a-z] 202/,$p' out | cmp -s - followed || fail "expected the same plan"
}

# Adds an overdue task of this length, and sees that it moves to the first day, by itself.
check_overdue() {
  echo "late | $1 | due 2026-12-01" >> tasks
  check_slip
  [ "$(head -4 out)" = "Moving this deadline gives a plan:
  late  was Tue 2026-12-01  now Fri 2027-01-01

Fri 2027-01-01" ] || fail "expected just the overdue task to move"
}

one_overdue() {
  write_year 60000 850
  check_overdue 1h
}

# Every task is started, and their odd lengths and warm-ups are hard to fit.
one_overdue_in_a_full_year() {
  days=365
  awk 'BEGIN {
    for (i = 1; i <= 1000; i++) {
      printf "task-%d | %dm | due 2027-%02d-28", i, 85 + i * 37 % 66, int((12 * i + 999) / 1000)
      printf " | done 1h | warm-up %dm\n", 1 + i * 7 % 25
    }
  }' > tasks
  check_overdue 30m
}

# So many moves can't each be tried in that time.
too_full() {
  write_year 84500 1000
  check_slip
  grep -qx 'Some of these may move more than needed.' out || fail "expected a warning"
}

run_cases one_overdue one_overdue_in_a_full_year too_full
