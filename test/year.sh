# What effort.sh and slip.sh share. It has no #! line, so it isn't run as a test.

# Each run takes up to 11 seconds of CPU time, or twice that without --thorough. The rest is for a
# slower machine.
ulimit -t 50

write_calendar() {
  cat > calendar <<'END'
hours mon-fri 09:00-12:00 13:00-17:00
Standup  | mon-fri 09:45-10:00
Planning | mon 14:00-15:00
Talk     | tue,thu 15:00-16:30 | optional
Coffee   | mon,wed 16:30-17:00 | optional
END
}

# Cuts some minutes of work into a number of tasks of odd lengths, which are due all through 2027.
write_year() {
  awk -v minutes="$1" -v count="$2" 'BEGIN {
    for (i = 1; i <= count; i++) {
      month = int((12 * i + count - 1) / count)
      printf "task-%d | %dm | due 2027-%02d-28\n", i, minutes / count + i % 7, month
    }
  }' > tasks
}

fail() {
  echo "${PWD##*/}: $1, but got:"
  head -5 out
  echo ...
  tail -3 out
  exit 1
}

# Each case is a function and its arguments. They run side by side, each in a folder of its own that
# has the calendar. This fails if any of them does.
run_cases() {
  runs=
  for case in "$@"; do
    (
      mkdir "$case"
      cd "$case"
      write_calendar
      $case
    ) &
    runs="$runs $!"
  done

  status=0
  for run in $runs; do wait "$run" || status=1; done
  return "$status"
}
