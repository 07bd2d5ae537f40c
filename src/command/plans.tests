// What the command prints for a week that has a plan.
import time
import server/scenarios { run_command, write_file }
import /src/main { focus, with_tool }

test "it prints each day's blocks, and when each task is done" with scenarios {
  with_tool(() => {
    result = focus([
      "Fix bug | 1h30m | due 2027-01-13 | review 2h",
      "Ship | 15m | due 2027-01-13 12:00 | after Fix bug",
      "Design | 2h | due 2027-01-15 | focus",
    ])
    expect result.exit_code == 0
    expect result.stdout == """
      Mon 2027-01-11
        09:00-10:00  Fix bug     1h, 30m to go
        10:00-11:00  (Planning)
        11:00-13:00  Design      2h of focus, done

      Tue 2027-01-12
        09:00-09:40  Fix bug     10m warm-up + 30m, send for review
        11:40-11:55  Ship        15m, done

      Task     Work   Warm-up  Review  Done                  Due
      Design   2h     -        -       Mon 2027-01-11 13:00  Fri 2027-01-15
      Fix bug  1h30m  10m      2h      Tue 2027-01-12 11:40  Wed 2027-01-13
      Ship     15m    -        -       Tue 2027-01-12 11:55  Wed 2027-01-13 12:00

      """
  })
}

test "a long task gets the week's only long gap, though many chores are due before it"
    with scenarios {
  with_tool(() => {
    write_file("calendar", "hours mon-fri 09:00-12:00\nStandup | tue-fri 10:00-10:15")
    chores = List.filled_by(6, i => "Chore {i} | 30m | due 2027-01-14")
    result = focus(chores + ["Migrate | 3h | min 3h | due 2027-01-15"])
    expect result.exit_code == 0
    expect result.stdout.starts_with("Mon 2027-01-11\n  09:00-12:00  Migrate")
  })
}

test "a chore that focus work waits for doesn't cost it the long gap" with scenarios {
  with_tool(() => {
    write_file("calendar", "hours mon 09:00-12:30\nhours tue-wed 09:00-10:45 11:00-12:45")
    result = focus([
      "Get access | 30m | due 2027-01-13",
      "Design | 3h | due 2027-01-13 | focus | after Get access",
      "Expenses | 1h30m | due 2027-01-12 12:00",
      "Triage | 1h30m | due 2027-01-12",
    ])
    expect result.exit_code == 0
    expect result.stdout == """
      Mon 2027-01-11
        09:00-09:30  Get access  30m, done
        09:30-12:30  Design      3h of focus, done

      Tue 2027-01-12
        09:00-10:30  Expenses    1h30m, done
        11:00-12:30  Triage      1h30m, done

      Task        Work   Warm-up  Review  Done                  Due
      Get access  30m    -        -       Mon 2027-01-11 09:30  Wed 2027-01-13
      Design      3h     -        -       Mon 2027-01-11 12:30  Wed 2027-01-13
      Expenses    1h30m  -        -       Tue 2027-01-12 10:30  Tue 2027-01-12 12:00
      Triage      1h30m  -        -       Tue 2027-01-12 12:30  Tue 2027-01-12

      """
  })
}

test "what focus work waits for goes ahead of a chore, with six focus tasks in line"
    with scenarios {
  with_tool(() => {
    write_file("calendar", "")
    result = focus([
      "F1 | 2h | due 2027-01-15 | focus | from 2027-01-11 10:00",
      "F2 | 2h | due 2027-01-15 | focus | from 2027-01-11 10:00",
      "F3 | 2h | due 2027-01-15 | focus | from 2027-01-11 10:00",
      "F4 | 2h | due 2027-01-15 | focus | from 2027-01-11 10:00",
      "F5 | 2h | due 2027-01-15 | focus | from 2027-01-11 10:00",
      "F6 | 2h | due 2027-01-15 | focus | from 2027-01-11 10:00",
      "Access | 1h | due 2027-01-22",
      "Design | 2h | due 2027-01-22 | focus | after Access",
      "Chore | 1h | due 2027-01-14",
    ])
    expect result.exit_code == 0
    expect result.stdout == """
      Mon 2027-01-11
        09:00-10:00  Access  1h, done
        10:00-12:00  F1      2h of focus, done
        12:00-14:00  F2      2h of focus, done
        14:00-16:00  F3      2h of focus, done
        16:00-17:00  Chore   1h, done

      Tue 2027-01-12
        09:00-11:00  F4      2h of focus, done
        11:00-13:00  F5      2h of focus, done
        13:00-15:00  F6      2h of focus, done
        15:00-17:00  Design  2h of focus, done

      Task    Work  Warm-up  Review  Done                  Due
      Access  1h    -        -       Mon 2027-01-11 10:00  Fri 2027-01-22
      F1      2h    -        -       Mon 2027-01-11 12:00  Fri 2027-01-15
      F2      2h    -        -       Mon 2027-01-11 14:00  Fri 2027-01-15
      F3      2h    -        -       Mon 2027-01-11 16:00  Fri 2027-01-15
      Chore   1h    -        -       Mon 2027-01-11 17:00  Thu 2027-01-14
      F4      2h    -        -       Tue 2027-01-12 11:00  Fri 2027-01-15
      F5      2h    -        -       Tue 2027-01-12 13:00  Fri 2027-01-15
      F6      2h    -        -       Tue 2027-01-12 15:00  Fri 2027-01-15
      Design  2h    -        -       Tue 2027-01-12 17:00  Fri 2027-01-22

      """
  })
}

test "focus work takes the wait before two tasks that start later" with scenarios {
  with_tool(() => {
    write_file(
      "calendar",
      """
        Sync | tue-fri 10:30-11:00
        Lunch | tue-fri 12:45-13:15
        Call | tue-fri 15:00-15:15
        """,
    )
    result = focus([
      "A | 90m | due 2027-01-12 | focus | from 2027-01-11 15:30",
      "B | 90m | due 2027-01-13 | focus | from 2027-01-11 14:00",
      "Design | 4h30m | due 2027-01-15 | focus",
    ])
    expect result.exit_code == 0
    expect result.stdout == """
      Mon 2027-01-11
        09:00-13:30  Design  4h30m of focus, done
        14:00-15:30  B       1h30m of focus, done
        15:30-17:00  A       1h30m of focus, done

      Task    Work   Warm-up  Review  Done                  Due
      Design  4h30m  -        -       Mon 2027-01-11 13:30  Fri 2027-01-15
      B       1h30m  -        -       Mon 2027-01-11 15:30  Wed 2027-01-13
      A       1h30m  -        -       Mon 2027-01-11 17:00  Tue 2027-01-12

      """
  })
}

test "a task that's ready takes the wait for two reviews" with scenarios {
  with_tool(() => {
    write_file("calendar", "")
    result = focus([
      "Fix | 30m | due 2027-01-12 | review 7h",
      "Docs | 30m | due 2027-01-12 | review 6h",
      "Ship fix | 30m | due 2027-01-12 | after Fix",
      "Ship docs | 30m | due 2027-01-13 | after Docs",
      "Parser | 5h | due 2027-01-15",
    ])
    expect result.exit_code == 0
    expect result.stdout == """
      Mon 2027-01-11
        09:00-09:30  Fix        30m, send for review
        09:30-10:00  Docs       30m, send for review
        10:00-15:00  Parser     5h, done
        16:00-16:30  Ship docs  30m, done
        16:30-17:00  Ship fix   30m, done

      Task       Work  Warm-up  Review  Done                  Due
      Parser     5h    -        -       Mon 2027-01-11 15:00  Fri 2027-01-15
      Docs       30m   -        6h      Mon 2027-01-11 16:00  Tue 2027-01-12
      Fix        30m   -        7h      Mon 2027-01-11 16:30  Tue 2027-01-12
      Ship docs  30m   -        -       Mon 2027-01-11 16:30  Wed 2027-01-13
      Ship fix   30m   -        -       Mon 2027-01-11 17:00  Tue 2027-01-12

      """
  })
}

test "a chore takes the wait that focus work is too long for" with scenarios {
  with_tool(() => {
    write_file("calendar", "hours mon-fri 09:00-11:30 13:00-15:00")
    result = focus([
      "Hotfix | 1h | due 2027-01-11 11:30 | from 2027-01-11 10:30",
      "Docs | 1h30m | due 2027-01-12",
      "Design | 2h | due 2027-01-12 | focus",
    ])
    expect result.exit_code == 0
    expect result.stdout == """
      Mon 2027-01-11
        09:00-10:30  Docs    1h30m, done
        10:30-11:30  Hotfix  1h, done
        13:00-15:00  Design  2h of focus, done

      Task    Work   Warm-up  Review  Done                  Due
      Docs    1h30m  -        -       Mon 2027-01-11 10:30  Tue 2027-01-12
      Hotfix  1h     -        -       Mon 2027-01-11 11:30  Mon 2027-01-11 11:30
      Design  2h     -        -       Mon 2027-01-11 15:00  Tue 2027-01-12

      """
  })
}

// Two small tasks at the end of each weekday, and a project that's due on the last.
fn project_and_routine(hours: Int, weeks: Int, is_swapped: Bool) -> List<Text> {
  monday = time.Date { year: 2027, month: 1, day: 11 }
  days = List.filled_by(5 * weeks, i => i / 5 * 7 + i % 5).filter_map(n => monday.plus_days(n))
  routine = days.flat_map(day => {
    pair: List<Text> = [
      "Handoff {day} | 30m | due {day} | from {day} 16:30",
      "Triage {day} | 30m | due {day} | from {day} 16:00",
    ]
    if is_swapped { pair.reversed() } else { pair }
  })

  routine + ["Project | {hours}h | due {days[days.size - 1]}"]
}

test "a project gets the hours before a daily routine, in either order of lines" with scenarios {
  (hours, weeks, last_block) = each(
    (80, 3, "Tue 2027-01-26\n  09:00-13:50  Project             10m warm-up + 4h40m, done"),
    (120, 12, "Wed 2027-02-03\n  09:00-12:50  Project             10m warm-up + 3h40m, done"),
    (80, 50, "Tue 2027-01-26\n  09:00-13:50  Project             10m warm-up + 4h40m, done"),
  )
  with_tool(() => {
    write_file("calendar", "")
    result = focus(project_and_routine(hours, weeks, false))
    expect result.exit_code == 0 and result.stdout.contains(last_block)
    expect result.stdout.starts_with("""
      Mon 2027-01-11
        09:00-16:00  Project             7h, {hours - 7}h to go
        16:00-16:30  Triage 2027-01-11   30m, done
        16:30-17:00  Handoff 2027-01-11  30m, done
      """)
    expect focus(project_and_routine(hours, weeks, true)) == result
  })
}

test "no deadline slips and no meeting is skipped, for a project beside a daily routine"
    with scenarios {
  with_tool(() => {
    write_file("calendar", "Talk | tue 10:00-11:00 | optional")
    result = focus(project_and_routine(77, 3, false), each("", "--slip"))
    expect result.exit_code == 0
    expect result.stdout.contains("""
      Tue 2027-01-26
        09:00-10:00  Project             10m warm-up + 50m, 3h10m to go
        10:00-11:00  (Talk)
        11:00-14:20  Project             10m warm-up + 3h10m, done
      """)
  })
}

test "a review stops while the office is closed, and runs through my own leave" with scenarios {
  with_tool(() => {
    write_file(
      "calendar",
      """
        Early close | mon,thu 16:00-17:00 | closed | except 2027-01-14
        Holiday | 2027-01-12 | closed
        Day off | 2027-01-13
        """,
    )
    result = focus(["Fix | 6h | due 2027-01-15 | review 12h"])
    expect result.exit_code == 0
    expect result.stdout == """
      Mon 2027-01-11
        09:00-15:00  Fix            6h, send for review
        16:00-17:00  (Early close)

      Task  Work  Warm-up  Review  Done                  Due
      Fix   6h    -        12h     Thu 2027-01-14 12:00  Fri 2027-01-15

      """
  })
}

test "a block runs through midnight, in working hours that are given by date" with scenarios {
  with_tool(() => {
    write_file(
      "calendar",
      """
        hours 2027-01-16 22:00-24:00
        hours 2027-01-17 00:00-02:00
        Conference | 2027-01-11..2027-01-15
        """,
    )
    result = focus(["Migrate | 4h | due 2027-01-17 | min 4h"])
    expect result.exit_code == 0
    expect result.stdout == """
      Sat 2027-01-16
        22:00-02:00 +1d  Migrate  4h, done

      Task     Work  Warm-up  Review  Done                  Due
      Migrate  4h    -        -       Sun 2027-01-17 02:00  Sun 2027-01-17

      """
  })
}
