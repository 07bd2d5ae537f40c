// What the command prints with --slip.
import server/scenarios { run_command, write_file }
import /src/main { focus, with_tool }

test "--slip moves overdue tasks, and lists them in the file's order" with scenarios {
  with_tool(() => {
    write_file("calendar", "hours mon-fri 09:00-12:00")
    write_file(
      "tasks",
      """
        Release | 1h | due 2027-01-12 | after Fix login
        Fix login | 2h | due 2027-01-11 12:00 | review 2h
        Docs | 1h | due 2027-01-15
        """,
    )
    result = run_command("tasks calendar --from 2027-01-13 --slip")
    expect result.exit_code == 5
    expect result.stdout == """
      Moving these deadlines gives a plan:
        Release    was Tue 2027-01-12        now Thu 2027-01-14
        Fix login  was Mon 2027-01-11 12:00  now Thu 2027-01-14

      Wed 2027-01-13
        09:00-11:00  Fix login  2h, send for review
        11:00-12:00  Docs       1h, done

      Thu 2027-01-14
        10:00-11:00  Release    1h, done

      Task       Work  Warm-up  Review  Done                  Due
      Docs       1h    -        -       Wed 2027-01-13 12:00  Fri 2027-01-15
      Fix login  2h    -        2h      Thu 2027-01-14 10:00  Thu 2027-01-14
      Release    1h    -        -       Thu 2027-01-14 11:00  Thu 2027-01-14

      """
  })
}

test "--slip moves one deadline and not two, the lowest that will do, and keeps the meetings"
    with scenarios {
  with_tool(() => {
    write_file("calendar", "hours mon-fri 09:00-14:00\nTech talk | mon 13:00-14:00 | optional")
    result = focus(
      [
        "Docs | 1h | due 2027-01-11",
        "Triage | 1h | due 2027-01-11",
        "Parser | 2h | due 2027-01-11",
        "Tests | 2h | due 2027-01-11",
      ],
      "--slip",
    )
    expect result.exit_code == 5
    expect result.stdout == """
      Moving this deadline gives a plan:
        Tests  was Mon 2027-01-11  now Tue 2027-01-12

      Mon 2027-01-11
        09:00-11:00  Parser       2h, done
        11:00-12:00  Docs         1h, done
        12:00-13:00  Triage       1h, done
        13:00-14:00  (Tech talk)

      Tue 2027-01-12
        09:00-11:00  Tests        2h, done

      Task    Work  Warm-up  Review  Done                  Due
      Parser  2h    -        -       Mon 2027-01-11 11:00  Mon 2027-01-11
      Docs    1h    -        -       Mon 2027-01-11 12:00  Mon 2027-01-11
      Triage  1h    -        -       Mon 2027-01-11 13:00  Mon 2027-01-11
      Tests   2h    -        -       Tue 2027-01-12 11:00  Tue 2027-01-12

      """
  })
}

test "--slip moves a task that a firm one waits for, to the end of the same day" with scenarios {
  with_tool(() => {
    write_file("calendar", "")
    result = focus(
      [
        "Audit | 2h | due 2027-01-11 11:00 | firm",
        "Notes | 1h | due 2027-01-11 11:00",
        "Demo | 1h | due 2027-01-11 | firm | after Notes",
      ],
      "--slip",
    )
    expect result.exit_code == 5
    expect result.stdout == """
      Moving this deadline gives a plan:
        Notes  was Mon 2027-01-11 11:00  now Mon 2027-01-11

      Mon 2027-01-11
        09:00-11:00  Audit  2h, done
        11:00-12:00  Notes  1h, done
        12:00-13:00  Demo   1h, done

      Task   Work  Warm-up  Review  Done                  Due
      Audit  2h    -        -       Mon 2027-01-11 11:00  Mon 2027-01-11 11:00
      Notes  1h    -        -       Mon 2027-01-11 12:00  Mon 2027-01-11
      Demo   1h    -        -       Mon 2027-01-11 13:00  Mon 2027-01-11

      """
  })
}

test "--slip moves no deadline past its latest, and leaves time for the review" with scenarios {
  with_tool(() => {
    write_file("calendar", "hours mon-fri 09:00-12:00\nHoliday | 2027-01-18 | closed")
    write_file(
      "tasks",
      """
        Docs | 1h | due 2027-01-15 | review 2h
        Triage | 1h | due 2027-01-15 | latest 2027-01-19
        Parser | 3h | due 2027-01-15 | latest 2027-01-18
        """,
    )
    result = run_command("tasks calendar --from 2027-01-15 --slip")
    expect result.exit_code == 5
    expect result.stdout == """
      Moving these deadlines gives a plan:
        Docs    was Fri 2027-01-15  now Tue 2027-01-19
        Triage  was Fri 2027-01-15  now Tue 2027-01-19

      Fri 2027-01-15
        09:00-12:00  Parser  3h, done

      Tue 2027-01-19
        09:00-10:00  Docs    1h, send for review
        10:00-11:00  Triage  1h, done

      Task    Work  Warm-up  Review  Done                  Due
      Parser  3h    -        -       Fri 2027-01-15 12:00  Fri 2027-01-15
      Triage  1h    -        -       Tue 2027-01-19 11:00  Tue 2027-01-19
      Docs    1h    -        2h      Tue 2027-01-19 12:00  Tue 2027-01-19

      """
  })
}

test "--slip moves a task to a gap that's long enough, and leaves a distant one listed"
    with scenarios {
  with_tool(() => {
    write_file("calendar", "hours mon-fri 09:00-12:00\nStandup | mon-wed 10:00-10:15")
    result = focus(
      [
        "Design | 3h | due 2027-01-12 | focus | min 3h",
        "Docs | 1h | due 2027-01-11",
        "Roadmap | 4h | due 2027-02-01",
      ],
      "--days 4 --slip",
    )
    expect result.exit_code == 5
    expect result.stdout == """
      Moving this deadline gives a plan:
        Design  was Tue 2027-01-12  now Thu 2027-01-14

      Mon 2027-01-11
        09:00-10:00  Docs       1h, done
        10:00-10:15  (Standup)

      Thu 2027-01-14
        09:00-12:00  Design     3h of focus, done

      Task    Work  Warm-up  Review  Done                  Due
      Docs    1h    -        -       Mon 2027-01-11 10:00  Mon 2027-01-11
      Design  3h    -        -       Thu 2027-01-14 12:00  Thu 2027-01-14

      These aren't planned, since they're due too far ahead (see --days):
        Roadmap  4h  due Mon 2027-02-01

      """
  })
}

test "if no allowed move helps, --slip says so after the usual answer" with scenarios {
  with_tool(() => {
    write_file("calendar", "hours mon-fri 09:00-12:00\nTech talk | tue 11:00-12:00 | optional")
    result = focus(
      ["Audit | 2h | due 2027-01-11 | firm", "Docs | 3h | due 2027-01-11 | min 3h"],
      "--days 2 --slip",
    )
    expect result.exit_code == 1
    expect result.stdout == """
      Impossible: the deadlines can't all hold.

      Mon 2027-01-11 needs 5h, and has 3h free: 2h short.
        Audit  2h  due Mon 2027-01-11
        Docs   3h  due Mon 2027-01-11

      There are no optional meetings to skip.

      No plan was found by moving deadlines, either.

      """
  })
}

test "--slip changes nothing if there's a plan already" with scenarios {
  with_tool(() => {
    write_file("calendar", "hours mon-fri 09:00-12:00")
    result = focus(
      [
        "Audit | 2h | due 2027-01-11 11:00 | firm",
        "Docs | 1h | due 2027-01-12 12:00 | latest 2027-01-12",
      ],
      "--slip",
    )
    expect result.exit_code == 0
    expect result.stdout == """
      Mon 2027-01-11
        09:00-11:00  Audit  2h, done
        11:00-12:00  Docs   1h, done

      Task   Work  Warm-up  Review  Done                  Due
      Audit  2h    -        -       Mon 2027-01-11 11:00  Mon 2027-01-11 11:00
      Docs   1h    -        -       Mon 2027-01-11 12:00  Tue 2027-01-12 12:00

      """
  })
}

test "the ends of the calendar and a huge --days are handled with --slip" with scenarios {
  with_tool(() => {
    expect focus(["a | 1h | due 0000-01-03"], "--days 4000000000 --slip").stdout.starts_with(
      "Moving this deadline gives a plan:\n  a  was Mon 0000-01-03  now Mon 2027-01-11\n"
    )

    write_file("tasks", "a | 6h | due 9999-12-30")
    expect run_command("tasks calendar --from 9999-12-30 --slip").stdout
      .contains("now Fri 9999-12-31\n")
    expect run_command("tasks calendar --from 9999-12-31 --slip").exit_code == 1
    expect run_command("tasks calendar --from 9999-12-31T24:00 --slip").exit_code == 1
  })
}

test "--slip goes as far as --days allows, and no further" with scenarios {
  with_tool(() => {
    write_file("calendar", "Leave | 2027-01-11..2031-01-09")
    tasks_due: List<Text> = ["a | 1h | due 2027-01-11", "b | 1h | due 2040-01-02"]
    expect focus(tasks_due, "--days 1461 --slip").stdout.contains("now Fri 2031-01-10\n")
    expect focus(tasks_due, "--days 1460 --slip").stdout.ends_with("""
      There are no optional meetings to skip.

      No plan was found by moving deadlines, either.

      These aren't planned, since they're due too far ahead (see --days):
        b  1h  due Mon 2040-01-02

      """)
  })
}

test "--slip moves one overdue task to today, though later days give no plan" with scenarios {
  with_tool(() => {
    write_file(
      "tasks",
      """
        A | 30m | due 2027-01-08
        B | 305m | due 2027-01-15 | done 1h
        C | 35m | due 2027-01-14 | after I
        D | 190m | due 2027-01-15 | done 1h
        E | 330m | due 2027-01-15 | done 135m
        F | 170m | due 2027-01-12 | done 1h
        G | 220m | due 2027-01-14 | done 1h
        H | 210m | due 2027-01-14
        I | 200m | due 2027-01-13 | done 135m
        J | 90m | due 2027-01-14 | done 1h
        K | 3h | due 2027-01-14
        L | 3h | due 2027-01-14 | focus
        M | 1h | due 2027-01-14
        N | 30m | due 2027-01-14
        O | 3h | due 2027-01-15
        P | 30m | due 2027-01-12 | focus
        Q | 45m | due 2027-01-12
        """,
    )
    write_file(
      "calendar",
      """
        Lunch | mon 12:30-13:30
        Sync | mon 10:15-10:45
        Demo | tue 09:15-10:45
        Panel | wed 10:30-11:30
        Call | wed 13:45-14:15
        Chat | wed 14:30-14:45
        Review | thu 13:00-13:30
        Retro | fri 14:15-14:45
        """,
    )
    result = run_command("tasks calendar --from 2027-01-11 --days 5 --slip")
    expect result.exit_code == 5
    expect result.stdout.starts_with(
      "Moving this deadline gives a plan:\n  A  was Fri 2027-01-08  now Mon 2027-01-11\n\n"
    )
  })
}

test "--slip moves one overdue task, and leaves a deadline that can stay" with scenarios {
  with_tool(() => {
    write_file(
      "tasks",
      """
        A | 45m | due 2027-01-14
        B | 6h | due 2027-01-15 | focus | after A
        C | 2h | due 2027-01-15
        D | 165m | due 2027-01-15 | done 45m
        E | 1h | due 2027-01-14
        F | 2h | due 2027-01-12 | review 2h | done 15m
        G | 4h | due 2027-01-08 | focus | warm-up 20m
        H | 6h | due 2027-01-15 | focus | warm-up 20m
        I | 90m | due 2027-01-12 | done 75m
        """,
    )
    write_file(
      "calendar",
      """
        hours mon 09:45-11:30 13:00-13:30 13:55-17:30
        hours tue-fri 09:00-09:30
        hours tue 09:45-10:00 10:25-12:00 13:00-15:00 16:15-17:30
        hours wed 09:45-12:00 14:30-16:00 16:30-17:30
        hours thu 09:45-11:30 11:55-12:00 13:00-17:30
        hours fri 09:45-12:00 13:00-15:30 17:00-17:30
        """,
    )
    result = run_command("tasks calendar --from 2027-01-11T10:13 --days 5 --slip")
    expect result.exit_code == 5
    expect result.stdout.starts_with(
      "Moving this deadline gives a plan:\n  G  was Fri 2027-01-08  now Wed 2027-01-13\n\n"
    )
  })
}
