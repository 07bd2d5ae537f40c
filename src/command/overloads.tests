// What the command prints for a week that has no plan: the reason, and the advice on meetings.
import server/scenarios { write_file }
import /src/main { focus, usual_calendar, with_tool }

test "an overload names its days, its tasks and the meetings to skip" with scenarios {
  with_tool(() => {
    tasks_due: List<Text> = [
      "Migrate | 6h | due 2027-01-12",
      "Audit | 1h | due 2027-01-12",
      "Docs | 1h | due 2027-01-15",
    ]
    write_file("calendar", "{usual_calendar}\nDemo | tue,thu 12:00-13:00 | optional")
    result = focus(tasks_due, "--warm-up 0m")
    expect result.exit_code == 1
    expect result.stdout == """
      Impossible: the deadlines can't all hold.

      Mon 2027-01-11 to Tue 2027-01-12 needs 7h, and has 6h free: 1h short.
        Migrate  6h  due Tue 2027-01-12
        Audit    1h  due Tue 2027-01-12

      Skipping this optional meeting would free enough time:
        Tue 2027-01-12  12:00-13:00  Demo

      """
    expect focus(tasks_due).stdout.ends_with("""
      Skipping every optional meeting wouldn't be enough:
        Mon 2027-01-11 to Tue 2027-01-12 needs 7h20m, and has 7h free: 20m short.

      """)

    write_file(
      "calendar",
      "{usual_calendar}\nDemo | tue,thu 12:00-13:00 | optional | except 2027-01-12",
    )
    expect focus(tasks_due, "--warm-up 0m").exit_code == 0
  })
}

test "the advice names just the talk, when skipping that is enough" with scenarios {
  set_time_limit(120s)
  (other, free, short) = each(
    ("Team lunch | tue,wed 12:00-13:00", "22h30m", "20m"),
    ("Coffee chat | 2027-01-13 09:45-10:00", "22h15m", "35m"),
  )
  with_tool(() => {
    write_file(
      "calendar",
      """
        hours mon-fri 09:00-12:00 13:00-17:00
        Standup | mon-fri 09:30-09:45
        Interview | wed,thu 10:00-11:00
        Dentist | 2027-01-14 12:30-13:30
        Tech talk | 2027-01-11 14:00-16:00 | optional
        {other} | optional
        """,
    )
    jobs = [
      "Design | 4h | focus",
      "Docs | 3h",
      "Triage | 2h",
      "Parser | 8h | focus",
      "Expenses | 1h30m",
      "Tests | 4h",
    ]
    result = focus(jobs.map(job => "{job} | due 2027-01-14"))
    expect result.exit_code == 1
    expect result.stdout == """
      Impossible: the deadlines can't all hold.

      Mon 2027-01-11 to Thu 2027-01-14 needs 22h50m, and has {free} free: {short} short.
        Design    4h                due Thu 2027-01-14
        Docs      3h                due Thu 2027-01-14
        Triage    2h                due Thu 2027-01-14
        Parser    8h + 20m warm-up  due Thu 2027-01-14
        Expenses  1h30m             due Thu 2027-01-14
        Tests     4h                due Thu 2027-01-14

      Skipping this optional meeting would free enough time:
        Mon 2027-01-11  14:00-16:00  Tech talk

      """
  })
}

test "an overload says what cut a task's time short" with scenarios {
  with_tool(() => {
    expect focus([
      "a | 2h | due 2027-01-12 | review 4h",
      "b | 2h | due 2027-01-12 | after a",
    ]).stdout == """
      Impossible: the deadlines can't all hold.

      Mon 2027-01-11 00:00-11:00 needs 2h, and has 1h free: 1h short.
        a  2h  due Tue 2027-01-12, needs 4h for review, before b

      There are no optional meetings to skip.

      """
    expect focus(["a | 1h | due 2027-01-08"]).stdout.contains(
      "As of Mon 2027-01-11, no time is left for 1h of work.\n  a  1h  due Fri 2027-01-08, overdue\n"
    )
  })
}

test "a task that can't start until after it's needed is shown at the time that it's needed"
    with scenarios {
  with_tool(() => {
    expect focus([
      "a | 1h | due 9999-12-31 | from 9000-01-01",
      "b | 1h | due 2027-01-12 | after a",
    ]).stdout
      .contains("""
        As of Tue 2027-01-12 12:00, no time is left for 1h of work.
          a  1h  due Fri 9999-12-31, from Wed 9000-01-01, before b
        """)
  })
}

test "a week with enough free time is never called impossible" with scenarios {
  with_tool(() => {
    too_long = focus(["a | 3h | min 3h | due 2027-01-11"])
    expect too_long.exit_code == 3
    expect too_long.stdout.starts_with("""
      No plan found: there's enough free time, but in gaps that are too short.

      Mon 2027-01-11 needs 3h, and has 0m free in gaps of 3h or more: 3h short.
      """)

    awkward = focus(["a", "b", "c", "d"].map(name => "{name} | 45m | min 45m | due 2027-01-11"))
    expect awkward.exit_code == 3
    expect awkward.stdout.starts_with(
      "No plan found, though no stretch has more work than free time."
    )
  })
}

test "separate stretches are each shown, and then the one that no skipping would mend"
    with scenarios {
  with_tool(() => {
    write_file("calendar", "hours mon-fri 09:00-12:00\nTalk | mon 11:00-12:00 | optional")
    result = focus(["Audit | 3h | due 2027-01-11", "Demo | 4h | due 2027-01-14 | from 2027-01-14"])
    expect result.exit_code == 1
    expect result.stdout == """
      Impossible: the deadlines can't all hold.

      Mon 2027-01-11 needs 3h, and has 2h free: 1h short.
        Audit  3h  due Mon 2027-01-11

      Thu 2027-01-14 needs 4h, and has 3h free: 1h short.
        Demo  4h  due Thu 2027-01-14, from Thu 2027-01-14

      Skipping every optional meeting wouldn't be enough:
        Thu 2027-01-14 needs 4h, and has 3h free: 1h short.

      """
  })
}

test "the advice names all of the meetings that cut up the gap that a task needs" with scenarios {
  with_tool(() => {
    write_file(
      "calendar",
      """
        hours mon-fri 09:00-12:00
        Coffee | mon 09:30-10:00 | optional
        Talk | mon 11:00-11:30 | optional
        Standup | tue 10:00-10:15
        Demo | tue 11:00-11:30 | optional
        """,
    )
    result = focus(["Design | 3h | due 2027-01-12 | min 3h"])
    expect result.exit_code == 3
    expect result.stdout == """
      No plan found: there's enough free time, but in gaps that are too short.

      Mon 2027-01-11 to Tue 2027-01-12 needs 3h, and has 0m free in gaps of 3h or more: 3h short.
        Design  3h  due Tue 2027-01-12

      Skipping these optional meetings would free enough time:
        Mon 2027-01-11  09:30-10:00  Coffee
        Mon 2027-01-11  11:00-11:30  Talk

      """
  })
}

test "an awkward fit names the hardest task, and says if skipping meetings didn't help"
    with scenarios {
  with_tool(() => {
    write_file("calendar", "hours mon-fri 09:00-10:45\nCoffee | tue 09:00-09:05 | optional")
    result = focus(["Design | 2h | due 2027-01-12 | focus"])
    expect result.exit_code == 3
    expect result.stdout == """
      No plan found, though no stretch has more work than free time.

      This was the hardest to fit. A smaller min or a later deadline may help:
        Design  2h  min 1h30m  due Tue 2027-01-12

      No plan was found with every optional meeting skipped, either.

      """
  })
}
