// What the command prints for tasks that have a `done`.
import server/scenarios { write_file }
import /src/main { focus, with_tool }

test "a task that's partly done starts with a warm-up" with scenarios {
  with_tool(() => {
    write_file("calendar", "")
    result = focus(["Parser | 4h | due 2027-01-13 | done 1h30m"])
    expect result.exit_code == 0
    expect result.stdout == """
      Mon 2027-01-11
        09:00-11:40  Parser  10m warm-up + 2h30m, done

      Task    Work   Warm-up  Review  Done                  Due
      Parser  2h30m  10m      -       Mon 2027-01-11 11:40  Wed 2027-01-13

      """
  })
}

test "the rest of a task is split and reviewed like any other work" with scenarios {
  with_tool(() => {
    write_file("calendar", "hours mon-fri 09:00-12:00")
    result = focus([
      "Design | 8h | due 2027-01-13 | focus | warm-up 20m | done 3h | review 1h",
      "Release | 1h | due 2027-01-13 | after Design",
    ])
    expect result.exit_code == 0
    expect result.stdout == """
      Mon 2027-01-11
        09:00-12:00  Design   20m warm-up + 2h40m of focus, 2h20m to go

      Tue 2027-01-12
        09:00-11:40  Design   20m warm-up + 2h20m of focus, send for review

      Wed 2027-01-13
        09:40-10:40  Release  1h, done

      Task     Work  Warm-up  Review  Done                  Due
      Design   5h    40m      1h      Wed 2027-01-13 09:40  Wed 2027-01-13
      Release  1h    -        -       Wed 2027-01-13 10:40  Wed 2027-01-13

      """
  })
}

const started_and_firm: List<Text> = [
  "Parser | 5h | due 2027-01-11 12:00 | done 3h | firm",
  "Docs | 1h | due 2027-01-11 | min 1h",
]

const mornings_with_talk = "hours mon-fri 09:00-13:00\nTech talk | mon 12:00-13:00 | optional"

test "a stretch and its advice go by the rest of a task and its warm-up" with scenarios {
  with_tool(() => {
    write_file("calendar", mornings_with_talk)
    result = focus(started_and_firm)
    expect result.exit_code == 1
    expect result.stdout == """
      Impossible: the deadlines can't all hold.

      Mon 2027-01-11 needs 3h10m, and has 3h free: 10m short.
        Parser  2h + 10m warm-up  due Mon 2027-01-11 12:00
        Docs    1h                due Mon 2027-01-11

      Skipping this optional meeting would free enough time:
        Mon 2027-01-11  12:00-13:00  Tech talk

      """
  })
}

test "the gap that's lacking for a task that's partly done includes its warm-up" with scenarios {
  with_tool(() => {
    write_file("calendar", "hours mon-fri 09:00-10:30")
    result = focus(["Design | 4h | due 2027-01-12 | focus | done 2h30m"])
    expect result.exit_code == 3
    expect result.stdout == """
      No plan found: there's enough free time, but in gaps that are too short.

      Mon 2027-01-11 to Tue 2027-01-12 needs 1h40m, and has 0m free in gaps of 1h40m or more: 1h40m short.
        Design  1h30m + 10m warm-up  due Tue 2027-01-12

      There are no optional meetings to skip.

      """
  })
}

test "--slip goes by the rest of a task and its warm-up" with scenarios {
  with_tool(() => {
    write_file("calendar", mornings_with_talk)
    result = focus(started_and_firm, "--slip")
    expect result.exit_code == 5
    expect result.stdout == """
      Moving this deadline gives a plan:
        Docs  was Mon 2027-01-11  now Tue 2027-01-12

      Mon 2027-01-11
        09:00-11:10  Parser       10m warm-up + 2h, done
        12:00-13:00  (Tech talk)

      Tue 2027-01-12
        09:00-10:00  Docs         1h, done

      Task    Work  Warm-up  Review  Done                  Due
      Parser  2h    10m      -       Mon 2027-01-11 11:10  Mon 2027-01-11 12:00
      Docs    1h    -        -       Tue 2027-01-12 10:00  Tue 2027-01-12

      """
  })
}

test "a task that's only listed is shown at its rest, and done 0m changes nothing" with scenarios {
  with_tool(() => {
    write_file("calendar", "")
    result = focus(
      ["Docs | 1h | due 2027-01-11 | done 0m", "Roadmap | 10h | due 2027-03-01 | done 2.5h"],
      "--days 7",
    )
    expect result.exit_code == 0
    expect result.stdout == """
      Mon 2027-01-11
        09:00-10:00  Docs  1h, done

      Task  Work  Warm-up  Review  Done                  Due
      Docs  1h    -        -       Mon 2027-01-11 10:00  Mon 2027-01-11

      These aren't planned, since they're due too far ahead (see --days):
        Roadmap  7h30m  due Mon 2027-03-01

      """
  })
}

test "just the rest of a task has to fit, and is shown if it's the hardest to" with scenarios {
  with_tool(() => {
    started = "9h | min 45m | warm-up 0m | due 2027-01-11 | done 8h15m"
    expect focus(["a", "b", "c"].map(name => "{name} | {started}")).exit_code == 0
    awkward = focus(["a", "b", "c", "d"].map(name => "{name} | {started}"))
    expect awkward.exit_code == 3
    expect awkward.stdout.contains("  45m  min 45m  due Mon 2027-01-11\n")
  })
}

test "an overdue task that's partly done is charged its warm-up, though it has no gap"
    with scenarios {
  with_tool(() => {
    write_file("calendar", "hours mon-fri 09:00-12:00")
    result = focus(["Report | 5h | due 2027-01-08 | done 1h | review 2h"])
    expect result.exit_code == 1
    expect result.stdout == """
      Impossible: the deadlines can't all hold.

      As of Mon 2027-01-11, no time is left for 4h10m of work.
        Report  4h + 10m warm-up  due Fri 2027-01-08, overdue, needs 2h for review

      There are no optional meetings to skip.

      """
  })
}

test "--slip gives an overdue task time for its rest, its warm-ups and its review" with scenarios {
  with_tool(() => {
    write_file("calendar", "hours mon-fri 09:00-12:00")
    result = focus(
      ["Report | 5h | due 2027-01-08 | done 1h | review 2h", "Audit | 3h | due 2027-01-11"],
      "--slip",
    )
    expect result.exit_code == 5
    expect result.stdout == """
      Moving this deadline gives a plan:
        Report  was Fri 2027-01-08  now Thu 2027-01-14

      Mon 2027-01-11
        09:00-12:00  Audit   3h, done

      Tue 2027-01-12
        09:00-12:00  Report  10m warm-up + 2h50m, 1h10m to go

      Wed 2027-01-13
        09:00-10:20  Report  10m warm-up + 1h10m, send for review

      Task    Work  Warm-up  Review  Done                  Due
      Audit   3h    -        -       Mon 2027-01-11 12:00  Mon 2027-01-11
      Report  4h    20m      2h      Thu 2027-01-14 09:20  Thu 2027-01-14

      """
  })
}
