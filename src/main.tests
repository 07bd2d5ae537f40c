// These tests run the real main on a simulated machine. So do those in command/, which has a file
// for each subject, and shares the helpers here.
import tasks
import time
import server/scenarios { CommandResult, run_command, start_command, write_file }

// Monday has gaps of 1h and 2h, and Tuesday has one of 4h.
pub const usual_calendar = """
  hours mon-fri 09:00-13:00
  Planning | mon 10:00-11:00
  """

pub fn with_tool(scene: fn()) {
  files = [("tasks", "Write | 1h | due 2027-01-11".bytes), ("calendar", usual_calendar.bytes)]
  scenarios.run(main, autostart: false, files: files, scene)
}

// Plans these tasks from Monday 2027-01-11.
pub fn focus(task_lines: [Text], options: Str = "") -> CommandResult {
  write_file("tasks", task_lines.join("\n"))
  run_command("tasks calendar --from 2027-01-11 {options}")
}

test "the options set the warm-up and how far to look" with scenarios {
  with_tool(() => {
    expect focus(["a | 2h | due 2027-01-11"], "--warm-up 25m").stdout
      .contains("25m warm-up + 1h, done")
    expect focus(["a | 2h | due 2027-01-12"], "--days 2").stdout.contains("done")
    expect focus(["a | 2h | due 2027-01-12"], "--days 1").stdout == """
      There's nothing to plan.

      These aren't planned, since they're due too far ahead (see --days):
        a  2h  due Tue 2027-01-12

      """
  })
}

test "--from may give a time, and a task's own warm-up overrides --warm-up" with scenarios {
  with_tool(() => {
    write_file("calendar", "hours mon-fri 09:00-12:00")
    write_file("tasks", "Parser | 2h | due 2027-01-12\nDocs | 2h | due 2027-01-13 | warm-up 5m")
    result = run_command("tasks calendar --from 2027-01-11T11:00 --warm-up 20m")
    expect result.exit_code == 0
    expect result.stdout == """
      Mon 2027-01-11
        11:00-12:00  Parser  1h, 1h to go

      Tue 2027-01-12
        09:00-10:20  Parser  20m warm-up + 1h, done
        10:20-11:50  Docs    1h30m, 30m to go

      Wed 2027-01-13
        09:00-09:35  Docs    5m warm-up + 30m, done

      Task    Work  Warm-up  Review  Done                  Due
      Parser  2h    20m      -       Tue 2027-01-12 10:20  Tue 2027-01-12
      Docs    2h    5m       -       Wed 2027-01-13 09:35  Wed 2027-01-13

      """
  })
}

test "without --from, it starts at the next whole minute on the local clock" with scenarios {
  with_tool(() => {
    write_file("calendar", "hours mon-sun 00:00-24:00")
    tomorrow = Clock.now() + 24h
    _ = tasks.sleep(time.date(tomorrow).start_of_day() + 30s - Clock.now())
    write_file("tasks", "a | 25h | due {time.date(tomorrow + 48h)}")
    expect run_command("TZ=JST-9 tasks calendar").stdout
      .contains("{time.date(tomorrow)}\n  09:01-10:01 +1d  a")
  })
}

test "a reader that goes away ends the tool with 141" with scenarios {
  with_tool(() => {
    process = start_command("tasks calendar --from 2027-01-11")
    process.close_output()
    expect process.wait_for_exit(1m) == 141
  })
}
