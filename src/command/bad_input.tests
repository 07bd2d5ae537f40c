// What the command refuses, and how it copes with odd or damaged files.
import server/scenarios { CommandResult, run_command, write_file }
import /src/main { focus, with_tool }

fn refused(message: Str) -> CommandResult {
  CommandResult { exit_code: 2, stderr: "focus: {message}\n" }
}

test "bad input is refused with 2" with scenarios {
  with_tool(() => {
    expect run_command("x calendar") == refused("x: no such file or folder")
    expect focus(["", "a | 1h"])
      == refused("tasks:2: the task needs a deadline, such as due 2027-01-15")
    expect focus(["a | 2h | due 2027-01-11 | firm", "b | 1h | due 2027-01-13 | latest 2027-01-12"])
      == refused(`tasks:2: "latest" can't be before "due"`)
    expect focus([], "--warm-up 5") == refused("--warm-up should look like 10m or 1h")
    expect focus([], "--days 0").exit_code == 2
    expect run_command("tasks calendar --from mon")
      == refused("--from should look like 2027-01-11 or 2027-01-11T13:00")
    write_file("calendar", "a | mon 9:00")
    expect focus([]) == refused(`calendar:1: expected times such as 09:30-10:00, not "9:00"`)
    write_file("calendar", "Holiday | 2027-01-12 | optional | closed")
    expect focus([]) == refused("calendar:1: a meeting can't be both closed and optional")
  })
}

test "a bad done is refused with its file and line" with scenarios {
  with_tool(() => {
    expect focus(["Docs | 1h | due 2027-01-11", "Parser | 4h | due 2027-01-13 | done 240m"])
      == refused(`tasks:2: "done" leaves nothing to plan: raise the estimate or remove the task`)
    expect focus(["Parser | 4h | due 2027-01-13 | done"])
      == refused(`tasks:1: done should look like 45m, 2h or 1h30m, not ""`)
  })
}

test "tasks that wait for each other are refused" with scenarios {
  with_tool(() => {
    write_file("calendar", "")
    result =
      focus(["Code | 1h | due 2027-01-12 | after Test", "Test | 1h | due 2027-01-12 | after Code"])
    expect result == refused(`tasks:1: these tasks wait for each other in a circle: "Code", "Test"`)
  })
}

test "a task named for a ticket such as #ABC-12 is refused, and doesn't vanish" with scenarios {
  with_tool(() => {
    expect focus(["Docs | 1h | due 2027-01-11", "#ABC-12 Fix login | 2h | due 2027-01-11"])
      == refused("tasks:2: put a space after the # for a comment, or else remove the #")
  })
}

test "working hours with a | in them are refused, and don't become a meeting" with scenarios {
  with_tool(() => {
    write_file("calendar", "Standup | mon-fri 10:00-10:15\nHours | mon-fri 10:00-18:00")
    expect focus(["Docs | 1h | due 2027-01-11"]) == refused(
      `calendar:2: a meeting can't be named "Hours". For working hours, leave out the |, `
        + "as in hours mon-fri 10:00-18:00"
    )
  })
}

test "a comment doesn't hide the meetings after it, when lines end in a bare CR" with scenarios {
  with_tool(() => {
    write_file("calendar", "# My week\rPlanning | mon 09:00-12:00\r")
    expect focus(["a | 1h | due 2027-01-11"]).stdout.contains("12:00-13:00  a")
  })
}

test "a no-break space or a byte-order mark doesn't bring a comment back to life" with scenarios {
  with_tool(() => {
    write_file(
      "calendar",
      """
        Office hours | mon-fri 10:00-10:15
        \u{feff}# Retro | mon 09:00-10:00
        \u{feff}hours mon-fri 08:30-17:00
        """,
    )
    result = focus([
      "#412 Fix login | 1h | due 2027-01-11",
      "\u{a0}# Old | 1h | due 2027-01-08",
      "#note",
      "## Name | estimate | due",
    ])
    expect result.exit_code == 0
    expect result.stdout == """
      Mon 2027-01-11
        08:30-09:30  #412 Fix login  1h, done
        10:00-10:15  (Office hours)

      Task            Work  Warm-up  Review  Done                  Due
      #412 Fix login  1h    -        -       Mon 2027-01-11 09:30  Mon 2027-01-11

      """
  })
}

test "a name can't send codes to the terminal" with scenarios {
  with_tool(() => {
    result = focus(["a\u{1b}[2J | {each("1h", "99h", "bad\u{1b}")} | due 2027-01-11"])
    expect not (result.stdout + result.stderr).contains("\u{1b}")
  })
}

const every_task_field = """
  a | 2h | due 2027-01-12 12:00 | from 2027-01-11 | focus | min 1h | warm-up 5m | review 1.5h
  b | 1h30m | due 2027-01-13 | after a | latest 2027-01-14
  c | 30m | due 2027-01-13 | firm | done 10m
  """

const every_calendar_field = """
  hours mon,tue-wed 09:00-12:00 13:00-17:00
  c | mon-fri 09:30-11:45 | optional | except 2027-01-12
  d | 2027-01-14..2027-01-15
  e | wed 16:00-17:00 | closed
  """

// Changes one byte of a valid input, or cuts the input short there.
test "damaged input is answered or refused" (position: u16, new_byte: u8?, is_calendar: Bool)
    with scenarios {
  var input = copy (if is_calendar { every_calendar_field } else { every_task_field }).bytes
  index = Int(position) % input.size
  if new_byte is some(byte) { input[index] = byte } else { input.truncate(index) }
  with_tool(() => {
    write_file("tasks", every_task_field)
    write_file("calendar", every_calendar_field)
    write_file(if is_calendar { "calendar" } else { "tasks" }, input)
    result = run_command("tasks calendar --from 2027-01-11")
    expect result.exit_code <= 3
    expect result.stdout.is_empty() == (result.exit_code == 2)
  })
}

test "the ends of the calendar and huge lengths are handled" with scenarios {
  with_tool(() => {
    write_file("tasks", "a | 1h | due 9999-12-31 | review 2h\nb | 1h | due 9999-12-31 | after a")
    expect run_command("tasks calendar --from 9999-12-31").exit_code == 0
    expect run_command("tasks calendar --from 9999-12-31T24:00").exit_code == 1
    write_file("tasks", "a | 1h | due 0000-01-03")
    expect run_command("tasks calendar --from 0000-01-01").exit_code == 0
    expect focus(["a | 2000000000h | due 2027-01-15"]).exit_code == 2  // No Duration is that long.
    huge = "100000000h"
    expect focus(["a | {huge} | due 2027-01-15 | warm-up {huge} | review {huge}"]).exit_code == 1
  })
}
