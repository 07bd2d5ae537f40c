fn error_in(text: Str) -> Text {
  _ = parse(text, 10) catch e { return "{e.line}: {e.message}" }
  "no error"
}

test "every field is read" {
  text =
    "Design | 4h | due 1970-01-02 | from 1970-01-01 9:00 | focus | min 2h | warm-up 0m | review 1h"
  expect parse(text, 10) == [
    Task {
      name: "Design",
      line: 1,
      estimate: 240,
      minimum: 120,
      needs_focus: true,
      not_before: 540,
      due: 2880,
      review: 60,
    },
  ]
}

test "the usual minimum is longer for focus work, and never more than the estimate" {
  tasks =
    parse("a | 2h | due 2027-01-08\nb | 2h | due 2027-01-08 | focus\nc | 5m | due 2027-01-08", 7)
  expect tasks.map(task => (task.minimum, task.warm_up)) == [(30, 7), (90, 7), (5, 7)]
}

test "done is kept beside the estimate, and done 0m is the same as none" {
  line = "a | 4h | due 2027-01-08"
  expect parse("{line} | done {each("1h30m", "90m", "1.5h")}", 10)
    == [Task { ..parse(line, 10)[0], done: 90 }]
  expect parse("{line} | done 0m", 10) == parse(line, 10)
}

test "the usual minimum is never more than the rest" {
  lines = ["done 3h59m", "done 3h | focus", "done 2h | focus", "done 3h | min 1h"]
  tasks = lines.map(fields => parse("a | 4h | due 2027-01-08 | {fields}", 10)[0])
  expect tasks.map(task => task.minimum) == [1, 60, 90, 60]
}

test "a done is refused if it isn't a length, is repeated, or leaves too little" {
  line = "a | 4h | due 2027-01-08"
  expect error_in("{line} | done 0m | done 1h") == `1: "done" is given twice`
  expect error_in("{line} | done {each("4h", "240m", "241m")}{each("", " | min 1h")}")
    == `1: "done" leaves nothing to plan: raise the estimate or remove the task`
  expect error_in("{line} | {each("min 1h | done 3h1m", "done 3h1m | min 1h")}")
    == `1: "done" leaves 59m, which is under min: lower min or raise the estimate`

  length = each("", "90", "-1h", "50%", "1d", "0.5m", "1h 30m")
  expect error_in("{line} | done {length}")
    == "1: done should look like 45m, 2h or 1h30m, not \"{length}\""
}

test "a task may wait for ones that come later in the file" {
  tasks = parse(
    "c | 1h | due 2027-01-08 | after a | after b\nb | 1h | due 2027-01-08 | after a\na | 1h | due 2027-01-08",
    10,
  )
  expect tasks.map(task => "{task.name} {task.after}") == ["a []", "b [0]", "c [0, 1]"]
}

test "a mistake is reported with its line" {
  expect error_in("\na") == "2: expected NAME | ESTIMATE | due DATE"
  expect error_in("a | 1d") == `1: the estimate should look like 45m, 2h or 1h30m, not "1d"`
  expect error_in("a | 1h") == "1: the task needs a deadline, such as due 2027-01-15"
  expect error_in("a | 0m | due 2027-01-08") == "1: the estimate has to be at least 1m"
  expect error_in("a | 1h | due fri")
    == `1: expected a date such as 2027-01-15 or 2027-01-15 12:00, not "fri"`

  line = "a | 1h | due 2027-01-08"
  expect error_in("{line} | due 2027-01-09") == `1: "due" is given twice`
  expect error_in("{line} | min {each("0m", "61m")}") == "1: min has to be from 1m to the estimate"
  expect error_in("{line} | from 2027-01-09") == `1: "from" has to be before "due"`
  expect error_in("{line} | focus no").ends_with(`or focus, not "focus no"`)
  expect error_in("{line} | after b") == `1: no task is named "b"`
  expect error_in("{line}\n{line}") == "2: line 1 has the same name"
  expect error_in("{line} | after b\nb | 1h | due 2027-01-08 | after a")
    == `1: these tasks wait for each other in a circle: "a", "b"`
}

test "a line with two mistakes gets the message for the one that's checked first" {
  (fields, message) = each(
    ("x | due fri", "the estimate should look like"),
    ("1h | review x | due fri", "review should look like"),
    ("1h | min 1h | min x", `"min" is given twice`),
    ("1h | min x", "min should look like"),
    ("1h | firm | latest 2027-01-09", "the task needs a deadline"),
    ("1h | due 2027-01-08 | firm | latest 2027-01-09 | from 2027-01-09", `"from" has to be`),
    ("1h | due 2027-01-08 | latest 2027-01-07 | firm", "a task can't have both"),
    ("0m | due 2027-01-08 | latest 2027-01-07", `"latest" can't be before`),
    ("0m | due 2027-01-08 | done 1h", "the estimate has to be"),
    ("1h | due 2027-01-08 | min 2h | done 1h", `"done" leaves nothing`),
    ("1h | due 2027-01-08 | done 30m | min 2h", "min has to be"),
  )
  expect error_in("a | {fields}").starts_with("1: {message}")
}

test "firm and latest say how far a deadline may move" {
  tasks = parse(
    """
      a | 1h | due 1970-01-02 12:00 | firm
      b | 1h | latest 1970-01-02 | due 1970-01-02 12:00
      c | 1h | due 1970-01-02 | latest 1970-01-02
      d | 1h | due 1970-01-02 | latest 1970-01-05
      e | 1h | due 1970-01-02
      """,
    10,
  )
  expect tasks.map(task => task.latest) == [2160, 2880, 2880, 7200, Int.max_value()]
}

test "a latest is refused with firm, with a time, or before the deadline" {
  line = "a | 1h | due 2027-01-08 00:01"
  expect error_in("{line} | {each("firm | latest 2027-01-09", "latest 2027-01-08 | firm")}")
    == `1: a task can't have both "firm" and "latest"`
  expect error_in("{line} | latest 2027-01-07") == `1: "latest" can't be before "due"`
  expect error_in("{line} | firm | firm") == `1: "firm" is given twice`
  expect error_in("{line} | firm no").ends_with(`or focus, not "firm no"`)

  date = each("2027-01-09 12:00", "2027-01-09T12:00", "2027-01-09 24:00", "fri", "")
  expect error_in("{line} | latest {date}")
    == "1: latest should be a date with no time, not \"{date}\""
}
