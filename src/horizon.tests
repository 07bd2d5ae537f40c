import ./calendar

fn task(name: Str, due: Int, after: [Size] = []) -> Task {
  Task { name, estimate: 1, minimum: 1, due, after }
}

// The first two days of 1970, which are a Thursday and a Friday.
fn select_two_days(tasks: [Task]) -> Selection {
  select(tasks, calendar.parse("Sync | thu,fri 10:00-11:00"), Span { start: 0, end: 2880 })
}

test "the calendar is laid out up to the last deadline" {
  chosen = select_two_days([task("overdue", -5), task("soon", 660)]).week
  expect chosen.hours == [Span { start: 540, end: 660 }] and chosen.meetings.size == 1
  expect select_two_days([]).week.hours == []
}

test "a distant task is left for later, unless a nearer one waits for it" {
  selection = select_two_days([
    task("someday", 2881),
    task("groundwork", 9_000_000),
    task("library", 9_000_000, after: [1]),
    task("release", 2880, after: [2]),
  ])
  expect selection.later.map(left_out => left_out.name) == ["someday"]
  expect selection.week.tasks.map(taken => "{taken.name} {taken.after}")
    == ["groundwork []", "library [0]", "release [1]"]
  expect selection.week.hours.size == 2
}

test "a task still waits for the same one when another is left out before them" {
  taken = select_two_days([
    task("someday", 2881),
    task("code", 2880),
    task("mail", 2880),
    task("ship", 2880, after: [1]),
  ]).week.tasks
  expect taken.map(planned => "{planned.name} {planned.after}")
    == ["code []", "mail []", "ship [0]"]
}

test "a task that's on hold for a century doesn't have the calendar laid out that far" {
  on_hold = Task { ..task("groundwork", 90_000_000), not_before: 50_000_000 }
  expect select_two_days([on_hold, task("release", 2880, after: [0])]).week.hours.size == 2
}

type Day = Int where -2 <= it <= 1000
data Drawn { due: Day, from: Day?, waits_for_previous: Bool }

test "no date in the task file has the calendar laid out past the cutoff" (drawn: List<Drawn>) {
  tasks = List.filled_by(drawn.size, i => Task {
    ..task("{i}", 1440 * max(drawn[i].due, (drawn[i].from else -3) + 1)),
    not_before: 1440 * (drawn[i].from else -3),
    after: if i > 0 and drawn[i].waits_for_previous { [i - 1] } else { [] },
  })

  chosen = select_two_days(tasks).week
  expect chosen.hours.all(hours => hours.end <= 2880)
  expect chosen.meetings.all(meeting => meeting.span.start < 2880)
}
