// Writes the planner's answers for a person to read.
import unicode
import ./notation { clock_text, day_of, day_text, end_text, length_text }
import ./spans { Span }
import ./week { Block, Task, Week }

// Each day that has work in it, with its meetings, and then a line for each task.
pub fn plan(week: Week, blocks: [Block]) -> Text {
  if blocks.is_empty() { return "There's nothing to plan.\n" }
  agenda(week, blocks) + summary(week, blocks)
}

pub fn left_for_later(tasks: [Task]) -> Text {
  if tasks.is_empty() { return "" }
  "\nThese aren't planned, since they're due too far ahead (see --days):\n"
    + indented(tasks.map(task => [
      task.name,
      length_text(task.estimate),
      "due {end_text(task.due)}",
    ]))
}

// A line of the agenda.
data Entry { span: Span, title: Text, detail: Text = "" }

fn agenda(week: Week, blocks: [Block]) -> Text {
  var entries = List<Entry>(), left = week.tasks.map(task => task.estimate)
  for block in blocks {
    task = week.tasks[block.task]
    left[block.task] -= block.work
    span = Span { start: block.start, end: block.end() }
    entries.push(Entry {
      span,
      title: task.name,
      detail: block_detail(task, block, left[block.task]),
    })
  }

  work_days = Set.of(blocks.map(block => day_of(block.start)))
  for meeting in week.meetings {
    if work_days.has(day_of(meeting.span.start)) {
      entries.push(Entry { span: meeting.span, title: "({meeting.name})" })
    }
  }

  // One table for all of the days keeps their columns in line.
  entries.sort_by(entry => entry.span.start)
  lines = indented(entries.map(entry => [clock_span(entry.span), entry.title, entry.detail]))
  var text = ""
  for i, line in lines.lines() {
    day = day_of(entries[i].span.start)
    if i == 0 or day != day_of(entries[i - 1].span.start) {
      text.add("{if i == 0 { "" } else { "\n" }}{day_text(day)}\n")
    }

    text.add("{line}\n")
  }

  text
}

fn block_detail(task: Task, block: Block, left: Int) -> Text {
  warm_up = if block.warm_up > 0 { "{length_text(block.warm_up)} warm-up + " } else { "" }
  kind = if task.needs_focus { " of focus" } else { "" }
  next = if left > 0 {
    "{length_text(left)} to go"
  } else if task.review > 0 {
    "send for review"
  } else {
    "done"
  }

  "{warm_up}{length_text(block.work)}{kind}, {next}"
}

fn summary(week: Week, blocks: [Block]) -> Text {
  working = week.clocks().working
  var rows: List<(Int, List<Text>)> = []
  for position, own in blocks.group_by(block => block.task) {
    task = week.tasks[position]
    done = working.forward(own[own.size - 1].end(), task.review)
      else panic("a plan has time for each review")
    rows.push(
      (
        done,
        [
          task.name,
          length_text(own.sum(block => block.work)),
          length_or_dash(own.sum(block => block.warm_up)),
          length_or_dash(task.review),
          end_text(done),
          end_text(task.due),
        ],
      )
    )
  }

  header: List<Text> = ["Task", "Work", "Warm-up", "Review", "Done", "Due"]
  "\n" + unicode.format_table([header] + rows.sorted_by(row => row.0).map(row => row.1), [])
}

fn length_or_dash(minutes: Int) -> Text {
  if minutes == 0 { "-" } else { length_text(minutes) }
}

// Working hours may run through midnight, and so may a block.
fn clock_span(span: Span) -> Text {
  (first, last) = (day_of(span.start), day_of(span.end - 1))
  days = if last > first { " +{last - first}d" } else { "" }
  "{clock_text(first, span.start)}-{clock_text(last, span.end)}{days}"
}

// The table also makes any control characters in a name harmless.
fn indented(rows: [List<Text>]) -> Text {
  unicode.format_table(rows, []).lines().map(line => "  {line.trim_end()}\n").join("")
}
