// Writes the planner's answers for a person to read. Each may only be written if it's true.
import unicode
import ./deadlines
import ./horizon { Request }
import ./notation { clock_text, day_of, day_text, end_text, length_text, start_text }
import ./overload { Demand, Stretch }
import ./relief { Relief }
import ./slip { Slip }
import ./spans { Span }
import ./validity
import ./week { Block, Meeting, Task, Week }

// Each day that has work in it, with its meetings, and then a line for each task.
pub fn plan(week: Week, blocks: [Block]) -> Text {
  proved require validity.keeps_promises(week, blocks)

  if blocks.is_empty() { return "There's nothing to plan.\n" }
  agenda(week, blocks) + summary(week, blocks)
}

pub fn impossible(week: Week, stretches: [Stretch]) -> Text {
  proved require overload.are_overloaded(week, stretches) and validity.has_no_plan(week)

  "Impossible: the deadlines can't all hold.\n" + shortages(week, stretches)
}

pub fn fragmented(week: Week, stretches: [Stretch]) -> Text {
  proved require overload.are_short(week, stretches)

  "No plan found: there's enough free time, but in gaps that are too short.\n"
    + shortages(week, stretches)
}

pub fn not_found(week: Week, hardest: Int) -> Text {
  task = week.tasks[hardest]
  "No plan found, though no stretch has more work than free time.\n\n"
    + "This was the hardest to fit. A smaller min or a later deadline may help:\n"
    + indented([
      [
        task.name,
        length_text(task.rest()),
        "min {length_text(task.minimum)}",
        "due {end_text(task.due)}",
      ],
    ])
}

pub fn advice(week: Week, found: Relief) -> Text {
  proved require relief.is_true(week, found)

  match found {
    :enough(skip, is_settled) => {
      meetings_to_skip(skip.meetings.map(i => week.meetings[i]))
        + if is_settled { "" } else { "\nSome of these may not be needed.\n" }
    }
    :nothing_optional => "\nThere are no optional meetings to skip.\n"
    :still_overloaded(stretches) => {
      "\nSkipping every optional meeting wouldn't be enough:\n"
        + stretches.map(stretch => "  {headline(stretch)}\n").join("")
    }
    :still_no_plan => "\nNo plan was found with every optional meeting skipped, either.\n"
  }
}

// The deadlines that move, and then the plan.
pub fn slipped(request: Request, found: Slip) -> Text {
  proved require slip.is_true(request, found)

  rows: List<List<Text>> = deadlines.moved(request, found.dues).map(i => {
    task = request.tasks[i]
    [task.name, "was {end_text(task.due)}", "now {end_text(found.dues[i])}"]
  })

  which = if rows.size == 1 { "this deadline" } else { "these deadlines" }
  warning = if found.is_settled { "" } else { "\nSome of these may move more than needed.\n" }
  "Moving {which} gives a plan:\n{indented(rows)}{warning}\n{plan(found.week, found.blocks)}"
}

pub const nothing_slipped = "\nNo plan was found by moving deadlines, either.\n"

pub fn left_for_later(tasks: [Task]) -> Text {
  if tasks.is_empty() { return "" }
  "\nThese aren't planned, since they're due too far ahead (see --days):\n"
    + indented(tasks.map(task => [task.name, length_text(task.rest()), "due {end_text(task.due)}"]))
}

fn meetings_to_skip(meetings: [Meeting]) -> Text {
  which = if meetings.size == 1 { "this optional meeting" } else { "these optional meetings" }
  rows: List<List<Text>> = meetings.map(meeting => {
    [day_text(day_of(meeting.span.start)), clock_span(meeting.span), meeting.name]
  })

  "\nSkipping {which} would free enough time:\n{indented(rows)}"
}

fn shortages(week: Week, stretches: [Stretch]) -> Text {
  stretches
    .map(stretch => {
      "\n{headline(stretch)}\n" + indented(stretch.demands.map(demand => demand_row(week, demand)))
    })
    .join("")
}

fn headline(stretch: Stretch) -> Text {
  (required, free) = (length_text(stretch.required()), length_text(stretch.free))
  if stretch.span.length() == 0 {
    return "As of {start_text(stretch.span.start)}, no time is left for {required} of work."
  }

  gaps = if stretch.shortest_gap > 1 {
    " in gaps of {length_text(stretch.shortest_gap)} or more"
  } else {
    ""
  }

  short = length_text(stretch.required() - stretch.free)
  "{days_text(stretch.span)} needs {required}, and has {free} free{gaps}: {short} short."
}

fn days_text(span: Span) -> Text {
  day = day_of(span.start)
  if day != day_of(span.end - 1) { return "{start_text(span.start)} to {end_text(span.end)}" }
  if span.length() == notation.minutes_per_day {
    day_text(day)
  } else {
    "{day_text(day)} {clock_span(span)}"
  }
}

// The notes are the things that can leave a task less time than its deadline suggests.
fn demand_row(week: Week, demand: Demand) -> List<Text> {
  task = week.tasks[demand.task]
  warm_up = if demand.warm_up > 0 { " + {length_text(demand.warm_up)} warm-up" } else { "" }
  var notes: List<Text> = ["due {end_text(task.due)}"]
  if task.is_overdue(week.start) { notes.push("overdue") }
  if task.not_before > week.start { notes.push("from {start_text(task.not_before)}") }
  if task.review > 0 { notes.push("needs {length_text(task.review)} for review") }
  for earlier in task.after { notes.push("after {week.tasks[earlier].name}") }
  for later in week.tasks {
    if later.after.has(demand.task) { notes.push("before {later.name}") }
  }

  [task.name, "{length_text(demand.work)}{warm_up}", notes.join(", ")]
}

// A line of the agenda.
data Entry { span: Span, title: Text, detail: Text = "" }

fn agenda(week: Week, blocks: [Block]) -> Text {
  var entries = List<Entry>(), left = week.tasks.map(task => task.rest())
  for block in blocks {
    task = week.tasks[block.task]
    left[block.task] -= block.work
    entries.push(Entry {
      span: block.span(),
      title: task.name,
      detail: block_detail(task, block, left[block.task]),
    })
  }

  work_days = Set.of(blocks.map(block => day_of(block.start)))
  for meeting in week.meetings {
    if work_days.has(day_of(meeting.span.start)) {
      entries.push(Entry { span: meeting.span, title: "({meeting.name})" })
    }
  }

  // One table for all of the days keeps their columns in line.
  entries.sort_by(entry => entry.span.start)
  lines = indented(entries.map(entry => [clock_span(entry.span), entry.title, entry.detail]))
  var text = ""
  for i, line in lines.lines() {
    day = day_of(entries[i].span.start)
    if i == 0 or day != day_of(entries[i - 1].span.start) {
      text.add("{if i == 0 { "" } else { "\n" }}{day_text(day)}\n")
    }

    text.add("{line}\n")
  }

  text
}

fn block_detail(task: Task, block: Block, left: Int) -> Text {
  warm_up = if block.warm_up > 0 { "{length_text(block.warm_up)} warm-up + " } else { "" }
  kind = if task.needs_focus { " of focus" } else { "" }
  next = if left > 0 {
    "{length_text(left)} to go"
  } else if task.review > 0 {
    "send for review"
  } else {
    "done"
  }

  "{warm_up}{length_text(block.work)}{kind}, {next}"
}

fn summary(week: Week, blocks: [Block]) -> Text {
  working = week.clocks().working
  var rows: List<(Int, List<Text>)> = []
  for position, own in blocks.group_by(block => block.task) {
    task = week.tasks[position]
    done = working.forward(own[own.size - 1].end(), task.review)
      else panic("a plan has time for each review")
    rows.push(
      (
        done,
        [
          task.name,
          length_text(own.sum(block => block.work)),
          length_or_dash(own.sum(block => block.warm_up)),
          length_or_dash(task.review),
          end_text(done),
          end_text(task.due),
        ],
      )
    )
  }

  header: List<Text> = ["Task", "Work", "Warm-up", "Review", "Done", "Due"]
  "\n" + unicode.format_table([header] + rows.sorted_by(row => row.0).map(row => row.1), [])
}

fn length_or_dash(minutes: Int) -> Text {
  if minutes == 0 { "-" } else { length_text(minutes) }
}

// Working hours may run through midnight, and so may a block.
fn clock_span(span: Span) -> Text {
  (first, last) = (day_of(span.start), day_of(span.end - 1))
  days = if last > first { " +{last - first}d" } else { "" }
  "{clock_text(first, span.start)}-{clock_text(last, span.end)}{days}"
}

// The table also makes any control characters in a name harmless.
fn indented(rows: [List<Text>]) -> Text {
  unicode.format_table(rows, []).lines().map(line => "  {line.trim_end()}\n").join("")
}
