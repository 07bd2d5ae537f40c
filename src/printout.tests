// Reads what the command printed for a sketch, and judges it by the sketch's own numbers. So it
// covers the code on both sides of the proofs: reading the files, laying them out, and printing.
import ./sketch { Job, Minutes, Sketch, day_minutes }

// The cells of each line of each paragraph.
pub fn paragraphs(text: Str) -> List<List<List<Text>>> {
  text.split_text("\n\n").map(paragraph => paragraph.lines().map(cells))
}

fn cells(line: Str) -> List<Text> {
  line.split_text("  ").filter(cell => not cell.is_blank()).map(cell => Text(cell.trim()))
}

fn length_text(minutes: Int) -> Text {
  hours = if minutes >= 60 { "{minutes / 60}h" } else { "" }
  if minutes >= 60 and minutes % 60 == 0 { hours } else { "{hours}{minutes % 60}m" }
}

fn day_text(day: Int) -> Text { "{sketch.weekday_names[day % 7]} {sketch.date(day)}" }

fn end_text(time: Int) -> Text {
  if time % day_minutes == 0 { return day_text(time / day_minutes - 1) }
  "{day_text(time / day_minutes)} {sketch.clock(time % day_minutes)}"
}

fn number(text: Str) -> Int { text.to_int() else panic("{text} isn't a number") }

fn read_day(text: Str) -> Int {
  day = number(text.last_bytes(2)) - 11
  expect text == day_text(day)
  day
}

fn read_clock(text: Str) -> Int { number(text[..2]) * 60 + number(text[3..]) }

// Reads 09:00-10:00 or 23:00-01:00 +1d.
fn read_times(day: Int, text: Str) -> (Int, Int) {
  last_day = if text.size > 11 { day + number(text[13..text.size - 1]) } else { day }
  (day * day_minutes + read_clock(text[..5]), last_day * day_minutes + read_clock(text[6..11]))
}

// A line of the agenda.
data Line { start: Int, end: Int, title: Text, detail: Text }

pub fn check_plan(given: Sketch, printed: [List<List<Text>>]) {
  jobs = given.planned_jobs()
  if jobs.is_empty() {
    expect printed == [[["There's nothing to plan."]]]
    return
  }

  lines = read_agenda(printed[..printed.size - 1])
  expect lines.map(line => line.start).is_sorted()
  blocks = lines.filter(line => not line.title.starts_with("("))
  expect blocks.all(block => jobs.any(job => job.name == block.title))
  for i in 1..blocks.size { expect blocks[i - 1].end <= blocks[i].start }

  days = Set.of(blocks.map(block => block.start / day_minutes))
  visits = given.visits().filter(visit => days.has(visit.start / day_minutes))
  meetings = lines.filter(line => line.title.starts_with("("))
  expect meetings.map(line => (line.start, line.end, line.title)).sorted()
    == visits.map(visit => (visit.start, visit.end, "({visit.name})")).sorted()

  minutes = given.minutes()
  rows = jobs.map(job => check_job(given, minutes, blocks, job))
  summary = printed[printed.size - 1]
  expect summary[0] == ["Task", "Work", "Warm-up", "Review", "Done", "Due"]
  expect summary[1..].sorted() == rows.sorted()
  expect summary[1..].map(row => done_at(minutes, blocks, given.job(row[0]))).is_sorted()
}

fn read_agenda(days: [List<List<Text>>]) -> List<Line> {
  days.flat_map(rows => rows[1..].map(row => {
    (start, end) = read_times(read_day(rows[0][0]), row[0])
    Line { start, end, title: row[1], detail: row[2..].join("") }
  }))
}

// Checks the job's blocks, and returns the row that the closing table should have for it.
fn check_job(given: Sketch, minutes: Minutes, blocks: [Line], job: Job) -> List<Text> {
  var left = job.estimate, warm_ups = 0
  for i, block in blocks.filter(line => line.title == job.name) {
    expect not minutes.free[block.start..block.end].has(false)
    expect block.start >= (job.from else 0)
    for name in job.after {
      expect block.start >= done_at(minutes, blocks, given.job(name))
    }

    warm_up = if i == 0 { 0 } else { given.warm_up_of(job) }
    work = block.end - block.start - warm_up
    expect work >= job.least_work()
    left -= work
    warm_ups += warm_up
    expect block.detail == detail_text(job, warm_up, work, left)
  }

  done = done_at(minutes, blocks, job)
  expect left == 0 and done <= job.due
  [
    job.name,
    length_text(job.estimate),
    if warm_ups > 0 { length_text(warm_ups) } else { "-" },
    if job.review > 0 { length_text(job.review) } else { "-" },
    end_text(done),
    end_text(job.due),
  ]
}

fn done_at(minutes: Minutes, blocks: [Line], job: Job) -> Int {
  last = blocks.last_where(block => block.title == job.name) else panic("{job.name} has no block")
  sketch.after(minutes.working, last.end, job.review)
}

fn detail_text(job: Job, warm_up: Int, work: Int, left: Int) -> Text {
  var text = if warm_up > 0 { "{length_text(warm_up)} warm-up + " } else { "" }
  text.add(length_text(work))
  if job.needs_focus { text.add(" of focus") }
  if left > 0 { return "{text}, {length_text(left)} to go" }
  if job.review > 0 { "{text}, send for review" } else { "{text}, done" }
}

// Checks the list of tasks that are due too far ahead, and returns the paragraphs before it.
pub fn before_later_tasks(given: Sketch, stdout: Str) -> List<List<List<Text>>> {
  (answer, list) =
    stdout.cut_text("\nThese aren't planned, since they're due too far ahead (see --days):\n")
  later = given.jobs.filter(job => not given.is_planned(job))
  rows: List<List<Text>> =
    later.map(job => [job.name, length_text(job.estimate), "due {end_text(job.due)}"])
  expect (list else "").lines().map(cells).sorted() == rows.sorted()
  paragraphs(answer)
}
