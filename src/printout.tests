// Reads what the command printed for a sketch, and judges it by the sketch's own numbers. So it
// covers the code on both sides of the proofs: reading the files, laying them out, and printing.
import ./sketch { Job, Minutes, Sketch, Visit, day_minutes }

// The cells of each of its lines.
pub type Paragraph = List<List<Text>>

fn paragraphs(text: Str) -> List<Paragraph> {
  text.split_text("\n\n").map(paragraph => paragraph.lines().map(cells))
}

fn cells(line: Str) -> List<Text> {
  line.split_text("  ").filter(cell => not cell.is_blank()).map(cell => Text(cell.trim()))
}

fn length_text(minutes: Int) -> Text {
  hours = if minutes >= 60 { "{minutes / 60}h" } else { "" }
  if minutes >= 60 and minutes % 60 == 0 { hours } else { "{hours}{minutes % 60}m" }
}

fn day_text(day: Int) -> Text { "{sketch.weekday_names[day % 7]} {sketch.date(day)}" }

fn start_text(time: Int) -> Text {
  if time % day_minutes == 0 { day_text(time / day_minutes) } else { end_text(time) }
}

fn end_text(time: Int) -> Text {
  if time % day_minutes == 0 { return day_text(time / day_minutes - 1) }
  "{day_text(time / day_minutes)} {sketch.clock(time % day_minutes)}"
}

fn number(text: Str) -> Int { text.to_int() else panic("{text} isn't a number") }

fn read_day(text: Str) -> Int {
  day = number(text.last_bytes(2)) - 11
  expect text == day_text(day)
  day
}

fn read_clock(text: Str) -> Int { number(text[..2]) * 60 + number(text[3..]) }

// Reads 09:00-10:00 or 23:00-01:00 +1d.
fn read_times(day: Int, text: Str) -> (Int, Int) {
  last_day = if text.size > 11 { day + number(text[13..text.size - 1]) } else { day }
  (day * day_minutes + read_clock(text[..5]), last_day * day_minutes + read_clock(text[6..11]))
}

// A line of the agenda.
data Line { start: Int, end: Int, title: Text, detail: Text }

pub fn check_plan(given: Sketch, printed: [Paragraph]) {
  jobs = given.planned_jobs()
  if jobs.is_empty() {
    expect printed == [[["There's nothing to plan."]]]
    return
  }

  lines = read_agenda(printed[..printed.size - 1])
  expect lines.map(line => line.start).is_sorted()
  blocks = lines.filter(line => not line.title.starts_with("("))
  expect blocks.all(block => jobs.any(job => job.name == block.title))
  for i in 1..blocks.size { expect blocks[i - 1].end <= blocks[i].start }

  days = Set.of(blocks.map(block => block.start / day_minutes))
  visits = given.visits().filter(visit => days.has(visit.start / day_minutes))
  meetings = lines.filter(line => line.title.starts_with("("))
  expect meetings.map(line => (line.start, line.end, line.title)).sorted()
    == visits.map(visit => (visit.start, visit.end, "({visit.name})")).sorted()

  minutes = given.minutes()
  rows = jobs.map(job => check_job(given, minutes, blocks, job))
  summary = printed[printed.size - 1]
  expect summary[0] == ["Task", "Work", "Warm-up", "Review", "Done", "Due"]
  expect summary[1..].sorted() == rows.sorted()
  expect summary[1..].map(row => done_at(minutes, blocks, given.job(row[0]))).is_sorted()
}

fn read_agenda(days: [Paragraph]) -> List<Line> {
  days.flat_map(rows => rows[1..].map(row => {
    (start, end) = read_times(read_day(rows[0][0]), row[0])
    Line { start, end, title: row[1], detail: row[2..].join("") }
  }))
}

// Checks the job's blocks, and returns the row that the closing table should have for it.
fn check_job(given: Sketch, minutes: Minutes, blocks: [Line], job: Job) -> List<Text> {
  var left = job.rest(), warm_ups = 0
  for i, block in blocks.filter(line => line.title == job.name) {
    expect not minutes.free[block.start..block.end].has(false)
    expect block.start >= (job.from else 0)
    for name in job.after {
      expect block.start >= done_at(minutes, blocks, given.job(name))
    }

    warm_up = if i == 0 { given.first_warm_up_of(job) } else { given.warm_up_of(job) }
    work = block.end - block.start - warm_up
    expect work >= job.least_work()
    left -= work
    warm_ups += warm_up
    expect block.detail == detail_text(job, warm_up, work, left)
  }

  done = done_at(minutes, blocks, job)
  expect left == 0 and done <= job.due
  [
    job.name,
    length_text(job.rest()),
    if warm_ups > 0 { length_text(warm_ups) } else { "-" },
    if job.review > 0 { length_text(job.review) } else { "-" },
    end_text(done),
    end_text(job.due),
  ]
}

fn done_at(minutes: Minutes, blocks: [Line], job: Job) -> Int {
  last = blocks.last_where(block => block.title == job.name) else panic("{job.name} has no block")
  sketch.after(minutes.working, last.end, job.review)
}

fn detail_text(job: Job, warm_up: Int, work: Int, left: Int) -> Text {
  var text = if warm_up > 0 { "{length_text(warm_up)} warm-up + " } else { "" }
  text.add(length_text(work))
  if job.needs_focus { text.add(" of focus") }
  if left > 0 { return "{text}, {length_text(left)} to go" }
  if job.review > 0 { "{text}, send for review" } else { "{text}, done" }
}

// Checks the list of tasks that are due too far ahead, and returns the paragraphs before it.
pub fn before_later_tasks(given: Sketch, stdout: Str) -> List<Paragraph> {
  (answer, list) =
    stdout.cut_text("\nThese aren't planned, since they're due too far ahead (see --days):\n")
  later = given.jobs.filter(job => not given.is_planned(job))
  rows: List<List<Text>> =
    later.map(job => [job.name, length_text(job.rest()), "due {end_text(job.due)}"])
  expect (list else "").lines().map(cells).sorted() == rows.sorted()
  paragraphs(answer)
}

fn read_length(text: Str) -> Int {
  (hours, minutes) = text.trim_suffix("m").cut('h')
  total = if minutes is some(rest) { number(hours) * 60 + number("0{rest}") } else { number(hours) }
  expect text == length_text(total)
  total
}

// A day by itself stands for `usual_clock` on that day.
fn read_moment(text: Str, usual_clock: Int) -> Int {
  read_day(text[..14]) * day_minutes
    + if text.size > 14 { read_clock(text[15..]) } else { usual_clock }
}

fn read_stretch(text: Str) -> (Int, Int) {
  if text.cut_text(" to ") is (from, some(to)) {
    return (read_moment(from, 0), read_moment(to, day_minutes))
  }

  read_times(read_day(text[..14]), if text.size > 14 { text[15..] } else { "00:00-24:00" })
}

// Returns the text before `mark`, and the text after it.
fn around(text: Str, mark: Str) -> (Str, Str) {
  (head, some(tail)) = text.cut_text(mark) else panic("\"{text}\" lacks \"{mark}\"")
  (head, tail)
}

data Headline { start: Int, end: Int, required: Int, free: Int, shortest_gap: Int = 1 }

fn read_headline(text: Str) -> Headline {
  if text.strip_prefix("As of ") is some(rest) {
    (time, work) = around(rest.trim_suffix(" of work."), ", no time is left for ")
    start = read_moment(time, 0)
    return Headline { start, end: start, required: read_length(work), free: 0 }
  }

  (days, numbers) = around(text, " needs ")
  (required, supply) = around(numbers, ", and has ")
  (free, remarks) = around(supply, " free")
  (gaps, short) = around(remarks, ": ")
  (start, end) = read_stretch(days)
  expect short == "{length_text(read_length(required) - read_length(free))} short."
  Headline {
    start,
    end,
    required: read_length(required),
    free: read_length(free),
    shortest_gap: if gaps.is_empty() {
      1
    } else {
      read_length(gaps.trim_prefix(" in gaps of ").trim_suffix(" or more"))
    },
  }
}

// Each paragraph is a headline and its tasks. `is_overload` is false if it's the gaps that are
// short.
pub fn check_stretches(given: Sketch, printed: [Paragraph], is_overload: Bool) {
  minutes = given.minutes()
  var listed = Set<Text>(), last_end = given.start
  expect not printed.is_empty()
  for rows in printed {
    stretch = read_headline(rows[0][0])
    expect last_end <= stretch.start <= stretch.end
    last_end = stretch.end

    gaps = minutes.gaps(stretch.start, stretch.end)
    expect stretch.free == gaps.filter(length => length >= stretch.shortest_gap).sum()
    expect stretch.required > stretch.free
    expect (stretch.required > gaps.sum()) == is_overload
      and (stretch.shortest_gap == 1) == is_overload
    expect stretch.required == rows[1..].sum(row => check_demand(given, minutes, stretch, row))
    for row in rows[1..] { expect listed.add(row[0]) }
  }
}

// Checks a task's row under a headline, and returns the minutes that it gives.
fn check_demand(given: Sketch, minutes: Minutes, stretch: Headline, row: [Text]) -> Int {
  job = given.job(row[0])
  expect given.is_planned(job) and given.least_gap(job) >= stretch.shortest_gap
  (start, end) = (given.earliest_start(minutes, job), given.latest_end(minutes, job))
  expect stretch.start <= start and end <= stretch.end

  (work, extra) = row[1].trim_suffix(" warm-up").cut_text(" + ")
  expect work == length_text(job.rest())
  first = given.first_warm_up_of(job)
  warm_ups = read_length(extra else "0m") - first
  expect warm_ups >= 0
  if warm_ups > 0 {
    // With any fewer resumes, even the longest gaps are too short.
    (cost, gaps) = (given.warm_up_of(job), minutes.gaps(start, end))
    expect warm_ups % cost == 0 and warm_ups / cost < minutes.gaps(stretch.start, stretch.end).size
    for resumes in 0..warm_ups / cost {
      expect gaps.first_items(resumes + 1).sum() < job.rest() + first + resumes * cost
    }
  }

  expect row[2].split_text(", ").map(note => Text(note)).sorted() == notes(given, job).sorted()
  job.rest() + first + warm_ups
}

fn notes(given: Sketch, job: Job) -> List<Text> {
  var all: List<Text> = ["due {end_text(job.due)}"]
  if job.due <= given.start { all.push("overdue") }
  if job.from is some(from) and from > given.start { all.push("from {start_text(from)}") }
  if job.review > 0 { all.push("needs {length_text(job.review)} for review") }
  all
    + job.after.map(name => "after {name}")
    + given.waiting_for(job).map(later => "before {later.name}")
}

// "No plan found" says that no stretch has more work than free time.
pub fn check_nothing_is_overloaded(given: Sketch) {
  minutes = given.minutes()
  needs = given.planned_jobs().map(job => {
    least = job.rest() + given.first_warm_up_of(job)
    (given.earliest_start(minutes, job), given.latest_end(minutes, job), least)
  })

  for (from, _, _) in needs {
    for (_, to, _) in needs {
      work = needs.sum(((start, end, least)) => if from <= start and end <= to { least } else { 0 })
      expect work <= minutes.gaps(from, to).sum()
    }
  }
}

pub fn check_hardest(given: Sketch, printed: [Paragraph]) {
  job = given.job(printed[0][1][0])
  expect given.is_planned(job)
  expect printed == [
    [
      ["This was the hardest to fit. A smaller min or a later deadline may help:"],
      [
        job.name,
        length_text(job.rest()),
        "min {length_text(job.least_work())}",
        "due {end_text(job.due)}",
      ],
    ],
  ]
}

// Each row has to be a different optional meeting.
pub fn read_skipped(given: Sketch, rows: [List<Text>]) -> List<Visit> {
  visits = rows.map(row => {
    (start, end) = read_times(read_day(row[0]), row[1])
    Visit { name: row[2], start, end, is_optional: true }
  })

  expect Set.of(visits).size == visits.size and Set.of(given.visits()).has_all(Set.of(visits))
  visits
}

pub data Move { job: Job, due: Int }

// Each row has to be an allowed move, and they have to be in the file's order.
pub fn read_moves(given: Sketch, printed: Str) -> List<Move> {
  (heading, rows) = (printed.lines()[0], printed.lines()[1..].map(cells))
  which = if rows.size == 1 { "this deadline" } else { "these deadlines" }
  expect heading == "Moving {which} gives a plan:"
  expect rows.map(row => row[0])
    == given.jobs.map(job => job.name).filter(name => rows.any(row => row[0] == name))

  rows.map(row => {
    (job, due) = (given.job(row[0]), read_moment(row[2].trim_prefix("now "), day_minutes))
    expect row[1..] == ["was {end_text(job.due)}", "now {end_text(due)}"]
    expect given.later_dues(job).has(due)
    Move { job, due }
  })
}
