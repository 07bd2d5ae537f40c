// A made-up task file, calendar and command line, and what README.md says that they mean. It calls
// none of the program's code. Times are minutes since the start of Monday 2027-01-11.
import random

pub const day_minutes = 1440
pub const day_count = 14

pub data Job {
  name: Text,
  estimate: Int,
  done: Int? = none,
  due: Int,
  is_firm: Bool = false,
  latest: Int? = none,
  needs_focus: Bool = false,
  from: Int? = none,
  minimum: Int? = none,
  warm_up: Int? = none,
  review: Int = 0,
  after: List<Text> = [],
}

// Monday is 0, and each pair of weekdays is a range.
pub type Days = weekly(List<(Int, Int)>) | dated(first: Int, last: Int)

pub data Slot { days: Days, start: Int, end: Int }

pub data Event {
  name: Text,
  slot: Slot,
  is_optional: Bool = false,
  is_closed: Bool = false,
  except: List<Int> = [],
}

pub data Sketch {
  jobs: List<Job>,
  events: List<Event>,
  hours: List<Slot> = [],
  start: Int = 0,
  warm_up: Int? = none,
  days: Int? = none,
}

// An event on one of its days.
pub data Visit { name: Text, start: Int, end: Int, is_optional: Bool }

// Draws every field of both files and every option, in sizes that make all of the answers common.
pub fn draw(seed: Int) -> Sketch {
  var rng = random.new(seed)
  first_day = if rng.below(4) == 0 { rng.below(7) } else { 0 }
  var jobs = List.filled_by(rng.between(1, 5), i => draw_job(edit rng, i, first_day))
  rng.shuffle(edit jobs)
  var drawn = Sketch {
    jobs,
    events: List.filled_by(rng.below(6), i => draw_event(edit rng, i, first_day)),
    hours: draw_hours(edit rng, first_day),
    start: first_day * day_minutes + if rng.below(3) == 0 { 15 * rng.between(32, 64) } else { 0 },
    warm_up: if rng.below(3) == 0 { 15 * rng.below(3) } else { none },
    days: if rng.below(4) == 0 { rng.between(1, 5) } else { none },
  }

  for edit event in drawn.events {
    event.is_closed = not event.is_optional and rng.below(3) == 0
  }

  for edit job in drawn.jobs {
    match rng.below(6) {
      0 => job.is_firm = true
      1 => job.latest = job.due.round_up(day_minutes) + rng.below(4) * day_minutes
      else => {}
    }
  }

  for edit job in drawn.jobs {
    if rng.below(4) > 0 { continue }
    done = 15 * rng.below(8)
    job.estimate += done
    job.done = done
  }

  drawn
}

fn draw_job(edit rng: random.Rng, i: Int, first_day: Int) -> Job {
  quarters = rng.between(1, 14)
  due_day = first_day + rng.below(if rng.below(5) == 0 { 7 } else { 4 })
  due = due_day * day_minutes + if rng.below(4) == 0 { 30 * rng.between(22, 36) } else { 1440 }
  from = rng.between(first_day, due_day) * day_minutes + rng.below(2) * 30 * rng.between(16, 30)
  Job {
    name: "job {i}",
    estimate: 15 * quarters,
    due,
    needs_focus: rng.below(3) == 0,
    from: if rng.below(4) == 0 and from < due { from } else { none },
    minimum: if rng.below(2) == 0 { 15 * rng.between(1, quarters) } else { none },
    warm_up: if rng.below(3) == 0 { 15 * rng.below(3) } else { none },
    review: if rng.below(4) == 0 { 30 * rng.between(1, 8) } else { 0 },
    after: List.filled_by(i, earlier => "job {earlier}").filter(_ => rng.below(5) == 0),
  }
}

fn draw_event(edit rng: random.Rng, i: Int, first_day: Int) -> Event {
  day = first_day + rng.below(4)
  days: Days = match rng.below(4) {
    0 => :dated(day, day + rng.below(2))
    1 => :weekly([(rng.below(7), rng.below(7)), (day % 7, day % 7)])
    else => :weekly([(0, 4)])
  }

  start = 15 * rng.between(34, 66)
  is_all_day = days is :dated(_, _) and rng.below(3) == 0
  Event {
    name: "event {i}",
    slot: if is_all_day {
      Slot { days, start: 0, end: day_minutes }
    } else {
      Slot { days, start, end: start + 15 * rng.between(1, 10) }
    },
    is_optional: rng.below(2) == 0,
    except: List.filled_by(rng.below(3), _ => first_day + rng.below(5)),
  }
}

fn draw_hours(edit rng: random.Rng, first_day: Int) -> List<Slot> {
  weekdays: Days = :weekly([(0, 4)])
  every_day: Days = :weekly([(6, 5)])
  var hours: List<Slot> = match rng.below(6) {
    0 => [
      Slot { days: weekdays, start: 540, end: 720 },
      Slot { days: weekdays, start: 780, end: 1020 },
    ]
    1 => [Slot { days: :weekly([(6, 1), (3, 3)]), start: 600, end: 900 }]
    2 => [
      Slot { days: every_day, start: 0, end: 120 },
      Slot { days: every_day, start: 1320, end: 1440 },
    ]
    else => []
  }

  day = first_day + rng.below(4)
  if rng.below(4) == 0 {
    hours.push(Slot { days: :dated(day, day), start: 960, end: 1140 })
  }

  hours
}

pub const weekday_names: [Str; 7] = ["Mon", "Tue", "Wed", "Thu", "Fri", "Sat", "Sun"]

pub fn date(day: Int) -> Text { "2027-01-{11 + day}" }

pub fn clock(minute: Int) -> Text { "{(minute / 60).zero_pad(2)}:{(minute % 60).zero_pad(2)}" }

// A date by itself stands for `usual_clock` on that day.
fn moment(time: Int, usual_clock: Int) -> Text {
  if time % day_minutes == 0 { return date((time - usual_clock) / day_minutes) }
  "{date(time / day_minutes)}T{clock(time % day_minutes)}"
}

fn Slot.text(self) -> Text {
  days = match @days {
    :dated(first, last) => if first == last { date(first) } else { "{date(first)}..{date(last)}" }
    :weekly(ranges) => ranges.map(((first, last)) => weekday_range(first, last)).join(",")
  }

  if @end - @start == day_minutes { days } else { "{days} {clock(@start)}-{clock(@end)}" }
}

fn weekday_range(first: Int, last: Int) -> Text {
  (from, to) = (weekday_names[first].lower_ascii(), weekday_names[last].lower_ascii())
  if first == last { from } else { "{from}-{to}" }
}

pub fn Sketch.task_file(self) -> Text {
  var text = ""
  for job in @jobs {
    text.add("{job.name} | {job.estimate}m | due {moment(job.due, day_minutes)}")
    if job.done is some(done) { text.add(" | done {done}m") }
    if job.is_firm { text.add(" | firm") }
    if job.latest is some(latest) { text.add(" | latest {moment(latest, day_minutes)}") }
    if job.needs_focus { text.add(" | focus") }
    if job.from is some(from) { text.add(" | from {moment(from, 0)}") }
    if job.minimum is some(minimum) { text.add(" | min {minimum}m") }
    if job.warm_up is some(warm_up) { text.add(" | warm-up {warm_up}m") }
    if job.review > 0 { text.add(" | review {job.review}m") }
    for name in job.after { text.add(" | after {name}") }
    text.add("\n")
  }

  text
}

pub fn Sketch.calendar(self) -> Text {
  var text = @hours.map(slot => "hours {slot.text()}\n").join("")
  for event in @events {
    text.add("{event.name} | {event.slot.text()}")
    if event.is_optional { text.add(" | optional") }
    if event.is_closed { text.add(" | closed") }
    if not event.except.is_empty() { text.add(" | except {event.except.map(date).join(" ")}") }
    text.add("\n")
  }

  text
}

pub fn Sketch.options(self) -> Text {
  var text = "--from {moment(@start, 0)}"
  if @warm_up is some(warm_up) { text.add(" --warm-up {warm_up}m") }
  if @days is some(days) { text.add(" --days {days}") }
  text
}

pub fn Sketch.job(self, name: Str) -> Job {
  @jobs.first_where(job => job.name == name) else panic("no job is named {name}")
}

pub fn Job.rest(self) -> Int { @estimate - (@done else 0) }

pub fn Job.least_work(self) -> Int {
  @minimum else min(@rest(), if @needs_focus { 90 } else { 30 })
}

pub fn Sketch.warm_up_of(self, job: Job) -> Int { job.warm_up else @warm_up else 10 }

pub fn Sketch.first_warm_up_of(self, job: Job) -> Int {
  if job.rest() < job.estimate { @warm_up_of(job) } else { 0 }
}

// The least that a gap has to hold, to be of use to the job.
pub fn Sketch.least_gap(self, job: Job) -> Int { @first_warm_up_of(job) + job.least_work() }

fn Sketch.horizon(self) -> Int { (@start / day_minutes + (@days else 365)) * day_minutes }

pub fn Sketch.is_planned(self, job: Job) -> Bool {
  job.due <= @horizon() or @jobs.any(later => later.after.has(job.name) and @is_planned(later))
}

pub fn Sketch.planned_jobs(self) -> List<Job> { @jobs.filter(job => @is_planned(job)) }

fn Days.has(self, day: Int) -> Bool {
  match self {
    :dated(first, last) => first <= day <= last
    :weekly(ranges) => ranges.any(((first, last)) => {
      if first <= last { first <= day % 7 <= last } else { day % 7 >= first or day % 7 <= last }
    })
  }
}

// The meetings from the start to the last deadline that matters.
pub fn Sketch.visits(self) -> List<Visit> {
  last = @planned_jobs().map(job => min(job.due, @horizon())).max() else 0
  var visits = List<Visit>()
  for day in 0..day_count {
    for event in @events {
      (start, end) = (day * day_minutes + event.slot.start, day * day_minutes + event.slot.end)
      if event.slot.days.has(day)
          and not event.except.has(day)
          and max(start, @start) < min(end, last) {
        visits.push(Visit { name: event.name, start, end, is_optional: event.is_optional })
      }
    }
  }

  visits
}

// Whether each minute of the fortnight is a working one, and whether it's free.
pub data Minutes { working: List<Bool>, free: List<Bool> }

pub fn Sketch.minutes(self) -> Minutes {
  var hours = copy @hours, working = List.filled(day_count * day_minutes, false)
  if hours.all(slot => slot.days is :dated(_, _)) {
    hours.push(Slot { days: :weekly([(0, 4)]), start: 9 * 60, end: 17 * 60 })
  }

  for slot in hours { mark(edit working, slot, [], true) }
  for event in @events {
    if event.is_closed { mark(edit working, event.slot, event.except, false) }
  }

  working[..@start].fill(false)
  var free = copy working
  for event in @events { mark(edit free, event.slot, event.except, false) }
  Minutes { working, free }
}

fn mark(edit minutes: List<Bool>, slot: Slot, except: [Int], value: Bool) {
  for day in 0..day_count {
    if slot.days.has(day) and not except.has(day) {
      minutes[day * day_minutes + slot.start..day * day_minutes + slot.end].fill(value)
    }
  }
}

// When `count` of the marked minutes have gone by since `time`, or else the end of the fortnight.
pub fn after(marked: [Bool], time: Int, count: Int) -> Int {
  var now = time, left = count
  while left > 0 and now < marked.size {
    if marked[now] { left -= 1 }
    now += 1
  }

  now
}

// The last time that leaves `count` of the marked minutes before `time`, or else 0.
fn before(marked: [Bool], time: Int, count: Int) -> Int {
  var now = time, left = count
  while left > 0 and now > 0 {
    now -= 1
    if marked[now] { left -= 1 }
  }

  now
}

// When the job could start, if the jobs that it waits for had all of the free time.
pub fn Sketch.earliest_start(self, minutes: Minutes, job: Job) -> Int {
  var start = max(@start, job.from else 0)
  for name in job.after {
    earlier = @job(name)
    sent = after(minutes.free, @earliest_start(minutes, earlier), earlier.rest())
    start = max(start, after(minutes.working, sent, earlier.review))
  }

  start
}

// When its work has to end, if the jobs that wait for it had all of the free time.
pub fn Sketch.latest_end(self, minutes: Minutes, job: Job) -> Int {
  var done = job.due
  for later in @waiting_for(job) {
    done = min(done, before(minutes.free, @latest_end(minutes, later), later.rest()))
  }

  before(minutes.working, done, job.review)
}

pub fn Sketch.waiting_for(self, job: Job) -> List<Job> {
  @planned_jobs().filter(later => later.after.has(job.name))
}

// The lengths of the runs of free minutes between two times, longest first.
pub fn Minutes.gaps(self, from: Int, to: Int) -> List<Int> {
  runs = @free[from..max(from, to)].split_where(is_free => not is_free)
  runs.map(run => run.size).filter(length => length > 0).sorted().reversed()
}

// The same sketch, after taking the advice to skip these.
pub fn Sketch.skipping(self, visits: [Visit]) -> Sketch {
  events = @events.map(event => {
    skipped = visits.filter(visit => visit.name == event.name)
    Event { ..event, except: event.except + skipped.map(visit => visit.start / day_minutes) }
  })

  Sketch { ..self, events }
}

// The same sketch, with no day in `--days` that's past the fortnight.
pub fn Sketch.within_fortnight(self) -> Sketch {
  Sketch { ..self, days: @days else day_count - @start / day_minutes }
}

// The deadlines that `--slip` may give the job, in order.
pub fn Sketch.later_dues(self, job: Job) -> List<Int> {
  List.filled_by(day_count, day => (day + 1) * day_minutes).filter(due => {
    not job.is_firm and job.due < due <= min(@horizon(), job.latest else due)
  })
}

// The same sketch, after writing this deadline into the task file.
pub fn Sketch.with_due(self, name: Str, due: Int) -> Sketch {
  Sketch { ..self, jobs: @jobs.map(job => if job.name == name { Job { ..job, due } } else { job }) }
}
