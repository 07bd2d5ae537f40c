// Weeks and requests for other modules' tests.
import random
import ./calendar
import ./horizon { Request }
import ./notation
import ./spans { Span }
import ./task_file
import ./week { Meeting, Task, Week }

pub const monday = notation.parse_start("2027-01-11") else 0

// What the command makes of these files, for some days from `monday`.
pub fn request_for(
  task_lines: [Text],
  calendar_text: Str,
  days: Int,
  warm_up: Int = 10,
) -> Request {
  Request {
    tasks: task_file.parse(task_lines.join("\n"), warm_up),
    calendar: calendar.parse(calendar_text),
    ahead: Span { start: monday, end: monday + days * 1440 },
  }
}

// Working days from 09:00 to 17:00, with a few meetings in each and no tasks.
pub fn office_days(edit rng: random.Rng, days: Int) -> Week {
  var hours = List<Span>(), meetings = List<Meeting>()
  for day in 0..days {
    morning = day * 1440 + 540
    hours.push(Span { start: morning, end: morning + 480 })
    for _ in 0..rng.between(1, 4) {
      start = morning + 30 * rng.below(15)
      span = Span { start, end: start + 15 * rng.between(1, 4) }
      meetings.push(Meeting { name: "meeting", span, is_optional: rng.below(3) == 0 })
    }
  }

  Week { start: 0, hours, meetings, tasks: [] }
}

// A week that's known to have a plan, since its tasks are read off one. That plan has work or
// warm-up in about `percent` of the free time, and each deadline is at the end of a day.
pub fn planted_week(seed: Int, days: Int, percent: Int) -> Week {
  var rng = random.new(seed)
  empty = office_days(edit rng, days)
  var tasks = List<Task>(), ends = List<Int>()
  for gap in empty.gaps() {
    var now = gap.start
    while gap.end - now >= 30 {
      length = min(15 * rng.between(2, 14), gap.end - now)
      end = now + length * percent / 500 * 5
      resumed = tasks.size - 1 - rng.below(4)
      if resumed >= 0 and rng.below(2) == 0 and can_resume(tasks, resumed, end - now) {
        tasks[resumed].estimate += end - now - tasks[resumed].warm_up
        tasks[resumed].due = (end / 1440 + rng.below(2)) * 1440 + 1020
        ends[resumed] = end
      } else {
        tasks.push(new_task(edit rng, Span { start: now, end }, tasks.size))
        ends.push(end)
      }

      now += length
    }
  }

  add_reviews(edit rng, edit tasks, ends, empty)
  Week { ..empty, tasks }
}

fn can_resume(tasks: [Task], resumed: Int, length: Int) -> Bool {
  length - tasks[resumed].warm_up >= tasks[resumed].minimum
    and not tasks.any(task => task.after.has(resumed))
}

fn new_task(edit rng: random.Rng, block: Span, position: Int) -> Task {
  needs_focus = block.length() >= 90 and rng.below(2) == 0
  Task {
    name: "task {position}",
    estimate: block.length(),
    minimum: if needs_focus { 90 } else { min(30, block.length()) },
    warm_up: 10,
    needs_focus,
    not_before: if rng.below(6) == 0 { block.start / 1440 * 1440 } else { 0 },
    due: (block.end / 1440 + rng.below(3)) * 1440 + 1020,
    after: if position > 3 and rng.below(4) == 0 { [position - 4] } else { [] },
  }
}

// Gives some tasks a review, where the planted plan left a whole working day for it.
fn add_reviews(edit rng: random.Rng, edit tasks: List<Task>, ends: [Int], empty: Week) {
  last_day = empty.hours.size - 1
  for i, end in ends {
    is_awaited = tasks.any(task => task.after.has(i))
    has_time = min(tasks[i].due / 1440, last_day) > end / 1440
    if has_time and not is_awaited and rng.below(2) == 0 {
      tasks[i].review = 60 * rng.between(1, 8)
    }
  }
}

// The same week, with some tasks begun before it. Each takes as long as it did, warm-up included,
// so a planted week still has its plan.
pub fn partly_done(given: Week, seed: Int) -> Week {
  var rng = random.new(seed)
  tasks = given.tasks.map(task => {
    if task.minimum <= task.warm_up or rng.below(3) > 0 { return task }
    done = rng.between(1, 300)
    estimate = done + task.estimate - task.warm_up
    Task { ..task, estimate, done, minimum: task.minimum - task.warm_up }
  })

  Week { ..given, tasks }
}

// Chores and focus work that add up to `percent` of the free time, due at an even pace. Unlike a
// planted week's, their lengths owe nothing to the gaps, and there may be no plan.
pub fn mixed_week(seed: Int, days: Int, percent: Int) -> Week {
  var rng = random.new(seed)
  empty = office_days(edit rng, days)
  target = empty.gaps().sum(gap => gap.length()) * percent / 100
  var tasks = List<Task>(), total = 0
  while total < target {
    due = min(total * days / target + rng.below(4), days - 1) * 1440 + 1020
    needs_focus = rng.below(4) == 0
    estimate = if needs_focus { 30 * rng.between(3, 10) } else { 15 * rng.between(2, 10) }
    minimum = if needs_focus { 90 } else { 30 }
    tasks.push(Task { name: "task {tasks.size}", estimate, minimum, warm_up: 10, needs_focus, due })
    total += estimate
  }

  Week { ..empty, tasks }
}

// Days of short gaps with a rare long one, which are known to have a plan. Each long gap has a task
// that needs most of it, and may be due weeks later. Chores take about `percent` of the short gaps.
pub fn choppy_week(seed: Int, days: Int, percent: Int) -> Week {
  var rng = random.new(seed)
  var hours = List<Span>(), tasks = List<Task>()
  for day in 0..days {
    var now = day * 1440 + 540
    while now < day * 1440 + 960 {
      length = if rng.below(10) == 0 { 30 * rng.between(4, 8) } else { 15 * rng.between(2, 6) }
      hours.push(Span { start: now, end: now + length })
      now += length + 15 * rng.between(1, 4)
      if length >= 120 {
        tasks.push(long_task(edit rng, length, rng.between(day + 1, days) * 1440, tasks.size))
      } else if rng.below(100) < percent {
        due = min(day + rng.between(1, 5), days) * 1440
        tasks.push(Task { name: "chore", estimate: length, minimum: 30, warm_up: 10, due })
      }
    }
  }

  Week { start: 0, hours, meetings: [], tasks }
}

fn long_task(edit rng: random.Rng, gap: Int, due: Int, position: Int) -> Task {
  estimate = gap - 15 * rng.below(3)
  needs_focus = rng.below(2) == 0
  Task {
    name: "long task",
    estimate,
    minimum: if needs_focus { 90 } else { estimate },
    warm_up: 10,
    needs_focus,
    due,
    after: if position > 0 and rng.below(3) == 0 { [position - 1] } else { [] },
  }
}

// A mixed week in which many tasks can only start partway through a gap, as they wait for their
// `from` or for a review. Minimums and warm-ups vary, and a warm-up may be the longer of the two.
pub fn waiting_week(seed: Int, days: Int, percent: Int) -> Week {
  var rng = random.new(seed), given = partly_done(mixed_week(seed, days, percent), seed)
  for i, edit task in given.tasks {
    day = rng.below(task.due / 1440 + 1)
    if rng.below(2) == 0 { task.not_before = day * 1440 + 15 * rng.between(36, 58) }
    if rng.below(5) == 0 { task.review = 30 * rng.between(1, 8) }
    if i > 0 and rng.below(5) == 0 { task.after = [rng.below(i)] }
    if rng.below(3) == 0 { task.minimum = min(15 * rng.between(1, 4), task.rest()) }
    if rng.below(3) == 0 { task.warm_up = 5 * rng.below(7) }
  }

  given
}

// Days that all have the same routine of small tasks, and up to three projects that take `percent`
// of what it leaves. There's known to be a plan. A small task may start at its planted time or a
// little sooner, and is due soon after it or at the end of the day.
pub fn routine_days(seed: Int, days: Int, percent: Int) -> Week {
  var rng = random.new(seed), routine = List<Task>(), slots = List<Span>(), end = 1020
  is_scattered = rng.below(2) == 0
  for _ in 0..rng.between(2, 10) {
    if is_scattered and rng.below(3) == 0 { end -= 15 * rng.between(1, 6) }
    length = 15 * rng.between(1, 3)
    if end - length < 660 { break }
    slots.push(Span { start: end - length, end })
    routine.push(Task {
      name: "routine",
      estimate: length,
      minimum: min(length, 30),
      warm_up: 10,
      needs_focus: rng.below(10) == 0,
      not_before: end - length - if rng.below(3) == 0 { 15 * rng.below(4) } else { 0 },
      due: if rng.below(3) == 0 { end + 15 * rng.below(3) } else { 1440 },
    })

    end -= length
  }

  rng.shuffle(edit routine)
  midnights = List.filled_by(days, day => day * 1440)
  var tasks = midnights.flat_map(midnight => routine.map(task => {
    Task { ..task, not_before: midnight + task.not_before, due: midnight + task.due }
  }))

  gaps = spans.without([Span { start: 540, end: 1020 }], slots)
  daily = gaps.map(gap => gap.length() - 10).filter(work => work >= 90).sum()
  projects = rng.between(1, 3)
  for _ in 0..projects {
    needs_focus = rng.below(3) == 0
    tasks.push(Task {
      name: "project",
      estimate: daily * (days * percent / 100 / projects),
      minimum: if needs_focus { 90 } else { 30 },
      warm_up: 10,
      needs_focus,
      due: days * 1440,
    })
  }

  hours = midnights.map(midnight => Span { start: midnight + 540, end: midnight + 1020 })
  Week { start: 0, hours, meetings: [], tasks }
}
