// A slow planner for tiny weeks, which tries everything a minute at a time. It's written from the
// rules in NOTES.md, and calls none of the program's code.
import random
import ./spans { Span }
import ./week { Meeting, Task, Week }

const last_minute = 20

// Two days of nine minutes, with up to three meetings and four tasks.
pub fn tiny_week(seed: Int) -> Week {
  var rng = random.new(seed)
  meetings = List.filled_by(rng.below(4), i => {
    start = rng.below(last_minute)
    span = Span { start, end: start + rng.between(1, 3) }
    Meeting { name: "meeting {i}", span, is_optional: rng.below(3) > 0 }
  })

  var tasks = List.filled_by(rng.between(1, 4), i => {
    estimate = rng.between(1, 6)
    Task {
      name: "task {i}",
      estimate,
      minimum: rng.between(1, estimate),
      warm_up: rng.below(3),
      needs_focus: rng.below(3) == 0,
      not_before: if rng.below(3) == 0 { rng.below(12) } else { 0 },
      due: if rng.below(2) == 0 { last_minute } else { rng.below(last_minute) },
      review: if rng.below(4) == 0 { rng.between(1, 4) } else { 0 },
      after: List.filled_by(i, earlier => Size(earlier)).filter(_ => rng.below(5) == 0),
    }
  })

  for edit task in tasks {
    done = if rng.below(4) == 0 { rng.between(1, 6) } else { 0 }
    task = Task { ..task, estimate: task.estimate + done, done }
  }

  hours = [Span { start: 0, end: 9 }, Span { start: 11, end: last_minute }]
  Week { start: 0, hours, meetings, tasks }
}

pub fn free_minutes(given: Week, from: Int, to: Int) -> Int {
  count_minutes(from, to, minute => {
    is_working(given, minute)
      and not given.meetings.any(meeting => meeting.span.start <= minute < meeting.span.end)
  })
}

fn is_working(given: Week, minute: Int) -> Bool {
  given.hours.any(hours => hours.start <= minute < hours.end)
}

fn count_minutes(from: Int, to: Int, counts: fn(Int) -> Bool) -> Int {
  var total = 0
  for minute in from..to {
    if counts(minute) { total += 1 }
  }

  total
}

// How much of a task is worked, and when its last block ended.
data Progress { worked: Int, ended: Int }

pub fn has_plan(given: Week) -> Bool {
  var tried = Set<(Int, List<Progress>)>()
  can_finish(
    given,
    0,
    given.tasks.map(task => Progress { worked: task.done, ended: 0 }),
    edit tried,
  )
}

fn can_finish(
  given: Week,
  now: Int,
  progress: [Progress],
  edit tried: Set<(Int, List<Progress>)>,
) -> Bool {
  if now == last_minute {
    return count_minutes(0, progress.size, i => not is_done(given, progress, i, given.tasks[i].due))
      == 0
  }

  if not tried.add((now, copy progress)) { return false }
  for i, task in given.tasks {
    if now < task.not_before { continue }
    if not task.after.all(earlier => is_done(given, progress, earlier, now)) { continue }
    for work in task.minimum..=task.estimate - progress[i].worked {
      end = now + work + (if progress[i].worked > 0 { task.warm_up } else { 0 })
      if end > task.due or free_minutes(given, now, end) < end - now { break }
      var next = copy progress
      worked = progress[i].worked + work
      next[i] = Progress { worked, ended: if worked == task.estimate { end } else { 0 } }
      if can_finish(given, end, next, edit tried) { return true }
    }
  }

  can_finish(given, now + 1, progress, edit tried)
}

fn is_done(given: Week, progress: [Progress], i: Int, time: Int) -> Bool {
  progress[i].worked == given.tasks[i].estimate
    and progress[i].ended <= time
    and count_minutes(progress[i].ended, time, minute => is_working(given, minute))
      >= given.tasks[i].review
}
