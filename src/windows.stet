// Works out a window for each task: a span that any valid plan has all of the task's blocks in.
// If the task has no time at all, it's empty, and at the time when the work had to be over. So no
// window reaches past the last deadline, where the calendar ends.
part proofs/windows

import ./spans { Span }
import ./week { Clocks, Task, Week }

// The task can't be worked on outside the span, even with all of the free time to itself.
//
// This doesn't speak of valid plans, since that would be true of any span in a week that has none.
pub spec fn confines(week: Week, task: Int, span: Span) -> Bool {
  starts_no_sooner(week, task, span.start) and ends_no_later(week, task, span.end)
}

pub spec fn starts_no_sooner(week: Week, task: Int, bound: Int) -> Bool {
  every time: Int {
    if can_start_at(week, task, time) { time >= bound }
  }
}

pub spec fn ends_no_later(week: Week, task: Int, bound: Int) -> Bool {
  every time: Int {
    if can_end_at(week, task, time) { time <= bound }
  }
}

// The task is allowed to start, and each task that it waits for could be worked and reviewed by
// now.
pub spec fn can_start_at(week: Week, task: Int, time: Int) -> Bool {
  decreases task

  0 <= task < week.tasks.size
    and time >= max(week.start, week.tasks[task].not_before)
    and every earlier in 0..task {
      if week.tasks[task].after.has(earlier) {
        any work: Span {
          can_start_at(week, earlier, work.start)
            and week.has_room(week.tasks[earlier], work.start, work.end)
            and week.is_reviewed(week.tasks[earlier], work.end, time)
        }
      }
    }
}

// There's still time for the task's review, and then for each task that waits for it.
pub spec fn can_end_at(week: Week, task: Int, time: Int) -> Bool {
  decreases week.tasks.size - task

  0 <= task < week.tasks.size
    and week.is_reviewed(week.tasks[task], time, week.tasks[task].due)
    and every later in task + 1..week.tasks.size {
      if week.tasks[later].after.has(task) {
        any work: Span {
          week.is_reviewed(week.tasks[task], time, work.start)
            and week.has_room(week.tasks[later], work.start, work.end)
            and can_end_at(week, later, work.end)
        }
      }
    }
}

pub spec fn are_windows(week: Week, all: [Span]) -> Bool {
  all.size == week.tasks.size and every task, span in all { confines(week, task, span) }
}

// Each ends early enough for the task's review, and for the tasks that wait for it.
pub fn loose(week: Week, clocks: Clocks) -> List<Span> {
  proved require week.has_clocks(clocks)
  claim are_windows(week, result)

  starts = week.tasks.map(task => max(week.start, task.not_before))
  between(week, starts, latest_ends(week, clocks))
}

// Each also starts late enough for the tasks that it waits for, and their reviews.
pub fn tight(week: Week, clocks: Clocks) -> List<Span> {
  proved require week.has_clocks(clocks)
  claim are_windows(week, result)

  between(week, earliest_starts(week, clocks), latest_ends(week, clocks))
}

fn between(week: Week, starts: [Int], ends: [Int]) -> List<Span> {
  List.filled_by(starts.size, i => {
    end = max(ends[i], week.start)
    Span { start: min(starts[i], end), end }
  })
}

fn earliest_starts(week: Week, clocks: Clocks) -> List<Int> {
  proved require week.has_clocks(clocks)
  claim result.size == week.tasks.size
  claim every i, start in result { starts_no_sooner(week, i, start) }

  var starts = List<Int>()
  for i, task in week.tasks {
    invariant starts.size == i and every j, start in starts { starts_no_sooner(week, j, start) }

    var start = max(week.start, task.not_before)
    for earlier in task.after {
      done = earliest_done(week.tasks[earlier], starts[earlier], clocks)
      proof starts_after(week, clocks, i, earlier, starts[earlier], done)
      start = max(start, done)
    }

    starts.push(start)
  }

  starts
}

// If the working hours run out first, there's no valid plan, and the deadline will do as a bound.
fn earliest_done(task: Task, start: Int, clocks: Clocks) -> Int {
  claim is_done_no_sooner(task, start, clocks, result)

  worked = clocks.free.forward(start, task.rest()) else return task.due
  clocks.working.forward(worked, task.review) else task.due
}

fn latest_ends(week: Week, clocks: Clocks) -> List<Int> {
  proved require week.has_clocks(clocks)
  claim result.size == week.tasks.size
  claim every i, end in result { ends_no_later(week, i, end) }

  // Each is when the task's review has to be over, until the loop reaches that task.
  var ends = week.tasks.map(task => task.due)
  for i, task in reverse week.tasks {
    ends[i] = clocks.working.backward(ends[i], task.review) else week.start
    latest_start = clocks.free.backward(ends[i], task.rest()) else week.start
    for earlier in task.after {
      invariant every j in 0..i { is_reviewed_no_later(week, j, ends[j]) }
      invariant every j in i..ends.size { ends_no_later(week, j, ends[j]) }

      proof reviewed_before(week, clocks, earlier, i, ends[i], latest_start)
      ends[earlier] = min(ends[earlier], latest_start)
    }
  }

  ends
}
