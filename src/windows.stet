// Works out a window for each task: a span that any valid plan has all of the task's blocks in.
// It's empty if the task has no time at all.
import ./spans { Span }
import ./week { Clocks, Task, Week }

// Each ends early enough for the task's review, and for the tasks that wait for it.
pub fn loose(week: Week, clocks: Clocks) -> List<Span> {
  between(week.tasks.map(task => max(week.start, task.not_before)), latest_ends(week, clocks))
}

// Each also starts late enough for the tasks that it waits for, and their reviews.
pub fn tight(week: Week, clocks: Clocks) -> List<Span> {
  between(earliest_starts(week, clocks), latest_ends(week, clocks))
}

fn between(starts: [Int], ends: [Int]) -> List<Span> {
  List.filled_by(starts.size, i => Span { start: starts[i], end: max(ends[i], starts[i]) })
}

fn earliest_starts(week: Week, clocks: Clocks) -> List<Int> {
  var starts = List<Int>()
  for task in week.tasks {
    var start = max(week.start, task.not_before)
    for earlier in task.after {
      start = max(start, earliest_done(week.tasks[earlier], starts[earlier], clocks))
    }

    starts.push(start)
  }

  starts
}

// If the working hours run out first, there's no valid plan, and the deadline will do as a bound.
fn earliest_done(task: Task, start: Int, clocks: Clocks) -> Int {
  worked = clocks.free.forward(start, task.estimate) else return task.due
  clocks.working.forward(worked, task.review) else task.due
}

fn latest_ends(week: Week, clocks: Clocks) -> List<Int> {
  // Each is when the task's review has to be over, until the loop reaches that task.
  var ends = week.tasks.map(task => task.due)
  for i, task in reverse week.tasks {
    ends[i] = clocks.working.backward(ends[i], task.review) else week.start
    latest_start = clocks.free.backward(ends[i], task.estimate) else week.start
    for earlier in task.after { ends[earlier] = min(ends[earlier], latest_start) }
  }

  ends
}
