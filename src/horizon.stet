// Chooses how far ahead to plan, so that a deadline in a distant year costs nothing.
import ./calendar { Calendar }
import ./spans { Span }
import ./week { Task, Week, are_in_waiting_order }

// What the files and the options ask for. `ahead` runs from the start to the end of `--days`.
pub data Request { tasks: List<Task>, calendar: Calendar, ahead: Span }
  where are_in_waiting_order(tasks)

pub fn Request.selection(self) -> Selection { select(@tasks, @calendar, @ahead) }

// `later` has the tasks that the week leaves out.
pub data Selection { week: Week, later: List<Task> }

// `taken` has the task unchanged, and waiting for the same ones, though their positions may differ.
pub spec fn is_carried_over(task: Task, tasks: [Task], taken: [Task]) -> Bool {
  any planned in taken {
    identical(planned, Task { ..task, after: planned.after })
      and planned.after.size == task.after.size
      and every k, earlier in task.after {
        earlier < tasks.size
          and planned.after[k] < taken.size
          and taken[planned.after[k]].name == tasks[earlier].name
      }
  }
}

// Takes the tasks that are due by the end of `ahead`, and all that they wait for.
pub fn select(tasks: [Task], calendar: Calendar, ahead: Span) -> Selection {
  require are_in_waiting_order(tasks)
  claim result.week.start == ahead.start
  claim every task in result.later { task.due > ahead.end }
  claim result.week.tasks.size + result.later.size == tasks.size
  claim every task in tasks {
    result.later.has(task) or is_carried_over(task, tasks, result.week.tasks)
  }

  // Work is only booked in working hours, and reviews only advance in them.
  claim every minute: Int {
    if calendar.is_closed(minute) { not spans.covers(result.week.hours, minute) }
  }

  is_taken = needed_by(tasks, ahead.end)
  var taken = List<Task>(), later = List<Task>(), positions = List<Size>(), end = ahead.start
  for i, task in tasks {
    invariant every done in tasks[..i] { later.has(done) or is_carried_over(done, tasks, taken) }

    invariant positions.size == i and every j, position in positions {
      if is_taken[j] {
        position < taken.size and taken[position].name == tasks[j].name
      }
    }

    positions.push(taken.size)
    if is_taken[i] {
      taken.push(Task { ..task, after: task.after.map(earlier => positions[earlier]) })

      // A task that's due later was taken for the sake of one that isn't, so it's needed by then.
      end = max(end, min(task.due, ahead.end))
    } else {
      later.push(task)
    }
  }

  period = Span { start: ahead.start, end }
  hours = calendar.hours_in(period)
  meetings = calendar.meetings_in(period)
  Selection { week: Week { start: ahead.start, hours, meetings, tasks: taken }, later }
}

// Whether each task is due by `time`, or is waited for by one that's needed by then.
fn needed_by(tasks: [Task], time: Int) -> List<Bool> {
  proved require are_in_waiting_order(tasks)
  claim result.size == tasks.size
  claim every i, task in tasks {
    if result[i] {
      every earlier in task.after { result[earlier] }
    } else {
      task.due > time
    }
  }

  var is_needed = tasks.map(task => task.due <= time)
  for i, task in reverse tasks {
    invariant is_needed.size == tasks.size
      and every j, other in tasks { is_needed[j] or other.due > time }

    if is_needed[i] {
      spec before = is_needed
      for at, earlier in task.after {
        invariant every j, was_needed in before {
          is_needed[j] == (was_needed or task.after[..at].has(j))
        }

        is_needed[earlier] = true
      }
    }
  }

  is_needed
}
