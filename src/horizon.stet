// Chooses how far ahead to plan, so that a deadline in a distant year costs nothing.
import ./calendar { Calendar }
import ./spans { Span }
import ./week { Task, Week }

// `later` has the tasks that the week leaves out.
pub data Selection { week: Week, later: List<Task> }

// `after` holds positions, which change when tasks are left out.
pub spec fn is_same_but_for_after(a: Task, b: Task) -> Bool {
  identical(a, Task { ..b, after: a.after }) and a.after.size == b.after.size
}

// Takes the tasks that are due by the end of `ahead`, and all that they wait for.
pub fn select(tasks: [Task], calendar: Calendar, ahead: Span) -> Selection {
  claim result.week.start == ahead.start
  claim every task in result.later { task.due > ahead.end }
  claim result.week.tasks.size + result.later.size == tasks.size
  claim every task in tasks {
    result.later.has(task)
      or any planned in result.week.tasks { is_same_but_for_after(planned, task) }
  }

  var is_taken = tasks.map(task => task.due <= ahead.end)
  for i, task in reverse tasks {
    invariant is_taken.size == tasks.size
      and every j, other in tasks { is_taken[j] or other.due > ahead.end }

    if is_taken[i] {
      for earlier in task.after { is_taken[earlier] = true }
    }
  }

  var taken = List<Task>(), later = List<Task>(), positions = List<Size>(), end = ahead.start
  for i, task in tasks {
    invariant every done in tasks[..i] {
      later.has(done) or any planned in taken { is_same_but_for_after(planned, done) }
    }

    positions.push(taken.size)
    if is_taken[i] {
      taken.push(Task { ..task, after: task.after.map(earlier => positions[earlier]) })

      // A task that's due later was taken for the sake of one that isn't, so it's needed by then.
      end = max(end, max(min(task.due, ahead.end), task.not_before))
    } else {
      later.push(task)
    }
  }

  period = Span { start: ahead.start, end }
  hours = calendar.hours_in(period)
  meetings = calendar.meetings_in(period)
  Selection { week: Week { start: ahead.start, hours, meetings, tasks: taken }, later }
}
