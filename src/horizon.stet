// Chooses how far ahead to plan, so that a deadline in a distant year costs nothing.
import ./calendar { Calendar }
import ./spans { Span }
import ./week { Task, Week }

// `later` has the tasks that the week leaves out.
pub data Selection { week: Week, later: List<Task> }

// Takes the tasks that are due by the end of `ahead`, and all that they wait for.
pub fn select(tasks: [Task], calendar: Calendar, ahead: Span) -> Selection {
  var is_taken = tasks.map(task => task.due <= ahead.end)
  for i, task in reverse tasks {
    if is_taken[i] {
      for earlier in task.after { is_taken[earlier] = true }
    }
  }

  var taken = List<Task>(), later = List<Task>(), positions = List<Size>(), end = ahead.start
  for i, task in tasks {
    positions.push(taken.size)
    if is_taken[i] {
      taken.push(Task { ..task, after: task.after.map(earlier => positions[earlier]) })

      // A task that's due later was taken for the sake of one that isn't, so it's needed by then.
      end = max(end, max(min(task.due, ahead.end), task.not_before))
    } else {
      later.push(task)
    }
  }

  period = Span { start: ahead.start, end }
  hours = calendar.hours_in(period)
  meetings = calendar.meetings_in(period)
  Selection { week: Week { start: ahead.start, hours, meetings, tasks: taken }, later }
}
