// Splits a week in two, so that the tasks that are hard to fit can be planned before the others.
import ./week { Block, Meeting, Task, Week }
import ./windows

// A week with only some of the tasks. `positions` says where each is in the whole week.
pub data Stage { week: Week, positions: List<Size> }

// Chooses a task, and all that it waits for.
pub fn choose(week: Week, chosen: Int, edit is_chosen: List<Bool>) {
  is_chosen[chosen] = true
  for i, task in reverse week.tasks {
    if not is_chosen[i] { continue }
    for earlier in task.after { is_chosen[earlier] = true }
  }
}

// The chosen tasks, in the time that `placed` leaves. It has the blocks of any others that they
// wait for.
pub fn Stage.new(week: Week, is_chosen: [Bool], placed: [Block]) -> Stage {
  clocks = week.clocks()
  whole_windows = windows.tight(week, clocks)
  var tasks = List<Task>(), positions = List<Size>()
  for i, task in week.tasks {
    if not is_chosen[i] { continue }

    // It still has to leave time for the tasks that wait for it, though they may not be chosen.
    due = clocks.working.forward(whole_windows[i].end, task.review) else task.due
    var staged = Task { ..task, due: min(due, task.due), after: [] }
    for earlier in task.after {
      if positions.find(earlier) is some(position) {
        staged.after.push(position)
        continue
      }

      last = placed.last_where(block => block.task == earlier) else panic("it was placed")
      done = clocks.working.forward(last.end(), week.tasks[earlier].review)
        else panic("a plan has time for each review")
      staged.not_before = max(staged.not_before, done)
    }

    tasks.push(staged)
    positions.push(i)
  }

  held = placed.map(block => Meeting { name: "", span: block.span() })
  Stage { week: Week { ..week, meetings: week.meetings + held, tasks }, positions }
}
