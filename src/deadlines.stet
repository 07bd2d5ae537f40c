// Tries a request with other deadlines. A list of `dues` has one for each of the request's tasks.
import time
import ./horizon { Request }
import ./notation { day_of, minutes_per_day }
import ./planner
import ./week { Task, Week }

// No later deadline could be written in the task file.
const end_of_dates =
  notation.midnight(time.Date { year: 9999, month: 12, day: 31 }) + minutes_per_day

// The first end of a day that's after `time`.
pub fn next_day_end(time: Int) -> Int { (day_of(time) + 1) * minutes_per_day }

pub fn as_written(request: Request) -> List<Int> { request.tasks.map(task => task.due) }

// Moves each deadline as far as it may go, but not past `reach`, which is the end of a day.
pub fn furthest(request: Request, reach: Int) -> List<Int> {
  limit = min(min(reach, request.ahead.end), end_of_dates)
  request.tasks.map(task => max(task.due, min(task.latest, limit)))
}

// The positions of the tasks whose deadlines have moved, in the task file's order.
pub fn moved(request: Request, dues: [Int]) -> List<Int> {
  List
    .filled_by(dues.size, i => i)
    .filter(i => dues[i] != request.tasks[i].due)
    .sorted_by(i => request.tasks[i].line)
}

pub fn replacing(dues: [Int], task: Int, due: Int) -> List<Int> {
  var changed = copy dues
  changed[task] = due
  changed
}

// The week that the command would plan, if these deadlines were written in the task file. It's laid
// out afresh, since the search's outcome can depend on where the calendar ends.
pub fn week_with(request: Request, dues: [Int]) -> Week {
  tasks = List.filled_by(dues.size, i => Task { ..request.tasks[i], due: dues[i] })
  horizon.select(tasks, request.calendar, request.ahead).week
}

// Searches with the `allowed` effort, and takes all that this cost off `effort_left`.
pub fn give_plan(request: Request, dues: [Int], allowed: Int, edit effort_left: Int) -> Bool {
  week = week_with(request, dues)
  var effort = allowed
  verdict = planner.plan(week, edit effort)
  effort_left -= allowed
    - effort
    + planner.checking_effort(week)
    + layout_effort(request, dues, week)
  verdict is :planned(_)
}

// What `week_with` spends, as measured. Each line of the calendar is tried on each day.
fn layout_effort(request: Request, dues: [Int], week: Week) -> Int {
  last = dues.filter(due => week.start < due <= request.ahead.end).max() else week.start
  5000
    + 100 * request.tasks.size
    + 10 * (day_of(last) - day_of(week.start)) * request.calendar.slot_count()
    + 500 * (week.meetings.size + week.hours.size)
}
