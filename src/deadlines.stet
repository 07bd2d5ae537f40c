// Tries a request with other deadlines. A list of `dues` has one for each of the request's tasks.
import time
import ./effort { Budget }
import ./horizon { Request }
import ./notation { day_of, minutes_per_day }
import ./overload { Stretch }
import ./planner
import ./spans { Span }
import ./week { Task, Week }

// No later deadline could be written in the task file.
pub const end_of_dates =
  notation.midnight(time.Date { year: 9999, month: 12, day: 31 }) + minutes_per_day

// The first end of a day that's after `time`.
pub fn next_day_end(time: Int) -> Int { (day_of(time) + 1) * minutes_per_day }

pub fn as_written(request: Request) -> List<Int> { request.tasks.map(task => task.due) }

// Each deadline stays, or moves later to the end of a day that's within its `latest` and `--days`.
pub fn are_allowed(request: Request, dues: [Int]) -> Bool {
  dues.size == request.tasks.size and every i, task in request.tasks {
    dues[i] == task.due
      or (task.due < dues[i] <= min(task.latest, request.ahead.end) and dues[i] % 1440 == 0)
  }
}

// Moves each deadline as far as it may go, but not past `reach`, which is the end of a day.
pub fn furthest(request: Request, reach: Int) -> List<Int> {
  limit = min(min(reach, request.ahead.end), end_of_dates)
  request.tasks.map(task => max(task.due, min(task.latest, limit)))
}

// The last of these deadlines that's within `--days`, or else the start.
pub fn last(request: Request, dues: [Int]) -> Int {
  Span { start, end } = request.ahead
  dues.filter(due => start < due <= end).max() else start
}

// The positions of the tasks whose deadlines have moved, in the task file's order.
pub fn moved(request: Request, dues: [Int]) -> List<Int> {
  claim every i in result { 0 <= i < dues.size }
  claim every i, due in dues { result.has(i) == (due != request.tasks[i].due) }

  List
    .filled_by(dues.size, i => i)
    .filter(i => dues[i] != request.tasks[i].due)
    .sorted_by(i => request.tasks[i].line)
}

pub fn replacing(dues: [Int], task: Int, due: Int) -> List<Int> {
  claim result.size == dues.size
  claim every i, other in dues {
    result[i] == if i == task { due } else { other }
  }

  var changed = copy dues
  changed[task] = due
  changed
}

// The week that the command would plan, if these deadlines were written in the task file. It's laid
// out afresh, since the search's outcome can depend on where the calendar ends.
pub fn week_with(request: Request, dues: [Int]) -> Week {
  horizon.select(tasks_with(request, dues), request.calendar, request.ahead).week
}

fn tasks_with(request: Request, dues: [Int]) -> List<Task> {
  claim result.size == dues.size
  claim every i, task in result { identical(task, Task { ..request.tasks[i], due: dues[i] }) }

  List.filled_by(dues.size, i => Task { ..request.tasks[i], due: dues[i] })
}

// Why some deadlines give no plan. At least `shortfall` minutes of work have to go later, and
// `freed_by` has the most that moving each task's deadline could contribute.
pub data Obstacle { shortfall: Int, freed_by: List<Int> }

// It's none if there's a plan. Searches with the `allowed` effort, and charges all that this cost
// to the budget.
pub fn obstacle(request: Request, dues: [Int], allowed: Int, edit budget: Budget) -> Obstacle? {
  week = week_with(request, dues)
  verdict = budget.lend(allowed, (edit loan) => planner.plan(week, edit loan))
  budget.spend(planner.checking_effort(week) + layout_effort(request, dues, week))
  match verdict {
    :planned(_) => none
    :impossible(stretches) | :fragmented(stretches) => overload_of(request, week, stretches[0])

    // Any task may be the one in the way, but a large one is likelier.
    :not_found(_) => Obstacle { shortfall: 1, freed_by: request.tasks.map(task => task.rest()) }
  }
}

// Whether the planner finds a plan with these deadlines.
pub fn finds_plan_with(request: Request, dues: [Int], allowed: Int, edit budget: Budget) -> Bool {
  claim result == planner.finds_plan(week_with(request, dues), allowed)

  obstacle(request, dues, allowed, edit budget) is none
}

// Moving a deadline can take that task out of the stretch, and also those that it waits for.
fn overload_of(request: Request, week: Week, stretch: Stretch) -> Obstacle {
  required = stretch.required()
  by_line = Map.of(stretch.demands, demand => (week.tasks[demand.task].line, demand.minutes()))
  var freed_by = List<Int>()
  for task in request.tasks {
    // A task that it waits for by several routes is counted for each.
    freed = (by_line.get(task.line) else 0) + task.after.sum(earlier => freed_by[earlier])
    freed_by.push(min(freed, required))
  }

  Obstacle { shortfall: required - stretch.free, freed_by }
}

// What `week_with` spends, as measured. Each line of the calendar is tried on each day.
fn layout_effort(request: Request, dues: [Int], week: Week) -> Int {
  days = day_of(last(request, dues)) - day_of(week.start)
  5000
    + 100 * request.tasks.size
    + 10 * days * request.calendar.slot_count()
    + 500 * (week.meetings.size + week.hours.size)
}
