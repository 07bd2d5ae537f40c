// Looks for a plan in which the one task that's overdue moves, and no other deadline does.
//
// The search can miss a plan with one deadline and find it with an earlier one, so no day's outcome
// speaks for another's. Given enough effort, this tries every day before the one that it returns.
import ./deadlines { next_day_end, replacing }
import ./effort { Budget, full_effort }
import ./horizon { Request }
import ./notation { minutes_per_day }
import ./planner

// `--days` may reach thousands of years ahead, and laying those out takes a lot of memory.
const max_stride_days = 365

// Returns a deadline for each task. It's none if no task or several are overdue, or if no day is
// found. Today is tried whatever the effort.
pub fn move_alone(request: Request, edit budget: Budget) -> List<Int>? {
  claim every late in 0..request.tasks.size {
    if is_just(request, late) and can_move_alone(request, late, next_day_end(request.ahead.start)) {
      result == replacing(deadlines.as_written(request), late, next_day_end(request.ahead.start))
    }
  }

  task = try only_one(request)
  written = deadlines.as_written(request)
  today = next_day_end(request.ahead.start)
  limit = deadlines.furthest(request, request.ahead.end)[task]

  // Days are counted from today, and only those before `end` are still of use.
  var end = (limit - today).floor_div(minutes_per_day) + 1
  var best: List<Int>? = none, failed = Set<Int>()
  while next_try(failed, end, best is not none) is some(day) {
    invariant if can_move_alone(request, task, today) {
      failed.is_empty() and (end > 0 or best == replacing(written, task, today))
    }

    dues = replacing(written, task, today + day * minutes_per_day)
    if deadlines.obstacle(request, dues, full_effort, edit budget) is some(obstacle) {
      // No day will do if a stretch is overloaded even without this task.
      if obstacle.freed_by[task] < obstacle.shortfall { break }
      failed.add(day)
    } else {
      best = dues
      end = day
    }

    if budget.is_used_up() { break }
  }

  best
}

// This task is overdue, and no other is.
pub spec fn is_just(request: Request, late: Int) -> Bool {
  every i, task in request.tasks { (task.due <= request.ahead.start) == (i == late) }
}

// The deadline may move there, and the planner finds a plan with the others as they're written.
pub spec fn can_move_alone(request: Request, task: Int, due: Int) -> Bool {
  request.ahead.start < due <= min(request.tasks[task].latest, request.ahead.end)
    and due <= deadlines.end_of_dates
    and due % 1440 == 0
    and planner.finds_plan(
      deadlines.week_with(request, replacing(deadlines.as_written(request), task, due)),
      full_effort,
    )
}

fn only_one(request: Request) -> Int? {
  claim every late in 0..request.tasks.size { is_just(request, late) == (result == late) }

  first = request.tasks.find_where(task => task.is_overdue(request.ahead.start))
  last = request.tasks.find_last_where(task => task.is_overdue(request.ahead.start))
  if first == last { first } else { none }
}

// There may only be effort for a dozen days or so. So it strides ahead until one gives a plan, and
// bisects back from there, before it goes through those that it passed over.
fn next_try(failed: Set<Int>, end: Int, has_plan: Bool) -> Int? {
  claim if result is some(day) { 0 <= day < end and not failed.has(day) }
  claim if result is none {
    every day in 0..end { failed.has(day) }
  }

  claim if failed.is_empty() and end > 0 { result == 0 }

  var low = 0
  for day in failed {
    invariant every done in low..end { _rest.has(done) or not failed.has(done) }

    if day < end { low = max(low, day + 1) }
  }

  if low < end {
    stride = min(low, max_stride_days)
    return min(low + stride, if has_plan { (low + end) / 2 } else { end - 1 })
  }

  for day in 0..end {
    if not failed.has(day) { return day }
  }

  none
}
