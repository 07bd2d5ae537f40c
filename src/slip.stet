// Finds deadlines to move, for a week that has no plan.
import ./cheaper
import ./deadlines { finds_plan_with, next_day_end, replacing }
import ./effort { Budget, about_ten_seconds, full_effort, medium_search, short_search }
import ./horizon { Request }
import ./notation { minutes_per_day }
import ./overdue
import ./planner
import ./validity
import ./week { Block, Week }

// A deadline for each of the request's tasks, and the week and the plan that follow. It's settled
// if taking back any one move, or its last day, gives no plan.
pub data Slip { dues: List<Int>, week: Week, blocks: List<Block>, is_settled: Bool }

// A step of `move_any` may use one part in this many of the whole budget, so that a hard one leaves
// some for the rest. Shortening and settling the moves may use all that's left.
table Share      | parts: Int {
  loosening      | 4
  putting_back   | 2
  improving_few  | 8
  improving_many | 32
}

fn Share.of(self, budget: Budget) -> Int { budget.total / @parts }

const few_tasks = 8

// If the effort goes on one overdue task to no avail, the other moves get as much again.
pub fn find(request: Request, total_effort: Int = about_ten_seconds) -> Slip? {
  claim if result is some(found) { is_true(request, found) }
  claim if result is some(found) {
    planner.verdict(found.week, full_effort) == :planned(found.blocks)
  }

  claim if result is some(found) and found.is_settled {
    every i, task in request.tasks {
      found.dues[i] == task.due or is_needed(request, found.dues, i, full_effort)
    }
  }

  // No task that's due within `--days` drops out of the plan, shrinks, or gets more time than it
  // may.
  claim if result is some(found) {
    every task in request.tasks {
      task.due > request.ahead.end or any planned in found.week.tasks {
        planned.name == task.name
          and planned.estimate == task.estimate
          and planned.done == task.done
          and (planned.due == task.due or planned.due <= task.latest)
      }
    }
  }

  // If just one task is overdue, and moving it to today gives a plan, nothing else moves.
  spec today = next_day_end(request.ahead.start)
  claim every late in 0..request.tasks.size {
    if overdue.is_just(request, late) and overdue.can_move_alone(request, late, today) {
      result is some(found)
        and every i, task in request.tasks { i == late or found.dues[i] == task.due }
    }
  }

  var for_overdue = Budget(total_effort), budget = Budget(total_effort)
  alone = overdue.move_alone(request, edit for_overdue)
  var dues = try (alone else move_any(request, edit budget))
  is_settled = settle(request, edit dues, full_effort, edit budget)
  if not deadlines.are_allowed(request, dues) { panic("a deadline was moved where it may not go") }

  week = deadlines.week_with(request, dues)
  :planned(blocks) = planner.verdict(week, full_effort)
    else panic("a plan that's found with some effort is found with more")
  Slip { dues, week, blocks, is_settled }
}

pub spec fn is_true(request: Request, found: Slip) -> Bool {
  deadlines.are_allowed(request, found.dues)
    and found.week == deadlines.week_with(request, found.dues)
    and validity.keeps_promises(found.week, found.blocks)
}

// With this deadline put back, or a day earlier but no earlier than it was, and the others left as
// they are, the `allowed` effort finds no plan.
pub fn is_needed(request: Request, dues: [Int], task: Int, allowed: Int) -> Bool {
  was = request.tasks[task].due
  put_back = deadlines.week_with(request, replacing(dues, task, was))
  nearer = deadlines.week_with(request, replacing(dues, task, max(dues[task] - 1440, was)))
  not planner.finds_plan(put_back, allowed) and not planner.finds_plan(nearer, allowed)
}

// Moves all of the deadlines that may move, and then takes back as much of that as it can.
fn move_any(request: Request, edit budget: Budget) -> List<Int>? {
  limits = try budget.lend(Share.loosening.of(budget), (edit loan) => loosest(request, edit loan))
  quick = quick_search(budget.spent)
  var dues = budget.lend(Share.putting_back.of(budget), (edit loan) => {
    put_back(request, limits, quick, edit loan)
  })

  // Only a full search settles it, but the shorter ones find most of what can be saved sooner.
  per_goal = improving_share(request, limits).of(budget)
  for per_try in [quick, max(quick, medium_search)] {
    scope = cheaper.Scope { limits, per_try, per_goal }
    has_fewer_moves = cheaper.improve(request, edit dues, :fewer_moves, scope, edit budget)

    // Putting back leaves the moved deadlines at their limits, and so does finding fewer moves.
    // Otherwise they've been shortened already, which isn't worth redoing with slower tries.
    has_quick_tries = per_try == quick
    if has_fewer_moves or has_quick_tries { shorten(request, edit dues, per_try, edit budget) }

    _ = cheaper.improve(request, edit dues, :less_delay, scope, edit budget)
    _ = settle(request, edit dues, per_try, edit budget)
  }

  dues
}

// If even the loosest deadlines were hard to plan, a short search would fail with any others.
fn quick_search(spent_on_loosest: Int) -> Int {
  (3 * spent_on_loosest).clamp(short_search, full_effort)
}

// With few tasks that may move, the cheapest moves are within reach. With many, the effort is
// better spent on making sure that each move is needed.
fn improving_share(request: Request, limits: [Int]) -> Share {
  if deadlines.moved(request, limits).size <= few_tasks { :improving_few } else { :improving_many }
}

// Moves every deadline that may move, far enough to give a plan. `--days` may reach centuries
// ahead, which is slow to lay out, so this starts with a year past the last deadline.
fn loosest(request: Request, edit budget: Budget) -> List<Int>? {
  written = deadlines.as_written(request)
  last = next_day_end(deadlines.last(request, written))
  var tried = written, days = 365
  loop {
    dues = deadlines.furthest(request, last + days * minutes_per_day)
    if dues == tried { return none }
    if finds_plan_with(request, dues, full_effort, edit budget) { return dues }
    if budget.is_used_up() { return none }
    tried = dues
    days *= 2
  }
}

// Keeping the small tasks on time tends to keep the most.
fn smallest_first(request: Request, dues: [Int]) -> List<Int> {
  deadlines.moved(request, dues).sorted_by(i => request.tasks[i].rest())
}

// Puts deadlines back, as long as a search with the `allowed` effort still finds a plan. It tries a
// batch at a time, and splits one that doesn't fit.
fn put_back(
  request: Request,
  take dues: List<Int>,
  allowed: Int,
  edit budget: Budget,
) -> List<Int> {
  ahead =
    smallest_first(request, dues).filter(i => not request.tasks[i].is_overdue(request.ahead.start))
  var batches: List<List<Int>> = [ahead]
  while not budget.is_used_up() and batches.pop() is some(batch) {
    if batch.is_empty() { continue }
    var fewer = copy dues
    for i in batch { fewer[i] = request.tasks[i].due }
    obstacle = deadlines.obstacle(request, fewer, allowed, edit budget) else {
      dues = fewer
      continue
    }

    in_the_way = batch.filter(i => obstacle.freed_by[i] > 0)
    if 0 < in_the_way.size < batch.size {
      batches.push(in_the_way)
      batches.push(batch.filter(i => obstacle.freed_by[i] == 0))
    } else if batch.size > 1 {
      batches.push(copy batch[batch.size / 2..])
      batches.push(copy batch[..batch.size / 2])
    }
  }

  dues
}

// Brings the new deadlines as near as still gives a plan. It starts with all of them together,
// and goes on by halves, so that none is left far off if the effort runs out.
fn shorten(request: Request, edit dues: List<Int>, allowed: Int, edit budget: Budget) {
  var groups = Deque<List<Int>>()
  groups.push_back(smallest_first(request, dues))
  while groups.pop_front() is some(group) {
    shorten_group(request, edit dues, group, allowed, edit budget)
    if group.size > 1 {
      groups.push_back(copy group[..group.size / 2])
      groups.push_back(copy group[group.size / 2..])
    }
  }
}

// Bisects for the fewest days that any of these tasks needs, beyond the least that it could move.
fn shorten_group(
  request: Request,
  edit dues: List<Int>,
  group: [Int],
  allowed: Int,
  edit budget: Budget,
) {
  nearest = group.map(i => (i, next_day_end(max(request.tasks[i].due, request.ahead.start))))
  var low = 0, high = nearest.map(((i, due)) => (dues[i] - due) / minutes_per_day).max() else return
  while low < high and not budget.is_used_up() {
    days = (low + high) / 2
    var nearer = copy dues
    for (i, due) in nearest { nearer[i] = min(dues[i], due + days * minutes_per_day) }
    if finds_plan_with(request, nearer, allowed, edit budget) {
      dues = nearer
      high = days
    } else {
      low = days + 1
    }
  }
}

// Takes back moves and their last days, until a search with the `allowed` effort finds no plan with
// any one of those taken back. Returns false if the effort runs out first.
fn settle(request: Request, edit dues: List<Int>, allowed: Int, edit budget: Budget) -> Bool {
  claim if result {
    every i, due in dues {
      due == request.tasks[i].due or is_needed(request, dues, i, allowed)
    }
  }

  claim every i, due in old dues {
    if due == request.tasks[i].due { dues[i] == due }
  }

  // The longest delays are likeliest to give, and each that does wastes the tries before it.
  var untried = deadlines.moved(request, dues).sorted_by(i => dues[i] - request.tasks[i].due)
  var tried = List<Int>()
  while untried.pop() is some(task) {
    invariant every i, due in dues {
      due == request.tasks[i].due or untried.has(i) or tried.has(i)
    }

    invariant every i in tried { is_needed(request, dues, i, allowed) }
    invariant every i, due in old dues {
      if due == request.tasks[i].due { dues[i] == due and not untried.has(i) and not tried.has(i) }
    }

    if budget.is_used_up() { return false }
    if earlier_due(request, dues, task, allowed, edit budget) is some(due) {
      dues[task] = due

      // A search that missed a plan may find one in a tighter week, so each is tried again.
      untried = tried + untried
      tried = []
      if due != request.tasks[task].due { untried.push(task) }
    } else {
      tried.push(task)
    }
  }

  true
}

// The day before the task's new deadline, or else its old one, if that gives a plan.
fn earlier_due(
  request: Request,
  dues: [Int],
  task: Int,
  allowed: Int,
  edit budget: Budget,
) -> Int? {
  claim (result is none) == is_needed(request, dues, task, allowed)

  was = request.tasks[task].due
  day_before = max(dues[task] - minutes_per_day, was)
  if finds_plan_with(request, replacing(dues, task, day_before), allowed, edit budget) {
    return day_before
  }

  if day_before > was
      and finds_plan_with(request, replacing(dues, task, was), allowed, edit budget) {
    return was
  }

  none
}
