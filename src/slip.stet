// Finds deadlines to move, for a week that has no plan.
import ./deadlines { give_plan, next_day_end }
import ./horizon { Request }
import ./notation { minutes_per_day }
import ./planner { full_effort, medium_search, short_search }
import ./spans { Span }
import ./week { Block, Week }

// A deadline for each of the request's tasks, and the week and the plan that follow. It's settled
// if taking back any one move, or its last day, gives no plan.
pub data Slip { dues: List<Int>, week: Week, blocks: List<Block>, is_settled: Bool }

// With the search that comes before it, this takes up to about ten seconds.
const slip_effort = 17 * full_effort

pub fn find(request: Request, budget: Int = slip_effort) -> Slip? {
  var effort_left = budget
  limits = try loosest(request, edit effort_left)
  var dues = copy limits
  put_back(request, edit dues, edit effort_left)
  shorten(request, edit dues, edit effort_left)

  // Only a full search settles it, but the shorter ones find most of the needless days sooner.
  _ = settle(request, edit dues, short_search, edit effort_left)
  _ = settle(request, edit dues, medium_search, edit effort_left)
  is_settled = settle(request, edit dues, full_effort, edit effort_left)

  week = deadlines.week_with(request, dues)
  var effort = full_effort
  :planned(blocks) = planner.plan(week, edit effort)
    else panic("a plan that's found with some effort is found with more")
  Slip { dues, week, blocks, is_settled }
}

// Moves every deadline that may move, far enough to give a plan. `--days` may reach centuries
// ahead, which is slow to lay out, so this starts with a year past the last deadline.
fn loosest(request: Request, edit effort_left: Int) -> List<Int>? {
  written = deadlines.as_written(request)
  Span { start, end } = request.ahead
  last = next_day_end(written.filter(due => start < due <= end).max() else start)
  var tried = written, days = 365
  loop {
    dues = deadlines.furthest(request, last + days * minutes_per_day)
    if dues == tried { return none }
    if give_plan(request, dues, full_effort, edit effort_left) { return dues }
    if effort_left <= 0 { return none }
    tried = dues
    days *= 2
  }
}

// Keeping the small tasks on time tends to keep the most.
fn smallest_first(request: Request, dues: [Int]) -> List<Int> {
  deadlines.moved(request, dues).sorted_by(i => request.tasks[i].estimate)
}

// Puts deadlines back, as long as a short search still finds a plan.
fn put_back(request: Request, edit dues: List<Int>, edit effort_left: Int) {
  for i in smallest_first(request, dues) {
    if effort_left <= 0 { return }
    fewer = deadlines.replacing(dues, i, request.tasks[i].due)
    if give_plan(request, fewer, short_search, edit effort_left) { dues = fewer }
  }
}

// Brings the new deadlines as near as a short search allows. It starts with all of them together,
// and goes on by halves, so that none is left far off if the effort runs out.
fn shorten(request: Request, edit dues: List<Int>, edit effort_left: Int) {
  var groups = Deque<List<Int>>()
  groups.push_back(smallest_first(request, dues))
  while groups.pop_front() is some(group) {
    shorten_group(request, edit dues, group, edit effort_left)
    if group.size > 1 {
      groups.push_back(copy group[..group.size / 2])
      groups.push_back(copy group[group.size / 2..])
    }
  }
}

// Bisects for the fewest days that any of these tasks needs, beyond the least that it could move.
fn shorten_group(request: Request, edit dues: List<Int>, group: [Int], edit effort_left: Int) {
  nearest = group.map(i => (i, next_day_end(max(request.tasks[i].due, request.ahead.start))))
  var low = 0, high = nearest.map(((i, due)) => (dues[i] - due) / minutes_per_day).max() else return
  while low < high and effort_left > 0 {
    days = (low + high) / 2
    var nearer = copy dues
    for (i, due) in nearest { nearer[i] = min(dues[i], due + days * minutes_per_day) }
    if give_plan(request, nearer, short_search, edit effort_left) {
      dues = nearer
      high = days
    } else {
      low = days + 1
    }
  }
}

// Takes back moves and their last days, until a search with the `allowed` effort finds no plan with
// any one of those taken back. Returns false if the effort runs out first.
fn settle(request: Request, edit dues: List<Int>, allowed: Int, edit effort_left: Int) -> Bool {
  var untried = deadlines.moved(request, dues), tried = List<Int>()
  while untried.pop() is some(task) {
    if effort_left <= 0 { return false }
    if earlier_due(request, dues, task, allowed, edit effort_left) is some(due) {
      dues[task] = due

      // A search that missed a plan may find one in a tighter week, so each is tried again.
      untried = tried + untried
      tried = []
      if due != request.tasks[task].due { untried.push(task) }
    } else {
      tried.push(task)
    }
  }

  true
}

// The task's old deadline, or else the day before its new one, if that gives a plan.
fn earlier_due(
  request: Request,
  dues: [Int],
  task: Int,
  allowed: Int,
  edit effort_left: Int,
) -> Int? {
  (was, day_before) = (request.tasks[task].due, dues[task] - minutes_per_day)
  if give_plan(request, deadlines.replacing(dues, task, was), allowed, edit effort_left) {
    return was
  }

  if day_before <= was { return none }
  if give_plan(request, deadlines.replacing(dues, task, day_before), allowed, edit effort_left) {
    return day_before
  }

  none
}
