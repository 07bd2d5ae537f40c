// Looks for cheaper moves than some that are known to give a plan.
//
// It starts from deadlines that give none, asks the planner what's in the way, and branches on
// which of those tasks moves. Given enough effort, it tries every choice that could be cheaper.
import ./deadlines { Obstacle, next_day_end }
import ./effort { Budget }
import ./horizon { Request }
import ./spans { Span }
import ./timeline { Timeline }

// For fewer moves, each goes as far as it may. For less delay, each goes a working day at a time.
pub type Goal = fewer_moves | less_delay

// How far to look.
pub data Scope {
  // The furthest that each deadline may move.
  limits: [Int],
  // The effort for one choice of deadlines, and for all that are tried toward one goal.
  per_try: Int,
  per_goal: Int,
}

// The fields are in order of importance. The lists are in the task file's order, and `lines` is
// negated, so that a task that's lower in the file costs less.
data Cost { moves: Int, delay: Int, lines: List<Int>, delays: List<Int> }

Cost is Ordered

type Search {
  request: read Request,
  goal: Goal,
  scope: Scope,
  // The working hours until the last of the scope's limits.
  working: Timeline,
  best: List<Int>,
  best_cost: Cost,
  // These deadlines stay where they are, since an earlier branch has tried moving them.
  is_held: List<Bool>,
}

// One way to go on, which moves a task's deadline to `due`. It's new if the task hasn't moved yet.
data Step { task: Int, due: Int, delay: Int, is_new: Bool, frees: Int }

// Returns whether it changed `dues`.
pub fn improve(
  request: Request,
  edit dues: List<Int>,
  goal: Goal,
  scope: Scope,
  edit budget: Budget,
) -> Bool {
  period = Span { start: request.ahead.start, end: deadlines.last(request, scope.limits) }
  var search = Search {
    request,
    goal,
    scope,
    working: Timeline(request.calendar.hours_in(period)),
    best: dues,
    best_cost: cost(request, dues),
    is_held: List.filled(dues.size, false),
  }

  budget.lend(scope.per_goal, (edit loan) => {
    if goal is :less_delay { search.replace_one_by_one(edit loan) }
    search.explore(deadlines.as_written(request), edit loan)
  })

  replace(edit dues, search.best) != dues
}

fn cost(request: Request, dues: [Int]) -> Cost {
  moved = deadlines.moved(request, dues)
  delays = moved.map(i => dues[i] - request.tasks[i].due)
  lines = moved.map(i => -request.tasks[i].line)
  Cost { moves: moved.size, delay: delays.sum(), lines, delays }
}

// Looks for something cheaper in place of each of the best moves. With many tasks, there's only
// effort for this, and the whole search would never get past its first few branches.
fn Search.replace_one_by_one(edit self, edit budget: Budget) {
  var untried = deadlines.moved(@request, @best)
  while not budget.is_used_up() and untried.pop() is some(task) {
    before = copy @best
    @explore(deadlines.replacing(before, task, @request.tasks[task].due), edit budget)
    if @best != before { untried = deadlines.moved(@request, @best) }
  }
}

// Tries these deadlines, and if they give no plan, the later ones that might.
fn Search.explore(edit self, take dues: List<Int>, edit budget: Budget) {
  if budget.is_used_up() { return }
  spent = cost(@request, dues)
  obstacle = deadlines.obstacle(@request, dues, @scope.per_try, edit budget) else {
    if spent < @best_cost {
      @best = dues
      @best_cost = spent
    }

    return
  }

  steps = List
    .filled_by(dues.size, task => @step(dues, obstacle, task))
    .filter_map(step => step)
    .filter(step => @can_afford(spent, step))
    .sorted_by(step => (-step.frees, -@request.tasks[step.task].line))
  for at, step in steps {
    if budget.is_used_up() or @most_freed(spent, steps[at..]) < obstacle.shortfall { break }
    if @can_afford(spent, step) {
      @explore(deadlines.replacing(dues, step.task, step.due), edit budget)
    }

    @is_held[step.task] = true
  }

  for step in steps { @is_held[step.task] = false }
}

// It's none if the task can't move, or if that wouldn't help.
fn Search.step(self, dues: [Int], obstacle: Obstacle, task: Int) -> Step? {
  frees = obstacle.freed_by[task]
  if frees == 0 or @is_held[task] { return none }
  due = match @goal {
    :fewer_moves => @scope.limits[task]
    :less_delay => next_day_end((try @working.forward(dues[task], 1)) - 1)
  }

  if not (dues[task] < due <= @scope.limits[task]) { return none }
  Step { task, due, delay: due - dues[task], is_new: dues[task] == @request.tasks[task].due, frees }
}

// How many more tasks could move, if the goal is still to be met.
fn Search.spare_moves(self, spent: Cost) -> Int {
  @best_cost.moves - spent.moves - if @goal is :fewer_moves { 1 } else { 0 }
}

fn Search.can_afford(self, spent: Cost, step: Step) -> Bool {
  @spare_moves(spent) >= (if step.is_new { 1 } else { 0 })
    and (@goal is :fewer_moves or spent.delay + step.delay <= @best_cost.delay)
}

// The most that these steps could free with the spare moves. Those that free the most come first.
fn Search.most_freed(self, spent: Cost, steps: [Step]) -> Int {
  new = steps.filter(step => step.is_new)
  new.first_items(max(@spare_moves(spent), 0)).sum(step => step.frees)
    + steps.filter(step => not step.is_new).sum(step => step.frees)
}
