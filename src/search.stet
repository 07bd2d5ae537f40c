// Searches for a plan. Minimum lengths make this a packing problem, so it may miss one that exists.
//
// Each attempt fills the gaps in order of time, and backs up when a deadline can no longer hold.
import random
import ./choices { Policy }
import ./draft { Draft }
import ./effort { Budget }
import ./spans { Span }
import ./stages { Stage }
import ./week { Block, Task, Week }

// `hardest` is the task whose deadline stopped the search most often.
pub type Outcome = found(List<Block>) | not_found(hardest: Int)

type Search {
  draft: Draft,
  // How many dead ends each task has caused.
  blame: List<Int>,
}

// A point at which the search had a choice. The last choice is to leave the rest of the gap empty.
data Fork { room: Span, block_count: Int, blocks: List<Block>, next: Int = 0 }

type Ending = complete | exhausted | gave_up

// How many minutes of free time a task may jump the queue by.
data Leads { focus: Int = 0, groundwork: Int = 0 }

// These are for the first few attempts. The first puts focus work ahead of everything that can
// wait, which gives it the long gaps, and its groundwork next.
const leads_in_order = [
  Leads { focus: Int.max_value(), groundwork: Int.max_value() / 2 },
  Leads { focus: Int.max_value(), groundwork: 960 },
  Leads { focus: Int.max_value(), groundwork: 240 },
  Leads { focus: Int.max_value() },
  Leads { focus: 960, groundwork: 960 },
  Leads { focus: 960 },
  Leads { focus: 240, groundwork: 240 },
  Leads { focus: 240 },
  Leads {},
]

// An attempt that keeps backing up probably went wrong early on, so it's better to start again.
const dead_ends_per_attempt = 100

// The second stage of `try_hardest_first` can give up early, since that only moves a task to the
// first.
const second_stage_effort = 2_000_000

// These were measured, so that a unit of effort takes about as long in any shape of week.
fn setup_effort(week: Week) -> Int {
  // An optional meeting that takes no free time mustn't change the outcome, since the advice leaves
  // those out without searching again.
  required = week.meetings.count(meeting => not meeting.is_optional)
  100 * (week.tasks.size + required + week.hours.size)
}

fn step_effort(draft: Draft) -> Int { 40 + 2 * draft.tasks.size }

fn fork_effort(draft: Draft, blocks: [Block]) -> Int { 100 + 8 * draft.tasks.size + blocks.size }

// Tries each strategy in turn, until one has an outcome. Those that make the best plans come first,
// and the first three are tried whatever the budget. A plan that's found with some effort is found
// with any more, too.
pub fn find_plan(week: Week, edit budget: Budget) -> Outcome {
  budget.spend(setup_effort(week))
  var search = Search { draft: Draft(week), blame: List.filled(week.tasks.size, 0) }
  search.try_focus_first(edit budget)
    else search.try_every_length(edit budget)
    else search.try_longest_first(edit budget)
    else try_hardest_first(week, search.hardest(), edit budget)
    else search.try_at_random(edit budget)
}

fn Search.hardest(self) -> Int {
  @blame.find_max_by(count => count) else panic("no tasks need no blocks")
}

// Puts focus work ahead of the other tasks, by less in each attempt, and at last not at all.
fn Search.try_focus_first(edit self, edit budget: Budget) -> Outcome? {
  for leads in leads_in_order {
    if leads.groundwork > 0 and not @draft.is_groundwork.has(true) { continue }
    if @try_once(Policy { ranks: @ranks(leads) }, edit budget) is some(found) { return found }
  }

  none
}

// This settles a week either way, but only if it's so small that no shortlist leaves a task out.
fn Search.try_every_length(edit self, edit budget: Budget) -> Outcome? {
  policy = Policy { ranks: @ranks(Leads {}), length_step: @length_step() }
  match @attempt(policy, 20 * dead_ends_per_attempt, edit budget) {
    :complete => :found(@draft.blocks)
    :exhausted if @draft.tasks.size <= choices.shortlist_size => :not_found(@hardest())
    :exhausted | :gave_up => none
  }
}

// A small task that's urgent starts as soon as it may, which can cut up the very gap that a long
// one needs, day after day. This attempt has it wait for as long as it can.
fn Search.try_longest_first(edit self, edit budget: Budget) -> Outcome? {
  free = @draft.clocks.free
  may_cut_a_gap = @draft.tasks.any(task => {
    free.spans.get(free.position(task.not_before)) is some(gap) and gap.start < task.not_before
  })

  if not may_cut_a_gap { return none }
  @try_once(Policy { ranks: @ranks(Leads {}), order: :longest_first }, edit budget)
}

// Plans the hardest task alone, and the rest around it. If they don't fit, the hardest of those
// joins it, and so on. With the easy tasks in the way, an attempt would try them in every order,
// and never get back to a gap that it gave to the wrong task days before. It's none if no easy ones
// are left.
fn try_hardest_first(week: Week, hardest: Int, edit budget: Budget) -> Outcome? {
  var is_first = List.filled(week.tasks.size, false), next = hardest
  while not budget.is_used_up() {
    stages.choose(week, next, edit is_first)
    if not is_first.has(false) { return none }
    first = match plan_stage(Stage(week, is_first, []), budget.left(), edit budget) {
      :found(blocks) => blocks
      :not_found(task) => return :not_found(task)  // More tasks wouldn't make it any easier.
    }

    second = Stage(week, is_first.map(is_in => not is_in), first)
    match plan_stage(second, min(budget.left(), second_stage_effort), edit budget) {
      :found(rest) => return :found((first + rest).sorted_by(block => block.start))
      :not_found(task) => next = task
    }
  }

  :not_found(hardest)
}

// Searches with the `allowed` effort. The outcome gives the tasks' positions in the whole week.
fn plan_stage(stage: Stage, allowed: Int, edit budget: Budget) -> Outcome {
  match budget.lend(allowed, (edit loan) => find_plan(stage.week, edit loan)) {
    :found(blocks) =>
      :found(blocks.map(block => Block { ..block, task: stage.positions[block.task] }))
    :not_found(hardest) => :not_found(stage.positions[hardest])
  }
}

// Shuffles the ranks for each attempt, until the budget is used up.
fn Search.try_at_random(edit self, edit budget: Budget) -> Outcome {
  var rng = random.new(1)
  step = @length_step()
  while not budget.is_used_up() {
    spread = 30 << rng.below(10)  // It can swap tasks that are due weeks apart.
    ranks = @ranks(Leads { focus: rng.below(spread) }).map(rank => rank + rng.below(spread))
    length_step = if rng.below(2) == 0 { some(step) } else { none }
    if @try_once(Policy { ranks, length_step }, edit budget) is some(found) { return found }
  }

  :not_found(@hardest())
}

// Makes one attempt of the usual length. It's none if that finds no plan.
fn Search.try_once(edit self, policy: Policy, edit budget: Budget) -> Outcome? {
  ending = @attempt(policy, dead_ends_per_attempt, edit budget)
  if ending is :complete { :found(@draft.blocks) } else { none }
}

// Ranks each task by the free time before its deadline.
fn Search.ranks(self, leads: Leads) -> List<Int> {
  var ranks = @draft.windows.map(window => @draft.clocks.free.minutes_before(window.end))
  var focus_ranks = List<Int>()
  for i, task in @draft.tasks {
    if not task.needs_focus { continue }
    ranks[i] -= leads.focus
    focus_ranks.push(ranks[i])
  }

  // Groundwork's lead never takes it past focus work.
  for i, edit rank in ranks {
    if not @draft.is_groundwork[i] { continue }
    var led = rank - leads.groundwork
    for ahead in focus_ranks {
      if ahead <= rank { led = max(led, ahead + 1) }
    }

    rank = min(rank, led)
  }

  ranks
}

// The largest number of minutes that all of the week's times and lengths are multiples of.
fn Search.length_step(self) -> Int {
  var step = 0
  for task in @draft.tasks {
    step = step.gcd(task.rest()).gcd(task.minimum).gcd(task.warm_up).gcd(task.review)
  }

  for span in @draft.windows + @draft.clocks.free.spans {
    step = step.gcd(span.start).gcd(span.end)
  }

  step
}

// If it returns :complete, the draft holds the plan.
fn Search.attempt(edit self, policy: Policy, max_dead_ends: Int, edit budget: Budget) -> Ending {
  @draft.keep_first(0)
  var forks = List<Fork>(), seen = Set<u64>(), dead_ends = 0
  var now = @draft.windows.map(window => window.start).min() else return :complete
  while not @draft.is_complete() {
    budget.spend(step_effort(@draft))
    if @draft.late_task(now) is some(task) {
      @blame[task] += 1
    } else if seen.add(@draft.fingerprint(now)) {
      room = @room_from(now)
      blocks = choices.next_blocks(@draft, room, policy)
      budget.spend(fork_effort(@draft, blocks))
      forks.push(Fork { room, block_count: @draft.blocks.size, blocks })
    }

    while forks.last() is some(fork) and fork.next > fork.blocks.size {
      _ = forks.pop()
      dead_ends += 1
    }

    edit fork = forks.last() else return :exhausted

    // With every length to try, one dead end can take thousands of steps.
    if dead_ends > max_dead_ends or (policy.length_step is not none and budget.is_used_up()) {
      return :gave_up
    }

    now = @take_next(edit fork)
  }

  :complete
}

fn Search.room_from(self, now: Int) -> Span {
  free = @draft.clocks.free
  gap = free.spans.get(free.position(now)) else panic("a task is late once the gaps have run out")
  Span { start: max(now, gap.start), end: gap.end }
}

// Goes back to the fork, takes its next choice, and returns the time that this leads to.
fn Search.take_next(edit self, edit fork: Fork) -> Int {
  @draft.keep_first(fork.block_count)
  fork.next += 1
  block = fork.blocks.get(fork.next - 1) else return fork.room.end
  @draft.add(block)
  block.end()
}
