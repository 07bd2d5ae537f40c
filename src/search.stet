// Searches for a plan. Minimum lengths make this a packing problem, so it may miss one that exists.
//
// Each attempt fills the gaps in order of time, and backs up when a deadline can no longer hold.
// Effort is counted in steps and not in seconds, so the same week always gets the same answer.
import random
import ./choices
import ./draft { Draft }
import ./spans { Span }
import ./week { Block, Week }

// `hardest` is the task whose deadline stopped the search most often.
pub type Outcome = found(List<Block>) | not_found(hardest: Int)

type Search {
  draft: Draft,
  // Each task that a step looks at uses one unit.
  effort_left: Int,
  // How many dead ends each task has caused.
  blame: List<Int>,
}

// A point at which the search had a choice. The last choice is to leave the rest of the gap empty.
data Fork { room: Span, block_count: Int, blocks: List<Block>, next: Int = 0 }

type Ending = complete | exhausted | gave_up

// How many minutes of free time a focus task may jump the queue by, in the first few attempts. The
// first puts focus work ahead of everything that can wait, which gives it the long gaps.
const focus_leads: [Int; 4] = [Int.max_value(), 960, 240, 0]

// An attempt that keeps backing up probably went wrong early on, so it's better to start again.
const dead_ends_per_attempt = 100

// The first few attempts are made whatever the `effort`. A plan that's found with some effort is
// found with any more, too.
pub fn find_plan(week: Week, edit effort: Int) -> Outcome {
  var search = Search {
    draft: Draft(week),
    effort_left: effort,
    blame: List.filled(week.tasks.size, 0),
  }

  is_found = search.run()
  effort = search.effort_left
  if is_found { return :found(search.draft.blocks) }
  :not_found(search.blame.find_max_by(count => count) else panic("no tasks need no blocks"))
}

fn Search.run(edit self) -> Bool {
  for lead in focus_leads {
    if @attempt(@ranks(lead), none, dead_ends_per_attempt) is :complete { return true }
  }

  // This settles a small week either way.
  match @attempt(@ranks(0), @length_step(), 20 * dead_ends_per_attempt) {
    :complete => return true
    :exhausted => return false
    :gave_up => {}
  }

  var rng = random.new(1)
  while @effort_left > 0 {
    spread = 30 << rng.below(7)
    ranks = @ranks(rng.below(spread)).map(rank => rank + rng.below(spread))
    step = if rng.below(2) == 0 { some(@length_step()) } else { none }
    if @attempt(ranks, step, dead_ends_per_attempt) is :complete { return true }
  }

  false
}

// Ranks each task by the free time before its deadline.
fn Search.ranks(self, focus_lead: Int) -> List<Int> {
  List.filled_by(@draft.tasks.size, i => {
    free = @draft.clocks.free.minutes_before(@draft.windows[i].end)
    if @draft.tasks[i].needs_focus { free - focus_lead } else { free }
  })
}

// The largest number of minutes that all of the week's times and lengths are multiples of.
fn Search.length_step(self) -> Int {
  var step = 0
  for task in @draft.tasks {
    step = step.gcd(task.estimate).gcd(task.minimum).gcd(task.warm_up).gcd(task.review)
  }

  for span in @draft.windows + @draft.clocks.free.spans {
    step = step.gcd(span.start).gcd(span.end)
  }

  step
}

// If it returns :complete, the draft holds the plan.
fn Search.attempt(edit self, ranks: [Int], length_step: Int?, max_dead_ends: Int) -> Ending {
  @draft.keep_first(0)
  var forks = List<Fork>(), seen = Set<u64>(), dead_ends = 0
  var now = @draft.windows.map(window => window.start).min() else return :complete
  while not @draft.is_complete() {
    @effort_left -= @draft.tasks.size
    if @draft.late_task(now) is some(task) {
      @blame[task] += 1
    } else if seen.add(@draft.fingerprint(now)) {
      room = @room_from(now)
      blocks = choices.next_blocks(@draft, room, ranks, length_step)
      forks.push(Fork { room, block_count: @draft.blocks.size, blocks })
    }

    while forks.last() is some(fork) and fork.next > fork.blocks.size {
      _ = forks.pop()
      dead_ends += 1
    }

    edit fork = forks.last() else return :exhausted
    if dead_ends > max_dead_ends { return :gave_up }
    now = @take_next(edit fork)
  }

  :complete
}

fn Search.room_from(self, now: Int) -> Span {
  free = @draft.clocks.free
  gap = free.spans.get(free.position(now)) else panic("a task is late once the gaps have run out")
  Span { start: max(now, gap.start), end: gap.end }
}

// Goes back to the fork, takes its next choice, and returns the time that this leads to.
fn Search.take_next(edit self, edit fork: Fork) -> Int {
  @draft.keep_first(fork.block_count)
  fork.next += 1
  block = fork.blocks.get(fork.next - 1) else return fork.room.end
  @draft.add(block)
  block.end()
}
