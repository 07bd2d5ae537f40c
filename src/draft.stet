// A plan that's being built from its first block onward, and can be taken back a block at a time.
import splitmix
import ./spans { Span }
import ./timeline { Timeline }
import ./week { Block, Clocks, Task, Week }
import ./windows

pub type Draft {
  pub readonly tasks: List<Task>,
  pub readonly clocks: Clocks,
  pub readonly windows: List<Span>,
  // The tasks' positions, in order of their windows' ends.
  pub readonly by_deadline: List<Int>,
  // Groundwork is an ordinary task that focus work waits for, directly or through others.
  pub readonly is_groundwork: List<Bool>,
  tiers: List<Tier>,
  pub readonly blocks: List<Block> = [],
  // The minutes of work that each task still needs.
  pub readonly left: List<Int>,
  // When each finished task's review is over.
  done_at: List<Int?>,
}

// The gaps that are left to tasks whose minimum is `shortest` or more.
data Tier { shortest: Int, gaps: Timeline }

// More tiers spot a dead end sooner, but make every step slower.
const max_tiers = 6

pub fn Draft.new(week: Week) -> Draft {
  clocks = week.clocks()
  tight = windows.tight(week, clocks)
  minimums = Set.of(week.tasks.map(task => task.minimum)).keys().sorted()
  tier_count = min(minimums.size, max_tiers)
  Draft {
    tasks: week.tasks,
    by_deadline: List.filled_by(tight.size, i => i).sorted_by(i => tight[i].end),
    is_groundwork: groundwork(week.tasks),
    tiers: List.filled_by(tier_count, i => {
      shortest = minimums[i * minimums.size / tier_count]
      Tier { shortest, gaps: clocks.free.at_least(shortest) }
    }),
    clocks,
    windows: tight,
    left: week.tasks.map(task => task.rest()),
    done_at: List.filled(week.tasks.size, none),
  }
}

fn groundwork(tasks: [Task]) -> List<Bool> {
  var is_groundwork = List.filled(tasks.size, false)
  for i, task in reverse tasks {
    if not (task.needs_focus or is_groundwork[i]) { continue }
    for earlier in task.after { is_groundwork[earlier] = not tasks[earlier].needs_focus }
  }

  is_groundwork
}

pub fn Draft.is_complete(self) -> Bool { @left.all(minutes => minutes == 0) }

pub fn Draft.next_warm_up(self, task: Int) -> Int {
  if @left[task] < @tasks[task].rest() {
    @tasks[task].warm_up
  } else {
    @tasks[task].first_warm_up()
  }
}

// Returns when the task may be worked on, or none if it waits for one that's unfinished.
pub fn Draft.ready_at(self, task: Int) -> Int? {
  var ready = @windows[task].start
  for earlier in @tasks[task].after { ready = max(ready, try @done_at[earlier]) }
  ready
}

pub fn Draft.add(edit self, block: Block) {
  @blocks.push(block)
  @left[block.task] -= block.work
  if @left[block.task] == 0 {
    @done_at[block.task] = @clocks.working.forward(block.end(), @tasks[block.task].review)
  }
}

// Whether work on the task at `time` would carry straight on from the last block.
pub fn Draft.would_extend(self, task: Int, time: Int) -> Bool {
  @blocks.last() is some(last) and last.task == task and last.end() == time
}

// Takes back all but the first `count` blocks.
pub fn Draft.keep_first(edit self, count: Int) {
  while @blocks.size > count {
    block = @blocks.pop() else panic("there are more than `count` blocks")
    @left[block.task] += block.work
    @done_at[block.task] = none
  }
}

// Returns a task whose deadline can no longer hold, if the time up to `now` is spent. It errs on
// the side of hope, so none doesn't mean that the plan can be finished.
pub fn Draft.late_task(self, now: Int) -> Int? {
  // Urgent tasks tend to be finished first, so passing over them once saves each tier the trouble.
  first_unfinished = try @by_deadline.find_where(task => @left[task] != 0)
  for tier in @tiers {
    var needed = 0, known_free = 0
    for task in @by_deadline[first_unfinished..] {
      if @left[task] == 0 or @tasks[task].minimum < tier.shortest { continue }
      needed += @left[task] + @next_warm_up(task)
      if needed <= known_free { continue }  // A later deadline has at least as much time before it.
      if @windows[task].end <= now { return task }
      known_free = tier.gaps.usable(Span { start: now, end: @windows[task].end }, tier.shortest)
      if needed > known_free { return task }
    }
  }

  none
}

// Whether the task could work `minutes` more after `time`, if it had the gaps to itself. Each block
// needs its minimum, so that can take fewer and longer gaps than the minutes alone suggest.
pub fn Draft.can_hold(self, task: Int, minutes: Int, time: Int) -> Bool {
  Task { minimum, warm_up, .. } = @tasks[task]
  var longest = Heap<Int>(), held = 0
  for gap in @clocks.free.spans[@clocks.free.position(time)..] {
    if held >= minutes or gap.start >= @windows[task].end { break }
    work = min(gap.end, @windows[task].end) - max(gap.start, time) - warm_up
    if work < minimum { continue }
    longest.push(work, (a, b) => a < b)
    held += work
    if longest.size > minutes / minimum {
      held -= longest.pop((a, b) => a < b) else panic("one was just pushed")
    }
  }

  held >= minutes
}

// Two drafts with the same fingerprint have the same work ahead of them, barring a collision.
pub fn Draft.fingerprint(self, now: Int) -> u64 {
  var hash = splitmix.mix(u64.wrap(now))
  for task, minutes in @left {
    // A finished task is known by how much of its review is left, as a negative number.
    state = if @done_at[task] is some(done) { min(now - done, 0) } else { minutes }
    hash = splitmix.mix(hash +% splitmix.increment +% u64.wrap(state))
  }

  hash
}
