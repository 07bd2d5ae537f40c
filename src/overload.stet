// Finds the stretches of time that have more work in them than they can hold.
part proofs/overload

import ./spans { Span }
import ./timeline { Timeline }
import ./validity
import ./week { Block, Clocks, Task, Week }
import ./windows

// What any valid plan has to spend on a task, and when.
pub data Demand { task: Size, window: Span, work: Int, warm_up: Int }

pub fn Demand.minutes(self) -> Int { @work + @warm_up }

// Its free time leaves out any gap that's under `shortest_gap`, which none of its tasks could use.
pub type Stretch {
  pub readonly span: Span,
  pub readonly demands: List<Demand>,
  pub readonly shortest_gap: Int,
  pub readonly free: Int,
}

pub fn Stretch.required(self) -> Int { @demands.sum(demand => demand.minutes()) }

pub spec fn are_overloaded(week: Week, stretches: [Stretch]) -> Bool {
  stretches.size > 0 and every stretch in stretches { is_overloaded(week, stretch) }
}

pub spec fn are_short(week: Week, stretches: [Stretch]) -> Bool {
  stretches.size > 0 and every stretch in stretches { is_short(week, stretch) }
}

// The stretch needs more minutes than it has free, in gaps of any length.
pub spec fn is_overloaded(week: Week, stretch: Stretch) -> Bool {
  is_short(week, stretch)
    and stretch.shortest_gap == 1
    and stretch.free == week.free_minutes(stretch.span.start, stretch.span.end)
}

// The stretch needs more minutes than it has free in gaps that its tasks could use.
pub spec fn is_short(week: Week, stretch: Stretch) -> Bool {
  are_required(week, stretch.demands, stretch.shortest_gap)
    and (every demand in stretch.demands {
      stretch.span.start <= demand.window.start and demand.window.end <= stretch.span.end
    })
    and stretch.demands.sum(demand => demand.work + demand.warm_up) > stretch.free
    and any gaps: List<Span> {
      week.has_gaps_in(stretch.span, gaps)
        and stretch.free == minutes_in_long(gaps, stretch.shortest_gap)
    }
}

pub spec fn minutes_in_long(gaps: [Span], shortest: Int) -> Int {
  gaps.sum(gap => if gap.end - gap.start >= shortest { gap.end - gap.start } else { 0 })
}

// No task is counted twice, and none could use a gap that's under `shortest_gap`.
pub spec fn are_required(week: Week, all: [Demand], shortest_gap: Int) -> Bool {
  all.all_distinct(demand => demand.task) and every demand in all {
    is_required(week, demand)
      and week.tasks[demand.task].minimum + warm_ups(week.tasks[demand.task], 0) >= shortest_gap
  }
}

// It's the rest of one of the week's tasks, which can't be worked on outside the window.
pub spec fn is_required(week: Week, demand: Demand) -> Bool {
  demand.task < week.tasks.size
    and demand.work == week.tasks[demand.task].rest()
    and windows.confines(week, demand.task, demand.window)
    and any resumes: Int {
      demand.warm_up == warm_ups(week.tasks[demand.task], resumes)
        and must_resume(week, week.tasks[demand.task], demand.window, resumes)
    }
}

// A task that's partly done pays for its first block, as well as for the resumes after that.
pub spec fn warm_ups(task: Task, resumes: Int) -> Int {
  (if task.done > 0 { task.warm_up } else { 0 }) + task.warm_up * resumes
}

// The task can't be worked in the window with fewer resumes, even if it has the window to itself.
// That's so of any number if it doesn't fit at all, so each resume also needs a gap to happen in.
pub spec fn must_resume(week: Week, task: Task, window: Span, resumes: Int) -> Bool {
  (every own: List<Block> {
    if validity.fit_in(week, own, window) and validity.is_worked(task, own) { own.size > resumes }
  }) and (resumes == 0 or has_gaps_to_resume_in(week, task, window, resumes))
}

pub spec fn has_gaps_to_resume_in(week: Week, task: Task, window: Span, resumes: Int) -> Bool {
  any gaps: List<Span> {
    week.has_gaps_in(window, gaps)
      and 0 < resumes < gaps.count(gap => gap.end - gap.start >= task.warm_up + task.minimum)
  }
}

fn demands(week: Week, free: Timeline, task_windows: [Span]) -> List<Demand> {
  proved require week.has_gaps(free.spans) and windows.are_windows(week, task_windows)
  claim are_required(week, result, 1)

  List.filled_by(week.tasks.size, i => demand_of(week, free, i, task_windows[i]))
}

fn demand_of(week: Week, free: Timeline, i: Size, window: Span) -> Demand {
  proved require week.has_gaps(free.spans) and windows.confines(week, i, window)
  claim result.task == i and is_required(week, result)

  task = week.tasks[i]
  gaps = free.within(window)
  resumes = fewest_resumes(task, gaps)
  proof resumes_are_needed(week, task, window, gaps, resumes)
  warm_up = task.first_warm_up() + task.warm_up * resumes
  Demand { task: i, window, work: task.rest(), warm_up }
}

// How often the task would resume after its first block, even if it had the longest gaps to itself.
fn fewest_resumes(task: Task, gaps: [Span]) -> Int {
  claim result == 0 or is_too_few(task, gaps, result)

  lengths = gaps.map(gap => gap.length()).sorted().reversed()
  prove is_permutation(lengths, gaps.map(gap => gap.end - gap.start))
  var left = task.rest(), resumes = 0
  for i, length in lengths {
    invariant left
      == task.rest() - lengths[..i].sum() + if i == 0 { 0 } else { warm_ups(task, i - 1) }

    work = length - if i == 0 { task.first_warm_up() } else { task.warm_up }
    if left <= 0 or work < task.minimum { break }
    prove if i > 0 { is_too_few(task, gaps, i) } by { longest_are_too_few(task, gaps, lengths, i) }
    left -= work
    resumes = i
  }

  resumes
}

// Returns the stretches whose required work exceeds all of their free time, in order.
pub fn overloaded(week: Week, clocks: Clocks) -> List<Stretch> {
  proved require week.has_clocks(clocks)
  claim every stretch in result { is_overloaded(week, stretch) }

  // A chain of tasks that's too long squeezes its tight windows from both ends, and would be
  // reported once for each task. So the loose ones go first.
  found =
    short_stretches(week, clocks.free, demands(week, clocks.free, windows.loose(week, clocks)), 1)
  if not found.is_empty() { return found }
  short_stretches(week, clocks.free, demands(week, clocks.free, windows.tight(week, clocks)), 1)
}

// Returns the stretches whose free time is in pieces too short for their tasks. If tasks that need
// several lengths of gap have that trouble, it reports on the shortest.
pub fn fragmented(week: Week, clocks: Clocks) -> List<Stretch> {
  proved require week.has_clocks(clocks)
  claim every stretch in result { is_short(week, stretch) }

  all = demands(week, clocks.free, windows.tight(week, clocks))
  for shortest in Set.of(week.tasks.map(task => task.shortest_block())).keys().sorted() {
    long_enough = all.filter(demand => week.tasks[demand.task].shortest_block() >= shortest)
    found = short_stretches(week, clocks.free, long_enough, shortest)
    if not found.is_empty() { return found }
  }

  []
}

// Takes the worst stretch, and then looks for others before it and after it.
fn short_stretches(week: Week, free: Timeline, all: [Demand], shortest_gap: Int) -> List<Stretch> {
  proved require week.has_gaps(free.spans) and are_required(week, all, shortest_gap)
  claim every stretch in result { is_short(week, stretch) }
  claim every stretch in result {
    if shortest_gap == 1 { is_overloaded(week, stretch) }
  }

  long_gaps = free.at_least(shortest_gap)
  var found = List<Stretch>()
  var groups: List<List<Demand>> = [all.sorted_by(demand => demand.window.end)]
  while groups.pop() is some(group) {
    invariant every waiting in groups { are_required(week, waiting, shortest_gap) }
    invariant every stretch in found {
      is_short(week, stretch) and if shortest_gap == 1 { is_overloaded(week, stretch) }
    }

    span = worst_span(long_gaps, group, shortest_gap) else continue
    found.push(measure(week, free, group, span, shortest_gap))
    outside = group.filter(demand => not span.contains(demand.window))
    groups.push(
      outside.filter(demand => demand.window.start < span.start and demand.window.end <= span.start)
    )
    groups.push(outside.filter(demand => demand.window.start >= span.end))
  }

  found.sorted_by(stretch => stretch.span.start)
}

// Returns the span that's short of the most minutes, if any is short. A tie goes to the one that
// explains the most tasks, and then to the shortest. The demands are in order of their ends.
fn worst_span(long_gaps: Timeline, by_end: [Demand], shortest_gap: Int) -> Span? {
  var worst: Span? = none, worst_rank = (0, 0, 0)
  for start in Set.of(by_end.map(demand => demand.window.start)) {
    var required = 0, count = 0
    for demand in by_end {
      if demand.window.start < start { continue }
      required += demand.minutes()
      count += 1
      span = Span { start, end: demand.window.end }
      shortfall = required - long_gaps.usable(span, shortest_gap)
      rank = (shortfall, count, -span.length())
      if shortfall > 0 and rank > worst_rank {
        worst = span
        worst_rank = rank
      }
    }
  }

  worst
}

// Recounts the stretch in the plainest way, so that a mistake in `worst_span` can't be reported.
fn measure(week: Week, free: Timeline, all: [Demand], span: Span, shortest_gap: Int) -> Stretch {
  proved require week.has_gaps(free.spans) and are_required(week, all, shortest_gap)
  claim is_short(week, result) and result.shortest_gap == shortest_gap
  claim if shortest_gap == 1 { is_overloaded(week, result) }

  gaps = free.within(span)
  proof week.gaps_in_add_up(span, gaps)
  stretch = Stretch {
    span,
    demands: all.filter(demand => span.contains(demand.window)),
    shortest_gap,
    free: gaps.sum(gap => if gap.length() >= shortest_gap { gap.length() } else { 0 }),
  }

  if stretch.required() <= stretch.free {
    panic("a stretch that was found to be short has enough time")
  }

  stretch
}
