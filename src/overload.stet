// Finds the stretches of time that have more work in them than they can hold.
import ./spans { Span }
import ./timeline { Timeline }
import ./week { Clocks, Task, Week }
import ./windows

// What any valid plan has to spend on a task, and when.
pub data Demand { task: Size, window: Span, work: Int, warm_up: Int }

pub fn Demand.minutes(self) -> Int { @work + @warm_up }

// Its free time leaves out any gap that's under `shortest_gap`, which none of its tasks could use.
pub type Stretch {
  pub readonly span: Span,
  pub readonly demands: List<Demand>,
  pub readonly shortest_gap: Int,
  pub readonly free: Int,
}

pub fn Stretch.required(self) -> Int { @demands.sum(demand => demand.minutes()) }

fn demands(week: Week, free: Timeline, task_windows: [Span]) -> List<Demand> {
  List.filled_by(week.tasks.size, i => {
    task = week.tasks[i]
    warm_up = task.warm_up * fewest_resumes(task, free.within(task_windows[i]))
    Demand { task: i, window: task_windows[i], work: task.estimate, warm_up }
  })
}

// How often the task would resume even if it had the longest gaps to itself.
fn fewest_resumes(task: Task, gaps: [Span]) -> Int {
  var left = task.estimate, resumes = 0
  for i, length in gaps.map(gap => gap.length()).sorted().reversed() {
    work = if i == 0 { length } else { length - task.warm_up }
    if left <= 0 or work < task.minimum { break }
    left -= work
    resumes = i
  }

  resumes
}

// The stretch's tasks need more minutes than it has free, and the free time that it gives is right.
pub spec fn is_overloaded(week: Week, stretch: Stretch) -> Bool {
  stretch.demands.sum(demand => demand.work + demand.warm_up) > stretch.free
    and stretch.free
      == range_list(stretch.span.start, stretch.span.end).count(minute => week.is_free(minute))
}

// Returns the stretches whose required work exceeds all of their free time, in order.
pub fn overloaded(week: Week, clocks: Clocks) -> List<Stretch> {
  proved require week.has_clocks(clocks)
  claim every stretch in result { is_overloaded(week, stretch) }

  // A chain of tasks that's too long squeezes its tight windows from both ends, and would be
  // reported once for each task. So the loose ones go first.
  found = short_stretches(clocks.free, demands(week, clocks.free, windows.loose(week, clocks)), 1)
  if not found.is_empty() { return found }
  short_stretches(clocks.free, demands(week, clocks.free, windows.tight(week, clocks)), 1)
}

// Returns the stretches whose free time is in pieces too short for their tasks. If tasks of several
// minimum lengths have that trouble, it reports on the shortest.
pub fn fragmented(week: Week, clocks: Clocks) -> List<Stretch> {
  proved require week.has_clocks(clocks)

  all = demands(week, clocks.free, windows.tight(week, clocks))
  for shortest in Set.of(week.tasks.map(task => task.minimum)).keys().sorted() {
    long_enough = all.filter(demand => week.tasks[demand.task].minimum >= shortest)
    found = short_stretches(clocks.free, long_enough, shortest)
    if not found.is_empty() { return found }
  }

  []
}

// Takes the worst stretch, and then looks for others before it and after it.
fn short_stretches(free: Timeline, all: [Demand], shortest_gap: Int) -> List<Stretch> {
  claim every stretch in result { is_short(free.spans, stretch, shortest_gap) }

  long_gaps = free.at_least(shortest_gap)
  var found = List<Stretch>()
  var groups: List<List<Demand>> = [all.sorted_by(demand => demand.window.end)]
  while groups.pop() is some(group) {
    span = worst_span(long_gaps, group, shortest_gap) else continue
    found.push(measure(free.spans, group, span, shortest_gap))
    outside = group.filter(demand => not span.contains(demand.window))
    groups.push(
      outside.filter(demand => demand.window.start < span.start and demand.window.end <= span.start)
    )
    groups.push(outside.filter(demand => demand.window.start >= span.end))
  }

  found.sorted_by(stretch => stretch.span.start)
}

// Returns the span that's short of the most minutes, if any is short. A tie goes to the one that
// explains the most tasks, and then to the shortest. The demands are in order of their ends.
fn worst_span(long_gaps: Timeline, by_end: [Demand], shortest_gap: Int) -> Span? {
  var worst: Span? = none, worst_rank = (0, 0, 0)
  for start in Set.of(by_end.map(demand => demand.window.start)) {
    var required = 0, count = 0
    for demand in by_end {
      if demand.window.start < start { continue }
      required += demand.minutes()
      count += 1
      span = Span { start, end: demand.window.end }
      shortfall = required - long_gaps.usable(span, shortest_gap)
      rank = (shortfall, count, -span.length())
      if shortfall > 0 and rank > worst_rank {
        worst = span
        worst_rank = rank
      }
    }
  }

  worst
}

spec fn is_short(gaps: [Span], stretch: Stretch, shortest_gap: Int) -> Bool {
  stretch.demands.sum(demand => demand.work + demand.warm_up) > stretch.free
    and if shortest_gap == 1 and spans.are_apart(gaps) {
      stretch.free == spans.minutes_covered(gaps, stretch.span.start, stretch.span.end)
    }
}

// Counts the stretch again, in the plainest way, so that a slip in `worst_span` can't be reported.
fn measure(gaps: [Span], all: [Demand], span: Span, shortest_gap: Int) -> Stretch {
  claim is_short(gaps, result, shortest_gap)

  inside = all.filter(demand => span.contains(demand.window))
  free = gaps.sum(gap => if gap.shared_minutes(span) >= shortest_gap {
    gap.shared_minutes(span)
  } else {
    0
  })

  prove if spans.are_apart(gaps) {
    gaps.sum(gap => spans.shared(gap, span.start, span.end))
      == spans.minutes_covered(gaps, span.start, span.end)
  } by {
    spans.parts_add_up(gaps, span.start, span.end)
  }

  stretch = Stretch { span, demands: inside, shortest_gap, free }
  if stretch.required() <= free {
    panic("a stretch that was found to be short has enough time")
  }

  stretch
}
