// What the planner is given, and what it gives back. Times and lengths are in minutes.
part proofs/week

import ./spans { Span }
import ./timeline { Timeline }

pub data Task {
  name: Text,
  // Where it is in the task file.
  line: Int = 0,
  estimate: Int,
  // How much of the estimate was worked before the plan starts.
  done: Int = 0,
  // The least work that one block may hold. Warm-up doesn't count toward it.
  minimum: Int,
  // A block that resumes the task begins with this.
  warm_up: Int = 0,
  needs_focus: Bool = false,
  not_before: Int = Int.min_value(),
  due: Int,
  // The deadline may be moved this far at most. For a firm task, that's `due` itself.
  latest: Int = Int.max_value(),
  // The working time that has to pass after the last block before the task counts as done.
  review: Int = 0,
  // The positions of the tasks that have to be done before this one starts.
  after: List<Size> = [],
} where 0 <= done < estimate and 1 <= minimum <= estimate - done and warm_up >= 0 and review >= 0

// The work that's still to be planned.
pub fn Task.rest(self) -> Int { @estimate - @done }

// Its deadline has passed when the plan starts.
pub fn Task.is_overdue(self, start: Int) -> Bool { @due <= start }

// The first block of a task that's partly done resumes it, too.
pub fn Task.first_warm_up(self) -> Int {
  if @done > 0 { @warm_up } else { 0 }
}

// No gap that's shorter than this is of any use to the task.
pub fn Task.shortest_block(self) -> Int { @first_warm_up() + @minimum }

pub data Meeting { name: Text, span: Span, is_optional: Bool = false }

// The time to plan, which may be more or less than seven days.
pub data Week {
  start: Int,
  // The working hours from `start` to the last deadline.
  hours: List<Span>,
  meetings: List<Meeting>,
  tasks: List<Task>,
} where spans.are_separate(hours) and are_in_waiting_order(tasks)

// Whether each task comes after those that it waits for.
pub fn are_in_waiting_order(tasks: [Task]) -> Bool {
  every i, task in tasks { task.after.all(earlier => earlier < i) }
}

// One sitting at a task, which is its warm-up and then its work.
pub data Block { task: Size, start: Int, warm_up: Int, work: Int }

pub fn Block.end(self) -> Int { @start + @warm_up + @work }

pub fn Block.span(self) -> Span { Span { start: @start, end: @end() } }

// The working hours that no meeting takes.
pub fn Week.gaps(self) -> List<Span> {
  claim @has_gaps(result)

  busy = @meetings.map(meeting => meeting.span)
  spans.without(@hours, busy)
}

pub spec fn Week.has_gaps(self, gaps: [Span]) -> Bool {
  spans.are_apart(gaps) and every minute: Int { spans.covers(gaps, minute) == @is_free(minute) }
}

// The same, for just the gaps and parts of gaps that are inside `window`.
pub spec fn Week.has_gaps_in(self, window: Span, gaps: [Span]) -> Bool {
  spans.are_apart(gaps) and every minute: Int {
    spans.covers(gaps, minute) == (window.start <= minute < window.end and @is_free(minute))
  }
}

pub spec fn Week.is_free(self, minute: Int) -> Bool {
  spans.covers(@hours, minute)
    and not any meeting in @meetings { meeting.span.start <= minute < meeting.span.end }
}

pub spec fn Week.free_minutes(self, from: Int, to: Int) -> Int {
  range_list(from, to).count(minute => @is_free(minute))
}

// Whether there are enough free minutes for the rest of the task between the two times.
pub spec fn Week.has_room(self, task: Task, start: Int, end: Int) -> Bool {
  start <= end and @free_minutes(start, end) >= task.rest()
}

// Whether work that's sent for review at `sent` is back by `time`.
pub spec fn Week.is_reviewed(self, task: Task, sent: Int, time: Int) -> Bool {
  sent <= time and spans.minutes_covered(@hours, sent, time) >= task.review
}

// Reviews run on the `working` clock, since reviewers aren't in your meetings. Your own work runs
// on the `free` one.
pub data Clocks { working: Timeline, free: Timeline }

pub fn Week.clocks(self) -> Clocks {
  claim @has_clocks(result)

  Clocks { working: Timeline(@hours), free: Timeline(@gaps()) }
}

pub spec fn Week.has_clocks(self, clocks: Clocks) -> Bool {
  clocks.working.spans == @hours and @has_gaps(clocks.free.spans)
}

// `rest` is the same week without the meetings at these positions.
pub spec fn Week.leaves(self, skipped: [Int], rest: Week) -> Bool {
  @differs_only_in_meetings(rest)
    and (every i, meeting in @meetings { skipped.has(i) or rest.meetings.has(meeting) })
    and every kept in rest.meetings {
      any i, meeting in @meetings { meeting == kept and not skipped.has(i) }
    }
}

pub spec fn Week.differs_only_in_meetings(self, other: Week) -> Bool {
  other.start == @start and other.hours == @hours and other.tasks == @tasks
}

pub fn Week.skipping(self, skipped: [Int]) -> Week {
  claim @leaves(skipped, result)

  is_skipped = Set.of(skipped)
  var meetings = List<Meeting>()
  for i, meeting in @meetings {
    if not is_skipped.has(i) { meetings.push(meeting) }
  }

  Week { ..self, meetings }
}
