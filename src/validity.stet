// Says whether a plan is right. Every plan is checked here before it's shown, so this is kept
// plain, and shares no logic with the search.
import ./week { Block, Task, Week }

// The blocks have to be in order of time.
pub fn is_valid(week: Week, blocks: [Block]) -> Bool {
  for i, block in blocks {
    if block.task >= week.tasks.size or not is_in_free_time(week, block) { return false }
    if i > 0 and block.start < blocks[i - 1].end() { return false }
  }

  for index, task in week.tasks {
    own = blocks.filter(block => block.task == index)
    if not (is_worked_in_full(task, own) and is_on_time(week, task, own)) { return false }
    for earlier in task.after {
      last = blocks.last_where(block => block.task == earlier) else return false
      if not is_done_by(week, week.tasks[earlier], last, own[0].start) { return false }
    }
  }

  true
}

fn is_in_free_time(week: Week, block: Block) -> Bool {
  week.hours.any(hours => hours.start <= block.start and block.end() <= hours.end)
    and not week.meetings.any(meeting => {
      max(meeting.span.start, block.start) < min(meeting.span.end, block.end())
    })
}

fn is_worked_in_full(task: Task, own: [Block]) -> Bool {
  for i, block in own {
    if block.work < task.minimum { return false }
    if block.warm_up != (if i == 0 { 0 } else { task.warm_up }) { return false }
  }

  own.sum(block => block.work) == task.estimate
}

fn is_on_time(week: Week, task: Task, own: [Block]) -> Bool {
  last = own.last() else return false
  own[0].start >= max(task.not_before, week.start) and is_done_by(week, task, last, task.due)
}

// Whether the task's last block and its review are both over at `time`.
fn is_done_by(week: Week, task: Task, last: Block, time: Int) -> Bool {
  waited = week.hours.sum(hours => max(min(hours.end, time) - max(hours.start, last.end()), 0))
  last.end() <= time and waited >= task.review
}
