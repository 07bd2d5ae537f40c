// Says whether a plan is right. Every plan is checked here before it's shown, so this is kept
// plain, and shares no logic with the search.
import ./week { Block, Task, Week }

// The promises that a valid plan is proved to keep, put as a user would put them.
pub spec fn keeps_promises(week: Week, blocks: [Block]) -> Bool {
  (every block in blocks { is_sound(week, block) })
    and are_apart(blocks)
    and every i in 0..week.tasks.size { work_on(blocks, i) == week.tasks[i].estimate }
}

spec fn are_apart(blocks: [Block]) -> Bool {
  every i in 0..blocks.size {
    every j in 0..i { end_of(blocks[j]) <= blocks[i].start }
  }
}

spec fn work_on(blocks: [Block], task: Int) -> Int {
  blocks.filter(block => block.task == task).sum(block => block.work)
}

spec fn is_sound(week: Week, block: Block) -> Bool {
  block.task < week.tasks.size
    and block.warm_up >= 0
    and block.work >= week.tasks[block.task].minimum
    and end_of(block) <= week.tasks[block.task].due
    and every minute in block.start..end_of(block) { week.is_free(minute) }
}

spec fn end_of(block: Block) -> Int { block.start + block.warm_up + block.work }

// The blocks have to be in order of time.
pub fn is_valid(week: Week, blocks: [Block]) -> Bool {
  claim if result { keeps_promises(week, blocks) }

  blocks.all(block => is_allowed(week, block))
    and are_in_order(blocks)
    and are_all_finished(week, blocks)
}

fn is_allowed(week: Week, block: Block) -> Bool {
  claim if result { is_sound(week, block) }

  task = week.tasks.get(block.task) else return false
  block.warm_up >= 0
    and block.work >= task.minimum
    and block.start >= max(task.not_before, week.start)
    and block.end() <= task.due
    and week.hours.any(hours => hours.start <= block.start and block.end() <= hours.end)
    and not week.meetings.any(meeting => {
      max(meeting.span.start, block.start) < min(meeting.span.end, block.end())
    })
}

fn are_in_order(blocks: [Block]) -> Bool {
  claim if result { are_apart(blocks) }

  var latest_end = Int.min_value()
  for at, block in blocks {
    invariant are_apart(blocks[..at]) and every done in blocks[..at] { end_of(done) <= latest_end }

    if block.start < latest_end { return false }
    latest_end = max(latest_end, block.end())
  }

  true
}

fn are_all_finished(week: Week, blocks: [Block]) -> Bool {
  claim if result {
    every i in 0..week.tasks.size { work_on(blocks, i) == week.tasks[i].estimate }
  }

  for index, task in week.tasks {
    own = blocks.filter(block => block.task == index)
    if own.sum(block => block.work) != task.estimate or not pays_to_resume(task, own) {
      return false
    }

    if not is_done_by(week, task, own[own.size - 1], task.due) { return false }
    for earlier in task.after {
      last = blocks.last_where(block => block.task == earlier) else return false
      if not is_done_by(week, week.tasks[earlier], last, own[0].start) { return false }
    }
  }

  true
}

fn pays_to_resume(task: Task, own: [Block]) -> Bool {
  own[0].warm_up == 0 and own[1..].all(block => block.warm_up == task.warm_up)
}

// Whether the task's last block and its review are both over at `time`.
fn is_done_by(week: Week, task: Task, last: Block, time: Int) -> Bool {
  waited = week.hours.sum(hours => max(min(hours.end, time) - max(hours.start, last.end()), 0))
  last.end() <= time and waited >= task.review
}
