// Says whether a plan is right. Every plan is checked here before it's shown, so this is kept
// plain, and shares no logic with the search.
part proofs/validity

import ./spans { Span }
import ./week { Block, Task, Week }

// The promises that a valid plan is proved to keep, put as a user would put them.
pub spec fn keeps_promises(week: Week, blocks: [Block]) -> Bool {
  (every block in blocks { is_sound(week, block) })
    and are_in_sequence(blocks)
    and every i, task in week.tasks {
      is_worked(task, blocks_of(blocks, i))
        and is_done(week, task, blocks_of(blocks, i), task.due)
        and every earlier in task.after { waits_for(week, blocks, i, earlier) }
    }
}

pub spec fn has_no_plan(week: Week) -> Bool {
  every blocks: List<Block> { not keeps_promises(week, blocks) }
}

pub spec fn is_sound(week: Week, block: Block) -> Bool {
  block.task < week.tasks.size
    and block.warm_up >= 0
    and block.work >= week.tasks[block.task].minimum
    and block.start >= week.start
    and block.start >= week.tasks[block.task].not_before
    and end_of(block) <= week.tasks[block.task].due
    and every minute in block.start..end_of(block) { week.is_free(minute) }
}

// Each block is over by the time that the next starts, which may be at once.
pub spec fn are_in_sequence(blocks: [Block]) -> Bool {
  every i in 0..blocks.size {
    every j in 0..i { end_of(blocks[j]) <= blocks[i].start }
  }
}

// The work done and the task's own blocks add up to exactly its estimate, and each block that
// follows some work has a warm-up on top.
pub spec fn is_worked(task: Task, own: [Block]) -> Bool {
  task.done + own.sum(block => block.work) == task.estimate and every i, block in own {
    block.warm_up == if i == 0 and task.done == 0 { 0 } else { task.warm_up }
  }
}

// All of the task's own blocks, and the review after them, are over at `time`.
pub spec fn is_done(week: Week, task: Task, own: [Block], time: Int) -> Bool {
  every block in own { week.is_reviewed(task, end_of(block), time) }
}

// No block of the later task starts until the earlier one is done.
pub spec fn waits_for(week: Week, blocks: [Block], later: Int, earlier: Int) -> Bool {
  0 <= earlier < week.tasks.size and every block in blocks_of(blocks, later) {
    is_done(week, week.tasks[earlier], blocks_of(blocks, earlier), block.start)
  }
}

// The blocks take only free minutes of the window, and none twice.
pub spec fn fit_in(week: Week, blocks: [Block], window: Span) -> Bool {
  are_in_sequence(blocks) and every block in blocks {
    window.start <= block.start < end_of(block) <= window.end
      and every minute in block.start..end_of(block) { week.is_free(minute) }
  }
}

pub spec fn blocks_of(blocks: [Block], task: Int) -> [Block] {
  blocks.filter(block => block.task == task)
}

pub spec fn end_of(block: Block) -> Int { block.start + block.warm_up + block.work }

// The blocks have to be in order of time.
pub fn is_valid(week: Week, blocks: [Block]) -> Bool {
  claim result == keeps_promises(week, blocks)

  blocks.all(block => is_allowed(week, block))
    and are_in_order(blocks)
    and are_all_finished(week, blocks)
}

fn is_allowed(week: Week, block: Block) -> Bool {
  claim result == is_sound(week, block)

  task = week.tasks.get(block.task) else return false
  prove if is_sound(week, block) {
    any hours in week.hours { hours.start <= block.start and end_of(block) <= hours.end }
  } by {
    spans.run_is_in_one_span(week.hours, block.start, end_of(block))
  }

  prove every meeting in week.meetings {
    if meeting.span.start < meeting.span.end and block.start < meeting.span.end {
      not week.is_free(max(meeting.span.start, block.start))
    }
  }

  block.warm_up >= 0
    and block.work >= task.minimum
    and block.start >= max(task.not_before, week.start)
    and block.end() <= task.due
    and week.hours.any(hours => hours.start <= block.start and block.end() <= hours.end)
    and not week.meetings.any(meeting => {
      max(meeting.span.start, block.start) < min(meeting.span.end, block.end())
    })
}

fn are_in_order(blocks: [Block]) -> Bool {
  claim result == are_in_sequence(blocks)

  var latest_end = Int.min_value()
  for at, block in blocks {
    invariant are_in_sequence(blocks[..at])
      and every done in blocks[..at] { end_of(done) <= latest_end }
    invariant latest_end == Int.min_value() or any j in 0..at { end_of(blocks[j]) == latest_end }

    if block.start < latest_end { return false }
    latest_end = max(latest_end, block.end())
  }

  true
}

fn are_all_finished(week: Week, blocks: [Block]) -> Bool {
  proved require are_in_sequence(blocks) and every block in blocks { is_sound(week, block) }
  claim result == keeps_promises(week, blocks)

  for index, task in week.tasks {
    invariant every i in 0..index {
      is_worked(week.tasks[i], blocks_of(blocks, i))
        and is_done(week, week.tasks[i], blocks_of(blocks, i), week.tasks[i].due)
        and every earlier in week.tasks[i].after { waits_for(week, blocks, i, earlier) }
    }

    own = blocks.filter(block => block.task == index)
    if own.sum(block => block.work) != task.rest() or not pays_to_resume(task, own) { return false }

    if not is_done_by(week, blocks, index, task.due) { return false }
    for at, earlier in task.after {
      invariant every checked in task.after[..at] { waits_for(week, blocks, index, checked) }

      proof first_block_waits_longest(week, blocks, index, earlier)
      if not is_done_by(week, blocks, earlier, own[0].start) { return false }
    }
  }

  true
}

fn pays_to_resume(task: Task, own: [Block]) -> Bool {
  own[0].warm_up == task.first_warm_up() and own[1..].all(block => block.warm_up == task.warm_up)
}

// Whether the task's last block and its review are both over at `time`.
fn is_done_by(week: Week, blocks: [Block], task: Size, time: Int) -> Bool {
  proved require task < week.tasks.size
  proved require are_in_sequence(blocks) and every block in blocks { is_sound(week, block) }
  claim result
    == (blocks_of(blocks, task).size > 0
      and is_done(week, week.tasks[task], blocks_of(blocks, task), time))

  last = blocks.last_where(block => block.task == task) else return false
  if last.end() > time { return false }
  waited = week.hours.sum(hours => max(min(hours.end, time) - max(hours.start, last.end()), 0))
  proof spans.parts_add_up(week.hours, end_of(last), time)
  prove waited == spans.minutes_covered(week.hours, end_of(last), time)

  waited >= week.tasks[task].review
}
