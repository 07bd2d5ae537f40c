part of windows

import ../timeline { Timeline }
import ../validity { blocks_of, end_of, keeps_promises }
import ../week { Block }

spec fn is_done_no_sooner(task: Task, start: Int, clocks: Clocks, bound: Int) -> Bool {
  every sent: Int {
    every time: Int {
      if clocks.free.has_time(start, sent, task.rest())
          and clocks.working.has_time(sent, time, task.review) {
        time >= bound
      }
    }
  }
}

spec fn begins_no_later(clocks: Clocks, task: Task, end: Int, bound: Int) -> Bool {
  every start: Int {
    if clocks.free.has_time(start, end, task.rest()) { start <= bound }
  }
}

spec fn is_reviewed_no_later(week: Week, task: Int, bound: Int) -> Bool {
  0 <= task < week.tasks.size and every time: Int {
    if can_end_at(week, task, time) { week.is_reviewed(week.tasks[task], time, bound) }
  }
}

proof fn starts_after(week: Week, clocks: Clocks, task: Int, earlier: Int, start: Int, done: Int) {
  require week.has_clocks(clocks), 0 <= earlier < task < week.tasks.size
  require week.tasks[task].after.has(earlier), starts_no_sooner(week, earlier, start)
  require is_done_no_sooner(week.tasks[earlier], start, clocks, done)
  claim starts_no_sooner(week, task, done)
}

proof fn reviewed_before(week: Week, clocks: Clocks, task: Int, later: Int, end: Int, start: Int) {
  require week.has_clocks(clocks), 0 <= task < later < week.tasks.size
  require week.tasks[later].after.has(task), ends_no_later(week, later, end)
  require begins_no_later(clocks, week.tasks[later], end, start)
  claim is_reviewed_no_later(week, task, start)

  prove every work: Span {
    if work.end <= end and week.has_room(week.tasks[later], work.start, work.end) {
      clocks.free.has_time(work.start, end, week.tasks[later].rest())
    }
  } by {
    spans.minutes_add_up(clocks.free.spans, work.start, work.end, end)
  }
}

pub proof fn plans_stay_inside(week: Week, blocks: [Block], task: Int, window: Span) {
  require keeps_promises(week, blocks), 0 <= task < week.tasks.size, confines(week, task, window)
  claim every block in blocks_of(blocks, task) {
    window.start <= block.start and end_of(block) <= window.end
  }

  plans_can_start(week, blocks, task)
  plans_can_end(week, blocks, task)
}

// From the start of the task's first block to the end of its last.
spec fn extent(week: Week, blocks: [Block], task: Int) -> Span {
  require keeps_promises(week, blocks), 0 <= task < week.tasks.size
  claim week.has_room(week.tasks[task], result.start, result.end)
  claim any block in blocks_of(blocks, task) { block.start == result.start }
  claim any block in blocks_of(blocks, task) { end_of(block) == result.end }

  own = blocks_of(blocks, task)
  prove own.size > 0
  proof validity.some_stay_in_sequence(blocks, block => block.task == task)
  proof validity.blocks_take_free_time(week, own, own[0].start, end_of(own[own.size - 1]))
  Span { start: own[0].start, end: end_of(own[own.size - 1]) }
}

proof fn plans_can_start(week: Week, blocks: [Block], task: Int) {
  require keeps_promises(week, blocks), 0 <= task < week.tasks.size
  claim every block in blocks_of(blocks, task) { can_start_at(week, task, block.start) }
  decreases task

  prove every block in blocks_of(blocks, task) {
    every earlier in 0..task {
      if week.tasks[task].after.has(earlier) {
        any work: Span {
          can_start_at(week, earlier, work.start)
            and week.has_room(week.tasks[earlier], work.start, work.end)
            and week.is_reviewed(week.tasks[earlier], work.end, block.start)
        }
      }
    }
  } by {
    plans_can_start(week, blocks, earlier)
    whole = extent(week, blocks, earlier)
    prove can_start_at(week, earlier, whole.start)
    prove validity.waits_for(week, blocks, task, earlier)
    prove week.is_reviewed(week.tasks[earlier], whole.end, block.start)
  }
}

proof fn plans_can_end(week: Week, blocks: [Block], task: Int) {
  require keeps_promises(week, blocks), 0 <= task < week.tasks.size
  claim every block in blocks_of(blocks, task) { can_end_at(week, task, end_of(block)) }
  decreases week.tasks.size - task

  prove every block in blocks_of(blocks, task) {
    every later in task + 1..week.tasks.size {
      if week.tasks[later].after.has(task) {
        any work: Span {
          week.is_reviewed(week.tasks[task], end_of(block), work.start)
            and week.has_room(week.tasks[later], work.start, work.end)
            and can_end_at(week, later, work.end)
        }
      }
    }
  } by {
    plans_can_end(week, blocks, later)
    whole = extent(week, blocks, later)
    prove can_end_at(week, later, whole.end)
    prove validity.waits_for(week, blocks, later, task)
    prove week.is_reviewed(week.tasks[task], end_of(block), whole.start)
  }
}
