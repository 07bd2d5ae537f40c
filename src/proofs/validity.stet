part of validity

pub proof fn some_stay_in_sequence(blocks: [Block], is_kept: fn(Block) -> Bool) {
  require are_in_sequence(blocks)
  claim are_in_sequence(blocks.filter(is_kept))
  decreases blocks.size

  if blocks.size > 0 { some_stay_in_sequence(blocks[..blocks.size - 1], is_kept) }
}

proof fn first_block_waits_longest(week: Week, blocks: [Block], later: Int, earlier: Int) {
  require are_in_sequence(blocks), every block in blocks { is_sound(week, block) }
  require blocks_of(blocks, later).size > 0, 0 <= earlier < week.tasks.size
  claim waits_for(week, blocks, later, earlier) == is_done(
    week,
    week.tasks[earlier],
    blocks_of(blocks, earlier),
    blocks_of(blocks, later)[0].start,
  )

  some_stay_in_sequence(blocks, block => block.task == later)
}

// A length's minutes beyond `allowance`, if it's at least `shortest`. Two lengths are never worth
// more than their total, so the blocks in a gap are never worth more than the gap.
pub spec fn worth(length: Int, shortest: Int, allowance: Int) -> Int {
  if length >= shortest { length - allowance } else { 0 }
}

pub proof fn blocks_are_worth_less(
  week: Week,
  blocks: [Block],
  window: Span,
  gaps: [Span],
  shortest: Int,
  allowance: Int,
) {
  require fit_in(week, blocks, window), week.has_gaps_in(window, gaps), 0 <= allowance <= shortest
  claim blocks.sum(block => worth(block.warm_up + block.work, shortest, allowance))
    <= gaps.sum(gap => worth(gap.end - gap.start, shortest, allowance))

  prove every block in blocks {
    any gap in gaps { gap.start <= block.start and end_of(block) <= gap.end }
  } by {
    spans.run_is_in_one_span(gaps, block.start, end_of(block))
  }

  worth_until(blocks, gaps, window.end, shortest, allowance)
}

proof fn worth_until(blocks: [Block], gaps: [Span], time: Int, shortest: Int, allowance: Int) {
  require are_in_sequence(blocks), 0 <= allowance <= shortest
  require every block in blocks {
    block.start < end_of(block) <= time
      and any gap in gaps { gap.start <= block.start and end_of(block) <= gap.end }
  }

  claim blocks.sum(block => worth(block.warm_up + block.work, shortest, allowance))
    <= gaps.sum(gap => worth(min(gap.end, time) - gap.start, shortest, allowance))
  decreases blocks.size

  if blocks.last() is some(last) {
    worth_until(blocks[..blocks.size - 1], gaps, last.start, shortest, allowance)
  }
}

pub proof fn warm_ups_add_up(task: Task, own: [Block]) {
  require is_worked(task, own)
  claim own.size > 0
  claim own.sum(block => block.warm_up + block.work)
    == task.rest() + task.first_warm_up() + (own.size - 1) * task.warm_up

  sum_bounds(own[1..], block => block.warm_up, task.warm_up, task.warm_up)
}

pub proof fn blocks_take_free_time(week: Week, blocks: [Block], from: Int, to: Int) {
  require are_in_sequence(blocks), from <= to
  require every block in blocks {
    is_sound(week, block) and from <= block.start and end_of(block) <= to
  }

  claim blocks.sum(block => block.work) <= week.free_minutes(from, to)
  decreases blocks.size

  if blocks.last() is some(last) {
    blocks_take_free_time(week, blocks[..blocks.size - 1], from, last.start)
    prove week.free_minutes(last.start, end_of(last)) == last.warm_up + last.work
  }
}
