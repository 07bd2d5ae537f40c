part of overload

import ../validity { blocks_of, end_of, keeps_promises, worth }

// Any `count` blocks hold at most `level` minutes each, plus all that the gaps have beyond `level`.
// For some level, that's less than the task and its warm-ups need. There's another gap to use, too.
spec fn is_too_few(task: Task, gaps: [Span], count: Int) -> Bool {
  0 < count < gaps.count(gap => gap.end - gap.start >= task.warm_up + task.minimum)
    and any level: Int { is_too_few_at(task, gaps, count, level) }
}

spec fn is_too_few_at(task: Task, gaps: [Span], count: Int, level: Int) -> Bool {
  level >= task.warm_up
    and count * level + gaps.sum(gap => worth(gap.end - gap.start, level, level))
      < task.rest() + task.first_warm_up() + (count - 1) * task.warm_up
}

// The level to take is the length of the next longest gap.
proof fn longest_are_too_few(task: Task, gaps: [Span], lengths: [Int], count: Int) {
  require is_permutation(lengths, gaps.map(gap => gap.end - gap.start))
  require every i in 0..lengths.size {
    every j in 0..i { lengths[j] >= lengths[i] }
  }

  require 0 < count < lengths.size, task.warm_up + task.minimum <= lengths[count] <= Int.max_value()
  require lengths[..count].sum() < task.rest() + task.first_warm_up() + (count - 1) * task.warm_up
  claim is_too_few(task, gaps, count)

  level = lengths[count]
  prove lengths[count..].sum(length => worth(length, level, level)) == 0
  prove lengths[..count].sum(length => worth(length, level, level))
    == lengths[..count].sum(length => length - level)
  prove is_too_few_at(task, gaps, count, level)
  prove lengths[..count + 1].count(length => length >= task.warm_up + task.minimum) == count + 1
  prove lengths.count(length => length >= task.warm_up + task.minimum) > count
}

proof fn resumes_are_needed(week: Week, task: Task, window: Span, gaps: [Span], resumes: Int) {
  require week.has_gaps_in(window, gaps), resumes == 0 or is_too_few(task, gaps, resumes)
  require resumes == 0 or has_gaps_to_resume_in(week, task, window, resumes)
  claim must_resume(week, task, window, resumes)

  prove every own: List<Block> {
    every level: Int {
      if validity.fit_in(week, own, window)
          and validity.is_worked(task, own)
          and is_too_few_at(task, gaps, resumes, level) {
        own.size > resumes
      }
    }
  } by {
    validity.warm_ups_add_up(task, own)
    validity.blocks_are_worth_less(week, own, window, gaps, level, level)

    // A block is at most the level, plus what it's worth beyond it.
    prove own.sum(block => block.warm_up + block.work)
      <= own.sum(block => worth(block.warm_up + block.work, level, level) + level)
    prove own.sum(block => block.warm_up + block.work)
      <= own.size * level + own.sum(block => worth(block.warm_up + block.work, level, level))
  }
}

// Any plan would have to put more minutes in the stretch's gaps than they hold.
pub proof fn rules_out_a_plan(week: Week, stretch: Stretch) {
  require is_short(week, stretch)
  claim validity.has_no_plan(week)

  prove every blocks: List<Block> {
    every gaps: List<Span> {
      if keeps_promises(week, blocks) and week.has_gaps_in(stretch.span, gaps) {
        stretch.demands.sum(demand => demand.work + demand.warm_up)
          <= minutes_in_long(gaps, stretch.shortest_gap)
      }
    }
  } by {
    plan_fits_the_gaps(week, blocks, stretch, gaps)
  }
}

spec fn is_for(all: [Demand], block: Block) -> Bool {
  any demand in all { demand.task == block.task }
}

proof fn plan_fits_the_gaps(week: Week, blocks: List<Block>, stretch: Stretch, gaps: [Span]) {
  require is_short(week, stretch),
    keeps_promises(week, blocks),
    week.has_gaps_in(stretch.span, gaps)
  claim stretch.demands.sum(demand => demand.work + demand.warm_up)
    <= minutes_in_long(gaps, stretch.shortest_gap)

  inside = blocks.filter(block => is_for(stretch.demands, block))
  shortest = max(stretch.shortest_gap, 0)
  plan_meets_all(week, blocks, stretch.demands, stretch.shortest_gap)

  // The stretch's blocks don't overlap, so their minutes can be added up.
  validity.some_stay_in_sequence(blocks, block => is_for(stretch.demands, block))
  prove every demand in stretch.demands {
    every block in blocks_of(blocks, demand.task) {
      stretch.span.start <= block.start and end_of(block) <= stretch.span.end
    }
  } by {
    windows.plans_stay_inside(week, blocks, demand.task, demand.window)
  }

  prove every block in inside {
    stretch.span.start <= block.start and end_of(block) <= stretch.span.end
  }

  validity.blocks_are_worth_less(week, inside, stretch.span, gaps, shortest, 0)
  sum_same(
    inside,
    block => block.warm_up + block.work,
    block => worth(block.warm_up + block.work, shortest, 0),
  )
}

proof fn plan_meets_all(week: Week, blocks: List<Block>, all: [Demand], shortest_gap: Int) {
  require keeps_promises(week, blocks), are_required(week, all, shortest_gap)
  claim all.sum(demand => demand.work + demand.warm_up)
    <= blocks.sum(block => if is_for(all, block) { block.warm_up + block.work } else { 0 })
  decreases all.size

  if all.last() is some(last) {
    rest = all[..all.size - 1]
    plan_meets_all(week, blocks, rest, shortest_gap)
    plan_meets(week, blocks, last)
    prove every block in blocks {
      is_for(all, block) == (is_for(rest, block) or block.task == last.task)
    }

    prove every block in blocks { not (is_for(rest, block) and block.task == last.task) }
  }
}

proof fn plan_meets(week: Week, blocks: List<Block>, demand: Demand) {
  require keeps_promises(week, blocks), is_required(week, demand)
  claim demand.work + demand.warm_up
    <= blocks_of(blocks, demand.task).sum(block => block.warm_up + block.work)

  own = blocks_of(blocks, demand.task)
  task = week.tasks[demand.task]
  windows.plans_stay_inside(week, blocks, demand.task, demand.window)
  validity.some_stay_in_sequence(blocks, block => block.task == demand.task)
  validity.warm_ups_add_up(task, own)
  prove validity.fit_in(week, own, demand.window)
}
