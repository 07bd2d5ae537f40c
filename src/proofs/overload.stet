part of overload

import ../validity { worth }

// Any `count` blocks hold at most `level` minutes each, plus all that the gaps have beyond `level`.
// For some level, that's less than the task and its warm-ups need. There's another gap to use, too.
spec fn is_too_few(task: Task, gaps: [Span], count: Int) -> Bool {
  0 < count < gaps.count(gap => gap.end - gap.start >= task.warm_up + task.minimum)
    and any level: Int { is_too_few_at(task, gaps, count, level) }
}

spec fn is_too_few_at(task: Task, gaps: [Span], count: Int, level: Int) -> Bool {
  level >= task.warm_up
    and count * level + gaps.sum(gap => worth(gap.end - gap.start, level, level))
      < task.estimate + (count - 1) * task.warm_up
}

// The level to take is the length of the next longest gap.
proof fn longest_are_too_few(task: Task, gaps: [Span], lengths: [Int], count: Int) {
  require is_permutation(lengths, gaps.map(gap => gap.end - gap.start))
  require every i in 0..lengths.size {
    every j in 0..i { lengths[j] >= lengths[i] }
  }

  require 0 < count < lengths.size, task.warm_up + task.minimum <= lengths[count] <= Int.max_value()
  require lengths[..count].sum() < task.estimate + (count - 1) * task.warm_up
  claim is_too_few(task, gaps, count)

  level = lengths[count]
  prove lengths == lengths[..count] + lengths[count..]
  prove lengths[count..].sum(length => worth(length, level, level)) == 0
  prove lengths[..count].sum(length => worth(length, level, level))
    == lengths[..count].sum(length => length - level)
  prove lengths[..count].sum(length => length - level) == lengths[..count].sum() - count * level
  permutation_sum(
    lengths,
    gaps.map(gap => gap.end - gap.start),
    length => worth(length, level, level),
  )
  prove is_too_few_at(task, gaps, count, level)
  prove lengths[..count + 1].count(length => length >= task.warm_up + task.minimum) == count + 1
  prove lengths.count(length => length >= task.warm_up + task.minimum) > count
}

proof fn resumes_are_needed(week: Week, task: Task, window: Span, gaps: List<Span>, resumes: Int) {
  require week.has_gaps_in(window, gaps), resumes == 0 or is_too_few(task, gaps, resumes)
  claim must_resume(week, task, window, resumes)

  prove every own: List<Block> {
    every level: Int {
      if validity.fit_in(week, own, window)
          and validity.is_worked(task, own)
          and is_too_few_at(task, gaps, resumes, level) {
        own.size > resumes
      }
    }
  } by {
    validity.warm_ups_add_up(task, own)
    validity.blocks_are_worth_less(week, own, window, gaps, level, level)
    prove own.sum(block => block.warm_up + block.work)
      <= own.sum(block => worth(block.warm_up + block.work, level, level) + level)
    prove own.sum(block => block.warm_up + block.work)
      <= own.size * level + own.sum(block => worth(block.warm_up + block.work, level, level))
  }
}
