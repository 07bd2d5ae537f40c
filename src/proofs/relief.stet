part of relief

// A step can't use `Week.skipping`, since code isn't known to return.
spec fn attending_all_but(week: Week, skipped: [Int]) -> Week {
  claim week.leaves(skipped, result)

  kept = range_list(0, week.meetings.size).filter(i => not skipped.has(i))
  Week { ..week, meetings: kept.map(i => week.meetings[i]) }
}

proof fn free_when_skipped(week: Week, skipped: [Int], rest: Week) {
  require week.leaves(skipped, rest)
  claim every minute: Int { rest.is_free(minute) == is_freed(week, skipped, minute) }
}

// A plan is still valid if other meetings are skipped, so long as that frees the same minutes.
proof fn plan_carries_over(week: Week, skip: Skip, others: [Int], rest: Week) {
  require is_enough(week, skip), week.leaves(others, rest)
  require every minute: Int {
    is_freed(week, others, minute) == is_freed(week, skip.meetings, minute)
  }

  claim validity.keeps_promises(rest, skip.blocks)
}
