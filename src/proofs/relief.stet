part of relief

// A plan for a week is still one when more of its meetings are skipped.
proof fn no_skip_is_enough(week: Week, barest: Week) {
  require has_just_required_meetings(week, barest), validity.has_no_plan(barest)
  claim every skip: Skip { not is_enough(week, skip) }

  prove every skip: Skip {
    every rest: Week {
      if (every i in skip.meetings { 0 <= i < week.meetings.size and week.meetings[i].is_optional })
          and week.leaves(skip.meetings, rest) {
        not validity.keeps_promises(rest, skip.blocks)
      }
    }
  } by {
    fewer_meetings_keep_a_plan(rest, barest, skip.blocks)
  }
}

proof fn fewer_meetings_keep_a_plan(week: Week, rest: Week, blocks: [Block]) {
  require week.differs_only_in_meetings(rest),
    every meeting in rest.meetings { week.meetings.has(meeting) }
  claim if validity.keeps_promises(week, blocks) { validity.keeps_promises(rest, blocks) }

  prove every minute: Int {
    if week.is_free(minute) { rest.is_free(minute) }
  }
}
