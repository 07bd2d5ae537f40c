// Finds optional meetings to skip, for a week that has no plan.
import ./overload { Stretch }
import ./planner
import ./validity
import ./week { Block, Week }

// The positions of some meetings, and a plan for the week without them.
pub data Skip { meetings: List<Int>, blocks: List<Block> }

pub type Relief =
  | enough(Skip)
  | nothing_optional
  // These two say how it goes with every optional meeting skipped.
  | still_overloaded(List<Stretch>)
  | still_no_plan

// Many sets of meetings may be tried, so each gets only a short search.
const trial_effort = planner.full_effort / 250

pub fn find(week: Week) -> Relief {
  claim is_true(week, result)

  // You're never told that skipping is no use when some choice of meetings would give a plan.
  claim if result is :still_overloaded(_) {
    every skip: Skip { not is_enough(week, skip) }
  }

  optional = List.filled_by(week.meetings.size, i => i).filter(i => week.meetings[i].is_optional)
  if optional.is_empty() { return :nothing_optional }

  var effort = planner.full_effort
  rest = week.skipping(optional)
  prove every i, meeting in week.meetings { optional.has(i) == meeting.is_optional }
  all = match planner.plan(rest, edit effort) {
    :planned(blocks) => useful_part(week, Skip { meetings: optional, blocks })
    :impossible(stretches) => return :still_overloaded(stretches)
    :fragmented(_) | :not_found(_) => return :still_no_plan
  }

  // Keeping the short meetings tends to skip the fewest, and keeping the long ones the least time.
  by_length = all.meetings.sorted_by(i => week.meetings[i].span.length())
  fewest = keep_what_fits(week, all, by_length)
  briefest = keep_what_fits(week, all, by_length.reversed())
  :enough(if cost(week, briefest) < cost(week, fewest) { briefest } else { fewest })
}

// :still_no_plan only says that the search gave up.
pub spec fn is_true(week: Week, relief: Relief) -> Bool {
  match relief {
    :enough(skip) => is_enough(week, skip)
    :nothing_optional => every meeting in week.meetings { not meeting.is_optional }
    :still_overloaded(stretches) => any rest: Week {
      has_just_required_meetings(week, rest) and overload.are_overloaded(rest, stretches)
    }
    :still_no_plan => any meeting in week.meetings { meeting.is_optional }
  }
}

pub spec fn has_just_required_meetings(week: Week, rest: Week) -> Bool {
  week.differs_only_in_meetings(rest)
    and (every meeting in week.meetings { meeting.is_optional or rest.meetings.has(meeting) })
    and every meeting in rest.meetings { week.meetings.has(meeting) and not meeting.is_optional }
}

pub spec fn is_enough(week: Week, skip: Skip) -> Bool {
  (every i in skip.meetings { 0 <= i < week.meetings.size and week.meetings[i].is_optional })
    and any rest: Week {
      week.leaves(skip.meetings, rest) and validity.keeps_promises(rest, skip.blocks)
    }
}

// Takes off the meetings whose skipping adds no free minute to what the others give. That leaves
// the same gaps, so the search finds the same plan.
fn useful_part(week: Week, skip: Skip) -> Skip {
  claim if is_enough(week, skip) { is_enough(week, result) }

  free = week.skipping(skip.meetings).clocks().free
  meetings = skip.meetings.filter(i => not free.within(week.meetings[i].span).is_empty())
  Skip { ..skip, meetings }
}

// Takes meetings off the list, in this order, as long as there's still a plan. It tries a batch at
// a time, and halves one that doesn't fit. If it runs out of effort, the list is longer than need
// be.
fn keep_what_fits(week: Week, all: Skip, order: [Int]) -> Skip {
  claim if is_enough(week, all) { is_enough(week, result) }

  var best = all, batches: List<List<Int>> = [copy order], effort_left = planner.full_effort
  while effort_left > 0 and batches.pop() is some(batch) {
    kept = Set.of(batch)
    meetings = best.meetings.filter(i => not kept.has(i))
    var effort = trial_effort
    if planner.plan(week.skipping(meetings), edit effort) is :planned(blocks) {
      best = useful_part(week, Skip { meetings, blocks })
    } else if batch.size > 1 {
      batches.push(copy batch[batch.size / 2..])
      batches.push(copy batch[..batch.size / 2])
    }

    // Looking for an overload takes a step for each pair of tasks.
    effort_left -= trial_effort - effort + week.tasks.size * week.tasks.size + week.meetings.size
  }

  best
}

// Skipping fewer meetings is better, and then skipping fewer minutes.
fn cost(week: Week, skip: Skip) -> (Int, Int) {
  (skip.meetings.size, skip.meetings.sum(i => week.meetings[i].span.length()))
}
