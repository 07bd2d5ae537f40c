// Finds optional meetings to skip, for a week that has no plan.
part proofs/relief

import ./effort { Budget, about_ten_seconds, full_effort, medium_search, short_search }
import ./overload { Stretch }
import ./planner
import ./spans
import ./validity
import ./week { Block, Week }

// The positions of some meetings, and a plan for the week without them.
pub data Skip { meetings: List<Int>, blocks: List<Block> }

pub type Relief =
  // It's settled if keeping any one of the meetings gives no plan.
  | enough(Skip, is_settled: Bool)
  | nothing_optional
  // These two say how it goes with every optional meeting skipped.
  | still_overloaded(List<Stretch>)
  | still_no_plan

// `total_effort` is for shortening the list.
pub fn find(week: Week, total_effort: Int = about_ten_seconds) -> Relief {
  claim is_true(week, result)
  claim if result is :enough(skip, _) { each_frees_time(week, skip.meetings) }
  claim if result is :enough(skip, true) {
    every kept in skip.meetings { is_needed(week, skip.meetings, kept, full_effort) }
  }

  // You're never told that skipping is no use when some choice of meetings would give a plan.
  claim if result is :still_overloaded(_) {
    every skip: Skip { not is_enough(week, skip) }
  }

  optional = List.filled_by(week.meetings.size, i => i).filter(i => week.meetings[i].is_optional)
  if optional.is_empty() { return :nothing_optional }

  rest = week.skipping(optional)
  prove every i, meeting in week.meetings { optional.has(i) == meeting.is_optional }
  all = match planner.verdict(rest, full_effort) {
    :planned(blocks) => useful_part(week, Skip { meetings: optional, blocks })
    :impossible(stretches) => return :still_overloaded(stretches)
    :fragmented(_) | :not_found(_) => return :still_no_plan
  }

  // Keeping the short meetings tends to skip the fewest, and keeping the long ones the least time.
  // Between them, the two leave half of the budget for settling which meetings are needed.
  var budget = Budget(total_effort)
  per_order = total_effort / 4
  by_length = all.meetings.sorted_by(i => week.meetings[i].span.length())
  fewest = budget.lend(per_order, (edit loan) => keep_in_batches(week, all, by_length, edit loan))
  briefest = budget.lend(per_order, (edit loan) => {
    keep_in_batches(week, all, by_length.reversed(), edit loan)
  })

  var best = if cost(week, briefest) < cost(week, fewest) { briefest } else { fewest }

  // Only a full search settles it, but the shorter ones find most of the needless meetings sooner.
  _ = keep_one_by_one(week, edit best, short_search, edit budget)
  _ = keep_one_by_one(week, edit best, medium_search, edit budget)
  is_settled = keep_one_by_one(week, edit best, full_effort, edit budget)
  :enough(best, is_settled)
}

// :still_no_plan only says that the search gave up.
pub spec fn is_true(week: Week, relief: Relief) -> Bool {
  match relief {
    :enough(skip, _) => is_enough(week, skip)
    :nothing_optional => every meeting in week.meetings { not meeting.is_optional }
    :still_overloaded(stretches) => any rest: Week {
      has_just_required_meetings(week, rest) and overload.are_overloaded(rest, stretches)
    }
    :still_no_plan => any meeting in week.meetings { meeting.is_optional }
  }
}

pub spec fn has_just_required_meetings(week: Week, rest: Week) -> Bool {
  week.differs_only_in_meetings(rest)
    and (every meeting in week.meetings { meeting.is_optional or rest.meetings.has(meeting) })
    and every meeting in rest.meetings { week.meetings.has(meeting) and not meeting.is_optional }
}

pub spec fn is_enough(week: Week, skip: Skip) -> Bool {
  (every i in skip.meetings { 0 <= i < week.meetings.size and week.meetings[i].is_optional })
    and any rest: Week {
      week.leaves(skip.meetings, rest) and validity.keeps_promises(rest, skip.blocks)
    }
}

// Each of the meetings has a working minute in it that no meeting off the list takes.
pub spec fn each_frees_time(week: Week, skipped: [Int]) -> Bool {
  every i in skipped {
    0 <= i < week.meetings.size and any minute: Int {
      week.meetings[i].span.start <= minute < week.meetings[i].span.end
        and is_freed(week, skipped, minute)
    }
  }
}

pub spec fn is_freed(week: Week, skipped: [Int], minute: Int) -> Bool {
  spans.covers(week.hours, minute) and every i, meeting in week.meetings {
    skipped.has(i) or not (meeting.span.start <= minute < meeting.span.end)
  }
}

// With this meeting kept and the others skipped, the `allowed` effort finds no plan.
pub fn is_needed(week: Week, skipped: [Int], kept: Int, allowed: Int) -> Bool {
  not planner.finds_plan(week.skipping(skipped.filter(i => i != kept)), allowed)
}

// Takes off the meetings whose skipping adds no free minute to what the others give. That leaves
// the same gaps, so the search finds the same plan.
fn useful_part(week: Week, skip: Skip) -> Skip {
  claim if is_enough(week, skip) { is_enough(week, result) }
  claim each_frees_time(week, result.meetings)
  claim every i in result.meetings { skip.meetings.has(i) }

  rest = week.skipping(skip.meetings)
  free = rest.clocks().free
  proof free_when_skipped(week, skip.meetings, rest)
  meetings = skip.meetings.filter(i => free.runs_in(week.meetings[i].span))
  prove every minute: Int {
    is_freed(week, meetings, minute) == is_freed(week, skip.meetings, minute)
  }

  prove if is_enough(week, skip) { is_enough(week, Skip { ..skip, meetings }) } by {
    plan_carries_over(week, skip, meetings, attending_all_but(week, meetings))
  }

  Skip { ..skip, meetings }
}

// Takes meetings off the list, in this order, as long as a short search still finds a plan. It
// tries a batch at a time, and halves one that doesn't fit.
fn keep_in_batches(week: Week, all: Skip, order: [Int], edit budget: Budget) -> Skip {
  claim if is_enough(week, all) { is_enough(week, result) }
  claim if each_frees_time(week, all.meetings) { each_frees_time(week, result.meetings) }

  var best = all, batches: List<List<Int>> = [copy order]
  while not budget.is_used_up() and batches.pop() is some(batch) {
    kept = Set.of(batch)
    meetings = best.meetings.filter(i => not kept.has(i))
    if try_skipping(week, meetings, short_search, edit budget) is some(shorter) {
      best = shorter
    } else if batch.size > 1 {
      batches.push(copy batch[batch.size / 2..])
      batches.push(copy batch[..batch.size / 2])
    }
  }

  best
}

// Takes meetings off the list until a search with the `allowed` effort finds no plan with any one
// of them kept. Returns false if the effort runs out first.
fn keep_one_by_one(week: Week, edit skip: Skip, allowed: Int, edit budget: Budget) -> Bool {
  claim if is_enough(week, old skip) { is_enough(week, skip) }
  claim if each_frees_time(week, old skip.meetings) { each_frees_time(week, skip.meetings) }
  claim if result {
    every kept in skip.meetings { is_needed(week, skip.meetings, kept, allowed) }
  }

  var untried = skip.meetings.sorted_by(i => -week.meetings[i].span.length()), tried = List<Int>()
  while untried.pop() is some(kept) {
    invariant every i in skip.meetings { untried.has(i) or tried.has(i) }
    invariant every i in tried { is_needed(week, skip.meetings, i, allowed) }

    if budget.is_used_up() { return false }
    others = skip.meetings.filter(i => i != kept)
    if try_skipping(week, others, allowed, edit budget) is some(shorter) {
      skip = shorter

      // A search that missed a plan may find one in a tighter week, so each is tried again.
      untried = (tried + untried).filter(i => skip.meetings.has(i))
      tried = []
    } else {
      tried.push(kept)
    }
  }

  true
}

// Searches with the `allowed` effort, and charges all that this cost to the budget.
fn try_skipping(week: Week, meetings: [Int], allowed: Int, edit budget: Budget) -> Skip? {
  claim if result is some(skip) {
    every i in skip.meetings { meetings.has(i) }
  }

  verdict = budget.lend(allowed, (edit loan) => planner.plan(week.skipping(meetings), edit loan))
  budget.spend(planner.checking_effort(week))
  :planned(blocks) = verdict else return none
  useful_part(week, Skip { meetings, blocks })
}

// Skipping fewer meetings is better, and then skipping fewer minutes.
fn cost(week: Week, skip: Skip) -> (Int, Int) {
  (skip.meetings.size, skip.meetings.sum(i => week.meetings[i].span.length()))
}
