// Decides whether a week has a plan, and if it hasn't, says why.
import ./effort { Budget }
import ./idle
import ./overload { Stretch }
import ./search
import ./validity
import ./week { Block, Week }

pub type Verdict =
  | planned(List<Block>)
  | impossible(List<Stretch>)
  // In these two, there's no plan although no stretch has more work than free time.
  | fragmented(List<Stretch>)
  | not_found(hardest: Int)

// Only the search is charged to the budget. `checking_effort` gives the rest.
pub fn plan(week: Week, edit budget: Budget) -> Verdict {
  claim if result is :planned(blocks) { validity.is_valid(week, blocks) }
  claim if result is :planned(blocks) { validity.keeps_promises(week, blocks) }
  claim if result is :impossible(stretches) { overload.are_overloaded(week, stretches) }
  claim if result is :fragmented(stretches) { overload.are_short(week, stretches) }
  claim if result is :impossible(_) | :fragmented(_) { validity.has_no_plan(week) }

  clocks = week.clocks()
  overloaded = overload.overloaded(week, clocks)
  if not overloaded.is_empty() {
    // One stretch is enough to rule out every plan.
    proof overload.rules_out_a_plan(week, overloaded[0])
    return :impossible(overloaded)
  }

  fragmented = overload.fragmented(week, clocks)
  if not fragmented.is_empty() {
    proof overload.rules_out_a_plan(week, fragmented[0])
    return :fragmented(fragmented)
  }

  match search.find_plan(week, edit budget) {
    :found(rough) => {
      blocks = idle.fill(week, rough)
      if not validity.is_valid(week, blocks) { panic("the search made a plan that breaks a rule") }
      :planned(blocks)
    }
    :not_found(hardest) => :not_found(hardest)
  }
}

pub fn verdict(week: Week, allowed: Int) -> Verdict {
  var budget = Budget(allowed)
  plan(week, edit budget)
}

// Whether the planner finds a plan with this effort. It may miss one that exists.
pub fn finds_plan(week: Week, allowed: Int) -> Bool { verdict(week, allowed) is :planned(_) }

// What the planner spends outside the search, as measured. It compares each task with the calendar,
// and for each length of gap that one needs, with each time at which a stretch could start.
pub fn checking_effort(week: Week) -> Int {
  lengths = Set.of(week.tasks.map(task => task.shortest_block())).size
  starts = 1 + week.tasks.count(task => task.not_before > week.start or not task.after.is_empty())
  (100 + 10 * week.tasks.size) * (week.tasks.size + week.meetings.size + week.hours.size)
    + 3 * week.tasks.size * (lengths + 2) * starts
}
