import ./effort { full_effort }
import ./samples
import ./validity
import ./week { Meeting, Task }

// Returns each block's task, start, warm-up and work.
fn plan(gaps: [(Int, Int)], tasks: [Task]) -> List<(Int, Int, Int, Int)> {
  hours = gaps.map(((start, end)) => Span { start, end })
  var budget = Budget(0)
  :found(blocks) =
    find_plan(Week { start: 0, hours, meetings: [], tasks }, edit budget) else return []
  blocks.map(block => (Int(block.task), block.start, block.warm_up, block.work))
}

// This judges the search alone, before the planner fills any idle time.
fn finds_valid_plan(given: Week, allowed: Int = full_effort) -> Bool {
  var budget = Budget(allowed)
  find_plan(given, edit budget) is :found(blocks) and validity.is_valid(given, blocks)
}

fn chore(estimate: Int, due: Int) -> Task {
  Task { name: "chore", estimate, minimum: 30, warm_up: 10, due }
}

fn design(estimate: Int, due: Int) -> Task {
  Task { ..chore(estimate, due), minimum: 90, needs_focus: true }
}

test "a task is poured into the gaps, with a warm-up each time that it resumes" {
  expect plan([(0, 60), (100, 135), (200, 300)], [chore(100, 300)])
    == [(0, 0, 0, 60), (0, 200, 10, 40)]
}

test "the long gap goes to focus work, even if a chore is due first" {
  gaps = [(0, 120), (200, 260), (300, 360), (400, 520)]
  expect plan(gaps, [chore(110, 360), design(120, 520)])
    == [(1, 0, 0, 120), (0, 200, 0, 60), (0, 300, 10, 50)]
}

test "a chore takes the long gap if its deadline needs it" {
  expect plan([(0, 120), (400, 520)], [design(120, 520), chore(60, 200)])
    == [(1, 0, 0, 60), (0, 400, 0, 120)]
}

test "groundwork waits for a chore whose deadline needs the gap" {
  tasks = [chore(30, 600), Task { ..design(90, 600), after: [0] }, chore(120, 120)]
  expect plan([(0, 120), (400, 600)], tasks) == [(2, 0, 0, 120), (0, 400, 0, 30), (1, 430, 0, 90)]
}

test "groundwork goes ahead of a chore that keeps any number of focus tasks out of the gap" {
  in_line = List.filled(each(5, 6, 20), design(120, 4000))
  tasks = [chore(60, 4000), Task { ..design(120, 4000), after: [0] }, chore(90, 180)] + in_line
  expect plan([(0, 180), (400, 4000)], tasks)[..2] == [(0, 0, 0, 60), (2, 60, 0, 90)]
}

test "in no attempt does groundwork's lead take it past focus work" (seed: u16) {
  given = samples.planted_week(seed, 10, 80)
  search = Search { draft: Draft(given), blame: [] }
  leads = each(leads_in_order)
  (plain, led) = (search.ranks(Leads { ..leads, groundwork: 0 }), search.ranks(leads))
  for i, task in given.tasks {
    for other in 0..given.tasks.size {
      if task.needs_focus and plain[i] < plain[other] { expect led[i] < led[other] }
    }
  }
}

test "other work goes on during a review" {
  tasks = [
    Task { ..chore(30, 300), review: 60 },
    Task { ..chore(30, 130), after: [0] },
    chore(60, 300),
  ]
  expect plan([(0, 300)], tasks) == [(0, 0, 0, 30), (2, 30, 0, 60), (1, 90, 0, 30)]
}

test "of two tasks that are due together, the one that fits isn't made to wait for a split" {
  expect plan([(0, 60), (100, 300)], [chore(100, 300), chore(60, 300)])
    == [(1, 0, 0, 60), (0, 100, 0, 100)]
}

test "it backs up when the obvious packing fails" {
  whole = [40, 30, 30, 60].map(minutes => Task { ..chore(minutes, 300), minimum: minutes })
  expect plan([(0, 70), (100, 190)], whole).map(block => block.0) == [0, 1, 3, 2]
}

test "a block is cut short if the later gaps couldn't hold the rest of its task" {
  gaps = [(0, 150), (200, 305), (400, 550)]
  expect plan(gaps, [design(300, 550)]) == [(0, 0, 0, 120), (0, 200, 10, 90), (0, 400, 10, 90)]
}

// These were once missed, as the search tried the chores in every order and never cut a block
// short.
test "it finds a plan for weeks with room to spare, whose focus work has to be split just so" {
  given = each(samples.mixed_week(237, 5, 70), samples.mixed_week(1524, 10, 60))
  expect finds_valid_plan(given, 100_000)
}

test "it finds a plan for weeks and months that are 95% full" {
  set_time_limit(120s)
  days = each(5, 20)
  for seed in 0..40 {
    expect finds_valid_plan(samples.planted_week(seed, days, 95), 2_000_000)
  }
}

test "it finds a plan for those too, when some tasks are partly done" {
  set_time_limit(120s)
  days = each(5, 20)
  for seed in 0..40 {
    expect finds_valid_plan(samples.partly_done(samples.planted_week(seed, days, 95), seed))
  }
}

test "two short tasks share the only gap that holds both, wherever they are in the file" {
  hours =
    List.filled_by(8, i => Span { start: 100 * i, end: 100 * i + if i == 0 { 60 } else { 50 } })
  (long, short) = (List.filled(7, chore(45, 800)), List.filled(2, chore(30, 800)))
  expect finds_valid_plan(Week {
    start: 0,
    hours,
    meetings: [],
    tasks: each(short + long, long + short),
  })
}

fn percent_full(given: Week) -> Int {
  100 * given.tasks.sum(task => task.estimate) / given.gaps().sum(gap => gap.length())
}

// The seeds are fixed, since the search may still miss a rare one.
test "it plans weeks and months that are under 75% full, however few gaps suit a task" {
  set_time_limit(300s)
  (days, percent) = (each(5, 10, 20), each(40, 60))
  roomy = List
    .filled_by(300, seed => samples.choppy_week(seed, days, percent))
    .filter(given => percent_full(given) < 75)
  expect roomy.size > 200
  expect roomy.count(given => not finds_valid_plan(given)) == 0
}

test "a task that has to start first does, however many that are as urgent start just after it" {
  later = List.filled(7, Task { ..chore(30, 480), not_before: 255 })
  tasks = later + [Task { ..chore(30, 480), not_before: 240 }, design(600, 1000)]
  expect plan([(0, 480), (630, 1000)], tasks)[..2] == [(8, 0, 0, 240), (7, 240, 0, 30)]
}

test "it plans projects around any daily routine, over weeks or months" {
  set_time_limit(300s)
  (days, percent) = (each(15, 60), each(40, 85))
  for seed in 0..100 {
    expect finds_valid_plan(samples.routine_days(seed, days, percent))
  }
}

// The advice is tried with little effort, and has to work when it's taken and run with all of it.
test "a plan that's found with some effort is found with more" {
  set_time_limit(120s)
  var found_late = 0
  for seed in 0..60 {
    given = samples.choppy_week(seed, 10, 70)
    var plans = List<List<Block>>()
    for limit in [0, 300_000, 1_000_000, 3_000_000, 10_000_000] {
      var budget = Budget(limit)
      if find_plan(given, edit budget) is :found(blocks) {
        if plans.is_empty() and limit > 0 { found_late += 1 }
        plans.push(blocks)
      } else {
        expect plans.is_empty()
      }
    }

    expect plans.all(blocks => blocks == plans[0])
  }

  expect found_late > 5
}

test "optional meetings that take no free time change nothing in the search" (seed: u16) {
  given = samples.mixed_week(seed, 5, 90)
  hidden = given.meetings.map(meeting => Meeting { ..meeting, is_optional: true })
  var budget = Budget(5_000_000), budget_with_hidden = Budget(5_000_000)
  expect find_plan(Week { ..given, meetings: hidden + given.meetings }, edit budget_with_hidden)
    == find_plan(given, edit budget)
  expect budget_with_hidden == budget
}
