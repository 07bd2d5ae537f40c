// Tests that the long gaps are saved for focus work. A chore is any other task.
import random
import ./model
import ./planner
import ./samples
import ./spans { Span }
import ./week { Block, Meeting, Task, Week }

fn plan_for(given: Week) -> List<Block>? {
  if planner.verdict(given, 100_000) is :planned(blocks) { blocks } else { none }
}

// A week's work with two months to do it in, so that every chore can wait. The chores are due
// first, and some tasks have a start, a review or another task to wait for, or are partly done.
fn roomy_week(seed: Int) -> Week {
  var rng = random.new(seed)
  tasks = samples.partly_done(samples.mixed_week(seed, 5, 80), seed).tasks
  Week {
    ..samples.office_days(edit rng, 60),
    tasks: List.filled_by(tasks.size, i => Task {
      ..tasks[i],
      due: 1440 * if tasks[i].needs_focus { rng.between(50, 60) } else { rng.between(40, 49) },
      not_before: if rng.below(4) == 0 {
        1440 * rng.below(4) + 30 * rng.between(18, 32)
      } else {
        0
      },
      review: if rng.below(4) == 0 { 30 * rng.between(1, 8) } else { 0 },
      after: if i > 0 and rng.below(5) == 0 { [rng.below(i)] } else { [] },
    }),
  }
}

// When the plan lets the task start.
fn ready_at(given: Week, blocks: [Block], task: Task) -> Int {
  var ready = task.not_before
  for earlier in task.after {
    last = blocks.last_where(block => block.task == earlier) else panic("each task has a block")
    done = given.clocks().working.forward(last.end(), given.tasks[earlier].review)
    ready = max(ready, done else panic("each review has time"))
  }

  ready
}

// The shortest block that the task could have next, if it's unfinished at `time`.
fn shortest_next(given: Week, blocks: [Block], i: Int, time: Int) -> Int? {
  task = given.tasks[i]
  worked = task.done
    + blocks.sum(block => if block.task == i and block.start < time { block.work } else { 0 })
  left = task.estimate - worked
  if left == 0 { return none }
  (if worked > 0 { task.warm_up } else { 0 })
    + (if left < 2 * task.minimum { left } else { task.minimum })
}

// The same week with the focus blocks as meetings, and only the chores to plan.
fn chores_around(given: Week, focus_time: [Span]) -> Week {
  held = focus_time.map(span => Meeting { name: "focus", span })
  Week {
    ..given,
    meetings: given.meetings + held,
    tasks: given.tasks.filter(task => not task.needs_focus),
  }
}

fn focus_time(given: Week, blocks: [Block]) -> List<Span> {
  blocks.filter(block => given.tasks[block.task].needs_focus).map(block => block.span())
}

// Checks that in a roomy week, no other task takes time that a favored one is ready for and could
// use.
fn check_goes_first(given: Week, is_favored: fn(Int) -> Bool) {
  blocks = plan_for(given) else panic("a roomy week has a plan")
  held = blocks
    .filter(block => is_favored(block.task))
    .map(block => Meeting { name: "held", span: block.span() })
  open = Week { ..given, meetings: given.meetings + held }.gaps()
  for i, task in given.tasks {
    if not is_favored(i) { continue }
    ready = ready_at(given, blocks, task)
    for chore in blocks.filter(block => not is_favored(block.task)) {
      start = max(chore.start, ready)
      gap = open.first_where(span => span.end > chore.start) else panic("a chore is in a gap")
      if start < chore.end() and shortest_next(given, blocks, i, start) is some(length) {
        expect gap.end - start < length
      }
    }
  }
}

test "a chore that can wait never takes time that waiting focus work could use" (seed: u32) {
  given = roomy_week(seed)
  check_goes_first(given, i => given.tasks[i].needs_focus)
}

// Whether the task is focus work, or some focus work waits for it.
fn leads_to_focus(tasks: [Task], i: Int) -> Bool {
  for later, task in tasks {
    if task.after.has(i) and leads_to_focus(tasks, later) { return true }
  }

  tasks[i].needs_focus
}

test "a chore that can wait never holds up one that focus work waits for" (seed: u32) {
  given = roomy_week(seed)
  check_goes_first(given, i => leads_to_focus(given.tasks, i))
}

// A roomy week with up to 15 more tasks, which can all start at one time in the first two days.
// Each is focus work, or has some waiting for it.
fn week_with_many_in_line(seed: Int) -> Week {
  var rng = random.new(seed + 1), given = roomy_week(seed)
  not_before = 1440 * rng.below(2) + 30 * rng.between(19, 28)
  design = Task {
    name: "design",
    estimate: 90,
    minimum: 90,
    needs_focus: true,
    not_before,
    due: 1440 * 45,
  }

  percent_focus = 50 * rng.below(3)
  for _ in 0..rng.below(16) {
    if rng.below(100) < percent_focus {
      given.tasks.push(design)
    } else {
      given.tasks.push(Task { ..design, estimate: 30, minimum: 30, needs_focus: false })
      given.tasks.push(Task { ..design, after: [given.tasks.size - 1] })
    }
  }

  given
}

test "focus work and what it waits for go ahead of chores, however many tasks are in line" {
  set_time_limit(120s)
  for seed in 0..500 {
    given = week_with_many_in_line(seed)
    check_goes_first(given, i => given.tasks[i].needs_focus)
    check_goes_first(given, i => leads_to_focus(given.tasks, i))
  }
}

// Whether focus work gets the very time that it would get with no chores. It's none if the chores
// don't fit around that time, or if the week lacks one of the two kinds. No task may wait for
// another.
fn keeps_its_time(given: Week, has_plan: fn(Week) -> Bool) -> Bool? {
  alone = Week { ..given, tasks: given.tasks.filter(task => task.needs_focus) }
  if not (0 < alone.tasks.size < given.tasks.size) { return none }
  wanted = focus_time(alone, try plan_for(alone))
  if not has_plan(chores_around(given, wanted)) { return none }
  focus_time(given, plan_for(given) else []) == wanted
}

// The seeds are fixed, since in a rare week the preference gives way where it needn't have.
test "focus work keeps its time, if the chores can meet their deadlines around it" {
  set_time_limit(120s)
  percent = each(30, 50, 70)
  kept = List
    .filled_by(300, seed => samples.mixed_week(seed, 5, percent))
    .filter_map(given => keeps_its_time(given, rest => plan_for(rest) is not none))
  expect kept.size > 150 and not kept.has(false)
}

// The same work, with each estimate lowered in place of its `done`.
fn with_nothing_done(given: Week) -> Week {
  Week { ..given, tasks: given.tasks.map(task => Task { ..task, estimate: task.rest(), done: 0 }) }
}

test "focus work keeps its time in tiny weeks, if trying everything fits the chores around it" {
  set_time_limit(120s)
  may_be_partly_done = each(false, true)
  var kept = 0, missed = List<Int>()
  for seed in 0..3000 {
    drawn = model.tiny_week(seed)
    given = if may_be_partly_done { drawn } else { with_nothing_done(drawn) }
    if not given.tasks.all(task => task.after.is_empty()) { continue }
    is_kept = keeps_its_time(given, model.has_plan) else continue
    if is_kept { kept += 1 } else { missed.push(seed) }
  }

  expect kept > 150 and missed == []
}
