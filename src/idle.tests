// Tests that no plan leaves time empty that later work could have, by trying every move.
import random
import ./model
import ./planner
import ./samples
import ./validity
import ./week { Meeting, Task }

// Puts the blocks in order, joins those of one task that touch, and charges each its warm-up.
fn tidied(given: Week, rough: [Block]) -> List<Block> {
  var blocks = List<Block>()
  for block in rough.filter(each => each.work != 0).sorted_by(each => each.start) {
    task = given.tasks[block.task]
    if blocks.last() is some(last) and last.task == block.task and last.end() == block.start {
      blocks[blocks.size - 1].work += block.work
    } else {
      resumes = task.done > 0 or blocks.any(earlier => earlier.task == block.task)
      blocks.push(Block { ..block, warm_up: if resumes { task.warm_up } else { 0 } })
    }
  }

  blocks
}

// The ways to move some of a block's work to `start`. If that puts it ahead of the task's first
// block, that one needs a warm-up, so it either grows or gives up as much work to the move.
fn ways_to_move(given: Week, blocks: [Block], at: Int, work: Int, start: Int) -> List<List<Block>> {
  moved = Block { ..blocks[at], start, work }
  first = blocks.find_where(block => block.task == moved.task) else panic("it has a block")
  owed = given.tasks[moved.task].warm_up - blocks[first].warm_up
  [0, if start < blocks[first].start { min(owed, work) } else { 0 }].map(given_up => {
    var rough = blocks + [moved]
    rough[first].work -= given_up
    rough[at].work -= work - given_up
    tidied(given, rough)
  })
}

// A plan that keeps every rule, and has a later block or part of one in time that was empty. It
// adds less warm-up than the work that it brings forward.
fn less_idle(given: Week, blocks: [Block], step: Int) -> List<Block>? {
  busy = blocks.map(block => block.span())
  for empty in spans.without(given.gaps(), busy) {
    for at, block in blocks {
      if block.start < empty.end { continue }
      for start in max(empty.start, given.tasks[block.task].not_before)..empty.end by step {
        for work in step..=block.work by step {
          if start + work > empty.end and block.start > empty.end { break }
          for plan in ways_to_move(given, blocks, at, work, start) {
            added = plan.sum(each => each.warm_up) - blocks.sum(each => each.warm_up)
            if added < work and validity.is_valid(given, plan) { return plan }
          }
        }
      }
    }
  }

  none
}

// Returns whether the week has a plan to check. Its times are all multiples of `step`.
fn check_never_idle(given: Week, step: Int) -> Bool {
  :planned(blocks) = planner.verdict(given, 100_000) else return false
  expect less_idle(given, blocks, step) is none
  true
}

test "in tiny weeks, no later work could move to time that's left idle" {
  set_time_limit(120s)
  expect List.filled_by(10_000, model.tiny_week).count(given => check_never_idle(given, 1)) > 3000
}

test "in weeks with many waits, no later work could move to time that's left idle" {
  set_time_limit(120s)
  percent = each(40, 80)
  weeks = List.filled_by(200, seed => samples.waiting_week(seed, 5, percent))
  expect weeks.count(given => check_never_idle(given, 5)) > 50
}

test "in full or choppy weeks, no later work could move to time that's left idle" {
  set_time_limit(120s)
  weeks = List.filled_by(50, seed => samples.planted_week(seed, 5, 95))
    + List.filled_by(50, seed => samples.choppy_week(seed, 5, 60))
  expect weeks.count(given => check_never_idle(given, 5)) > 50
}

// The search seldom leaves much to fill, so this plans around some meetings, and then cancels them.
fn check_fills_canceled_meetings(given: Week, seed: Int, step: Int) -> Bool {
  var rng = random.new(seed)
  canceled = given.hours.flat_map(day => List.filled_by(rng.below(4), _ => {
    start = day.start + step * rng.below(day.length() / step)
    Meeting { name: "canceled", span: Span { start, end: start + step * rng.between(1, 2 * step) } }
  }))

  busier = Week { ..given, meetings: given.meetings + canceled }
  :planned(rough) = planner.verdict(busier, 0) else return false
  blocks = fill(given, rough)
  expect validity.is_valid(given, blocks) and less_idle(given, blocks, step) is none
  expect (blocks == rough) == (less_idle(given, rough, step) is none)
  blocks != rough
}

test "a plan with holes in it is filled until nothing is left idle, and any other is left alone" {
  set_time_limit(120s)
  tiny = List.filled_by(20_000, i => check_fills_canceled_meetings(model.tiny_week(i), i + 1, 1))
  usual = List.filled_by(
    300,
    i => check_fills_canceled_meetings(samples.waiting_week(i, 5, 40), i + 1, 5),
  )
  expect tiny.count(has_moved => has_moved) > 1000 and usual.count(has_moved => has_moved) > 100
}

test "empty time goes to focus work, then to its groundwork, and then to the most urgent task" {
  chore = Task { name: "task", estimate: 30, minimum: 30, due: 900 }
  design = Task { ..chore, needs_focus: true }
  tasks = [chore, Task { ..chore, due: 800 }, chore, design, Task { ..design, after: [2] }]
  given = Week { start: 0, hours: [Span { start: 0, end: 900 }], meetings: [], tasks }
  late = List.filled_by(5, task => Block { task, start: 500 + 30 * task, warm_up: 0, work: 30 })
  expect fill(given, late).map(block => block.task) == [3, 2, 4, 1, 0]
}

test "work can move to empty time before its task's first block, which then has a warm-up" {
  hours = [(0, 40), (100, 145), (200, 310)].map(((start, end)) => Span { start, end })
  task = Task { name: "task", estimate: 145, minimum: 30, warm_up: 10, due: 310 }
  blocks = fill(Week { start: 0, hours, meetings: [], tasks: [task] }, [
    Block { task: 0, start: 100, warm_up: 0, work: 45 },
    Block { task: 0, start: 200, warm_up: 10, work: 100 },
  ])
  expect blocks.map(block => (block.start, block.warm_up, block.work))
    == [(0, 0, 40), (100, 10, 35), (200, 10, 70)]
}
