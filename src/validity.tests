import ./spans { Span }
import ./week { Meeting }

// Two days, with a meeting on the first. "ship" waits for the review of "code".
fn sample() -> Week {
  Week {
    start: 0,
    hours: [Span { start: 0, end: 100 }, Span { start: 200, end: 300 }],
    meetings: [Meeting { name: "sync", span: Span { start: 40, end: 50 }, is_optional: true }],
    tasks: [
      Task { name: "code", estimate: 60, minimum: 20, warm_up: 5, due: 300, review: 30 },
      Task { name: "ship", estimate: 10, minimum: 10, due: 250, after: [0] },
      Task { name: "mail", estimate: 10, minimum: 10, not_before: 75, due: 300 },
    ],
  }
}

const good: List<Block> = [
  Block { task: 0, start: 0, warm_up: 0, work: 40 },
  Block { task: 0, start: 50, warm_up: 5, work: 20 },
  Block { task: 2, start: 75, warm_up: 0, work: 10 },
  Block { task: 1, start: 205, warm_up: 0, work: 10 },
]

fn is_valid_with(at: Size, block: Block) -> Bool {
  var blocks = copy good
  blocks[at] = block
  is_valid(sample(), blocks)
}

fn is_valid_if_moved(at: Size, start: Int) -> Bool {
  is_valid_with(at, Block { ..good[at], start })
}

fn is_valid_for(at: Size, task: Task) -> Bool {
  var changed = sample()
  changed.tasks[at] = task
  is_valid(changed, good)
}

test "a plan may touch each of its limits" {
  expect is_valid(sample(), good) and is_valid_if_moved(3, 240) and is_valid_if_moved(2, 90)
}

test "the work has to equal the estimate" {
  expect not is_valid_with(0, Block { ..good[0], work: 39 })
  expect not is_valid_with(3, Block { ..good[3], work: 11 })
  expect not is_valid(sample(), good[..3])
  expect not is_valid(sample(), good + [Block { task: 3, start: 250, warm_up: 0, work: 10 }])
}

test "the work that's done counts toward the estimate" {
  ship = sample().tasks[1]
  expect is_valid_for(1, Task { ..ship, estimate: 25, done: 15 })
  expect not is_valid_for(1, Task { ..ship, estimate: 25, done: 14 })
  expect not is_valid_for(1, Task { ..ship, minimum: 5, done: 1 })
}

test "warm-up is charged on resuming, and only then" {
  expect not is_valid_with(1, Block { ..good[1], warm_up: 0 })
  expect not is_valid_with(3, Block { ..good[3], warm_up: 5 })
}

test "the first block of a task that's partly done has a warm-up too" {
  var started = sample(), blocks = copy good
  started.tasks[2] = Task { ..started.tasks[2], estimate: 11, done: 1, warm_up: 5 }
  expect not is_valid(started, blocks)
  blocks[2].warm_up = 5
  expect is_valid(started, blocks)
}

test "warm-up doesn't count toward the minimum" {
  expect not is_valid_for(0, Task { ..sample().tasks[0], minimum: 21 })
}

test "a block can't run into a meeting, the evening or another block" {
  expect not is_valid_if_moved(0, 1) and not is_valid_if_moved(1, 49)
  expect not is_valid_if_moved(2, 91) and not is_valid_if_moved(1, 51)
}

test "a task can't start early or end late" {
  expect not is_valid_for(2, Task { ..sample().tasks[2], not_before: 76 })
  expect not is_valid(Week { ..sample(), start: 1 }, good)
  expect not is_valid_if_moved(3, 241)
}

test "a review takes working hours, before the deadline and before the next task" {
  expect not is_valid_if_moved(3, 204)
  expect is_valid_for(0, Task { ..sample().tasks[0], due: 205 })
  expect not is_valid_for(0, Task { ..sample().tasks[0], due: 204 })
}
