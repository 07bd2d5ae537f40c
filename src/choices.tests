import ./week { Task, Week }

fn task(estimate: Int) -> Task { Task { name: "task", estimate, minimum: 20, due: 300 } }

// Returns the task, start and work of each choice in a gap of 60 minutes, which a long one follows.
fn choices(tasks: [Task], length_step: Int? = none) -> List<(Int, Int, Int)> {
  room = Span { start: 0, end: 60 }
  given = Week { start: 0, hours: [room, Span { start: 100, end: 300 }], meetings: [], tasks }
  policy = Policy { ranks: List.filled_by(tasks.size, i => i), length_step }
  next_blocks(Draft(given), room, policy).map(block => (Int(block.task), block.start, block.work))
}

test "a block never leaves a remainder that's under the minimum" {
  expect choices([task(70)]) == [(0, 0, 50)]
  expect choices([task(60)], length_step: 10) == [(0, 0, 60), (0, 0, 20), (0, 0, 30), (0, 0, 40)]
}

test "the longest blocks come first, and then those that leave time for another task" {
  expect choices([task(100), task(25)]) == [(0, 0, 60), (1, 0, 25), (0, 0, 35), (0, 0, 40)]
}

test "another task fills the wait for the best one" {
  expect choices([Task { ..task(30), not_before: 25 }, task(100)])[..2] == [(1, 0, 25), (0, 25, 30)]
}

test "if that one isn't ready either, a third fills the wait for it" {
  tasks = [Task { ..task(20), not_before: 40 }, Task { ..task(20), not_before: 20 }, task(100)]
  expect choices(tasks)[..2] == [(2, 0, 20), (1, 20, 20)]
}
