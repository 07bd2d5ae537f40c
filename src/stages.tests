import ./spans { Span }

// Code is reviewed for an hour before Ship, and Mail waits for nothing.
const tasks: List<Task> = [
  Task { name: "Mail", estimate: 30, minimum: 30, due: 300 },
  Task { name: "Code", estimate: 60, minimum: 30, due: 300, review: 60 },
  Task { name: "Ship", estimate: 30, minimum: 30, due: 300, after: [1] },
]

const day = Week { start: 0, hours: [Span { start: 0, end: 300 }], meetings: [], tasks }

test "a task is chosen with all that it waits for, and still waits for them" {
  var is_chosen = List.filled(3, false)
  choose(day, 2, edit is_chosen)
  stage = Stage(day, is_chosen, [])
  expect stage.positions == [1, 2] and stage.week.tasks[1].after == [0]
}

test "the first stage leaves time for the second, which waits for its reviews" {
  expect Stage(day, [false, true, false], []).week.tasks[0].due == 270
  rest = Stage(day, [true, false, true], [Block { task: 1, start: 0, warm_up: 0, work: 60 }]).week
  expect rest.gaps() == [Span { start: 60, end: 300 }]
  expect rest.tasks[1].not_before == 120 and rest.tasks[1].after == []
}
