import ./week { Meeting }

fn windows_of(tasks: [Task]) -> List<(Int, Int)> {
  given = Week {
    start: 0,
    hours: [Span { start: 0, end: 100 }, Span { start: 200, end: 300 }],
    meetings: [Meeting { name: "sync", span: Span { start: 40, end: 50 } }],
    tasks,
  }

  tight(given, given.clocks()).map(window => (window.start, window.end))
}

fn task(estimate: Int, due: Int) -> Task { Task { name: "task", estimate, minimum: 1, due } }

test "a review moves the end back by working hours, through meetings but not nights" {
  expect windows_of([Task { ..task(10, 210), review: 80, not_before: 5 }]) == [(5, 30)]
}

test "a chain leaves free time for the tasks before and after" {
  expect windows_of([Task { ..task(45, 300), review: 50 }, Task { ..task(60, 290), after: [0] }])
    == [(0, 80), (205, 290)]
}

test "a task with no time left has an empty window" {
  expect windows_of([task(10, -5), Task { ..task(10, 90), review: 500 }]) == [(0, 0), (0, 0)]
}
