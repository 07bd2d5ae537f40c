// Four days of 60 free minutes, which start at 0, 100, 200 and 300.
fn week_of(tasks: [Task]) -> Week {
  hours = List.filled_by(4, day => Span { start: day * 100, end: day * 100 + 60 })
  Week { start: 0, hours, meetings: [], tasks }
}

fn task(estimate: Int, not_before: Int, due: Int) -> Task {
  Task { name: "task", estimate, minimum: 1, not_before, due }
}

// Each row has a stretch's start, end, required minutes and free minutes.
fn rows(stretches: [Stretch]) -> List<(Int, Int, Int, Int)> {
  stretches.map(stretch => (stretch.span.start, stretch.span.end, stretch.required(), stretch.free))
}

fn overloads(tasks: [Task]) -> List<(Int, Int, Int, Int)> {
  rows(overloaded(week_of(tasks), week_of(tasks).clocks()))
}

fn fragments(tasks: [Task]) -> List<(Int, Int, Int, Int)> {
  rows(fragmented(week_of(tasks), week_of(tasks).clocks()))
}

test "a stretch that's exactly full isn't overloaded, and one more minute is" {
  expect overloads([task(70, 100, 260), task(50, 100, 260), task(100, 0, 360)]) == []
  expect overloads([task(70, 100, 260), task(51, 100, 260), task(100, 0, 360)])
    == [(100, 260, 121, 120)]
}

test "separate stretches are each reported" {
  expect overloads([task(200, 300, 360), task(61, 0, 60)]) == [(0, 60, 61, 60), (300, 360, 200, 60)]
}

test "warm-ups that no plan can avoid are required too" {
  expect overloads([Task { ..task(110, 0, 160), warm_up: 10 }]) == []
  expect overloads([Task { ..task(111, 0, 160), warm_up: 10 }]) == [(0, 160, 121, 120)]
}

fn started(rest: Int, due: Int) -> Task {
  Task { ..task(500 + rest, 0, due), done: 500, warm_up: 10 }
}

test "a task that's partly done needs a warm-up for its first block, which can force another" {
  expect overloads([started(50, 60)]) == []
  expect overloads([started(51, 60)]) == [(0, 60, 61, 60)]
  expect overloads([started(50, 160), task(60, 0, 160)]) == []
  expect overloads([started(51, 160), task(50, 0, 160)]) == [(0, 160, 121, 120)]
}

test "it needs that warm-up even if no gap could hold it" {
  expect overloads([Task { ..started(60, 60), minimum: 60 }]) == [(0, 60, 70, 60)]
  expect overloads([started(5, -100)]) == [(0, 0, 15, 0)]
}

test "a chain that's too long is one stretch" {
  expect overloads([task(70, 0, 160), Task { ..task(70, 0, 160), after: [0] }])
    == [(0, 160, 140, 120)]
}

test "an overdue task has no free time" {
  expect overloads([task(5, 0, -100), task(5, 0, 60)]) == [(0, 0, 5, 0)]
}

test "gaps that are too short fragment a stretch, but don't overload it" {
  long = Task { ..task(90, 0, 360), minimum: 61 }
  expect overloads([long]) == []
  expect fragments([long, task(10, 0, 60)]) == [(0, 360, 90, 0)]
  expect fragments([Task { ..long, minimum: 60 }]) == []
}

test "a gap is too short for a task that's partly done, unless it holds the warm-up too" {
  expect fragments([Task { ..started(100, 360), minimum: 50 }]) == []
  expect fragments([Task { ..started(51, 360), minimum: 51 }]) == [(0, 360, 61, 0)]
}

test "a review that makes a chain too long is reported once" {
  code = Task { ..task(30, 0, 160), review: 70 }
  expect overloads([code, Task { ..task(30, 0, 160), after: [0] }]) == [(0, 20, 30, 20)]
}

test "tasks that wait for one review can overload the time after it" {
  waiting = Task { ..task(40, 0, 160), after: [0] }
  expect overloads([Task { ..task(10, 0, 160), review: 50 }, waiting, waiting])
    == [(60, 160, 80, 60)]
}
