// A gap of 60 minutes, and then one of 30.
fn draft_of(tasks: [Task]) -> Draft {
  hours = [Span { start: 0, end: 60 }, Span { start: 100, end: 130 }]
  Draft(Week { start: 0, hours, meetings: [], tasks })
}

const code = Task { name: "code", estimate: 40, minimum: 10, warm_up: 5, due: 130, review: 20 }

test "a task is ready once the review before it is over, until that's taken back" {
  var draft =
    draft_of([code, Task { name: "ship", estimate: 10, minimum: 10, due: 130, after: [0] }])
  fresh = draft.fingerprint(0)
  expect draft.next_warm_up(0) == 0
  draft.add(Block { task: 0, start: 0, warm_up: 0, work: 20 })
  expect draft.next_warm_up(0) == 5 and draft.ready_at(1) is none
  draft.add(Block { task: 0, start: 25, warm_up: 5, work: 20 })
  expect draft.ready_at(1) == 110 and draft.fingerprint(0) != fresh
  draft.keep_first(0)
  expect draft.ready_at(1) is none and draft.fingerprint(0) == fresh
}

test "a task is late once the gaps that it can use are too few" {
  draft = draft_of([code, Task { name: "think", estimate: 35, minimum: 35, due: 130 }])
  expect draft.late_task(15) is none
  expect draft.late_task(16) == 1
  expect draft_of([Task { ..code, minimum: 40, review: 0 }]).late_task(21) == 0
}

// Tries every amount of work in each of these gaps.
fn fits(task: Task, minutes: Int, gaps: [Int]) -> Bool {
  gap = gaps.first() else return minutes == 0
  for work in task.minimum..=min(minutes, gap - task.warm_up) {
    if fits(task, minutes - work, gaps[1..]) { return true }
  }

  fits(task, minutes, gaps[1..])
}

type Length = Int where 1 <= it <= 9

test "the gaps can hold the rest of a task exactly when some split of it fits" (
  lengths: [Length; 4],
  minimum: Length,
) {
  (minutes, time, due) = (each(0..25), each(0, 2), each(33, 40))
  task = Task { name: "task", estimate: 30, minimum, warm_up: 1, due }
  hours = List.filled_by(4, i => Span { start: 10 * i, end: 10 * i + lengths[i] })
  draft = Draft(Week { start: 0, hours, meetings: [], tasks: [task] })
  gaps = hours.map(span => min(span.end, due) - max(span.start, time))
  expect draft.can_hold(0, minutes, time) == fits(task, minutes, gaps)
}
