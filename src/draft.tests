// A gap of 60 minutes, and then one of 30.
fn draft_of(tasks: [Task]) -> Draft {
  hours = [Span { start: 0, end: 60 }, Span { start: 100, end: 130 }]
  Draft(Week { start: 0, hours, meetings: [], tasks })
}

const code = Task { name: "code", estimate: 40, minimum: 10, warm_up: 5, due: 130, review: 20 }

test "a task is ready once the review before it is over, until that's taken back" {
  var draft =
    draft_of([code, Task { name: "ship", estimate: 10, minimum: 10, due: 130, after: [0] }])
  fresh = draft.fingerprint(0)
  expect draft.next_warm_up(0) == 0
  draft.add(Block { task: 0, start: 0, warm_up: 0, work: 20 })
  expect draft.next_warm_up(0) == 5 and draft.ready_at(1) is none
  draft.add(Block { task: 0, start: 25, warm_up: 5, work: 20 })
  expect draft.ready_at(1) == 110 and draft.fingerprint(0) != fresh
  draft.keep_first(0)
  expect draft.ready_at(1) is none and draft.fingerprint(0) == fresh
}

test "a task is late once the gaps that it can use are too few" {
  draft = draft_of([code, Task { name: "think", estimate: 35, minimum: 35, due: 130 }])
  expect draft.late_task(15) is none
  expect draft.late_task(16) == 1
  expect draft_of([Task { ..code, minimum: 40, review: 0 }]).late_task(21) == 0
}
