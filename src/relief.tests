import random
import ./model
import ./samples
import ./spans { Span }
import ./week { Meeting, Task }

fn optional(start: Int, end: Int) -> Meeting {
  Meeting { name: "social", span: Span { start, end }, is_optional: true }
}

// One day of 100 minutes, and one task.
fn relief_for(estimate: Int, meetings: [Meeting], minimum: Int = 1) -> Relief {
  tasks = [Task { name: "task", estimate, minimum, due: 100 }]
  find(Week { start: 0, hours: [Span { start: 0, end: 100 }], meetings, tasks })
}

fn skips(relief: Relief) -> List<Int>? {
  if relief is :enough(skip, true) { skip.meetings } else { none }
}

test "it prefers one meeting to two, and a short one to a long one" {
  meetings = [optional(0, 10), optional(20, 50), optional(60, 75)]
  expect skips(relief_for(55, meetings)) == [0]
  expect skips(relief_for(70, meetings)) == [1]
  expect skips(relief_for(100, meetings)) == [0, 1, 2]
}

test "a meeting that's hidden behind a required one frees nothing" {
  required = Meeting { ..optional(0, 50), is_optional: false }
  expect skips(relief_for(50, [required, optional(0, 50), optional(60, 70)])) == [2]
  expect relief_for(51, [required, optional(0, 50)]) is :still_overloaded(_)
  expect relief_for(51, [required]) is :nothing_optional
}

test "a meeting can be in the way by splitting a long gap" {
  expect skips(relief_for(60, [optional(45, 50), optional(80, 100)], minimum: 60)) == [0]
  required = Meeting { ..optional(45, 50), is_optional: false }
  expect relief_for(60, [required, optional(80, 100)], minimum: 60) is :still_no_plan
}

test "in tiny weeks, the meetings named are optional, enough, and all needed" {
  set_time_limit(120s)
  var relieved = 0
  for seed in 0..3000 {
    given = model.tiny_week(seed)
    if model.has_plan(given) { continue }
    if find(given) is :enough(skip, is_settled) {
      expect is_settled
      relieved += 1
      names = skip.meetings.map(i => given.meetings[i].name)
      attended = given.meetings.filter(meeting => not names.has(meeting.name))
      expect model.has_plan(Week { ..given, meetings: attended })
      for i in skip.meetings {
        expect given.meetings[i].is_optional
        expect not model.has_plan(Week { ..given, meetings: attended + [given.meetings[i]] })
      }
    } else {
      required = given.meetings.filter(meeting => not meeting.is_optional)
      expect not model.has_plan(Week { ..given, meetings: required })
    }
  }

  expect relieved > 100
}

// A week that's a little too full. Some of its optional meetings are outside working hours, or
// overlap others.
fn overfull_week(seed: Int) -> Week {
  var given = samples.mixed_week(seed, 5, 85), rng = random.new(seed + 1)
  for _ in 0..6 {
    start = 1440 * rng.below(5) + 30 * rng.between(14, 36)
    given.meetings.push(optional(start, start + 15 * rng.between(1, 4)))
  }

  given
}

// The seeds are few, since each meeting that's needed can take a whole search.
test "in ordinary weeks, the meetings named give a plan, and keeping any one of them gives none" {
  set_time_limit(600s)
  var named = 0
  for seed in 0..12 {
    given = overfull_week(seed)
    if planner.finds_plan(given, full_effort) { continue }
    :enough(skip, is_settled) = find(given) else continue
    expect is_settled and planner.finds_plan(given.skipping(skip.meetings), full_effort)
    for kept in skip.meetings {
      others = given.skipping(skip.meetings.filter(i => i != kept))
      expect not planner.finds_plan(others, full_effort)
    }

    named += skip.meetings.size
  }

  expect named > 5
}

test "advice that's cut short says so, gives a plan, and names only meetings that free some time" {
  set_time_limit(300s)
  var cut_short = 0
  for seed in 0..60 {
    given = overfull_week(seed)
    :enough(skip, false) = find(given, seed % 4 * short_search) else continue
    cut_short += 1
    rest = given.skipping(skip.meetings)
    expect planner.finds_plan(rest, full_effort)
    for kept in skip.meetings {
      others = given.skipping(skip.meetings.filter(i => i != kept))
      expect model.free_minutes(others, 0, 5 * 1440) < model.free_minutes(rest, 0, 5 * 1440)
    }
  }

  expect cut_short > 30
}
