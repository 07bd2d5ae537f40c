import random
import ./report
import ./samples { monday, request_for }
import ./sketch
import ./spans { Span }
import ./week { Task }

// Each move, as the task's name and the day of January that it's now due on.
fn moves_for(task_lines: [Text], calendar_text: Str = "hours mon-fri 09:00-12:00") -> List<Text> {
  request = request_for(task_lines, calendar_text, 365)
  found = find(request) else return []
  expect found.is_settled
  deadlines.moved(request, found.dues)
    .map(i => "{request.tasks[i].name} {10 + (found.dues[i] - monday) / 1440}")
}

test "one long delay is better than two short ones" {
  expect moves_for(
    ["a | 3h | min 3h | due 2027-01-11", "b | 1h | due 2027-01-11", "c | 1h | due 2027-01-11"],
    "hours mon-fri 09:00-12:00\nSync | 2027-01-12..2027-01-27 10:00-10:15",
  ) == ["a 28"]
}

test "less delay is better than a task that's lower in the file, and it's counted by the clock" {
  expect moves_for(["a | 2h | due 2027-01-11", "b | 2h | due 2027-01-11 23:00"]) == ["a 12"]
}

test "among equals, the tasks that are lowest in the file move, and the lowest moves furthest" {
  expect moves_for(["a", "b", "c"].map(name => "{name} | 3h | due 2027-01-11")) == ["b 12", "c 13"]
}

test "moving a task that's nearly done frees just its rest and warm-up" {
  expect moves_for([
    "a | 2h | due 2027-01-11",
    "b | 1h10m | due 2027-01-11",
    "c | 40h | due 2027-01-11 | done 39h30m",
  ]) == ["b 12"]
}

// Up to five tasks and six days, from a Thursday, with every kind of constraint.
fn small_request(seed: Int) -> Request {
  var rng = random.new(seed)
  var lines = List.filled_by(rng.between(2, 5), i => {
    (halves, day) = (rng.between(1, 7), rng.between(13, 15))
    var line = "t{i} | {30 * halves}m | due 2027-01-{day}"
    if rng.below(4) == 0 { line.add(" {rng.between(10, 13)}:00") }
    if rng.below(3) == 0 { line.add(" | min {30 * rng.between(1, halves)}m") }
    if rng.below(4) == 0 { line.add(" | focus") }
    if rng.below(5) == 0 { line.add(" | review {rng.between(1, 3)}h") }
    if rng.below(8) == 0 { line.add(" | from 2027-01-{day} 09:30") }
    if i > 0 and rng.below(4) == 0 { line.add(" | after t{rng.below(i)}") }
    line + match rng.below(10) {
      0 => " | firm"
      1 => " | latest 2027-01-{day + rng.below(6)}"
      else => ""
    }
  })

  rng.shuffle(edit lines)
  hour = rng.between(10, 13)
  meeting = "Sync | {["thu", "fri", "mon", "mon-fri"][rng.below(4)]} {hour}:00-{hour}:30"
  whole = request_for(lines, "hours mon-fri 09:00-14:00\n{meeting}", 9)
  tasks = whole.tasks.map(task => {
    done = if rng.below(4) == 0 { 30 * rng.between(1, 10) } else { 0 }
    Task { ..task, estimate: task.estimate + done, done }
  })

  Request { ..whole, tasks, ahead: Span { ..whole.ahead, start: monday + 3 * 1440 } }
}

// Every way to leave or move the deadlines, by README.md's rules.
fn all_choices(request: Request) -> List<List<Int>> {
  day_ends = List.filled_by(11, day => request.ahead.end - day * 1440)
  var choices: List<List<Int>> = [[]]
  for task in request.tasks {
    later = day_ends.filter(end => max(task.due, request.ahead.start) < end <= task.latest)
    choices = choices.flat_map(dues => (later + [task.due]).map(due => dues + [due]))
  }

  choices
}

// Lower is better, by README.md's and NOTES.md's rules.
fn rank(request: Request, dues: [Int]) -> (Int, Int, List<Bool>, List<Int>) {
  var delays = List.filled(dues.size, 0)
  for i, task in request.tasks { delays[task.line - 1] = dues[i] - task.due }
  (delays.count(delay => delay > 0), delays.sum(), delays.map(delay => delay > 0), delays)
}

// Whether these deadlines give a plan, judged without the code in deadlines.stet. The search is
// short, since there are thousands of choices to try.
fn choice_works(request: Request, dues: [Int]) -> Bool {
  tasks = List.filled_by(dues.size, i => Task { ..request.tasks[i], due: dues[i] })
  planner.finds_plan(Request { ..request, tasks }.selection().week, short_search)
}

test "with a few tasks, the moves are the best that trying every choice finds" {
  set_time_limit(120s)
  var several = 0, hopeless = 0
  for seed in 0..300 {
    request = small_request(seed)
    if choice_works(request, deadlines.as_written(request)) { continue }
    in_order = all_choices(request).sorted_by(dues => rank(request, dues))
    best = in_order.first_where(dues => choice_works(request, dues))
    expect find(request).map(found => (found.dues, found.is_settled))
      == best.map(dues => (dues, true))
    if best is some(dues) {
      if rank(request, dues).0 > 1 { several += 1 }
    } else {
      hopeless += 1
    }
  }

  expect several > 100 and hopeless > 20
}

test "a search that's cut short says so, and its moves are still allowed and give a plan" {
  var cut_short = 0
  for seed in 0..100 {
    request = small_request(seed)
    if choice_works(request, deadlines.as_written(request)) { continue }
    found = find(request, seed % 4 * 50_000) else continue
    warning = "\n\nSome of these may move more than needed.\n\n"
    (list, some(rest)) = report.slipped(request, found).cut_text(warning) else {
      expect found.is_settled
      continue
    }

    cut_short += 1
    expect not found.is_settled and all_choices(request).has(found.dues)
    expect list.lines().size == 1 + rank(request, found.dues).0
    expect rest == report.plan(found.week, found.blocks) and choice_works(request, found.dues)
  }

  expect cut_short > 30
}

// Days that are 92% full, of tasks with odd lengths and warm-ups. The search misses some of their
// plans, so a later deadline can lose one. The first task is overdue.
fn with_one_overdue(seed: Int, days: Int) -> Request {
  var rng = random.new(seed)
  office = samples.office_days(edit rng, days)
  meetings = office.meetings.map(meeting => {
    Span { start, end } = meeting.span
    "m | {sketch.date(start / 1440)} {sketch.clock(start % 1440)}-{sketch.clock(end % 1440)}\n"
  })

  target = office.gaps().sum(gap => gap.length()) * 92 / 100
  var total = 15 * rng.between(2, 16)
  var lines: List<Text> = ["late | {total}m | due 2027-01-08"]
  while total < target - 30 {
    (rest, warm_up) = (min(rng.between(30, 120), target - total), rng.between(5, 25))
    due = sketch.date(min(total * days / target + rng.below(3), days - 1))
    lines.push("t{lines.size} | {rest + 60}m | due {due} | done 1h | warm-up {warm_up}m")
    total += rest + warm_up
  }

  request_for(lines, "hours mon-sun 09:00-17:00\n{meetings.join("")}", days)
}

test "if moving the one overdue task to some day gives a plan, just that moves, and no further" {
  set_time_limit(300s)
  var checked = 0, after_a_miss = 0
  for seed in 0..350 {
    request = with_one_overdue(seed, 8)
    written = deadlines.as_written(request)
    choices = List.filled_by(8, day => replacing(written, 0, monday + (day + 1) * 1440))
    verdicts =
      choices.map(dues => planner.verdict(deadlines.week_with(request, dues), short_search))
    nearest = verdicts.find_where(verdict => verdict is :planned(_)) else continue

    // Each of these days takes a full search, which is too slow to have many of.
    missed = verdicts[..nearest].count(verdict => verdict is :not_found(_))
    if missed > 1 or (missed == 1 and after_a_miss == 3) { continue }
    found = find(request) else panic("it gave up on week {seed}")
    expect deadlines.moved(request, found.dues) == [0]
    expect found.is_settled and found.dues[0] <= choices[nearest][0]
    checked += 1
    after_a_miss += missed
  }

  expect checked > 50 and after_a_miss == 3
}
