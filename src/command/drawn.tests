// Runs the command on drawn inputs, and judges what it prints and whether its advice holds.
import server/scenarios { CommandResult, run_command, write_file }
import /src/main { with_tool }
import /src/printout { Paragraph }
import /src/sketch { Event, Job, Sketch, Slot }

type Answer = plan | overload | short_gaps | no_plan
type Advice = unneeded | skip | nothing_optional | still_overloaded | still_no_plan
data Judged { answer: Answer, advice: Advice, stretches: List<Paragraph> = [] }

fn run_sketch(given: Sketch, options: Str = "") -> CommandResult {
  write_file("tasks", given.task_file())
  write_file("calendar", given.calendar())
  run_command("tasks calendar {given.options()} {options}")
}

// Runs the command on the sketch's files, and judges all that it prints.
fn check_sketch(given: Sketch) -> Judged {
  result = run_sketch(given)
  expect result.stderr == ""
  printed = printout.before_later_tasks(given, result.stdout)
  if result.exit_code == 0 {
    printout.check_plan(given, printed)
    return Judged { answer: :plan, advice: :unneeded }
  }

  answer: Answer = match (Int(result.exit_code), printed[0][0][0][..]) {
    (1, "Impossible: the deadlines can't all hold.") => :overload
    (3, "No plan found: there's enough free time, but in gaps that are too short.") => :short_gaps
    (3, "No plan found, though no stretch has more work than free time.") => :no_plan
    else => panic("exit code {result.exit_code} came with {result.stdout}")
  }

  reasons = printed[1..printed.size - 1]
  if answer is not :overload { printout.check_nothing_is_overloaded(given) }
  if answer is :no_plan {
    printout.check_hardest(given, reasons)
  } else {
    printout.check_stretches(given, reasons, answer is :overload)
  }

  Judged { answer, advice: check_advice(given, printed[printed.size - 1]), stretches: reasons }
}

// Takes the advice as README.md says to, and sees whether the next run bears it out.
fn check_advice(given: Sketch, printed: Paragraph) -> Advice {
  optional = given.visits().filter(visit => visit.is_optional)
  if optional.is_empty() {
    expect printed == [["There are no optional meetings to skip."]]
    return :nothing_optional
  }

  (heading, rows) = (printed[0][0], printed[1..])
  barest = check_sketch(given.skipping(optional))
  match barest.answer {
    :plan => {
      which = if rows.size == 1 { "this optional meeting" } else { "these optional meetings" }
      expect heading == "Skipping {which} would free enough time:"
      named = printout.read_skipped(given, rows)
      expect check_sketch(given.skipping(named)).answer is :plan
      for kept in named {
        others = given.skipping(named.filter(visit => visit != kept))
        expect others.minutes().free != given.skipping(named).minutes().free
        expect run_sketch(others).exit_code is 1 | 3
      }

      :skip
    }
    :overload => {
      expect heading == "Skipping every optional meeting wouldn't be enough:"
      expect rows == barest.stretches.map(stretch => stretch[0])
      :still_overloaded
    }
    :short_gaps | :no_plan => {
      expect printed == [["No plan was found with every optional meeting skipped, either."]]
      :still_no_plan
    }
  }
}

type Weekday = Int where 0 <= it <= 4
type Units = Int where 1 <= it <= 16
data SampleMeeting { day: Weekday, start: Units, length: Units }
data SampleTask { length: Units, due: Weekday, needs_focus: Bool }

test "the printed blocks keep the rules" (meetings: List<SampleMeeting>, jobs: List<SampleTask>)
    with scenarios {
  given = Sketch {
    jobs: List.filled_by(jobs.size, i => Job {
      name: "{i}",
      estimate: jobs[i].length * 15,
      due: (jobs[i].due + 1) * 1440,
      needs_focus: jobs[i].needs_focus,
    }),
    events: List.filled_by(meetings.size, i => {
      (day, start) = (meetings[i].day, 8 * 60 + meetings[i].start * 30)
      Event {
        name: "m{i}",
        slot: Slot { days: :dated(day, day), start, end: start + meetings[i].length * 5 },
      }
    }),
  }

  with_tool(() => { _ = check_sketch(given) })
}

test "what's printed is true, whichever fields and options are used" (seed: u32) with scenarios {
  set_time_limit(480s)  // About one sketch in a thousand uses all of the search's effort.
  with_tool(() => { _ = check_sketch(sketch.draw(seed)) })
}

test "the sketches reach every answer and every kind of advice" with scenarios {
  set_time_limit(120s)
  with_tool(() => {
    all = List.filled_by(500, seed => check_sketch(sketch.draw(seed)))
    expect all.count(judged => judged.answer is :plan) > 200
    expect all.count(judged => judged.answer is :overload) > 100
    for answer in Answer.all { expect all.count(judged => judged.answer == answer) > 5 }
    for advice in Advice.all { expect all.count(judged => judged.advice == advice) > 5 }
  })
}

// Runs the command with --slip, judges it by other runs without, and returns how many deadlines
// moved. That's none if moving them didn't help.
fn check_slip(given: Sketch) -> Int? {
  (usual, result) = (run_sketch(given), run_sketch(given, "--slip"))
  expect scenarios.read_file("tasks") == given.task_file()
  if usual.exit_code == 0 {
    expect result == usual
    return 0
  }

  if result.exit_code != 5 {
    (answer, later) = usual.stdout.cut_text("\nThese aren't planned")
    stdout = "{answer}\nNo plan was found by moving deadlines, either.\n"
      + if later is some(list) { "\nThese aren't planned{list}" } else { "" }
    expect result == CommandResult { ..usual, stdout }

    var loosest = given
    for job in given.jobs {
      loosest = loosest.with_due(job.name, given.later_dues(job).last() else job.due)
    }

    expect run_sketch(loosest).exit_code is 1 | 3
    return none
  }

  (list, some(rest)) = result.stdout.cut_text("\n\n") else panic("a plan follows the moves")
  moves = printout.read_moves(given, list)
  var written = given
  for move in moves { written = written.with_due(move.job.name, move.due) }
  expect run_sketch(written) == CommandResult { exit_code: 0, stdout: rest }
  expect check_sketch(written).answer is :plan
  for move in moves {
    for due in [move.job.due, max(move.job.due, move.due - sketch.day_minutes)] {
      expect run_sketch(written.with_due(move.job.name, due)).exit_code is 1 | 3
    }
  }

  moves.size
}

test "with --slip, each move is allowed and needed, and writing them in gives the same plan" (
  seed: u32,
) with scenarios {
  set_time_limit(480s)
  with_tool(() => { _ = check_slip(sketch.draw(seed).within_fortnight()) })
}

test "the sketches reach every answer to --slip" with scenarios {
  set_time_limit(240s)
  with_tool(() => {
    counts = List.filled_by(800, seed => check_slip(sketch.draw(seed).within_fortnight()))
    expect counts.count(count => count is none) > 20
    for moves in 0..=3 { expect counts.count(count => count == moves) > 5 }
  })
}
