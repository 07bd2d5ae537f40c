// The command: it reads the two files and the clock, and prints what the planner makes of them.
import cli
import io
import system
import time
import zone
import ./calendar
import ./effort { full_effort }
import ./horizon { Request }
import ./notation
import ./planner
import ./records { LineError }
import ./relief
import ./report
import ./slip
import ./spans { Span }
import ./task_file
import ./validity
import ./week { Week }

// Fits tasks into the gaps between meetings, or shows which days are overloaded.
//
// TASKS has a line for each task. Only the first three fields are required:
//   Fix login | 2h | due 2027-01-12 12:00 | focus | min 1h | review 4h | after Reproduce it
// If you've started a task, done says how much of it you did before the plan starts. Only the rest
// is planned and shown, and its first block has a warm-up too:
//   Parser | 4h | due 2027-01-13 | done 1h30m
// CALENDAR has your working hours, and a line for each meeting:
//   hours mon-fri 09:00-12:00 13:00-17:00
//   Standup | mon-fri 09:30-09:45 | optional | except 2027-01-12
//   Holiday | 2027-01-18 | closed
//
// If there's no plan, --slip lists deadlines to move, and prints the plan that you'd get by writing
// them into TASKS. Your files aren't changed, and every meeting is kept. A deadline moves to the
// end of a day within --days, unless its task is firm, and no further than the day of its latest:
//   Audit | 2h | due 2027-01-12 | firm
//   Docs | 1h | due 2027-01-12 | latest 2027-01-20
// Each move is needed, and no longer than needed. If that isn't settled in about ten seconds, it
// says so. It favors fewer moves, then less delay, then tasks that are lower in the file. If just
// one task is overdue, it first tries moving only that, for up to ten seconds of its own. If no
// moves are found to help, it gives the usual answer and exit code, and says that too.
data Options {
  tasks: cli.File,
  calendar: cli.File,
  from: Text?,  // start at 2027-01-11 or 2027-01-11T13:00, and not now
  days: DayCount = 365,  // leave out tasks that aren't due in the first N days
  warm_up: Text = "10m",  // the cost of resuming a task that doesn't give its own
  slip: Bool,  // if there's no plan, move deadlines later until there is, and exit with 5
}

type DayCount = u32 where it >= 1

Options is cli.Cli {
  tasks as "TASKS",
  calendar as "CALENDAR",
  from as "--from TIME",
  days as "--days N",
  warm_up as "--warm-up LENGTH",
  slip as "--slip"
}

table Exit    | code: u8 {
  planned     | 0
  impossible  | 1
  bad_input   | 2
  no_plan     | 3
  lost_output | 4
  slipped     | 5
}

data BadInput { message: Text }

fn read_input(options: Options) -> Request {
  warm_up = notation.parse_length(options.warm_up)
    else fail BadInput { message: "--warm-up should look like 10m or 1h" }
  start = if options.from is some(text) { parse_from(text) } else { local_now() }
  tasks = task_file.parse(read_file(options.tasks), warm_up) catch LineError(e) {
    fail in_file(options.tasks, e)
  }

  meetings = calendar.parse(read_file(options.calendar)) catch LineError(e) {
    fail in_file(options.calendar, e)
  }

  end = (notation.day_of(start) + Int(options.days)) * notation.minutes_per_day
  Request { tasks, calendar: meetings, ahead: Span { start, end } }
}

fn parse_from(text: Str) -> Int {
  notation.parse_start(text)
    else fail BadInput { message: "--from should look like 2027-01-11 or 2027-01-11T13:00" }
}

// The minute that's under way is already spent.
fn local_now() -> Int {
  here = zone.local(system.time_zone()) catch e { fail BadInput { message: "{e}" } }
  now = here.to_local(Clock.now())
  notation.midnight(now.date) + now.time.ms_since_midnight().ceil_div(1m.ms())
}

fn read_file(file: cli.File) -> Text {
  io.read_text(file.path()) catch e { fail BadInput { message: "{e.unquoted()}" } }
}

fn in_file(file: cli.File, e: LineError) -> BadInput {
  BadInput { message: "{file.path()}:{e.line}: {e.message}" }
}

fn answer(request: Request, week: Week, may_slip: Bool) -> (Exit, Text) {
  claim if result.0 is :impossible { validity.has_no_plan(week) }
  claim if result.0 is :planned { not validity.has_no_plan(week) }
  claim (result.0 is :planned) == planner.finds_plan(week, full_effort)
  claim if result.0 is :slipped { may_slip }

  (exit, trouble) = match planner.verdict(week, full_effort) {
    :planned(blocks) => return (:planned, report.plan(week, blocks))
    :impossible(stretches) => (Exit.impossible, report.impossible(week, stretches))
    :fragmented(stretches) => (Exit.no_plan, report.fragmented(week, stretches))
    :not_found(hardest) => (Exit.no_plan, report.not_found(week, hardest))
  }

  if may_slip and slip.find(request) is some(found) {
    return (:slipped, report.slipped(request, found))
  }

  advice = report.advice(week, relief.find(week))
  (exit, trouble + advice + if may_slip { report.nothing_slipped } else { "" })
}

fn stop(exit: Exit, message: Str) -> u8 {
  io.report(exit.code, "focus: {system.unquoted_line(message)}")
}

fn main() -> u8 {
  options = cli.read<Options>("focus") catch e { return cli.report(e) }
  request = read_input(options) catch e { return stop(:bad_input, e.message) }
  selection = request.selection()
  (exit, text) = answer(request, selection.week, options.slip)
  io.with_stdout(add => add(text + report.left_for_later(selection.later))) catch e {
    return stop(:lost_output, "the output is incomplete: {e.text()}")
  }

  exit.code
}
