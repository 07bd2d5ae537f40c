# Focus Time Planner

`focus` is a command that fits your tasks into the gaps between your meetings. It charges a warm-up
whenever a task resumes, gives the long gaps to work that needs concentration, and leaves time for other
people's reviews. If the deadlines can't all hold, it shows the overloaded days and which optional meetings
to skip. It can also work out which deadlines to move.

## Planning a week
You give it two text files. The first has your tasks, each with an estimate and a deadline. This is
examples/tasks.txt:

    Fix login bug    | 2h    | due 2027-01-12 12:00 | review 4h
    Release 2.4      | 1h    | due 2027-01-12       | min 1h | after Fix login bug
    Design sync      | 6h    | due 2027-01-15       | focus
    Update the docs  | 1h30m | due 2027-01-13

The second has your working hours and your meetings. This is examples/calendar.txt:

    hours mon-fri 09:00-12:00 13:00-17:00

    Standup       | mon-fri 09:45-10:00
    Planning      | mon 14:00-15:00
    Interview     | 2027-01-12 11:00-12:00
    Tech talk     | tue 15:00-16:30 | optional
    Coffee chat   | mon,wed 16:30-17:00 | optional

Build the command in this folder, and run it on those files:

    stet release -o out/focus
    out/focus examples/tasks.txt examples/calendar.txt --from 2027-01-11

It prints each day's blocks of work, with the meetings in parentheses, and then when each task is done:

    Mon 2027-01-11
      09:00-09:45  Fix login bug    45m, 1h15m to go
      09:45-10:00  (Standup)
      10:00-12:00  Design sync      2h of focus, 4h to go
      13:00-13:55  Fix login bug    10m warm-up + 45m, 30m to go
      14:00-15:00  (Planning)
      15:00-15:40  Fix login bug    10m warm-up + 30m, send for review
      15:40-16:30  Update the docs  50m, 40m to go
      16:30-17:00  (Coffee chat)

    Tue 2027-01-12
      09:45-10:00  (Standup)
      10:00-10:50  Update the docs  10m warm-up + 40m, done
      11:00-12:00  (Interview)
      13:00-14:00  Release 2.4      1h, done
      15:00-16:30  (Tech talk)

    Wed 2027-01-13
      09:45-10:00  (Standup)
      10:00-12:00  Design sync      10m warm-up + 1h50m of focus, 2h10m to go
      13:00-15:20  Design sync      10m warm-up + 2h10m of focus, done
      16:30-17:00  (Coffee chat)

    Task             Work   Warm-up  Review  Done                  Due
    Update the docs  1h30m  10m      -       Tue 2027-01-12 10:50  Wed 2027-01-13
    Fix login bug    2h     20m      4h      Tue 2027-01-12 11:40  Tue 2027-01-12 12:00
    Release 2.4      1h     -        -       Tue 2027-01-12 14:00  Tue 2027-01-12
    Design sync      6h     20m      -       Wed 2027-01-13 15:20  Fri 2027-01-15

It never changes your files, and the same files, options and start always give the same answer.

| Option | Meaning | Default |
|-|-|-|
| `--from 2027-01-11T13:00` | When the plan starts. The time can be left out. | now |
| `--warm-up 15m` | The cost of resuming a task that doesn't give its own. | 10m |
| `--days 14` | How far ahead to plan, counting the first day. Tasks due later are listed, but only planned if a nearer one waits for them. | 365 |
| `--slip` | If there's no plan, move deadlines later until there is. | off |

It exits with 0 for a plan, 1 if the week is impossible, 2 for bad input, 3 if no plan was found
although no days are overloaded, 4 if the output couldn't be written, and 5 for a plan with moved
deadlines.

## The task file
Each line is `NAME | ESTIMATE | due DATE`, and then any of the other fields. A length is written as
`45m`, `2h`, `1h30m` or `1.5h`.

| Field | Meaning |
|-|-|
| `due 2027-01-12 12:00` | The deadline. Without a time, it's the end of that day. |
| `from 2027-01-11 13:00` | Don't start before this. Without a time, it's the start of that day. |
| `done 1h30m` | The work that you did before the plan starts. Only the rest is planned. |
| `focus` | The task needs concentration, so it gets first call on the long gaps. The tasks that it waits for go next. |
| `min 1h` | The least work in one block, not counting warm-up. The default is 30m, or 1h30m with `focus`, or the work that's left if that's less. |
| `warm-up 20m` | The cost of resuming this task. Each block after its first begins with this. |
| `review 4h` | The working hours to wait after its last block. The wait takes none of your time, but has to end by the deadline. |
| `after NAME` | Start only once that task and its review are done. It can be repeated. |
| `firm` | `--slip` never moves this deadline. |
| `latest 2027-01-20` | `--slip` moves it to the end of this day at most. It's refused with `firm`, with a time, or if it ends before the deadline. |

When you replan, keep a started task's estimate, and say how much of it is done:

    Parser | 4h | due 2027-01-13 | done 1h30m

That plans 2h30m. You're resuming the task, so its first block has a warm-up too, which counts in the
summary and toward an overload. Wherever the answer gives the task's work, it gives the rest, and the
advice on meetings and `--slip` go by that. `done 0m` is the same as no `done`.

A `done` that's as long as the estimate or longer is refused: raise the estimate or remove the task. So is
one that leaves less than a `min` that you wrote, since no block may be shorter: lower `min` or raise the
estimate.

In both files, a line that begins with `#` and a space is a comment. With a digit next, the `#` begins a
name, as in `#412 Fix login`. With anything else next, a line that has a `|` is refused, as
`#ABC-12 Fix login | ...` is, unless it begins with `##`.

## The calendar
Each line gives either your working hours or a meeting:

    hours mon-fri 09:00-12:00 13:00-17:00
    Standup   | mon-fri 09:45-10:00 | except 2027-01-13 2027-01-14
    Tech talk | tue,thu 15:00-16:30 | optional
    Interview | 2027-01-12 11:00-12:00
    Vacation  | 2027-02-01..2027-02-05
    Holiday   | 2027-01-18 | closed

`hours` lines add up, and may name a date too. If none names a weekday, you work from 09:00 to 17:00,
Monday to Friday. They take no `|`, and a meeting that's named just `hours`, in any letter case, is refused.

A meeting on weekdays repeats every week, and one with no times takes the whole day. An `optional` one is
kept in every plan, but you may be advised to skip it.

Reviews run through your meetings and your own leave. Mark a meeting `closed` if nobody is in: its time
isn't working hours, whatever the `hours` lines say, so no review runs in it. It can't also be `optional`.

## When the work doesn't fit
Add `Migrate billing | 7h | due 2027-01-12` to the example's tasks, and the command shows the *stretch* of
time that has more work than it can hold:

    Impossible: the deadlines can't all hold.

    Mon 2027-01-11 to Tue 2027-01-12 needs 10h50m, and has 9h30m free: 1h20m short.
      Fix login bug    2h                due Tue 2027-01-12 12:00, needs 4h for review, before Release 2.4
      Release 2.4      1h                due Tue 2027-01-12, after Fix login bug
      Migrate billing  7h + 50m warm-up  due Tue 2027-01-12

    Skipping this optional meeting would free enough time:
      Tue 2027-01-12  15:00-16:30  Tech talk

To take that advice, add `| except 2027-01-12` to the talk's line in the calendar. Each meeting named is
needed, unless you're told otherwise: if you keep one and skip the others, no plan is found.

If no stretch is overloaded, but the command can't fit the tasks into the gaps, it says "No plan found".

## Letting deadlines slip
`--slip` changes nothing if there's a plan already. Otherwise it moves deadlines until there's one, and
prints them instead of the stretches and advice. With `Migrate billing` in the tasks, the answer begins:

    Moving this deadline gives a plan:
      Migrate billing  was Tue 2027-01-12  now Wed 2027-01-13

    Mon 2027-01-11
      09:00-09:45  Fix login bug    45m, 1h15m to go

The moves are in the task file's order, and the plan is exactly the one that you'd get by writing them into
that file.

- Only deadlines change. Every meeting is kept, and each task's other fields hold as always.
- A new deadline is the end of a day, so one at noon may move to the end of the same day. The review has
  to end by it.
- A `firm` task never moves, and one with `latest` moves to the end of that day at most. A task that they
  wait for may still move.
- No deadline moves past the last day of `--days`, and tasks that are only listed stay so.
- Each move is needed, and no longer than needed, unless you're told otherwise: if you put one deadline
  back, or make it a day earlier but no earlier than it was, and leave the others, no plan is found.
- It favors fewer moves, then less delay in all, by the clock, and then moving tasks that are lower in the
  file. So one long delay is chosen over two short ones, unless `latest` rules it out.
- An overdue task, which is one that's due by the start, moves like any other. If just one is overdue, and
  a plan is found with only its deadline moved to an allowed day, it alone moves, to the first such day.

If no allowed moves are found to give a plan, you get the usual answer and exit code, with
`No plan was found by moving deadlines, either.` after the advice on meetings.

## Limits
- **The search can miss a plan.** It may if the plan uses almost every minute, or rarely if the fit is
  awkward, as when focus work only gets a long enough gap if several small tasks are placed just so, day
  after day. It then says "No plan found", and never "Impossible".
- **A later deadline can lose a plan.** In a very full week, the search may find a plan with a task due on
  Wednesday, and miss it with that task due on Thursday.
- **A hard case takes time.** The advice on meetings can take about ten seconds. So can `--slip`, or twice
  that if just one task is overdue, since that task first gets ten seconds of its own. If no moves help, the
  advice takes its time after that. These seconds are counted in work done, so a slower machine takes longer.
- **The time can run out,** which is rare for a fortnight, but usual for a full year or dozens of moves. The
  list then ends with `Some of these may not be needed.` or `Some of these may move more than needed.`
- **One overdue task may move further than it has to.** Its ten seconds are enough for some 15 days that
  come to "No plan found", or hundreds that are impossible. `--slip` begins with today and then skips ahead,
  so if that time runs out, it may have passed over a day that would do. You aren't told of that.
- **The choice may not be the best.** A different and smaller set of meetings may also do. With many tasks,
  or little time to spare, `--slip` can move more deadlines than it has to, or find no moves although some
  would do.
- **A short `--days` can hide an overload.** A task that's only listed never makes the week impossible,
  however large it is.
- **Months of working hours with no break can take a great deal of memory.** One hard year with
  `hours mon-sun 00:00-24:00` reached 16 GB. With nights or weekends off, years like it took little.
- **The calendar is plain text on the local wall clock,** in whole minutes. iCalendar files aren't read, and
  daylight saving is ignored, so 00:00 to 04:00 counts as four hours on the night that has three.

## What's proved, and what's only tested
The proofs start from your tasks and calendar as they were read and laid out on the days, and end at the
numbers to be printed. They don't say that the program never stops on an error. `stet prove` checks them,
and `stet test --scripts` runs the tests.

**These are proved:**
- The gaps are exactly the working minutes that no meeting takes, and `closed` time is never working time.
- Each task reaches the planner unchanged, unless it's due after the last day to plan and is only listed.
- If the answer is "Impossible", or that the gaps are too short, then no plan exists.
- A stretch's free time is a true count, and the work that it lists can't be done outside it.
- You're only told to skip optional meetings, and each frees time that the others don't. If you're told
  that skipping them all wouldn't be enough, no choice of them gives a plan.
- Deadlines only move with `--slip`, and only if the search finds no plan without that. No task that's due
  within `--days` is then dropped or shortened.
- Unless you're told otherwise, the search finds no plan if you keep any one of the meetings named, or take
  back any one move or its last day.
- If just one task is overdue, it may move to the first day, and the search finds a plan with that move
  alone, then no other deadline moves.

**These are checked on every run,** so that a mistake stops the program before it prints. It's proved that
the checks can't be skipped.
- Each task's work adds up to exactly its estimate, with its warm-ups on top. No block is under its minimum,
  is outside working hours, or overlaps a meeting or another block. No task starts before it may, and each
  is done by its deadline, review included.
- A stretch's work and warm-ups exceed its free time.
- Skipping the meetings named, or moving the deadlines, leaves room for a plan that keeps those rules.
- Each moved deadline is later than it was, at the end of a day, and within its limits.

**These are only tested:**
- The files and options are read correctly, the calendar is laid out on the right days, and the answer is
  printed correctly. That includes the copies of your week in which `--slip` tries other deadlines.
- The search finds a plan or an overloaded stretch, within the limits above.
- Focus work gets the long gaps, and the tasks that it waits for go next.
- Free time isn't left empty if later work could move there, unless the move would add at least as much
  warm-up as the work that it brings forward.
- Taking the advice gives a plan, and writing in the moves that `--slip` lists gives the plan that it printed.
- `--slip` finds moves when some would help, favors them in the order given, and moves one overdue task
  alone when that takes a day after the first.
- A year of up to 1,000 tasks is answered in roughly the times given under "Limits".
