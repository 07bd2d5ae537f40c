# Focus Time Planner

`focus` fits your tasks into the gaps between your meetings. It charges a warm-up whenever a task
resumes, gives the long gaps to work that needs concentration, and leaves time for reviews. If the
deadlines can't all hold, it shows the overloaded days and which optional meetings to skip, or
with `--slip`, which deadlines to move and the plan that follows.

Build it with `stet release -o out/focus`, and then try:

    out/focus examples/tasks.txt examples/calendar.txt --from 2027-01-11

It prints each day's blocks, and then when each task is done. The first day is:

    Mon 2027-01-11
      09:00-09:45  Fix login bug    45m, 1h15m to go
      09:45-10:00  (Standup)
      10:00-12:00  Design sync      2h of focus, 4h to go
      13:00-13:55  Fix login bug    10m warm-up + 45m, 30m to go
      14:00-15:00  (Planning)
      15:00-15:40  Fix login bug    10m warm-up + 30m, send for review
      15:40-16:30  Update the docs  50m, 40m to go
      16:30-17:00  (Coffee chat)

Free time is never left empty if a later block, or part of one, could move there with every rule for a plan
kept. The exception is a move that would add at least as much warm-up as the work that it brings forward.

Add `Migrate billing | 7h | due 2027-01-12` to the tasks, and it prints:

    Impossible: the deadlines can't all hold.

    Mon 2027-01-11 to Tue 2027-01-12 needs 10h50m, and has 9h30m free: 1h20m short.
      Fix login bug    2h                due Tue 2027-01-12 12:00, needs 4h for review, before Release 2.4
      Release 2.4      1h                due Tue 2027-01-12, after Fix login bug
      Migrate billing  7h + 50m warm-up  due Tue 2027-01-12

    Skipping this optional meeting would free enough time:
      Tue 2027-01-12  15:00-16:30  Tech talk

To take that advice, add `| except 2027-01-12` to the talk's line in the calendar.

Each meeting named is needed: if you keep one and skip the others, no plan is found. Making sure of that
can take about ten seconds. If it isn't settled by then, which is rare for a fortnight but usual for a
full year, the list is followed by `Some of these may not be needed.`

| Option | Meaning | Default |
|-|-|-|
| `--from 2027-01-11T13:00` | When the plan starts. The time can be left out. | now |
| `--warm-up 15m` | The cost of resuming a task that doesn't give its own. | 10m |
| `--days 14` | The first day counts as one. Tasks due later are listed, but only planned if a nearer one waits for them. | 365 |
| `--slip` | If there's no plan, move deadlines later until there is. | off |

It exits with 0 for a plan, 1 if the week is impossible, 2 for bad input, 3 if no plan was found
although no stretch is overloaded, 4 if the output couldn't be written, and 5 for a plan with moved
deadlines.

## Letting deadlines slip
`--slip` changes nothing if there's a plan already. Otherwise it moves deadlines until there's one, and
prints them instead of the stretches and advice. With `Migrate billing` in the tasks, as above:

    Moving this deadline gives a plan:
      Migrate billing  was Tue 2027-01-12  now Wed 2027-01-13

    Mon 2027-01-11
      09:00-09:45  Fix login bug    45m, 1h15m to go
      ...

The moves are in the task file's order. The plan is exactly the one that you'd get by writing them into
that file. Your files aren't changed.

- Only deadlines change. Every meeting is kept, and each task's other fields hold as always.
- A new deadline is the end of a day, so one at noon may move to the end of the same day. The review has
  to end by it. An overdue task moves like any other.
- A `firm` task never moves, and one with `latest` moves to the end of that day at most. A task that they
  wait for may still move.
- No deadline moves past the last day of `--days`, and tasks that are only listed stay so.

Each move is needed, and no longer than needed: if you put one deadline back, or make it a day earlier but
no earlier than it was, and leave the others, no plan is found. Making sure of that can take about ten
seconds. If it isn't settled by then, which is rare for a fortnight but usual when dozens have to
move, the list is followed by `Some of these may move more than needed.`

It favors fewer moves, then less delay in all, by the clock, and then moving tasks that are lower in the
file. So one long delay is chosen over two short ones, unless `latest` rules it out. With many tasks, the
choice may not be the best. The same input always gets the same answer.

If just one task is overdue, which means due by the start, and a plan is found with only that deadline
moved to an allowed day, only that one moves, and to the first such day. These limits remain:

- It has about ten seconds to try the days. That's enough for some 15 days that come to "No plan found",
  or hundreds that are impossible. It begins with today and then skips ahead, so if the time runs out, it
  may have passed over a day that would do. You aren't told of that.
- If it finds no day, it goes on to move other deadlines too, which can take ten seconds more.
- With several overdue tasks, or none, and little time to spare, it can still move more deadlines than it
  has to, or find no moves although some would do.

If no allowed moves are found to give a plan, you get the usual answer and exit code, with
`No plan was found by moving deadlines, either.` after the advice on meetings.

## The task file
Each line is `NAME | ESTIMATE | due DATE`, and then any of the other fields. A length is written as
`45m`, `2h`, `1h30m` or `1.5h`.

In both files, only `#` with a space after it is sure to make a line a comment. With a digit next, it
begins a name, as in `#412 Fix login`. Otherwise a line that has a `|` is refused, as
`#ABC-12 Fix login | ...` is, unless it begins with `##`.

| Field | Meaning |
|-|-|
| `due 2027-01-12 12:00` | The deadline. Without a time, it's the end of that day. |
| `from 2027-01-11 13:00` | Don't start before this. Without a time, it's the start of that day. |
| `done 1h30m` | The work that you did before the plan starts. Only the rest is planned. |
| `focus` | The task needs concentration, so it gets first call on the long gaps. The tasks that it waits for go next. |
| `min 1h` | The least work in one block. The default is 30m, or 1h30m with `focus`, or the work that's left if that's less. |
| `warm-up 20m` | The cost of resuming this task. |
| `review 4h` | The working hours to wait after its last block. The wait has to end by the deadline. |
| `after NAME` | Start only once that task and its review are done. It can be repeated. |
| `firm` | `--slip` never moves this deadline. |
| `latest 2027-01-20` | `--slip` moves it to the end of this day at most. It's refused with `firm`, with a time, or if it ends before the deadline. |

When you replan, keep a started task's estimate, and say how much of it is done:

    Parser | 4h | due 2027-01-13 | done 1h30m

That plans 2h30m. You're resuming the task, so its first block has a warm-up too, which counts in the
summary and in an overloaded stretch. Wherever the answer gives the task's work, it gives the rest, and the
advice on meetings and `--slip` go by that. `done 0m` is the same as no `done`.

A `done` that's as long as the estimate or longer is refused: raise the estimate or remove the task. So is
one that leaves less than a `min` that you wrote, since no block may be shorter: lower `min` or raise the
estimate.

## The calendar

    hours mon-fri 09:00-12:00 13:00-17:00
    Standup   | mon-fri 09:45-10:00 | except 2027-01-13 2027-01-14
    Tech talk | tue,thu 15:00-16:30 | optional
    Interview | 2027-01-12 11:00-12:00
    Vacation  | 2027-02-01..2027-02-05
    Holiday   | 2027-01-18 | closed

A meeting on weekdays repeats every week, and one with no times takes the whole day. `hours` lines add
up, and may name a date too. If none names a weekday, you work from 09:00 to 17:00, Monday to Friday.
They take no `|`, and a meeting that's named just `hours`, in any letter case, is refused.

Reviews run through your meetings and your own leave. Mark a meeting `closed` if nobody is in: its time
isn't working hours, whatever the `hours` lines say, so no review runs in it. It can't also be `optional`.

## What's proved, checked and tested
Here a *stretch* is a run of time that's shown as overloaded, and *the search* is the part that looks for a
plan. It can miss one, so "the search finds no plan" doesn't mean that none exists.

The proofs take the tasks, working hours and meetings as they were read and laid out on the days, and end
at the numbers to be printed. Of the layout, only the rule on `closed` is proved. They don't say that the
program never stops on an error.

**Proved:**
- The gaps are exactly the working minutes that no meeting takes.
- No minute of a `closed` meeting, on any of its days, counts as working hours. So no work is booked in
  it, and no review advances.
- Each task reaches the planner unchanged and waiting for the same tasks, unless it's due after the last
  day to plan and is listed for later. Working out that day from `--days` is only tested.
- If the answer is "Impossible", or that the gaps are too short, then no plan keeps the rules for a plan,
  which are under "Checked on every run".
- A stretch lists only your own tasks, each once and at its estimate less what's done. None could be
  worked on outside the stretch, given the start, its `from`, deadline and review, and the tasks before
  and after it.
- A task in a stretch is charged no more warm-ups than it would pay with the gaps to itself. If it
  wouldn't fit even then, it's charged at most one for each gap that it could resume in. If it's partly
  done, it's always charged one for its first block, even with no gap at all.
- A stretch's free time is a true count of its minutes. If it's given for gaps of some length or more,
  it's a true count of those, and none of the tasks listed could use a shorter one.
- The stretches under "Skipping every optional meeting wouldn't be enough" are just as true, counting only
  the required meetings. No choice of optional ones to skip would give a plan then.
- The meetings that you're told to skip are optional. "There are no optional meetings" is only said if none
  falls in the time being planned.
- Skipping each of them frees a working minute that skipping just the others wouldn't.
- Unless you're told that some may not be needed, the search finds no plan if you keep any one of them
  and skip the others.
- Exit code 5 only comes with `--slip`, and only if the search finds no plan as the files stand.
- With `--slip`, no task that's due within `--days` is dropped, or has its estimate or its `done` changed.
  The plan is the one that the usual search finds once the deadlines have moved.
- Unless you're told that some may move more than needed, the search finds no plan if you put any one
  deadline back, or make it a day earlier but no earlier than it was, and leave the others.
- If just one task is overdue, it may move to the day of the start, and the search finds a plan with that
  move alone, then `--slip` finds a plan and moves no other deadline. For later days, that's only tested.

`--slip` lays out the week again for each choice of deadlines, and its proofs and checks go by that copy.
That the copy has your calendar, your start and the tasks' other fields is only tested.

**Checked on every run,** so that a mistake stops the program before it prints. It's proved that the
checks can't be skipped, and that a plan passes exactly when it keeps the rules for a plan.
- The rules for a plan: each task's work done and work planned add up to exactly its estimate. Every block
  has its warm-up on top, except the first of a task with nothing done, which has none.
  No block overlaps a meeting or another block, is outside working hours or has less work than its
  minimum. None starts before the plan does, before its `from`, or before the tasks that it's `after`
  and their reviews are done. Each task and its review are done by its deadline.
- A stretch's work and warm-ups exceed its free time.
- Advice to skip meetings comes from a plan that keeps those rules without them.
- The plan for `--slip` keeps those rules with the new deadlines. Each deadline that changed is later
  than it was, at the end of a day, and within `--days` and its task's limit. Reading that limit from
  `firm` or `latest` is only tested.

**Only tested:**
- Reading the files, laying out the calendar and printing. Hundreds of drawn inputs, which use every
  field and option, go through the whole command. Each line that it prints is judged by the files' own
  numbers, and its advice is taken to see that a plan follows.
- That an overloaded stretch is always found. So "there's enough free time" and "no stretch has more
  work than free time" are tested, on those same inputs.
- That the search finds the advice's plan again when you take the advice, and that in ordinary weeks
  there's time to settle which meetings are needed.
- That `--slip` lists just the deadlines that moved, and that writing them into the file gives the same
  text. That's tried on hundreds of drawn inputs, and on a year of tasks. On the drawn ones, there's always
  time to settle the moves, and taking back any one, or its last day, gives no plan.
- That `--slip` finds moves when some would help, and the order in which it favors them. On 300 drawn
  weeks of up to five tasks, it agrees with trying every choice. On dozens of very full ones with one
  overdue task, it moves just that task, and no further than a short search of each day finds it has to.
- That no time is left empty while later work could move there. On thousands of tiny weeks and hundreds of
  ordinary ones, the tests try moving each block, and each part of one, to all of the earlier empty time.
- The preference for long gaps. In drawn weeks with time to spare, other work never takes time that
  waiting focus work could use, and no ordinary task holds up one that focus work waits for, even with
  many in line. In sample weeks up to 70% full, focus work gets the same time as it would alone, if the
  rest fits around that. In fuller weeks and in months, that sometimes gives way, as it does in a rare
  tiny week.
- That the search finds a plan. On thousands of tiny weeks it agrees with trying everything, and it plans
  sample weeks and months that are 95% full, and ones under 75% full with few gaps that suit their long
  tasks. It also plans projects around a hundred drawn daily routines, over weeks and months. It can miss
  a plan that uses almost every minute, or rarely one with room to spare but an awkward fit, as when focus
  work only has a long enough gap if several small tasks are placed just so, day after day. It then says
  "No plan found", never "Impossible".
- That it gives up in about ten seconds. A year that's too full is answered in that time, with 4 tasks or
  1,000, and so is one of 1,000 with `--slip`. If `--slip` doesn't help, the advice takes its own time too.
