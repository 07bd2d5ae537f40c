# Focus Time Planner

`focus` fits your tasks into the gaps between your meetings. It charges a warm-up whenever a task
resumes, gives the long gaps to work that needs concentration, and leaves time for reviews. If the
deadlines can't all hold, it shows the overloaded days and which optional meetings to skip.

Build it with `stet release -o out/focus`, and then try:

    out/focus examples/tasks.txt examples/calendar.txt --from 2027-01-11

It prints each day's blocks, and then when each task is done. The first day is:

    Mon 2027-01-11
      09:00-09:45  Fix login bug    45m, 1h15m to go
      09:45-10:00  (Standup)
      10:00-12:00  Design sync      2h of focus, 4h to go
      13:00-13:55  Fix login bug    10m warm-up + 45m, 30m to go
      14:00-15:00  (Planning)
      15:00-15:40  Fix login bug    10m warm-up + 30m, send for review
      15:40-16:30  Update the docs  50m, 40m to go
      16:30-17:00  (Coffee chat)

Add `Migrate billing | 7h | due 2027-01-12` to the tasks, and it prints:

    Impossible: the deadlines can't all hold.

    Mon 2027-01-11 to Tue 2027-01-12 needs 10h50m, and has 9h30m free: 1h20m short.
      Fix login bug    2h                due Tue 2027-01-12 12:00, needs 4h for review, before Release 2.4
      Release 2.4      1h                due Tue 2027-01-12, after Fix login bug
      Migrate billing  7h + 50m warm-up  due Tue 2027-01-12

    Skipping this optional meeting would free enough time:
      Tue 2027-01-12  15:00-16:30  Tech talk

To take that advice, add `| except 2027-01-12` to the talk's line in the calendar.

| Option | Meaning | Default |
|-|-|-|
| `--from 2027-01-11T13:00` | When the plan starts. The time can be left out. | now |
| `--warm-up 15m` | The cost of resuming a task that doesn't give its own. | 10m |
| `--days 14` | Tasks due further ahead are listed, but only planned if a nearer one waits for them. | 365 |

It exits with 0 for a plan, 1 if the week is impossible, 2 for bad input, 3 if no plan was found
although no stretch is overloaded, and 4 if the output couldn't be written.

## The task file
Each line is `NAME | ESTIMATE | due DATE`, and then any of the other fields. A length is written as
`45m`, `2h`, `1h30m` or `1.5h`. In both files, a line that begins with `#` is a comment, unless a digit
comes next, as in `#412 Fix login`.

| Field | Meaning |
|-|-|
| `due 2027-01-12 12:00` | The deadline. Without a time, it's the end of that day. |
| `from 2027-01-11 13:00` | Don't start before this. Without a time, it's the start of that day. |
| `focus` | The task needs concentration, so it gets first call on the long gaps. |
| `min 1h` | The least work in one block. The default is 30m, or 1h30m with `focus`, or the estimate if that's less. |
| `warm-up 20m` | The cost of resuming this task. |
| `review 4h` | The working hours to wait after its last block. The wait has to end by the deadline. |
| `after NAME` | Start only once that task and its review are done. It can be repeated. |

## The calendar

    hours mon-fri 09:00-12:00 13:00-17:00
    Standup   | mon-fri 09:45-10:00 | except 2027-01-13 2027-01-14
    Tech talk | tue,thu 15:00-16:30 | optional
    Interview | 2027-01-12 11:00-12:00
    Vacation  | 2027-02-01..2027-02-05

A meeting on weekdays repeats every week, and one with no times takes the whole day. `hours` lines add
up, and may name a date too. If none names a weekday, you work from 09:00 to 17:00, Monday to Friday.

## What's proved, checked and tested
**Proved:** the gaps are exactly the working minutes that no meeting takes.

**Checked on every run,** so that a mistake stops the program before it prints:
- In a plan, each task's work equals its estimate. No block overlaps a meeting or another block, is
  outside working hours, has less work than its minimum or ends after its deadline. It's proved that
  this check can't be skipped, and that it means those things.
- The same check covers warm-ups, reviews, `from` and `after`. Those parts of it are only tested.
- An impossible week comes with a stretch whose listed work and warm-up exceed its free time. The free
  time is proved to be a true count of its minutes. That the listed work has to fall in the stretch is
  only tested.
- Advice to skip meetings comes from a plan that passed the check without them. The meetings named are
  proved to be optional.

**Only tested:** reading the files, laying out the calendar, printing, the preference for long gaps,
and that the search finds a plan. On thousands of tiny weeks it agrees with trying everything, and it
plans sample weeks and months that are 95% full. It can miss a plan that uses almost every minute, and
then says "No plan found", never "Impossible".
