# Notes

## Open questions about the spec
None.

## Rules that must always hold
1. A planned task's work done and work planned add up to exactly the minutes that I estimated. Warm-up is
   extra, and is charged each time that the task resumes, which includes its first block if more than 0m
   is done.
2. I'm never booked during a meeting, outside my working hours, or on two things at once. No work is
   booked, and no review advances, while the office is closed.
3. No block has less work in it than its task's minimum length.
4. Every deadline holds, with the wait for review included, and nothing starts before what it waits for.
5. I'm never left idle while work that's planned for later could be done then: no block, or part of one,
   could move to earlier time that's empty and keep every rule for a plan. A move needn't be made if it
   adds at least as much warm-up as the work that it brings forward.
6. My week is called impossible only with a stretch whose required work exceeds its free time, and never
   when a plan exists.
7. I'm only told to skip optional meetings, and skipping the ones named really gives me a plan. Each is
   needed, unless I'm told otherwise: if I keep it and skip the others, the program finds no plan. Even
   when I'm told otherwise, skipping each adds a free minute to what the others give.
8. With `--slip`, only the deadlines listed move, each to the end of a day within `--days`. A `firm` one
   never moves, and none moves past its `latest`. The plan keeps every other rule, and every meeting, and
   writing the new deadlines into my file gives me that same plan.
9. Each move is needed, and no longer than needed, unless I'm told otherwise: if I put one deadline back,
   or make it a day earlier but no earlier than it was, and leave the others, the program finds no plan.
10. If just one task is overdue, and the program finds a plan with only that deadline moved to an allowed
    day, `--slip` moves only that one, unless its time runs out.

## Other rules
- A line may end in LF, CR LF or CR. Any white space at its start is ignored, including no-break and
  zero-width spaces and byte-order marks.
- Names are unique, and `after` has to name a task in the file, so remove it along with a finished task.
- The plan runs to the last deadline within `--days`, however many weeks that takes. The agenda shows only
  days with work in them, so a day that's wholly closed isn't in it.
- Focus work goes ahead of anything that can still meet its deadline. Next come the tasks that it waits
  for, directly or through others. Otherwise the most urgent task goes first, and among equals the largest
  that fits without a split. In a tight week, that order gives way to finding a plan at all.
- A task that focus work waits for keeps its own minimum, and isn't shown as focus. It yields to focus work
  that's ready, but otherwise goes first even if that splits other focus work. Focus work that's only
  listed, being beyond `--days`, doesn't count for this.
- A block may stop short of its gap's end, to leave a rest that the later gaps can hold in blocks of
  at least the minimum.
- A stretch's required work includes the warm-ups that a task would pay even with the longest gaps to
  itself. They're shown separately. A task that wouldn't fit even then is charged at most one for each gap
  that it could resume in, but one that's partly done always pays for its first block, even with no gap.
- If several separate stretches are overloaded, each is shown. Mending them can uncover another.
- An overdue task makes the week impossible, until its deadline is moved or its line is removed. Any task
  with no time at all is reported at the time when its work had to be over, or at the start if that has
  passed.
- If there's enough free time but the gaps are all too short for a task, "No plan found" shows the stretch
  and the gap length that's lacking. For a task that's partly done, that's its minimum and its warm-up.
- The advice favors fewer meetings, and then fewer minutes. It only says that there are no optional
  meetings if none falls in the time being planned.
- Of two equal choices, `--slip` takes the one that spares the task nearest the top, so the second and third
  tasks move and not the first and fourth. If both move the same tasks, the higher gets the shorter delay.
- `--slip` moves no deadline past 9999-12-31, since a later one couldn't be written in the file.
