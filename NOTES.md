# Notes

## Open questions about the spec
None.

## Rules that must always hold
1. A planned task's work done and work planned add up to exactly the minutes that I estimated. Warm-up is
   extra, and is charged each time that the task resumes, which includes its first block if some is done.
2. I'm never booked during a meeting, outside my working hours, or on two things at once.
3. No block has less work in it than its task's minimum length.
4. Every deadline holds, with the wait for review included, and nothing starts before what it waits for.
5. My week is called impossible only with a stretch whose required work exceeds its free time, and never
   when a plan exists.
6. I'm only told to skip optional meetings, and skipping the ones named really gives me a plan. Each is
   needed, unless I'm told otherwise: if I keep it and skip the others, the program finds no plan. Even
   when I'm told otherwise, skipping each adds a free minute to what the others give.
7. No work is booked, and no review advances, while the office is closed.
8. With `--slip`, only the deadlines listed move, each to the end of a day within `--days`. A `firm` one
   never moves, and none moves past its `latest`. The plan keeps every other rule, and every meeting.
9. Writing the new deadlines into my file gives me that same plan.
10. Each move is needed, and no longer than needed, unless I'm told otherwise: if I put one deadline back,
    or make it a day earlier but no earlier than it was, and leave the others, the program finds no plan.
11. `done 0m` is the same as no `done`.
12. I'm never left idle while work that's planned for later could be done then: no block, or part of one,
    could move to earlier time that's empty and keep every rule for a plan. A move needn't be made if it
    adds at least as much warm-up as the work that it brings forward.
13. If just one task is overdue, and the program finds a plan with only that deadline moved to an allowed
    day, `--slip` moves only that one, unless its time runs out.

## Other rules
- If no plan is found and no stretch is overloaded, the answer is "No plan found". That includes a week
  whose gaps are all too short for a task, where it shows the stretch and the gap length that's lacking.
  For a task that's partly done, that length is its minimum and its warm-up.
- A stretch's required work includes the warm-ups that a task would pay even with the longest gaps to
  itself. They're shown separately. A task that's partly done is always charged the one for its first
  block, even if it's overdue or has no gap at all.
- The plan runs to the last deadline within `--days`, however many weeks that takes.
- A task beyond `--days` that no nearer one waits for is only listed, and never makes the week
  impossible, however large it is.
- The calendar is plain text. iCalendar files aren't read.
- Times are on the local wall clock, in whole minutes, with no allowance for daylight saving. So hours
  from 00:00 to 04:00 count as four on the night that has three.
- A line may end in LF, CR LF or CR. Any white space at its start is ignored, including no-break and
  zero-width spaces and byte-order marks.
- A task's first block has no warm-up, unless it's partly done. Warm-up doesn't count toward a block's
  minimum.
- A task that's partly done still waits for its `from` and its `after`, and still needs its whole review.
- A review's wait runs during working hours, and takes none of your time. It runs through meetings and
  all-day events, unless they're `closed`.
- The agenda shows only days with work in them, so a day that's wholly closed isn't in it.
- Focus work goes ahead of anything that can still meet its deadline. In a tight week, that preference
  gives way to finding a plan at all.
- A task that focus work waits for, directly or through others, goes ahead of other ordinary tasks in
  the same way. It keeps its own minimum, isn't shown as focus, and yields to focus work that's ready.
  Focus work that's only listed, being beyond `--days`, doesn't count for this. It goes first even if
  that splits other focus work.
- Otherwise the most urgent task goes first, and among equals the largest that fits without a split.
- A block may stop short of its gap's end, to leave a rest that the later gaps can hold in blocks of
  at least the minimum.
- An overdue task makes the week impossible, until its deadline is moved, by me or by `--slip`, or its
  line is removed.
- A task with no time at all is reported at the time when its work had to be over, or at the start if
  that has passed.
- Names are unique, and `after` has to name a task in the file, so remove it along with a finished task.
- An optional meeting is kept in every plan, and is only ever suggested for skipping.
- The advice favors fewer meetings, and then fewer minutes. A different and smaller set may also do.
- The ten seconds for the advice, and those for `--slip`, are counted in work done, and not timed, so a
  slower machine takes longer.
- Of two equal choices, `--slip` takes the one that spares the task nearest the top, so the second and third
  tasks move and not the first and fourth. If both move the same tasks, the higher gets the shorter delay.
- `--slip` moves no deadline past 9999-12-31, since a later one couldn't be written in the file.
- If several separate stretches are overloaded, each is shown. Mending them can uncover another.
- The same files and start always give the same answer.
